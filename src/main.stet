// workbooks COURSE
//
// Reads the tutor's files. Only this module touches the disk.
import cli
import io
import system
import ./input { Problem }
import ./outline

// Builds language workbooks from lesson outlines and a bank of sentences.
data Options {
  course: cli.File,  // the folder with outline.txt
}

Options is cli.Cli { course as "COURSE" }

const exit_bad_course: u8 = 1
const exit_unreadable: u8 = 2

// Editors and spreadsheets may start a file with a byte-order mark.
fn read_text(folder: Path, name: Str) -> Text {
  io.read_text("{folder}/{name}").trim_prefix("\u{feff}")
}

fn print_problems(severity: Str, problems: [Problem]) {
  for problem in problems {
    Log.line(system.unquoted_line("{severity}: {problem.describe()}"))
  }
}

fn main() -> u8 {
  options = cli.read<Options>("workbooks") catch e { return cli.report(e) }
  text = read_text(options.course.path(), input.outline_file) catch e {
    return io.report(exit_unreadable, "workbooks: {e}")
  }

  var errors = List<Problem>()
  _ = outline.read(text, edit errors)
  print_problems("error", errors)
  if errors.is_empty() { 0 } else { exit_bad_course }
}
