// workbooks COURSE
//
// Reads the tutor's files. Only this module touches the disk.
import cli
import io
import system
import ./course
import ./input { Problem }

// Builds language workbooks from lesson outlines and a bank of sentences.
data Options {
  course: cli.File,  // the folder with outline.txt, words.csv and sentences.csv
}

Options is cli.Cli { course as "COURSE" }

const exit_bad_course: u8 = 1
const exit_unreadable: u8 = 2

// Editors and spreadsheets may start a file with a byte-order mark.
fn read_text(folder: Path, name: Str) -> Text {
  io.read_text("{folder}/{name}").trim_prefix("\u{feff}")
}

fn read_files(folder: Path) -> course.Files {
  course.Files {
    outline: read_text(folder, input.outline_file),
    words: read_text(folder, input.words_file),
    sentences: read_text(folder, input.sentences_file),
  }
}

fn print_problems(severity: Str, problems: [Problem]) {
  for problem in problems {
    Log.line(system.unquoted_line("{severity}: {problem.describe()}"))
  }
}

fn main() -> u8 {
  options = cli.read<Options>("workbooks") catch e { return cli.report(e) }
  files = read_files(options.course.path()) catch e {
    return io.report(exit_unreadable, "workbooks: {e}")
  }

  material = course.read(files) catch mistakes {
    print_problems("error", mistakes.errors)
    return exit_bad_course
  }

  print_problems("warning", material.warnings)
  0
}
