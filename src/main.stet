// workbooks COURSE OUT
//
// Reads the tutor's files, and writes each group's workbook and key, and the requests. Only this
// module touches the disk.
import cli
import io
import system
import ./course { Course }
import ./input { Problem }
import ./pages
import ./requests
import ./workbook { Workbook }

// Builds language workbooks from lesson outlines and a bank of sentences.
data Options {
  course: cli.File,  // the folder with outline.txt, words.csv and sentences.csv
  out: cli.File,     // the folder for the workbooks, keys and requests
}

Options is cli.Cli { course as "COURSE", out as "OUT" }

const exit_bad_course: u8 = 1
const exit_unreadable: u8 = 2
const exit_not_saved: u8 = 3

const requests_file = "requests.csv"

// Editors and spreadsheets may start a file with a byte-order mark.
fn read_text(folder: Path, name: Str) -> Text {
  io.read_text("{folder}/{name}").trim_prefix("\u{feff}")
}

fn read_files(folder: Path) -> course.Files {
  course.Files {
    outline: read_text(folder, input.outline_file),
    words: read_text(folder, input.words_file),
    sentences: read_text(folder, input.sentences_file),
  }
}

fn print_problems(severity: Str, problems: [Problem]) {
  for problem in problems {
    Log.line(system.unquoted_line("{severity}: {problem.describe()}"))
  }
}

// The old key and requests go first, so that a run that's cut short can't leave them beside a
// workbook that they don't describe.
fn save(course: Course, books: [Workbook], folder: Path) {
  io.make_folders(folder)
  _lock = io.lock("{folder}/")
  io.remove("{folder}/{requests_file}")
  for book in books {
    rendered = pages.render(course, book)
    key: Path = "{folder}/{book.group}-key.html"
    io.remove(key)
    io.save("{folder}/{book.group}-workbook.html", rendered.workbook)
    io.save(key, rendered.key)
  }

  io.save("{folder}/{requests_file}", requests.render(course, books))
}

fn summary(book: Workbook) -> Text {
  questions =
    book.chapters.sum(chapter => chapter.exercises.sum(each_one => each_one.questions.size))
  due = book.chapters.sum(chapter => chapter.needs.count(need => need.purpose == :review))
  missing = book.chapters.flat_map(chapter => chapter.missing)
  included = due - missing.count(shortfall => shortfall.need.purpose == :review)
  parts: List<Text> = [
    questions.with_noun("question", "questions"),
    "{included.with_commas()} of {due.with_noun("review", "reviews")}",
    missing.size.with_noun("request", "requests"),
  ]
  "{book.group}: {parts.join(", ")}"
}

fn main() -> u8 {
  options = cli.read<Options>("workbooks") catch e { return cli.report(e) }
  files = read_files(options.course.path()) catch e {
    return io.report(exit_unreadable, "workbooks: {e}")
  }

  material = course.read(files) catch mistakes {
    print_problems("error", mistakes.errors)
    return exit_bad_course
  }

  print_problems("warning", material.warnings)
  books = material.outline.groups.map(group => workbook.plan(material, group))
  save(material, books, options.out.path()) catch e {
    return io.report(exit_not_saved, "workbooks: the output is incomplete: {e}")
  }

  for book in books { Console.print(summary(book)) }
  0
}
