// workbooks COURSE OUT
//
// Reads the tutor's files, and writes each group's workbook and key, and the requests. Only this
// module touches the disk.
import cli
import io
import system
import ./course { Course }
import ./handout { Handout }
import ./input { Problem }
import ./pages
import ./record
import ./requests
import ./workbook { Workbook }

// Builds language workbooks from lesson outlines and a bank of sentences.
data Options {
  course: cli.File,  // the folder with outline.txt, words.csv and sentences.csv
  out: cli.File,     // the folder for the workbooks, keys and requests
}

Options is cli.Cli { course as "COURSE", out as "OUT" }

const exit_bad_course: u8 = 1
const exit_unreadable: u8 = 2
const exit_not_saved: u8 = 3

const requests_file = "requests.csv"

// Editors and spreadsheets may start a file with a byte-order mark.
fn read_text(folder: Path, name: Str) -> Text {
  io.read_text("{folder}/{name}").trim_prefix("\u{feff}")
}

fn read_files(folder: Path) -> course.Files {
  course.Files {
    outline: read_text(folder, input.outline_file),
    words: read_text(folder, input.words_file),
    sentences: read_text(folder, input.sentences_file),
  }
}

fn print_problems(severity: Str, problems: [Problem]) {
  for problem in problems {
    Log.line(system.unquoted_line("{severity}: {problem.describe()}"))
  }
}

data GroupFiles { workbook: Path, key: Path, record: Path, pending: Path }

fn GroupFiles.new(folder: Path, group: Str) -> GroupFiles {
  GroupFiles {
    workbook: "{folder}/{group}-workbook.html",
    key: "{folder}/{group}-key.html",
    record: "{folder}/{group}-lessons.dat",
    pending: "{folder}/{group}-lessons.new",
  }
}

fn read_if_there(file: Path) -> List<u8>? {
  some(io.read(file)) catch io.Error { reason: :missing, .. } { none }
}

// The old requests go first, so that a run that's cut short can't leave them beside a workbook that
// they don't describe.
fn save(course: Course, books: [Workbook], lessons: [List<Handout>], folder: Path) {
  io.make_folders(folder)
  _lock = io.lock("{folder}/")
  io.remove("{folder}/{requests_file}")
  for at, book in books {
    save_group(course, book, lessons[at], GroupFiles(folder, book.group))
  }

  io.save("{folder}/{requests_file}", requests.render(course, books))
}

// Wherever this is cut short, the workbook has its record, and isn't beside another edition's key.
fn save_group(course: Course, book: Workbook, lessons: [Handout], files: GroupFiles) {
  if read_if_there(files.pending) is some(left)
      and record.is_in_force(left, read_if_there(files.workbook)) {
    io.rename(files.pending, files.record)
  }

  bound = pages.bind(course, book.group, lessons)
  io.save(files.pending, record.encode(lessons))
  io.remove(files.key)
  io.save(files.workbook, bound.workbook)
  io.save(files.key, bound.key)
  io.rename(files.pending, files.record)
}

fn summary(book: Workbook, lessons: [Handout]) -> Text {
  var due = 0, included = 0
  for lesson in lessons {
    reviews = lesson.needs.filter(need => need.purpose == :review)
    due += reviews.size
    included += reviews.count(need => lesson.questions_on(need.topic) > 0)
  }

  parts: List<Text> = [
    lessons.sum(lesson => lesson.questions.size).with_noun("question", "questions"),
    "{included.with_commas()} of {due.with_noun("review", "reviews")}",
    book.chapters.sum(chapter => chapter.missing.size).with_noun("request", "requests"),
  ]
  "{book.group}: {parts.join(", ")}"
}

fn main() -> u8 {
  options = cli.read<Options>("workbooks") catch e { return cli.report(e) }
  files = read_files(options.course.path()) catch e {
    return io.report(exit_unreadable, "workbooks: {e}")
  }

  material = course.read(files) catch mistakes {
    print_problems("error", mistakes.errors)
    return exit_bad_course
  }

  print_problems("warning", material.warnings)
  books = material.outline.groups.map(group => workbook.plan(material, group))
  lessons = books.map(book => pages.lay_out(material, book))
  save(material, books, lessons, options.out.path()) catch e {
    return io.report(exit_not_saved, "workbooks: the output is incomplete: {e}")
  }

  for at, book in books { Console.print(summary(book, lessons[at])) }
  0
}
