// workbooks COURSE OUT
//
// Reads the tutor's files, and writes each group's workbook and key, and the requests. The
// output folder is left to saving.stet, and no other module touches the disk.
import cli
import io
import system
import ./built_lesson { BuiltLesson }
import ./changes
import ./course { Course, Mistakes }
import ./input { Problem }
import ./outline { Outline }
import ./pages
import ./record
import ./saving
import ./syllabus { Syllabus }
import ./workbook { Workbook }

// Builds language workbooks from lesson outlines and a bank of sentences.
data Options {
  course: cli.File,  // the folder with outline.txt, words.csv and sentences.csv
  out: cli.File,     // the folder for the workbooks, keys and requests
}

Options is cli.Cli { course as "COURSE", out as "OUT" }

const exit_bad_course: u8 = 1
const exit_unreadable: u8 = 2
const exit_not_saved: u8 = 3

// Editors and spreadsheets may start a file with a byte-order mark.
fn read_text(folder: Path, name: Str) -> Text {
  io.read_text("{folder}/{name}").trim_prefix("\u{feff}")
}

fn read_files(folder: Path) -> course.Files {
  course.Files {
    outline: read_text(folder, input.outline_file),
    words: read_text(folder, input.words_file),
    sentences: read_text(folder, input.sentences_file),
  }
}

fn print_problems(severity: Str, problems: [Problem]) {
  for problem in problems {
    Log.line(system.unquoted_line("{severity}: {problem.describe()}"))
  }
}

// Has a line for each group whose lessons can't be kept.
data CantKeep { reasons: List<Text> }

fn cant_keep(outline: Outline, group: Str, reason: Str) -> Text {
  "can't keep {outline.handed_out_to(group).with_noun("lesson", "lessons")} for {group}: {reason}"
}

// A run that needs an earlier build doesn't make the folder, since it would then have to fail.
fn lock_folder(outline: Outline, folder: Path) -> io.Lock {
  keeping = outline.groups.filter(group => outline.handed_out_to(group) > 0)
  saving.lock(folder, may_create: keeping.is_empty()) catch e {
    if keeping.is_empty() { fail e }
    fail CantKeep { reasons: keeping.map(group => cant_keep(outline, group, "{e}")) }
  }
}

fn read_first_lessons(folder: Path, group: Str, count: Size) -> List<BuiltLesson> {
  if count == 0 { [] } else { record.first_lessons(saving.read_back(folder, group), count) }
}

// Returns each group's kept lessons, in the order of the groups.
fn read_kept(outline: Outline, folder: Path) -> List<List<BuiltLesson>> {
  var kept = List<List<BuiltLesson>>(), reasons = List<Text>()
  for group in outline.groups {
    kept.push(read_first_lessons(folder, group, outline.handed_out_to(group))) catch e {
      reason: Text = match e {
        record.Trouble(trouble) => trouble.message
        io.Error(unreadable) => "{unreadable}"
      }

      reasons.push(cant_keep(outline, group, reason))
    }
  }

  if not reasons.is_empty() { fail CantKeep { reasons } }
  kept
}

// Fails if a kept lesson now teaches other topics, and warns if its sentences have changed.
fn check_kept(course: Course, kept: [List<BuiltLesson>]) {
  var errors = List<Problem>(), warnings = List<Problem>()
  for at, group in course.outline.groups {
    errors.append(changes.in_topics(kept[at], Syllabus.new(course.outline.lessons, group), group))
    warnings.append(changes.in_sentences(kept[at], course.bank, group))
  }

  if not errors.is_empty() { fail Mistakes { errors } }
  print_problems("warning", warnings)
}

fn summary(book: Workbook, lessons: [BuiltLesson]) -> Text {
  var due = 0, included = 0
  for lesson in lessons {
    reviews = lesson.needs.filter(need => need.purpose == :review)
    due += reviews.size
    included += reviews.count(need => lesson.questions_on(need.topic) > 0)
  }

  var parts: List<Text> = [
    lessons.sum(lesson => lesson.questions.size).with_noun("question", "questions"),
    "{included.with_commas()} of {due.with_noun("review", "reviews")}",
    book.chapters.sum(chapter => chapter.missing.size).with_noun("request", "requests"),
  ]
  if not book.kept.is_empty() {
    parts.push(book.kept.size.with_noun("lesson kept", "lessons kept"))
  }

  "{book.group}: {parts.join(", ")}"
}

// Returns each group's summary. The folder stays locked, so that no other run can replace a lesson
// between its being read and being saved again.
fn rebuild(course: Course, folder: Path) -> List<Text> {
  groups = course.outline.groups
  _lock = lock_folder(course.outline, folder)
  kept = read_kept(course.outline, folder)
  check_kept(course, kept)
  books = List.filled_by(groups.size, at => workbook.plan(course, groups[at], kept[at]))
  lessons = books.map(book => pages.lay_out(course, book))
  saving.save(course, books, lessons, folder)
  List.filled_by(books.size, at => summary(books[at], lessons[at]))
}

pub fn main() -> u8 {
  options = cli.read<Options>("workbooks") catch e { return cli.report(e) }
  files = read_files(options.course.path()) catch e {
    return io.report(exit_unreadable, "workbooks: {e}")
  }

  material = course.read(files) catch mistakes {
    print_problems("error", mistakes.errors)
    return exit_bad_course
  }

  print_problems("warning", material.warnings)
  summaries = rebuild(material, options.out.path()) catch e {
    match e {
      Mistakes(mistakes) => {
        print_problems("error", mistakes.errors)
        return exit_bad_course
      }
      CantKeep(refusal) => {
        for reason in refusal.reasons { Log.line(system.unquoted_line("workbooks: {reason}")) }
        return exit_unreadable
      }
      io.Error(cause) =>
        return io.report(exit_not_saved, "workbooks: the output is incomplete: {cause}")
    }
  }

  for line in summaries { Console.print(line) }
  0
}
