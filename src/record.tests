import ./pages
import ./samples
import ./workbook

data Build { lessons: List<BuiltLesson>, files: Found }

// The two lessons have the sentence, or else none.
fn build(sentences: [Str]) -> Build {
  course = samples.course_of("lesson: One\nwords: Motor\nlesson: Two", sentences)
  lessons = pages.lay_out(course, workbook.plan(course, "buyers"))
  bound = pages.bind(course, "buyers", lessons)
  files = Found {
    record: encode(lessons),
    pending: none,
    workbook: bound.workbook.into_bytes(),
    key: bound.key.into_bytes(),
  }

  Build { lessons, files }
}

fn earlier() -> Build { build(["Motor!|Engine!|"]) }
fn later() -> Build { build(["Motor?|Engine?|"]) }

test "any lessons read back as they were saved" (lessons: List<BuiltLesson>) {
  expect decode(encode(lessons)) == lessons
}

test "finds as many lessons as were built, and no more" {
  built = earlier()
  count = each(1, 2)
  expect first_lessons(built.files, count) == built.lessons[..count]
  expect first_lessons(built.files, 3) fails :not_built
  expect first_lessons(Found { ..built.files, record: none }, 1) fails :not_built
}

test "a record with any byte changed, or cut off anywhere, is damaged" {
  files = earlier().files
  saved = files.record else panic("no record")
  for at in 0..saved.size {
    var changed = copy saved
    changed[at] ^= 1
    expect first_lessons(Found { ..files, record: changed }, 1) fails :damaged
    expect first_lessons(Found { ..files, record: copy saved[..at] }, 1) fails :damaged
  }
}

fn edited(page: List<u8>?, word: Str) -> List<u8>? { (try page).replace(word, "Hand") }

test "an edit by hand is only refused in a lesson that's to be kept" {
  built = earlier()
  in_workbook = Found { ..built.files, workbook: edited(built.files.workbook, "Two") }
  in_key = Found { ..built.files, key: edited(built.files.key, "Two") }
  expect first_lessons(in_workbook, 2) fails :edited_workbook
  expect first_lessons(in_key, 2) fails :edited_key
  expect first_lessons(each(in_workbook, in_key), 1) == built.lessons[..1]
}

test "a workbook or a key that has been removed takes no lesson with it" {
  built = earlier()
  files = Found {
    ..built.files,
    workbook: each(built.files.workbook, none),
    key: each(built.files.key, none),
  }

  expect first_lessons(files, 2) == built.lessons
}

test "after a run that was cut short, the lessons are those of the workbook that's there" {
  cut_short = Found { ..earlier().files, pending: later().files.record, key: none }
  expect first_lessons(cut_short, 2) == earlier().lessons
  expect first_lessons(Found { ..cut_short, workbook: later().files.workbook }, 2)
    == later().lessons
  expect first_lessons(Found { ..cut_short, workbook: none }, 2) fails :lost_workbook
  expect first_lessons(Found { ..cut_short, workbook: none, record: none }, 2) fails :not_built
  expect first_lessons(Found { ..cut_short, workbook: none, pending: some([]) }, 2) fails :damaged

  // It makes no difference how far the run got if it had the same lessons.
  expect first_lessons(Found { ..cut_short, workbook: none, pending: cut_short.record }, 2)
    == earlier().lessons
}

test "a stopgap key needn't have every lesson, but those that it has mustn't be edited" {
  built = earlier()
  stopgap = pages.stopgap_key(samples.course_of("lesson:", []), "buyers", built.lessons[..1])
  files = Found { ..built.files, key: stopgap.into_bytes() }
  expect first_lessons(files, 2) == built.lessons
  expect first_lessons(Found { ..files, key: edited(files.key, "One") }, 2) fails :edited_key
  expect first_lessons(Found { ..files, key: edited(files.key, "stopgap") }, 2) fails :edited_key
}

// An earlier version of the program saved these, and tutors have folders like them. If a test of
// them fails, mend the program and don't save them again.
const old_record: [u8] = embed "earlier_output/buyers-lessons.dat"
const old_workbook: [u8] = embed "earlier_output/buyers-workbook.html"
const old_key: [u8] = embed "earlier_output/buyers-key.html"
const old_stopgap: [u8] = embed "earlier_output/stopgap-key.html"

test "the lessons that an earlier version saved can still be kept" {
  key = each(old_key, old_stopgap)
  found = Found { record: old_record, pending: none, workbook: old_workbook, key }
  lessons = first_lessons(found, 2)
  expect lessons.map(lesson => lesson.questions.map(asked => asked.text))
    == [["Anna kommt."], ["Anna kommt."]]
  expect lessons.map(lesson => lesson.needs.map(need => (need.topic, need.purpose.label))) == [
    [(:word("kommen"), "practice"), (:grammar("present"), "practice")],
    [(:word("warten"), "practice"), (:word("kommen"), "review"), (:grammar("present"), "review")],
  ]

  expect is_in_force(old_record, old_workbook) and encode(lessons) == old_record
}
