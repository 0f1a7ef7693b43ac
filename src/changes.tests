import ./pages
import ./samples
import ./workbook

const first_lesson = "words: hier, dort\ngrammar: questions"

fn outline_of(first: Str, second: Str, third: Str) -> Text {
  "lesson: One\n{first}\nlesson: Two\n{second}\nlesson: Three\n{third}"
}

// Both lessons have "Hier, dort?", and the second has "Preis!" too.
fn two_kept() -> List<BuiltLesson> {
  course = samples.course_of(outline_of(first_lesson, "words for buyers: Preis", ""), [
    "Hier, dort?|Here, there?|",
    "[Preis]!|Price!|",
  ])
  pages.lay_out(course, workbook.plan(course, "buyers"))[..2]
}

fn errors_with(first: Str, second: Str, third: Str = "") -> List<Text> {
  lessons = samples.course_of(outline_of(first, second, third), []).outline.lessons
  in_topics(two_kept(), Syllabus.new(lessons, "buyers"), "buyers").map(error => error.describe())
}

test "only what a kept lesson is the first to teach that group counts, in any order" {
  expect errors_with("grammar: questions\nwords: dort, hier", "words: Preis") == []
  expect errors_with(first_lesson, "words: hier, Preis\nwords for engineers: Motor") == []
  expect errors_with(first_lesson, "words: Preis", "words: Hotel, dort") == []
}

test "more, fewer or other topics are a mistake, which names them" {
  start = "outline.txt: lesson 2 has been handed out to buyers, but now"
  expect errors_with(first_lesson, "words: Preis, Hotel\ngrammar: past")
    == ["{start} also teaches them \"Hotel\", the grammar \"past\""]
  expect errors_with(first_lesson, "words for engineers: Preis", each("", "words: Preis"))
    == ["{start} doesn't teach them \"Preis\""]
  expect errors_with(first_lesson, "grammar: Preis")
    == ["{start} teaches them the grammar \"Preis\" in place of \"Preis\""]
}

test "a topic that moves between kept lessons is a mistake in both" {
  expect errors_with(first_lesson + "\nwords: Preis", "words: Preis") == [
    "outline.txt: lesson 1 has been handed out to buyers, but now also teaches them \"Preis\"",
    "outline.txt: lesson 2 has been handed out to buyers, but now doesn't teach them \"Preis\"",
  ]
}

fn warnings_with(sentences: [Str]) -> List<Text> {
  bank = samples.course_of("lesson: One\ngrammar: questions", sentences).bank
  in_sentences(two_kept(), bank, "buyers").map(warning => warning.describe())
}

test "a kept sentence may move in the bank, and may be tagged in another way" {
  expect warnings_with(["Preis!|Price!|", "Du.|You.|", "Hier, [dort=du]?|Here, there?|questions"])
    == []
}

test "a kept sentence with another text or translation gets a warning for each lesson" {
  changed = each("Hier, dort!|Here, there?|", "Hier, dort?|Here or there?|", "||")
  rest = "for buyers keeps \"Hier, dort?\", which is no longer in the bank as \"Here, there?\""
  expect warnings_with(["Preis!|Price!|", changed])
    == ["sentences.csv: lesson 1 {rest}", "sentences.csv: lesson 2 {rest}"]
}
