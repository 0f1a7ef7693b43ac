import ./pages
import ./samples
import ./selection { Purpose }

const lessons = """
  sentences per new topic: 1
  lesson: One
  words: hier
  words for engineers: Motor
  lesson: Two
  words: dort
  grammar: questions
  lesson: Three
  lesson: Four
  """

fn sentences_in(chapter: Chapter) -> List<Text> {
  chapter.exercises
    .flat_map(exercise => exercise.questions)
    .map(asked => asked.card.sentence.text())
    .sorted()
}

test "older words come back when they're due, in fresh sentences" {
  course = samples.course_of(lessons, ["Hier.|x|", "Hier!|x|", "Dort?|x|questions", "Motor.|x|"])
  expect plan(course, "buyers").chapters.map(sentences_in)
    == [["Hier."], ["Dort?", "Hier!"], ["Dort?"], ["Hier."]]
  expect plan(course, "engineers").chapters.map(sentences_in)
    == [["Hier.", "Motor."], ["Dort?", "Hier!", "Motor."], ["Dort?"], ["Hier.", "Motor."]]
}

test "what the bank can't supply is listed as missing, lesson by lesson" {
  course = samples.course_of(lessons, ["Hier, dort?|x|questions"])
  practice = (Purpose.practice, 1)
  review = (Purpose.review, 1)
  missing = plan(course, "engineers").chapters.map(
    chapter => chapter.missing.map(
      shortfall => (shortfall.need.topic, (shortfall.need.purpose, shortfall.sentences))
    )
  )
  expect missing == [
    [(:word("hier"), practice), (:word("Motor"), practice)],
    [(:word("Motor"), review)],
    [],
    [(:word("Motor"), review)],
  ]
}

test "once every sentence has been seen, the least seen comes back" {
  course = samples.course_of(lessons + "\nlesson:".repeat(4), ["Hier.|x|", "Hier!|x|"])
  expect plan(course, "buyers").chapters.flat_map(sentences_in)
    == ["Hier.", "Hier!", "Hier.", "Hier!"]
}

// The buyers' first lessons, as they're built with nothing handed out.
fn built_from(course: Course, count: Int) -> List<BuiltLesson> {
  pages.lay_out(course, plan(course, "buyers"))[..count]
}

test "a kept lesson's sentences count as seen, wherever they now are in the bank" {
  kept = built_from(samples.course_of(lessons, ["Hier.|x|"]), 1)
  seen = each("Hier.|x|", "Hier.|reworded|")
  bank = each([seen, "Hier!|x|"], ["Hier!|x|", seen])
  expect sentences_in(plan(samples.course_of(lessons, bank), "buyers", kept).chapters[0])
    == ["Hier!"]
}

test "an owed word can be a gap, even if it isn't due" {
  outline = "lesson: One\nwords: Motor\nlesson: Two\nlesson: Three"
  kept = built_from(samples.course_of(outline, []), 2)
  [chapter] = plan(samples.course_of(outline, ["Anna, Motor!|x|"]), "buyers", kept).chapters
    else panic("expected one chapter")
  expect chapter.needs == [] and chapter.exercises[0].questions[0].task is :gap(_, "Motor", _, _)
}
