// Compares a group's kept lessons with the course as it is now.
import ./bank { Bank }
import ./built_lesson { BuiltLesson }
import ./input { Problem }
import ./outline { Topic }
import ./syllabus { Syllabus }

// Has an error for each kept lesson that the outline now has teach other topics. Later lessons go
// by the outline, so they could otherwise use what the group was never taught.
pub fn in_topics(kept: [BuiltLesson], syllabus: Syllabus, group: Str) -> List<Problem> {
  claim result.is_empty() == every at, lesson in kept { teaches_the_same(lesson, syllabus, at) }

  var errors = List<Problem>()
  for at, lesson in kept {
    if difference(lesson, syllabus, at) is some(change) {
      message = "lesson {at + 1} has been handed out to {group}, but now {change}"
      errors.push(Problem { file: input.outline_file, line: none, message })
    }
  }

  errors
}

spec fn teaches_the_same(lesson: BuiltLesson, syllabus: Syllabus, at: Size) -> Bool {
  every topic: Topic {
    lesson.needs.any(need => need.topic == topic and need.purpose == :practice)
      == (syllabus.first_lesson.get(topic) == at)
  }
}

fn difference(lesson: BuiltLesson, syllabus: Syllabus, at: Size) -> Text? {
  claim (result is none) == teaches_the_same(lesson, syllabus, at)

  before = lesson.needs.filter(need => need.purpose == :practice).map(need => need.topic)
  now = syllabus.new_in(at)
  added = now.filter(topic => not before.has(topic))
  dropped = before.filter(topic => not now.has(topic))
  match (added.is_empty(), dropped.is_empty()) {
    (true, true) => none
    (false, true) => "also teaches them {listed(added)}"
    (true, false) => "doesn't teach them {listed(dropped)}"
    (false, false) => "teaches them {listed(added)} in place of {listed(dropped)}"
  }
}

fn listed(topics: [Topic]) -> Text {
  topics
    .map(topic => match topic {
      :word(word) => "\"{word}\""
      :grammar(point) => "the grammar \"{point}\""
    })
    .join(", ")
}

// Has a warning for each sentence of a kept lesson that the bank no longer has as it was.
pub fn in_sentences(kept: [BuiltLesson], bank: Bank, group: Str) -> List<Problem> {
  if kept.is_empty() { return [] }  // This only saves time.
  translations = Map.of(bank.sentences, sentence => (sentence.text(), sentence.translation))
  var warnings = List<Problem>()
  for at, lesson in kept {
    for question in lesson.questions {
      if translations.get(question.text) == question.translation { continue }
      message = "lesson {at + 1} for {group} keeps \"{question.text}\", "
        + "which is no longer in the bank as \"{question.translation}\""
      warnings.push(Problem { file: input.sentences_file, line: none, message })
    }
  }

  warnings
}
