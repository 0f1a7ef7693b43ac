// Plans one group's workbook, a chapter for each lesson.
import ./arrangement
import ./course { Course }
import ./exercise { Exercise }
import ./outline { Topic }
import ./question
import ./selection { Level, Need }
import ./syllabus { Syllabus }

// A need that the exercises don't meet, and how many more sentences it takes.
pub data Shortfall { need: Need, sentences: Int }

pub data Chapter {
  title: Text,
  needs: List<Need>,
  exercises: List<Exercise>,
  missing: List<Shortfall>,
}

pub data Workbook { group: Text, syllabus: Syllabus, chapters: List<Chapter> }

pub fn plan(course: Course, group: Str) -> Workbook {
  syllabus = Syllabus.new(course.outline.lessons, group)
  var chapters = List<Chapter>(), times_used = List.filled(course.bank.sentences.size, 0)
  for lesson in 0..course.outline.lessons.size {
    chapters.push(plan_chapter(course, level_at(course, syllabus, lesson), edit times_used))
  }

  Workbook { group, syllabus, chapters }
}

pub fn level_at(course: Course, syllabus: Syllabus, lesson: Size) -> Level {
  Level { syllabus, lesson, explained_per_sentence: course.outline.explained_per_sentence }
}

fn plan_chapter(course: Course, level: Level, edit times_used: List<Int>) -> Chapter {
  needs = selection.needs_at(level, course.outline.sentences_per_new_topic)
  chosen = selection.select(course.bank, level, needs, times_used)
  for id in chosen { times_used[id] += 1 }
  cards = chosen.map(id => question.card_for(course.bank.sentences[id], level, course))
  exercises = arrangement.arrange(cards, level.lesson + 1, needs)
  missing = shortfalls(needs, exercises)
  Chapter { title: course.outline.lessons[level.lesson].title, needs, exercises, missing }
}

// This looks at the finished exercises, so it doesn't matter how their sentences were chosen.
fn shortfalls(needs: [Need], exercises: [Exercise]) -> List<Shortfall> {
  var missing = List<Shortfall>()
  for need in needs {
    found = count_questions(exercises, need.topic)
    if found < need.sentences {
      missing.push(Shortfall { need, sentences: need.sentences - found })
    }
  }

  missing
}

fn count_questions(exercises: [Exercise], topic: Topic) -> Int {
  exercises.sum(
    exercise => exercise.questions.count(asked => asked.card.sentence.topics.has(topic))
  )
}
