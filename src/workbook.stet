// Plans one group's workbook, a chapter for each lesson that hasn't been handed out.
import ./arrangement
import ./built_lesson { BuiltLesson }
import ./course { Course }
import ./debt
import ./exercise { Exercise, is_asked, questions_on }
import ./outline { Topic }
import ./question { Card }
import ./selection { Level, Need }
import ./syllabus { Syllabus }

// A need that the exercises don't meet, and how many more sentences it takes.
pub data Shortfall { need: Need, sentences: Int }

pub data Chapter {
  lesson: Size,
  title: Text,
  needs: List<Need>,    // Its own practice and reviews.
  targets: List<Need>,  // The same, with any catching up.
  exercises: List<Exercise>,
  missing: List<Shortfall>,
}

// The chapters are for the lessons that come after the kept ones.
pub data Workbook {
  group: Text,
  syllabus: Syllabus,
  kept: List<BuiltLesson>,
  chapters: List<Chapter>,
}

pub fn plan(course: Course, group: Str, kept: [BuiltLesson] = []) -> Workbook {
  require kept.size <= course.outline.lessons.size
  claim identical(result.syllabus, Syllabus.new(course.outline.lessons, group))
  claim result.group == group and result.kept == kept
  claim kept.size + result.chapters.size == course.outline.lessons.size
  claim every at, chapter in result.chapters { chapter.lesson == kept.size + at }
  claim every chapter in result.chapters {
    uses_only_what_is_known(chapter, course, result.syllabus, chapter.lesson)
  }

  claim every chapter in result.chapters {
    accounts_for_reviews(chapter, result.syllabus, chapter.lesson)
  }

  claim every chapter in result.chapters {
    lists_its_needs(chapter, course, result.syllabus, chapter.lesson)
  }

  claim every chapter in result.chapters {
    is_missing_exactly(chapter.missing, chapter.targets, chapter.exercises)
  }

  // Only the first lesson that isn't kept has anything to catch up on.
  claim every at, chapter in result.chapters {
    aims_at_what_is_owed(chapter.targets, chapter.needs, if at == 0 { kept } else { [] })
  }

  claim if result.chapters.first() is some(first) { settles_or_asks(first, kept) }

  claim every chapter in result.chapters {
    asks_only_for_what_is_lacking(
      chapter,
      course,
      level_at(course, result.syllabus, chapter.lesson),
    )
  }

  claim every chapter in result.chapters {
    draws_on_the_bank(chapter, course, level_at(course, result.syllabus, chapter.lesson))
  }

  claim every chapter in result.chapters { hints_as_outlined(chapter, course) }

  syllabus = Syllabus.new(course.outline.lessons, group)
  var chapters = List<Chapter>(), times_used = built_lesson.times_seen(kept, course.bank)
  for lesson in kept.size..course.outline.lessons.size {
    level = level_at(course, syllabus, lesson)
    to_catch_up_on = if lesson == kept.size { kept } else { [] }
    chapters.push(plan_chapter(course, level, to_catch_up_on, edit times_used))
  }

  Workbook { group, syllabus, kept, chapters }
}

spec fn uses_only_what_is_known(
  chapter: Chapter,
  course: Course,
  taught: Syllabus,
  lesson: Size,
) -> Bool {
  every card: Card {
    if is_asked(card, chapter.exercises) {
      every topic in card.sentence.topics {
        taught.knows(topic, lesson) or (topic is :word(word) and card.explains(word, course))
      }
    }
  }
}

spec fn accounts_for_reviews(chapter: Chapter, taught: Syllabus, lesson: Size) -> Bool {
  every topic, first in taught.first_lesson {
    if syllabus.is_review_due(lesson - first) {
      questions_on(topic, chapter.exercises) > 0 or any shortfall in chapter.missing {
        shortfall.need.topic == topic and shortfall.need.purpose is :review | :catch_up
      }
    }
  }
}

spec fn lists_its_needs(chapter: Chapter, course: Course, taught: Syllabus, lesson: Size) -> Bool {
  every need: Need {
    chapter.needs.has(need)
      == selection.is_needed(need, taught, lesson, course.outline.sentences_per_new_topic)
  }
}

spec fn aims_at_what_is_owed(targets: [Need], needs: [Need], kept: [BuiltLesson]) -> Bool {
  every need: Need {
    owed = debt.owed(need.topic, kept)
    targets.has(need)
      == if owed == 0 {
        needs.has(need)
      } else {
        need.purpose == :catch_up and need.sentences == max(owed, debt.needed_on(need.topic, needs))
      }
  }
}

// Whatever is owed is in the lesson, or else the tutor is asked for the rest.
spec fn settles_or_asks(chapter: Chapter, kept: [BuiltLesson]) -> Bool {
  every topic: Topic {
    questions_on(topic, chapter.exercises) >= debt.owed(topic, kept)
      or any shortfall in chapter.missing {
        shortfall.need.topic == topic
          and shortfall.need.purpose == :catch_up
          and questions_on(topic, chapter.exercises) + shortfall.sentences >= debt.owed(topic, kept)
      }
  }
}

// Each need is met or listed, and whatever is listed is short by just that many questions.
spec fn is_missing_exactly(missing: [Shortfall], needs: [Need], exercises: [Exercise]) -> Bool {
  (every need in needs {
    questions_on(need.topic, exercises) >= need.sentences
      or any shortfall in missing { shortfall.need == need }
  })
    and every shortfall in missing {
      needs.has(shortfall.need)
        and shortfall.sentences > 0
        and shortfall.sentences
          == shortfall.need.sentences - questions_on(shortfall.need.topic, exercises)
    }
}

spec fn asks_only_for_what_is_lacking(chapter: Chapter, course: Course, level: Level) -> Bool {
  every shortfall in chapter.missing {
    every sentence in course.bank.sentences {
      if sentence.topics.has(shortfall.need.topic) and level.allows(sentence) {
        any card: Card {
          card.sentence == sentence and is_asked(card, chapter.exercises)
        }
      }
    }
  }
}

// Every sentence is the tutor's, and has no more to explain than the outline allows.
spec fn draws_on_the_bank(chapter: Chapter, course: Course, level: Level) -> Bool {
  every card: Card {
    if is_asked(card, chapter.exercises) {
      course.bank.sentences.has(card.sentence) and level.allows(card.sentence)
    }
  }
}

spec fn hints_as_outlined(chapter: Chapter, course: Course) -> Bool {
  every card: Card {
    if is_asked(card, chapter.exercises) { card.has_gap_hints == course.outline.has_gap_hints }
  }
}

// The claims above judge by this too, so a slip here would otherwise leave them all true.
pub fn level_at(course: Course, syllabus: Syllabus, lesson: Size) -> Level {
  claim identical(result.syllabus, syllabus) and result.lesson == lesson
  claim result.explained_per_sentence == course.outline.explained_per_sentence

  Level { syllabus, lesson, explained_per_sentence: course.outline.explained_per_sentence }
}

// It catches up on whatever is still owed from the `kept` lessons, which may be nothing.
fn plan_chapter(
  course: Course,
  level: Level,
  kept: [BuiltLesson],
  edit times_used: List<Int>,
) -> Chapter {
  claim result.lesson == level.lesson
  claim uses_only_what_is_known(result, course, level.syllabus, level.lesson)
  claim accounts_for_reviews(result, level.syllabus, level.lesson)
  claim lists_its_needs(result, course, level.syllabus, level.lesson)
  claim is_missing_exactly(result.missing, result.targets, result.exercises)
  claim aims_at_what_is_owed(result.targets, result.needs, kept)
  claim settles_or_asks(result, kept)
  claim asks_only_for_what_is_lacking(result, course, level)
  claim draws_on_the_bank(result, course, level)
  claim hints_as_outlined(result, course)

  needs = selection.needs_at(level, course.outline.sentences_per_new_topic)
  targets = targets_after(kept, needs)
  chosen = selection.select(course.bank, level, targets, times_used)
  for id in chosen { times_used[id] += 1 }
  cards = chosen.map(id => question.card_for(course.bank.sentences[id], level, course))
  exercises = arrangement.arrange(cards, level.lesson + 1, targets)
  missing = shortfalls(targets, exercises)
  prove every id in chosen {
    any card: Card {
      card.sentence == course.bank.sentences[id] and is_asked(card, exercises)
    }
  }

  prove every topic: Topic {
    questions_on(topic, exercises) == chosen.count(
      id => id < course.bank.sentences.size and course.bank.sentences[id].topics.has(topic)
    )
  }

  prove every shortfall in missing {
    selection.has_all_on(shortfall.need.topic, course.bank, level, chosen)
  }

  title = course.outline.lessons[level.lesson].title
  Chapter { lesson: level.lesson, title, needs, targets, exercises, missing }
}

fn targets_after(kept: [BuiltLesson], needs: [Need]) -> List<Need> {
  claim aims_at_what_is_owed(result, needs, kept)
  claim every need in needs {
    result.has(need) or catches_up(result, need.topic, need.sentences)
  }

  claim every topic: Topic {
    debt.owed(topic, kept) == 0 or catches_up(result, topic, debt.owed(topic, kept))
  }

  debt.targets(needs, debt.after(kept))
}

spec fn catches_up(targets: [Need], topic: Topic, at_least: Int) -> Bool {
  any target in targets {
    target.topic == topic and target.purpose == :catch_up and target.sentences >= at_least
  }
}

// This looks at the finished exercises, so it doesn't matter how their sentences were chosen.
fn shortfalls(needs: [Need], exercises: [Exercise]) -> List<Shortfall> {
  claim is_missing_exactly(result, needs, exercises)

  var missing = List<Shortfall>()
  for need in needs {
    found = count_questions(exercises, need.topic)
    if found < need.sentences {
      missing.push(Shortfall { need, sentences: need.sentences - found })
    }
  }

  missing
}

fn count_questions(exercises: [Exercise], topic: Topic) -> Int {
  claim result == questions_on(topic, exercises)

  exercises.sum(
    exercise => exercise.questions.count(asked => asked.card.sentence.topics.has(topic))
  )
}
