// Chooses the sentences for one lesson.
import ./bank { Bank }
import ./outline { Topic }
import ./sentence { Sentence }
import ./syllabus { Syllabus }

// How far a group has come, which decides what it can read.
pub data Level { syllabus: read Syllabus, lesson: Size, explained_per_sentence: Int }

pub fn Level.knows(self, topic: Topic) -> Bool { @syllabus.knows(topic, @lesson) }

pub fn Level.untaught(self, sentence: Sentence) -> List<Topic> {
  sentence.topics.filter(topic => not @knows(topic))
}

// A few untaught words can be explained on the page, but grammar can't.
pub fn Level.allows(self, sentence: Sentence) -> Bool {
  claim result
    == (sentence.topics.count(topic => not @syllabus.knows(topic, @lesson))
        <= @explained_per_sentence
      and every topic in sentence.topics {
        if topic is :grammar(_) { @syllabus.knows(topic, @lesson) }
      })

  untaught = @untaught(sentence)
  untaught.size <= @explained_per_sentence and untaught.all(topic => topic is :word(_))
}

pub table Purpose | label: Str {
  practice        | "practice"
  review          | "review"
  catch_up        | "catch-up"
}

// A topic that a lesson should have, and in how many sentences.
pub data Need { topic: Topic, purpose: Purpose, sentences: Int }

// A lesson practices each topic that it's the first to teach, and reviews each one that's due.
pub spec fn is_needed(need: Need, taught: Syllabus, lesson: Size, per_new_topic: Int) -> Bool {
  taught.first_lesson.get(need.topic) is some(first) and match need.purpose {
    :practice => first == lesson and need.sentences == per_new_topic
    :review => syllabus.is_review_due(lesson - first) and need.sentences == 1
    :catch_up => false
  }
}

pub fn needs_at(level: Level, sentences_per_new_topic: Int) -> List<Need> {
  claim every need: Need {
    result.has(need) == is_needed(need, level.syllabus, level.lesson, sentences_per_new_topic)
  }

  claim every topic, first in level.syllabus.first_lesson {
    if syllabus.is_review_due(level.lesson - first) {
      result.has(Need { topic, purpose: :review, sentences: 1 })
    }
  }

  new = level.syllabus.new_in(level.lesson)
    .map(topic => Need { topic, purpose: :practice, sentences: sentences_per_new_topic })
  due = level.syllabus.due_in(level.lesson)
    .map(topic => Need { topic, purpose: :review, sentences: 1 })
  new + due
}

// Returns the ids of sentences that meet each need as far as the bank can. `times_used` counts each
// sentence's earlier appearances in this workbook.
pub fn select(bank: Bank, level: Level, needs: [Need], times_used: [Int]) -> List<Size> {
  claim every id in result {
    id < bank.sentences.size and level.allows(bank.sentences[id])
  }

  claim every need in needs { is_settled(need, bank, level, result) }

  var chosen = List<Size>(), unmet = Map.of(needs, need => (need.topic, need.sentences))

  // Rare topics go first, since their sentences bring the common words along.
  rarest_first = needs.sorted_by(need => bank.ids_with(need.topic).size)
  for at, need in rarest_first {
    while not is_met(need, bank, chosen) {
      invariant every done in rarest_first[..at] { is_settled(done, bank, level, chosen) }

      best = candidates(need.topic, bank, level, chosen)
          .min_by(id => rank(bank.sentences[id], level, times_used[id], unmet))
        else break
      chosen.push(best)
      for topic in bank.sentences[best].topics {
        if edit unmet.get(topic) is some(count) { count -= 1 }
      }
    }
  }

  chosen
}

fn candidates(topic: Topic, bank: Bank, level: Level, chosen: [Size]) -> List<Size> {
  claim every id in result {
    id < bank.sentences.size and level.allows(bank.sentences[id])
  }

  claim if result.is_empty() { has_all_on(topic, bank, level, chosen) }

  bank.ids_with(topic).filter(id => not chosen.has(id) and level.allows(bank.sentences[id]))
}

// A need is met, or else the bank has nothing more for it.
pub spec fn is_settled(need: Need, bank: Bank, level: Level, chosen: [Size]) -> Bool {
  chosen.count(id => id < bank.sentences.size and bank.sentences[id].topics.has(need.topic))
      >= need.sentences
    or has_all_on(need.topic, bank, level, chosen)
}

// Whether every sentence on the topic that the group can read has been chosen.
pub spec fn has_all_on(topic: Topic, bank: Bank, level: Level, chosen: [Size]) -> Bool {
  every id in 0..bank.sentences.size {
    if bank.sentences[id].topics.has(topic) and level.allows(bank.sentences[id]) { chosen.has(id) }
  }
}

fn is_met(need: Need, bank: Bank, chosen: [Size]) -> Bool {
  chosen.count(id => bank.sentences[id].topics.has(need.topic)) >= need.sentences
}

// Lower is better: the fewest words to explain, then the least seen, then the most needs met.
fn rank(
  sentence: Sentence,
  level: Level,
  times_used: Int,
  unmet: Map<Topic, Int>,
) -> (Int, Int, Int) {
  needs_met = sentence.topics.count(topic => unmet.get(topic) is some(count) and count > 0)
  (level.untaught(sentence).size, times_used, -needs_met)
}
