// What a group is owed, because its kept lessons lacked it.
import ./built_lesson { BuiltLesson }
import ./outline { Topic }
import ./selection { Need }

// How many questions are owed on each topic that's owed any.
pub type Debts = Map<Topic, Int>

// Each lesson needs the larger of what's owed and what it needed when it was built, and what it
// doesn't have is owed on.
pub spec fn owed(topic: Topic, kept: [BuiltLesson]) -> Int {
  claim result >= 0

  last = kept.last() else return 0
  needed = max(owed(topic, kept[..kept.size - 1]), needed_on(topic, last.needs))
  max(needed - asked_on(topic, last), 0)
}

spec fn asked_on(topic: Topic, lesson: BuiltLesson) -> Int {
  lesson.questions.count(question => question.topics.has(topic))
}

// However it's passed on, all that a lesson needed is in it, is in a later one, or is still owed.
pub proof fn nothing_is_written_off(kept: [BuiltLesson], at: Size, need: Need) {
  require at < kept.size and kept[at].needs.has(need)
  claim need.sentences
    <= kept[at..].sum(lesson => asked_on(need.topic, lesson)) + owed(need.topic, kept)

  if at < kept.size - 1 { nothing_is_written_off(kept[..kept.size - 1], at, need) }
}

// No more is ever owed than one of the lessons lacked.
pub proof fn nothing_is_made_up(kept: [BuiltLesson], topic: Topic) {
  require owed(topic, kept) > 0
  claim any lesson in kept {
    owed(topic, kept) <= needed_on(topic, lesson.needs) - asked_on(topic, lesson)
  }

  if owed(topic, kept[..kept.size - 1]) > 0 { nothing_is_made_up(kept[..kept.size - 1], topic) }
}

pub fn after(kept: [BuiltLesson]) -> Debts {
  claim are_owed(result, kept)

  var debts = Debts()
  for lesson in kept { debts = carry(debts, lesson) }

  debts
}

pub spec fn are_owed(debts: Debts, kept: [BuiltLesson]) -> Bool {
  every topic: Topic {
    if debts.get(topic) is some(count) {
      count == owed(topic, kept) and count > 0
    } else {
      owed(topic, kept) == 0
    }
  }
}

fn carry(debts: Debts, lesson: BuiltLesson) -> Debts {
  claim every topic, count in result { count == owed_on(topic, debts, lesson) and count > 0 }
  claim every topic: Topic { result.has(topic) or owed_on(topic, debts, lesson) <= 0 }

  var left = Debts()
  topics = debts.keys() + lesson.needs.map(need => need.topic)
  for at, topic in topics {
    invariant every done, count in left { count == owed_on(done, debts, lesson) and count > 0 }
    invariant every done in topics[..at] { left.has(done) or owed_on(done, debts, lesson) <= 0 }

    needed = max(debts.get(topic) else 0, needed_on(topic, lesson.needs))
    found = lesson.questions_on(topic)
    if found < needed { left[topic] = needed - found }
  }

  left
}

spec fn owed_on(topic: Topic, debts: Debts, lesson: BuiltLesson) -> Int {
  max(debts.get(topic) else 0, needed_on(topic, lesson.needs)) - asked_on(topic, lesson)
}

// What a lesson sets out to meet: its own needs, except that an owed topic has one to catch up.
pub fn targets(needs: [Need], debts: Debts) -> List<Need> {
  claim every need: Need {
    result.has(need) == is_target(need, needs, debts.get(need.topic))
  }

  claim every topic, count in debts {
    any target in result { target.topic == topic and is_target(target, needs, count) }
  }

  own = needs.filter(need => not debts.has(need.topic))
  catching_up = debts.map((topic, count) => Need {
    topic,
    purpose: :catch_up,
    sentences: max(count, needed_on(topic, needs)),
  })

  own + catching_up
}

pub spec fn is_target(need: Need, needs: [Need], debt: Int?) -> Bool {
  count = debt else return needs.has(need)
  need.purpose == :catch_up and need.sentences == max(count, needed_on(need.topic, needs))
}

// The claims above judge by this too, so a slip here would otherwise leave them all true.
pub fn needed_on(topic: Topic, needs: [Need]) -> Int {
  claim every need in needs {
    if need.topic == topic { need.sentences <= result }
  }

  claim result == 0 or any need in needs { need.topic == topic and need.sentences == result }

  var most = 0
  for need in needs {
    if need.topic == topic { most = max(most, need.sentences) }
  }

  most
}
