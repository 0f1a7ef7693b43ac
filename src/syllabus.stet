// When one group is taught each topic, and when its reviews fall due. Lessons count from 0.
import ./outline { Lesson, Topic }

// If a group meets a topic in two lessons, the first one teaches it.
pub type Syllabus { pub readonly first_lesson: Map<Topic, Size> }

pub spec fn teaches(lesson: Lesson, group: Str, topic: Topic) -> Bool {
  any entry in lesson.entries {
    entry.topic == topic and (entry.group is none or entry.group == group)
  }
}

pub fn Syllabus.new(lessons: [Lesson], group: Str) -> Syllabus {
  // It holds just what the outline teaches this group, each at its earliest lesson.
  claim every topic, at in result.first_lesson {
    at < lessons.size and teaches(lessons[at], group, topic)
  }

  claim every at in 0..lessons.size {
    every topic: Topic {
      if teaches(lessons[at], group, topic) { result.knows(topic, at) }
    }
  }

  // Nothing counts as known before a lesson has taught it to this group.
  claim every lesson: Size {
    every topic: Topic {
      if result.knows(topic, lesson) {
        any at in 0..lessons.size { at <= lesson and teaches(lessons[at], group, topic) }
      }
    }
  }

  var syllabus = Syllabus { first_lesson: Map() }
  for at, lesson in lessons {
    invariant every earlier in 0..at {
      every topic: Topic {
        if teaches(lessons[earlier], group, topic) { syllabus.knows(topic, earlier) }
      }
    }

    invariant every topic, first in syllabus.first_lesson {
      first < at and teaches(lessons[first], group, topic)
    }

    syllabus.add(lesson, at, group)
  }

  syllabus
}

fn Syllabus.add(edit self, lesson: Lesson, at: Size, group: Str) {
  claim every topic: Topic {
    @first_lesson.get(topic)
      == if not (old @first_lesson).has(topic) and teaches(lesson, group, topic) {
        some(at)
      } else {
        (old @first_lesson).get(topic)
      }
  }

  for entry in lesson.entries {
    is_for_group = entry.group is none or entry.group == group
    if is_for_group and not @first_lesson.has(entry.topic) { @first_lesson[entry.topic] = at }
  }
}

// A lesson's exercises come after its teaching, so they may use what it taught.
pub fn Syllabus.knows(self, topic: Topic, lesson: Size) -> Bool {
  @first_lesson.get(topic) is some(first) and first <= lesson
}

pub fn Syllabus.new_in(self, lesson: Size) -> List<Topic> {
  claim every topic: Topic { result.has(topic) == (@first_lesson.get(topic) == lesson) }

  @first_lesson.filter_map((topic, first) => if first == lesson { some(topic) } else { none })
}

pub fn Syllabus.due_in(self, lesson: Size) -> List<Topic> {
  claim every topic, first in @first_lesson { result.has(topic) == is_review_due(lesson - first) }
  claim every topic in result { @first_lesson.has(topic) }

  var due = List<Topic>()
  for topic, first in @first_lesson {
    if is_review_due(lesson - first) { due.push(topic) }
  }

  due
}

// How many lessons after a topic's teaching its nth review falls.
spec fn nth_review(n: Int) -> Int {
  claim result >= 0

  if n <= 0 { 0 } else { 2 * nth_review(n - 1) + 1 }
}

pub proof fn waits_widen(n: Int) {
  require n >= 1
  claim nth_review(n + 1) - nth_review(n) > nth_review(n) - nth_review(n - 1) > 0
}

// The waits between reviews are 1, 2, 4, 8, … lessons.
pub fn is_review_due(lessons_since_taught: Int) -> Bool {
  claim result == any n: Int { n >= 1 and nth_review(n) == lessons_since_taught }

  var review = 1
  spec var count = 1
  while review < lessons_since_taught {
    invariant count >= 1 and review == nth_review(count)
    invariant count == 1 or nth_review(count - 1) < lessons_since_taught

    review = 2 * review + 1
    spec count += 1
  }

  review == lessons_since_taught
}
