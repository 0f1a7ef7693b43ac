// When one group is taught each topic, and when its reviews fall due. Lessons count from 0.
import ./outline { Lesson, Topic }

// If a group meets a topic in two lessons, the first one teaches it.
pub type Syllabus { pub readonly first_lesson: Map<Topic, Size> }

pub spec fn teaches(lesson: Lesson, group: Str, topic: Topic) -> Bool {
  any entry in lesson.entries {
    entry.topic == topic and (entry.group is none or entry.group == group)
  }
}

pub fn Syllabus.new(lessons: [Lesson], group: Str) -> Syllabus {
  // It holds just what the outline teaches this group, each at its earliest lesson.
  claim every topic, at in result.first_lesson {
    at < lessons.size and teaches(lessons[at], group, topic)
  }

  claim every at in 0..lessons.size {
    every topic: Topic {
      if teaches(lessons[at], group, topic) { result.knows(topic, at) }
    }
  }

  var first_lesson = Map<Topic, Size>()
  for at, lesson in lessons {
    for entry in lesson.entries {
      is_for_group = entry.group is none or entry.group == group
      if is_for_group and not first_lesson.has(entry.topic) { first_lesson[entry.topic] = at }
    }
  }

  Syllabus { first_lesson }
}

// A lesson's exercises come after its teaching, so they may use what it taught.
pub fn Syllabus.knows(self, topic: Topic, lesson: Size) -> Bool {
  @first_lesson.get(topic) is some(first) and first <= lesson
}

pub fn Syllabus.new_in(self, lesson: Size) -> List<Topic> {
  @first_lesson.filter_map((topic, first) => if first == lesson { some(topic) } else { none })
}

pub fn Syllabus.due_in(self, lesson: Size) -> List<Topic> {
  claim every topic, first in @first_lesson { result.has(topic) == is_review_due(lesson - first) }

  var due = List<Topic>()
  for topic, first in @first_lesson {
    if is_review_due(lesson - first) { due.push(topic) }
  }

  due
}

// The waits between reviews are 1, 2, 4, 8, … lessons.
pub fn is_review_due(lessons_since_taught: Int) -> Bool {
  var review = 1
  while review < lessons_since_taught { review = 2 * review + 1 }
  review == lessons_since_taught
}
