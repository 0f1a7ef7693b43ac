// Tells the tutor which sentences to write, as a spreadsheet.
import csv
import ./course { Course }
import ./outline { Topic }
import ./selection { Level }
import ./sentence { Sentence }
import ./workbook { Shortfall, Workbook }

const columns: List<Text> = [
  "group",
  "lesson",
  "kind",
  "topic",
  "meaning",
  "needed for",
  "sentences needed",
  "nearest sentence",
  "its line",
  "untaught in it",
]

// Has a row for each need that a lesson of a workbook doesn't meet, unless that lesson is kept.
pub fn render(course: Course, books: [Workbook]) -> Text {
  var sheet = csv.Writer.for_people(',')
  sheet.write_row(columns)
  for book in books {
    for chapter in book.chapters {
      level = workbook.level_at(course, book.syllabus, chapter.lesson)
      for shortfall in chapter.missing {
        sheet.write_row(row(course, book.group, level, shortfall))
      }
    }
  }

  "\u{feff}{sheet.take_text()}"  // Without this mark, Excel garbles accents.
}

fn row(course: Course, group: Str, level: Level, shortfall: Shortfall) -> List<Text> {
  topic = shortfall.need.topic
  var cells: List<Text> = [group, "{level.lesson + 1}"]
  match topic {
    :word(word) => cells.append(["word", word, course.meaning(word)])
    :grammar(point) => cells.append(["grammar", point, ""])
  }

  cells.append([shortfall.need.purpose.label, "{shortfall.sentences}"])
  if nearest(course, level, topic) is some(sentence) {
    untaught = level.untaught(sentence).map(blocker => blocker.label()).join(", ")
    cells.append([sentence.text(), "{sentence.line}", untaught])
  }

  cells.grow_to(columns.size, "")
  cells
}

// The sentence that's least far beyond the group, which may be quicker to simplify than to replace.
fn nearest(course: Course, level: Level, topic: Topic) -> Sentence? {
  sentences = course.bank.sentences
  id = try course.bank.ids_with(topic)
    .filter(candidate => not level.allows(sentences[candidate]))
    .min_by(candidate => level.untaught(sentences[candidate]).size)
  sentences[id]
}
