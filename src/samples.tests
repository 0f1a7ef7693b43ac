// Small courses for tests.
import csv
import ./course { Course, Files }

// A course as a test writes it. The cells of a row are parted by `|`, and need no quotes.
pub data Sample {
  groups: Text = "buyers",
  names: Text = "",
  settings: Text = "",  // more lines of the outline, which start on line 4
  per_new_topic: Int? = none,
  explained: Int? = none,
  lessons: Text = "lesson: One",
  words: List<Text> = [],      // each is "word|meaning", or just the word
  sentences: List<Text> = [],  // each is "tagged|translation|grammar", or just the start of that
}

// The first word and the first sentence are each on line 2.
pub fn Sample.files(self) -> Files {
  wanted = @per_new_topic.map(count => "sentences per new topic: {count}") else ""
  explained = @explained.map(count => "explained words per sentence: {count}") else ""
  header = "title: T\ngroups: {@groups}\nnames: {@names}"
  Files {
    outline: [header, @settings, wanted, explained, @lessons].join("\n"),
    words: as_csv(["word", "meaning"], @words, defaults: ["", "a meaning"]),
    sentences: as_csv(["sentence", "translation", "grammar"], @sentences, defaults: ["", "x", ""]),
  }
}

fn as_csv(columns: [Text], rows: [Text], defaults: [Text]) -> Text {
  var sheet = csv.Writer.for_programs(',', :lf)
  sheet.write_row(columns)
  for row in rows {
    cells = row.split('|').map(cell => copy cell)
    sheet.write_row(cells + defaults[cells.size..])
  }

  sheet.take_text()
}

pub fn Sample.read(self) -> Course {
  course.read(@files()) catch mistakes { panic("{mistakes.errors[0].describe()}") }
}

// For a test that needs every sentence to be in the bank.
pub fn Sample.read_all(self) -> Course {
  found = @read()
  if found.warnings.first() is some(warning) { panic("{warning.describe()}") }
  found
}

// An outline's lessons, given the words that each one teaches.
pub fn teaching(words_by_lesson: [Str]) -> Text {
  words_by_lesson.map(words => "lesson:\nwords: {words}\n").join("")
}

const german_words: List<Text> = [
  "ich|I", "du|you", "sein|to be", "haben|to have", "hier|here", "dort|there", "der|the", "zu|to",
  "Motor|engine", "Pumpe|pump", "Preis|price", "Hotel|hotel", "laufen|to run", "Tür|door",
]

// The usual sample, for tests in which it doesn't matter what's listed.
pub fn course_of(lessons: Str, sentences: [Str]) -> Course {
  sample = Sample {
    groups: "engineers, buyers",
    names: "Anna",
    lessons,
    words: german_words,
    sentences: sentences.map(row => copy row),
  }

  sample.read_all()
}
