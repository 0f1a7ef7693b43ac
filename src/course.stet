// Reads the tutor's three files, and checks them against each other.
import ./bank { Bank }
import ./input { BadSentence, Problem, Row }
import ./outline { Outline, Topic }
import ./phrases { Phrases }
import ./sentence { Sentence }
import ./tagging
import ./vocabulary { Vocabulary }

pub data Files { outline: Text, words: Text, sentences: Text }

pub data Course {
  outline: Outline,
  meanings: Map<Text, Text>,
  bank: Bank,
  warnings: List<Problem>,  // One for each sentence that was left out of the bank.
}

pub data Mistakes { errors: List<Problem> }

// A bad sentence is only left out, since a shared bank may hold many that this course can't use.
pub fn read(files: Files) -> Course {
  var errors = List<Problem>()
  lessons = outline.read(files.outline, edit errors)
  (word_rows, sentence_rows) = (
    input.read_rows(input.words_file, files.words, ["word", "meaning"]),
    input.read_rows(input.sentences_file, files.sentences, ["sentence", "translation", "grammar"]),
  ) catch problem {
    fail Mistakes { errors: errors + [problem] }
  }

  meanings = read_meanings(word_rows, edit errors)
  errors.append(unlisted_words(lessons, meanings))
  if not errors.is_empty() { fail Mistakes { errors } }

  var warnings = List<Problem>()
  vocabulary = Vocabulary(meanings, Set.of(lessons.names))
  bank = read_bank(sentence_rows, vocabulary, topics_in(lessons), edit warnings)
  Course { outline: lessons, meanings, bank, warnings }
}

pub fn Course.meaning(self, word: Str) -> Text {
  @meanings.get(word) else panic("every word of a lesson or a sentence is in the word list")
}

fn read_meanings(rows: [Row], edit errors: List<Problem>) -> Map<Text, Text> {
  var meanings = Map<Text, Text>()
  for row in rows {
    word = row.cells[0]
    meaning = row.cells[1]
    if word.is_empty() or meaning.is_empty() {
      message = "needs both a word and its meaning"
      errors.push(Problem { file: input.words_file, line: row.line, message })
    } else if meanings.has(word) {
      message = "\"{word}\" is listed twice"
      errors.push(Problem { file: input.words_file, line: row.line, message })
    }

    meanings[word] = meaning
  }

  meanings
}

fn unlisted_words(lessons: Outline, meanings: Map<Text, Text>) -> List<Problem> {
  var errors = List<Problem>()
  for entry in lessons.lessons.flat_map(lesson => lesson.entries) {
    if entry.topic is :word(word) and not meanings.has(word) {
      message = "\"{word}\" isn't in {input.words_file}"
      errors.push_unique(Problem { file: input.outline_file, line: entry.line, message })
    }
  }

  errors
}

fn topics_in(lessons: Outline) -> Set<Topic> {
  Set.of(lessons.lessons.flat_map(lesson => lesson.entries.map(entry => entry.topic)))
}

fn read_bank(
  rows: [Row],
  vocabulary: Vocabulary,
  outlined: Set<Topic>,
  edit warnings: List<Problem>,
) -> Bank {
  // Each row is in the bank or has a warning with its line, and there are no other warnings.
  claim every row in rows {
    result.sentences.any(kept => kept.line == row.line)
      or warnings.any(warning => warning.file == input.sentences_file and warning.line == row.line)
  }

  claim result.sentences.size + warnings.size == rows.size + (old warnings).size

  var bank = Bank.new(), lines_by_text = Map<Text, Int>()
  set_phrases = Phrases(vocabulary.meanings.keys())
  for row in rows {
    {
      set_phrases.check(row.cells[0])
      found = read_sentence(row, vocabulary, outlined)
      first_line = lines_by_text.get_or_insert(found.text(), row.line)
      if first_line != row.line { fail BadSentence { message: "it repeats line {first_line}" } }
      bank.add(found)
    } catch bad {
      message = "left out: {bad.message}"
      warnings.push(Problem { file: input.sentences_file, line: row.line, message })
    }
  }

  bank
}

fn read_sentence(row: Row, vocabulary: Vocabulary, outlined: Set<Topic>) -> Sentence {
  // None of the grammar that the tutor listed is dropped.
  claim if succeeds {
    every point in input.split_list(row.cells[2]) {
      result.topics.has(:grammar(point)) and outlined.has(:grammar(point))
    }
  }

  pieces = tagging.parse(row.cells[0], vocabulary)
  translation = row.cells[1]
  grammar = input.split_list(row.cells[2])
  if pieces.all(piece => piece.role == :between) { fail BadSentence { message: "it has no words" } }
  if translation.is_empty() { fail BadSentence { message: "it has no translation" } }
  if grammar.first_where(point => not outlined.has(:grammar(point))) is some(unknown) {
    fail BadSentence { message: "no lesson teaches the grammar \"{unknown}\"" }
  }

  Sentence.new(row.line, pieces, translation, grammar)
}
