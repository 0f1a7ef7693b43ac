// A run of questions under one heading, none of which gives away a gap's answer.
import text_search
import unicode
import ./characters
import ./input
import ./outline { Topic }
import ./question { Card, Question }

pub table Kind | instruction: Str {
  gap          | "Fill the gaps"
  ordering     | "Put the words in order"
  translation  | "Translate"
}

pub type Exercise {
  pub readonly number: Text,
  pub readonly heading: Text,
  pub readonly questions: List<Question>,
}
  // A gap's answer isn't printed in the heading, or in any question, including its own.
  claim every asked in @questions {
    not gives_away(@heading, asked)
      and every other in @questions { not gives_away(printed(other), asked) }
  }
  // The same for an exact copy, without relying on `printed` or `gives_away`.
  claim every asked in @questions {
    if asked.task is :gap(_, answer, _, _) {
      not @heading.contains(answer) and every other in @questions { not shows(other, answer) }
    }
  }

// Whether the text is in the question's sentence, its hint, its translation or an explanation.
spec fn shows(asked: Question, text: Str) -> Bool {
  is_in_prompt = match asked.task {
    :gap(before, _, after, hint) => before.contains(text)
      or after.contains(text)
      or any form in hint { form.contains(text) }
    :ordering(tiles) => any tile in tiles { tile.contains(text) }
    :translation => false
  }

  is_in_prompt
    or asked.card.sentence.translation.contains(text)
    or any gloss in asked.card.glosses { gloss.word.contains(text) or gloss.meaning.contains(text) }
}

// Gaps have to be added one at a time, since any of them may be refused.
pub fn Exercise.new(
  take number: Text,
  kind: Kind,
  take questions: List<Question> = [],
) -> Exercise {
  require questions.all(each_question => each_question.task is not :gap(_, _, _, _))

  Exercise { heading: "{number} {kind.instruction}", number, questions }
}

// Adds the question, unless that would give away a gap's answer. Returns whether it did.
pub fn Exercise.add(edit self, question: Question) -> Bool {
  claim @questions == if result { old @questions + [question] } else { old @questions }

  shown = printed(question)
  if gives_away(@heading, question) or gives_away(shown, question) { return false }
  if @questions.any(other => gives_away(shown, other) or gives_away(printed(other), question)) {
    return false
  }

  @questions.push(question)
  true
}

pub spec fn is_asked(card: Card, exercises: [Exercise]) -> Bool {
  any exercise in exercises {
    any asked in exercise.questions { asked.card == card }
  }
}

pub spec fn questions_on(topic: Topic, exercises: [Exercise]) -> Int {
  exercises.sum(
    exercise => exercise.questions.count(asked => asked.card.sentence.topics.has(topic))
  )
}

// All the text that a workbook shows for a question, apart from its number. Whatever is added to a
// question in pages.stet has to be added here too.
fn printed(asked: Question) -> Text {
  claim every text: Text {
    if shows(asked, text) { result.contains(text) }
  }

  prompt = match asked.task {
    :gap(before, _, after, hint) => "{before} {question.hint_text(hint)}{after}"
    :ordering(tiles) => tiles.join(" ")
    :translation => ""
  }

  glosses = asked.card.glosses.map(gloss => "{gloss.word} {gloss.meaning}")
  "{prompt} {asked.card.sentence.translation} {glosses.join(" ")}"
}

// An answer without letters always counts as given away, since it could be a question's number.
fn gives_away(text: Str, question: Question) -> Bool {
  claim if question.task is :gap(_, hidden, _, _) and text.contains(hidden) { result }

  :gap(_, answer, _, _) = question.task else return false
  not characters.has_letter(answer) or is_printed_in(answer, text)
}

// Part of a longer word counts, as "Maschine" can be copied from "Kaffeemaschinen". Punctuation may
// stand for a space or for nothing, as "E-Mail" can be copied from "e mail" or from "email".
fn is_printed_in(answer: Str, text: Str) -> Bool {
  if text.contains(answer) { return true }
  wanted = fold(answer)
  shown = fold(text)
  parts = parts_of(shown)
  letters = parts_of(wanted).join("")
  if not parts.join("").contains(letters) { return false }  // This only saves time.
  if is_spelled_by(parts, letters) { return true }
  [" ", ""].any(
    mark => input.tidy(shown.replace("-", mark)).contains(input.tidy(wanted.replace("-", mark)))
  )
}

fn parts_of(folded: Str) -> List<Text> {
  input.tidy(folded.replace("-", " ")).split(' ').map(part => copy part)
}

// The letters may run on from the start of a word, as "Callcenter" does in "call centers". From
// the middle of one it's only chance, as with "ist" in "this time".
fn is_spelled_by(parts: [Text], letters: Str) -> Bool {
  run_together = parts.join("")
  var rest = run_together[..]
  for part in parts {
    if part.contains(letters) or rest.starts_with(letters) { return true }
    rest = rest.trim_prefix(part)
  }

  false
}

// Drops the differences that wouldn't stop a learner from copying: case, accents, vowel points and
// invisible characters such as a soft hyphen. All punctuation becomes a hyphen.
fn fold(text: Str) -> Text {
  var folded = ""
  for c in text_search.fold(unicode.fold_full(unicode.nfkd(text))).chars {
    if unicode.is_default_ignorable(c) or unicode.category(c) == :nonspacing_mark { continue }
    folded.push_char(if unicode.is_punctuation_or_symbol(c) { '-' } else { c })
  }

  folded
}
