// Turns one sentence into a question.
import random { Rng }
import ./course { Course }
import ./selection { Level }
import ./sentence { Sentence }
import ./tagging { text_of }

pub data Gloss { word: Text, meaning: Text }

// A sentence with its explanations, which go wherever it does, and whether a gap in it gets a hint.
pub data Card { sentence: Sentence, glosses: List<Gloss>, has_gap_hints: Bool }

// The dictionary forms to show beside a gap at this piece, if any.
pub fn Card.hint_at(self, at: Size) -> List<Text> {
  if @has_gap_hints { @sentence.pieces[at].tag_forms } else { [] }
}

pub spec fn Card.explains(self, word: Text, course: Course) -> Bool {
  any gloss in @glosses {
    gloss.word == word and course.meanings.get(word) == gloss.meaning
  }
}

pub fn card_for(sentence: Sentence, level: Level, course: Course) -> Card {
  claim result.sentence == sentence and result.has_gap_hints == course.outline.has_gap_hints
  claim every topic in sentence.topics {
    if topic is :word(word) { level.knows(topic) or result.explains(word, course) }
  }

  var glosses = List<Gloss>()
  for topic in sentence.topics {
    if topic is :word(word) and not level.knows(topic) {
      glosses.push(Gloss { word, meaning: course.meaning(word) })
    }
  }

  Card { sentence, glosses, has_gap_hints: course.outline.has_gap_hints }
}

pub type Task =
  | gap(before: Text, answer: Text, after: Text, hint: List<Text>)
  | ordering(tiles: List<Text>)
  | translation

// Every question shows its translation, so that the learner knows which sentence is meant.
pub type Question { pub readonly card: Card, pub readonly task: Task }
  // A gap's answer completes the bank's sentence.
  claim if @task is :gap(before, answer, after, _) {
    before.bytes + answer.bytes + after.bytes == text_of(@card.sentence.pieces)
  }
  // With hints on, a gap's hint is the tag of the very piece that it hides. Otherwise it has none.
  claim if @task is :gap(before, answer, _, hint) {
    any at, piece in @card.sentence.pieces {
      before.bytes == text_of(@card.sentence.pieces[..at])
        and answer == piece.text
        and if @card.has_gap_hints { hint == piece.tag_forms } else { hint.is_empty() }
    }
  }
  // An ordering has just the sentence's words, and they can't be copied out as they stand.
  claim if @task is :ordering(tiles) {
    is_permutation(tiles, words_of(@card.sentence))
      and letters_of(tiles) != letters_of(words_of(@card.sentence))
  }

spec fn words_of(sentence: Sentence) -> [Text] {
  sentence.pieces.filter(piece => piece.role is :free | :words(_)).map(piece => piece.tile)
}

spec fn letters_of(words: [Text]) -> [u8] {
  words.flat_map(word => word.bytes).filter(byte => byte != ' ')
}

pub fn Question.answer(self) -> Text {
  claim if @task is :gap(before, _, after, _) {
    before.bytes + result.bytes + after.bytes == text_of(@card.sentence.pieces)
  } else {
    result == text_of(@card.sentence.pieces)
  }

  match @task {
    :gap(_, answer, _, _) => answer
    :ordering(_) | :translation => @card.sentence.text()
  }
}

pub fn translation(card: Card) -> Question { Question { card, task: :translation } }

// Blanks out one piece of the sentence.
pub fn gap(card: Card, at: Size) -> Question {
  pieces = card.sentence.pieces
  before = tagging.join(pieces[..at])
  after = tagging.join(pieces[at + 1..])
  Question { card, task: :gap(before, pieces[at].text, after, card.hint_at(at)) }
}

// What follows a gap's blank, before the sentence goes on.
pub fn hint_text(hint: [Text]) -> Text {
  if hint.is_empty() { "" } else { " ({hint.join(" + ")})" }
}

// Punctuation and a starting capital would show where a word goes.
pub fn tiles_of(sentence: Sentence) -> List<Text> {
  sentence.pieces.filter(piece => piece.role != :between).map(piece => piece.tile)
}

// With two words, the only wrong order would give the right one away.
const fewest_tiles = 3

// Returns none if the sentence has too few different words to jumble, or still reads the same.
pub fn ordering(card: Card, edit rng: Rng) -> Question? {
  in_order = tiles_of(card.sentence)
  if in_order.size < fewest_tiles { return none }
  Question { card, task: :ordering(try jumble(in_order, edit rng)) }
}

fn jumble(in_order: [Text], edit rng: Rng) -> List<Text>? {
  claim if result is some(tiles) { is_permutation(tiles, in_order) and tiles != in_order }
  claim if result is some(tiles) { letters_of(tiles) != letters_of(in_order) }

  var tiles = copy in_order
  rng.shuffle(edit tiles)
  if tiles == in_order {
    different = try in_order.find_where(tile => tile != in_order[0])
    tiles.swap(0, different)
  }

  if spelling(tiles) == spelling(in_order) { none } else { tiles }
}

// Two orders can spell the same thing, as "ha ha" and "ha" do.
fn spelling(tiles: [Text]) -> List<u8> {
  claim result == letters_of(tiles)

  tiles.flat_map(tile => tile.bytes).filter(byte => byte != ' ')
}
