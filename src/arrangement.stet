// Deals a lesson's sentences out among its exercises.
import random { Rng }
import ./exercise { Exercise }
import ./outline { Topic }
import ./question { Card, Question }
import ./selection { Need, Purpose }
import ./tagging { Piece }

// A long lesson has several rounds of the three kinds of exercise, with about six questions in
// each.
const cards_per_round = 18

// Each card becomes one question. The lesson's number is the seed, so a rebuild changes nothing.
pub fn arrange(take cards: List<Card>, lesson_number: Int, needs: [Need]) -> List<Exercise> {
  var rng = random.new(lesson_number), exercises = List<Exercise>()
  rng.shuffle(edit cards)
  purposes = Map.of(needs, need => (need.topic, need.purpose))
  while not cards.is_empty() {
    rounds_left = cards.size.ceil_div(cards_per_round)
    round = cards.split_off(cards.size - cards.size.ceil_div(rounds_left))
    after_gaps = add_gaps(edit exercises, lesson_number, round, purposes)
    after_orderings = add_orderings(edit exercises, lesson_number, after_gaps, edit rng)
    add_translations(edit exercises, lesson_number, after_orderings)
  }

  exercises
}

fn next_number(exercises: [Exercise], lesson_number: Int) -> Text {
  "{lesson_number}.{exercises.size + 1}"
}

// Uses up to a third of the cards, and returns the others.
fn add_gaps(
  edit exercises: List<Exercise>,
  lesson_number: Int,
  cards: [Card],
  purposes: Map<Topic, Purpose>,
) -> List<Card> {
  var gaps = Exercise.new(next_number(exercises, lesson_number), :gap), unused = List<Card>()
  for card in cards {
    has_room = gaps.questions.size < cards.size.ceil_div(3)
    if not (has_room and add_gap(edit gaps, card, purposes)) { unused.push(card) }
  }

  if not gaps.questions.is_empty() { exercises.push(gaps) }
  unused
}

fn add_gap(edit gaps: Exercise, card: Card, purposes: Map<Topic, Purpose>) -> Bool {
  for at in places_for_gap(card, purposes) {
    if gaps.add(question.gap(card, at)) { return true }
  }

  false
}

// A gap asks for a word that's new or due. New words come first, and then longer ones.
fn places_for_gap(card: Card, purposes: Map<Topic, Purpose>) -> List<Size> {
  if question.tiles_of(card.sentence).size < 2 { return [] }
  pieces = card.sentence.pieces
  var places = List<Size>()
  for at, piece in pieces {
    is_explained = card.glosses.any(gloss => piece.words().has(gloss.word))
    is_needed = serves(piece, :practice, purposes) or serves(piece, :review, purposes)
    if is_needed and not is_explained { places.push(at) }
  }

  places.sorted_by(
    at => (not serves(pieces[at], :practice, purposes), -pieces[at].text.char_count())
  )
}

fn serves(piece: Piece, purpose: Purpose, purposes: Map<Topic, Purpose>) -> Bool {
  piece.words().any(word => purposes.get(:word(word)) == purpose)
}

// Uses up to half of the cards, and returns the others.
fn add_orderings(
  edit exercises: List<Exercise>,
  lesson_number: Int,
  cards: [Card],
  edit rng: Rng,
) -> List<Card> {
  var questions = List<Question>(), unused = List<Card>()
  for card in cards {
    if questions.size < cards.size.ceil_div(2)
        and question.ordering(card, edit rng) is some(jumbled) {
      questions.push(jumbled)
    } else {
      unused.push(card)
    }
  }

  if not questions.is_empty() {
    exercises.push(Exercise.new(next_number(exercises, lesson_number), :ordering, questions))
  }

  unused
}

fn add_translations(edit exercises: List<Exercise>, lesson_number: Int, cards: [Card]) {
  if cards.is_empty() { return }
  questions = cards.map(card => Question { card, task: :translation })
  exercises.push(Exercise.new(next_number(exercises, lesson_number), :translation, questions))
}
