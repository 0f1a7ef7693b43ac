// Deals a lesson's sentences out among its exercises.
import random { Rng }
import ./exercise { Exercise, is_asked, questions_on }
import ./outline { Topic }
import ./question { Card, Question }
import ./selection { Need, Purpose }
import ./tagging { Piece }

// A long lesson has several rounds of the three kinds of exercise, with about six questions in
// each.
const cards_per_round = 18

// Each card becomes one question. The lesson's number is the seed, so a rebuild changes nothing.
pub fn arrange(take cards: List<Card>, lesson_number: Int, needs: [Need]) -> List<Exercise> {
  claim is_dealt(old cards, [], result, [])

  var rng = random.new(lesson_number), exercises = List<Exercise>()
  rng.shuffle(edit cards)
  purposes = Map.of(needs, need => (need.topic, need.purpose))
  while not cards.is_empty() {
    invariant is_dealt(old cards, [], exercises, cards)

    rounds_left = cards.size.ceil_div(cards_per_round)
    round = cards.split_off(cards.size - cards.size.ceil_div(rounds_left))
    after_gaps = add_gaps(edit exercises, lesson_number, round, purposes)
    after_orderings = add_orderings(edit exercises, lesson_number, after_gaps, edit rng)
    add_translations(edit exercises, lesson_number, after_orderings)
  }

  exercises
}

// Each of the cards is now in the exercises or left over, and nothing else has been added or lost.
pub spec fn is_dealt(cards: [Card], before: [Exercise], after: [Exercise], left: [Card]) -> Bool {
  (every card: Card {
    (is_asked(card, after) or left.has(card)) == (is_asked(card, before) or cards.has(card))
  })
    and every topic: Topic {
      questions_on(topic, after) + cards_on(topic, left)
        == questions_on(topic, before) + cards_on(topic, cards)
    }
}

pub spec fn cards_on(topic: Topic, cards: [Card]) -> Int {
  cards.count(card => card.sentence.topics.has(topic))
}

fn next_number(exercises: [Exercise], lesson_number: Int) -> Text {
  "{lesson_number}.{exercises.size + 1}"
}

// Uses up to a third of the cards, and returns the others.
fn add_gaps(
  edit exercises: List<Exercise>,
  lesson_number: Int,
  cards: [Card],
  purposes: Map<Topic, Purpose>,
) -> List<Card> {
  claim is_dealt(cards, old exercises, exercises, result)

  var gaps = Exercise.new(next_number(exercises, lesson_number), :gap), unused = List<Card>()
  for at, card in cards {
    invariant is_dealt(cards[..at], [], [gaps], unused)

    has_room = gaps.questions.size < cards.size.ceil_div(3)
    if not (has_room and add_gap(edit gaps, card, purposes)) { unused.push(card) }
  }

  if not gaps.questions.is_empty() { exercises.push(gaps) }
  unused
}

fn add_gap(edit gaps: Exercise, card: Card, purposes: Map<Topic, Purpose>) -> Bool {
  claim if result {
    any asked: Question {
      asked.card == card and gaps.questions == old gaps.questions + [asked]
    }
  } else {
    gaps.questions == old gaps.questions
  }

  for at in places_for_gap(card, purposes) {
    if gaps.add(question.gap(card, at)) { return true }
  }

  false
}

// A gap asks for a word that's new, due or owed. Words with a hint come first, then new ones, and
// then longer ones.
fn places_for_gap(card: Card, purposes: Map<Topic, Purpose>) -> List<Size> {
  if question.tiles_of(card.sentence).size < 2 { return [] }
  pieces = card.sentence.pieces
  var places = List<Size>()
  for at, piece in pieces {
    is_explained = card.glosses.any(gloss => piece.words().has(gloss.word))
    is_needed = Purpose.all.any(purpose => serves(piece, purpose, purposes))
    if is_needed and not is_explained { places.push(at) }
  }

  places.sorted_by(
    at => (
      card.hint_at(at).is_empty(),
      not serves(pieces[at], :practice, purposes),
      -pieces[at].text.char_count(),
    )
  )
}

fn serves(piece: Piece, purpose: Purpose, purposes: Map<Topic, Purpose>) -> Bool {
  piece.words().any(word => purposes.get(:word(word)) == purpose)
}

// Uses up to half of the cards, and returns the others.
fn add_orderings(
  edit exercises: List<Exercise>,
  lesson_number: Int,
  cards: [Card],
  edit rng: Rng,
) -> List<Card> {
  claim is_dealt(cards, old exercises, exercises, result)

  var questions = List<Question>(), unused = List<Card>()
  for at, card in cards {
    invariant every one: Card {
      (questions.any(asked => asked.card == one) or unused.has(one)) == cards[..at].has(one)
    }

    invariant every topic: Topic {
      questions.count(asked => asked.card.sentence.topics.has(topic)) + cards_on(topic, unused)
        == cards_on(topic, cards[..at])
    }

    if questions.size < cards.size.ceil_div(2)
        and question.ordering(card, edit rng) is some(jumbled) {
      questions.push(jumbled)
    } else {
      unused.push(card)
    }
  }

  if not questions.is_empty() {
    exercises.push(Exercise.new(next_number(exercises, lesson_number), :ordering, questions))
  }

  unused
}

fn add_translations(edit exercises: List<Exercise>, lesson_number: Int, cards: [Card]) {
  claim is_dealt(cards, old exercises, exercises, [])

  if cards.is_empty() { return }
  questions = cards.map(card => question.translation(card))
  exercises.push(Exercise.new(next_number(exercises, lesson_number), :translation, questions))
}
