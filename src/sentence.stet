// A sentence of the bank, with all that a learner has to know to read it.
import ./outline { Topic }
import ./tagging { Piece }

pub type Sentence {
  pub readonly line: Int,
  pub readonly pieces: Frozen<List<Piece>>,  // Shared by all the questions on this sentence.
  pub readonly translation: Text,
  pub readonly topics: List<Topic>,
}
  // No word of the sentence is left out of its topics.
  claim every piece in @pieces {
    every word in piece.words() { @topics.has(:word(word)) }
  }

pub fn Sentence.new(
  line: Int,
  take pieces: List<Piece>,
  take translation: Text,
  grammar: [Text],
) -> Sentence {
  claim every point in grammar { result.topics.has(:grammar(point)) }
  claim result.line == line and result.pieces == pieces and result.translation == translation

  // A topic that the sentence doesn't have would pass for a review of it.
  claim every topic in result.topics {
    match topic {
      :word(word) => any piece in pieces { piece.words().has(word) }
      :grammar(point) => grammar.has(point)
    }
  }

  var topics = List<Topic>()
  for piece in pieces {
    for word in piece.words() { topics.push_unique(:word(word)) }
  }

  for point in grammar { topics.push_unique(:grammar(point)) }
  Sentence { line, pieces: Frozen.of(pieces), translation, topics }
}

pub fn Sentence.text(self) -> Text { tagging.join(@pieces) }
