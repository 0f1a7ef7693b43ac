// Reads a tagged sentence, such as "[Die=der] Maschine [läuft=laufen].", as pieces that are each a
// word or what stands between two.
//
// A word without a tag is its own tag. So no word can slip into a workbook because the tutor forgot
// to tag it: it's either in the word list, or the sentence is refused. A set phrase with no
// brackets would be read as its separate words, so phrases.stet refuses it first.
import ./capitals
import ./places
import ./splitting
import ./vocabulary { Role, Vocabulary }

pub data Piece {
  text: Text,
  role: Role,

  // How it's shown among words to put in order: without a capital that only starts the sentence.
  tile: Text,

  // The dictionary forms after its `=`, in order. Unlike its role, this has names too.
  tag_forms: List<Text> = [],
}

pub fn Piece.words(self) -> List<Text> {
  claim if @role is :words(forms) { result == forms } else { result.is_empty() }

  if @role is :words(forms) { forms } else { [] }
}

pub spec fn text_of(pieces: [Piece]) -> [u8] { pieces.flat_map(piece => piece.text.bytes) }

pub fn join(pieces: [Piece]) -> Text {
  claim result == text_of(pieces)

  pieces.map(piece => piece.text).join("")
}

pub fn parse(tagged: Str, vocabulary: Vocabulary) -> List<Piece> {
  // A hint can't slip in an unlisted word, nor a listed one that needn't be taught or explained.
  claim if succeeds {
    every piece in result {
      every form in piece.tag_forms {
        if vocabulary.meanings.has(form) {
          piece.role is :words(words) and words.has(form)
        } else {
          vocabulary.names.has(form)
        }
      }
    }
  }

  tokens = splitting.sentence(tagged, word => vocabulary.own_marks(word))
  var pieces = List<Piece>()
  for at, token in tokens {
    match token {
      :between(text) => pieces.push(Piece { text, role: :between, tile: text })
      :word(text, typed_tag, _) => {
        place = places.after(tokens[..at])
        tag_forms = if typed_tag is some(typed) { vocabulary.forms_in(typed) } else { [] }
        role = if tag_forms.is_empty() {
          vocabulary.role_of_untagged(text, place)
        } else {
          vocabulary.role_of_forms(tag_forms)
        }

        listed = typed_tag else if role is :words([form]) { form } else { text }
        tile = if place == :inside { text } else { capitals.without_capital(text, listed) }
        pieces.push(Piece { text, role, tile, tag_forms })
      }
    }
  }

  pieces
}
