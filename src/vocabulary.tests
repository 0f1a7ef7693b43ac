import ./tagging { join, parse, tags, vocabulary_of }

test "a word that can't be identified is refused" {
  expect tags("der Motor") == "\"Motor\" isn't in the word list or among the names"
  expect tags("der Morgen") == "\"Morgen\" isn't in the word list or among the names"
  expect tags("[Motor=]") == "\"\" isn't in the word list or among the names"
  for word in ["GmbH", "EDV", "B2B", "U-Bahn", "你", "мотор"] {
    expect tags("der {word}") == "\"{word}\" isn't in the word list or among the names"
  }

  expect tags("[zur=zu+die]") == "\"die\" isn't in the word list or among the names"
  expect tags("Sie laufen") == "\"Sie\" needs a tag: [Sie=Sie] or [Sie=sie]"
}

test "an abbreviation needs no tag, and isn't taken for the word without its full stop" {
  expect tags("Nr. 5") == "Nr.=Nr. 5="
  expect tags("der Art. 5") == "\"Art.\" needs a tag: [Art.] or [Art]."
}

table Marks  | text: Str {
  nothing    | ""
  full_stop  | "."
  apostrophe | "’"
  hyphen     | "-"
  several    | "?!"
}

test "a listed word is read as itself, whatever punctuation it has, or is next to" (
  own: (Marks, Marks),
  around: (Marks, Marks),
) {
  letters = each("po", "z.B")
  word = "{own.0.text}{letters}{own.1.text}"
  sentence = "1 {around.0.text}{word}{around.1.text} 2"
  listed = vocabulary_of(word)
  pieces = parse(sentence, listed)
  expect pieces.flat_map(piece => piece.words()) == [word] and join(pieces) == sentence

  // Where it could be either of two words, only the tutor can say which.
  if word != letters {
    both = vocabulary_of("{word}, {letters}")
    expect parse(sentence, both) fails BadSentence { .. }
  }
}

test "a word that's listed with and without its capital needs a tag, in any script" {
  (capital, small) = each(("Weg", "weg"), ("Мир", "мир"), ("İl", "il"), ("Irak", "ırak"))
  listed = vocabulary_of(small, names: capital)
  expect parse("{each("", "1? ", "1: ")}{capital}", listed) fails BadSentence {
    message: "\"{capital}\" needs a tag: [{capital}={capital}] or [{capital}={small}]",
  }
}
