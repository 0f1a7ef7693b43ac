pub fn vocabulary() -> Vocabulary {
  words = input.split_list(
    "der, Maschine, laufen, zu, sie, Sie, morgen, guten Tag, E-Mail, Koch, 我, 是, ışık, "
      + "Nr., Art., Art"
  )
  Vocabulary(Map.of(words, word => (word, "a meaning")), Set.of(input.split_list("Anna, Koch")))
}

// Shows each piece that isn't punctuation as text=tag, or else why the sentence was refused.
pub fn tags(tagged: Str) -> Text {
  pieces = parse(tagged, vocabulary()) catch bad { return bad.message }
  shown = pieces.filter_map(piece => match piece.role {
    :between => none
    :free => some("{piece.text}=")
    :words(forms) => some("{piece.text}={forms.join("+")}")
  })

  shown.join(" ")
}

test tags {
  "[Die=der] Maschine [läuft=laufen]." => "Die=der Maschine=Maschine läuft=laufen"
  "„[Guten Tag], Anna!“"               => "Guten Tag=guten Tag Anna="
  "[zum=zu + der] Koch"                => "zum=zu+der Koch=Koch"
  "[Annas=Anna] E-Mail: 12,50 € (5 %)" => "Annas= E-Mail=E-Mail 12,50= €= 5= %="
  "[我][是]Anna。"                     => "我=我 是=是 Anna="
  "Morgen? Morgen!"                    => "Morgen=morgen Morgen=morgen"
  "zu ¿Morgen? zu, ¡Morgen!"           => "zu=zu Morgen=morgen zu=zu Morgen=morgen"
  "[Sie=sie] laufen, Sie laufen"       => "Sie=sie laufen=laufen Sie=Sie laufen=laufen"
}

fn words_after_equals(tagged: Str) -> List<Text> {
  parse(tagged, vocabulary()).flat_map(piece => piece.tag)
}

test words_after_equals {
  "[Die=der] Maschine [läuft=laufen]." => ["der", "laufen"]
  "[Guten Tag], [Anna]! Morgen?"       => []
  "[Tag= guten  Tag ]"                 => ["guten Tag"]
  "[zum=zu + der]"                     => ["zu", "der"]
  "[Annas=Anna+der]"                   => ["Anna", "der"]
}

test "a word that can't be identified is refused" {
  expect tags("der Motor") == "\"Motor\" isn't in the word list or among the names"
  expect tags("der Morgen") == "\"Morgen\" isn't in the word list or among the names"
  expect tags("[Motor=]") == "\"\" isn't in the word list or among the names"
  for word in ["GmbH", "EDV", "B2B", "U-Bahn", "你", "мотор"] {
    expect tags("der {word}") == "\"{word}\" isn't in the word list or among the names"
  }

  expect tags("[zur=zu+die]") == "\"die\" isn't in the word list or among the names"
  expect tags("Sie laufen") == "\"Sie\" needs a tag: [Sie=Sie] or [Sie=sie]"
}

test "an abbreviation needs no tag, and isn't taken for the word without its full stop" {
  expect tags("Nr. 5") == "Nr.=Nr. 5="
  expect tags("der Art. 5") == "\"Art.\" needs a tag: [Art.] or [Art]."
}

test "any text is split or refused, with no letter left untagged" (text: Text) {
  pieces = parse(text, vocabulary()) catch _ { return }
  expect pieces.all(piece => piece.role != :between or not has_letter(piece.text))
}

table Marks  | text: Str {
  nothing    | ""
  full_stop  | "."
  apostrophe | "’"
  hyphen     | "-"
  several    | "?!"
}

test "a listed word is read as itself, whatever punctuation it has, or is next to" (
  own: (Marks, Marks),
  around: (Marks, Marks),
) {
  letters = each("po", "z.B")
  word = "{own.0.text}{letters}{own.1.text}"
  sentence = "1 {around.0.text}{word}{around.1.text} 2"
  listed = Vocabulary(Map.of_pairs([(word, "a meaning")]), Set())
  pieces = parse(sentence, listed)
  expect pieces.flat_map(piece => piece.words()) == [word] and join(pieces) == sentence

  // Where it could be either of two words, only the tutor can say which.
  if word != letters {
    both = Vocabulary(Map.of_pairs([(word, "a meaning"), (letters, "another meaning")]), Set())
    expect parse(sentence, both) fails BadSentence { .. }
  }
}

test "a word that's listed with and without its capital needs a tag, in any script" {
  (capital, small) = each(("Weg", "weg"), ("Мир", "мир"), ("İl", "il"), ("Irak", "ırak"))
  listed = Vocabulary(Map.of_pairs([(small, "a meaning")]), Set.of([capital]))
  expect parse("{each("", "1? ", "1: ")}{capital}", listed) fails BadSentence {
    message: "\"{capital}\" needs a tag: [{capital}={capital}] or [{capital}={small}]",
  }
}
