import ./characters { has_letter }
import ./input

// These helpers also serve the tests of the modules that `parse` calls.

pub fn vocabulary_of(words: Str, names: Str = "") -> Vocabulary {
  meanings: Map<Text, Text> = Map.of(input.split_list(words), word => (word, "a meaning"))
  Vocabulary(meanings, Set.of(input.split_list(names)))
}

pub fn german() -> Vocabulary {
  words = "der, Maschine, laufen, zu, sie, Sie, morgen, guten Tag, E-Mail, Koch, 我, 是, ışık, "
    + "Nr., Art., Art"
  vocabulary_of(words, names: "Anna, Koch")
}

// Shows each piece that isn't punctuation as text=tag, or else why the sentence was refused.
pub fn tags(tagged: Str) -> Text {
  pieces = parse(tagged, german()) catch bad { return bad.message }
  shown = pieces.filter_map(piece => match piece.role {
    :between => none
    :free => some("{piece.text}=")
    :words(forms) => some("{piece.text}={forms.join("+")}")
  })

  shown.join(" ")
}

pub fn tiles(tagged: Str) -> List<Text> {
  parse(tagged, german()).filter(piece => piece.role != :between).map(piece => piece.tile)
}

test tags {
  "[Die=der] Maschine [läuft=laufen]." => "Die=der Maschine=Maschine läuft=laufen"
  "„[Guten Tag], Anna!“"               => "Guten Tag=guten Tag Anna="
  "[zum=zu + der] Koch"                => "zum=zu+der Koch=Koch"
  "[Annas=Anna] E-Mail: 12,50 € (5 %)" => "Annas= E-Mail=E-Mail 12,50= €= 5= %="
  "[我][是]Anna。"                     => "我=我 是=是 Anna="
  "Morgen? Morgen!"                    => "Morgen=morgen Morgen=morgen"
  "zu ¿Morgen? zu, ¡Morgen!"           => "zu=zu Morgen=morgen zu=zu Morgen=morgen"
  "[Sie=sie] laufen, Sie laufen"       => "Sie=sie laufen=laufen Sie=Sie laufen=laufen"
}

fn tag_forms(tagged: Str) -> List<Text> {
  parse(tagged, german()).flat_map(piece => piece.tag_forms)
}

test tag_forms {
  "[Die=der] Maschine [läuft=laufen]." => ["der", "laufen"]
  "[Guten Tag], [Anna]! Morgen?"       => []
  "[Tag= guten  Tag ]"                 => ["guten Tag"]
  "[zum=zu + der]"                     => ["zu", "der"]
  "[Annas=Anna+der]"                   => ["Anna", "der"]
}

test "any text is split or refused, with no letter left untagged" (text: Text) {
  pieces = parse(text, german()) catch _ { return }
  expect pieces.all(piece => piece.role != :between or not has_letter(piece.text))
}
