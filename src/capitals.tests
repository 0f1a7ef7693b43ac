import ./tagging { parse, tiles, vocabulary_of }

test "a tile keeps only a capital of its own" {
  expect tiles("[Läuft=laufen] Anna? Maschine! [Işık=ışık]. [Die=der]")
    == ["läuft", "Anna", "Maschine", "ışık", "die"]
}

fn first_tile(tagged: Str, words: Str) -> Text {
  parse(tagged, vocabulary_of(words, names: "Anna, Italie"))[0].tile
}

test "a name or a noun keeps its capital, whatever else is in its tag" {
  expect first_tile("[Anna's=Anna+be]", "be") == "Anna's"
  expect first_tile("[Maschinen=die Maschine]", "die Maschine") == "Maschinen"
}

// Words as they're spelled in the middle of a sentence, and their dictionary forms.
table Form          | inside: Str   | listed: Str {
  noun              | "Maschinen"   | "Maschine"
  noun_like_article | "Daten"       | "Datum"
  umlaut            | "Ärzte"       | "Arzt"
  verb              | "läuft"       | "laufen"
  verb_like_article | "darf"        | "dürfen"
  irregular         | "ist"         | "sein"
  name              | "Anna's"      | "Anna"
  acronym           | "TVs"         | "television"
  prefixed          | "uThabo"      | "uThabo"
  elided            | "l'Italie"    | "le+Italie"
  phrase            | "guten Tag"   | "guten Tag"
  phrase_with_noun  | "die Dienste" | "der Dienst"
}

test "a word is spelled as inside a sentence, whatever small words its tag also has" {
  form = each(Form.all)
  tag = each("", "das ", "to ", "zu+") + form.listed + each("", " (money)", " auf", "+be")
  words = tag.split('+').filter(word => word != "Anna" and word != "Italie").join(",")
  (first, rest) = (form.inside.char_list()[0], unicode.graphemes(form.inside).list()[1..].join(""))
  expect first_tile("[{unicode.upper_char(first)}{rest}={tag}]", words) == form.inside
}
