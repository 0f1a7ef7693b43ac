import ./question { hinted_card, sample_card }

// The gap is at the sentence's first word.
fn gap_in(row: Str) -> Question { question.gap(sample_card(row), 0) }

fn accepted(rows: [Str]) -> List<Bool> {
  var exercise = Exercise.new("1.1", :gap)
  rows.map(row => exercise.add(gap_in(row)))
}

test is_printed_in {
  "Maschine", "Die Kaffeemaschinen" => true
  "Tür", "TUR"                      => true
  "Straße", "STRASSE"               => true
  "geht’s gut", "Wie geht's, gut?"  => true
  "工程师", "我是工程师。"          => true
  "Maschine", "Ma\u{ad}schine"      => true
  "Motor", "Ｍｏｔｏｒ"             => true
  "كَتَبَ", "كتب"                      => true
  "Maschine", "Ma\u{2060}schine"    => true
  "जरा", "ज\u{93c}रा"               => true
  "ホテル", "ﾎﾃﾙ"                   => true
  "ᎠᎹ", "ꭰꮉ"                        => true
  "Işık", "ışık"                    => true
  "E-Mail", "The email is here."    => true
  "Email", "an e-mail"              => true
  "E-Mail", "an e mail"             => true
  "geht’s gut", "Wie gehts gut?"    => true
  "ist", "this time"                => false
  "Maschine", "the machine"         => false
}

table Joint  | text: Str {
  nothing    | ""
  space      | " "
  hyphen     | "-"
  apostrophe | "’"
  dash       | " – "
}

fn joined(joints: (Joint, Joint)) -> Text { "Online{joints.0.text}check{joints.1.text}in" }

test "an answer is found however its parts are joined, in it and in the text" (
  in_answer: (Joint, Joint),
  in_text: (Joint, Joint),
) {
  text = each("", "The ", "(self-") + joined(in_text) + each("", "s are here.", " desk")
  expect is_printed_in(joined(in_answer), text)
  expect not is_printed_in(joined(in_answer), text.replace("check", "cheque"))
}

test "an answer is found inside a longer word, however its own parts are joined" (
  in_answer: (Joint, Joint),
) {
  expect is_printed_in(joined(in_answer), "die Kundenonlinecheckins")
}

test "a question can't give away its own answer" {
  expect accepted(["Motor hier.|Engine here.|"]) == [true]
  expect accepted(["Motor, Motor!|Engine, engine!|"]) == [false]
  expect accepted(["[Hotel=Motor] hier.|Hotel here.|"]) == [false]
}

test "nor can a translation that only spaces the answer differently" {
  expect accepted(["[Callcenter=Motor] hier.|The call center is here.|"]) == [false]
}

test "nor can an explanation, the heading or a question's number" {
  expect accepted(["[Pump=Motor] [P=Pumpe].|x|"]) == [false]
  expect accepted(["[Run=Motor] [läuft=laufen].|x|"]) == [false]
  expect accepted(["[Gap=Motor] hier.|x|"]) == [false]
  expect accepted(["[3=Motor] hier.|x|"]) == [false]
}

test "nor can an earlier or a later question" {
  hides = "Motor hier.|x|"
  shows = each("Der [Motoren=Motor].|x|", "Der Preis.|The motor's price.|")
  expect accepted([hides, shows]) == [true, false]
  expect accepted([shows, hides]) == [true, false]
}

test "two gaps may have the same answer, since neither prints it" {
  expect accepted(["Motor hier.|x|", "Motor dort.|x|"]) == [true, true]
}

fn accepted_with_hints(rows: [Str]) -> List<Bool> {
  var exercise = Exercise.new("1.1", :gap)
  rows.map(row => exercise.add(question.gap(hinted_card(row), 0)))
}

test "a hint can't give away its own gap's answer" {
  word = each("[Der=der]", "[Mo=Motor]", "[Mötor=Motor]", "[Dermotor=der+Motor]")
  expect accepted(["{word} hier.|x|"]) == [true]
  expect accepted_with_hints(["{word} hier.|x|"]) == [false]
}

test "nor can it give away an earlier or a later gap's" {
  (hides, shows) = ("Motor hier.|x|", "[Antriebe=Motor] dort.|x|")
  expect accepted([hides, shows]) == [true, true]
  expect accepted_with_hints([hides, shows]) == [true, false]
  expect accepted_with_hints([shows, hides]) == [true, false]
  expect accepted_with_hints([shows, shows]) == [true, true]
}
