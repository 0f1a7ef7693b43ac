import ./question { hinted_card, sample_card }

const needs: List<Need> = [
  Need { topic: :word("der"), purpose: :practice, sentences: 2 },
  Need { topic: :word("Motor"), purpose: :review, sentences: 1 },
]

fn shape(cards: [Card]) -> List<(Text, Int)> {
  arrange(cards, 4, needs).map(exercise => (exercise.heading, Int(exercise.questions.size)))
}

fn gap_answers(row: Str) -> List<Text> {
  card = sample_card(row)
  places_for_gap(card, Map.of(needs, need => (need.topic, need.purpose)))
    .map(at => question.gap(card, at).answer())
}

test "a long lesson is split into even rounds of the three kinds" {
  expect shape(List.filled(24, sample_card("Der Motor hier.|x|"))) == [
    ("4.1 Fill the gaps", 4),
    ("4.2 Put the words in order", 4),
    ("4.3 Translate", 4),
    ("4.4 Fill the gaps", 4),
    ("4.5 Put the words in order", 4),
    ("4.6 Translate", 4),
  ]
}

test "what suits no gap or ordering is translated, and no exercise is empty" {
  expect shape([sample_card("Motor!|x|"), sample_card("Motor, Motor.|x|")])
    == [("4.1 Translate", 2)]
  expect shape([]) == []
}

test gap_answers {
  "Motor, der hier.|x|"    => ["der", "Motor"]
  "[Zum=zu+der] Motor.|x|" => ["Motor"]
  "Anna, 12 hier.|x|"      => []
}

test "a longer word is the better gap, and one that's given away makes way for the next" {
  expect gap_answers("Motor, [Motoren=Motor].|x|") == ["Motoren", "Motor"]
  [exercise] = arrange([sample_card("Motor, der hier.|der|")], 1, needs) else panic("one card")
  expect exercise.questions.map(asked => asked.answer()) == ["Motor"]
}

// The answer to the sentence's one question, with hints on.
fn hinted_answer(row: Str) -> Text {
  arrange([hinted_card(row)], 1, needs)[0].questions[0].answer()
}

test "with hints, a tagged word is the better gap, even if it's shorter or only due" {
  expect hinted_answer("Der [Antrieb=Motor].|x|") == "Antrieb"
  expect hinted_answer("Motor, [V8=Motor], [die=der].|x|") == "die"
  expect hinted_answer("Der, [V8=Motor].|x|") == "V8"
  expect gap_answers("Der [Antrieb=Motor].|x|") == ["Der", "Antrieb"]
}

test "but not if it isn't needed, is explained or would be given away" {
  tagged = each("[Annas=Anna]", "[läuft=laufen]", "[zum=zu+der]", "[de=der]")
  expect hinted_answer("Motor {tagged}.|x|") == "Motor"
}

table Row | text: Str {
  short   | "Motor!|x|"
  plain   | "Der Motor hier.|x|"
  telling | "Der Motor dort.|the motor, der|"
}

test "every card becomes exactly one question" (rows: List<Row>) {
  cards = rows.map(row => sample_card(row.text))
  asked = arrange(cards, 1, needs).flat_map(exercise => exercise.questions)
  expect asked.map(one => one.card.sentence.text()).sorted()
    == cards.map(card => card.sentence.text()).sorted()
}
