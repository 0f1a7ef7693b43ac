import ./samples
import ./syllabus { Syllabus }

// A card for buyers who know only "der" and "Motor".
pub fn sample_card(row: Str) -> Card {
  course = samples.course_of("lesson: One\nwords: der, Motor", [row])
  syllabus = Syllabus.new(course.outline.lessons, "buyers")
  level = Level { syllabus, lesson: 0, explained_per_sentence: 1 }
  card_for(course.bank.sentences[0], level, course)
}

test "a card explains just the untaught words, by their dictionary forms" {
  expect sample_card("Der Motor, Anna!|x|").glosses == []
  expect sample_card("Der Motor [läuft=laufen].|x|").glosses
    == [Gloss { word: "laufen", meaning: "to run" }]
  expect sample_card("[Zum=zu+der] Motor.|x|").glosses == [Gloss { word: "zu", meaning: "to" }]
}

test "a gap's answer is the form that the sentence has" {
  question = gap(sample_card("Der Motor [läuft=laufen].|x|"), 4)
  expect question.task == :gap("Der Motor ", "läuft", ".", [])
  expect question.answer() == "läuft"
}

pub fn hinted_card(row: Str) -> Card { Card { ..sample_card(row), has_gap_hints: true } }

// What follows the blank, if the gap is at the sentence's first word.
fn hint_in(tagged: Str) -> Text {
  :gap(_, _, _, hint) = gap(hinted_card("{tagged}|x|"), 0).task else panic("it's a gap")
  hint_text(hint)
}

test hint_in {
  "[Die=der] [Motoren=Motor]." => " (der)"
  "[Zum=zu+der] Motor."        => " (zu + der)"
  "[Annas=Anna+der] Motor."    => " (Anna + der)"
  "Der [Motoren=Motor]."       => ""
  "[Der] Motor."               => ""
}

test "an ordering has the sentence's words, never in order" (seed: u32) {
  var rng = random.new(seed)
  question = ordering(sample_card("Der Motor [läuft=laufen].|x|"), edit rng) else panic("3 words")
  :ordering(tiles) = question.task else panic("it's an ordering")
  expect tiles.sorted() == ["Motor", "der", "läuft"]
  expect tiles != ["der", "Motor", "läuft"]
  expect question.answer() == "Der Motor läuft."
}

test "a short or repetitive sentence makes no ordering" {
  var rng = random.new(1)
  expect ordering(sample_card(each("Der Motor.|x|", "Hier, hier, hier!|x|")), edit rng) is none
}

// This is "Thank you, Mr. Xie", whose first two words read the same either way round.
test "an ordering never spells its sentence, even with its words swapped" (seed: u32) {
  var rng = random.new(seed)
  card = sample_card(
    each("[谢谢=der][谢=Motor][先生=hier]。|x|", "[谢 谢=der] [谢=Motor] [先生=hier].|x|")
  )
  if ordering(card, edit rng) is some(question) {
    :ordering(tiles) = question.task else panic("it's an ordering")
    expect tiles.join("").replace(" ", "") != "谢谢谢先生"
  }
}

// Thai and Khmer are typed with a zero-width space between words.
test "an ordering has no blank tiles" {
  card = sample_card("[ฉัน=der]\u{200b}[กิน=Motor]\u{200b}[ข้าว=hier]|x|")
  expect tiles_of(card.sentence) == ["ฉัน", "กิน", "ข้าว"]
}
