import ./samples

const lessons = """
  lesson: One
  words: ich, du, hier
  lesson: Two
  words: dort
  grammar: questions
  words for engineers: Motor
  """

// What the buyers get in a lesson. None of the sentences has been seen, unless `seen` names it.
fn selected(lesson: Size, sentences: [Str], seen: Str = "", explained: Int = 1) -> List<Text> {
  material = samples.course_of(lessons, sentences)
  bank = material.bank
  syllabus = Syllabus.new(material.outline.lessons, "buyers")
  level = Level { syllabus, lesson, explained_per_sentence: explained }
  times_used = bank.sentences.map(sentence => if sentence.text() == seen { 1 } else { 0 })
  select(bank, level, needs_at(level, 2), times_used).map(id => bank.sentences[id].text()).sorted()
}

test "grammar has to wait for its lesson" {
  expect selected(0, ["Du?|You?|questions"]) == []
  expect selected(1, ["Du?|You?|questions"]) == ["Du?"]
}

test "only so many words may be untaught, and another group's words are untaught" {
  sentences: List<Str> = ["Motor hier.|x|", "Motor, Pumpe, du.|x|"]
  expect selected(1, sentences, explained: 0) == []
  expect selected(1, sentences, explained: 1) == ["Motor hier."]
  expect selected(1, sentences, explained: 2) == ["Motor hier.", "Motor, Pumpe, du."]
}

test "a new word gets two sentences, and a review one" {
  sentences: List<Str> = ["Ich.|x|", "Ich!|x|", "Ich, ich.|x|"]
  expect selected(0, sentences).size == 2
  expect selected(1, sentences).size == 1
}

test "one sentence that meets several needs beats several sentences" {
  expect selected(1, ["Ich.|x|", "Du.|x|", "Ich dort, du hier.|x|"]) == ["Ich dort, du hier."]
}

test "a fresh sentence beats a repeat, but not if a word has to be explained" {
  expect selected(1, ["Ich.|x|", "Ich!|x|"], seen: "Ich.") == ["Ich!"]
  expect selected(1, ["Ich, Motor.|x|", "Ich.|x|"], seen: "Ich.") == ["Ich."]
}

test "a fresh sentence beats a repeat that meets more needs" {
  expect selected(1, ["Ich, du.|x|", "Ich.|x|", "Du.|x|"], seen: "Ich, du.") == ["Du.", "Ich."]
}

// "ich" is the rarest and goes first. It brings "hier" along, so "Du, hier." has no advantage.
test "a need that's already met doesn't count in a sentence's favor" {
  sentences: List<Str> = [
    "Ich.|x|", "Du, Anna.|x|", "Du, hier.|x|", "Ich, hier!|x|", "Du, du.|x|", "Hier.|x|",
  ]
  expect selected(1, sentences) == ["Du, Anna.", "Ich, hier!"]
}

test "a rare word is served first, since its sentence may bring a common one along" {
  expect selected(1, ["Ich.|x|", "Ich, du.|x|"], seen: "Ich, du.") == ["Ich, du."]
}
