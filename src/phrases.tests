import random { Rng }
import ./samples { Sample }

const some_entries =
  "we, give, up, on, it, go, be, sorry, I, zu, der, bis, Zeit, Fuß, Nummer, eins, "
    + "Nr., iyi, günler, ışık, yılı, yes, please, hello, there, die, sein"

// The phrases that the sentence's warning names, when `phrases` are listed too.
fn named(phrases: Str, sentence: Text) -> Text {
  listed = phrases.split('|').map(it => copy it)
  found = Sample { words: input.split_list(some_entries) + listed, sentences: [sentence] }.read()
  [warning] = found.warnings else return "kept"
  expect warning.message.contains("needs brackets")
  listed.filter(phrase => warning.message.contains("\"{phrase}\"")).join("|")
}

test named {
  "give up|give up on", "We give up on it."                 => "give up|give up on"
  "give up|give up on", "We [give up] on it."               => "give up on"
  "give up|give up on", "We [gave up=give up] on it."       => "give up on"
  "give up|give up on", "We [have given up=give up] on it." => "give up on"
  "give up|give up on", "We [give up] [on] it."             => "kept"
  "give up", "We [give] up."                                => "give up"
  "give up", "We give it up."                               => "kept"
  "give up", "We give, we give up."                         => "give up"
  "give up", "We [give] [up], we give up."                  => "give up"
  "give up", "We give\u{200b} up."                          => "give up"
  "give up", "We [give]\u{200b}up."                         => "give up"
  "give up", "We [give,=give] up."                          => "kept"
  "give up|give upward", "We give [upward=on]."             => "give upward"
  "guten Tag", "Guten Tag!"                                 => "guten Tag"
  "yes, please", "Yes, please."                             => "yes, please"
  "yes, please", "Yes please."                              => "yes, please"
  "yes, please", "Yes! Please."                             => "kept"
  "¡yes !", "Yes, we go."                                   => "kept"
  "Hello!|hello there", "[Hi=Hello!] there."                => "hello there"
  "go on", "We [goin'=go] on."                              => "go on"
  "Nummer eins", "[Nr.=Nummer] eins"                        => "Nummer eins"
  "5 Grad|-5 Grad", "-5 [Grad]"                             => "-5 Grad"
  "give up", "We [(give)=give] up."                         => "kept"
  "Nr. 1", "der Nr. 1"                                      => "Nr. 1"
  "be sorry", "[I'm=I+be] sorry."                           => "be sorry"
  "bis zu|zu der Zeit", "bis [zur=zu+der] Zeit"             => "bis zu|zu der Zeit"
  "zu Fuß", "[zum=zu+der] Fuß"                              => "kept"
  "zu Fuß", "ZU FUSS"                                       => "zu Fuß"
  "iyi günler", "İyi günler!"                               => "iyi günler"
  "Işık yılı", "ışık yılı"                                  => "Işık yılı"
  "die Person", "Die [Leute=die Person] [sind=sein]."       => "kept"
}

test "a phrase is found wherever brackets divide one of its words" {
  phrase = each("s'il vous plaît", "Comment allez-vous ?", "die Haustür", "ab\u{200c}cd ef")
  letters = phrase.char_list().map(c => "{c}")
  at = each(0..letters.size)
  (head, tail) = (letters[..at].join(""), letters[at..].join(""))
  if not characters.has_letter(head) or not characters.has_letter(tail) { return }
  if head.ends_with(" ") or tail.starts_with(" ") { return }
  expect named(phrase, "[{head}=it]{tail}") == phrase
  expect named(phrase, "{head}[{tail}=it]") == phrase
  expect named(phrase, "[{head}=it][{tail}=it]") == "kept"
}

test "the parts of a divided word may be tagged, but can't stand apart" {
  expect named("s'occuper de", "Il [s'=se][occupe=occuper] de Paul.") == "s'occuper de"
  expect named("be online", "be on [line=it]") == "kept"
  expect named("be online", "be on-[line=it]") == "kept"
}

test "a verb in two parts only starts a longer phrase if they stand together" {
  listed = "give up|give up on|zu der Zeit"
  expect named(listed, "We [give=give up] it [up=give up] on it.") == "kept"
  expect named(listed, "We [gave=give up] [up=give up] on it.") == "give up on"
  expect named(listed, "We [gave up=give up] on it, we [give up=give up].") == "give up on"
  expect named(listed, "We [gave=give up] [up=give up] on it, we [give=give up] it [up=give up].")
    == "give up on"
  expect named(listed, "[zum=zu + der] Fuß, [zur=zu + der] Zeit") == "zu der Zeit"
}

test "a sentence that's left out for its phrase doesn't make the mended one a repeat" {
  words: List<Text> = ["we", "give", "up", "give up"]
  found = Sample { words, sentences: ["We give up.", "We [give up]."] }.read()
  expect found.bank.sentences.map(kept => kept.topics) == [[:word("we"), :word("give up")]]
  expect found.warnings.map(warning => warning.line) == [2]
}

test "a long entry that repeats itself is found in good time" {
  entry = "or ".repeat(600).trim()
  expect Phrases([entry]).check(entry) fails BadSentence { .. }
  expect Phrases([entry]).check("[or.=or] ".repeat(40) + "or") succeeds
}

test "any entry can be looked for in any text" (entry: Text, text: Text) {
  Phrases(["{entry} {text}", entry]).check("{entry} [{text}={entry}] {text}") catch _ {}
}

// There are so few that they often make a phrase.
const some_words: List<Text> = ["give", "up", "on"]

// What can stand before a word, and the punctuation that a reader sees in it.
table Break | text: Str   | mark: Str {
  space     | " "         | ""
  unseen    | "\u{200f} " | ""
  comma     | ", "        | ","
  dash      | " – "       | "–"
  full_stop | ". "        | "."
}

// A word that shares its brackets is in those of the word before it.
type Brackets = missing | own | shared

data Written { before: Break, spelled: Text, form: Text, brackets: Brackets }

fn pick(edit rng: Rng, choices: [Text]) -> Text { choices[rng.below(choices.size)] }

fn draw_untagged(edit rng: Rng) -> Written {
  word = pick(edit rng, some_words)
  spelled = if rng.chance(0.2) { word.upper_ascii() } else { word }
  before = if rng.chance(0.6) { Break.space } else { Break.all[rng.below(Break.all.size)] }
  Written { before, spelled, form: spelled, brackets: :missing }
}

fn draw_sentence(edit rng: Rng) -> List<Written> {
  var sentence = List<Written>()
  for _ in 0..=rng.below(5) {
    var word = draw_untagged(edit rng)
    if rng.chance(0.5) {
      can_share = sentence.last() is some(last) and last.brackets != :missing
      word.brackets = if can_share and rng.chance(0.5) { :shared } else { :own }
      if rng.chance(0.3) { word.spelled.add("s") }
      if rng.chance(0.3) { word.form = pick(edit rng, some_words) }
    }

    sentence.push(word)
  }

  sentence
}

fn typed(sentence: [Written]) -> Text {
  var text = "", forms = List<Text>()
  for at, word in sentence {
    text.add("{word.before.text}{if word.brackets == :own { "[" } else { "" }}{word.spelled}")
    if word.brackets == :missing { continue }
    forms.push(word.form)
    if sentence.get(at + 1)?.brackets == :shared { continue }
    text.add(if forms == [word.spelled] { "]" } else { "={forms.join("+")}]" })
    forms.clear()
  }

  text
}

fn stands_for(word: Written, wanted: Written) -> Bool {
  [word.spelled, word.form].any(it => it.lower_ascii() == wanted.spelled.lower_ascii())
}

fn is_unclear(sentence: [Written], phrase: [Written]) -> Bool {
  for start in 0..=sentence.size - phrase.size {
    run = sentence[start..start + phrase.size]
    var has_phrase = true
    for at, word in run {
      is_broken = at > 0 and word.before.mark != "" and word.before != phrase[at].before
      if is_broken or not stands_for(word, phrase[at]) { has_phrase = false }
    }

    if has_phrase and run.any(word => word.brackets == :missing) { return true }
  }

  false
}

test "a sentence is left out just if it has a set phrase that isn't all in brackets" (seed: u32) {
  var rng = random.new(seed), listed = Map<Text, List<Written>>()
  for _ in 0..=rng.below(4) {
    phrase = List.filled_by(2 + rng.below(2), _ => draw_untagged(edit rng))
    listed["{typed(phrase).trim()}{pick(edit rng, ["", "?", " !"])}"] = phrase
  }

  // Each starts with its line's number, so that none is a repeat.
  sentences = List.filled_by(30, _ => draw_sentence(edit rng))
  found = Sample {
    words: some_words + some_words.map(word => word.upper_ascii()) + listed.keys(),
    sentences: List.filled_by(sentences.size, at => "{at + 2}{typed(sentences[at])}."),
  }.read()

  for at, sentence in sentences {
    unclear = listed.keys().filter(entry => is_unclear(sentence, listed[entry]))
    kept = found.bank.sentences.filter(it => it.line == at + 2)
    warnings = found.warnings.filter(it => it.line == at + 2)
    expect warnings.size == min(unclear.size, 1) and kept.size == 1 - warnings.size
    for warning in warnings {
      expect listed.keys().filter(entry => warning.message.contains("\"{entry}\"")) == unclear
    }

    for read_as in kept {
      expect read_as.pieces.flat_map(piece => piece.words()) == sentence.map(word => word.form)
    }
  }
}
