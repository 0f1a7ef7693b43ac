import ./tagging { tags }

// This is "the second morning", and not "the 2. Tomorrow".
test "a noun after an ordinal isn't taken for the word without its capital" {
  expect tags("der 2. Morgen") == "\"Morgen\" needs a tag: [Morgen=Morgen] or [Morgen=morgen]"
}

table Opening       | text: Str       | is_whole_sentence: Bool {
  nothing           | ""              | true
  statement         | "der Koch."     | true
  question          | "der Koch?"     | true
  figure_asked      | "der 12?"       | true
  ends_in_euros     | "12 €."         | true
  ends_in_percent   | "12%."          | true
  article           | "der"           | false
  comma             | "Anna,"         | false
  ordinal           | "der 2."        | false
  first_ordinal     | "100."          | false
  date              | "der 3.10."     | false
  bracketed_ordinal | "der [2]."      | false
  wide_ordinal      | "der ２."       | false
  abbreviation      | "der Nr."       | false
  bracketed_stop    | "der [Nr.=Nr.]" | false
}

test "a capital is only overlooked where a sentence surely starts" (openings: (Opening, Opening)) {
  first = if openings.0.is_whole_sentence { openings.0 } else { Opening.nothing }
  before = "{first.text} {openings.1.text} {each("", "„")}"
  expect tags("{before}Morgen").ends_with("Morgen=morgen") == openings.1.is_whole_sentence

  // A word that's listed as it stands, or has a tag, is always read.
  expect tags("{before}Maschine").ends_with("Maschine=Maschine")
  expect tags("{before}[Morgen=morgen]").ends_with("Morgen=morgen")
}

// Tells how a place was taken, from two words that are put there. "Morgen" is only listed without
// its capital, and "Sie" is listed both ways.
fn place_taken(before: Str) -> Place {
  (small, both) = (tags("{before}Morgen"), tags("{before}Sie"))
  if both.ends_with("Sie=Sie") {
    expect small == "\"Morgen\" isn't in the word list or among the names"
    return :inside
  }

  expect both == "\"Sie\" needs a tag: [Sie=Sie] or [Sie=sie]"
  if small.ends_with("Morgen=morgen") { return :start }
  expect small == "\"Morgen\" needs a tag: [Morgen=Morgen] or [Morgen=morgen]"
  :unclear
}

test place_taken {
  ""                    => :start
  "– „... "             => :start
  "zu. "                => :start
  "„zu.“ – „"           => :start
  "zu ...? "            => :start
  "der 2.? "            => :start
  "Nr.! "               => :start
  "[Tag?=guten Tag] "   => :start
  "„[Tag!“=guten Tag] " => :start
  "zu, \u{200e}"        => :inside
  "[我]，"              => :inside
  "[l'=der]"            => :inside
  "[Koch(s)=Koch] "     => :inside
  "zu: „"               => :unclear
  "zu, „"               => :unclear
  "[zu:=zu] "           => :unclear
  "[zu …=zu] "          => :unclear
  "zu.. "               => :unclear
  "zu . . . "           => :unclear
  "Nr. "                => :unclear
  "Nr., "               => :unclear
  "(Nr.). "             => :unclear
  "der [2.] "           => :unclear
  "der 2\u{200e}. "     => :unclear
  "[der 2=der]. "       => :unclear
}

type Force = starts | stops | pauses | other

table Mark  | text: Str  | force: Force {
  space     | " "        | :pauses
  comma     | ","        | :pauses
  unseen    | "\u{200f}" | :pauses
  full_stop | "."        | :stops
  question  | "?"        | :starts
  inverted  | "¡"        | :starts
  colon     | ":"        | :other
  ellipsis  | "…"        | :other
  quote     | "„"        | :other
}

test "a word's place goes by the marks since the last word" (marks: List<Mark>) {
  for count in 0..=min(marks.size, 4) {
    forces = marks[..count].map(mark => mark.force)
    between = marks[..count].map(mark => mark.text).join("") + " "
    is_exclaimed = forces.has(:starts)
    expect place_taken("[zu]{between}")
      == if is_exclaimed or forces.count(force => force == :stops) == 1 {
        :start
      } else if forces.all(force => force == :pauses) {
        :inside
      } else {
        :unclear
      }

    expect place_taken("[zu?=zu]{between}") == :start
    for dotted in ["[Nr.]", "der 2."] {
      expect place_taken("{dotted}{between}") == if is_exclaimed { :start } else { :unclear }
    }
  }
}

test "no mark of any script lets a capital settle a word, but those that the tutor is told of" {
  for code in 0..0x20000 {
    c = Char.of(u32(code)) else continue
    if not characters.is_punctuation(c) or "[].!?¡¿,，、،".contains("{c}") { continue }
    for before in ["zu{c} ", "zu {c}", "zu{c}{c}{c} "] { expect place_taken(before) == :unclear }
  }
}
