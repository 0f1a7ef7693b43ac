import ./tagging { german, join, parse, tags }

test "brackets have to pair up" {
  expect tags(each("[der", "[der [zu]")) == "a [ has no ]"
  expect tags("der] zu") == "a ] has no ["
  expect tags("[=der]") == "[=der] has no word"
}

table Fragment | tagged: Str | printed: Str {
  word         | " zu "      | " zu "
  tagged_word  | "[die=der]" | "die"
  figure       | " 1.5 "     | " 1.5 "
  punctuation  | "…“"        | "…“"
}

test "the pieces spell the sentence without its tags" (fragments: List<Fragment>) {
  pieces = parse(fragments.map(fragment => fragment.tagged).join(""), german())
  expect join(pieces) == fragments.map(fragment => fragment.printed).join("")
}

fn printed(tagged: Str) -> Text { join(parse(tagged, german())) }

test printed {
  "[die=der ]Maschine"     => "die Maschine"
  "[die =der]Maschine"     => "dieMaschine"
  "[zum= zu + der]Koch"    => "zumKoch"
  "„[ Guten Tag ], Anna!“" => "„Guten Tag, Anna!“"
  "[ Anna ]"               => "Anna"
  "[Anna ][ Koch]"         => "Anna Koch"
  "[Anna ],[ Koch]"        => "Anna, Koch"
  "[Anna ],Koch [ zu]"     => "Anna ,Koch zu"
  "[Anna ]Koch[ zu ]"      => "Anna Koch zu"
}

// A word, whether it's in brackets, and whether it has a space just inside each of them.
data Typed { word: Spelling, is_bracketed: Bool, pads: (Bool, Bool), marks_after: Spacing }

table Spelling | inside: Str      | text: Str {
  plain        | "zu"             | "zu"
  tagged       | "zum = zu + der" | "zum"
  figure       | "8"              | "8"
}

table Spacing | text: Str {
  nothing     | ""
  space       | " "
  comma       | ","
  spaced      | ", "
  dash        | "-"
  unseen      | "\u{200b}"
}

test "two words have a space between them just if one was typed there" (drawn: List<Typed>) {
  var sentence = "", words = List<Text>(), has_space_before = List<Bool>(), since_word = ""
  for at, typed in drawn {
    (left, right) = (if typed.pads.0 { " " } else { "" }, if typed.pads.1 { " " } else { "" })
    can_be_bare =
      typed.word != :tagged and (at == 0 or sentence.ends_with(" ") or sentence.ends_with("]"))
    is_bracketed = typed.is_bracketed or not can_be_bare
    sentence.add(
      if is_bracketed { "[{left}{typed.word.inside}{right}]" } else { typed.word.inside }
    )
    sentence.add(typed.marks_after.text)
    words.push(typed.word.text)
    has_space_before.push(at > 0 and (since_word.has(' ') or (is_bracketed and typed.pads.0)))
    since_word = "{if is_bracketed { right } else { "" }}{typed.marks_after.text}"
  }

  var rest = printed(sentence)
  for at, word in words {
    (between, some(after)) = rest.cut_text(word) else panic("{word} is missing")
    expect between.count(" ") == if has_space_before[at] { 1 } else { 0 }
    rest = copy after
  }

  expect rest == if drawn.last() is some(last) { last.marks_after.text } else { "" }
}

test "a space that's moved out of a bracket is read as if it had been typed there" {
  before = each("zu", "[zu]", "8", "[8]", "Nr.", "zu.", "zu-")
  after = each("zu", "[zu]", "-8", "-[8]", "[Morgen=morgen]")
  expect parse("{before}[ 8 ]{after}", german()) == parse("{before} [8] {after}", german())
}

// Direction marks, joiners, a soft hyphen, a variation selector, a stray control and so on.
const invisible = "\u{200b}\u{200c}\u{200d}\u{200e}\u{200f}\u{61c}\u{202b}\u{202c}\u{2060}\u{2067}"
  + "\u{feff}\u{ad}\u{180e}\u{fe0f}\u{e0001}\u{1}\u{7f}"

test "a character that can't be seen changes no word that it stands beside" {
  var parts =
    "„|Morgen| |[die=der]|[Maschine]|,| |Nr.| |12| |Anna|.|“".split('|').map(it => copy it)
  plain = tags(parts.join(""))
  expect plain == "Morgen=morgen die=der Maschine=Maschine Nr.=Nr. 12= Anna="

  unseen = "{each(invisible.char_list())}"
  parts.insert(each(0..=parts.size), unseen)
  expect tags(parts.join("")) == plain
  expect tags("[{unseen}]") == "[{unseen}] has no word"
}
