// Which way a text runs. A browser would go by the first letter, which may be a foreign name's.
import unicode

// These are named as in HTML. A mark is invisible, and is laid out as a letter of its direction.
pub table Direction | mark: Str {
  ltr               | "\u{200e}"
  rtl               | "\u{200f}"
}

// The direction of the language that the texts are in. Latin letters turn up in any language, so
// it's the right-to-left ones that tell.
pub fn of_language(texts: [Text]) -> Direction {
  if texts.count(text => has_letter(text, :rtl)) > texts.size / 2 { :rtl } else { :ltr }
}

// A text runs as its letters do. If they don't settle it, it runs as its language does.
pub fn of_text(text: Str, language: Direction) -> Direction {
  match (has_letter(text, :ltr), has_letter(text, :rtl)) {
    (true, false) => :ltr
    (false, true) => :rtl
    else => language
  }
}

pub fn is_mixed(text: Str) -> Bool { has_letter(text, :ltr) and has_letter(text, :rtl) }

fn has_letter(text: Str, direction: Direction) -> Bool {
  text.char_list().any(c => of_letter(Int(c)) == direction and unicode.is_letter(c))
}

// Unicode keeps these ranges for the scripts that run from right to left.
table of_letter(code: Int) -> Direction {
  0x0590..=0x08ff or 0xfb1d..=0xfdff or 0xfe70..=0xfeff => :rtl
  0x10800..=0x10fff or 0x1e800..=0x1efff => :rtl
  else                                   => :ltr
}

test "a text that's all in one script runs its own way, whatever the course's language" {
  language = each(Direction.all)
  expect of_text(each("Shalom, 12!", "你好", "Привет ١٢"), language) == :ltr
  expect of_text(each("שלום", "12 سلام", "\u{fefb}", "\u{78b}", "\u{1e900}"), language) == :rtl
  expect of_text(each("12 €", "book (pl. كتب)"), language) == language
}
