// Finds a figure's minus sign and decimal point, which would otherwise be dropped as punctuation.
import unicode
import ./characters { has_letter, is_invisible }

// Returns the end of `marks` that's part of `word`, such as the "-." of "-.5". `marks` is all that
// stands between the previous word and this one.
pub fn sign_and_point(previous: Str?, marks: Str, word: Str) -> Text {
  if not starts_with_figure(word) { return "" }
  (before_point, point) = split_off_last(marks, c => c is '.' | ',')
  (before_dash, dash) = split_off_last(before_point, is_hyphen_or_en_dash)

  if is_minus_sign(previous, before_dash, dash) { return "{dash}{point}" }
  if is_unsigned_point(previous, before_point, point) and starts_with_digit(word) { return point }
  ""
}

// Splits off the last visible mark, and anything invisible after it, if it's of the wanted kind.
fn split_off_last(marks: Str, is_wanted: fn(Char) -> Bool) -> (Str, Str) {
  (visible, _) = unicode.split_suffix_where(marks, is_invisible)
  if visible.char_list().last() is some(mark) and is_wanted(mark) {
    at = visible.size - mark.utf8_size()
    return (marks[..at], marks[at..])
  }

  (marks, "")
}

// A dash that directly follows a number makes a range, as in "[10]-[12]".
fn is_minus_sign(previous: Str?, before: Str, dash: Str) -> Bool {
  is_range = before.is_empty() and previous is some(last) and is_number(last)
  not dash.is_empty() and not is_range
}

// With no sign, only a single full stop is a point, and not if it directly follows a word.
fn is_unsigned_point(previous: Str?, before: Str, point: Str) -> Bool {
  (visible, _) = unicode.split_suffix_where(before, is_invisible)
  follows_word = visible.is_empty() and previous is not none
  point.starts_with(".") and not visible.ends_with(".") and not follows_word
}

pub fn is_number(text: Str) -> Bool {
  not has_letter(text) and text.char_list().last() is some(c) and unicode.is_digit(c)
}

fn starts_with_figure(word: Str) -> Bool {
  (_, amount) = unicode.split_prefix_where(word, c => unicode.category(c) == :currency_symbol)
  starts_with_digit(amount.trim_prefix("."))
}

fn starts_with_digit(text: Str) -> Bool {
  (_, visible) = unicode.split_prefix_where(text, is_invisible)
  visible.bytes.decode_char(0) is some((first, _)) and unicode.is_digit(first)
}

// A word processor or an input method may give any of these for the hyphen key.
fn is_hyphen_or_en_dash(c: Char) -> Bool { c is '-' | '\u{2010}' | '\u{2011}' | '﹣' | '－' | '–' }
