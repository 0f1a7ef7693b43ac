// Drops a capital that a word only has for starting a sentence.
import text_search
import unicode
import ./characters { straightened }

pub fn lower_first(text: Str) -> Text {
  (first, size) = text.bytes.decode_char(0) else return text
  "{unicode.lower_char(first)}{text[size..]}"
}

// Guesses from `listed`, which is the word's tag or its entry, whether the capital is its own.
pub fn without_capital(text: Str, listed: Str) -> Text {
  form = form_of_first_word(text, listed)
  (initial, _) = form.bytes.decode_char(0) else return text
  is_acronym = has_second_capital(text) and not has_second_capital(form)
  if is_acronym or not unicode.is_lower(initial) { return text }

  // The dictionary form knows its own small letter, which for the Turkish I isn't i.
  after_initial = text.strip_prefix("{unicode.upper_char(initial)}") else return lower_first(text)
  "{initial}{after_initial}"
}

// A phrase starts as its tag does. A single word goes by the tag's word that's most like it, since
// "Maschinen" may be tagged "die Maschine".
fn form_of_first_word(text: Str, listed: Str) -> Text {
  if text.has(' ') { return listed }
  plain = text_search.fold(straightened(text))
  unicode
      .split_where(listed, c => c is ' ' | '+')
      .min_by(form => -plain.common_prefix(text_search.fold(straightened(form))).size)
    else panic("a tag that was accepted has a word")
}

fn has_second_capital(text: Str) -> Bool {
  text.char_list().get(1) is some(c) and unicode.is_upper(c)
}
