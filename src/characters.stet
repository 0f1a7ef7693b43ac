// The kinds of character that matter in reading a sentence.
import unicode

// What stands between two words.
pub fn is_between(c: Char) -> Bool { c.is_space() or is_silent(c) }

// What's left off the ends of a word.
pub fn is_silent(c: Char) -> Bool { is_punctuation(c) or is_invisible(c) }

// Such as a zero-width space or a direction mark, which mustn't become a blank word.
pub fn is_invisible(c: Char) -> Bool {
  (unicode.is_default_ignorable(c) or unicode.category(c) == :control)
    and not unicode.is_letter(c)
    and not c.is_space()
}

// Unicode calls % and its like punctuation, but they're read aloud.
pub fn is_punctuation(c: Char) -> Bool {
  unicode.category(c).label.starts_with("P") and c is not '%' | '&' | '#' | '§' | '@'
}

// A mark at the end of a word may be part of its spelling, as in "l'" or "ein-". A hyphen or an
// apostrophe is always taken to be. A dot or a `)` may also be the sentence's punctuation, so the
// two rules below each add just the one that's harmless to them.
fn is_spelling_mark(c: Char) -> Bool { c is '\'' | '’' | '-' }

// Whether a word can end in this, and leave the next one inside the sentence. A `)`, as in
// "Kollege(n)", ends no sentence. But the dot of "usw." may end one too.
pub fn keeps_sentence_going(c: Char) -> Bool { is_spelling_mark(c) or c == ')' }

// Whether a tagged word can start or end with this, and still be in a set phrase with its neighbor.
// "[Nr.=Nummer] eins" has "Nummer eins". But a `)` may close an aside, which breaks a phrase.
pub fn keeps_phrase_together(c: Char) -> Bool { is_spelling_mark(c) or c == '.' }

pub fn has_letter(text: Str) -> Bool {
  claim result == any c in text.chars { unicode.is_letter(c) }

  text.char_list().any(unicode.is_letter)
}

// A word processor types ’ for ', so the two match each other.
pub fn straightened(text: Str) -> Text { text.replace("’", "'") }
