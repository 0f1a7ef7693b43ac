// Decides whether a word starts a sentence, so that its capital may not be its own.
import unicode
import ./characters { is_between, is_invisible }
import ./figures
import ./input
import ./splitting { Token }

pub type Place = start | unclear | inside

// The place of the word that follows these tokens.
pub fn after(earlier: [Token]) -> Place {
  match earlier {
    [.., :word(last, _, _), :between(marks)] => after_word(last, marks)
    [.., :word(last, _, _)] => after_word(last, "")
    else => :start
  }
}

fn after_word(last: Str, between: Str) -> Place {
  (word, ending) = unicode.split_suffix_where(last, is_between)
  if ending.is_empty() and between is "" | " " { return :inside }  // This only saves time.

  (_, own) = unicode.split_prefix_where(ending, characters.keeps_sentence_going)
  marks = "{own}{between}".char_list().filter(c => not is_invisible(c))
  if marks.all(c => c.is_space() or input.is_comma(c)) { return :inside }
  if marks.any(c => c is '!' | '?' | '¡' | '¿') { return :start }

  // A word's own dot may only mark an abbreviation, and a figure's an ordinal.
  (_, last_part) = unicode.split_suffix_where(word, c => not c.is_space())
  is_ordinal = figures.is_number(last_part) and marks.first() == '.'
  if marks.count(c => c == '.') == 1 and not own.has('.') and not is_ordinal {
    :start
  } else {
    :unclear
  }
}
