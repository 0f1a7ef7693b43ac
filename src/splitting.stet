// Splits a tagged sentence into its words and what stands between them. It looks no word up.
import unicode
import ./characters { is_between, is_invisible, is_silent }
import ./figures
import ./input { BadSentence }

// A word's `typed_tag` is the text after its `=`. There are never two `between`s in a row.
pub type Token = between(Text) | word(text: Text, typed_tag: Text?, is_bracketed: Bool)

// A word outside brackets, with the punctuation that touches it on each side.
pub data Marked { lead: Str, bare: Str, trail: Str }

// For each word outside brackets, `own_marks` returns the end of its lead and the start of its
// trail that belong to it.
pub fn sentence<E>(tagged: Str, own_marks: fn(Marked) -> (Text, Text) fails E) -> List<Token> {
  var splitter = Splitter {}, rest = tagged
  loop {
    (outside, after_bracket) = rest.cut('[')
    if outside.has(']') { fail BadSentence { message: "a ] has no [" } }
    splitter.add_outside(outside, own_marks)
    opened = after_bracket else return splitter.finish()
    (inside, closed) = opened.cut(']')
    if inside.has('[') { fail BadSentence { message: "a [ has no ]" } }
    rest = closed else fail BadSentence { message: "a [ has no ]" }
    splitter.add_bracket(inside)
  }
}

// Splits text that has no tags, such as an entry of the word list, into bare words.
pub fn untagged(text: Str) -> List<Token> {
  var splitter = Splitter {}
  splitter.add_outside(text, no_own_marks)
  splitter.finish()
}

pub fn no_own_marks(_word: Marked) -> (Text, Text) { ("", "") }

// The marks after a word only become a token once the next word has taken what belongs to it.
type Splitter {
  tokens: List<Token> = [],       // up to the last word
  marks: Text = "",               // since the last word
  has_spare_space: Bool = false,  // whether the last word's bracket ended in a space
}

// Punctuation inside a word, as in "E-Mail" or "12,50", is part of it.
fn Splitter.add_outside<E>(edit self, text: Str, own_marks: fn(Marked) -> (Text, Text) fails E) {
  var rest = text
  loop {
    (marks, from_word) = unicode.split_prefix_where(rest, is_between)
    @marks.add(marks)
    if from_word.is_empty() { return }

    (chunk, _) = unicode.split_prefix_where(from_word, c => not c.is_space())
    (unsigned, trail) = unicode.split_suffix_where(chunk, is_silent)
    bare = @start_word(unsigned)
    (_, lead) = unicode.split_suffix_where(@marks, is_silent)
    (own_lead, own_trail) = own_marks(Marked { lead, bare, trail })
    @drop_last_marks(own_lead)
    @push_word(:word("{own_lead}{bare}{own_trail}", none, false))
    rest = from_word[unsigned.size + own_trail.size..]
  }
}

// A space just inside the bracket counts as outside it, if two words would otherwise have none.
fn Splitter.add_bracket(edit self, inside: Str) {
  (text, tag) = inside.cut('=')
  if text.char_list().all(c => c.is_space() or is_invisible(c)) {
    fail BadSentence { message: "[{inside}] has no word" }
  }

  if inside.starts_with(" ") and @lacks_space() { @marks.add(" ") }
  word = @start_word(input.tidy(text))
  @push_word(:word(word, tag.map(typed => input.tidy(typed)), true))
  @has_spare_space = inside.ends_with(" ")
}

fn Splitter.lacks_space(self) -> Bool { not @tokens.is_empty() and not @marks.has(' ') }

// Settles the marks before a word, and returns the word with any sign and point that it takes from
// them. So "-[8]" is read as "[-8]", and ".[5]" as "[.5]".
fn Splitter.start_word(edit self, word: Str) -> Text {
  if @has_spare_space and @lacks_space() { @marks.insert(0, " ") }
  @has_spare_space = false

  prefix = figures.sign_and_point(@last_word(), @marks, word)
  @drop_last_marks(prefix)
  "{prefix}{word}"
}

fn Splitter.last_word(self) -> Str? {
  if @tokens.last() is some(:word(text, _, _)) { text } else { none }
}

fn Splitter.drop_last_marks(edit self, taken: Str) { @marks.truncate(@marks.size - taken.size) }

fn Splitter.push_word(edit self, take word: Token) {
  @push_marks()
  @tokens.push(word)
}

fn Splitter.push_marks(edit self) {
  if not @marks.is_empty() { @tokens.push(:between(replace(edit @marks, ""))) }
}

fn Splitter.finish(take self) -> List<Token> {
  @push_marks()
  @tokens
}
