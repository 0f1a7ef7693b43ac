// Refuses a sentence that has a set phrase without brackets, such as "We give up.", since only the
// tutor knows whether it means the phrase or its separate words.
import unicode
import ./tagging { BadSentence, Token, Vocabulary }

// Words that stand one after another, in the form in which they're compared.
data Run {
  spelling: Text,          // with spaces between the words
  marks: List<Text> = [],  // the punctuation at each of those spaces
  after: Text = "",        // what has been printed since the last word
  is_bracketed: Bool,      // whether all the words are in brackets
}

data Phrase { entry: Text, marks: List<Text> }

// The entries of the word list that have two words or more.
pub type Phrases { by_spelling: Map<Text, List<Phrase>>, sorted_spellings: List<Text> }

pub fn Phrases.new(entries: [Text]) -> Phrases {
  var by_spelling = Map<Text, List<Phrase>>()
  for entry in entries {
    tokens = split(entry)
    words = words_in(tokens)
    if words.size < 2 { continue }

    // Punctuation before the first word is skipped, so that marks[n] follows word n.
    start = if tokens[0] is :between(_) { 1 } else { 0 }
    marks = tokens[start..].filter_map(it => if it is :between(text) { plain(text) } else { none })
    spelling = words.map(word => plain(word)).join(" ")
    by_spelling.get_or_insert(spelling, []).push(Phrase { entry, marks })
  }

  Phrases { sorted_spellings: by_spelling.keys().sorted(), by_spelling }
}

// Fails if a phrase's words stand together in the sentence, and aren't all in brackets.
pub fn Phrases.check(self, tagged: Str) {
  if @by_spelling.is_empty() { return }
  var runs = List<Run>(), unclear = List<Text>()
  sentence = without_scattered_tags(tagging.tokens(tagged, no_words()))
  for token in sentence.flat_map(it => word_for_word(it)) {
    is_bracketed = token is :word(_, _, true)
    var longer = List<Run>()
    for reading in readings(token) {
      for run in @follow(copy runs, reading, is_bracketed, edit unclear) { longer.push_unique(run) }
    }

    runs = longer
  }

  if not unclear.is_empty() {
    fail BadSentence { message: unclear.map(entry => advice(entry)).join("; ") }
  }
}

// Returns the runs that may still become a phrase after these tokens. Each phrase that ends among
// them is added to `unclear`, unless it's all in brackets.
fn Phrases.follow(
  self,
  take runs: List<Run>,
  tokens: [Token],
  is_bracketed: Bool,
  edit unclear: List<Text>,
) -> List<Run> {
  for token in tokens {
    match token {
      :between(text) => for edit run in runs { run.after.add(text) }
      :word(text, _, _) => {
        word = Run { spelling: plain(text), is_bracketed }
        runs = runs.flat_map(run => run.followed_by(word)) + [word]
        runs.retain(run => @starts_any(run.spelling))
        for run in runs {
          if run.is_bracketed { continue }
          for entry in @entries_for(run) { unclear.push_unique(entry) }
        }
      }
    }
  }

  runs
}

// With no space before it, the word may be the rest of the last one, as in "[allez=aller]-vous".
fn Run.followed_by(self, word: Run) -> List<Run> {
  is_bracketed = @is_bracketed and word.is_bracketed
  mark = plain(@after)
  apart = Run { spelling: "{@spelling} {word.spelling}", marks: @marks + [mark], is_bracketed }
  if @after.char_list().any(c => c.is_space()) { return [apart] }
  [apart, Run { spelling: "{@spelling}{mark}{word.spelling}", marks: @marks, is_bracketed }]
}

fn Phrases.starts_any(self, spelling: Text) -> Bool {
  at = @sorted_spellings.partition_point(other => other < spelling)
  @sorted_spellings.get(at) is some(next) and next.starts_with(spelling)
}

fn Phrases.entries_for(self, run: Run) -> List<Text> {
  same_words = @by_spelling.get(run.spelling) else return []
  same_words.filter(phrase => not phrase.is_broken_by(run.marks)).map(phrase => phrase.entry)
}

// A sentence may leave out the phrase's punctuation, but can't add any.
fn Phrase.is_broken_by(self, marks: [Text]) -> Bool {
  for at, printed in marks {
    if printed.char_list().any(c => not @marks[at].char_list().has(c)) { return true }
  }

  false
}

// In "[give=give up] it [up=give up] on Monday", neither bracket stands for all of its tag.
fn without_scattered_tags(tokens: [Token]) -> List<Token> {
  var sentence = copy tokens
  for at, token in tokens {
    :word(text, some(tag), _) = token else continue
    if tag.has('+') or tag.count(" ") <= text.count(" ") { continue }
    var distances = List<Int>()
    for other_at, other in tokens {
      if other is :word(part, some(other_tag), _) and other_tag == tag and part != text {
        distances.push((other_at - at).abs())
      }
    }

    // The next word is two tokens away, past a space.
    if distances.min() is some(nearest) and nearest > 2 { sentence[at] = :word(text, none, true) }
  }

  sentence
}

// Turns "[gave up=give up]" into "[gave=give] [up=up]", so that each word can match either way.
fn word_for_word(token: Token) -> List<Token> {
  :word(text, some(tag), _) = token else return [token]
  var tokens = split(text)
  forms = words_of_tag(tag)
  if forms.size < 2 or forms.size != words_in(tokens).size { return [token] }
  var left = forms.reversed()
  for edit part in tokens {
    if part is :word(word, _, _) { part = :word(word, left.pop(), true) }
  }

  tokens
}

// A bracket is read both as it's spelled, and with its tag's words in place of its own.
fn readings(token: Token) -> List<List<Token>> {
  :word(text, tag, true) = token else return [[token]]
  forms = tag else return [split(text)]
  (lead, _) = unicode.split_prefix_where(text, tagging.is_silent)
  (_, trail) = unicode.split_suffix_where(text, tagging.is_silent)
  as_tagged = "{without_own_marks(lead)}{words_of_tag(forms).join(" ")}{without_own_marks(trail)}"
  [split(text), split(as_tagged)]
}

// These marks belong to a word's spelling, as in "[goin'=go]" or "[Nr.=Nummer]".
fn without_own_marks(marks: Str) -> Text {
  unicode.split_where(marks, c => c is '.' | '\'' | '’' | '-').join("")
}

// A phrase is split in the same way whichever of its words are listed, and with what punctuation.
fn no_words() -> Vocabulary { Vocabulary { meanings: Map(), names: Set() } }

fn split(text: Str) -> List<Token> {
  var tokens = List<Token>()
  tagging.add_untagged(edit tokens, text, no_words()) catch _ {
    panic("only a listed word can be read in two ways")
  }

  tokens
}

fn words_in(tokens: [Token]) -> List<Text> {
  tokens.filter_map(token => if token is :word(text, _, _) { text } else { none })
}

fn words_of_tag(tag: Str) -> List<Text> { words_in(split(tag.replace("+", " "))) }

// Drops capitals, spaces and invisible characters. Turkish pairs I with ı and İ with i, so all four
// count as one letter.
fn plain(text: Str) -> Text {
  visible = unicode.split_where(text, c => c.is_space() or tagging.is_invisible(c)).join("")
  unicode.fold_full(unicode.lower_simple(visible)).replace("ı", "i")
}

fn advice(entry: Text) -> Text {
  apart = split(entry).map(token => match token {
    :between(text) => text
    :word(text, _, _) => "[{text}]"
  })

  "\"{entry}\" needs brackets: [{entry}] or {apart.join("")}"
}
