// Refuses a sentence that has a set phrase without brackets, such as "We give up.", since only the
// tutor knows whether it means the phrase or its separate words.
//
// Phrases and sentences are both split into bare words here, so a phrase is found whichever of its
// words are listed, and with whatever punctuation.
import unicode
import ./characters { is_invisible, is_silent, straightened }
import ./input { BadSentence }
import ./splitting { Token }

// A phrase is spelled out as its words' characters, and the spaces between them with their marks.
type Step = letter(Char) | space(marks: Text)

// `entries` are the phrases that end here.
data Node { next: Map<Step, Size> = Map(), entries: List<Text> = [] }

// The entries of the word list that have two words or more, as a trie.
pub type Phrases { nodes: List<Node> }

const root: Size = 0

// Words of a sentence that stand one after another, and may be the start of a phrase.
data Run {
  node: Size,
  after: Text = "",    // what has been printed since the last word
  is_bracketed: Bool,  // whether all the words are in brackets
}

pub fn Phrases.new(entries: [Text]) -> Phrases {
  var phrases = Phrases { nodes: [Node {}] }
  for entry in entries {
    tokens = splitting.untagged(entry)
    if words_in(tokens).size < 2 { continue }
    var node = root, marks = ""
    for token in tokens {
      match token {
        :between(text) => marks = plain(text)
        :word(text, _, _) => {
          if node != root { node = phrases.add_step(node, :space(marks)) }
          for c in plain(text).chars { node = phrases.add_step(node, :letter(c)) }
        }
      }
    }

    phrases.nodes[node].entries.push(entry)
  }

  phrases
}

fn Phrases.add_step(edit self, node: Size, step: Step) -> Size {
  if @nodes[node].next.get(step) is some(known) { return known }
  added = @nodes.size
  @nodes.push(Node {})
  @nodes[node].next[step] = added
  added
}

// Fails if a phrase's words stand together in the sentence, and aren't all in brackets.
pub fn Phrases.check(self, tagged: Str) {
  if @nodes[root].next.is_empty() { return }
  var runs = List<Run>(), unclear = List<Text>()
  sentence = without_scattered_tags(splitting.sentence(tagged, splitting.no_own_marks))
  for token in sentence.flat_map(it => word_for_word(it)) {
    is_bracketed = token is :word(_, _, true)
    var longer = Set<Run>()
    for reading in readings(token) {
      longer.extend(@follow(copy runs, reading, is_bracketed, edit unclear))
    }

    runs = longer.keys()
  }

  if not unclear.is_empty() {
    fail BadSentence { message: unclear.map(entry => advice(entry)).join("; ") }
  }
}

// Returns the runs that may still become a phrase after these tokens. Each phrase that ends among
// them is added to `unclear`, unless it's all in brackets.
fn Phrases.follow(
  self,
  take runs: List<Run>,
  tokens: [Token],
  is_bracketed: Bool,
  edit unclear: List<Text>,
) -> List<Run> {
  for token in tokens {
    match token {
      :between(text) => for edit run in runs { run.after.add(text) }
      :word(text, _, _) => {
        word = plain(text)
        starts = runs.flat_map(run => @before_next_word(run)) + [Run { node: root, is_bracketed }]
        runs = starts.filter_map(start => Run {
          node: try @spell(start.node, word),
          is_bracketed: start.is_bracketed and is_bracketed,
        })

        for run in runs {
          if run.is_bracketed { continue }
          for entry in @nodes[run.node].entries { unclear.push_unique(entry) }
        }
      }
    }
  }

  runs
}

// Takes a run past what's printed after it, in each way that a phrase allows.
fn Phrases.before_next_word(self, run: Run) -> List<Run> {
  printed = plain(run.after)
  var nodes = List<Size>()

  // A sentence may leave out the phrase's punctuation, but can't add any.
  for step, node in @nodes[run.node].next {
    if step is :space(marks) and printed.char_list().all(c => marks.char_list().has(c)) {
      nodes.push(node)
    }
  }

  // With no space before it, the next word may be the rest of this one, as in "[allez=aller]-vous".
  if not run.after.char_list().any(c => c.is_space()) and @spell(run.node, printed) is some(node) {
    nodes.push(node)
  }

  nodes.map(node => Run { node, is_bracketed: run.is_bracketed })
}

// Returns none if no phrase goes on with this text.
fn Phrases.spell(self, from: Size, text: Str) -> Size? {
  var node = from
  for c in text.chars { node = try @nodes[node].next.get(:letter(c)) }
  node
}

// In "[give=give up] it [up=give up] on Monday", neither bracket stands for all of its tag.
fn without_scattered_tags(tokens: [Token]) -> List<Token> {
  var sentence = copy tokens
  for at, token in tokens {
    :word(text, some(tag), _) = token else continue
    if tag.has('+') or tag.count(" ") <= text.count(" ") { continue }
    var distances = List<Int>()
    for other_at, other in tokens {
      :word(part, some(other_tag), _) = other else continue
      if straightened(other_tag) == straightened(tag) and straightened(part) != straightened(text) {
        distances.push((other_at - at).abs())
      }
    }

    // The next word is two tokens away, past a space.
    if distances.min() is some(nearest) and nearest > 2 { sentence[at] = :word(text, none, true) }
  }

  sentence
}

// Turns "[gave up=give up]" into "[gave=give] [up=up]", so that each word can match either way.
fn word_for_word(token: Token) -> List<Token> {
  :word(text, some(tag), _) = token else return [token]
  var tokens = splitting.untagged(text)
  forms = words_of_tag(tag)
  if forms.size < 2 or forms.size != words_in(tokens).size { return [token] }
  var left = forms.reversed()
  for edit part in tokens {
    if part is :word(word, _, _) { part = :word(word, left.pop(), true) }
  }

  tokens
}

// A bracket is read both as it's spelled, and with its tag's words in place of its own.
fn readings(token: Token) -> List<List<Token>> {
  :word(text, tag, true) = token else return [[token]]
  forms = tag else return [splitting.untagged(text)]
  (lead, _) = unicode.split_prefix_where(text, is_silent)
  (_, trail) = unicode.split_suffix_where(text, is_silent)
  as_tagged = "{breaking_marks(lead)}{words_of_tag(forms).join(" ")}{breaking_marks(trail)}"
  [splitting.untagged(text), splitting.untagged(as_tagged)]
}

// These would break a phrase if they stood outside the bracket, so they do inside it too.
fn breaking_marks(marks: Str) -> Text {
  unicode.split_where(marks, characters.keeps_phrase_together).join("")
}

fn words_in(tokens: [Token]) -> List<Text> {
  tokens.filter_map(token => if token is :word(text, _, _) { text } else { none })
}

fn words_of_tag(tag: Str) -> List<Text> { words_in(splitting.untagged(tag.replace("+", " "))) }

// Drops capitals, spaces, invisible characters and an apostrophe's shape. Turkish pairs I with ı
// and İ with i, so all four count as one letter.
fn plain(text: Str) -> Text {
  visible = unicode.split_where(text, c => c.is_space() or is_invisible(c)).join("")
  unicode.fold_full(unicode.lower_simple(straightened(visible))).replace("ı", "i")
}

fn advice(entry: Text) -> Text {
  apart = splitting.untagged(entry).map(token => match token {
    :between(text) => text
    :word(text, _, _) => "[{text}]"
  })

  "\"{entry}\" needs brackets: [{entry}] or {apart.join("")}"
}
