// Looks a sentence's words up in the word list and among the names.
import unicode
import ./capitals { lower_first }
import ./characters { has_letter, straightened }
import ./input { BadSentence }
import ./places { Place }
import ./splitting { Marked }

// What a piece of a sentence is to a learner.
pub type Role =
  | between            // spaces, punctuation and invisible characters
  | free               // a name or a figure, which needs no teaching
  | words(List<Text>)  // dictionary forms, of which a contraction has several

// The word list, and the outline's names. Capitals matter, since "Sie" isn't "sie".
pub type Vocabulary {
  pub readonly meanings: Map<Text, Text>,
  pub readonly names: Set<Text>,
  with_apostrophes: Map<Text, List<Text>>,  // The entries and names that have any.
}
  claim every key, forms in @with_apostrophes {
    every form in forms { straightened(form) == key }
  }

pub fn Vocabulary.new(take meanings: Map<Text, Text>, take names: Set<Text>) -> Vocabulary {
  var with_apostrophes = Map<Text, List<Text>>()
  for form in meanings.keys() + names.keys() {
    key = straightened(form)
    if key.has('\'') { with_apostrophes.get_or_insert(key, []).push_unique(form) }
  }

  Vocabulary { meanings, names, with_apostrophes }
}

// Punctuation at a word's ends is only part of it if it's listed that way, as "Nr." may be.
pub fn Vocabulary.own_marks(self, marked: Marked) -> (Text, Text) {
  Marked { lead, bare, trail } = marked
  var own: (Text, Text) = ("", ""), readings = List<Text>()
  for start in cuts(lead) {
    for end in cuts(trail).reversed() {
      word = "{lead[start..]}{bare}{trail[..end]}"
      if @matches(word) or @matches(lower_first(word)) or (word == bare and not has_letter(bare)) {
        own = (lead[start..], trail[..end])
        readings.push("{lead[..start]}[{word}]{trail[end..]}")
      }
    }
  }

  if readings.size > 1 {
    fail BadSentence { message: "\"{lead}{bare}{trail}\" needs a tag: {readings.join(" or ")}" }
  }

  own
}

// Each place where the text can be cut, including its ends.
fn cuts(text: Str) -> List<Size> {
  unicode.char_indices(text).map(((at, _)) => at) + [text.size]
}

fn Vocabulary.has(self, form: Str) -> Bool { @meanings.has(form) or @names.has(form) }

fn Vocabulary.matches(self, typed: Str) -> Bool {
  @has(typed) or @with_apostrophes.has(straightened(typed))
}

// Gives a word the apostrophes that it's listed with. One that isn't listed stays as it is.
fn Vocabulary.as_listed(self, typed: Str) -> Text {
  claim if succeeds { straightened(result) == straightened(typed) }
  claim if @has(typed) { succeeds and result == typed }

  if @has(typed) { return typed }
  forms = @with_apostrophes.get(straightened(typed)) else return typed
  [only] = forms else {
    choices = forms.map(form => "\"{form}\"").join(" or ")
    fail BadSentence { message: "\"{typed}\" needs the same apostrophes as {choices}" }
  }

  only
}

// The dictionary forms that a tag names, as they're listed.
pub fn Vocabulary.forms_in(self, typed_tag: Str) -> List<Text> {
  typed_tag.split('+').map(form => @as_listed(input.tidy(form)))
}

pub fn Vocabulary.role_of_untagged(self, text: Str, place: Place) -> Role {
  // A word only escapes being taught if it's a name, or has no letters.
  claim if succeeds and result is not :words(_) {
    not @meanings.has(text)
      and (@is_name(text)
        or (place == :start and @is_name(lower_first(text)))
        or not has_letter(text))
  }

  form = @as_listed(text)

  // Only in Turkish and its like is this the small I, so it's never assumed.
  if place != :inside and text.strip_prefix("I") is some(rest) and @matches("ı{rest}") {
    fail needs_tag(text, form, @as_listed("ı{rest}"))
  }

  lowered = lower_first(text)
  if place != :inside and lowered != text and @matches(lowered) {
    small = @as_listed(lowered)
    if @has(form) or place == :unclear { fail needs_tag(text, form, small) }
    return @role_of_forms([small])
  }

  if @has(form) or has_letter(text) { @role_of_forms([form]) } else { :free }
}

spec fn Vocabulary.is_name(self, typed: Str) -> Bool {
  any name: Text {
    @names.has(name) and straightened(name) == straightened(typed)
  }
}

fn needs_tag(text: Str, capital: Str, small: Str) -> BadSentence {
  BadSentence { message: "\"{text}\" needs a tag: [{text}={capital}] or [{text}={small}]" }
}

// A name that's also in the word list counts as a word, so that it can't stand in for one.
pub fn Vocabulary.role_of_forms(self, forms: [Text]) -> Role {
  claim succeeds == every form in forms { @meanings.has(form) or @names.has(form) }
  claim if succeeds {
    every form: Text {
      (result is :words(words) and words.has(form)) == (forms.has(form) and @meanings.has(form))
    }
  }

  if forms.first_where(form => not @has(form)) is some(unknown) {
    fail BadSentence { message: "\"{unknown}\" isn't in the word list or among the names" }
  }

  words = forms.filter(form => @meanings.has(form))
  if words.is_empty() { :free } else { :words(words) }
}
