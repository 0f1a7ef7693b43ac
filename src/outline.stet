// The lesson outlines: who takes the course, and what each lesson teaches them.
import unicode
import ./input { Problem }

// Something that's taught. A word is named by its dictionary form, and may be a set phrase.
pub type Topic = word(Text) | grammar(Text)

pub fn Topic.label(self) -> Str {
  match self {
    :word(label) | :grammar(label) => label
  }
}

// A topic in a lesson. If it has no group, it's for everyone.
pub data Entry { topic: Topic, group: Text?, line: Int }

pub data Lesson { title: Text, entries: List<Entry> = [] }

// How many lessons have been handed out. If it has no group, it's for those without their own.
pub data HandedOut { lessons: Int, group: Text?, line: Int }

pub data Outline {
  title: Text = "",
  language: Text = "",
  groups: List<Text> = [],
  names: List<Text> = [],
  sentences_per_new_topic: Int = 2,
  explained_per_sentence: Int = 1,
  has_gap_hints: Bool = false,
  handed_out: List<HandedOut> = [],
  lessons: List<Lesson> = [],
}

pub fn Outline.handed_out_to(self, group: Str) -> Int {
  if @handed_out.first_where(given => given.group == group) is some(own) { return own.lessons }
  @handed_out.first_where(given => given.group is none)?.lessons else 0
}

type BadLine { message: Text }

// Reads all that it can, and adds an error for each line that it can't.
pub fn read(text: Str, edit errors: List<Problem>) -> Outline {
  var outline = Outline {}, settings_seen = Set<Text>()
  for index, typed in text.lines() {
    line = input.tidy(typed)
    if line.is_empty() or line.starts_with("#") { continue }
    outline.read_line(line, index + 1, edit settings_seen) catch bad {
      errors.push(Problem { file: input.outline_file, line: index + 1, message: bad.message })
    }
  }

  // The lessons can only be counted now, since they usually come after the settings.
  for given in outline.handed_out.filter(it => it.lessons > outline.lessons.size) {
    message = "the outline has only {outline.lessons.size.with_noun("lesson", "lessons")}"
    errors.push_unique(Problem { file: input.outline_file, line: given.line, message })
  }

  for (is_missing, message) in [
    (outline.title.is_empty(), "needs a title, as in `title: German at Work`"),
    (outline.groups.is_empty(), "needs groups, as in `groups: engineers, buyers`"),
    (outline.lessons.is_empty(), "needs a lesson, as in `lesson: Greetings`"),
  ] {
    if is_missing {
      errors.push(Problem { file: input.outline_file, line: none, message })
    }
  }

  outline
}

fn Outline.read_line(edit self, line: Str, number: Int, edit settings_seen: Set<Text>) {
  (before, some(after)) = line.cut(':')
    else fail BadLine { message: "expected a label and a colon, as in `words: ich, du`" }
  label = unicode.lower(before.trim())
  value = after.trim()
  (kind, audience) = label.cut_text(" for ")
  if label == "lesson" {
    @lessons.push(Lesson { title: value })
  } else if kind == "words" or kind == "grammar" {
    if @lessons.is_empty() {
      fail BadLine { message: "`{kind}` has to come after a `lesson`" }
    }

    for group in @groups_named(audience) {
      for name in input.split_list(value) {
        topic: Topic = if kind == "words" { :word(name) } else { :grammar(name) }
        @lessons[@lessons.size - 1].entries.push(Entry { topic, group, line: number })
      }
    }
  } else if kind == "handed out" {
    @hand_out(@groups_named(audience), read_number(value, least: 0), number)
  } else if label == "gap hints" {
    // A second line is a mistake even if the first was one too.
    if not settings_seen.add(label) { fail BadLine { message: "`{label}` is given twice" } }
    @has_gap_hints = read_yes_or_no(value)
  } else {
    if settings_seen.has(label) { fail BadLine { message: "`{label}` is given twice" } }
    @read_setting(label, value)
    settings_seen.add(label)
  }
}

fn Outline.hand_out(edit self, groups: [Text?], lessons: Int, line: Int) {
  if @handed_out.first_where(given => groups.has(given.group)) is some(earlier) {
    audience = earlier.group.map(group => " for {group}") else ""
    fail BadLine { message: "`handed out{audience}` is given twice" }
  }

  for group in groups { @handed_out.push(HandedOut { lessons, group, line }) }
}

// Finds the groups after a label's "for". With no "for", there's just the group none: everyone.
fn Outline.groups_named(self, audience: Str?) -> List<Text?> {
  listed = audience else return [none]
  var groups = List<Text?>()
  for name in input.split_list(listed) {
    group = @groups.first_where(known => unicode.name_key(known) == unicode.name_key(name))
      else fail BadLine { message: "\"{name}\" isn't in a `groups` line above" }
    groups.push(group)
  }

  if groups.is_empty() { fail BadLine { message: "expected a group after `for`" } }
  groups
}

fn Outline.read_setting(edit self, label: Str, value: Str) {
  match label {
    "title" => @title = value
    "language" => @language = value
    "groups" => @groups = read_groups(value)
    "names" => @names = input.split_list(value)
    "sentences per new topic" => @sentences_per_new_topic = read_number(value, least: 1)
    "explained words per sentence" => @explained_per_sentence = read_number(value, least: 0)
    else => fail BadLine { message: "`{label}` isn't a label that an outline can have" }
  }
}

// A group's name goes in the names of its files, and some disks don't tell capitals apart.
fn read_groups(value: Str) -> List<Text> {
  groups = input.split_list(value)
  var seen = Set<Text>()
  for group in groups {
    if group.char_list().any(c => c is '/' | '\\' | ':' or c.is_unsafe_to_print()) {
      fail BadLine { message: "the group \"{group}\" can't be part of a file's name" }
    }

    if not seen.add(unicode.name_key(group)) {
      fail BadLine { message: "the group \"{group}\" is listed twice" }
    }
  }

  groups
}

fn read_number(value: Str, least: Int) -> Int {
  if value.to_int() is some(number) and number >= least { return number }
  fail BadLine { message: "expected a whole number, {least} or more" }
}

fn read_yes_or_no(value: Str) -> Bool {
  match value.lower_ascii() {
    "yes" => true
    "no" => false
    else => fail BadLine { message: "expected yes or no" }
  }
}
