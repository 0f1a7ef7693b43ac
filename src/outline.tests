const header = "title: T\ngroups: Engineers, buyers\n"

fn errors_in(text: Str) -> List<Text> {
  var errors = List<Problem>()
  _ = read(text, edit errors)
  errors.map(error => error.describe())
}

test "reads the settings, and what each lesson teaches to whom" {
  var errors = List<Problem>()
  outline = read(
    """
      # A comment
      Title: German: Part 1
      language: de
      groups: Engineers, buyers
      names: Anna
      sentences per new topic: 3
      explained words per sentence: 0

      lesson: Hello
      words: Guten Tag
      grammar for engineers, Buyers: plural
      lesson: Revision
      """,
    edit errors,
  )
  expect errors == []
  entries: List<Entry> = [
    Entry { topic: :word("Guten Tag"), group: none, line: 10 },
    Entry { topic: :grammar("plural"), group: "Engineers", line: 11 },
    Entry { topic: :grammar("plural"), group: "buyers", line: 11 },
  ]
  expect outline == Outline {
    title: "German: Part 1",
    language: "de",
    groups: ["Engineers", "buyers"],
    names: ["Anna"],
    sentences_per_new_topic: 3,
    explained_per_sentence: 0,
    lessons: [Lesson { title: "Hello", entries }, Lesson { title: "Revision" }],
  }
}

test "reports every bad line" {
  lines = [
    "words: ich",
    "lesson: One",
    "ich, du",
    "words for cooks: Topf",
    "words for ,: Topf",
    "wrods: ich",
    "title: Another",
    "sentences per new topic: 0",
  ]
  expect errors_in(header + lines.join("\n")) == [
    "outline.txt:3: `words` has to come after a `lesson`",
    "outline.txt:5: expected a label and a colon, as in `words: ich, du`",
    "outline.txt:6: \"cooks\" isn't in a `groups` line above",
    "outline.txt:7: expected a group after `for`",
    "outline.txt:8: `wrods` isn't a label that an outline can have",
    "outline.txt:9: `title` is given twice",
    "outline.txt:10: expected a whole number, 1 or more",
  ]
}

test "an empty outline says what it needs" {
  expect errors_in("") == [
    "outline.txt: needs a title, as in `title: German at Work`",
    "outline.txt: needs groups, as in `groups: engineers, buyers`",
    "outline.txt: needs a lesson, as in `lesson: Greetings`",
  ]
}

test "each group can have files of its own" {
  expect errors_in("groups: ../buyers")[0]
    == "outline.txt:1: the group \"../buyers\" can't be part of a file's name"
  expect errors_in("groups: buyers, Buyers")[0]
    == "outline.txt:1: the group \"Buyers\" is listed twice"
}

test "a negative number of explained words is refused, since no sentence would do" {
  expect errors_in(header + "explained words per sentence: -1\nlesson: One")
    == ["outline.txt:3: expected a whole number, 0 or more"]
}

test "a label is read however its spaces were typed" {
  expect errors_in(header + "lesson: One\nwords\u{a0}for  buyers: Preis") == []
}

const three_lessons = "\nlesson: One\nlesson: Two\nlesson: Three"

fn handed_out(lines: Str) -> List<Int> {
  var errors = List<Problem>()
  outline = read(header + lines + three_lessons, edit errors)
  expect errors == []
  outline.groups.map(group => outline.handed_out_to(group))
}

test "a group's own number of lessons handed out wins, whichever comes first" {
  expect handed_out("") == [0, 0]
  expect handed_out("Handed out: 3") == [3, 3]
  expect handed_out("handed out for buyers: 2") == [0, 2]
  expect handed_out("handed out: 2\nhanded out for engineers: 0") == [0, 2]
  expect handed_out("handed out for Buyers: 3\nhanded out: 1") == [1, 3]
  expect handed_out("handed out for buyers, engineers, buyers: 2\nhanded out: 1") == [2, 2]
}

test "what's handed out is a whole number, from 0 to the number of lessons" {
  label = each("handed out", "handed out for buyers, engineers")
  expect errors_in("{header}{label}: 4{three_lessons}")
    == ["outline.txt:3: the outline has only 3 lessons"]
  expect errors_in("{header}{label}: {each("-1", "1.5", "two", "", "1, 2")}{three_lessons}")
    == ["outline.txt:3: expected a whole number, 0 or more"]
}

test "too many lessons handed out is a mistake even if every group has its own number" {
  expect errors_in("{header}handed out: 4\nhanded out for engineers, buyers: 1{three_lessons}")
    == ["outline.txt:3: the outline has only 3 lessons"]
}

test "nobody can be given two numbers of lessons handed out" {
  expect errors_in("{header}handed out: 1\nhanded out: 2{three_lessons}")
    == ["outline.txt:4: `handed out` is given twice"]
  twice = "handed out for buyers: 1\nhanded out for engineers, BUYERS: {each(1, 2)}"
  expect errors_in(header + twice + three_lessons)
    == ["outline.txt:4: `handed out for buyers` is given twice"]
}

fn has_gap_hints(line: Str) -> Bool {
  var errors = List<Problem>()
  outline = read(header + line + three_lessons, edit errors)
  expect errors == []
  outline.has_gap_hints
}

test has_gap_hints {
  ""               => false
  "gap hints: no"  => false
  "GAP HINTS: NO"  => false
  "gap hints: yes" => true
  "Gap hints: Yes" => true
}

test "gap hints are yes or no, for all groups" {
  expect errors_in("{header}gap hints: {each("sometimes", "", "y", "yes, no")}{three_lessons}")
    == ["outline.txt:3: expected yes or no"]
  expect errors_in("{header}gap hints for buyers: yes{three_lessons}")
    == ["outline.txt:3: `gap hints for buyers` isn't a label that an outline can have"]
}

test "a second line on gap hints is a mistake, whatever the first says" {
  twice = "outline.txt:4: `gap hints` is given twice"
  expect errors_in("{header}gap hints: {each("yes", "no")}\nGap Hints: yes{three_lessons}")
    == [twice]
  expect errors_in("{header}gap hints: maybe\ngap hints: yes{three_lessons}")
    == ["outline.txt:3: expected yes or no", twice]
}
