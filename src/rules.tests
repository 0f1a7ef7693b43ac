// Makes up courses, and checks the rules in NOTES.md on the finished pages and requests. The checks
// work from the made-up course and the spec's words, and share no code with the program.
import csv
import random { Rng }
import ./course { Files }
import ./pages { Pages }
import ./requests
import ./workbook

// Some are inside others, or inside a heading, so that gaps are easily given away.
const words: List<Text> = ["rad", "fahrrad", "gap", "bus", "zug", "anzug", "boot", "weg", "ill"]

// These are listed, but never taught or meant. A sentence with one of them may have to be left out.
const set_phrases: List<List<Text>> = [["bus", "weg"], ["zug", "zug"], ["rad", "ill"]]

const grammar: List<Text> = ["past", "plural"]
pub const groups: List<Text> = ["a", "b"]
const lesson_count = 17  // Enough for a fourth review.

data Teaching { topic: Text, lesson: Int, group: Text? }

// A word as a sentence spells it, and the dictionary words that it stands for.
data Token { text: Text, words: List<Text> }

data Entry { tokens: List<Token>, grammar: List<Text>, translation: Text }

// What a lesson was seen to have when it was built, and the start of each of its requests.
pub type Built {
  page: Text,
  key: Text,
  needs: Map<Text, Int>,
  due: List<Text>,
  asked: List<Entry>,
  requests: List<Text>,
}

pub type Model {
  teachings: List<Teaching>,
  rows: List<Entry>,
  bank: List<Entry>,  // The rows that aren't left out.
  wanted: Int,
  explained: Int,
  has_hints: Bool,
  kept: Map<Text, List<Built>>,  // By group.
}

fn pick(edit rng: Rng, choices: [Text]) -> Text { choices[rng.below(choices.size)] }

fn make_up_token(edit rng: Rng) -> Token {
  word = pick(edit rng, words)
  match rng.below(10) {
    0 => Token { text: pick(edit rng, ["Anna", "12", "-12"]), words: [] }
    1 => Token { text: "ge{word}t", words: [word] }
    2 => Token { text: "zum", words: [word, pick(edit rng, words)] }
    3 => Token { text: "{word[..1]}-{word[1..]}", words: [word] }
    else => Token { text: word, words: [word] }
  }
}

pub fn make_up(seed: u32) -> Model {
  var rng = random.new(seed), teachings = List<Teaching>()
  for topic in words + grammar + words + grammar {
    group = if rng.chance(0.3) { none } else { some(pick(edit rng, groups)) }
    teachings.push(Teaching { topic, lesson: rng.below(rng.below(lesson_count) + 1), group })
  }

  make_up_bank(edit rng, teachings, [], Map.of(groups, group => (group, List<Built>())))
}

// The tutor has dropped some sentences and written others, and has handed out more, or fewer.
pub fn Model.a_week_later(self, edit rng: Rng, built: [List<Built>]) -> Model {
  var kept = Map<Text, List<Built>>()
  for at, group in groups {
    count = if rng.chance(0.2) {
      rng.below(lesson_count + 1)
    } else {
      @kept[group].size + rng.below(5)
    }

    kept[group] = built[at].first_items(count)
  }

  make_up_bank(edit rng, @teachings, @rows.filter(_ => rng.chance(0.8)), kept)
}

fn make_up_bank(
  edit rng: Rng,
  teachings: [Teaching],
  take rows: List<Entry>,
  kept: Map<Text, List<Built>>,
) -> Model {
  for number in 0..rng.below(40) {
    entry = Entry {
      tokens: List.filled_by(1 + rng.below(4), _ => make_up_token(edit rng)),
      grammar: grammar.filter(_ => rng.chance(0.2)),
      translation: "#{number}#{if rng.chance(0.3) { pick(edit rng, words).upper_ascii() } else { "" }}",
    }

    is_repeat = rows.any(it => it.text() == entry.text() or it.translation == entry.translation)
    if not is_repeat { rows.push(entry) }
  }

  bank = rows.filter(entry => not entry.is_unclear())
  (wanted, explained) = (1 + rng.below(5), rng.below(3))
  Model { teachings, rows, bank, wanted, explained, has_hints: rng.chance(0.5), kept }
}

fn Token.tagged(self) -> Text {
  if @words.is_empty() or @words == [@text] { @text } else { "[{@text}={@words.join("+")}]" }
}

// Gives the first word a capital, even if it's in brackets.
fn as_sentence(spellings: [Text]) -> Text {
  text = spellings.join(" ")
  start = if text.starts_with("[") { 2 } else { 1 }
  "{text[..start].upper_ascii()}{text[start..]}."
}

fn Entry.text(self) -> Text { as_sentence(@tokens.map(token => token.text)) }
fn Entry.tagged(self) -> Text { as_sentence(@tokens.map(token => token.tagged())) }
fn Entry.words(self) -> List<Text> { @tokens.flat_map(token => token.words) }
fn Entry.has(self, topic: Text) -> Bool { @words().has(topic) or @grammar.has(topic) }

// Whether a set phrase stands together, and isn't all in brackets.
fn Entry.is_unclear(self) -> Bool {
  for at in 1..@tokens.size {
    (first, second) = (@tokens[at - 1], @tokens[at])
    pair = first.words.last_items(1) + second.words.first_items(1)
    is_bracketed = first.tagged().starts_with("[") and second.tagged().starts_with("[")
    if set_phrases.has(pair) and not is_bracketed { return true }
  }

  false
}

// Each sentence that's left out has one warning, with its line. So has each kept one that's gone.
pub fn Model.check_warnings(self, warnings: [Str]) {
  var expected = List<Text>()
  for at, entry in @rows {
    if entry.is_unclear() { expected.push("sentences.csv:{at + 2}") }
  }

  for group, lessons in @kept {
    for at, lesson in lessons {
      for entry in lesson.asked {
        if @bank.any(it => it.text() == entry.text() and it.translation == entry.translation) {
          continue
        }

        expected.push(
          "sentences.csv: lesson {at + 1} for {group} keeps \"{entry.text()}\", "
            + "which is no longer in the bank as \"{entry.translation}\""
        )
      }
    }
  }

  expect warnings.map(it => copy it.trim_prefix("warning: ").cut_text(": left out: ").0) == expected
}

pub fn Model.files(self) -> Files {
  var outline = "title: T\ngroups: a, b\nnames: Anna\nsentences per new topic: {@wanted}\n"
  outline.add("explained words per sentence: {@explained}\n")
  if @has_hints { outline.add("gap hints: yes\n") }
  for group, lessons in @kept {
    if not lessons.is_empty() { outline.add("handed out for {group}: {lessons.size}\n") }
  }

  for lesson in 0..lesson_count {
    outline.add("lesson: Part {lesson}\n")
    for taught in @teachings.filter(teaching => teaching.lesson == lesson) {
      kind = if words.has(taught.topic) { "words" } else { "grammar" }
      outline.add("{kind}{taught.group.map(group => " for {group}") else ""}: {taught.topic}\n")
    }
  }

  entries = words + set_phrases.map(phrase => phrase.join(" "))
  rows = @rows.map(entry => "{entry.tagged()};{entry.translation};{entry.grammar.join(",")}\n")
  Files {
    outline,
    words: "word;meaning\n" + entries.map(word => "{word};{meaning(word)}\n").join(""),
    sentences: "sentence;translation;grammar\n" + rows.join(""),
  }
}

fn meaning(word: Text) -> Text {
  if word == "zug" { "not a Bus" } else { "means {word.size}" }
}

// How many lessons ago the group was first taught the topic, or none if it hasn't been.
fn Model.age(self, topic: Text, group: Text, lesson: Int) -> Int? {
  @teachings
    .filter(it => it.topic == topic and (it.group else group) == group and it.lesson <= lesson)
    .map(it => lesson - it.lesson)
    .max()
}

fn Model.new_in(self, group: Text, lesson: Int) -> List<Text> {
  (words + grammar).filter(topic => @age(topic, group, lesson) == 0)
}

fn Model.due_in(self, group: Text, lesson: Int) -> List<Text> {
  (words + grammar).filter(topic => @age(topic, group, lesson) is some(1 | 3 | 7 | 15))
}

// How many questions on the topic are owed to this lesson.
fn Model.owed(self, topic: Text, group: Text, lesson: Int) -> Int {
  if lesson != @kept[group].size { return 0 }
  var owed = 0
  for built in @kept[group] {
    owed = max(owed, built.needs.get(topic) else 0)
    for entry in built.asked {
      if entry.has(topic) and owed > 0 { owed -= 1 }
    }
  }

  owed
}

fn Model.owed_in(self, group: Text, lesson: Int) -> List<Text> {
  (words + grammar).filter(topic => @owed(topic, group, lesson) > 0)
}

fn Model.untaught(self, topics: [Text], group: Text, lesson: Int) -> Set<Text> {
  Set.of(topics.filter(topic => @age(topic, group, lesson) is none))
}

fn Model.would_do(self, entry: Entry, group: Text, lesson: Int) -> Bool {
  @untaught(entry.grammar, group, lesson).is_empty()
    and @untaught(entry.words(), group, lesson).size <= @explained
}

// The parts of the HTML that are between `open` and the next `close`.
fn parts(html: Str, open: Str, close: Str) -> List<Text> {
  html.split_text(open).map(part => copy part.cut_text(close).0)[1..]
}

pub fn lessons_in(page: Str) -> List<Text> { parts(page, "<section class='lesson'>", "</main>") }

fn visible(html: Str) -> Text { parts(">{html}", ">", "<").join("") }

fn spelling(text: Str) -> Text { text.lower_ascii().replace("-", "") }

// The items of the list under a heading, in alphabetical order.
pub fn listed(html: Str, heading: Str) -> List<Text> {
  parts(html, "<h3>{heading}</h3>", "</ul>")
    .flat_map(list => parts(list, "<li>", "</li>"))
    .map(item => visible(item))
    .sorted()
}

fn Model.hint(self, token: Token) -> Text {
  if @has_hints and token.tagged().has('=') { " ({token.words.join(" + ")})" } else { "" }
}

// The places of the words that are needed, aren't explained, and would have a hint as the gap.
fn Model.places_with_hints(
  self,
  entry: Entry,
  needed: [Text],
  group: Text,
  lesson: Int,
) -> List<Int> {
  List.filled_by(entry.tokens.size, at => Int(at)).filter(at => {
    token = entry.tokens[at]
    not @hint(token).is_empty()
      and token.words.any(word => needed.has(word))
      and @untaught(token.words, group, lesson).is_empty()
  })
}

// The sentence with a blank, and any hint, in place of one of its words.
fn Model.with_gap(self, entry: Entry, at: Int) -> Text {
  var spellings = entry.tokens.map(token => token.text)
  spellings[at] = "____{@hint(entry.tokens[at])}"
  as_sentence(spellings)
}

// Whether an answer's letters are in the text, even if they run on over several words.
fn could_copy(answers: [Text], text: Str) -> Bool {
  letters = spelling(text).split_in(marks).list().join("")
  answers.any(answer => letters.contains(spelling(answer)))
}

const marks = ascii_set(" _()+=.#")

// Returns the sentences that an exercise asks about.
fn Model.check_exercise(self, page: Str, key: Str, group: Text, lesson: Int) -> List<Entry> {
  questions = parts(page, "<li>", "</li>")
  answers = parts(key, "dir='ltr'>", "</li>")
  expect questions.size == answers.size and not questions.is_empty()

  // Only the heading is outside the questions, which the page and the key number in the same way.
  expect page.cut_text("</h3>").1 == "\n<ol>\n<li>{questions.join("</li>\n<li>")}</li>\n</ol>"
  expect key.contains("</h3>\n<ol>\n")

  needed = @new_in(group, lesson) + @due_in(group, lesson) + @owed_in(group, lesson)
  var asked = List<Entry>()
  for at, question in questions {
    entry = @bank.first_where(it => question.contains(">{it.translation}<")) else panic("no cue")
    expect visible(answers[at]) == entry.text()

    expect @would_do(entry, group, lesson) and needed.any(topic => entry.has(topic))
    explained = parts(question, "<p class='gloss'>", "</p>").map(gloss => visible(gloss))
    expect Set.of(explained)
      == Set.of(@untaught(entry.words(), group, lesson).map(word => "{word} = {meaning(word)}"))

    var prompt = ""
    if page.contains("Fill the gaps") {
      [answer] = parts(answers[at], "<b>", "</b>") else panic("a gap has one answer")
      expect not spelling(visible(page)).contains(spelling(answer))
      place = visible(question.cut_text("<span class='gap'>").0).count(" ")
      hidden = entry.tokens[place]
      hint = @hint(hidden)
      filled = question.replace("<span class='gap'></span>{hint}", answer)
      expect visible(filled).starts_with(entry.text())
      expect answer.lower_ascii() == hidden.text and entry.tokens.size >= 2
      expect hidden.words.any(word => needed.has(word))
      prompt = entry.text().replace(answer, hint)

      // A word that would have had a hint is only passed over if an answer could then be copied.
      if hint.is_empty() {
        for better in @places_with_hints(entry, needed, group, lesson) {
          var wanted = answers.flat_map(it => parts(it, "<b>", "</b>"))
          wanted[at] = entry.tokens[better].text
          instead = question.replace(question.cut_text("</p>").0, @with_gap(entry, better))
          expect could_copy(wanted, visible(page.replace(question, instead)))
        }
      }
    } else if page.contains("Put the words in order") {
      tiles = parts(question, "<span class='tile'>", "</span>")
      in_order = entry.tokens.map(token => token.text)
      expect tiles.sorted() == in_order.sorted() and tiles != in_order and tiles.size >= 3
      prompt = tiles.join(" ") + " "
    }

    expect visible(question) == prompt + entry.translation + explained.join("")
    asked.push(entry)
  }

  asked
}

// Returns the lesson's sentences by their places, such as "2.1 no. 3".
fn Model.check_exercises(self, page: Str, key: Str, group: Text, lesson: Int) -> Map<Text, Entry> {
  exercises = parts(page, "<section class='exercise'>", "</section>")
  keys = parts(key, "<section class='exercise'>", "</section>")
  expect exercises.map(it => parts(it, "<h3>", "</h3>"))
    == keys.map(it => parts(it, "<h3>", "</h3>"))
  var asked = Map<Text, Entry>()
  for at, exercise in exercises {
    number = "{lesson + 1}.{at + 1}"
    expect exercise.starts_with("<h3>{number} ")
    for position, entry in @check_exercise(exercise, keys[at], group, lesson) {
      expect not asked.values().has(entry)
      asked["{number} no. {position + 1}"] = entry
    }
  }

  asked
}

// The key lists each of the topics, at a question that has it, or else as missing.
fn check_places(key: Str, heading: Str, topics: [Text], asked: Map<Text, Entry>) {
  items = listed(key, heading)
  expect items.size == topics.size
  for topic in topics {
    places = asked.keys().filter(place => asked[place].has(topic))
    expect items.has("{topic}: {places.first() else "missing"}")
  }
}

fn Model.check_lesson(self, page: Str, key: Str, group: Text, lesson: Int) -> Built {
  new = @new_in(group, lesson)
  due = @due_in(group, lesson)
  expect page.starts_with("<h2>Lesson {lesson + 1}: Part {lesson}</h2>")
  expect key.starts_with("<h2>Lesson {lesson + 1}: Part {lesson}</h2>")
  expect listed(page, "New words")
    == new.filter(topic => words.has(topic)).map(word => "{word} = {meaning(word)}").sorted()
  expect listed(page, "New grammar") == new.filter(topic => grammar.has(topic)).sorted()

  [code] = parts(page, "Lesson code ", "</p>") else panic("a lesson has one code")
  expect parts(key, "Lesson code ", "</p>") == [code]

  owed = @owed_in(group, lesson)
  var needs = Map.of(new + due, topic => (topic, if new.has(topic) { @wanted } else { 1 }))
  for topic in owed {
    needs[topic] = max(needs.get(topic) else 0, @owed(topic, group, lesson))
  }

  asked = @check_exercises(page, key, group, lesson)
  expect asked.size <= needs.values().sum()
  check_places(key, "Reviews due", due, asked)
  check_places(key, "Catching up", owed, asked)

  var expected = List<Text>()
  for topic, wanted in needs {
    purpose = if owed.has(topic) {
      "catch-up"
    } else if new.has(topic) {
      "practice"
    } else {
      "review"
    }

    found = asked.values().count(entry => entry.has(topic))
    if found >= wanted { continue }
    expect found == @bank.count(entry => entry.has(topic) and @would_do(entry, group, lesson))
    about = if words.has(topic) { "word,{topic},{meaning(topic)}" } else { "grammar,{topic}," }
    expected.push("{group},{lesson + 1},{about},{purpose},{wanted - found}")
  }

  Built { page, key, needs, due, asked: asked.values(), requests: expected }
}

fn Model.check_book(self, book: Pages, group: Text) -> List<Built> {
  [subtitle] = parts(book.workbook, "</h1><p>Workbook ", "</p>") else panic("no subtitle")
  expect subtitle.starts_with("for {group}, edition ")
  expect parts(book.key, "</h1><p>Key ", "</p>") == [subtitle]

  lessons = lessons_in(book.workbook)
  keys = lessons_in(book.key)
  expect lessons.size == lesson_count and keys.size == lesson_count
  List.filled_by(lesson_count, lesson => {
    kept = @kept[group].get(lesson)
      else return @check_lesson(lessons[lesson], keys[lesson], group, lesson)
    expect lessons[lesson] == kept.page and keys[lesson] == kept.key
    Built { ..kept, requests: [] }
  })
}

// `books`, and the lessons that it returns, are in the order of `groups`.
pub fn Model.check(self, books: [Pages], sheet: Str) -> List<List<Built>> {
  built = List.filled_by(groups.size, at => @check_book(books[at], groups[at]))
  expected = built.flat_map(lessons => lessons.flat_map(lesson => lesson.requests))
  rows = csv.rows(sheet, ',')[1..].map(row => row[..7].join(","))
  expect rows.sorted() == expected.sorted()
  built
}

pub fn Model.summary(self, group: Text, lessons: [Built]) -> Text {
  questions = lessons.sum(it => it.asked.size).with_noun("question", "questions")
  due = lessons.sum(it => it.due.size).with_noun("review", "reviews")
  included = lessons.sum(it => it.due.count(topic => it.asked.any(entry => entry.has(topic))))
  wanted = lessons.sum(it => it.requests.size).with_noun("request", "requests")
  kept: Text = match @kept[group].size {
    0 => ""
    1 => ", 1 lesson kept"
    else => ", {@kept[group].size} lessons kept"
  }

  "{group}: {questions}, {included} of {due}, {wanted}{kept}"
}

// Checks every rule, and returns each lesson's sentences and the requests.
fn build_and_check(model: Model) -> (List<Set<Text>>, Text) {
  material = course.read(model.files())
  model.check_warnings(material.warnings.map(warning => warning.describe()).join("\n").lines())
  books = groups.map(group => workbook.plan(material, group))
  bound = books.map(book => pages.bind(material, book.group, pages.lay_out(material, book)))
  sheet = requests.render(material, books)
  lessons = model.check(bound, sheet).join([])
  (lessons.map(lesson => Set.of(lesson.asked.map(entry => entry.text()))), sheet)
}

test "the pages and the requests keep every rule, and hints change no lesson's sentences" (
  seed: u32,
) {
  set_time_limit(120s)
  model = make_up(seed)
  expect build_and_check(Model { ..model, has_hints: true })
    == build_and_check(Model { ..model, has_hints: false })
}
