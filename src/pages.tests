import random
import ./samples { Sample }

fn render(course: Course) -> Pages {
  bind(course, "buyers", lay_out(course, workbook.plan(course, "buyers")))
}

fn pages_for(sentences: [Str]) -> Pages {
  course = samples.course_of(
    "language: de\nlesson: Q&A\nwords: Motor, Preis\ngrammar: present\nlesson: Two",
    sentences,
  )
  render(course)
}

pub fn edition(page: Str) -> Text? { (try page.cut_text("edition ").1).first_bytes(6) }

fn codes(page: Str) -> List<Text> {
  page.split_text("Lesson code ").map(rest => copy rest.cut('<').0)[1..]
}

test "the workbook has the gap and its explanation, and only the key has the answer" {
  pages = pages_for(["[Motoren=Motor] laufen.|Engines <run>.|present"])
  gap = "<li><p lang='de' dir='ltr'><span class='gap'></span> laufen.</p>"
  cue = "<p class='cue' dir='ltr'>Engines &lt;run&gt;.</p>"
  gloss =
    "<p class='gloss'><b lang='de' dir='ltr'>laufen</b> = <bdi dir='ltr'>to run</bdi></p></li>"
  expect pages.workbook.contains(gap + cue + gloss)
  expect not pages.workbook.contains("Motoren")
  expect pages.key.contains("<b>Motoren</b> laufen.")
}

test "a lesson starts with what it teaches" {
  page = pages_for([]).workbook
  code = "<p class='code'>Lesson code {codes(page)[0]}</p>"
  expect page.contains("<h2>Lesson 1: Q&amp;A</h2>\n{code}\n<h3>New words</h3>")
  expect page.contains("Preis</b> = <bdi dir='ltr'>price</bdi>")
    and page.contains("<li>present</li>")
  expect page.count("New words") == 1
}

test "both pages say that they're UTF-8, and keep a question on one sheet with its explanations" {
  pages = pages_for([])
  page = each(pages.workbook, pages.key)
  expect page.contains(`<meta charset="utf-8">`) and page.contains("li \{ break-inside: avoid; }")
}

test "a lesson needs no title" {
  course = samples.course_of("lesson:", [])
  expect render(course).key.contains("<h2>Lesson 1</h2>")
}

test "a lesson with no exercises says so" {
  expect pages_for([]).workbook.count("This lesson has no exercises.") == 2
  expect not pages_for(["Motor!|Engine!|"]).workbook.contains("no exercises")
}

test "the key says where each review is, or that it's missing" {
  key = pages_for(["Motor!|Engine!|"]).key
  expect key.contains("<li><bdi>Motor</bdi>: 2.1 no. 1</li>")
  expect key.contains("<li><bdi>Preis</bdi>: <b>missing</b></li>")
}

test "a workbook shares its edition with its key, and a changed answer makes a new one" {
  first = pages_for(["Motor!|Engine!|"])
  expect edition(first.workbook) is not none and edition(first.workbook) == edition(first.key)
  expect edition(first.workbook) != edition(pages_for(["Motor?|Engine!|"]).workbook)
}

test "a changed question makes a new edition, even if its answer is the same" {
  expect edition(pages_for(["Motor!|Engine!|"]).key) != edition(pages_for(["Motor!|Drive!|"]).key)
}

test "each lesson has a code of its own, which is the same in the workbook and the key" {
  pages = pages_for(["Motor!|Engine!|"])
  [first, second] = codes(pages.workbook) else panic("expected two codes")
  expect first != second and first.size == 6 and codes(pages.key) == [first, second]
}

test "a lesson's code changes with its questions or its answers, and not with another lesson's" {
  // Only the second lesson has the third sentence.
  before = codes(pages_for(["Motor!|Engine!|", "Motor.|Engine.|", "Motor?|Engine?|"]).key)
  third = each("Motor?|Drive?|", "Motor?!|Engine?|")
  after = codes(pages_for(["Motor!|Engine!|", "Motor.|Engine.|", third]).key)
  expect after[0] == before[0] and after[1] != before[1]
}

// One lesson, which teaches all the words and has room for all the sentences.
fn one_lesson(names: Str, words: [Text], sentences: [Text]) -> Sample {
  Sample {
    names,
    per_new_topic: 9,
    lessons: samples.teaching([words.join(", ")]),
    words,
    sentences,
  }
}

test "a Hebrew sentence runs from right to left, even if it starts with a Latin name" {
  hebrew: List<Text> = ["גרה", "כאן", "אוהבת"]
  pages = render(one_lesson("Anna, Paul", hebrew, ["Anna אוהבת Paul.|Anna loves Paul."]).read_all())
  expect pages.key.contains("dir='rtl'>Anna <b>אוהבת</b> Paul.")

  // Without the mark, both names and the gap would be one run, from left to right.
  expect pages.workbook.contains("dir='rtl'>Anna \u{200f}<span class='gap'></span> Paul.")
}

// Five words in each script: three to learn, a name, and one for translations.
table Script | words: Str                   | runs: Str {
  latin      | "wohnt hier liebt Anna home" | "ltr"
  chinese    | "住 这里 爱 安娜 家"         | "ltr"
  hebrew     | "גרה כאן אוהבת דנה בית"      | "rtl"
  arabic     | "تسكن هنا تحب ليلى بيت"      | "rtl"
}

fn Script.word(self, at: Int) -> Text { @words.split(' ').list()[at] }

// The direction that's given for each element with this start.
fn directions(page: Str, start: Str) -> List<Text> {
  page.split_text(start).list()[1..].map(element => {
    stated = element.cut('>').0.cut_text("dir='").1 else panic("an element with no direction")
    copy stated.cut('\'').0
  })
}

test "sentences and translations run their languages' ways, wherever a foreign name is" (
  learned: Script,
  spoken: Script,
  foreign: Script,
  seed: u32,
) {
  var rng = random.new(seed), rows = List<Text>()
  words = List.filled_by(3, at => learned.word(at))
  name = foreign.word(3)
  for number in 0..9 {
    var sentence = copy words, translation: List<Text> = [spoken.word(4)]
    if number % 3 == 0 {
      sentence.insert(rng.below(4), name)
      translation.insert(rng.below(2), name)
    }

    rows.push("{sentence.join(" ")} {number}|{translation.join(" ")}|")
  }

  rng.shuffle(edit rows)
  pages = render(one_lesson(name, words, rows).read_all())
  for (page, start, script) in [
    (pages.workbook[..], "<p lang=", learned),
    (pages.key[..], "<li lang=", learned),
    (pages.workbook[..], "<p class='cue' ", spoken),
  ] {
    expect Set.of(directions(page, start)) == Set.of([copy script.runs])
  }

  translated = pages.workbook.replace("<li><p dir=", "<translate dir=")
  expect Set.of(directions(translated, "<translate ")) == Set.of([copy spoken.runs])
}

test "a word and its meaning each run their own language's way" {
  languages = Languages { code: "he", learned: :rtl, spoken: :ltr }
  expect definition("USB כבל", "כבל USB cable", languages).text()
    == "<b lang='he' dir='rtl'>USB כבל</b> = <bdi dir='ltr'>כבל USB cable</bdi>"
}

test "a hint follows the blank, is escaped, and isn't in the key" {
  plain = one_lesson("Anna", ["R&D"], ["Anna [forscht=R&D]."])
  pages = render(Sample { ..plain, settings: "gap hints: yes" }.read_all())
  expect pages.workbook.contains(">Anna <span class='gap'></span> (R&amp;D).</p>")
  expect pages.key.contains(">Anna <b>forscht</b>.</li>") and not pages.key.contains("R&amp;D")
  expect codes(pages.key) == codes(pages.workbook)
  expect codes(pages.key) != codes(render(plain.read_all()).key)
}
