import ./samples

fn pages_for(sentences: [Str]) -> Pages {
  course = samples.course_of(
    "language: de\nlesson: Q&A\nwords: Motor, Preis\ngrammar: present\nlesson: Two",
    sentences,
  )
  render(course, workbook.plan(course, "buyers"))
}

fn edition(page: Str) -> Text? { (try page.cut_text("edition ").1).first_bytes(6) }

test "the workbook has the gap and its explanation, and only the key has the answer" {
  pages = pages_for(["[Motoren=Motor] laufen.|Engines <run>.|present"])
  gap = "<li><p lang='de' dir='auto'><span class='gap'></span> laufen.</p>"
  cue = "<p class='cue' dir='auto'>Engines &lt;run&gt;.</p>"
  gloss = "<p class='gloss'><b lang='de' dir='auto'>laufen</b> = <bdi>to run</bdi></p></li>"
  expect pages.workbook.contains(gap + cue + gloss)
  expect not pages.workbook.contains("Motoren")
  expect pages.key.contains("<b>Motoren</b> laufen.")
}

test "a lesson starts with what it teaches" {
  page = pages_for([]).workbook
  expect page.contains("<h2>Lesson 1: Q&amp;A</h2>\n<h3>New words</h3>")
  expect page.contains("Preis</b> = <bdi>price</bdi>") and page.contains("<li>present</li>")
  expect page.count("New words") == 1
}

test "both pages say that they're UTF-8, and keep a question on one sheet with its explanations" {
  pages = pages_for([])
  page = each(pages.workbook, pages.key)
  expect page.contains(`<meta charset="utf-8">`) and page.contains("li \{ break-inside: avoid; }")
}

test "a lesson needs no title" {
  course = samples.course_of("lesson:", [])
  expect render(course, workbook.plan(course, "buyers")).key.contains("<h2>Lesson 1</h2>")
}

test "a lesson with no exercises says so" {
  expect pages_for([]).workbook.count("This lesson has no exercises.") == 2
  expect not pages_for(["Motor!|Engine!|"]).workbook.contains("no exercises")
}

test "the key says where each review is, or that it's missing" {
  key = pages_for(["Motor!|Engine!|"]).key
  expect key.contains("<li><bdi>Motor</bdi>: 2.1 no. 1</li>")
  expect key.contains("<li><bdi>Preis</bdi>: <b>missing</b></li>")
}

test "a workbook shares its edition with its key, and a changed answer makes a new one" {
  first = pages_for(["Motor!|Engine!|"])
  expect edition(first.workbook) is not none and edition(first.workbook) == edition(first.key)
  expect edition(first.workbook) != edition(pages_for(["Motor?|Engine!|"]).workbook)
}

test "a changed question makes a new edition, even if its answer is the same" {
  expect edition(pages_for(["Motor!|Engine!|"]).key) != edition(pages_for(["Motor!|Drive!|"]).key)
}

const hebrew: List<Text> = ["גרה", "כאן", "אוהבת"]

fn pages_of(names: Str, words: [Text], rows: [Text]) -> Pages {
  material = course.read(course.Files {
    outline: "title: T\ngroups: a\nnames: {names}\nlesson:\nwords: {words.join(", ")}\nlesson:",
    words: "word|meaning\n" + words.map(word => "{word}|x\n").join(""),
    sentences: "sentence|translation|grammar\n{rows.join("\n")}",
  })

  expect material.warnings == []
  render(material, workbook.plan(material, "a"))
}

test "a Hebrew sentence runs from right to left, even if it starts with a Latin name" {
  pages = pages_of("Anna, Paul", hebrew, ["Anna אוהבת Paul.|Anna loves Paul.|"])
  expect pages.key.contains("dir='rtl'>Anna <b>אוהבת</b> Paul.")

  // Without the mark, both names and the gap would be one run, from left to right.
  expect pages.workbook.contains("dir='rtl'>Anna \u{200f}<span class='gap'></span> Paul.")
}
