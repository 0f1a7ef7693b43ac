import ./samples

fn rows_for(lessons: Str, sentences: [Str]) -> List<Text> {
  course = samples.course_of(lessons, sentences)
  books = course.outline.groups.map(group => workbook.plan(course, group))
  render(course, books).lines()[1..].map(line => copy line)
}

test "asks for what's missing, and points to the nearest sentence" {
  lessons = "lesson: 1\nwords for buyers: Preis\nlesson: 2\ngrammar for engineers: past"
  sentences: List<Str> = ["Preis dort, Motor hier.|x|past", "Der Preis.|x|past"]
  expect rows_for(lessons, sentences) == [
    "engineers,2,grammar,past,,practice,2,Der Preis.,3,\"der, Preis\"",
    "buyers,1,word,Preis,price,practice,2,Der Preis.,3,\"der, past\"",
    "buyers,2,word,Preis,price,review,1,Der Preis.,3,\"der, past\"",
  ]
}

test "asks only for as many more as it takes" {
  lessons = "lesson: 1\nwords for buyers: Preis"
  expect rows_for(lessons, ["Preis!|x|"]) == ["buyers,1,word,Preis,price,practice,1,,,"]
  expect rows_for(lessons, ["Preis!|x|", "Preis?|x|"]) == []
}

test "the sheet starts with Excel's mark, and names its columns in the order of their cells" {
  expect render(samples.course_of("lesson: 1", []), [])
    == "\u{feff}group,lesson,kind,topic,meaning,needed for,sentences needed,"
      + "nearest sentence,its line,untaught in it\r\n"
}
