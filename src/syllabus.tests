import ./outline { Entry }

fn lesson(words: [(Text, Text?)]) -> Lesson {
  entries = words.map(((word, group)) => Entry { topic: :word(word), group, line: 1 })
  Lesson { title: "", entries }
}

fn lessons() -> List<Lesson> {
  [
    lesson([("ich", none), ("Preis", "buyers")]),
    lesson([("Motor", "engineers")]),
    lesson([("Preis", none), ("ich", none)]),
    lesson([]),
  ]
}

test "reviews fall at widening intervals" {
  var due = List<Int>()
  for since in -5..200 {
    if is_review_due(since) { due.push(since) }
  }

  expect due == [1, 3, 7, 15, 31, 63, 127]
}

test "a group knows only its own words, from their lesson on" {
  engineers = Syllabus.new(lessons(), "engineers")
  expect not engineers.knows(:word("Motor"), 0) and engineers.knows(:word("Motor"), each(1, 3))
  expect not engineers.knows(:word("Preis"), 1)
  expect not engineers.knows(:grammar("ich"), 3)
  expect not Syllabus.new(lessons(), "buyers").knows(:word("Motor"), 3)
}

test "a word that's listed again keeps its first lesson, and its reviews" {
  buyers = Syllabus.new(lessons(), "buyers")
  expect buyers.new_in(2) == []
  expect buyers.due_in(each(1, 3)) == [:word("ich"), :word("Preis")]
  expect buyers.due_in(each(0, 2)) == []

  engineers = Syllabus.new(lessons(), "engineers")
  expect engineers.new_in(2) == [:word("Preis")]
  expect engineers.due_in(2) == [:word("Motor")]
}
