import ./built_lesson { Asked }

const word: Topic = :word("warten")

// Each lesson is given as how many questions on the word it needed, and how many it has.
fn owed_after(lessons: [(Int, Int)]) -> Int? {
  question = Asked { text: "", translation: "", topics: [:grammar("warten"), word] }
  kept = lessons.map(((needed, found)) => BuiltLesson {
    page: "",
    key: "",
    needs: if needed == 0 {
      []
    } else {
      [Need { topic: word, purpose: :review, sentences: needed }]
    },
    questions: List.filled(found, question),
  })

  debts = after(kept)
  expect debts.keys().all(topic => topic == word)
  debts.get(word)
}

test "what a lesson lacked is owed" {
  expect owed_after([]) is none and owed_after([(2, each(2, 3))]) is none
  expect owed_after([(3, 1)]) == 2
}

test "a missing review isn't added to what's already owed" {
  expect owed_after([(2, 0), (1, 0)]) == 2
  expect owed_after([(2, 2), (1, 0), (0, 0), (1, 0)]) == 1
}

test "a later question pays off one, whether or not its lesson needed it" {
  expect owed_after([(3, 0), (each(0, 1), 1)]) == 2
  expect owed_after([(3, 0), (1, 1), (0, 2)]) is none
}

test "an earlier question pays off nothing" {
  expect owed_after([(0, 5), (2, 0)]) == 2
  expect owed_after([(2, 5), (1, 0)]) == 1
}

test "an owed topic has one target, for what's owed or what's needed anyway, whichever is more" {
  other = Need { topic: :word("kommen"), purpose: :review, sentences: 1 }
  anyway = Need { topic: word, purpose: :review, sentences: 2 }
  for (count, sentences) in [(1, 2), (3, 3)] {
    expect targets([anyway, other], Map.of_pairs([(word, count)]))
      == [other, Need { topic: word, purpose: :catch_up, sentences }]
  }
}
