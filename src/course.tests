const good = Files {
  outline: "title: T\ngroups: a, b\nlesson: One\nwords: ich, sein\ngrammar: present",
  words: "word,meaning\nich,I\nsein,to be\nhier,here",
  sentences: "sentence,translation,grammar\n\"Ich [bin=sein] ich, hier.\",I'm me here.,present\n",
}

fn errors_in(files: Files) -> List<Text> {
  _ = read(files) catch mistakes { return mistakes.errors.map(error => error.describe()) }
  []
}

test "a sentence's topics are its words and its grammar, once each" {
  [found] = read(good).bank.sentences else panic("expected one sentence")
  expect found.text() == "Ich bin ich, hier."
  expect found.translation == "I'm me here."
  expect found.topics == [:word("ich"), :word("sein"), :word("hier"), :grammar("present")]
}

test "a sentence that can't be used is left out, with the reason" {
  more = "Du.,You.,\nIch.,,\n?,What?,\nIch.,Me.,past\n\"Ich [bin=sein] ich, hier.\",Again.,\n"
  found = read(Files { ..good, sentences: good.sentences + more })
  expect found.bank.sentences.size == 1
  expect found.warnings.map(warning => warning.describe()) == [
    "sentences.csv:3: left out: \"Du\" isn't in the word list or among the names",
    "sentences.csv:4: left out: it has no translation",
    "sentences.csv:5: left out: it has no words",
    "sentences.csv:6: left out: no lesson teaches the grammar \"past\"",
    "sentences.csv:7: left out: it repeats line 2",
  ]
}

test "every word that's taught needs one meaning" {
  files = Files {
    ..good,
    outline: good.outline + "\nwords for a, b: du",
    words: good.words + "\nich,me\ndort,",
  }

  expect errors_in(files) == [
    "words.csv:5: \"ich\" is listed twice",
    "words.csv:6: needs both a word and its meaning",
    "outline.txt:6: \"du\" isn't in words.csv",
  ]
}

test "a bank with no grammar column is refused, since all of it would look easy" {
  expect errors_in(Files { ..good, sentences: "sentence,translation\nIch.,Me." })
    == ["sentences.csv:1: needs a column called `grammar`"]
}

test "a sentence keeps all its grammar, and is left out if any of it is never taught" {
  found = read(Files {
    ..good,
    outline: good.outline + ", past, plural",
    sentences: "sentence;translation;grammar\nIch.;Me.;past, present, plural\nIch!;Me!;past, dative",
  })

  expect found.bank.sentences.map(kept => kept.topics)
    == [[:word("ich"), :grammar("past"), :grammar("present"), :grammar("plural")]]
  expect found.warnings.map(warning => warning.describe())
    == ["sentences.csv:3: left out: no lesson teaches the grammar \"dative\""]
}

test "sentences that differ only in a capital aren't repeats" {
  found = read(Files { ..good, sentences: "sentence,translation,grammar\nIch.,Me.,\nich.,Me.," })
  expect found.bank.sentences.size == 2
}

test "a word is the same in each file, however its accents and spaces were typed" {
  typed = ["die Tür", "die Tu\u{308}r", "die\u{a0} Tür"]
  found = read(Files {
    outline: "title: T\ngroups: a\nlesson: One\nwords: {typed[each(0..3)]}",
    words: "word,meaning\n{typed[each(0..3)]},the door",
    sentences: "sentence,translation,grammar\n[{typed[each(0..3)]}],the door,",
  })

  expect found.outline.lessons[0].entries.map(entry => entry.topic) == [:word("die Tür")]
  expect found.bank.sentences.map(kept => kept.topics) == [[:word("die Tür")]]
}
