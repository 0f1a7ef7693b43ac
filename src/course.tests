import random { Rng }
import ./samples { Sample }

const good = Files {
  outline: "title: T\ngroups: a, b\nlesson: One\nwords: ich, sein\ngrammar: present",
  words: "word,meaning\nich,I\nsein,to be\nhier,here",
  sentences: "sentence,translation,grammar\n\"Ich [bin=sein] ich, hier.\",I'm me here.,present\n",
}

fn errors_in(files: Files) -> List<Text> {
  _ = read(files) catch mistakes { return mistakes.errors.map(error => error.describe()) }
  []
}

test "a sentence's topics are its words and its grammar, once each" {
  [found] = read(good).bank.sentences else panic("expected one sentence")
  expect found.text() == "Ich bin ich, hier."
  expect found.translation == "I'm me here."
  expect found.topics == [:word("ich"), :word("sein"), :word("hier"), :grammar("present")]
}

test "a sentence that can't be used is left out, with the reason" {
  more = "Du.,You.,\nIch.,,\n?,What?,\nIch.,Me.,past\n\"Ich [bin=sein] ich, hier.\",Again.,\n"
  found = read(Files { ..good, sentences: good.sentences + more })
  expect found.bank.sentences.size == 1
  expect found.warnings.map(warning => warning.describe()) == [
    "sentences.csv:3: left out: \"Du\" isn't in the word list or among the names",
    "sentences.csv:4: left out: it has no translation",
    "sentences.csv:5: left out: it has no words",
    "sentences.csv:6: left out: no lesson teaches the grammar \"past\"",
    "sentences.csv:7: left out: it repeats line 2",
  ]
}

test "every word that's taught needs one meaning" {
  files = Files {
    ..good,
    outline: good.outline + "\nwords for a, b: du",
    words: good.words + "\nich,me\ndort,",
  }

  expect errors_in(files) == [
    "words.csv:5: \"ich\" is listed twice",
    "words.csv:6: needs both a word and its meaning",
    "outline.txt:6: \"du\" isn't in words.csv",
  ]
}

test "a bank with no grammar column is refused, since all of it would look easy" {
  expect errors_in(Files { ..good, sentences: "sentence,translation\nIch.,Me." })
    == ["sentences.csv:1: needs a column called `grammar`"]
}

test "a sentence keeps all its grammar, and is left out if any of it is never taught" {
  found = read(Files {
    ..good,
    outline: good.outline + ", past, plural",
    sentences: "sentence;translation;grammar\nIch.;Me.;past, present, plural\nIch!;Me!;past, dative",
  })

  expect found.bank.sentences.map(kept => kept.topics)
    == [[:word("ich"), :grammar("past"), :grammar("present"), :grammar("plural")]]
  expect found.warnings.map(warning => warning.describe())
    == ["sentences.csv:3: left out: no lesson teaches the grammar \"dative\""]
}

test "sentences that differ only in a capital aren't repeats" {
  found = read(Files { ..good, sentences: "sentence,translation,grammar\nIch.,Me.,\nich.,Me.," })
  expect found.bank.sentences.size == 2
}

test "a word is the same in each file, however its accents and spaces were typed" {
  typed = ["die Tür", "die Tu\u{308}r", "die\u{a0} Tür"]
  found = read(Files {
    outline: "title: T\ngroups: a\nlesson: One\nwords: {typed[each(0..3)]}",
    words: "word,meaning\n{typed[each(0..3)]},the door",
    sentences: "sentence,translation,grammar\n[{typed[each(0..3)]}],the door,",
  })

  expect found.outline.lessons[0].entries.map(entry => entry.topic) == [:word("die Tür")]
  expect found.bank.sentences.map(kept => kept.topics) == [[:word("die Tür")]]
}

fn with_any_apostrophes(text: Str, edit rng: Rng) -> Text {
  text.char_list().map(c => if c == '\'' and rng.chance(0.5) { "’" } else { "{c}" }).join("")
}

fn all_straight(text: Str) -> Text { text.replace("’", "'") }

const names_with_apostrophes: List<Text> = ["O'Neil", "L'Or", "d'Arc"]

const entries_with_apostrophes =
  "what, be, up, on, it, si, il, vous, don't, rock'n'roll, po', 'tis, go, goin', l'Or, l', "
    + "what's up, s'il vous, un po' di, un, di, s'en aller, s'en aller on"

// The first seven are read, and the others are left out.
const sentences_with_apostrophes: List<Text> = [
  "Don't, O'Neil, rock'n'roll!",
  "D'Arc, 'tis un po'.",
  "[What's up], [O'Neil]?",
  "[O'Neil's=on+O'Neil] [doesn't=don't] [L'=l']il",
  "[s'en=s'en aller] it [va=s'en aller] on",
  "[L'hôtel=l'+O'Neil] it",
  "it goin', it go'",
  "[s'en=s'en aller] [va=s'en aller] on",
  "[What's=what+be] up?",
  "[s'=si]il vous",
  "[s=si]'il vous",
  "un po' di",
  "L'Or",
  "it: Don't",
  "it can't",
]

test "the shape of an apostrophe changes nothing but how it's printed" (seed: u32) {
  entries = input.split_list(entries_with_apostrophes)
  straight = Sample {
    names: names_with_apostrophes.join(", "),
    words: entries,
    sentences: sentences_with_apostrophes,
  }.read()

  expect straight.bank.sentences.map(kept => kept.line) == [2, 3, 4, 5, 6, 7, 8]

  var rng = random.new(seed)
  names = names_with_apostrophes.map(name => with_any_apostrophes(name, edit rng))
  listed = entries.map(entry => with_any_apostrophes(entry, edit rng))
  typed = sentences_with_apostrophes.map(sentence => with_any_apostrophes(sentence, edit rng))
  mixed = Sample { names: names.join(", "), words: listed, sentences: typed }.read()
  expect mixed.warnings.map(warning => all_straight(warning.describe()))
    == straight.warnings.map(warning => warning.describe())

  for at, kept in mixed.bank.sentences {
    expect all_straight("{kept.pieces[..]}") == "{straight.bank.sentences[at].pieces[..]}"

    // The sentence is as it was typed, and its words and hints are as they're listed.
    printed = typed[at].split(']').map(part => part.cut('=').0.replace("[", ""))
    expect kept.text() == printed.join("")
    for piece in kept.pieces {
      expect piece.words().all(word => listed.has(word))
      expect piece.tag_forms.all(form => listed.has(form) or names.has(form))
    }
  }
}

test "an entry or a name with the very same apostrophes comes first" {
  entries: List<Text> = ["don't", "don’t", "what's up", "what’s up", "O'Neil"]
  listed = if each(true, false) { entries.reversed() } else { entries }
  for entry in entries {
    sentences: List<Text> = ["[{entry}]", "[it={entry}]", "O’Neil"]
    found = Sample { names: "O’Neil", words: listed, sentences }.read()
    expect found.bank.sentences.map(kept => kept.topics) == [[:word(entry)], [:word(entry)], []]
  }
}

test "a word is left out if only its apostrophes could tell which of two it is, and they don't" {
  sentence = each("o'er’", "O'er’", "[over=o'er’]")
  found = Sample { words: ["o'er'", "o’er’"], sentences: [sentence] }.read()
  expect found.warnings.map(warning => warning.message)
    == [`left out: "o'er’" needs the same apostrophes as "o'er'" or "o’er’"`]
}
