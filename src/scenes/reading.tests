// How the bank's sentences are read, as the tutor sees it in the warnings and the pages.
import server/scenarios { CommandResult }
import /src/samples { Sample, teaching }
import ./scene { build, on_machine, requested, saved }

fn left_out_at(lines: [Int], reason: Str) -> Text {
  lines.map(line => "warning: sentences.csv:{line}: left out: {reason}\n").join("")
}

// The sentences in the buyers' key.
fn key_sentences() -> List<Text> {
  key = saved("buyers-key.html").replace("<b>", "").replace("</b>", "").replace("&#39;", "'")
  key.split_text("<li lang=").list()[1..].map(item => copy item.split_in(ascii_set("<>")).list()[1])
}

// The words to put in order in the buyers' workbook.
fn tiles() -> List<Text> {
  saved("buyers-workbook.html")
    .split_text("<span class='tile'>")
    .list()[1..]
    .map(tile => copy tile.cut('<').0)
}

const two_lessons = Sample { lessons: teaching(["ich", ""]), words: ["ich|I"] }

test "a sentence that's left out is only a warning" with scenarios {
  on_machine(() => {
    expect build(Sample { ..two_lessons, sentences: ["Ich!|"] }) == CommandResult {
      stdout: "buyers: 0 questions, 0 of 1 review, 2 requests\n",
      stderr: "warning: sentences.csv:2: left out: it has no translation\n",
    }
  })
}

test "every sentence that's left out gets its warning" with scenarios {
  on_machine(() => {
    expect build(Sample { ..two_lessons, sentences: ["Ich!|", "Ich?|"] }).stderr
      == left_out_at([2, 3], "it has no translation")
  })
}

// Set phrases and names

const giving_up = Sample {
  per_new_topic: 1,
  lessons: teaching(["we, give, up", "give up"]),
  words: ["we|wir", "he|er", "it|es", "give|geben", "up|hinauf", "give up|aufgeben"],
}

const he_gives_up = Sample { ..giving_up, lessons: teaching(["he, give, up", "give up"]) }

test "a set phrase without brackets is left out, with a warning" with scenarios {
  on_machine(() => {
    warning = left_out_at([2], `"give up" needs brackets: [give up] or [give] [up]`)
    left_out = CommandResult {
      stdout: "buyers: 0 questions, 0 of 3 reviews, 7 requests\n",
      stderr: warning,
    }

    expect build(Sample { ..giving_up, sentences: ["We give up.|Wir geben auf."] }) == left_out
    expect build(Sample { ..he_gives_up, sentences: ["He [gives=give] up.|Er gibt auf."] })
      == left_out

    together_and_apart = Sample {
      ..giving_up,
      lessons: teaching(["we, give, it, up", "give up"]),
      sentences: ["Give up!|Gib auf!", "We give it up.|Wir geben es hinauf."],
    }

    expect build(together_and_apart) == CommandResult {
      stdout: "buyers: 2 questions, 4 of 4 reviews, 1 request\n",
      stderr: warning,
    }
  })
}

test "a set phrase's words are read as they're bracketed" with scenarios {
  on_machine(() => {
    expect build(Sample { ..giving_up, explained: 0, sentences: ["We [give up].|Wir geben auf."] })
      == CommandResult { stdout: "buyers: 1 question, 1 of 3 reviews, 5 requests\n" }
    expect build(Sample { ..he_gives_up, sentences: ["He [gives=give] [up].|Er gibt nach oben."] })
      == CommandResult { stdout: "buyers: 2 questions, 3 of 3 reviews, 1 request\n" }
  })
}

test "punctuation only breaks a set phrase if it's between the words" with scenarios {
  on_machine(() => {
    greeting = Sample {
      per_new_topic: 1,
      lessons: teaching(["hello, how, are, you"]),
      words: ["hello|hallo", "how|wie", "are|sind", "you|Sie", "How are you?|Wie geht es Ihnen?"],
      sentences: ["Hello, how are you?|Hallo, wie geht es Ihnen?"],
    }

    expect build(greeting) == CommandResult {
      stdout: "buyers: 0 questions, 0 of 0 reviews, 4 requests\n",
      stderr: left_out_at(
        [2],
        `"How are you?" needs brackets: [How are you?] or [How] [are] [you]?`,
      ),
    }

    answer = Sample {
      per_new_topic: 1,
      lessons: teaching(["no, problem, solved"]),
      words: ["no|nein", "problem|Problem", "solved|gelöst", "no problem|gern geschehen"],
      sentences: ["No, problem solved.|Nein, das ist erledigt."],
    }

    expect build(answer)
      == CommandResult { stdout: "buyers: 1 question, 0 of 0 reviews, 0 requests\n" }
  })
}

test "a name of two words is only read as one in brackets" with scenarios {
  on_machine(() => {
    sample = Sample {
      names: "Hotel Sonne",
      per_new_topic: 1,
      lessons: teaching(["ich, anrufen, der"]),
      words: ["ich|I", "anrufen|to call", "der|the"],
      sentences: [
        "Ich [rufe=anrufen] [das=der] [Hotel Sonne] [an=anrufen].|I call the Hotel Sonne.",
        "Ich [rufe=anrufen] [das=der] Hotel Sonne [an=anrufen]!|I call the Hotel Sonne!",
      ],
    }

    expect build(sample) == CommandResult {
      stdout: "buyers: 1 question, 0 of 0 reviews, 0 requests\n",
      stderr: left_out_at([3], `"Hotel" isn't in the word list or among the names`),
    }
  })
}

// Capitals

test "a capital doesn't pass an untaught word off as a taught one" with scenarios {
  on_machine(() => {
    tomorrow = Sample {
      names: "Anna, Paul",
      per_new_topic: 1,
      lessons: teaching(["Morgen, sagen, kommen, Wie bitte?, usw.", "morgen"]),
      words: [
        "Morgen|morning", "morgen|tomorrow", "sagen|to say", "kommen|to come", "Wie bitte?|Pardon?",
        "usw.|etc.",
      ],
      sentences: [
        `Anna [sagt=sagen]: „Morgen [kommt=kommen] Paul.“|Anna says, "Paul is coming tomorrow."`,
        "[Wie bitte?] Morgen [kommt=kommen] Paul.|Pardon? Paul is coming tomorrow.",
        "Anna – Morgen [kommt=kommen] Paul.|Anna – Paul is coming tomorrow.",
        "Anna, Paul usw. Morgen kommen Anna, Paul.|Anna, Paul etc. Anna and Paul are coming tomorrow.",
      ],
    }

    expect build(tomorrow) == CommandResult {
      stdout: "buyers: 0 questions, 0 of 5 reviews, 11 requests\n",
      stderr: left_out_at([2, 3, 4, 5], `"Morgen" needs a tag: [Morgen=Morgen] or [Morgen=morgen]`),
    }

    food = Sample {
      per_new_topic: 1,
      lessons: teaching(["essen", "wir, brauchen"]),
      words: ["essen|to eat", "wir|we", "brauchen|to need"],
      sentences: [
        "Wir brauchen ... Essen.|We need ... food.",
        "Wir brauchen … Essen.|We need … food.",
      ],
    }

    expect build(food) == CommandResult {
      stdout: "buyers: 0 questions, 0 of 1 review, 4 requests\n",
      stderr: left_out_at([2, 3], `"Essen" needs a tag: [Essen=Essen] or [Essen=essen]`),
    }

    will = Sample {
      names: "Anna, Paul, Will",
      per_new_topic: 1,
      lessons: teaching(["ask, come"]),
      words: ["ask|fragen", "come|kommen", "will|werden"],
      sentences: [
        `Anna [asks=ask], "Will Paul come?"|Anna fragt: „Wird Paul kommen?“`,
        "Come, Will!|Komm, Will!",
      ],
    }

    expect build(will) == CommandResult {
      stdout: "buyers: 1 question, 0 of 0 reviews, 1 request\n",
      stderr: left_out_at([2], `"Will" needs a tag: [Will=Will] or [Will=will]`),
    }
  })
}

test "a capital needs no tag where a sentence clearly starts, or clearly doesn't" with scenarios {
  on_machine(() => {
    sample = Sample {
      names: "Anna",
      per_new_topic: 4,
      lessons: teaching(["kommen, wir, Sie, danke, Wie bitte?"]),
      words: [
        "kommen|to come", "wir|we", "Sie|you", "sie|they", "danke|thanks", "Wie bitte?|Pardon?",
      ],
      sentences: [
        "[Wie bitte?] Wir kommen.|Pardon? We are coming.",
        "Danke. Wir kommen.|Thanks. We are coming.",
        "Anna, Sie kommen.|Anna, you are coming.",
        `Anna: „[Wir=wir] kommen.“|Anna: "We are coming."`,
      ],
    }

    expect build(sample)
      == CommandResult { stdout: "buyers: 4 questions, 0 of 0 reviews, 4 requests\n" }
  })
}

// Apostrophes and spaces

test "a curly apostrophe doesn't hide a set phrase, a word or a name" with scenarios {
  on_machine(() => {
    apart = Sample {
      names: "Anna",
      per_new_topic: 1,
      lessons: teaching(["what, be, up", "what's up"]),
      words: ["what|was", "be|sein", "up|oben", "what's up|was ist los"],
      sentences: ["[What’s=what+be] up, Anna?|Was ist los, Anna?"],
    }

    expect build(apart) == CommandResult {
      stdout: "buyers: 0 questions, 0 of 3 reviews, 7 requests\n",
      stderr: left_out_at([2], `"what's up" needs brackets: [what's up] or [what's] [up]`),
    }

    bracketed = Sample {
      names: "Anna, Paul, O’Neil",
      per_new_topic: 2,
      lessons: teaching(["what's up, don't"]),
      words: ["what's up|was ist los", "don't|nicht"],
      sentences: [
        "[What’s up], Anna?|Was ist los, Anna?",
        "[What's up], O'Neil?|Was ist los, O'Neil?",
        "Don’t, Paul!|Nicht, Paul!",
      ],
    }

    expect build(bracketed)
      == CommandResult { stdout: "buyers: 3 questions, 0 of 0 reviews, 1 request\n" }
    expect requested("buyers") == ["1 don't practice 1"]
    expect key_sentences().sorted() == ["Don’t, Paul!", "What's up, O'Neil?", "What’s up, Anna?"]
  })
}

test "a space just inside a bracket still parts two words in the key" with scenarios {
  on_machine(() => {
    sample = Sample {
      names: "Anna",
      per_new_topic: 2,
      lessons: teaching(["guten Tag, gehen"]),
      words: ["guten Tag|hello", "gehen|to go"],
      sentences: [
        "[Guten Tag ]Anna!|Hello Anna!",
        "[Guten Tag] Anna!|Hello Anna!",
        "Anna[ ging=gehen].|Anna left.",
        "Anna [ ging = gehen ].|Anna left.",
      ],
    }

    expect build(sample) == CommandResult {
      stdout: "buyers: 2 questions, 0 of 0 reviews, 2 requests\n",
      stderr: left_out_at([3], "it repeats line 2") + left_out_at([5], "it repeats line 4"),
    }

    expect key_sentences().sorted() == ["Anna ging.", "Guten Tag Anna!"]
  })
}

// Figures

test "a figure that's to be put in order keeps its minus sign" with scenarios {
  on_machine(() => {
    sample = Sample {
      per_new_topic: 3,
      lessons: teaching(["es, sein, Grad"]),
      words: ["es|it", "sein|to be", "Grad|degree"],
      sentences: ["-5", "-8", "-20"].map(it => "Es [sind=sein] {it} Grad.|It is {it} degrees."),
    }

    expect build(sample)
      == CommandResult { stdout: "buyers: 3 questions, 0 of 0 reviews, 0 requests\n" }
    expect tiles().has("-8") and saved("buyers-key.html").contains(">Es sind -8 Grad.<")
  })
}

const adding = Sample {
  per_new_topic: 1,
  lessons: teaching(["add, mm"]),
  words: ["add|addieren", "mm|Millimeter"],
}

test "a figure that's to be put in order keeps its decimal point" with scenarios {
  on_machine(() => {
    expect build(Sample { ..adding, sentences: ["Add .5 mm.|Addiere 0,5 mm."] })
      == CommandResult { stdout: "buyers: 1 question, 0 of 0 reviews, 0 requests\n" }
    expect tiles().sorted() == [".5", "add", "mm"]
    expect key_sentences() == ["Add .5 mm."]
  })
}

test "brackets keep a fraction's minus sign" with scenarios {
  on_machine(() => {
    expect build(Sample { ..adding, sentences: ["Add [-½] mm.|Addiere -½ mm."] })
      == CommandResult { stdout: "buyers: 1 question, 0 of 0 reviews, 0 requests\n" }
    expect tiles().sorted() == ["-½", "add", "mm"]
  })
}
