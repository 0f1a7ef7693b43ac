// The command as a whole: what it writes and prints, and how it exits. The files in scenes/ run it
// too, each on one topic.
import csv
import random
import server/scenarios { CommandResult, remove_file, run_command }
import ./course { Files }
import ./pages { Pages }
import ./rules
import ./samples { Sample, teaching }
import ./scenes/scene {
  build, on_machine, output, revised, saved, small, write_course, write_files,
}

test "writes a workbook, a key and requests, and drops a request once it's met" with scenarios {
  on_machine(() => {
    expect build(small)
      == CommandResult { stdout: "buyers: 2 questions, 1 of 1 review, 1 request\n" }
    book = saved("buyers-workbook.html")
    expect book.contains("Me!") and not book.contains("Ich!")
    expect saved("buyers-key.html").contains("Ich!")
    expect saved("requests.csv").contains("buyers,1,word,ich,I,practice,1")

    expect build(revised)
      == CommandResult { stdout: "buyers: 3 questions, 1 of 1 review, 0 requests\n" }
    expect saved("requests.csv").lines().size == 1
  })
}

const coming = Sample {
  names: "Anna",
  per_new_topic: 1,
  lessons: teaching(["kommen"]),
  words: ["kommen|to come"],
}

test "grammar is reviewed as words are" with scenarios {
  on_machine(() => {
    sample = Sample {
      ..coming,
      lessons: coming.lessons + "lesson: Two\ngrammar: past" + "\nlesson: Revision".repeat(6),
      sentences: ["Anna [kommt=kommen].|Anna is coming.", "Anna [kam=kommen].|Anna came.|past"],
    }

    expect build(sample)
      == CommandResult { stdout: "buyers: 6 questions, 5 of 5 reviews, 0 requests\n" }
  })
}

test "a sentence may have as many words explained as the outline allows" with scenarios {
  on_machine(() => {
    sample = Sample {
      ..coming,
      per_new_topic: 2,
      explained: 2,
      words: ["kommen|to come", "wir|we", "heute|today", "spät|late"],
      sentences: [
        "Wir kommen heute.|We are coming today.",
        "Wir kommen heute spät.|We are coming late today.",
      ],
    }

    expect build(sample)
      == CommandResult { stdout: "buyers: 1 question, 0 of 0 reviews, 1 request\n" }
    book = saved("buyers-workbook.html")
    expect book.count("<p class='gloss'>") == 2
    expect book.contains(">wir</b> = ") and book.contains(">heute</b> = ")
  })
}

test "a request names the nearest sentence, and the grammar that only others are taught"
    with scenarios {
  on_machine(() => {
    lessons = "# Only the engineers learn the past.\n{coming.lessons}grammar for engineers: past"
    write_files(Files {
      ..Sample { ..coming, groups: "engineers, buyers", lessons }.files(),
      words: "\u{feff}Note;Meaning;Word\r\nirregular;to come;kommen\r\n",
      sentences: "grammar\tsentence\ttranslation\npast\tAnna [kam=kommen].\tAnna came.\n",
    })

    expect run_command("course out") == CommandResult {
      stdout: "engineers: 1 question, 0 of 0 reviews, 0 requests\n"
        + "buyers: 0 questions, 0 of 0 reviews, 1 request\n",
    }

    expect saved("requests.csv").lines()[1..]
      == ["buyers,1,word,kommen,to come,practice,1,Anna kam.,2,past"]
  })
}

fn as_on_windows(text: Str) -> Text { "\u{feff}{text.replace("\n", "\r\n")}" }

test "files that were saved on Windows give the same output" with scenarios {
  on_machine(() => {
    usual = (build(small), output())
    files = small.files()
    write_files(Files {
      outline: as_on_windows(files.outline),
      words: as_on_windows(files.words),
      sentences: as_on_windows(files.sentences),
    })

    expect (run_command("course out"), output()) == usual
  })
}

// Mistakes

test "a mistake in the course exits with 1, and writes nothing" with scenarios {
  on_machine(() => {
    error = CommandResult { exit_code: 1, stderr: "error: outline.txt:4: `title` is given twice\n" }
    sample = Sample { ..small, settings: "title: U" }
    expect build(sample) == error

    write_files(Files { ..sample.files(), outline: as_on_windows(sample.files().outline) })
    expect run_command("course out") == error
    expect output().is_empty()
  })
}

test "a word with two meanings exits with 1" with scenarios {
  on_machine(() => {
    expect build(Sample { lessons: teaching(["Bank"]), words: ["Bank|bench", "Bank|bank"] })
      == CommandResult { exit_code: 1, stderr: "error: words.csv:3: \"Bank\" is listed twice\n" }
  })
}

test "a course with no bank exits with 2" with scenarios {
  on_machine(() => {
    write_course(coming)
    remove_file("course/sentences.csv")
    expect run_command("course out") == CommandResult {
      exit_code: 2,
      stderr: "workbooks: \"course/sentences.csv\": no such file or folder\n",
    }
  })
}

test "a course that can't be read exits with 2" with scenarios {
  on_machine(() => {
    expect run_command("other out") == CommandResult {
      exit_code: 2,
      stderr: "workbooks: \"other/outline.txt\": no such file or folder\n",
    }
  })
}

// Made-up courses, which rules.tests checks

fn saved_books() -> List<Pages> {
  rules.groups.map(group => Pages {
    workbook: saved("{group}-workbook.html"),
    key: saved("{group}-key.html"),
  })
}

fn build_model(model: rules.Model) -> CommandResult {
  write_files(model.files())
  run = run_command("course out")
  expect run.exit_code == 0
  model.check_warnings(run.stderr.lines())
  run
}

test "each group's saved files keep every rule" (seed: u32) with scenarios {
  set_time_limit(120s)
  model = rules.make_up(seed)
  on_machine(() => {
    run = build_model(model)
    books = saved_books()
    _ = model.check(books, saved("requests.csv"))

    // The summary agrees with the files.
    expect run.stdout.lines().size == books.size
    for at, group in rules.groups {
      questions = books[at].key.count("<li lang=").with_noun("question", "questions")
      due = books[at].key.count("<li><bdi>")
      reviews =
        "{due - books[at].key.count("<b>missing</b>")} of {due.with_noun("review", "reviews")}"
      rows = csv.rows(saved("requests.csv"), ',')
      wanted = rows.count(row => row[0] == group).with_noun("request", "requests")
      expect run.stdout.lines()[at] == "{group}: {questions}, {reviews}, {wanted}"
    }
  })
}

test "the saved files keep every rule week after week, as the course changes" (seed: u32)
    with scenarios {
  set_time_limit(120s)
  on_machine(() => {
    var model = rules.make_up(seed), rng = random.new(~seed)
    for _ in 0..4 {
      run = build_model(model)
      built = model.check(saved_books(), saved("requests.csv"))
      summaries = List.filled_by(built.size, at => model.summary(rules.groups[at], built[at]))
      expect run.stdout == summaries.join("\n") + "\n"
      model = model.a_week_later(edit rng, built)
    }
  })
}
