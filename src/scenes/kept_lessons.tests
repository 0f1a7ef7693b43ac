// Lessons that have been handed out, and the catching up on what they lacked.
import server/scenarios { CommandResult, remove_file, write_file }
import /src/rules
import /src/samples { Sample }
import ./scene { build, first_lessons, on_machine, output, requested, saved }

const weekly_lessons = """
  lesson: One
  words: kommen

  lesson: Two
  words: warten
  words for buyers: zahlen

  lesson: Three
  words: lachen

  lesson: Revision
  """

pub const coming: List<Text> = [
  "Anna [kommt=kommen].|Anna is coming.",
  "Paul [kommt=kommen].|Paul is coming.",
]

pub const first_week: List<Text> = [
  "Anna [wartet=warten].|Anna is waiting.",
  "Anna [lacht=lachen].|Anna is laughing.",
  "Paul [lacht=lachen].|Paul is laughing.",
]

pub const written_since: List<Text> = [
  "Paul [wartet=warten].|Paul is waiting.",
  "Anna [zahlt=zahlen].|Anna is paying.",
]

pub const full_bank = coming + first_week + written_since

// The course as the tutor has it in some week.
pub fn week(settings: Str, sentences: [Text] = full_bank) -> Sample {
  Sample {
    groups: "engineers, buyers",
    names: "Anna, Paul",
    settings,
    explained: 0,
    lessons: weekly_lessons,
    words: ["kommen|to come", "warten|to wait", "zahlen|to pay", "lachen|to laugh"],
    sentences,
  }
}

// Starts with a build that's short of sentences on "warten" and "zahlen".
pub fn after_first_week(scene: fn()) {
  on_machine(() => {
    expect build(week("", coming + first_week)).stdout.lines() == [
      "engineers: 9 questions, 4 of 4 reviews, 1 request",
      "buyers: 9 questions, 4 of 5 reviews, 3 requests",
    ]
    scene()
  })
}

// Keeping lessons

test "a kept lesson outlasts new sentences, meanings, titles and settings" with scenarios {
  after_first_week(() => {
    before = first_lessons("buyers", 3)
    reordered = week("handed out: 2\nlanguage: de", written_since + first_week + coming)
    run = build(Sample {
      ..reordered,
      per_new_topic: 1,
      lessons: weekly_lessons.replace("T", "Part T"),
      words: reordered.words.map(row => row.replace("to ", "")),
    })

    expect run.exit_code == 0 and run.stdout.count(", 2 lessons kept\n") == 2
    expect first_lessons("buyers", 2) == before[..2]
    expect first_lessons("buyers", 3)[2].0.starts_with("<h2>Lesson 3: Part Three</h2>")
    expect not saved("requests.csv").contains("buyers,2,")
  })
}

test "with the number lowered, the lessons after it are built afresh" with scenarios {
  after_first_week(() => {
    expect build(week("handed out: 4")).stdout.lines() == [
      "engineers: 9 questions, 4 of 4 reviews, 0 requests, 4 lessons kept",
      "buyers: 9 questions, 4 of 5 reviews, 0 requests, 4 lessons kept",
    ]
    expect build(week("handed out for buyers: 1")).stdout.lines() == [
      "engineers: 10 questions, 4 of 4 reviews, 0 requests",
      "buyers: 12 questions, 5 of 5 reviews, 1 request, 1 lesson kept",
    ]
  })
}

test "a kept sentence that has left the bank is only a warning" with scenarios {
  after_first_week(() => {
    before = first_lessons("buyers", 1)
    bank = full_bank.map(row => row.replace("Paul is coming", "Paul comes"))
    run = build(week("handed out for buyers: 1", bank))
    expect run.exit_code == 0 and first_lessons("buyers", 1) == before
    expect run.stderr
      == "warning: sentences.csv: lesson 1 for buyers keeps \"Paul kommt.\", "
        + "which is no longer in the bank as \"Paul is coming.\"\n"
  })
}

// Lessons that can't be kept

test "without an earlier build, the run exits with 2 and makes no folder" with scenarios {
  on_machine(() => {
    expect build(week("handed out for buyers: 1")) == CommandResult {
      exit_code: 2,
      stderr: "workbooks: can't keep 1 lesson for buyers: \"out/\": no such file or folder\n",
    }

    expect build(week("handed out: 5")) == CommandResult {
      exit_code: 1,
      stderr: "error: outline.txt:4: the outline has only 4 lessons\n",
    }

    // This would find the folder, if either of those had made it.
    expect build(week("handed out: 1")).stderr.count("no such file or folder") == 2
  })
}

fn expect_refusal(sample: Sample, reason: Str) {
  before = output()
  expect build(sample) == CommandResult { exit_code: 2, stderr: "workbooks: can't keep {reason}\n" }
  expect output() == before
}

test "a lesson that was never built, or is damaged, exits with 2 and changes nothing"
    with scenarios {
  after_first_week(() => {
    not_built = "the output folder has no record of an earlier build with that many"
    longer = Sample {
      ..week("handed out for buyers: 5"),
      lessons: weekly_lessons + "\nlesson: Five",
    }

    expect_refusal(longer, "5 lessons for buyers: {not_built}")

    write_file("out/buyers-lessons.dat", each("", "not a record\n"))
    expect_refusal(week("handed out: 2"), "2 lessons for buyers: what was saved of them is damaged")

    remove_file("out/buyers-lessons.dat")
    expect_refusal(week("handed out: 2"), "2 lessons for buyers: {not_built}")

    // A group with nothing handed out doesn't need its record.
    write_file("out/buyers-lessons.{each("dat", "new")}", "damaged")
    expect build(week("handed out for engineers: 2")).exit_code == 0
  })
}

test "a kept lesson that now teaches other topics exits with 1, and changes nothing"
    with scenarios {
  after_first_week(() => {
    before = output()
    lessons = weekly_lessons.replace("zahlen", "zahlen, lachen")
    expect build(Sample { ..week("handed out: 2"), lessons }) == CommandResult {
      exit_code: 1,
      stderr: "error: outline.txt: lesson 2 has been handed out to buyers, "
        + "but now also teaches them \"lachen\"\n",
    }

    expect output() == before
    expect build(Sample { ..week("handed out: 2\nhanded out for buyers: 1"), lessons }).exit_code
      == 0
  })
}

// Catching up

fn catching_up(group: Str) -> List<List<Text>> {
  rules.lessons_in(saved("{group}-key.html")).map(key => rules.listed(key, "Catching up"))
}

test "week by week, kept lessons stay as they are and the next one catches up" with scenarios {
  after_first_week(() => {
    kept = first_lessons("buyers", 2)
    expect build(week("handed out: 2")) == CommandResult {
      stdout: "engineers: 9 questions, 4 of 4 reviews, 0 requests, 2 lessons kept\n"
        + "buyers: 10 questions, 5 of 5 reviews, 1 request, 2 lessons kept\n",
    }

    expect requested("buyers") == ["3 zahlen catch-up 1"]
    expect catching_up("buyers") == [[], [], ["warten: 3.1 no. 1", "zahlen: 3.1 no. 2"], []]
    answers = first_lessons("buyers", 3)[2].1.split_text("<li lang=").list()
    expect answers[1].contains("<b>wartet</b>") and answers[2].contains("<b>zahlt</b>")

    bank = first_week + written_since
    run = build(week("handed out: 2\nsentences per new topic: 3", bank))
    expect run.stderr.contains("Paul kommt.")
      and run.stdout.lines() == [
        "engineers: 8 questions, 3 of 4 reviews, 2 requests, 2 lessons kept",
        "buyers: 9 questions, 4 of 5 reviews, 3 requests, 2 lessons kept",
      ]

    expect build(week("handed out for engineers: 1\nhanded out: 3", bank)).stdout.lines() == [
      "engineers: 8 questions, 2 of 4 reviews, 2 requests, 1 lesson kept",
      "buyers: 10 questions, 4 of 5 reviews, 1 request, 3 lessons kept",
    ]

    // Lesson 3 was built to have three sentences on "lachen", whatever the outline says now.
    expect requested("buyers") == ["4 kommen review 1"]
    expect catching_up("buyers")[3].map(item => copy item.cut(':').0) == ["lachen", "zahlen"]

    expect build(week("handed out: 4\nhanded out for engineers: 0")) == CommandResult {
      stdout: "engineers: 10 questions, 4 of 4 reviews, 0 requests\n"
        + "buyers: 10 questions, 4 of 5 reviews, 0 requests, 4 lessons kept\n",
    }

    expect first_lessons("buyers", 2) == kept
  })
}

test "a debt that can't be met is one request, and only moves on with its lesson" with scenarios {
  after_first_week(() => {
    bank = coming + first_week
    expect build(week("handed out: 2", bank)).stdout.lines()[1]
      == "buyers: 9 questions, 4 of 5 reviews, 1 request, 2 lessons kept"
    expect requested("buyers") == ["3 zahlen catch-up 2"]
    expect catching_up("buyers")[2].has("zahlen: missing") and catching_up("buyers")[3] == []
    expect rules.listed(first_lessons("buyers", 3)[2].1, "Reviews due").has("zahlen: missing")

    // A review that's made up for later still wasn't in the lesson where it fell due.
    expect build(week("handed out: 3")).stdout.lines()[1]
      == "buyers: 10 questions, 4 of 5 reviews, 1 request, 3 lessons kept"
    expect requested("buyers") == ["4 zahlen catch-up 1"]
  })
}
