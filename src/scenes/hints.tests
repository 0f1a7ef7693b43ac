// The hints beside gaps, as the workbook shows them.
import server/scenarios { CommandResult }
import /src/samples { Sample, teaching }
import ./scene { build, first_lessons, on_machine, saved }

const going = Sample {
  names: "Anna, Paul, Rhein",
  per_new_topic: 1,
  lessons: teaching(["gehen", ""]),
  words: ["gehen|to go", "gestern|yesterday", "zu|to", "der|the", "willkommen|welcome"],
  sentences: ["Anna [ging=gehen].|Anna left.", "Paul [geht=gehen].|Paul is leaving."],
}

// The buyers' sentences with gaps, lesson after lesson.
fn gaps() -> List<Text> {
  saved("buyers-workbook.html")
    .replace("<span class='gap'></span>", "____")
    .split('>')
    .map(text => copy text.cut('<').0)
    .filter(text => text.contains("____"))
}

test "gap hints only show in the lessons that aren't kept" with scenarios {
  on_machine(() => {
    summary = "buyers: 2 questions, 1 of 1 review, 0 requests"
    expect build(going) == CommandResult { stdout: "{summary}\n" }
    expect gaps() == ["Anna ____.", "Paul ____."]

    plain = first_lessons("buyers", 1)
    expect build(Sample { ..going, settings: "gap hints: yes\nhanded out: 1" })
      == CommandResult { stdout: "{summary}, 1 lesson kept\n" }
    expect gaps() == ["Anna ____.", "Paul ____ (gehen)."] and first_lessons("buyers", 1) == plain

    expect build(Sample { ..going, settings: "gap hints: yes" })
      == CommandResult { stdout: "{summary}\n" }
    expect gaps() == ["Anna ____ (gehen).", "Paul ____ (gehen)."]

    expect build(Sample { ..going, settings: "gap hints: no\nhanded out: 1" }).exit_code == 0
    expect gaps() == ["Anna ____ (gehen).", "Paul ____."]
  })
}

// Builds one lesson from one sentence, and returns its gap if it has one.
fn gaps_from(settings: Str, taught: Str, sentence: Str) -> List<Text> {
  expect build(Sample { ..going, settings, lessons: teaching([taught]), sentences: [sentence] })
    == CommandResult { stdout: "buyers: 1 question, 0 of 0 reviews, 0 requests\n" }
  gaps()
}

test "a contraction's hint has its words, and a word with no `=` has no hint" with scenarios {
  on_machine(() => {
    expect gaps_from("gap hints: yes", "zu, der", "[Zum=zu+der] Rhein!|To the Rhine!")
      == ["____ (zu + der) Rhein!"]
    expect gaps_from("gap hints: yes", "willkommen", "Willkommen, Anna!|Welcome, Anna!")
      == ["____, Anna!"]
  })
}

test "only with hints is a tagged word preferred for the gap" with scenarios {
  on_machine(() => {
    sentence = "Anna [ging=gehen] gestern.|Anna left yesterday."
    expect gaps_from("gap hints: no", "gehen, gestern", sentence) == ["Anna ging ____."]
    expect gaps_from("Gap hints: Yes", "gehen, gestern", sentence) == ["Anna ____ (gehen) gestern."]
  })
}

test "a word that its hint would give away is no gap, and its sentence is still asked"
    with scenarios {
  on_machine(() => {
    sentence = "[Geh=gehen] Anna!|Go Anna!"
    expect gaps_from("gap hints: no", "gehen", sentence) == ["____ Anna!"]
    expect gaps_from("gap hints: yes", "gehen", sentence) == []
  })
}

test "gap hints that are neither yes nor no exit with 1" with scenarios {
  on_machine(() => {
    expect build(Sample { ..going, settings: "gap hints: sometimes" })
      == CommandResult { exit_code: 1, stderr: "error: outline.txt:4: expected yes or no\n" }
  })
}
