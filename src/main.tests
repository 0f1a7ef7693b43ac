// These tests run the real main on a simulated machine.
import csv
import random
import server/scenarios {
  CommandResult, check_concurrent, read_file, run_command, set_disk_fault, write_file,
}
import ./pages { Pages }
import ./rules
import ./scenes/scene { most_syncs, saved }

// These are saved as on Windows.
const small_outline =
  "\u{feff}title: T\r\ngroups: buyers\r\nlesson: One\r\nwords: ich\r\nlesson: Two\r\n"

const small_words = "\u{feff}word,meaning\r\nich,I\r\n"
const bank_header = "sentence,translation,grammar\r\n"

// The folder `revised` has the same course, with a sentence more.
fn with_course(scene: fn()) {
  scenarios.run(
    main,
    autostart: false,
    files: [
      ("course/outline.txt", small_outline),
      ("course/words.csv", small_words),
      ("course/sentences.csv", bank_header + "Ich!,Me!,\r\n"),
      ("revised/outline.txt", small_outline),
      ("revised/words.csv", small_words),
      ("revised/sentences.csv", bank_header + "Ich!,Me!,\r\nIch?,Me?,\r\n"),
    ],
    scene,
  )
}

fn output() -> List<Text?> {
  [
    read_file("out/buyers-workbook.html"),
    read_file("out/buyers-key.html"),
    read_file("out/requests.csv"),
  ]
}

test "writes a workbook, a key and requests, and drops a request once it's met" with scenarios {
  with_course(() => {
    expect run_command("course out")
      == CommandResult { stdout: "buyers: 2 questions, 1 of 1 review, 1 request\n" }
    [some(book), some(key), some(wanted)] = output() else panic("a file is missing")
    expect book.contains("Me!") and not book.contains("Ich!") and key.contains("Ich!")
    expect wanted.contains("buyers,1,word,ich,I,practice,1")

    expect run_command("revised out")
      == CommandResult { stdout: "buyers: 3 questions, 1 of 1 review, 0 requests\n" }
    expect read_file("out/requests.csv") is some(revised) and revised.lines().size == 1
  })
}

fn saved_books() -> List<Pages> {
  rules.groups.map(group => Pages {
    workbook: saved("{group}-workbook.html"),
    key: saved("{group}-key.html"),
  })
}

fn build_model(model: rules.Model) -> CommandResult {
  files = model.files()
  write_file("course/outline.txt", files.outline)
  write_file("course/words.csv", files.words)
  write_file("course/sentences.csv", files.sentences)
  run = run_command("course out")
  expect run.exit_code == 0
  model.check_warnings(run.stderr.lines())
  run
}

test "each group's saved files keep every rule" (seed: u32) with scenarios {
  set_time_limit(120s)
  model = rules.make_up(seed)
  with_course(() => {
    run = build_model(model)
    books = saved_books()
    _ = model.check(books, saved("requests.csv"))

    // The summary agrees with the files.
    expect run.stdout.lines().size == books.size
    for at, group in rules.groups {
      questions = books[at].key.count("<li lang=").with_noun("question", "questions")
      due = books[at].key.count("<li><bdi>")
      reviews =
        "{due - books[at].key.count("<b>missing</b>")} of {due.with_noun("review", "reviews")}"
      rows = csv.rows(saved("requests.csv"), ',')
      wanted = rows.count(row => row[0] == group).with_noun("request", "requests")
      expect run.stdout.lines()[at] == "{group}: {questions}, {reviews}, {wanted}"
    }
  })
}

test "they keep every rule week after week, as the course changes" (seed: u32) with scenarios {
  set_time_limit(120s)
  with_course(() => {
    var model = rules.make_up(seed), rng = random.new(~seed)
    for _ in 0..4 {
      run = build_model(model)
      built = model.check(saved_books(), saved("requests.csv"))
      summaries = List.filled_by(built.size, at => model.summary(rules.groups[at], built[at]))
      expect run.stdout == summaries.join("\n") + "\n"
      model = model.a_week_later(edit rng, built)
    }
  })
}

test "a mistake in the course exits with 1, and writes nothing" with scenarios {
  with_course(() => {
    write_file("course/outline.txt", small_outline + "title: U")
    expect run_command("course out")
      == CommandResult { exit_code: 1, stderr: "error: outline.txt:6: `title` is given twice\n" }
    expect output() == [none, none, none]
  })
}

test "a course that can't be read exits with 2" with scenarios {
  with_course(() => {
    expect run_command("other out") == CommandResult {
      exit_code: 2,
      stderr: "workbooks: \"other/outline.txt\": no such file or folder\n",
    }
  })
}

test "a failing disk exits with 3, and leaves no file that contradicts another" with scenarios {
  with_course(() => {
    _ = run_command("revised out")
    new_files = output()
    _ = run_command("course out")
    old_files = output()

    set_disk_fault(:error_after(each(0..=most_syncs)), optional: true)
    exit_code = run_command("revised out").exit_code
    set_disk_fault(:ok)
    left = output()
    expect exit_code == 3 or (exit_code == 0 and left == new_files)
    edition = if left[0] == new_files[0] { new_files } else { old_files }
    for at, file in left { expect file is none or file == edition[at] }
  })
}

fn both_groups_output() -> List<Text?> {
  output() + [read_file("out/cooks-workbook.html"), read_file("out/cooks-key.html")]
}

test "a kill or a power cut leaves no file that contradicts another" with scenarios {
  set_time_limit(120s)
  with_course(() => {
    for folder in ["course", "revised"] {
      write_file("{folder}/outline.txt", small_outline.replace("buyers", "buyers, cooks"))
    }

    _ = run_command("revised out")
    new_files = both_groups_output()
    _ = run_command("course out")
    old_files = both_groups_output()

    exit_code = simulate(() => run_command("revised out").exit_code)
    left = both_groups_output()
    if exit_code == 0 { expect left == new_files }

    // A key goes with its workbook, and the requests go with all the files.
    for (book, key) in [(0, 1), (3, 4)] {
      expect left[book] == new_files[book] or left[book] == old_files[book]
      edition = if left[book] == new_files[book] { new_files } else { old_files }
      expect left[key] is none or left[key] == edition[key]
    }

    expect left[2] is none or left == new_files or left == old_files

    expect run_command("revised out").exit_code == 0 and both_groups_output() == new_files
  })
}

test "two runs at once act as if one ran after the other" with scenarios {
  with_course(() => check_concurrent("course out", "revised out"))
}
