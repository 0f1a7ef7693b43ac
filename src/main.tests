// These tests run the real main on a simulated machine.
import csv
import file_details
import io
import random
import server/scenarios {
  CommandResult, check_concurrent, read_file, read_file_bytes, remove_file, run_command,
  set_disk_fault, write_file,
}
import ./pages { Pages, edition }
import ./rules
import ./scenes/scene { saved }

// These are saved as on Windows.
const small_outline =
  "\u{feff}title: T\r\ngroups: buyers\r\nlesson: One\r\nwords: ich\r\nlesson: Two\r\n"

const small_words = "\u{feff}word,meaning\r\nich,I\r\n"
const bank_header = "sentence,translation,grammar\r\n"

// The folder `revised` has the same course, with a sentence more.
fn with_course(scene: fn()) {
  scenarios.run(
    main,
    autostart: false,
    files: [
      ("course/outline.txt", small_outline),
      ("course/words.csv", small_words),
      ("course/sentences.csv", bank_header + "Ich!,Me!,\r\n"),
      ("revised/outline.txt", small_outline),
      ("revised/words.csv", small_words),
      ("revised/sentences.csv", bank_header + "Ich!,Me!,\r\nIch?,Me?,\r\n"),
    ],
    scene,
  )
}

fn output() -> List<Text?> {
  [
    read_file("out/buyers-workbook.html"),
    read_file("out/buyers-key.html"),
    read_file("out/requests.csv"),
  ]
}

test "writes a workbook, a key and requests, and drops a request once it's met" with scenarios {
  with_course(() => {
    expect run_command("course out")
      == CommandResult { stdout: "buyers: 2 questions, 1 of 1 review, 1 request\n" }
    [some(book), some(key), some(wanted)] = output() else panic("a file is missing")
    expect book.contains("Me!") and not book.contains("Ich!") and key.contains("Ich!")
    expect wanted.contains("buyers,1,word,ich,I,practice,1")

    expect run_command("revised out")
      == CommandResult { stdout: "buyers: 3 questions, 1 of 1 review, 0 requests\n" }
    expect read_file("out/requests.csv") is some(revised) and revised.lines().size == 1
  })
}

fn saved_books() -> List<Pages> {
  rules.groups.map(group => Pages {
    workbook: saved("{group}-workbook.html"),
    key: saved("{group}-key.html"),
  })
}

fn build_model(model: rules.Model) -> CommandResult {
  files = model.files()
  write_file("course/outline.txt", files.outline)
  write_file("course/words.csv", files.words)
  write_file("course/sentences.csv", files.sentences)
  run = run_command("course out")
  expect run.exit_code == 0
  model.check_warnings(run.stderr.lines())
  run
}

test "each group's saved files keep every rule" (seed: u32) with scenarios {
  set_time_limit(120s)
  model = rules.make_up(seed)
  with_course(() => {
    run = build_model(model)
    books = saved_books()
    _ = model.check(books, saved("requests.csv"))

    // The summary agrees with the files.
    expect run.stdout.lines().size == books.size
    for at, group in rules.groups {
      questions = books[at].key.count("<li lang=").with_noun("question", "questions")
      due = books[at].key.count("<li><bdi>")
      reviews =
        "{due - books[at].key.count("<b>missing</b>")} of {due.with_noun("review", "reviews")}"
      rows = csv.rows(saved("requests.csv"), ',')
      wanted = rows.count(row => row[0] == group).with_noun("request", "requests")
      expect run.stdout.lines()[at] == "{group}: {questions}, {reviews}, {wanted}"
    }
  })
}

test "they keep every rule week after week, as the course changes" (seed: u32) with scenarios {
  set_time_limit(120s)
  with_course(() => {
    var model = rules.make_up(seed), rng = random.new(~seed)
    for _ in 0..4 {
      run = build_model(model)
      built = model.check(saved_books(), saved("requests.csv"))
      summaries = List.filled_by(built.size, at => model.summary(rules.groups[at], built[at]))
      expect run.stdout == summaries.join("\n") + "\n"
      model = model.a_week_later(edit rng, built)
    }
  })
}

test "a mistake in the course exits with 1, and writes nothing" with scenarios {
  with_course(() => {
    write_file("course/outline.txt", small_outline + "title: U")
    expect run_command("course out")
      == CommandResult { exit_code: 1, stderr: "error: outline.txt:6: `title` is given twice\n" }
    expect output() == [none, none, none]
  })
}

test "a course that can't be read exits with 2" with scenarios {
  with_course(() => {
    expect run_command("other out") == CommandResult {
      exit_code: 2,
      stderr: "workbooks: \"other/outline.txt\": no such file or folder\n",
    }
  })
}

// A run for one group needs no more than this.
const most_syncs = 32

test "a failing disk exits with 3, and leaves no file that contradicts another" with scenarios {
  with_course(() => {
    _ = run_command("revised out")
    new_files = output()
    _ = run_command("course out")
    old_files = output()

    set_disk_fault(:error_after(each(0..=most_syncs)), optional: true)
    exit_code = run_command("revised out").exit_code
    set_disk_fault(:ok)
    left = output()
    expect exit_code == 3 or (exit_code == 0 and left == new_files)
    edition = if left[0] == new_files[0] { new_files } else { old_files }
    for at, file in left { expect file is none or file == edition[at] }
  })
}

fn both_groups_output() -> List<Text?> {
  output() + [read_file("out/cooks-workbook.html"), read_file("out/cooks-key.html")]
}

test "a kill or a power cut leaves no file that contradicts another" with scenarios {
  set_time_limit(120s)
  with_course(() => {
    for folder in ["course", "revised"] {
      write_file("{folder}/outline.txt", small_outline.replace("buyers", "buyers, cooks"))
    }

    _ = run_command("revised out")
    new_files = both_groups_output()
    _ = run_command("course out")
    old_files = both_groups_output()

    exit_code = simulate(() => run_command("revised out").exit_code)
    left = both_groups_output()
    if exit_code == 0 { expect left == new_files }

    // A key goes with its workbook, and the requests go with all the files.
    for (book, key) in [(0, 1), (3, 4)] {
      expect left[book] == new_files[book] or left[book] == old_files[book]
      edition = if left[book] == new_files[book] { new_files } else { old_files }
      expect left[key] is none or left[key] == edition[key]
    }

    expect left[2] is none or left == new_files or left == old_files

    expect run_command("revised out").exit_code == 0 and both_groups_output() == new_files
  })
}

test "two runs at once act as if one ran after the other" with scenarios {
  with_course(() => check_concurrent("course out", "revised out"))
}

fn mode_of(name: Str) -> Int {
  (file_details.metadata("out/{name}", follow: false) else panic("{name} isn't there")).mode
}

fn hand_out(count: Int) {
  write_file("revised/outline.txt", "{small_outline}handed out: {count}")
}

test "a rebuild leaves a private key and record private" with scenarios {
  with_course(() => {
    _ = run_command("course out")
    for name in ["buyers-key.html", "buyers-lessons.dat"] {
      file_details.chmod("out/{name}", 0o600)
    }

    hand_out(each(0, 1))
    expect run_command("revised out").exit_code == 0
    expect (mode_of("buyers-key.html"), mode_of("buyers-lessons.dat")) == (0o600, 0o600)
  })
}

table Saved | file: Str              | marker: Str {
  workbook  | "buyers-workbook.html" | "Workbook for"
  key       | "buyers-key.html"      | "Key for"
  record    | "buyers-lessons.dat"   | "Ich!"
  requests  | "requests.csv"         | "sentences needed"
}

// The modes are in the order of `Saved.all`. They're synced, or a power cut could undo them.
fn set_modes(modes: [Int]) {
  for at, kind in Saved.all {
    file_details.chmod("out/{kind.file}", modes[at])
    io.sync("out/{kind.file}")
  }
}

// Whatever a file in the folder is called, its contents show which of the four it stands for.
fn expect_none_more_open_than(modes: [Int]) {
  for name in io.list_names("out") {
    contents = io.read("out/{name}")
    at = Saved.all.find_where(kind => contents.contains(kind.marker)) else continue
    expect (name, mode_of(name) & ~modes[at]) == (name, 0)
  }
}

fn expect_rebuild_leaves(modes: [Int]) {
  expect run_command("revised out").exit_code == 0
  expect io.list_names("out") == Saved.all.map(kind => copy kind.file).sorted()
  expect Saved.all.map(kind => mode_of(kind.file)) == modes
}

// A workbook that its owner can't write is refused, so only the others may be read-only.
test "each file that's replaced keeps its mode" (drawn: (u8, u8, u8, u8)) with scenarios {
  set_time_limit(120s)
  modes = [drawn.0 | 0o200, drawn.1, drawn.2, drawn.3].map(bits => 0o400 | Int(bits))
  with_course(() => {
    _ = run_command("course out")
    set_modes(modes)
    for count in [0, 1] {
      hand_out(count)
      expect_rebuild_leaves(modes)
    }
  })
}

// No two are the same, and none has all the rights of a new file.
const private_modes: List<Int> = [0o640, 0o600, 0o604, 0o620]

test "a kill or a power cut opens no file to more people, then or in the next run" with scenarios {
  set_time_limit(120s)
  with_course(() => {
    _ = run_command("course out")
    set_modes(private_modes)
    hand_out(each(0, 1))
    _ = simulate(() => run_command("revised out").exit_code)
    expect_none_more_open_than(private_modes)
    expect_rebuild_leaves(private_modes)
  })
}

// Returns whether the run got to its end before the disk failed.
fn run_until_disk_fails(syncs: Int) -> Bool {
  set_disk_fault(:error_after(syncs), optional: true)
  exit_code = run_command("revised out").exit_code
  set_disk_fault(:ok)
  exit_code == 0
}

test "nor does a failing disk, in two runs in a row" with scenarios {
  set_time_limit(120s)
  with_course(() => {
    _ = run_command("course out")
    set_modes(private_modes)
    syncs = each(0..=most_syncs)
    for count in each([0, 0], [0, 1], [1, 0]) {
      hand_out(count)
      expect run_until_disk_fails(syncs) or syncs < most_syncs
      expect_none_more_open_than(private_modes)
    }

    expect_rebuild_leaves(private_modes)
  })
}

test "a record that's made private after a run was cut short stays private" with scenarios {
  set_time_limit(120s)
  with_course(() => {
    _ = run_command("course out")
    _ = run_until_disk_fails(each(0..=most_syncs))
    file_details.chmod("out/buyers-lessons.dat", 0o600)
    expect_rebuild_leaves([0o644, 0o644, 0o600, 0o644])
  })
}

fn replace_with_link(name: Str, target: Path) {
  io.remove("out/{name}")
  file_details.make_symlink(target, "out/{name}")
}

// A file that's replaced gets another inode.
fn listing() -> List<(Text, Int?)> {
  io.list_names("out")
    .map(name => (name, file_details.metadata("out/{name}", follow: false)?.inode))
}

test "a workbook, key or record that's a link is refused, and nothing changes" with scenarios {
  with_course(() => {
    _ = run_command("course out")
    name = "buyers-{each("workbook.html", "key.html", "lessons.dat", "lessons.new")}"
    write_file("out/real", read_file_bytes("out/{name}") else [])
    (count, target) = each((0, "real"), (1, "real"), (0, "missing"), (0, "../course/words.csv"))
    replace_with_link(name, system.any_path(target))
    hand_out(count)

    before = listing()
    run = run_command("revised out")
    expect run.exit_code == 3
    expect run.stderr.ends_with("the output is incomplete: \"out/{name}\": access is denied\n")
    expect listing() == before
  })
}

test "requests that are a link are replaced by a file that nobody else can read" with scenarios {
  with_course(() => {
    _ = run_command("course out")
    replace_with_link("requests.csv", "../course/words.csv")
    expect_rebuild_leaves([0o644, 0o644, 0o644, 0o600])
    expect read_file("course/words.csv") == small_words
  })
}
