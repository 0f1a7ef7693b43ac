// Who can read the files that a run replaces, and what happens if one of them is a link.
import file_details
import io
import system
import server/scenarios { read_file, read_file_bytes, run_command, write_file }
import /src/samples { Sample }
import ./scene { build, most_syncs, on_machine, revised, run_until_disk_fails, small, write_course }

// The course is revised after the build, so that the next run changes every file.
fn after_first_build(scene: fn()) {
  on_machine(() => {
    expect build(small).exit_code == 0
    write_course(revised)
    scene()
  })
}

fn mode_of(name: Str) -> Int {
  (file_details.metadata("out/{name}", follow: false) else panic("{name} isn't there")).mode
}

fn hand_out(count: Int) {
  write_course(Sample { ..revised, settings: "handed out: {count}" })
}

test "a rebuild leaves a private key and record private" with scenarios {
  after_first_build(() => {
    for name in ["buyers-key.html", "buyers-lessons.dat"] {
      file_details.chmod("out/{name}", 0o600)
    }

    hand_out(each(0, 1))
    expect run_command("course out").exit_code == 0
    expect (mode_of("buyers-key.html"), mode_of("buyers-lessons.dat")) == (0o600, 0o600)
  })
}

table Saved | file: Str              | marker: Str {
  workbook  | "buyers-workbook.html" | "Workbook for"
  key       | "buyers-key.html"      | "Key for"
  record    | "buyers-lessons.dat"   | "Ich!"
  requests  | "requests.csv"         | "sentences needed"
}

// The modes are in the order of `Saved.all`. They're synced, or a power cut could undo them.
fn set_modes(modes: [Int]) {
  for at, kind in Saved.all {
    file_details.chmod("out/{kind.file}", modes[at])
    io.sync("out/{kind.file}")
  }
}

// Whatever a file in the folder is called, its contents show which of the four it stands for.
fn expect_none_more_open_than(modes: [Int]) {
  for name in io.list_names("out") {
    contents = io.read("out/{name}")
    at = Saved.all.find_where(kind => contents.contains(kind.marker)) else continue
    expect (name, mode_of(name) & ~modes[at]) == (name, 0)
  }
}

fn expect_rebuild_leaves(modes: [Int]) {
  expect run_command("course out").exit_code == 0
  expect io.list_names("out") == Saved.all.map(kind => copy kind.file).sorted()
  expect Saved.all.map(kind => mode_of(kind.file)) == modes
}

// A workbook that its owner can't write is refused, so only the others may be read-only.
test "each file that's replaced keeps its mode" (drawn: (u8, u8, u8, u8)) with scenarios {
  set_time_limit(120s)
  modes = [drawn.0 | 0o200, drawn.1, drawn.2, drawn.3].map(bits => 0o400 | Int(bits))
  after_first_build(() => {
    set_modes(modes)
    for count in [0, 1] {
      hand_out(count)
      expect_rebuild_leaves(modes)
    }
  })
}

// No two are the same, and none has all the rights of a new file.
const private_modes: List<Int> = [0o640, 0o600, 0o604, 0o620]

test "a kill or a power cut opens no file to more people, then or in the next run" with scenarios {
  set_time_limit(120s)
  after_first_build(() => {
    set_modes(private_modes)
    hand_out(each(0, 1))
    _ = simulate(() => run_command("course out").exit_code)
    expect_none_more_open_than(private_modes)
    expect_rebuild_leaves(private_modes)
  })
}

test "two runs in a row on a failing disk open no file to more people" with scenarios {
  set_time_limit(120s)
  after_first_build(() => {
    set_modes(private_modes)
    syncs = each(0..=most_syncs)
    for count in each([0, 0], [0, 1], [1, 0]) {
      hand_out(count)
      expect run_until_disk_fails(syncs).exit_code == 0 or syncs < most_syncs
      expect_none_more_open_than(private_modes)
    }

    expect_rebuild_leaves(private_modes)
  })
}

test "a record that's made private after a run was cut short stays private" with scenarios {
  set_time_limit(120s)
  after_first_build(() => {
    _ = run_until_disk_fails(each(0..=most_syncs))
    file_details.chmod("out/buyers-lessons.dat", 0o600)
    expect_rebuild_leaves([0o644, 0o644, 0o600, 0o644])
  })
}

// Links

fn replace_with_link(name: Str, target: Path) {
  io.remove("out/{name}")
  file_details.make_symlink(target, "out/{name}")
}

// A file that's replaced gets another inode.
fn listing() -> List<(Text, Int?)> {
  io.list_names("out")
    .map(name => (name, file_details.metadata("out/{name}", follow: false)?.inode))
}

test "a workbook, key or record that's a link is refused, and nothing changes" with scenarios {
  after_first_build(() => {
    name = "buyers-{each("workbook.html", "key.html", "lessons.dat", "lessons.new")}"
    write_file("out/real", read_file_bytes("out/{name}") else [])
    (count, target) = each((0, "real"), (1, "real"), (0, "missing"), (0, "../course/words.csv"))
    replace_with_link(name, system.any_path(target))
    hand_out(count)

    before = listing()
    run = run_command("course out")
    expect run.exit_code == 3
    expect run.stderr.ends_with("the output is incomplete: \"out/{name}\": access is denied\n")
    expect listing() == before
  })
}

test "requests that are a link are replaced by a file that nobody else can read" with scenarios {
  after_first_build(() => {
    replace_with_link("requests.csv", "../course/words.csv")
    expect_rebuild_leaves([0o644, 0o644, 0o644, 0o600])
    expect read_file("course/words.csv") == revised.files().words
  })
}
