// What the tests in this folder and in main.tests share. Each runs the real main on a simulated
// machine, usually as `workbooks course out`.
import csv
import io
import server/scenarios {
  CommandResult, read_file, read_file_bytes, run_command, set_disk_fault, write_file,
}
import /src/course { Files }
import /src/main
import /src/rules
import /src/samples { Sample }

// A course with one word and one sentence.
pub const small = Sample {
  lessons: "lesson: One\nwords: ich\nlesson: Two",
  words: ["ich|I"],
  sentences: ["Ich!|Me!"],
}

pub const revised = Sample { ..small, sentences: ["Ich!|Me!", "Ich?|Me?"] }

pub fn on_machine(scene: fn()) { scenarios.run(main.main, autostart: false, scene) }

pub fn write_files(files: Files, folder: Str = "course") {
  write_file("{folder}/outline.txt", files.outline)
  write_file("{folder}/words.csv", files.words)
  write_file("{folder}/sentences.csv", files.sentences)
}

pub fn write_course(sample: Sample, folder: Str = "course") { write_files(sample.files(), folder) }

pub fn build(sample: Sample) -> CommandResult {
  write_course(sample)
  run_command("course out")
}

// A run for one group needs no more than this.
pub const most_syncs = 32

// The run may finish first, if it needs no more syncs than that.
pub fn run_until_disk_fails(syncs: Int) -> CommandResult {
  set_disk_fault(:error_after(syncs), optional: true)
  run = run_command("course out")
  set_disk_fault(:ok)
  run
}

// Each file's contents, by its name.
pub type Folder = Map<Text, List<u8>>

pub fn output() -> Folder {
  names = io.list_names("out") catch io.Error { reason: :missing, .. } { [] }
  Map.of(names, name => (name, read_file_bytes("out/{name}") else panic("{name} is unreadable")))
}

pub fn saved(name: Str) -> Text { read_file("out/{name}") else panic("{name} wasn't saved") }

// The lesson, the topic, what it's needed for and how many it takes, in each of the group's rows.
pub fn requested(group: Str) -> List<Text> {
  csv.rows(saved("requests.csv"), ',')
    .filter(row => row[0] == group)
    .map(row => "{row[1]} {row[3]} {row[5]} {row[6]}")
}

// The group's first lessons, each as its workbook and its key have it.
pub fn first_lessons(group: Str, count: Int) -> List<(Text, Text)> {
  sheets = rules.lessons_in(saved("{group}-workbook.html"))
  answers = rules.lessons_in(saved("{group}-key.html"))
  List.filled_by(count, at => (sheets[at], answers[at]))
}
