// Runs that meet a failing disk, a kill, a power cut or another run.
import server/scenarios { check_concurrent, run_command, set_disk_fault }
import /src/pages { edition }
import /src/rules
import /src/samples { Sample }
import ./kept_lessons { after_first_week, coming, first_week, full_bank, week, written_since }
import ./scene {
  Folder, build, first_lessons, most_syncs, on_machine, output, revised, run_until_disk_fails,
  saved, small, write_course,
}

// With nothing handed out

// Builds both courses, and returns their files. The folder is left with the old course's, and the
// next run is of the new one.
fn old_and_new_files(old_course: Sample, new_course: Sample) -> (Folder, Folder) {
  _ = build(new_course)
  new_files = output()
  _ = build(old_course)
  write_course(new_course)
  (output(), new_files)
}

test "a failing disk exits with 3, and leaves no file that contradicts another" with scenarios {
  on_machine(() => {
    (old_files, new_files) = old_and_new_files(small, revised)
    exit_code = run_until_disk_fails(each(0..=most_syncs)).exit_code
    left = output()
    expect exit_code == 3 or (exit_code == 0 and left == new_files)

    workbook = "buyers-workbook.html"
    same_run = if left.get(workbook) == new_files[workbook] { new_files } else { old_files }
    for name in [workbook, "buyers-key.html", "requests.csv"] {
      expect not left.has(name) or left[name] == same_run[name]
    }
  })
}

test "a kill or a power cut leaves no file that contradicts another" with scenarios {
  set_time_limit(120s)
  on_machine(() => {
    groups = "buyers, cooks"
    (old_files, new_files) =
      old_and_new_files(Sample { ..small, groups }, Sample { ..revised, groups })
    exit_code = simulate(() => run_command("course out").exit_code)
    left = output()
    if exit_code == 0 { expect left == new_files }

    for group in ["buyers", "cooks"] {
      (workbook, key) = ("{group}-workbook.html", "{group}-key.html")
      same_run = if left.get(workbook) == new_files[workbook] { new_files } else { old_files }
      expect left.get(workbook) == same_run[workbook]
      expect not left.has(key) or left[key] == same_run[key]
    }

    // The requests go with all the files.
    expect not left.has("requests.csv") or has_all(left, new_files) or has_all(left, old_files)

    expect run_command("course out").exit_code == 0 and output() == new_files
  })
}

fn has_all(folder: Folder, files: Folder) -> Bool {
  files.all((name, contents) => folder.get(name) == contents)
}

test "two runs at once act as if one ran after the other" with scenarios {
  on_machine(() => {
    write_course(small)
    write_course(revised, folder: "revised")
    check_concurrent("course out", "revised out")
  })
}

// With lessons to keep

fn both_first_lessons() -> List<(Text, Text)> {
  first_lessons("engineers", 1) + first_lessons("buyers", 1)
}

// Checks what a run left, which had the first lesson to keep and may not have finished. Then hands
// out the whole workbook that's there, and checks that another course doesn't change it.
fn expect_nothing_lost(kept: [(Text, Text)]) {
  expect both_first_lessons() == kept
  books = ["engineers", "buyers"].map(group => (group, saved("{group}-workbook.html")))
  for (group, book) in books {
    key = saved("{group}-key.html")
    expect rules.lessons_in(key).size == 1 and not key.contains("edition")
      or edition(key) == edition(book)
  }

  expect build(week("handed out: 4", coming)).exit_code == 0
  expect both_first_lessons() == kept
  for (group, book) in books {
    expect saved("{group}-workbook.html") == book
    expect edition(saved("{group}-key.html")) == edition(book)
  }
}

test "a kill or a power cut changes no lesson that has been handed out" with scenarios {
  set_time_limit(120s)
  after_first_week(() => {
    kept = both_first_lessons()
    write_course(week("handed out: 1", first_week + written_since))
    _ = simulate(() => run_command("course out").exit_code)
    expect_nothing_lost(kept)
  })
}

test "two runs in a row on a failing disk change no lesson that has been handed out"
    with scenarios {
  set_time_limit(120s)
  after_first_week(() => {
    kept = both_first_lessons()

    // The first stops anywhere in the engineers' files, and the second before their workbook.
    for (bank, syncs) in [(first_week + written_since, each(0..26)), (full_bank, each(0..16))] {
      write_course(week("handed out: 1", bank))
      set_disk_fault(:error_after(syncs))
      expect run_command("course out").exit_code == 3
      set_disk_fault(:ok)
    }

    expect_nothing_lost(kept)
  })
}

test "a run that keeps lessons and one that replaces them act one after the other" with scenarios {
  set_time_limit(120s)
  after_first_week(() => {
    write_course(week("handed out: 2"))
    write_course(week("", first_week + written_since), folder: "revised")
    check_concurrent("course out", "revised out")
  })
}
