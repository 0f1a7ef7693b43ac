// Runs that meet a failing disk, a kill, a power cut or another run.
import server/scenarios { check_concurrent, run_command, set_disk_fault }
import /src/pages { edition }
import /src/rules
import ./kept_lessons { after_first_week, coming, first_week, full_bank, week, written_since }
import ./scene { build, first_lessons, saved, write_course }

// With lessons to keep

fn both_first_lessons() -> List<(Text, Text)> {
  first_lessons("engineers", 1) + first_lessons("buyers", 1)
}

// Checks what a run left, which had the first lesson to keep and may not have finished. Then hands
// out the whole workbook that's there, and checks that another course doesn't change it.
fn expect_nothing_lost(kept: [(Text, Text)]) {
  expect both_first_lessons() == kept
  books = ["engineers", "buyers"].map(group => (group, saved("{group}-workbook.html")))
  for (group, book) in books {
    key = saved("{group}-key.html")
    expect rules.lessons_in(key).size == 1 and not key.contains("edition")
      or edition(key) == edition(book)
  }

  expect build(week("handed out: 4", coming)).exit_code == 0
  expect both_first_lessons() == kept
  for (group, book) in books {
    expect saved("{group}-workbook.html") == book
    expect edition(saved("{group}-key.html")) == edition(book)
  }
}

test "a kill or a power cut changes no lesson that has been handed out" with scenarios {
  set_time_limit(120s)
  after_first_week(() => {
    kept = both_first_lessons()
    write_course(week("handed out: 1", first_week + written_since))
    _ = simulate(() => run_command("course out").exit_code)
    expect_nothing_lost(kept)
  })
}

test "two runs in a row on a failing disk change no lesson that has been handed out"
    with scenarios {
  set_time_limit(120s)
  after_first_week(() => {
    kept = both_first_lessons()

    // The first stops anywhere in the engineers' files, and the second before their workbook.
    for (bank, syncs) in [(first_week + written_since, each(0..26)), (full_bank, each(0..16))] {
      write_course(week("handed out: 1", bank))
      set_disk_fault(:error_after(syncs))
      expect run_command("course out").exit_code == 3
      set_disk_fault(:ok)
    }

    expect_nothing_lost(kept)
  })
}

test "a run that keeps lessons and one that replaces them act one after the other" with scenarios {
  set_time_limit(120s)
  after_first_week(() => {
    write_course(week("handed out: 2"))
    write_course(week("", first_week + written_since), folder: "revised")
    check_concurrent("course out", "revised out")
  })
}
