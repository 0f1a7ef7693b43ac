// These tests run the real main on a simulated machine.
import server/scenarios { CommandResult, run_command, write_file }

const small_outline = "\u{feff}title: T\r\ngroups: buyers\r\nlesson: One\r\nwords: ich\r\n"

fn with_course(scene: fn()) {
  scenarios.run(
    main,
    autostart: false,
    files: [
      ("course/outline.txt", small_outline),
      ("course/words.csv", "\u{feff}word,meaning\r\nich,I\r\n"),
      ("course/sentences.csv", "sentence,translation,grammar\r\nIch!,Me!,\r\n"),
    ],
    scene,
  )
}

test "accepts a course that was saved on Windows" with scenarios {
  with_course(() => { expect run_command("course") == CommandResult {} })
}

test "a sentence that's left out is only a warning" with scenarios {
  with_course(() => {
    write_file("course/sentences.csv", "sentence,translation,grammar\nIch!,,\n")
    expect run_command("course")
      == CommandResult { stderr: "warning: sentences.csv:2: left out: it has no translation\n" }
  })
}

test "a mistake in the course exits with 1" with scenarios {
  with_course(() => {
    write_file("course/outline.txt", small_outline + "title: U")
    expect run_command("course")
      == CommandResult { exit_code: 1, stderr: "error: outline.txt:5: `title` is given twice\n" }
  })
}

test "a course that can't be read exits with 2" with scenarios {
  with_course(() => {
    expect run_command("other") == CommandResult {
      exit_code: 2,
      stderr: "workbooks: \"other/outline.txt\": no such file or folder\n",
    }
  })
}
