// Runs the real main on a simulated machine. The tests in commands/ use these helpers too, and each
// file there has one subject.
import server/scenarios { CommandResult, run_command, write_file }
import ./folders { Class }
import ./samples { small_files }

// Runs a test's commands with the small sample in the folder "in".
pub fn with_sample(scene: fn()) { with_folder(small_files(), scene) }

pub fn with_folder(folder: Files, scene: fn()) {
  files = folder.map((each, text) => ("in/{each.file()}", text))
  scenarios.run(
    main,
    autostart: false,
    files: files.map(((name, text)) => (name[..], text.bytes)),
    scene,
  )
}

pub fn with_class(class: Class, scene: fn()) { with_folder(class.files(), scene) }

pub fn printed(text: Str) -> CommandResult { CommandResult { stdout: "{text}\n" } }

pub fn expect_output(class: Class, command: Str, output: Str) {
  with_class(class, () => { expect run_command("{command} in") == printed(output) })
}

test "mistakes are reported, and nothing is printed" with scenarios {
  with_sample(() => {
    expect run_command("calendars in --student Cy")
      == CommandResult { exit_code: 2, stderr: "rotations: there's no student \"Cy\"\n" }
    expect run_command("calendars x")
      == CommandResult { exit_code: 1, stderr: "rotations: \"x\": no such file or folder\n" }
    expect run_command("").exit_code == 2

    write_file("in/earned.csv", "student,specialty,hours\nCy,Medical,8\n")
    expect run_command("calendars in") == CommandResult {
      exit_code: 1,
      stderr: "rotations: earned.csv, line 2: there's no student \"Cy\"\n",
    }
  })
}

test "a misspelled file gets a warning" with scenarios {
  with_sample(() => {
    write_file("in/absence.csv", "")
    expect run_command("calendars in").stderr
      == "rotations: ignoring absence.csv, which isn't one of the input files\n"
  })
}
