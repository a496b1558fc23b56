// Runs the command for the other tests in this folder. These are all called inside `with_tool`.
import server/scenarios { CommandResult, read_file, read_file_bytes, run_command, write_file }
import ./cases { SceneFile }

pub fn outcome_of(scene: SceneFile, folder: Str = "out") -> CommandResult {
  write_file("pool.json", scene.json())
  run_command("pool.json {folder}")
}

// Runs a scene that has to be accepted, and returns the report.
pub fn report_of(scene: SceneFile, folder: Str = "out") -> Text {
  outcome = outcome_of(scene, folder)
  expect outcome.exit_code == 0 and outcome.stderr == ""
  outcome.stdout
}

// Runs a scene that has to be refused, and returns the reason.
pub fn refusal(scene: SceneFile) -> Text {
  outcome = outcome_of(scene)
  expect outcome.exit_code == 2 and outcome.stdout == ""
  expect read_file("out/loop.svg") is none
  outcome.stderr
}

// Runs a scene in test/scenes/, and expects just the report of that name in test/reports/.
pub fn expect_whole_report(name: Str) { expect report_of(SceneFile(name)) == cases.report(name) }

// Expects each of these files to be in out/, and to be the same in another folder.
pub fn expect_same_files(folder: Str, names: [Str]) {
  for name in names {
    expect read_file_bytes("out/{name}") is some(saved)
      and read_file_bytes("{folder}/{name}") == saved
  }
}
