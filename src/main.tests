// These tests run the real main on a simulated machine.
import server/scenarios { CommandResult, run_command, write_file }

const small_scene: Str = embed "../test/small.json"

fn with_tool(steps: fn()) {
  scenarios.run(main, autostart: false, files: [("pool.json", small_scene)], steps)
}

test "a scene that can't be used is refused with the reason" with scenarios {
  with_tool(() => {
    expect run_command("pool.json").exit_code == 0
    expect run_command("none.json") == CommandResult {
      exit_code: 2,
      stderr: "poollight: \"none.json\": no such file or folder\n",
    }

    write_file("night.json", small_scene.replace(`"elevation": 50`, `"elevation": -10`))
    expect run_command("night.json") == CommandResult {
      exit_code: 2,
      stderr: "poollight: \"sun.elevation\": must be 0.1 to 90 degrees above the horizon\n",
    }

    write_file("narrow.json", small_scene.replace(`"width": 1`, `"width": 0.9`))
    expect run_command("narrow.json")
      == CommandResult { exit_code: 2, stderr: "poollight: \"step\" reaches outside the basin\n" }
  })
}
