// What a run saves, removes and leaves alone in its folder.
import server/scenarios { CommandResult, read_file, read_file_bytes, run_command, write_file }
import ../main { with_tool }
import ./cases { SceneFile }
import ./runs { outcome_of, report_of }

test "a folder that can't be written is a failure, with no report" with scenarios {
  scene = SceneFile(each("small", "still"))
  with_tool(() => {
    write_file("out", "a file is in the way")
    outcome = outcome_of(scene)
    expect outcome.exit_code == 1 and outcome.stdout == ""
    expect outcome.stderr.starts_with("poollight: the output is incomplete: ")
  })
}

test "a day saves its maps, and a run without one removes them" with scenarios {
  with_tool(() => {
    _ = report_of(SceneFile("polar_night"))
    drawn = read_file("out/hours.svg") else panic("there are maps")
    expect drawn.contains(">Nothing is sunlit in the chosen hours of 2027-12-21</text>")
    expect drawn.contains(">shelf, top</text>") and drawn.count("<image") == 1
    _ = report_of(SceneFile("polar_night").without("day"))
    expect read_file("out/hours.svg") is none
  })
}

test "a shorter loop removes the views of a longer one, and nothing else" with scenarios {
  with_tool(() => {
    _ = report_of(SceneFile("small").set("loop.frames", "4"))
    others = ["notes.txt", "view-9.ppm", "view-best.ppm", "view-004.png", "view-20270107.ppm"]
    for name in others { write_file("out/{name}", "mine") }
    for frame in 0..2 {
      write_file("out/view-000{frame}.ppm", "from a loop of over a thousand frames")
    }

    _ = report_of(SceneFile("small"))
    expect read_file_bytes("out/view-002.ppm") is not none
    expect read_file_bytes("out/view-003.ppm") is none
    expect read_file_bytes("out/view-0001.ppm") is none
    for name in others { expect read_file("out/{name}") == "mine" }
  })
}

test "a picture that the designer kept under a number of his own isn't removed" with scenarios {
  with_tool(() => {
    _ = report_of(SceneFile("small"))
    kept = ["view-100.ppm", "view-2027.ppm", "view-270107.ppm"]
    for name in kept { write_file("out/{name}", "mine") }

    _ = report_of(SceneFile("small"))
    for name in kept { expect read_file("out/{name}") == "mine" }
  })
}

type Few = Int where 0 <= it <= 9
type Digits = Int where 3 <= it <= 6

test "a run removes what's left of an earlier loop, and no file that's apart from it" (
  earlier: Few,
  digits: Digits,
  others: [(Few, Digits); 3],
) with scenarios {
  left = List.filled_by(earlier, frame => "out/view-{frame.zero_pad(digits)}.ppm")
  own = List.filled_by(3, frame => "out/view-00{frame}.ppm")
  kept = others.map(((gap, width)) => "out/view-{(max(earlier, 3) + 1 + gap).zero_pad(width)}.ppm")
  with_tool(() => {
    for name in left + kept { write_file(name, "old") }

    _ = report_of(SceneFile("small").set("grain", "0.5"))
    for name in own {
      expect read_file_bytes(name) is some(saved) and saved.starts_with("P6")
    }

    for name in left { expect (read_file_bytes(name) is not none) == own.has(name) }
    for name in kept { expect read_file(name) == "old" }
  })
}

test "a scene that the strip would replace is refused, and is left as it was" with scenarios {
  source = SceneFile("small").json()
  with_tool(() => {
    write_file("out/strip.svg", source)
    outcome = run_command("out/strip.svg out")
    expect read_file("out/strip.svg") == source
    expect outcome == CommandResult {
      exit_code: 2,
      stderr: "poollight: \"out/strip.svg\" is the scene, and this run would replace or remove it. Try another folder.\n",
    }
  })
}

test "a scene that's named hours.svg is refused and kept, with or without a day" with scenarios {
  night = SceneFile("polar_night")
  source = each(night.json(), night.without("day").json())
  with_tool(() => {
    write_file("out/hours.svg", source)
    outcome = run_command("out/hours.svg out")
    expect outcome.exit_code == 2 and outcome.stderr.contains(`"out/hours.svg" is the scene`)
    expect read_file("out/hours.svg") == source and read_file("out/loop.svg") is none
  })
}

test "wherever in the folder a scene is, it's kept, and it's refused just if another file would be lost"
    with scenarios {
  name = each(
    "loop.svg",
    "strip.svg",
    "hours.svg",
    "view-000.ppm",
    "view-002.ppm",
    "view-003.ppm",
    "view-004.ppm",
    "view-005.ppm",
    "view-0000.ppm",
    "view-000000.ppm",
    "view-0001.ppm",
    "pool.json",
  )
  (spelling, folder) = each(("out", "out"), ("./out", "/here/out/"), ("out/../out", "out/."))
  source = SceneFile("small").set("grain", "0.5").json()
  with_tool(() => {
    for place in ["trial", "out"] {
      write_file("{place}/view-003.ppm", "from a longer loop")
      write_file("{place}/{name}", source)
    }

    expect run_command("out/{name} trial").exit_code == 0
    would_be_lost = read_file_bytes("trial/{name}") != source.bytes
    outcome = run_command("{spelling}/{name} {folder}")
    expect read_file("out/{name}") == source
    expect outcome.exit_code == if would_be_lost { 2 } else { 0 }
    expect outcome.stderr.contains(name) == would_be_lost
    expect (read_file_bytes("out/view-001.ppm") is none) == would_be_lost
  })
}
