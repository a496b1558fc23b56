// Scenes that the command refuses, and what it says.
import server/scenarios { CommandResult, run_command }
import ../main { with_tool }
import ./cases { SceneFile, nice }
import ./runs { refusal, report_of }

test "a scene that can't be used is refused with the reason" with scenarios {
  small = SceneFile("small")
  with_tool(() => {
    expect run_command("none.json out") == CommandResult {
      exit_code: 2,
      stderr: "poollight: \"none.json\": no such file or folder\n",
    }

    expect refusal(small.set("sun.elevation", "-10"))
      == "poollight: \"sun.elevation\": must be 0.1 to 90 degrees above the horizon\n"
    expect refusal(small.set("basin.width", "0.9"))
      == "poollight: \"step\" reaches outside the basin\n"
    _ = report_of(small)
  })
}

test "a misspelled field is named, at any level of the scene" with scenarios {
  (right, wrong, named) = each(
    ("grain", "gian", "gian"),
    ("basin", "basn", "basn"),
    ("sun.elevation", "sun.elevaton", "sun.elevaton"),
    ("loop.frames", "loop.frame count", "loop.frame count"),
    ("ledges.0.thickness", "ledges.0.épaisseur", "ledges[0].épaisseur"),
    ("ripples.0.heading", "ripples.0.headng", "ripples[0].headng"),
  )
  small = SceneFile("small")
  with_tool(() => {
    reason = refusal(small.without(right).set(wrong, small.get(right)))
    expect reason.starts_with("poollight: \"{named}\": line ")
    expect reason.contains(" isn't allowed here")
  })
}

test "a step that's a centimeter too wide is refused, and so is a view from inside one"
    with scenarios {
  terrace = `[{"name": "terrace", "x": [0, 1], "y": [0, 2], "depth": 1}]`
  scene = SceneFile("still").set("steps", terrace)
  with_tool(() => {
    expect refusal(scene.set("steps.0.y", "[0, 2.01]"))
      == "poollight: \"terrace\" reaches outside the basin\n"
    expect refusal(scene.set("view.from", "[0.5, 1, 2]"))
      == "poollight: \"view.from\" must be a place in open water, below the ripples\n"
  })
}

test "a sun whose lower edge is too low is refused" with scenarios {
  with_tool(() => {
    expect refusal(SceneFile("shaft").set("sun", `{"elevation": 0.36, "azimuth": 90}`))
      == "poollight: \"sun\": must have its lower edge 0.1 degrees or more above the horizon\n"
  })
}

test "a site or a time that can't be used is refused, and its field is named" with scenarios {
  timed = SceneFile("shaft").set("site", nice).set("sun", `{"time": "12:00"}`)
  (field, wrong, start) = each(
    ("site", "null", `"sun.time" needs a "site"`),
    ("sun.elevation", "60", `"sun.time" can't be given together`),
    ("sun.azimuth", "60", `"sun.time" can't be given together`),
    ("sun", `{"azimuth": 60}`, `"sun.elevation": is needed`),
    ("sun", `{"elevation": 60}`, `"sun.azimuth": is needed`),
    ("sun.time", `"23:00"`, `"sun.time" is when the sun's lower edge is under 0.1 degrees`),
    ("sun.time", `"12:60"`, `"sun.time": must be a time from 00:00 to 24:00`),
    ("site.date", `"2027-02-29"`, `"site.date": `),
    ("site.date", `"2027-06-21T12:00"`, `"site.date": `),
  )
  with_tool(() => {
    expect refusal(timed.set(field, wrong)).starts_with("poollight: {start}")
  })
}

test "a day without a site is refused" with scenarios {
  with_tool(() => {
    expect refusal(SceneFile("shaft").set("day", `{}`)) == "poollight: \"day\" needs a \"site\"\n"
  })
}

test "a period that's out of range, or isn't a number, is refused by name" with scenarios {
  period = each("0", "-2", "0.0009", "86400.1", "1e999", `"slow"`, `"2"`, `"NaN"`, "true", "null")
  with_tool(() => {
    reason = refusal(SceneFile("mixed_periods").set("ripples.1.period", period))
    expect reason.starts_with(`poollight: "ripples[1].period": `)
  })
}
