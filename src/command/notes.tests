// The report's notes.
import server/scenarios
import ../main { with_tool }
import ./cases { SceneFile }
import ./runs { expect_whole_report, report_of }

test "the report notes a setting that doesn't suit a ripple" with scenarios {
  small = SceneFile("small")
  with_tool(() => {
    expect not report_of(small).contains("Note:")
    expect report_of(small.set("loop.frames", "2"))
      .contains("Note: the 0.7 m ripple has under three")
  })
}

test "the report notes a part that's too thin for the grain" with scenarios {
  (field, limit, past, note) = each(
    ("ledges.0.thickness", "0.2", "0.199", `"shelf" is under four cells`),
    ("ledges.0.x", "[1.8, 2]", "[1.801, 2]", `"shelf" is under four cells`),
    ("steps.0.y", "[0, 0.2]", "[0, 0.199]", `"step" is under four cells`),
    ("line.thickness", "0.025", "0.024", `"guide line" is under half`),
  )
  with_tool(() => {
    expect not report_of(SceneFile("small").set(field, limit)).contains(note)
    expect report_of(SceneFile("small").set(field, past)).contains("Note: {note}")
  })
}

test "the notes on long shadows and on thin parts each follow their own table" with scenarios {
  with_tool(() => expect_whole_report("low_sun"))
}

test "a day warns that it can't see the net of two ripples that meet head on" with scenarios {
  with_tool(() => expect_whole_report("head_on_day"))
}

test "the warning comes once, under the day's line, however many pairs meet" with scenarios {
  day = SceneFile("day_with_periods").set("loop.frames", "1")
  ripples = [0, 90, 180, 270].map(heading => {
    "\{\"wavelength\": 1, \"height\": 0.01, \"heading\": {heading}, \"phase\": 90}"
  })

  with_tool(() => {
    printed = report_of(day.set("ripples", "[{ripples.join(", ")}]"))
    expect printed.count("head on") == 1
    expect printed.contains("a focus deeper still.\nNote: two ripples meet head on")
  })
}
