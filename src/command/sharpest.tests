// The contrasts in the report, and the depth that it names.
import server/scenarios { read_file }
import ../main { with_tool }
import ../tables { number }
import ./cases { SceneFile }
import ./runs { expect_whole_report, report_of }

test "the depth that's named has the highest contrast in the report" with scenarios {
  with_tool(() => {
    printed = report_of(SceneFile("small"))
    readings = tables.rows(printed, "Contrast in")
    expect readings.size == 12
    best = readings.max_by(row => number(row[1])) else panic("there are readings")
    expect printed.ends_with("\nSharpest at {best[0]}, where the contrast is {best[1]}.\n")
    expect readings.filter(row => row.has("sharpest")) == [best]
    drawn = read_file("out/strip.svg") else panic("there's a strip")
    expect drawn.contains("Sharpest at {best[0]}")
  })
}

test "the verdict says so if the water is still, or the focus is below the floor" with scenarios {
  (height, ending) = each(
    ("0", "No depth is sharpest: the gauge found no contrast at any of them.\n"),
    ("0.002", "That's the floor, so the light may come to a focus deeper still.\n"),
  )
  with_tool(() => {
    expect report_of(SceneFile("small").set("ripples.0.height", height)).ends_with(ending)
  })
}

test "a gauge that sees nothing doesn't call rippled light even" with scenarios {
  one_cell = SceneFile("small").set("gauge.patch", "0.05")
  with_tool(() => {
    printed = report_of(one_cell)
    expect printed.ends_with("No depth is sharpest: the gauge found no contrast at any of them.\n")
  })
}

test "with no patch, ripples that beat are gauged over the whole plan" with scenarios {
  with_tool(() => expect_whole_report("whole_plan"))
}

test "a ripple and its echo have a sharpest depth, though every sixth frame is flat"
    with scenarios {
  with_tool(() => expect_whole_report("echo"))
}

test "a ripple and a weaker echo are sharpest above the floor" with scenarios {
  with_tool(() => expect_whole_report("weaker_echo"))
}

test "where steps cover the floor, the deepest water counts as the floor" with scenarios {
  with_tool(() => expect_whole_report("terraced"))
}

test "where steps cover the floor, a day and the strip end at the deepest water too"
    with scenarios {
  summer = SceneFile("shallow_day")
  scene = SceneFile("terraced").set("site", summer.get("site")).set("day", summer.get("day"))
  with_tool(() => {
    printed = report_of(scene)
    expect tables.rows(printed, "Contrast over the day").map(row => row[0])
      == ["1.00 m", "2.00 m", "2.40 m"]
    expect printed.count("harpest at 2.40 m") == printed.count("That's the floor") == 2
    drawn = read_file("out/strip.svg") else panic("there's a strip")
    expect drawn.count("<image") == 3 and drawn.contains(">2.40 m<")
  })
}

test "a ledge that rests on a step counts as the floor, among steps that overlap" with scenarios {
  with_tool(() => expect_whole_report("resting_ledge"))
}
