// The report of a day.
import server/scenarios
import ../main { with_tool }
import ../tables { number }
import ./cases { SceneFile, nice }
import ./runs { expect_same_files, expect_whole_report, report_of }

test "a day's slots, hours and contrasts come before the usual report" with scenarios {
  with_tool(() => expect_whole_report("summer_day"))
}

test "each slot has the sharpest depth of a one-frame run with its printed sun, and counts once"
    with scenarios {
  width = each("0", "0.9")
  usual = SceneFile("small").set("grain", "0.2").set("sun.width", width)
  day = `{"from": "02:45", "to": "13:00", "every": 131}`
  with_tool(() => {
    printed = report_of(usual.set("site", nice).set("day", day))
    expect printed.ends_with("\n\n" + report_of(usual, "usual"))
    expect_same_files("usual", ["view-002.ppm", "loop.svg", "strip.svg"])

    rows = tables.rows(printed, "The sun on 2027-06-21")
    expect rows.map(row => row[0]) == ["04:56-07:07", "07:07-09:18", "09:18-11:29", "11:29-13:00"]
    expect rows.map(row => row.has("rough")) == [true, false, false, false]
    var sums = List.filled(12, 0.0), weights = 0.0
    for at, row in rows {
      alone = report_of(
        usual
          .set("sun.elevation", "{number(row[1])}")
          .set("sun.azimuth", "{number(row[2])}")
          .set("loop.frames", "1")
      )
      expect alone.contains("Sharpest at {row[3]}, where the contrast is {row[4]}.")
      expect alone.contains("the crests' shadows") == row.has("rough")
      weight = [131.0, 131.0, 131.0, 91.0][at] * number(row[1]).to_radians().sin()
      for depth, reading in tables.rows(alone, "Contrast in") {
        sums[depth] += weight * number(reading[1])
      }

      weights += weight
    }

    // Both sides were rounded for print.
    averages = tables.rows(printed, "Contrast over the day")
    expect averages.size == 12
    for depth, row in averages {
      expect (number(row[1]) - sums[depth] / weights).abs() <= 0.001
    }

    [best] = averages.filter(row => row.has("sharpest")) else panic("one depth is marked")
    expect averages.all(row => number(row[1]) <= number(best[1]))
    expect printed.contains(
      "Over the day, sharpest at {best[0]}, where the contrast is {best[1]}.\n"
    )
  })
}

test "the day's line says so if its sharpest depth is the floor" with scenarios {
  with_tool(() => expect_whole_report("shallow_day"))
}

test "a southern winter's day on still water has hours, but no sharpest depth" with scenarios {
  with_tool(() => expect_whole_report("southern_winter"))
}

test "a polar night has no slots, no hours and no depths" with scenarios {
  with_tool(() => expect_whole_report("polar_night"))
}
