// Ripples that have periods of their own.
import server/scenarios { read_file_bytes }
import ../main { with_tool }
import ./cases { SceneFile }
import ./runs { expect_same_files, expect_whole_report, report_of }

test "a ripple keeps a period that's far from nature's, with no note" with scenarios {
  with_tool(() => expect_whole_report("slow_period"))
}

test "ripples with and without a period can be mixed" with scenarios {
  with_tool(() => expect_whole_report("mixed_periods"))
}

test "periods that go evenly into the loop as they're written are kept" with scenarios {
  with_tool(() => expect_whole_report("even_periods"))
}

test "periods that don't go evenly into the loop give way to it, with a note if that's far"
    with scenarios {
  with_tool(() => expect_whole_report("retimed_periods"))
}

test "a day is followed through ripples that have periods" with scenarios {
  with_tool(() => expect_whole_report("day_with_periods"))
}

test "a period changes the later views, but not the first, nor a day's tables and maps"
    with scenarios {
  (first, second) = each(("4", "2"), ("1.5", "0.37"), ("0.001", "86400"))
  paced = SceneFile("day_with_periods")
    .set("loop.frames", "3")
    .set("ripples.0.period", first)
    .set("ripples.1.period", second)
  untimed = paced.without("ripples.0.period").without("ripples.1.period")
  with_tool(() => {
    (natural, timed) = (report_of(untimed, "natural"), report_of(paced))
    expect timed.cut_text("Ripples, in").0 == natural.cut_text("Ripples, in").0
    expect_same_files("natural", ["view-000.ppm", "hours.svg"])
    expect read_file_bytes("out/view-001.ppm") != read_file_bytes("natural/view-001.ppm")
  })
}
