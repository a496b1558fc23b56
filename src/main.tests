// These tests run the real main on a simulated machine.
import server/scenarios { CommandResult, read_file, read_file_bytes, run_command, write_file }
import ./cases { SceneFile }
import ./exposure { Exposure }
import ./optics { Color }
import ./scene { Frames }
import ./tables { bundles, labeled, number }

fn with_tool(steps: fn()) { scenarios.run(main, autostart: false, steps) }

fn outcome_of(scene: SceneFile, folder: Str = "out") -> CommandResult {
  write_file("pool.json", scene.json())
  run_command("pool.json {folder}")
}

// Runs a scene that has to be accepted, and returns the report.
fn report_of(scene: SceneFile, folder: Str = "out") -> Text {
  outcome = outcome_of(scene, folder)
  expect outcome.exit_code == 0 and outcome.stderr == ""
  outcome.stdout
}

// Runs a scene that has to be refused, and returns the reason.
fn refusal(scene: SceneFile) -> Text {
  outcome = outcome_of(scene)
  expect outcome.exit_code == 2 and outcome.stdout == ""
  expect read_file("out/loop.svg") is none
  outcome.stderr
}

// Runs a scene in test/scenes/, and expects just the report of that name in test/reports/.
fn expect_whole_report(name: Str) { expect report_of(SceneFile(name)) == cases.report(name) }

// Expects each of these files to be in out/, and to be the same in another folder.
fn expect_same_files(folder: Str, names: [Str]) {
  for name in names {
    expect read_file_bytes("out/{name}") is some(saved)
      and read_file_bytes("{folder}/{name}") == saved
  }
}

test "a scene that can't be used is refused with the reason" with scenarios {
  small = SceneFile("small")
  with_tool(() => {
    expect run_command("none.json out") == CommandResult {
      exit_code: 2,
      stderr: "poollight: \"none.json\": no such file or folder\n",
    }

    expect refusal(small.set("sun.elevation", "-10"))
      == "poollight: \"sun.elevation\": must be 0.1 to 90 degrees above the horizon\n"
    expect refusal(small.set("basin.width", "0.9"))
      == "poollight: \"step\" reaches outside the basin\n"
    _ = report_of(small)
  })
}

test "the report accounts for every bundle of every frame" with scenarios {
  frames = each(1, 4, 5)
  small = SceneFile("small")
  with_tool(() => {
    printed = report_of(small.set("loop.frames", "{frames}"))
    sent = Study.of(Scene.read(small.json())).sunlight.spots.size * 3 * frames
    (fates, surfaces) = (tables.rows(printed, "Bundles"), tables.rows(printed, "Where"))
    [reflected, absorbed, landed, all] = ["reflected", "absorbed", "landed", "all"].map(
      fate => bundles(labeled(fates, fate))
    ) else panic("there are four")
    expect reflected + absorbed + landed == all == sent
    expect reflected < absorbed < landed
    expect bundles(labeled(surfaces, "shelf, top")) > 0
    expect labeled(surfaces, "shelf, underside")[1..] == ["0", "0.00 m²", "0.0×"]
    expect labeled(tables.rows(printed, "Ripples"), "0.7 m")[1..] == ["1", "0.700 s", "0.669 s"]
  })
}

test "under still water, a shelf at the surface has the deck's light on all of its top"
    with scenarios {
  scene = SceneFile("small")
    .set("ripples.0.height", "0")
    .set("sun.elevation", "90")
    .set("ledges.0.depth", "0")
  with_tool(() => {
    surfaces = tables.rows(report_of(scene), "Where")
    expect labeled(surfaces, "shelf, top")[2..] == ["0.25 m²", "1.0×"]
  })
}

test "the depth that's named has the highest contrast in the report" with scenarios {
  with_tool(() => {
    printed = report_of(SceneFile("small"))
    readings = tables.rows(printed, "Contrast in")
    expect readings.size == 12
    best = readings.max_by(row => number(row[1])) else panic("there are readings")
    expect printed.ends_with("\nSharpest at {best[0]}, where the contrast is {best[1]}.\n")
    expect readings.filter(row => row.has("sharpest")) == [best]
    drawn = read_file("out/strip.svg") else panic("there's a strip")
    expect drawn.contains("Sharpest at {best[0]}")
  })
}

test "the verdict says so if the water is still, or the focus is below the floor" with scenarios {
  (height, ending) = each(
    ("0", "No depth is sharpest: the gauge found no contrast at any of them.\n"),
    ("0.002", "That's the floor, so the light may come to a focus deeper still.\n"),
  )
  with_tool(() => {
    expect report_of(SceneFile("small").set("ripples.0.height", height)).ends_with(ending)
  })
}

test "there's a view for each frame, and the light moves between them" with scenarios {
  with_tool(() => {
    _ = report_of(SceneFile("small"))
    views = [0, 1, 2].map(frame => read_file_bytes("out/view-00{frame}.ppm") else panic("no view"))
    header = "P6\n16 10\n255\n"
    for saved in views {
      expect saved.starts_with(header) and saved.size == header.size + 480
    }

    expect Set.of(views).size == 3
    expect read_file_bytes("out/view-003.ppm") is none
  })
}

test "view N shows the light and the surface of frame N, in its own file and in the loop"
    with scenarios {
  // Frames are traced four at a time, so this has two whole batches and part of another.
  scene = SceneFile("small")
    .set("loop.frames", "9")
    .set("view.from", "[0.7, 0.2, 0.8]")
    .set("view.toward", "[1.5, 0.9, 0.5]")
    .set("view.angle", "130")
  study = Study.of(Scene.read(scene.json()))
  camera = Camera.of(study)
  exposures = List.filled_by(9, frame => {
    Exposure.of(study.pool, study.sunlight, study.water.surface(frame))
  })

  with_tool(() => {
    printed = report_of(scene)
    var played = flipbook.opening(16, 10)
    for frame, exposure in exposures {
      picture = view.draw(study, camera, frame, exposure)
      expect read_file_bytes("out/view-00{frame}.ppm") == picture.ppm()
      played += flipbook.page(picture, frame, study.scene.timing)
    }

    expect read_file("out/loop.svg") == played + flipbook.closing
    (fates, surfaces) = (tables.rows(printed, "Bundles"), tables.rows(printed, "Where"))
    expect bundles(labeled(fates, "reflected")) == exposures.sum(exposure => exposure.reflected)
    expect bundles(labeled(fates, "absorbed")) == exposures.sum(exposure => exposure.absorbed)
    expect bundles(labeled(surfaces, "shelf, top")) == exposures.sum(exposure => {
      Color.all.sum(color => exposure.sheet(2, color, :up).bundles)
    })
  })
}

// Returns the red in each pixel of each saved view. One ripple travels east, an eighth of a meter
// in each of eight frames. In the first, its crests are 3/16 of a meter past each whole meter.
fn marching_views(from: Str, toward: Str, angle: Str) -> List<List<Int>> {
  scene = SceneFile("marching").set("view.from", from).set("view.toward", toward)
  _ = report_of(scene.set("view.angle", angle))
  List.filled_by(8, frame => {
    saved = read_file_bytes("out/view-00{frame}.ppm") else panic("no view")
    saved.last_items(8 * 3).chunks(3).map(pixel => Int(pixel[0]))
  })
}

test "in each saved view, the floor is brightest below where a crest has got to" with scenarios {
  with_tool(() => {
    // This takes in the floor from 1 to 2 m east, so each pixel is an eighth of a meter.
    views = marching_views("[1.5, 0.3, 1.5]", "[1.5, 0.3, 2.5]", "53.13")
    brightest = views.map(reds => reds.find_max_by(red => red) else panic("there are pixels"))
    expect brightest == [1, 2, 3, 4, 5, 6, 7, 0]
  })
}

test "in each saved view, the surface overhead tilts as it does in that frame" with scenarios {
  with_tool(() => {
    // This looks east and up at the angle where level water turns from a window to a mirror. So
    // it sees the sky only while a crest is coming toward the place, which is 1.5 m east.
    views = marching_views("[0.5, 0.5, 0.852]", "[1.5, 0.5, -0.03]", "1")
    expect views.map(reds => reds[4] > 150) == [true, true, true, false, false, false, false, true]
  })
}

test "a folder that can't be written is a failure, with no report" with scenarios {
  with_tool(() => {
    write_file("out", "a file is in the way")
    outcome = outcome_of(SceneFile("small"))
    expect outcome.exit_code == 1 and outcome.stdout == ""
    expect outcome.stderr.starts_with("poollight: the output is incomplete: ")
  })
}

test "a shorter loop removes the views of a longer one, and nothing else" with scenarios {
  with_tool(() => {
    _ = report_of(SceneFile("small").set("loop.frames", "4"))
    others = ["notes.txt", "view-9.ppm", "view-best.ppm", "view-004.png", "view-20270107.ppm"]
    for name in others { write_file("out/{name}", "mine") }
    for frame in 0..2 {
      write_file("out/view-000{frame}.ppm", "from a loop of over a thousand frames")
    }

    _ = report_of(SceneFile("small"))
    expect read_file_bytes("out/view-002.ppm") is not none
    expect read_file_bytes("out/view-003.ppm") is none
    expect read_file_bytes("out/view-0001.ppm") is none
    for name in others { expect read_file("out/{name}") == "mine" }
  })
}

test "the report notes a setting that doesn't suit a ripple" with scenarios {
  small = SceneFile("small")
  with_tool(() => {
    expect not report_of(small).contains("Note:")
    expect report_of(small.set("loop.frames", "2"))
      .contains("Note: the 0.7 m ripple has under three")
  })
}

test "the views of any loop sort in order, and a later run knows them" (frames: Frames, pick: u32) {
  frame = each(0, Int(pick) % frames, frames - 1)
  first: List<Text> = [view_name(0, frames)]
  expect stale_views(first, if frames <= 1000 { 1001 } else { 1 }) == first
  if frame > 0 {
    expect view_name(frame - 1, frames) < view_name(frame, frames)
  }
}

test "a picture that the designer kept under a number of his own isn't removed" with scenarios {
  with_tool(() => {
    _ = report_of(SceneFile("small"))
    kept = ["view-100.ppm", "view-2027.ppm", "view-270107.ppm"]
    for name in kept { write_file("out/{name}", "mine") }

    _ = report_of(SceneFile("small"))
    for name in kept { expect read_file("out/{name}") == "mine" }
  })
}

type Few = Int where 0 <= it <= 9
type Digits = Int where 3 <= it <= 6

test "a run removes what's left of an earlier loop, and no file that's apart from it" (
  earlier: Few,
  digits: Digits,
  others: [(Few, Digits); 3],
) with scenarios {
  left = List.filled_by(earlier, frame => "out/view-{frame.zero_pad(digits)}.ppm")
  own = List.filled_by(3, frame => "out/view-00{frame}.ppm")
  kept = others.map(((gap, width)) => "out/view-{(max(earlier, 3) + 1 + gap).zero_pad(width)}.ppm")
  with_tool(() => {
    for name in left + kept { write_file(name, "old") }

    _ = report_of(SceneFile("small").set("grain", "0.5"))
    for name in own {
      expect read_file_bytes(name) is some(saved) and saved.starts_with("P6")
    }

    for name in left { expect (read_file_bytes(name) is not none) == own.has(name) }
    for name in kept { expect read_file(name) == "old" }
  })
}

test "if the removal of old views is cut short, the next run finishes it" {
  names = List.filled_by(6, frame => view_name(frame, 6))
  stale = stale_views(names, 2)
  done = each(0..=4)
  expect stale_views(names.filter(name => not stale[..done].has(name)), 2) == stale[done..]
}

test "a gauge that sees nothing doesn't call rippled light even" with scenarios {
  one_cell = SceneFile("small").set("gauge.patch", "0.05")
  with_tool(() => {
    printed = report_of(one_cell)
    expect printed.ends_with("No depth is sharpest: the gauge found no contrast at any of them.\n")
  })
}

test "the report notes a part that's too thin for the grain" with scenarios {
  (field, limit, past, note) = each(
    ("ledges.0.thickness", "0.2", "0.199", `"shelf" is under four cells`),
    ("ledges.0.x", "[1.8, 2]", "[1.801, 2]", `"shelf" is under four cells`),
    ("steps.0.y", "[0, 0.2]", "[0, 0.199]", `"step" is under four cells`),
    ("line.thickness", "0.025", "0.024", `"guide line" is under half`),
  )
  with_tool(() => {
    expect not report_of(SceneFile("small").set(field, limit)).contains(note)
    expect report_of(SceneFile("small").set(field, past)).contains("Note: {note}")
  })
}

test "a sun whose lower edge is too low is refused" with scenarios {
  with_tool(() => {
    expect refusal(SceneFile("shaft").set("sun", `{"elevation": 0.36, "azimuth": 90}`))
      == "poollight: \"sun\": must have its lower edge 0.1 degrees or more above the horizon\n"
  })
}

test "a sun of no width gives exactly the report of a point" with scenarios {
  with_tool(() => expect_whole_report("point_sun"))
}

test "a scene that the strip would replace is refused, and is left as it was" with scenarios {
  source = SceneFile("small").json()
  with_tool(() => {
    write_file("out/strip.svg", source)
    outcome = run_command("out/strip.svg out")
    expect read_file("out/strip.svg") == source
    expect outcome == CommandResult {
      exit_code: 2,
      stderr: "poollight: \"out/strip.svg\" is the scene, and this run would replace or remove it. Try another folder.\n",
    }
  })
}

test "wherever in the folder a scene is, it's kept, and it's refused just if another file would be lost"
    with scenarios {
  name = each(
    "loop.svg",
    "strip.svg",
    "hours.svg",
    "view-000.ppm",
    "view-002.ppm",
    "view-003.ppm",
    "view-004.ppm",
    "view-005.ppm",
    "view-0000.ppm",
    "view-000000.ppm",
    "view-0001.ppm",
    "pool.json",
  )
  (spelling, folder) = each(("out", "out"), ("./out", "/here/out/"), ("out/../out", "out/."))
  source = SceneFile("small").set("grain", "0.5").json()
  with_tool(() => {
    for place in ["trial", "out"] {
      write_file("{place}/view-003.ppm", "from a longer loop")
      write_file("{place}/{name}", source)
    }

    expect run_command("out/{name} trial").exit_code == 0
    would_be_lost = read_file_bytes("trial/{name}") != source.bytes
    outcome = run_command("{spelling}/{name} {folder}")
    expect read_file("out/{name}") == source
    expect outcome.exit_code == if would_be_lost { 2 } else { 0 }
    expect outcome.stderr.contains(name) == would_be_lost
    expect (read_file_bytes("out/view-001.ppm") is none) == would_be_lost
  })
}

test "a misspelled field is named, at any level of the scene" with scenarios {
  (right, wrong, named) = each(
    ("grain", "gian", "gian"),
    ("basin", "basn", "basn"),
    ("sun.elevation", "sun.elevaton", "sun.elevaton"),
    ("loop.frames", "loop.frame count", "loop.frame count"),
    ("ledges.0.thickness", "ledges.0.épaisseur", "ledges[0].épaisseur"),
    ("ripples.0.heading", "ripples.0.headng", "ripples[0].headng"),
  )
  small = SceneFile("small")
  with_tool(() => {
    reason = refusal(small.without(right).set(wrong, small.get(right)))
    expect reason.starts_with("poollight: \"{named}\": line ")
    expect reason.contains(" isn't allowed here")
  })
}

const nice: Str = `{"latitude": 43.7, "longitude": 7.3, "utc_offset": 2, "date": "2027-06-21"}`

test "a sun that's given by its time is as if its angles were typed, with one more line"
    with scenarios {
  with_tool(() => {
    expect_whole_report("timed_sun")
    typed = SceneFile("timed_sun").set("sun", `{"elevation": 40.3, "azimuth": 340.1}`)
    expect report_of(typed, "typed") == cases.report("timed_sun").cut_text("\n\n").1
    expect_same_files("typed", ["view-000.ppm", "loop.svg", "strip.svg"])
  })
}

test "a site or a time that can't be used is refused, and its field is named" with scenarios {
  timed = SceneFile("shaft").set("site", nice).set("sun", `{"time": "12:00"}`)
  (field, wrong, start) = each(
    ("site", "null", `"sun.time" needs a "site"`),
    ("sun.elevation", "60", `"sun.time" can't be given together`),
    ("sun.azimuth", "60", `"sun.time" can't be given together`),
    ("sun", `{"azimuth": 60}`, `"sun.elevation": is needed`),
    ("sun", `{"elevation": 60}`, `"sun.azimuth": is needed`),
    ("sun.time", `"23:00"`, `"sun.time" is when the sun's lower edge is under 0.1 degrees`),
    ("sun.time", `"12:60"`, `"sun.time": must be a time from 00:00 to 24:00`),
    ("site.date", `"2027-02-29"`, `"site.date": `),
    ("site.date", `"2027-06-21T12:00"`, `"site.date": `),
  )
  with_tool(() => {
    expect refusal(timed.set(field, wrong)).starts_with("poollight: {start}")
  })
}

test "a day without a site is refused" with scenarios {
  with_tool(() => {
    expect refusal(SceneFile("shaft").set("day", `{}`)) == "poollight: \"day\" needs a \"site\"\n"
  })
}

test "each slot has the sharpest depth of a one-frame run with its printed sun, and counts once"
    with scenarios {
  width = each("0", "0.9")
  usual = SceneFile("small").set("grain", "0.2").set("sun.width", width)
  day = `{"from": "02:45", "to": "13:00", "every": 131}`
  with_tool(() => {
    printed = report_of(usual.set("site", nice).set("day", day))
    expect printed.ends_with("\n\n" + report_of(usual, "usual"))
    expect_same_files("usual", ["view-002.ppm", "loop.svg", "strip.svg"])

    rows = tables.rows(printed, "The sun on 2027-06-21")
    expect rows.map(row => row[0]) == ["04:56-07:07", "07:07-09:18", "09:18-11:29", "11:29-13:00"]
    expect rows.map(row => row.has("rough")) == [true, false, false, false]
    var sums = List.filled(12, 0.0), weights = 0.0
    for at, row in rows {
      alone = report_of(
        usual
          .set("sun.elevation", "{number(row[1])}")
          .set("sun.azimuth", "{number(row[2])}")
          .set("loop.frames", "1")
      )
      expect alone.contains("Sharpest at {row[3]}, where the contrast is {row[4]}.")
      expect alone.contains("the crests' shadows") == row.has("rough")
      weight = [131.0, 131.0, 131.0, 91.0][at] * number(row[1]).to_radians().sin()
      for depth, reading in tables.rows(alone, "Contrast in") {
        sums[depth] += weight * number(reading[1])
      }

      weights += weight
    }

    // Both sides were rounded for print.
    averages = tables.rows(printed, "Contrast over the day")
    expect averages.size == 12
    for depth, row in averages {
      expect (number(row[1]) - sums[depth] / weights).abs() <= 0.001
    }

    [best] = averages.filter(row => row.has("sharpest")) else panic("one depth is marked")
    expect averages.all(row => number(row[1]) <= number(best[1]))
    expect printed.contains(
      "Over the day, sharpest at {best[0]}, where the contrast is {best[1]}.\n"
    )
  })
}

test "a day's slots, hours and contrasts come before the usual report" with scenarios {
  with_tool(() => expect_whole_report("summer_day"))
}

test "a southern winter's day on still water has hours, but no sharpest depth" with scenarios {
  with_tool(() => expect_whole_report("southern_winter"))
}

test "a polar night has no slots, no hours and no depths" with scenarios {
  with_tool(() => expect_whole_report("polar_night"))
}

test "a day saves its maps, and a run without one removes them" with scenarios {
  with_tool(() => {
    _ = report_of(SceneFile("polar_night"))
    drawn = read_file("out/hours.svg") else panic("there are maps")
    expect drawn.contains(">Nothing is sunlit in the chosen hours of 2027-12-21</text>")
    expect drawn.contains(">shelf, top</text>") and drawn.count("<image") == 1
    _ = report_of(SceneFile("polar_night").without("day"))
    expect read_file("out/hours.svg") is none
  })
}

test "a scene that's named hours.svg is refused and kept, with or without a day" with scenarios {
  night = SceneFile("polar_night")
  source = each(night.json(), night.without("day").json())
  with_tool(() => {
    write_file("out/hours.svg", source)
    outcome = run_command("out/hours.svg out")
    expect outcome.exit_code == 2 and outcome.stderr.contains(`"out/hours.svg" is the scene`)
    expect read_file("out/hours.svg") == source and read_file("out/loop.svg") is none
  })
}

test "a period that's out of range, or isn't a number, is refused by name" with scenarios {
  period = each("0", "-2", "0.0009", "86400.1", "1e999", `"slow"`, `"2"`, `"NaN"`, "true", "null")
  with_tool(() => {
    reason = refusal(SceneFile("mixed_periods").set("ripples.1.period", period))
    expect reason.starts_with(`poollight: "ripples[1].period": `)
  })
}

test "a ripple keeps a period that's far from nature's, with no note" with scenarios {
  with_tool(() => expect_whole_report("slow_period"))
}

test "ripples with and without a period can be mixed" with scenarios {
  with_tool(() => expect_whole_report("mixed_periods"))
}

test "periods that go evenly into the loop as they're written are kept" with scenarios {
  with_tool(() => expect_whole_report("even_periods"))
}

test "a day is followed through ripples that have periods" with scenarios {
  with_tool(() => expect_whole_report("day_with_periods"))
}

test "a period changes the later views, but not the first, nor a day's tables and maps"
    with scenarios {
  (first, second) = each(("4", "2"), ("1.5", "0.37"), ("0.001", "86400"))
  paced = SceneFile("day_with_periods")
    .set("loop.frames", "3")
    .set("ripples.0.period", first)
    .set("ripples.1.period", second)
  untimed = paced.without("ripples.0.period").without("ripples.1.period")
  with_tool(() => {
    (natural, timed) = (report_of(untimed, "natural"), report_of(paced))
    expect timed.cut_text("Ripples, in").0 == natural.cut_text("Ripples, in").0
    expect_same_files("natural", ["view-000.ppm", "hours.svg"])
    expect read_file_bytes("out/view-001.ppm") != read_file_bytes("natural/view-001.ppm")
  })
}

test "the day's line says so if its sharpest depth is the floor" with scenarios {
  with_tool(() => expect_whole_report("shallow_day"))
}

test "a ripple and its echo have a sharpest depth, though every sixth frame is flat"
    with scenarios {
  with_tool(() => expect_whole_report("echo"))
}

test "a ripple and a weaker echo are sharpest above the floor" with scenarios {
  with_tool(() => expect_whole_report("weaker_echo"))
}

test "a day warns that it can't see the net of two ripples that meet head on" with scenarios {
  with_tool(() => expect_whole_report("head_on_day"))
}

test "the warning comes once, under the day's line, however many pairs meet" with scenarios {
  day = SceneFile("day_with_periods").set("loop.frames", "1")
  ripples = [0, 90, 180, 270].map(heading => {
    "\{\"wavelength\": 1, \"height\": 0.01, \"heading\": {heading}, \"phase\": 90}"
  })

  with_tool(() => {
    printed = report_of(day.set("ripples", "[{ripples.join(", ")}]"))
    expect printed.count("head on") == 1
    expect printed.contains("a focus deeper still.\nNote: two ripples meet head on")
  })
}

test "where steps cover the floor, the deepest water counts as the floor" with scenarios {
  with_tool(() => expect_whole_report("terraced"))
}

test "where steps cover the floor, a day and the strip end at the deepest water too"
    with scenarios {
  summer = SceneFile("shallow_day")
  scene = SceneFile("terraced").set("site", summer.get("site")).set("day", summer.get("day"))
  with_tool(() => {
    printed = report_of(scene)
    expect tables.rows(printed, "Contrast over the day").map(row => row[0])
      == ["1.00 m", "2.00 m", "2.40 m"]
    expect printed.count("harpest at 2.40 m") == printed.count("That's the floor") == 2
    drawn = read_file("out/strip.svg") else panic("there's a strip")
    expect drawn.count("<image") == 3 and drawn.contains(">2.40 m<")
  })
}

test "a view from the middle of the basin is accepted" with scenarios {
  with_tool(() => {
    expect refusal(SceneFile("view_from_middle").set("view.toward", "[5, 5, 5.5]"))
      == "poollight: \"view.toward\" must differ from the place that the view is seen from\n"
    expect_whole_report("view_from_middle")
  })
}

test "a wall that the sun barely grazes has no sunlit area, no hours and no map" with scenarios {
  set_time_limit(120s)
  with_tool(() => {
    expect_whole_report("grazed_wall")
    drawn = read_file("out/hours.svg") else panic("there are maps")

    // There are three maps, and their key.
    expect drawn.count("<image") == 4 and not drawn.contains("south wall")
  })
}
