// These tests run the real main on a simulated machine.
import server/scenarios { CommandResult, read_file, read_file_bytes, run_command, write_file }
import ./exposure { Exposure }
import ./optics { Color }
import ./scene { Frames }

const small_scene: Str = embed "../test/small.json"

fn with_tool(steps: fn()) {
  scenarios.run(main, autostart: false, files: [("pool.json", small_scene)], steps)
}

test "a scene that can't be used is refused with the reason" with scenarios {
  with_tool(() => {
    expect run_command("pool.json out").exit_code == 0
    expect run_command("none.json out") == CommandResult {
      exit_code: 2,
      stderr: "poollight: \"none.json\": no such file or folder\n",
    }

    write_file("night.json", small_scene.replace(`"elevation": 50`, `"elevation": -10`))
    expect run_command("night.json out") == CommandResult {
      exit_code: 2,
      stderr: "poollight: \"sun.elevation\": must be 0.1 to 90 degrees above the horizon\n",
    }

    write_file("narrow.json", small_scene.replace(`"width": 1,`, `"width": 0.9,`))
    expect run_command("narrow.json out")
      == CommandResult { exit_code: 2, stderr: "poollight: \"step\" reaches outside the basin\n" }
  })
}

// Returns the words after `label` in the report's row that begins with it.
fn row_of(printed: Str, label: Str) -> List<Text> {
  lines = printed.lines()
  line = lines.first_where(each => each.starts_with("{label}  ")) else panic("no such row")
  line.trim_prefix(label).words().map(word => word.replace(",", ""))
}

fn count_of(printed: Str, label: Str) -> Int {
  row_of(printed, label)[0].to_int() else panic("not a count")
}

test "the report accounts for every bundle of every frame" with scenarios {
  frames = each(1, 4, 5)
  with_tool(() => {
    write_file("pool.json", small_scene.replace(`"frames": 3`, "\"frames\": {frames}"))
    printed = run_command("pool.json out").stdout
    sent = Study.of(Scene.read(small_scene)).sunlight.spots.size * 3 * frames
    expect count_of(printed, "all") == sent
    expect ["reflected", "absorbed", "landed"].sum(fate => count_of(printed, fate)) == sent
    expect count_of(printed, "reflected")
      < count_of(printed, "absorbed")
      < count_of(printed, "landed")
    expect count_of(printed, "shelf, top") > 0
    expect row_of(printed, "shelf, underside") == ["0", "0.00", "m²", "0.0×"]
    expect row_of(printed, "0.7 m") == ["1", "0.700", "s", "0.669", "s"]
  })
}

test "under still water, a shelf at the surface has the deck's light on all of its top"
    with scenarios {
  with_tool(() => {
    still = small_scene
      .replace(`"height": 0.05`, `"height": 0`)
      .replace(`"elevation": 50`, `"elevation": 90`)
    write_file("pool.json", still.replace(`"depth": 1, "thickness"`, `"depth": 0, "thickness"`))
    expect row_of(run_command("pool.json out").stdout, "shelf, top")[1..] == ["0.25", "m²", "1.0×"]
  })
}

test "the depth that's named has the highest contrast in the report" with scenarios {
  with_tool(() => {
    printed = run_command("pool.json out").stdout
    rows = printed.split_text("\n\n").get(3) else panic("there's a table of contrasts")
    lines = rows.lines()
    readings = lines[2..].map(line => line.words().list())
    expect readings.size == 12
    best = readings.max_by(words => words[2].to_float() else panic("not a number"))
      else panic("there are readings")
    expect printed.ends_with("\nSharpest at {best[0]} m, where the contrast is {best[2]}.\n")
    expect readings.filter(words => words.has("sharpest")) == [best]
    drawn = read_file("out/strip.svg") else panic("there's a strip")
    expect drawn.contains("Sharpest at {best[0]} m")
  })
}

test "the verdict says so if the water is still, or the focus is below the floor" with scenarios {
  (height, ending) = each(
    ("0", "No depth is sharpest: the gauge found no contrast at any of them.\n"),
    ("0.002", "That's the floor, so the light may come to a focus deeper still.\n"),
  )
  with_tool(() => {
    write_file("pool.json", small_scene.replace(`"height": 0.05`, "\"height\": {height}"))
    expect run_command("pool.json out").stdout.ends_with(ending)
  })
}

test "there's a view for each frame, and the light moves between them" with scenarios {
  with_tool(() => {
    expect run_command("pool.json out").exit_code == 0
    views = [0, 1, 2].map(frame => read_file_bytes("out/view-00{frame}.ppm") else panic("no view"))
    header = "P6\n16 10\n255\n"
    for saved in views {
      expect saved.starts_with(header) and saved.size == header.size + 480
    }

    expect Set.of(views).size == 3
    expect read_file_bytes("out/view-003.ppm") is none
  })
}

test "view N shows the light and the surface of frame N, in its own file and in the loop"
    with scenarios {
  // Frames are traced four at a time, so this has two whole batches and part of another.
  source = small_scene
    .replace(`"frames": 3`, `"frames": 9`)
    .replace(
      `"view": {`,
      `"view": { "from": [0.7, 0.2, 0.8], "toward": [1.5, 0.9, 0.5], "angle": 130,`,
    )
  study = Study.of(Scene.read(source))
  camera = Camera.of(study)
  exposures = List.filled_by(9, frame => {
    Exposure.of(study.pool, study.sunlight, study.water.surface(frame))
  })

  with_tool(() => {
    write_file("pool.json", source)
    printed = run_command("pool.json out").stdout
    var played = flipbook.opening(16, 10)
    for frame, exposure in exposures {
      picture = view.draw(study, camera, frame, exposure)
      expect read_file_bytes("out/view-00{frame}.ppm") == picture.ppm()
      played += flipbook.page(picture, frame, study.scene.timing)
    }

    expect read_file("out/loop.svg") == played + flipbook.closing
    expect count_of(printed, "reflected") == exposures.sum(exposure => exposure.reflected)
    expect count_of(printed, "absorbed") == exposures.sum(exposure => exposure.absorbed)
    expect count_of(printed, "shelf, top") == exposures.sum(exposure => {
      Color.all.sum(color => exposure.sheet(2, color, :up).bundles)
    })
  })
}

// One ripple travels east, an eighth of a meter in each of eight frames. In the first, its crests
// are 3/16 of a meter past each whole meter.
const marching_scene: Str = embed "../test/marching.json"

// Returns the red in each pixel of each saved view.
fn marching_views(view_fields: Str) -> List<List<Int>> {
  write_file("pool.json", marching_scene.replace(`"height": 1 `, `"height": 1, ` + view_fields))
  expect run_command("pool.json out").exit_code == 0
  List.filled_by(8, frame => {
    saved = read_file_bytes("out/view-00{frame}.ppm") else panic("no view")
    saved.last_items(8 * 3).chunks(3).map(pixel => Int(pixel[0]))
  })
}

test "in each saved view, the floor is brightest below where a crest has got to" with scenarios {
  with_tool(() => {
    // This takes in the floor from 1 to 2 m east, so each pixel is an eighth of a meter.
    views = marching_views(`"from": [1.5, 0.3, 1.5], "toward": [1.5, 0.3, 2.5], "angle": 53.13`)
    brightest = views.map(reds => reds.find_max_by(red => red) else panic("there are pixels"))
    expect brightest == [1, 2, 3, 4, 5, 6, 7, 0]
  })
}

test "in each saved view, the surface overhead tilts as it does in that frame" with scenarios {
  with_tool(() => {
    // This looks east and up at the angle where level water turns from a window to a mirror. So
    // it sees the sky only while a crest is coming toward the place, which is 1.5 m east.
    views = marching_views(`"from": [0.5, 0.5, 0.852], "toward": [1.5, 0.5, -0.03], "angle": 1`)
    expect views.map(reds => reds[4] > 150) == [true, true, true, false, false, false, false, true]
  })
}

test "a folder that can't be written is a failure, with no report" with scenarios {
  with_tool(() => {
    write_file("out", "a file is in the way")
    outcome = run_command("pool.json out")
    expect outcome.exit_code == 1 and outcome.stdout == ""
    expect outcome.stderr.starts_with("poollight: the output is incomplete: ")
  })
}

test "a shorter loop removes the views of a longer one, and nothing else" with scenarios {
  with_tool(() => {
    write_file("long.json", small_scene.replace(`"frames": 3`, `"frames": 4`))
    expect run_command("long.json out").exit_code == 0
    others = ["notes.txt", "view-9.ppm", "view-best.ppm", "view-004.png", "view-20270107.ppm"]
    for name in others { write_file("out/{name}", "mine") }
    for frame in 0..2 {
      write_file("out/view-000{frame}.ppm", "from a loop of over a thousand frames")
    }

    expect run_command("pool.json out").exit_code == 0
    expect read_file_bytes("out/view-002.ppm") is not none
    expect read_file_bytes("out/view-003.ppm") is none
    expect read_file_bytes("out/view-0001.ppm") is none
    for name in others { expect read_file("out/{name}") == "mine" }
  })
}

test "the report notes a setting that doesn't suit a ripple" with scenarios {
  with_tool(() => {
    expect not run_command("pool.json out").stdout.contains("Note:")
    write_file("pool.json", small_scene.replace(`"frames": 3`, `"frames": 2`))
    expect run_command("pool.json out").stdout.contains("Note: the 0.7 m ripple has under three")
  })
}

test "the views of any loop sort in order, and a later run knows them" (frames: Frames, pick: u32) {
  frame = each(0, Int(pick) % frames, frames - 1)
  first: List<Text> = [view_name(0, frames)]
  expect stale_views(first, if frames <= 1000 { 1001 } else { 1 }) == first
  if frame > 0 {
    expect view_name(frame - 1, frames) < view_name(frame, frames)
  }
}

test "a picture that the designer kept under a number of his own isn't removed" with scenarios {
  with_tool(() => {
    expect run_command("pool.json out").exit_code == 0
    kept = ["view-100.ppm", "view-2027.ppm", "view-270107.ppm"]
    for name in kept { write_file("out/{name}", "mine") }

    expect run_command("pool.json out").exit_code == 0
    for name in kept { expect read_file("out/{name}") == "mine" }
  })
}

type Few = Int where 0 <= it <= 9
type Digits = Int where 3 <= it <= 6

test "a run removes what's left of an earlier loop, and no file that's apart from it" (
  earlier: Few,
  digits: Digits,
  others: [(Few, Digits); 3],
) with scenarios {
  left = List.filled_by(earlier, frame => "out/view-{frame.zero_pad(digits)}.ppm")
  own = List.filled_by(3, frame => "out/view-00{frame}.ppm")
  kept = others.map(((gap, width)) => "out/view-{(max(earlier, 3) + 1 + gap).zero_pad(width)}.ppm")
  with_tool(() => {
    write_file("pool.json", small_scene.replace(`"grain": 0.05`, `"grain": 0.5`))
    for name in left + kept { write_file(name, "old") }

    expect run_command("pool.json out").exit_code == 0
    for name in own {
      expect read_file_bytes(name) is some(saved) and saved.starts_with("P6")
    }

    for name in left { expect (read_file_bytes(name) is not none) == own.has(name) }
    for name in kept { expect read_file(name) == "old" }
  })
}

test "if the removal of old views is cut short, the next run finishes it" {
  names = List.filled_by(6, frame => view_name(frame, 6))
  stale = stale_views(names, 2)
  done = each(0..=4)
  expect stale_views(names.filter(name => not stale[..done].has(name)), 2) == stale[done..]
}

test "a gauge that sees nothing doesn't call rippled light even" with scenarios {
  one_cell = small_scene.replace(`"patch": 1.4`, `"patch": 0.05`)
  with_tool(() => {
    write_file("pool.json", one_cell)
    printed = run_command("pool.json out").stdout
    expect printed.ends_with("No depth is sharpest: the gauge found no contrast at any of them.\n")
  })
}

test "the report notes a part that's too thin for the grain" with scenarios {
  (usual, limit, past, note) = each(
    (`"thickness": 0.2`, `"thickness": 0.2`, `"thickness": 0.199`, `"shelf" is under four cells`),
    ("[1.5, 2]", "[1.8, 2]", "[1.801, 2]", `"shelf" is under four cells`),
    ("[0, 1]", "[0, 0.2]", "[0, 0.199]", `"step" is under four cells`),
    ("0.03", "0.025", "0.024", `"guide line" is under half`),
  )
  with_tool(() => {
    write_file("pool.json", small_scene.replace(usual, limit))
    expect not run_command("pool.json out").stdout.contains(note)
    write_file("pool.json", small_scene.replace(usual, past))
    expect run_command("pool.json out").stdout.contains("Note: {note}")
  })
}

// Returns a scene with these fields, and one tiny view.
fn snapshot(fields: [Str]) -> Text {
  `{"loop": {"frames": 1}, "view": {"width": 8, "height": 8}, ` + fields.join(", ") + `}`
}

const shaft: Str = `"basin": {"length": 1, "width": 1, "depth": 40}`
const no_ripples: Str = `"ripples": []`

// Runs a scene that has to be refused, and returns the reason.
fn refusal(source: Str) -> Text {
  write_file("pool.json", source)
  outcome = run_command("pool.json out")
  expect outcome.exit_code == 2 and outcome.stdout == ""
  expect read_file("out/loop.svg") is none
  outcome.stderr
}

test "a sun whose lower edge is too low is refused" with scenarios {
  with_tool(() => {
    expect refusal(snapshot([shaft, `"sun": {"elevation": 0.36, "azimuth": 90}`, no_ripples]))
      == "poollight: \"sun\": must have its lower edge 0.1 degrees or more above the horizon\n"
  })
}

test "a sun of no width gives exactly the report of a point" with scenarios {
  source = snapshot([
    `"basin": {"length": 2, "width": 2, "depth": 8}`,
    `"sun": {"elevation": 70, "azimuth": 90, "width": 0}`,
    `"ripples": [{"wavelength": 1, "height": 0.04, "heading": 90}]`,
    `"gauge": {"spacing": 1}, "grain": 0.05`,
  ])
  expected = """
    Ripples, in a loop of 4 s and 1 frame
    wavelength  cycles   period  natural period
    1 m              5  0.800 s         0.800 s

    Bundles of light
    fate       bundles   share
    reflected    1,588    2.1%
    absorbed    21,803   28.4%
    landed      53,409   69.5%
    all         76,800  100.0%

    Where the light lands (the peak is compared with sunlight on the deck)
    surface    bundles  sunlit area  peak
    floor        1,914      0.40 m²  0.3×
    west wall   51,495     14.39 m²  2.5×

    Contrast in open water
    depth   contrast
    1.00 m     0.164
    2.00 m     0.349
    3.00 m     0.589
    4.00 m     0.909
    5.00 m     1.216
    6.00 m     1.409  sharpest
    7.00 m     1.225
    8.00 m     1.161

    Sharpest at 6.00 m, where the contrast is 1.409.
    """
  with_tool(() => {
    write_file("pool.json", source)
    expect run_command("pool.json out").stdout == "{expected}\n"
  })
}

test "a scene that the strip would replace is refused, and is left as it was" with scenarios {
  with_tool(() => {
    write_file("out/strip.svg", small_scene)
    outcome = run_command("out/strip.svg out")
    expect read_file("out/strip.svg") == small_scene
    expect outcome == CommandResult {
      exit_code: 2,
      stderr: "poollight: \"out/strip.svg\" is the scene, and this run would replace or remove it. Try another folder.\n",
    }
  })
}

test "wherever in the folder a scene is, it's kept, and it's refused just if another file would be lost"
    with scenarios {
  name = each(
    "loop.svg",
    "strip.svg",
    "hours.svg",
    "view-000.ppm",
    "view-002.ppm",
    "view-003.ppm",
    "view-004.ppm",
    "view-005.ppm",
    "view-0000.ppm",
    "view-000000.ppm",
    "view-0001.ppm",
    "pool.json",
  )
  (spelling, folder) = each(("out", "out"), ("./out", "/here/out/"), ("out/../out", "out/."))
  source = small_scene.replace(`"grain": 0.05`, `"grain": 0.5`)
  with_tool(() => {
    for place in ["trial", "out"] {
      write_file("{place}/view-003.ppm", "from a longer loop")
      write_file("{place}/{name}", source)
    }

    expect run_command("out/{name} trial").exit_code == 0
    would_be_lost = read_file_bytes("trial/{name}") != source.bytes
    outcome = run_command("{spelling}/{name} {folder}")
    expect read_file("out/{name}") == source
    expect outcome.exit_code == if would_be_lost { 2 } else { 0 }
    expect outcome.stderr.contains(name) == would_be_lost
    expect (read_file_bytes("out/view-001.ppm") is none) == would_be_lost
  })
}

test "a misspelled field is named, at any level of the scene" with scenarios {
  (right, wrong, parent) = each(
    ("grain", "gian", ""),
    ("basin", "basn", ""),
    ("elevation", "elevaton", "sun."),
    ("frames", "frame count", "loop."),
    ("thickness", "épaisseur", "ledges[0]."),
    ("heading", "headng", "ripples[0]."),
  )
  with_tool(() => {
    reason = refusal(small_scene.replace(right, wrong))
    expect reason.starts_with("poollight: \"{parent}{wrong}\": line ")
    expect reason.contains(" isn't allowed here")
  })
}

const two_ripples: Str = `"ripples": [{"wavelength": 1, "height": 0.06, "heading": 90}, `
  + `{"wavelength": 0.8, "height": 0.03, "heading": 10, "phase": 40}]`

const coarse: Str = `"gauge": {"spacing": 1, "patch": 2}, "grain": 0.1`

const nice: Str =
  `"site": {"latitude": 43.7, "longitude": 7.3, "utc_offset": 2, "date": "2027-06-21"}`

// Runs a scene that has to be accepted, and returns the report.
fn report_of(source: Str, folder: Str = "out") -> Text {
  write_file("pool.json", source)
  outcome = run_command("pool.json {folder}")
  expect outcome.exit_code == 0 and outcome.stderr == ""
  outcome.stdout
}

test "a sun that's given by its time is as if its angles were typed, with one more line"
    with scenarios {
  source = snapshot([
    `"basin": {"length": 3, "width": 2, "depth": 4}`,
    `"site": {"latitude": 27.65, "longitude": 34.27, "utc_offset": 2, "date": "2028-02-29"`,
    `"turn": 250}, "sun": {"time": "14:20"}`,
    two_ripples,
    coarse,
  ])
  expected = """
    At 14:20 the sun is 40.3° high, on a bearing of 340.1°.

    Ripples, in a loop of 4 s and 1 frame
    wavelength  cycles   period  natural period
    1 m              5  0.800 s         0.800 s
    0.8 m            6  0.667 s         0.716 s

    Bundles of light
    fate       bundles   share
    reflected      975    3.4%
    absorbed     4,234   14.7%
    landed      23,588   81.9%
    all         28,797  100.0%

    Where the light lands (the peak is compared with sunlight on the deck)
    surface     bundles  sunlit area  peak
    south wall   20,926      7.85 m²  8.6×
    east wall     2,662      2.86 m²  0.5×

    Contrast in open water
    depth   contrast
    1.00 m     0.544
    2.00 m     1.410
    3.00 m     1.798  sharpest
    4.00 m     1.435

    Sharpest at 3.00 m, where the contrast is 1.798.
    """
  with_tool(() => {
    timed = report_of(source)
    expect timed == "{expected}\n"
    typed = source.replace(`"time": "14:20"`, `"elevation": 40.3, "azimuth": 340.1`)
    expect report_of(typed, "typed") == timed.cut_text("\n\n").1
    for name in ["view-000.ppm", "loop.svg", "strip.svg"] {
      expect read_file_bytes("out/{name}") is some(saved)
        and read_file_bytes("typed/{name}") == saved
    }
  })
}

test "a site or a time that can't be used is refused, and its field is named" with scenarios {
  source = snapshot([shaft, no_ripples, nice, `"sun": {"time": "12:00"}`])
  (right, wrong, start) = each(
    (nice, `"site": null`, `"sun.time" needs a "site"`),
    (`"12:00"`, `"12:00", "elevation": 60`, `"sun.time" can't be given together`),
    (`"12:00"`, `"12:00", "azimuth": 60`, `"sun.time" can't be given together`),
    (`"time": "12:00"`, `"azimuth": 60`, `"sun.elevation": is needed`),
    (`"time": "12:00"`, `"elevation": 60`, `"sun.azimuth": is needed`),
    ("12:00", "23:00", `"sun.time" is when the sun's lower edge is under 0.1 degrees`),
    ("12:00", "12:60", `"sun.time": must be a time from 00:00 to 24:00`),
    ("2027-06-21", "2027-02-29", `"site.date": `),
    ("2027-06-21", "2027-06-21T12:00", `"site.date": `),
  )
  with_tool(() => {
    expect refusal(source.replace(right, wrong)).starts_with("poollight: {start}")
  })
}

test "a day without a site is refused" with scenarios {
  with_tool(() => {
    sun = `"sun": {"elevation": 60, "azimuth": 180}`
    expect refusal(snapshot([shaft, no_ripples, `"day": {}`, sun]))
      == "poollight: \"day\" needs a \"site\"\n"
  })
}

// Returns the words in each row of the table whose title begins with `title`.
fn table_of(printed: Str, title: Str) -> List<List<Text>> {
  found = printed.split_text("\n\n").first_where(each => each.starts_with(title))
    else panic("no such table")
  lines = found.lines()
  lines[2..].map(line => line.words().map(word => Text(word)))
}

fn number(word: Str) -> F64 { word.trim_suffix("°").to_float() else panic("not a number") }

test "each slot has the sharpest depth of a one-frame run with its printed sun, and counts once"
    with scenarios {
  width = each("0", "0.9")
  usual = small_scene
    .replace(`"grain": 0.05`, `"grain": 0.2`)
    .replace("200 }", "200, \"width\": {width} }")
  day = `"day": {"from": "02:45", "to": "13:00", "every": 131}, "sun"`
  with_tool(() => {
    printed = report_of(usual.replace(`"sun"`, "{nice}, {day}"))
    expect printed.ends_with("\n\n" + report_of(usual, "usual"))
    for name in ["view-002.ppm", "loop.svg", "strip.svg"] {
      expect read_file_bytes("out/{name}") is some(saved)
        and read_file_bytes("usual/{name}") == saved
    }

    rows = table_of(printed, "The sun on 2027-06-21")
    expect rows.map(row => row[0]) == ["04:56-07:07", "07:07-09:18", "09:18-11:29", "11:29-13:00"]
    expect rows.map(row => row.has("rough")) == [true, false, false, false]
    var sums = List.filled(12, 0.0), weights = 0.0
    for at, row in rows {
      sun = "{number(row[1])}, \"azimuth\": {number(row[2])}"
      alone =
        report_of(usual.replace(`50, "azimuth": 200`, sun).replace(`"frames": 3`, `"frames": 1`))
      expect alone.contains("Sharpest at {row[3]} m, where the contrast is {row[5]}.")
      expect alone.contains("the crests' shadows") == row.has("rough")
      weight = [131.0, 131.0, 131.0, 91.0][at] * number(row[1]).to_radians().sin()
      for depth, reading in table_of(alone, "Contrast in") {
        sums[depth] += weight * number(reading[2])
      }

      weights += weight
    }

    // Both sides were rounded for print.
    averages = table_of(printed, "Contrast over the day")
    expect averages.size == 12
    for depth, row in averages {
      expect (number(row[2]) - sums[depth] / weights).abs() <= 0.001
    }

    [best] = averages.filter(row => row.has("sharpest")) else panic("one depth is marked")
    expect averages.all(row => number(row[2]) <= number(best[2]))
    expect printed.contains(
      "Over the day, sharpest at {best[0]} m, where the contrast is {best[2]}.\n"
    )
  })
}

test "a day's slots, hours and contrasts come before the usual report" with scenarios {
  source = snapshot([
    `"basin": {"length": 4, "width": 3, "depth": 5}`,
    `"steps": [{"name": "step", "x": [0, 1], "y": [0, 3], "depth": 2}]`,
    `"ledges": [{"name": "rest", "x": [2, 3.5], "y": [2, 3], "depth": 1, "thickness": 0.4}]`,
    `"line": {"x": 2.5, "y": 1, "length": 4, "thickness": 0.1}`,
    `"site": {"latitude": 42.78, "longitude": 8.75, "utc_offset": 2, "date": "2027-06-21"}`,
    `"day": {"from": "01:45", "to": "16:15", "every": 180}, "sun": {"time": "12:15"}`,
    two_ripples,
    coarse,
  ]).replace(`"frames": 1`, `"frames": 2`)
  expected = """
    The sun on 2027-06-21
    slot         elevation  bearing  sharpest  contrast
    04:45-07:45       3.6°    61.0°    1.00 m     1.811  rough
    07:45-10:45      35.2°    89.4°    2.00 m     1.267
    10:45-13:45      65.6°   136.8°    4.00 m     1.676
    13:45-16:15      62.7°   232.3°    4.00 m     1.496

    Hours of sun (at the sunniest place on each surface)
    surface                  from  until  hours  largest area      in slot
    floor                   10:45  16:15   5.50       4.43 m²  13:45-16:15
    south wall              04:45  10:45   6.00       2.54 m²  04:45-07:45
    west wall               04:45  13:45   9.00       6.28 m²  07:45-10:45
    north wall              07:45  16:15   8.50       8.54 m²  10:45-13:45
    east wall               13:45  16:15   2.50       9.89 m²  13:45-16:15
    step, top               04:45  16:15  11.50       2.99 m²  07:45-10:45
    step, east side         04:45  13:45   9.00       4.41 m²  07:45-10:45
    rest, top               04:45  16:15  11.50       1.50 m²  10:45-13:45
    rest, underside             -      -   0.00       0.00 m²            -
    rest, east side         10:45  13:45   3.00       0.40 m²  10:45-13:45
    rest, south side        10:45  16:15   5.50       0.60 m²  10:45-13:45
    rest, west side         13:45  16:15   2.50       0.40 m²  13:45-16:15
    guide line, north side  04:45  07:45   3.00       0.04 m²  04:45-07:45
    guide line, east side   04:45  13:45   9.00       0.37 m²  10:45-13:45
    guide line, south side  07:45  16:15   8.50       0.37 m²  10:45-13:45
    guide line, west side   13:45  16:15   2.50       0.30 m²  13:45-16:15

    Contrast over the day
    depth   contrast
    1.00 m     0.484
    2.00 m     0.893
    3.00 m     1.263
    4.00 m     1.415  sharpest
    5.00 m     1.313

    Over the day, sharpest at 4.00 m, where the contrast is 1.415.

    At 12:15 the sun is 65.6° high, on a bearing of 136.8°.

    Ripples, in a loop of 4 s and 2 frames
    wavelength  cycles   period  natural period
    1 m              5  0.800 s         0.800 s
    0.8 m            6  0.667 s         0.716 s
    Note: the 1 m ripple has under three frames for each cycle, so its motion won't show. Try more loop.frames.
    Note: the 0.8 m ripple has under three frames for each cycle, so its motion won't show. Try more loop.frames.

    Bundles of light
    fate       bundles   share
    reflected    2,405    2.1%
    absorbed    25,117   21.8%
    landed      87,684   76.1%
    all        115,206  100.0%

    Where the light lands (the peak is compared with sunlight on the deck)
    surface                 bundles  sunlit area  peak
    floor                    17,394      3.40 m²  6.8×
    west wall                11,123      5.68 m²  0.5×
    north wall               15,408      8.16 m²  2.5×
    step, top                19,343      2.60 m²  3.1×
    step, east side           8,329      4.47 m²  3.7×
    rest, top                12,611      1.50 m²  1.7×
    rest, underside               0      0.00 m²  0.0×
    rest, east side             924      0.40 m²  0.5×
    rest, south side          1,048      0.60 m²  0.4×
    guide line, top              90      0.01 m²  0.9×
    guide line, east side       711      0.36 m²  1.4×
    guide line, south side      703      0.35 m²  0.5×

    Contrast in open water
    depth   contrast
    1.00 m     0.316
    2.00 m     0.719
    3.00 m     1.306
    4.00 m     1.669  sharpest
    5.00 m     1.615

    Sharpest at 4.00 m, where the contrast is 1.669.
    """
  with_tool(() => { expect report_of(source) == "{expected}\n" })
}

test "a southern winter's day on still water has hours, but no sharpest depth" with scenarios {
  source = snapshot([
    `"basin": {"length": 3, "width": 3, "depth": 3}`,
    `"ledges": [{"name": "shelf", "x": [0, 3], "y": [2, 3], "depth": 1, "thickness": 0.4}]`,
    `"site": {"latitude": -33.8, "longitude": 140.02, "utc_offset": 9.5, "date": "2027-07-01"}`,
    `"day": {"every": 240}, "sun": {"elevation": 90, "azimuth": 0, "width": 0}`,
    no_ripples,
    coarse,
  ])
  expected = """
    The sun on 2027-07-01
    slot         elevation  bearing  sharpest  contrast
    08:00-12:00      24.8°    33.9°         -         -
    12:00-16:00      27.7°   332.3°         -         -

    Hours of sun (at the sunniest place on each surface)
    surface            from  until  hours  largest area      in slot
    floor             08:00  16:00   8.00       0.90 m²  12:00-16:00
    south wall        08:00  16:00   8.00       7.32 m²  12:00-16:00
    west wall         08:00  12:00   4.00       5.26 m²  08:00-12:00
    east wall         12:00  16:00   4.00       5.19 m²  12:00-16:00
    shelf, top        08:00  16:00   8.00       0.80 m²  12:00-16:00
    shelf, underside      -      -   0.00       0.00 m²            -

    Contrast over the day
    depth   contrast
    1.00 m     0.000
    2.00 m     0.000
    3.00 m     0.000

    Over the day, no depth is sharpest.

    Ripples, in a loop of 4 s and 1 frame
    wavelength  cycles  period  natural period

    Bundles of light
    fate       bundles   share
    reflected      902    2.1%
    absorbed     8,942   20.7%
    landed      33,353   77.2%
    all         43,197  100.0%

    Where the light lands (the peak is compared with sunlight on the deck)
    surface           bundles  sunlit area  peak
    floor              20,750      6.30 m²  0.8×
    shelf, top         12,603      3.00 m²  0.9×
    shelf, underside        0      0.00 m²  0.0×

    Contrast in open water
    depth   contrast
    1.00 m     0.000
    2.00 m     0.000
    3.00 m     0.000

    No depth is sharpest: the gauge found no contrast at any of them.
    """
  with_tool(() => { expect report_of(source) == "{expected}\n" })
}

fn polar_night() -> Text {
  snapshot([
    `"basin": {"length": 2, "width": 2, "depth": 2}`,
    `"ledges": [{"name": "shelf", "x": [0, 1], "y": [0, 2], "depth": 1, "thickness": 0.4}]`,
    `"site": {"latitude": 78.2, "longitude": 15.6, "utc_offset": 1, "date": "2027-12-21"}`,
    `"day": {}, "sun": {"elevation": 60, "azimuth": 180}`,
    two_ripples,
    coarse,
  ])
}

test "a polar night has no slots, no hours and no depths" with scenarios {
  source = polar_night()
  expected = """
    The sun on 2027-12-21
    slot  elevation  bearing  sharpest  contrast

    Hours of sun (at the sunniest place on each surface)
    surface           from  until  hours  largest area  in slot
    shelf, top           -      -   0.00       0.00 m²        -
    shelf, underside     -      -   0.00       0.00 m²        -

    Contrast over the day
    depth  contrast

    Over the day, no depth is sharpest.

    Ripples, in a loop of 4 s and 1 frame
    wavelength  cycles   period  natural period
    1 m              5  0.800 s         0.800 s
    0.8 m            6  0.667 s         0.716 s

    Bundles of light
    fate       bundles   share
    reflected      432    2.3%
    absorbed     2,448   12.8%
    landed      16,320   85.0%
    all         19,200  100.0%

    Where the light lands (the peak is compared with sunlight on the deck)
    surface           bundles  sunlit area  peak
    floor               4,011      1.30 m²  4.1×
    north wall          5,568      3.16 m²  0.9×
    east wall             639      0.91 m²  0.1×
    shelf, top          6,102      1.63 m²  1.8×
    shelf, underside        0      0.00 m²  0.0×

    Contrast in open water
    depth   contrast
    1.00 m     0.341
    2.00 m     0.792  sharpest

    Sharpest at 2.00 m, where the contrast is 0.792. That's the floor, so the light may come to a focus deeper still.
    """
  with_tool(() => { expect report_of(source) == "{expected}\n" })
}

test "a day saves its maps, and a run without one removes them" with scenarios {
  with_tool(() => {
    _ = report_of(polar_night())
    drawn = read_file("out/hours.svg") else panic("there are maps")
    expect drawn.contains(">Nothing is sunlit in the chosen hours of 2027-12-21</text>")
    expect drawn.contains(">shelf, top</text>") and drawn.count("<image") == 1
    _ = report_of(polar_night().replace(`"day": {}, `, ""))
    expect read_file("out/hours.svg") is none
  })
}

test "a scene that's named hours.svg is refused and kept, with or without a day" with scenarios {
  source = polar_night().replace(`"day": {}, `, each(`"day": {}, `, ""))
  with_tool(() => {
    write_file("out/hours.svg", source)
    outcome = run_command("out/hours.svg out")
    expect outcome.exit_code == 2 and outcome.stderr.contains(`"out/hours.svg" is the scene`)
    expect read_file("out/hours.svg") == source and read_file("out/loop.svg") is none
  })
}

// Returns two_ripples, with these periods.
fn paced(first: Str?, second: Str?) -> Text {
  var ripples = Text(two_ripples)
  for (field, period) in [(`"heading": 90`, first), (`"phase": 40`, second)] {
    if period is some(seconds) {
      ripples = ripples.replace(field, "{field}, \"period\": {seconds}")
    }
  }

  ripples
}

// Returns a small basin under a morning sun, with these fields, and `timing` in its loop.
fn morning(fields: [Str], timing: Str) -> Text {
  snapshot([
    `"basin": {"length": 3, "width": 2, "depth": 5}`,
    `"sun": {"elevation": 60, "azimuth": 110}`,
    coarse,
    fields.join(", "),
  ]).replace(`"frames": 1`, timing)
}

test "a period that's out of range, or isn't a number, is refused by name" with scenarios {
  period = each("0", "-2", "0.0009", "86400.1", "1e999", `"slow"`, `"2"`, `"NaN"`, "true", "null")
  with_tool(() => {
    reason = refusal(morning([paced(none, period)], `"frames": 1`))
    expect reason.starts_with(`poollight: "ripples[1].period": `)
  })
}

test "a ripple keeps a period that's far from nature's, with no note" with scenarios {
  ripple = `"ripples": [{"wavelength": 1, "height": 0.06, "heading": 90, "period": 2}]`
  source = morning([ripple], `"frames": 6`)
  expected = """
    Ripples, in a loop of 4 s and 6 frames
    wavelength  cycles   period  natural period
    1 m              2  2.000 s         0.800 s

    Bundles of light
    fate       bundles   share
    reflected    3,778    2.2%
    absorbed    42,118   24.4%
    landed     126,886   73.4%
    all        172,782  100.0%

    Where the light lands (the peak is compared with sunlight on the deck)
    surface     bundles  sunlit area  peak
    floor        24,054      1.61 m²  1.6×
    west wall    70,538      8.42 m²  1.7×
    north wall   32,294      8.24 m²  0.5×

    Contrast in open water
    depth   contrast
    1.00 m     0.294
    2.00 m     0.663
    3.00 m     1.033
    4.00 m     1.069  sharpest
    5.00 m     0.913

    Sharpest at 4.00 m, where the contrast is 1.069.
    """
  with_tool(() => { expect report_of(source) == "{expected}\n" })
}

test "ripples with and without a period can be mixed" with scenarios {
  source = morning([paced("0.5", none)], `"seconds": 4, "frames": 18`)
  expected = """
    Ripples, in a loop of 4 s and 18 frames
    wavelength  cycles   period  natural period
    1 m              8  0.500 s         0.800 s
    0.8 m            6  0.667 s         0.716 s
    Note: the 1 m ripple has under three frames for each cycle, so its motion won't show. Try more loop.frames.

    Bundles of light
    fate       bundles   share
    reflected   11,264    2.2%
    absorbed   126,152   24.3%
    landed     380,930   73.5%
    all        518,346  100.0%

    Where the light lands (the peak is compared with sunlight on the deck)
    surface     bundles  sunlit area  peak
    floor        71,754      1.63 m²  5.5×
    west wall   212,268      7.95 m²  4.5×
    north wall   96,908      7.37 m²  1.7×

    Contrast in open water
    depth   contrast
    1.00 m     0.355
    2.00 m     0.822
    3.00 m     1.364
    4.00 m     1.578  sharpest
    5.00 m     1.526

    Sharpest at 4.00 m, where the contrast is 1.578.
    """
  with_tool(() => { expect report_of(source) == "{expected}\n" })
}

test "periods that go evenly into the loop as they're written are kept" with scenarios {
  source = morning([paced("0.4", "1.2")], `"seconds": 1.2, "frames": 9`)
  expected = """
    Ripples, in a loop of 1.2 s and 9 frames
    wavelength  cycles   period  natural period
    1 m              3  0.400 s         0.800 s
    0.8 m            1  1.200 s         0.716 s

    Bundles of light
    fate       bundles   share
    reflected    5,621    2.2%
    absorbed    62,996   24.3%
    landed     190,556   73.5%
    all        259,173  100.0%

    Where the light lands (the peak is compared with sunlight on the deck)
    surface     bundles  sunlit area  peak
    floor        35,330      1.61 m²  5.2×
    west wall   106,596      7.97 m²  4.5×
    north wall   48,630      7.38 m²  1.5×

    Contrast in open water
    depth   contrast
    1.00 m     0.355
    2.00 m     0.820
    3.00 m     1.359
    4.00 m     1.570  sharpest
    5.00 m     1.521

    Sharpest at 4.00 m, where the contrast is 1.570.
    """
  with_tool(() => { expect report_of(source) == "{expected}\n" })
}

const summer_day: Str =
  `"site": {"latitude": 42.78, "longitude": 8.75, "utc_offset": 2, "date": "2027-06-21"}, `
    + `"day": {"from": "07:45", "to": "16:15", "every": 180}`

test "a day is followed through ripples that have periods" with scenarios {
  source = morning([paced("4", "2"), summer_day], `"frames": 6`)
  expected = """
    The sun on 2027-06-21
    slot         elevation  bearing  sharpest  contrast
    07:45-10:45      35.2°    89.4°    2.00 m     1.267
    10:45-13:45      65.6°   136.8°    4.00 m     1.676
    13:45-16:15      62.7°   232.3°    4.00 m     1.496

    Hours of sun (at the sunniest place on each surface)
    surface      from  until  hours  largest area      in slot
    floor       10:45  16:15   5.50       2.02 m²  10:45-13:45
    south wall  07:45  10:45   3.00       0.93 m²  07:45-10:45
    west wall   07:45  13:45   6.00       7.97 m²  07:45-10:45
    north wall  07:45  16:15   8.50      10.94 m²  10:45-13:45
    east wall   13:45  16:15   2.50       6.63 m²  13:45-16:15

    Contrast over the day
    depth   contrast
    1.00 m     0.447
    2.00 m     0.882
    3.00 m     1.275
    4.00 m     1.438  sharpest
    5.00 m     1.334

    Over the day, sharpest at 4.00 m, where the contrast is 1.438.

    Ripples, in a loop of 4 s and 6 frames
    wavelength  cycles   period  natural period
    1 m              1  4.000 s         0.800 s
    0.8 m            2  2.000 s         0.716 s

    Bundles of light
    fate       bundles   share
    reflected    3,750    2.2%
    absorbed    42,075   24.4%
    landed     126,957   73.5%
    all        172,782  100.0%

    Where the light lands (the peak is compared with sunlight on the deck)
    surface     bundles  sunlit area  peak
    floor        23,744      1.63 m²  5.6×
    west wall    70,905      7.98 m²  5.2×
    north wall   32,308      7.35 m²  1.5×

    Contrast in open water
    depth   contrast
    1.00 m     0.357
    2.00 m     0.828
    3.00 m     1.373
    4.00 m     1.586  sharpest
    5.00 m     1.531

    Sharpest at 4.00 m, where the contrast is 1.586.
    """
  with_tool(() => { expect report_of(source) == "{expected}\n" })
}

test "a period changes the later views, but not the first, nor a day's tables and maps"
    with scenarios {
  (first, second) = each(("4", "2"), ("1.5", "0.37"), ("0.001", "86400"))
  with_tool(() => {
    natural = report_of(morning([two_ripples, summer_day], `"frames": 3`), "natural")
    timed = report_of(morning([paced(first, second), summer_day], `"frames": 3`))
    expect timed.cut_text("Ripples, in").0 == natural.cut_text("Ripples, in").0
    for name in ["view-000.ppm", "hours.svg"] {
      expect read_file_bytes("out/{name}") is some(saved)
        and read_file_bytes("natural/{name}") == saved
    }

    expect read_file_bytes("out/view-001.ppm") != read_file_bytes("natural/view-001.ppm")
  })
}

test "the day's line says so if its sharpest depth is the floor" with scenarios {
  source = morning([two_ripples, summer_day], `"frames": 1`).replace(`"depth": 5`, `"depth": 3`)
  expected = """
    The sun on 2027-06-21
    slot         elevation  bearing  sharpest  contrast
    07:45-10:45      35.2°    89.4°    2.00 m     1.267
    10:45-13:45      65.6°   136.8°    3.00 m     1.304
    13:45-16:15      62.7°   232.3°    3.00 m     1.332

    Hours of sun (at the sunniest place on each surface)
    surface      from  until  hours  largest area      in slot
    floor       07:45  16:15   8.50       3.47 m²  10:45-13:45
    south wall  07:45  10:45   3.00       0.95 m²  07:45-10:45
    west wall   07:45  13:45   6.00       6.09 m²  07:45-10:45
    north wall  07:45  16:15   8.50       8.33 m²  10:45-13:45
    east wall   13:45  16:15   2.50       5.17 m²  13:45-16:15

    Contrast over the day
    depth   contrast
    1.00 m     0.447
    2.00 m     0.882
    3.00 m     1.275  sharpest

    Over the day, sharpest at 3.00 m, where the contrast is 1.275. That's the floor, so the light may come to a focus deeper still.

    Ripples, in a loop of 4 s and 1 frame
    wavelength  cycles   period  natural period
    1 m              5  0.800 s         0.800 s
    0.8 m            6  0.667 s         0.716 s

    Bundles of light
    fate       bundles   share
    reflected      619    2.1%
    absorbed     5,935   20.6%
    landed      22,243   77.2%
    all         28,797  100.0%

    Where the light lands (the peak is compared with sunlight on the deck)
    surface     bundles  sunlit area  peak
    floor        11,298      3.49 m²  5.5×
    west wall     7,498      5.62 m²  0.6×
    north wall    3,447      5.77 m²  0.4×

    Contrast in open water
    depth   contrast
    1.00 m     0.354
    2.00 m     0.834
    3.00 m     1.438  sharpest

    Sharpest at 3.00 m, where the contrast is 1.438. That's the floor, so the light may come to a focus deeper still.
    """
  with_tool(() => { expect report_of(source) == "{expected}\n" })
}

// Returns a deep basin with these ripples, in the usual loop of 48 frames.
fn echoing(ripples: [Str]) -> Text {
  snapshot([
    `"basin": {"length": 4, "width": 3, "depth": 8}`,
    `"sun": {"elevation": 70, "azimuth": 135}`,
    "\"ripples\": [{ripples.join(", ")}]",
    coarse,
  ]).replace(`"frames": 1`, "")
}

test "a ripple and its echo have a sharpest depth, though every sixth frame is flat"
    with scenarios {
  source = echoing([
    `{"wavelength": 1.5, "height": 0.06, "heading": 90}`,
    `{"wavelength": 1.5, "height": 0.06, "heading": 270}`,
  ]).replace(`"patch": 2`, `"patch": 3`)
  expected = """
    Ripples, in a loop of 4 s and 48 frames
    wavelength  cycles   period  natural period
    1.5 m            4  1.000 s         0.980 s
    1.5 m            4  1.000 s         0.980 s

    Bundles of light
    fate         bundles   share
    reflected     56,592    2.0%
    absorbed     930,052   33.6%
    landed     1,778,300   64.3%
    all        2,764,944  100.0%

    Where the light lands (the peak is compared with sunlight on the deck)
    surface     bundles  sunlit area  peak
    floor       423,372      4.03 m²  2.8×
    west wall   556,732     16.00 m²  1.6×
    north wall  798,196     23.32 m²  0.7×

    Contrast in open water
    depth   contrast
    1.00 m     0.132
    2.00 m     0.281
    3.00 m     0.473
    4.00 m     0.699
    5.00 m     0.834
    6.00 m     0.863
    7.00 m     0.871  sharpest
    8.00 m     0.869

    Sharpest at 7.00 m, where the contrast is 0.871.
    """
  with_tool(() => { expect report_of(source) == "{expected}\n" })
}

test "a ripple and a weaker echo are sharpest above the floor" with scenarios {
  source = echoing([
    `{"wavelength": 1, "height": 0.04, "heading": 90, "period": 1}`,
    `{"wavelength": 1, "height": 0.02, "heading": 270, "period": 1}`,
  ])
  expected = """
    Ripples, in a loop of 4 s and 48 frames
    wavelength  cycles   period  natural period
    1 m              4  1.000 s         0.800 s
    1 m              4  1.000 s         0.800 s

    Bundles of light
    fate         bundles   share
    reflected     57,140    2.1%
    absorbed     934,988   33.8%
    landed     1,772,816   64.1%
    all        2,764,944  100.0%

    Where the light lands (the peak is compared with sunlight on the deck)
    surface     bundles  sunlit area  peak
    floor       427,624      3.98 m²  2.0×
    west wall   553,588     15.22 m²  1.0×
    north wall  791,604     22.59 m²  0.6×

    Contrast in open water
    depth   contrast
    1.00 m     0.165
    2.00 m     0.350
    3.00 m     0.562
    4.00 m     0.765
    5.00 m     0.885
    6.00 m     0.887
    7.00 m     0.897  sharpest
    8.00 m     0.872

    Sharpest at 7.00 m, where the contrast is 0.897.
    """
  with_tool(() => { expect report_of(source) == "{expected}\n" })
}

test "a day warns that it can't see the net of two ripples that meet head on" with scenarios {
  pair = echoing([
    `{"wavelength": 1, "height": 0.04, "heading": 90}`,
    `{"wavelength": 1, "height": 0.04, "heading": 270}`,
  ])
  source = pair
    .replace(`"depth": 8}`, `"depth": 5}, ` + summer_day.replace("07:45", "10:45"))
    .replace(`"elevation": 70`, `"elevation": 60`)
  expected = """
    The sun on 2027-06-21
    slot         elevation  bearing  sharpest  contrast
    10:45-13:45      65.6°   136.8°         -         -
    13:45-16:15      62.7°   232.3°         -         -

    Hours of sun (at the sunniest place on each surface)
    surface      from  until  hours  largest area      in slot
    floor       10:45  16:15   5.50       5.51 m²  10:45-13:45
    west wall   10:45  13:45   3.00      12.20 m²  10:45-13:45
    north wall  10:45  16:15   5.50      17.45 m²  10:45-13:45
    east wall   13:45  16:15   2.50      12.44 m²  13:45-16:15

    Contrast over the day
    depth   contrast
    1.00 m     0.000
    2.00 m     0.000
    3.00 m     0.000
    4.00 m     0.000
    5.00 m     0.000

    Over the day, no depth is sharpest.
    Note: two ripples meet head on, so their net comes and goes, and a day sees only the first frame.

    Ripples, in a loop of 4 s and 48 frames
    wavelength  cycles   period  natural period
    1 m              5  0.800 s         0.800 s
    1 m              5  0.800 s         0.800 s

    Bundles of light
    fate         bundles   share
    reflected     59,402    2.1%
    absorbed     724,907   26.2%
    landed     1,980,635   71.6%
    all        2,764,944  100.0%

    Where the light lands (the peak is compared with sunlight on the deck)
    surface     bundles  sunlit area  peak
    floor       551,767      4.23 m²  2.7×
    west wall   585,541     11.37 m²  1.4×
    north wall  843,327     16.61 m²  0.9×

    Contrast in open water
    depth   contrast
    1.00 m     0.236
    2.00 m     0.504
    3.00 m     0.727
    4.00 m     0.780  sharpest
    5.00 m     0.756

    Sharpest at 4.00 m, where the contrast is 0.780.
    """
  with_tool(() => { expect report_of(source) == "{expected}\n" })
}

test "the warning comes once, under the day's line, however many pairs meet" with scenarios {
  ripples = [0, 90, 180, 270].map(heading => {
    "\{\"wavelength\": 1, \"height\": 0.01, \"heading\": {heading}, \"phase\": 90}"
  })

  with_tool(() => {
    printed = report_of(morning(["\"ripples\": [{ripples.join(", ")}]", summer_day], `"frames": 1`))
    expect printed.count("head on") == 1
    expect printed.contains("a focus deeper still.\nNote: two ripples meet head on")
  })
}

fn terraced() -> Text {
  snapshot([
    `"basin": {"length": 3, "width": 2, "depth": 7}`,
    `"steps": [{"name": "shallow", "x": [0, 1], "y": [0, 2], "depth": 1.5}`,
    `{"name": "deep", "x": [1, 3], "y": [0, 2], "depth": 2.4}]`,
    `"sun": {"elevation": 70, "azimuth": 135}`,
    `"ripples": [{"wavelength": 1, "height": 0.03, "heading": 90}]`,
    coarse,
  ])
}

test "where steps cover the floor, the deepest water counts as the floor" with scenarios {
  source = terraced()
  expected = """
    Ripples, in a loop of 4 s and 1 frame
    wavelength  cycles   period  natural period
    1 m              5  0.800 s         0.800 s

    Bundles of light
    fate       bundles   share
    reflected      602    2.1%
    absorbed     4,832   16.8%
    landed      23,363   81.1%
    all         28,797  100.0%

    Where the light lands (the peak is compared with sunlight on the deck)
    surface             bundles  sunlit area  peak
    west wall             2,337      2.88 m²  0.2×
    north wall            4,533      5.88 m²  0.2×
    shallow, top          6,800      1.80 m²  1.1×
    shallow, east side    1,368      1.49 m²  0.3×
    deep, top             8,325      2.72 m²  1.2×

    Contrast in open water
    depth   contrast
    1.00 m     0.115
    2.00 m     0.235
    2.40 m     0.286  sharpest

    Sharpest at 2.40 m, where the contrast is 0.286. That's the floor, so the light may come to a focus deeper still.
    """
  with_tool(() => { expect report_of(source) == "{expected}\n" })
}

test "so it does in a day, and in the strip" with scenarios {
  with_tool(() => {
    printed = report_of(terraced().replace(`"sun"`, "{summer_day}, \"sun\""))
    expect table_of(printed, "Contrast over the day").map(row => row[0]) == ["1.00", "2.00", "2.40"]
    expect printed.count("harpest at 2.40 m") == printed.count("That's the floor") == 2
    drawn = read_file("out/strip.svg") else panic("there's a strip")
    expect drawn.count("<image") == 3 and drawn.contains(">2.40 m<")
  })
}

test "a view from the middle of the basin is accepted" with scenarios {
  source = snapshot([
    `"basin": {"length": 10, "width": 10, "depth": 10}`,
    `"sun": {"elevation": 60, "azimuth": 135}`,
    no_ripples,
    `"gauge": {"spacing": 5, "patch": 2}, "grain": 0.2`,
  ]).replace(`"height": 8`, `"height": 8, "from": [5, 5, 5.5]`)
  expected = """
    Ripples, in a loop of 4 s and 1 frame
    wavelength  cycles  period  natural period

    Bundles of light
    fate       bundles   share
    reflected    2,622    2.2%
    absorbed    52,690   43.9%
    landed      64,691   53.9%
    all        120,003  100.0%

    Where the light lands (the peak is compared with sunlight on the deck)
    surface     bundles  sunlit area  peak
    floor        26,820     51.84 m²  0.5×
    west wall    18,914     86.20 m²  0.3×
    north wall   18,957     86.16 m²  0.3×

    Contrast in open water
    depth    contrast
    5.00 m      0.000
    10.00 m     0.000

    No depth is sharpest: the gauge found no contrast at any of them.
    """
  with_tool(() => {
    expect refusal(source.replace(`"from"`, `"toward": [5, 5, 5.5], "from"`))
      == "poollight: \"view.toward\" must differ from the place that the view is seen from\n"
    expect report_of(source) == "{expected}\n"
  })
}

test "a wall that the sun barely grazes has no sunlit area, no hours and no map" with scenarios {
  set_time_limit(120s)
  source = snapshot([
    `"basin": {"length": 10, "width": 4, "depth": 3}`,
    `"site": {"latitude": 0, "longitude": 0, "utc_offset": 0, "date": "2027-03-24"}`,
    `"day": {"from": "09:00", "to": "15:00", "every": 120}, "sun": {"time": "12:00"}`,
    no_ripples,
    `"gauge": {"spacing": 1, "patch": 2}`,
  ])
  expected = """
    The sun on 2027-03-24
    slot         elevation  bearing  sharpest  contrast
    09:00-11:00      58.4°    87.3°         -         -
    11:00-13:00      87.9°    47.7°         -         -
    13:00-15:00      61.5°   273.1°         -         -

    Hours of sun (at the sunniest place on each surface)
    surface     from  until  hours  largest area      in slot
    floor      09:00  15:00   6.00      39.34 m²  11:00-13:00
    west wall  09:00  11:00   2.00      11.94 m²  09:00-11:00
    east wall  13:00  15:00   2.00      11.94 m²  13:00-15:00

    Contrast over the day
    depth   contrast
    1.00 m     0.000
    2.00 m     0.000
    3.00 m     0.000

    Over the day, no depth is sharpest.

    At 12:00 the sun is 87.9° high, on a bearing of 47.7°.

    Ripples, in a loop of 4 s and 1 frame
    wavelength  cycles  period  natural period

    Bundles of light
    fate         bundles   share
    reflected     63,164    2.1%
    absorbed     787,726   25.6%
    landed     2,221,113   72.3%
    all        3,072,003  100.0%

    Where the light lands (the peak is compared with sunlight on the deck)
    surface       bundles  sunlit area  peak
    floor       2,170,079     39.34 m²  0.8×
    south wall     35,530      0.00 m²  0.1×
    west wall      15,504      0.00 m²  0.1×

    Contrast in open water
    depth   contrast
    1.00 m     0.000
    2.00 m     0.000
    3.00 m     0.000

    No depth is sharpest: the gauge found no contrast at any of them.
    """
  with_tool(() => {
    expect report_of(source) == "{expected}\n"
    drawn = read_file("out/hours.svg") else panic("there are maps")

    // There are three maps, and their key.
    expect drawn.count("<image") == 4 and not drawn.contains("south wall")
  })
}
