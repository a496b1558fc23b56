// Returns a scene's JSON, with `more` fields after the basin and the sun.
fn source(more: Str) -> Text {
  `{"basin":{"length":4,"width":3,"depth":5},"sun":{"elevation":60,"azimuth":180},` + more + `}`
}

fn with_parts(parts: Str) -> Text { source(`"ripples":[],` + parts) }

test "a scene needs only a basin, the sun and ripples" {
  scene = Scene.read(source(`"ripples":[{"wavelength":1,"height":0.02,"heading":90}]`))
  expect scene.basin == Basin { length: 4.0, width: 3.0, depth: 5.0 }
  expect scene.ripples == [Ripple { wavelength: 1.0, height: 0.02, heading: 90.0, phase: 0.0 }]
  expect scene.timing == Timing { seconds: 4.0, frames: 48 }
  expect scene.line is none
}

test "parts may touch the walls, and the line may touch the floor" {
  scene = Scene.read(with_parts(`"steps":[{"name":"a","x":[0,4],"y":[0,3],"depth":4}]`))
  expect scene.steps.size == 1
  expect Scene.read(with_parts(`"line":{"x":2,"y":1,"length":5}`)).line is not none
}

test "a part that doesn't fit is refused by name" {
  expect Scene.read(
    with_parts(`"steps":[{"name":"a","x":[2,1],"y":[0,3],"depth":1}]`)
  ) fails Misfit { name: "a", problem: :backward }
  expect Scene.read(
    with_parts(`"steps":[{"name":"a","x":[0,1],"y":[0,3.1],"depth":1}]`)
  ) fails Misfit { name: "a", problem: :outside }
  expect Scene.read(
    with_parts(`"steps":[{"name":"a","x":[0,1],"y":[0,3],"depth":5}]`)
  ) fails Misfit { name: "a", problem: :too_deep }
  expect Scene.read(
    with_parts(`"ledges":[{"name":"b","x":[0,1],"y":[0,1],"depth":4,"thickness":1}]`)
  ) fails Misfit { name: "b", problem: :too_deep }
  expect Scene.read(with_parts(`"line":{"x":0,"y":1,"length":2}`)) fails Misfit {
    name: "guide line",
    problem: :outside,
  }

  expect Scene.read(with_parts(`"line":{"x":1,"y":1,"length":6}`)) fails Misfit {
    name: "guide line",
    problem: :too_deep,
  }
}

test "a number out of range, a bad name or a misspelled field is refused" {
  text = each(
    source(`"ripples":[{"wavelength":0,"height":0,"heading":0}]`),
    source(`"ripples":[{"wavelength":1,"height":0.2,"heading":0}]`),
    source(`"ripples":[]`).replace("60", "-5"),
    source(`"ripples":[]`).replace("60", `"NaN"`),
    with_parts(`"loop":{"frames":0}`),
    with_parts(`"steps":[{"name":" ","x":[0,1],"y":[0,1],"depth":1}]`),
    with_parts(`"steps":[{"name":"a\nb","x":[0,1],"y":[0,1],"depth":1}]`),
    with_parts(`"legdes":[]`),
  )
  expect Scene.read(text) fails json.Error { .. }
}

test "a sliver, a far-off view, and troughs that bare the floor are refused" {
  expect Scene.read(
    with_parts(`"steps":[{"name":"a","x":[0,1e-320],"y":[0,3],"depth":1}]`)
  ) fails Misfit { name: "a", problem: :backward }
  narrowest = with_parts(`"steps":[{"name":"a","x":[1,1.001],"y":[0,3],"depth":1}]`)
  expect Scene.read(narrowest).steps.size == 1
  expect Scene.read(with_parts(`"view":{"toward":[1e308,0,0]}`)) fails json.Error {
    path: "view.toward",
    ..,
  }

  expect Scene.read(source(`"ripples":[{"wavelength":100,"height":10,"heading":0}]`)) fails Misfit {
    name: "ripples",
    problem: :too_tall,
  }
}

test "a part may reach each of the four walls, but not a centimeter past it" {
  (x, y) = each(
    ("[-0.01,4]", "[0,3]"),
    ("[0,4.01]", "[0,3]"),
    ("[0,4]", "[-0.01,3]"),
    ("[0,4]", "[0,3.01]"),
  )
  kind = each(
    `"steps":[{"name":"a","x":X,"y":Y,"depth":1}]`,
    `"ledges":[{"name":"a","x":X,"y":Y,"depth":1,"thickness":1}]`,
  )
  expect Scene.read(with_parts(kind.replace("X", "[0,4]").replace("Y", "[0,3]"))) succeeds
  expect Scene.read(with_parts(kind.replace("X", x).replace("Y", y))) fails Misfit {
    name: "a",
    problem: :outside,
  }

  expect Scene.read(with_parts(kind.replace("X", x).replace("Y", "[1,1.0009]"))) fails Misfit {
    name: "a",
    problem: :backward,
  }
}

test "the guide line's thickness counts toward fitting in the basin" {
  line = `"line":{"x":2,"y":Y,"length":2,"thickness":0.5}`
  expect Scene.read(with_parts(line.replace("Y", "2.75"))) succeeds
  expect Scene.read(with_parts(line.replace("Y", "2.76"))) fails Misfit { problem: :outside, .. }
}

test "it's the troughs of all the ripples together that mustn't reach the floor" {
  pair =
    `"ripples":[{"wavelength":50,"height":6,"heading":0},{"wavelength":50,"height":H,"heading":9}]`
  expect Scene.read(source(pair.replace("H", "3.9"))) succeeds
  expect Scene.read(source(pair.replace("H", "4"))) fails Misfit { problem: :too_tall, .. }
}

test "a number at its limit is accepted, and one just past it is refused" {
  (field, usual, limit, past) = each(
    ("elevation", "60", "0.1", "0.09"),
    ("elevation", "60", "90", "90.1"),
    ("azimuth", "180", "-360", "-361"),
    ("width", "0", "0", "-0.01"),
    ("width", "0", "1", "1.01"),
    ("length", "4", "0.001", "0.0009"),
    ("length", "4", "1000", "1000.1"),
    ("height", "0.5", "1", "1.001"),
  )
  text =
    source(`"ripples":[{"wavelength":7,"height":0.5,"heading":0}]`).replace("180", `180,"width":0`)
  was = "\"{field}\":{usual}"
  expect Scene.read(text.replace(was, "\"{field}\":{limit}")) succeeds
  expect Scene.read(text.replace(was, "\"{field}\":{past}")) fails json.Error { .. }
}

test "the defaults are those that README.md gives" {
  scene = Scene.read(with_parts(`"line":{"x":2,"y":1,"length":5}`))
  expect scene.line == Line { x: 2.0, y: 1.0, length: 5.0, thickness: 0.02 }
  expect scene.view == View { from: none, toward: none, angle: 75.0, width: 640, height: 400 }
  expect scene.gauge == Gauging { spacing: 0.25, patch: none }
  expect scene.grain == 0.025
  expect scene.sun.width == 0.53
}

test "a ripple of just a seventh, and a line that just touches a wall, are accepted" {
  expect Scene.read(
    each(
      source(`"ripples":[{"wavelength":0.7,"height":0.1,"heading":0}]`),
      with_parts(`"line":{"x":2.2,"y":1,"length":2,"thickness":0.2}`).replace(":4,", ":2.3,"),
    )
  ) succeeds
}

test "a ledge that rests on the floor is refused" {
  resting = with_parts(`"ledges":[{"name":"a","x":[0,1],"y":[0,1],"depth":0.7,"thickness":0.1}]`)
  expect Scene.read(resting.replace(":5}", ":0.8}")) fails Misfit { problem: :too_deep, .. }
}

type Millimeters = Int where 2 <= it <= 20_000

// Each scene is written with its lengths in millimeters, and is `over` past what's allowed.
test "each limit between lengths holds to the millimeter, whatever the lengths are" (
  a: Millimeters,
  b: Millimeters,
) {
  over = each(0, 1)
  (fields, side, first, second): (Str, Int, Int, Int) = each(
    (`"ripples":[{"wavelength":A,"height":B,"heading":0}]`, 99_000, 7 * a - over, a),
    (
      `"ripples":[],"line":{"x":A,"y":A,"length":0.001,"thickness":B}`,
      a + 2 * b,
      a + b + over,
      2 * b,
    ),
    (
      `"ripples":[],"ledges":[{"name":"a","x":[0,S],"y":[0,S],"depth":A,"thickness":B}]`,
      a + b + 1 - over,
      a,
      b,
    ),
    (
      `"ripples":[{"wavelength":999,"height":A,"heading":0},{"wavelength":999,"height":B,"heading":9}]`,
      a + b + 1 - over,
      2 * a,
      2 * b,
    ),
  )
  text = (
    `{"basin":{"length":S,"width":S,"depth":S},"sun":{"elevation":9,"azimuth":0},` + fields + `}`
  )
    .replace("S", "{side}e-3")
    .replace("A", "{first}e-3")
    .replace("B", "{second}e-3")
  expect is_accepted(text) == (over == 0)
}

fn is_accepted(text: Str) -> Bool {
  _ = Scene.read(text) catch _ { return false }
  true
}

test "the sun's lower edge may be just 0.1° high, whatever its width" {
  (hundredths, under) = (each(0..=100), each(0, 1))
  sun = "{100 + 5 * hundredths - under}e-3,\"width\":{hundredths}e-2"
  expect is_accepted(source(`"ripples":[]`).replace("60", sun)) == (under == 0)
}

type Grain = Int where 1 <= it <= 20
type Cells = Int where 1000 <= it <= 9000

// Returns a scene whose sizes are in cells, at a grain that's in millimeters.
fn in_cells(grain: Int, length: Int, width: Int, depth: Int, patch: Int) -> Text {
  `{"basin":{"length":L,"width":W,"depth":D},"gauge":{"patch":P},"grain":G,`
      .replace("L", "{length * grain}e-3")
      .replace("W", "{width * grain}e-3")
      .replace("D", "{depth * grain}e-3")
      .replace("P", "{patch * grain}e-3")
      .replace("G", "{grain}e-3")
    + `"sun":{"elevation":9,"azimuth":0},"ripples":[]}`
}

test "at any grain, a basin of any shape may have 200 million cells on its faces, and no more" (
  grain: Grain,
  sides: (Cells, Cells),
) {
  // The second has exactly as many.
  (length, width) = each(sides, (5000, 5000))
  deepest = (100_000_000 - length * width) / (length + width)
  expect is_accepted(in_cells(grain, length, width, deepest, 1))
  expect not is_accepted(in_cells(grain, length, width, deepest + 1, 1))
}

test "at any grain, the patch may be 4,000 cells across, and no more" (grain: Grain) {
  expect is_accepted(in_cells(grain, 1, 1, 1, 4000))
  expect not is_accepted(in_cells(grain, 1, 1, 1, 4001))
}

const nice: Str =
  `"site":{"latitude":43.7,"longitude":7.3,"utc_offset":2,"date":"2027-06-21","turn":9}`

test "a site's number at its limit is accepted, and one just past it is refused by name" {
  (field, usual, limit, past) = each(
    ("latitude", "43.7", "90", "90.01"),
    ("latitude", "43.7", "-90", "-90.01"),
    ("longitude", "7.3", "180", "180.01"),
    ("longitude", "7.3", "-180", "-180.01"),
    ("utc_offset", "2", "14", "14.01"),
    ("utc_offset", "2", "-12", "-12.01"),
    ("turn", "9", "360", "360.01"),
    ("turn", "9", "-360", "-360.01"),
    ("date", `"2027-06-21"`, `"2000-01-01"`, `"1999-12-31"`),
    ("date", `"2027-06-21"`, `"2099-12-31"`, `"2100-01-01"`),
  )
  was = "\"{field}\":{usual}"
  expect Scene.read(with_parts(nice).replace(was, "\"{field}\":{limit}")) succeeds
  expect refused_field(with_parts(nice).replace(was, "\"{field}\":{past}")) == "site.{field}"
}

fn refused_field(text: Str) -> Text? {
  _ = Scene.read(text) catch e {
    return match e {
      json.Error(error) => error.path
      Misfit(misfit) => misfit.name
    }
  }

  none
}

test "a site doesn't turn a sun whose angles are typed" {
  expect Scene.read(with_parts(nice)) == Scene.read(source(`"ripples":[]`))
}

test "at dawn, a time is accepted just when its rounded angles would be" {
  place = json.decode<Draft>(with_parts(nice)).site else panic("there's a site")
  (width, lowest) = each(("0", 0.1), ("0.53", 0.4), ("1", 0.6))

  // The sun rises at 05:55.
  for minutes in 345..=365 {
    (elevation, azimuth) = place.sun_angles(F64(minutes))
    [timed, typed] = [
      "\"time\":\"{LocalTime { minutes }}\"",
      "\"elevation\":{elevation.to_fixed(1)},\"azimuth\":{azimuth.to_fixed(1)}",
    ].map(
      sun => with_parts(nice).replace(`"elevation":60,"azimuth":180`, "{sun},\"width\":{width}")
    ) else panic("there are two")
    expect is_accepted(timed) == is_accepted(typed)
    expect is_accepted(timed) == (elevation >= lowest)
    if elevation >= lowest { expect Scene.read(timed).sun == Scene.read(typed).sun }
  }
}

test "a day runs from midnight to midnight in half hours, unless it says otherwise" {
  (fields, expected) = each(
    ("", "00:00 24:00 30"),
    (`"from":"23:59","every":1440`, "23:59 24:00 1440"),
    (`"to":"00:01","every":1`, "00:00 00:01 1"),
  )
  (_, day) = Scene.read(with_parts("{nice},\"day\":\{{fields}}")).day else panic("there's a day")
  expect "{day.from} {day.to} {day.slot_minutes}" == expected
}

test "a day that can't be followed is refused by name" {
  (fields, name) = each(
    (`"from":"12:00","to":"12:00"`, "day.from"),
    (`"from":"12:01","to":"12:00"`, "day.from"),
    (`"from":"24:00"`, "day.from"),
    (`"to":"00:00"`, "day.from"),
    (`"from":"noon"`, "day.from"),
    (`"to":"24:01"`, "day.to"),
    (`"every":0`, "day.every"),
    (`"every":1441`, "day.every"),
    (`"every":7.5`, "day.every"),
    (`"evry":30`, "day.evry"),
  )
  expect refused_field(with_parts("{nice},\"day\":\{{fields}}")) == name
}

test "a ripple's period may be from a millisecond to a day" {
  period = each(0.001, 2.0, 86_400.0)
  ripples = `"ripples":[{"wavelength":1,"height":0.02,"heading":90,"period":P}]`
  expect Scene.read(source(ripples.replace("P", "{period}"))).ripples[0].period == period
}

test "a patch of null isn't a number, and is refused" {
  expect Scene.read(with_parts(`"gauge":{"patch":null}`)) fails json.Error { .. }
}
