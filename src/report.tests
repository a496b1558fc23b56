import ./account { account_of }
import ./contrast { Reading }
import ./samples
import ./scene { Gauging, Ledge, Line, Ripple, Scene, Step, Sun, Timing }
import ./tables { bundles }

fn surfaces_of(scene: Scene) -> List<List<Text>> {
  study = Study.of(scene)
  tables.rows(faces(study.pool, account_of(study)), "Where")
}

test "the sun lights the wall that's across from it, and the side of a solid that's toward it" {
  (azimuth, wall, side) = each(
    (0.0, "south wall", "north side"),
    (90.0, "west wall", "east side"),
    (180.0, "north wall", "south side"),
    (270.0, "east wall", "west side"),
  )
  rows = surfaces_of(Scene {
    ..samples.still(3.0, 3.0, 1.0),
    steps: [Step { name: "block", x: [1.0, 1.4], y: [1.0, 1.4], depth: 0.6 }],
    ledges: [Ledge { name: "shelf", x: [1.6, 2.0], y: [1.6, 2.0], depth: 0.2, thickness: 0.1 }],
    line: Line { x: 1.2, y: 1.8, length: 0.5, thickness: 0.1 },
    sun: Sun { elevation: 45.0, azimuth, width: 0.0 },
    grain: 0.1,
  })

  expect rows.map(row => row[0]) == [
    "floor",
    wall,
    "block, top",
    "block, {side}",
    "shelf, top",
    "shelf, underside",
    "shelf, {side}",
    "guide line, top",
    "guide line, {side}",
  ]
}

test "under still water, a longer loop has more bundles, but the same sunlit areas and peaks" {
  scene = Scene {
    ..samples.still(3.0, 2.0, 1.0),
    ledges: [Ledge { name: "shelf", x: [1.0, 2.0], y: [0.5, 1.0], depth: 0.0, thickness: 0.1 }],
    sun: Sun { elevation: 45.0, azimuth: 180.0, width: 0.0 },
    grain: 0.1,
  }

  once = surfaces_of(scene)
  frames = each(2, 5)
  looped = surfaces_of(Scene { ..scene, timing: Timing { frames } })
  expect looped.size == once.size == 5
  for at, row in looped {
    expect bundles(row) == frames * bundles(once[at])
    expect row[2..] == once[at][2..]
  }

  // The shelf's top is awash, and so gets just what the deck does. Its shadow misses the wall.
  expect looped[1][0] == "north wall" and looped[1][2] == "3.00 m²"
  expect looped[2][0] == "shelf, top" and looped[2][2..] == ["0.50 m²", "1.0×"]
}

test "a ledge's top is listed even in the dark, and a step's isn't" {
  rows = surfaces_of(Scene {
    ..samples.still(1.0, 1.0, 1.0),
    steps: [Step { name: "block", x: [0.0, 1.0], y: [0.0, 1.0], depth: 0.8 }],
    ledges: [("lid", 0.0), ("shelf", 0.5)].map(((name, depth)) => {
      Ledge { name, x: [0.0, 1.0], y: [0.0, 1.0], depth, thickness: 0.1 }
    }),
  })

  expect rows[0][0] == "lid, top"
  expect rows[1..] == ["lid, underside", "shelf, top", "shelf, underside"].map(name => {
    List.filled_by(4, at => Text([name, "0", "0.00 m²", "0.0×"][at]))
  })
}

test "each fate is listed with its own count and share" {
  // The three colors average 2.06% reflected, and 32.3% of the rest is absorbed in four meters.
  account =
    account_of(Study.of(Scene { ..samples.still(2.0, 2.0, 4.0), sun: samples.point_overhead }))
  rows = tables.rows(fates(account), "Bundles")
  expect rows.map(row => "{row[0]} {row[2]}")
    == ["reflected 2.1%", "absorbed 31.6%", "landed 66.3%", "all 100.0%"]
  expect rows.map(row => bundles(row))
    == [account.reflected, account.absorbed, account.landed, account.bundles]
}

test "a basin that's too small to catch a bundle has no shares" {
  rows = tables.rows(fates(account_of(Study.of(samples.still(0.001, 0.001, 1.0)))), "Bundles")
  expect rows.size == 4 and rows.all(row => row[1..] == ["0", "-"])
}

test "a ripple's period is the loop's length over its cycles" {
  study = Study.of(Scene {
    ..samples.still(1.0, 1.0, 10.0),
    ripples: [1.56, 0.39].map(wavelength => Ripple { wavelength, height: 0.01, heading: 0.0 }),
    timing: Timing { seconds: 3.3, frames: 30 },
  })

  expect ripples(study).starts_with("Ripples, in a loop of 3.3 s and 30 frames\n")
  expect tables.rows(ripples(study), "Ripples").map(row => row.join("|"))
    == ["1.56 m|3|1.100 s|1.000 s", "0.39 m|7|0.471 s|0.499 s"]
}

test "each verdict names the sharpest depth, and only speaks of the floor when that's it" {
  (contrasts, expected) = each(
    ([700_000, 200_000, 100_000], "Sharpest at 1.00 m, where the contrast is 0.700."),
    ([100_000, 800_000, 800_000], "Sharpest at 2.00 m, where the contrast is 0.800."),
    (
      [100_000, 200_000, 900_000],
      "Sharpest at 3.00 m, where the contrast is 0.900. That's the floor, so the light may come to a focus deeper still.",
    ),
  )
  readings = List.filled_by(3, at => Reading { depth: F64(at + 1), millionths: contrasts[at] })
  expect verdict(Survey.of(readings)) == expected
  expect day_verdict(Survey.of(readings)) == expected.replace("Sharpest", "Over the day, sharpest")
}

// Returns the depths in the table of contrasts.
fn depth_labels(floor: F64, spacing: F64) -> List<Text> {
  scene = Scene { ..samples.still(0.1, 0.1, floor), gauge: Gauging { spacing, patch: 0.1 } }
  printed = contrasts("Contrast", contrast.measure(Study.of(scene)))
  tables.rows(printed, "Contrast").map(row => row[0])
}

test "a floor that's a hair below a gauged depth isn't listed twice" {
  expect depth_labels(0.5004, 0.25) == ["0.25 m", "0.50 m"]
}

type TenthsOfMillimeter = Int where 10 <= it <= 200

test "each row of contrasts has a depth of its own, and the last is the floor" (
  floor: TenthsOfMillimeter,
  spacing: TenthsOfMillimeter,
) {
  labels = depth_labels(F64(floor) / 1e4, F64(spacing) / 1e4)
  expect Set.of(labels).size == labels.size >= floor / spacing - 1
  expect labels.last() == meters(F64(floor) / 1e4)
}

test "there's a note if a crest's shadow can be longer than a quarter of the gauge" {
  // These crests add up to 0.1 m, whose shadow is a meter long when the sun is 5.71° high.
  (elevation, patch, is_noted) = each((5.8, 4.0, false), (5.6, 4.0, true), (5.6, 4.2, false))
  study = Study.of(Scene {
    ..samples.still(1.0, 1.0, 5.0),
    ripples: [0.0, 70.0].map(heading => Ripple { wavelength: 2.0, height: 0.1, heading }),
    sun: Sun { elevation, azimuth: 0.0 },
    gauge: Gauging { patch },
  })

  expect ripples(study).contains("Note: the crests' shadows are too long") == is_noted
}

test "a wide sun also grazes the walls that run toward it, but never the one that's behind it" {
  sun = Sun { elevation: 45.0, azimuth: 180.0 }
  rows = surfaces_of(Scene { ..samples.still(3.0, 3.0, 1.0), sun })
  expect rows.map(row => row[0]) == ["floor", "west wall", "north wall", "east wall"]
  expect bundles(rows[1]) + bundles(rows[3]) < bundles(rows[2]) / 100
}
