import ./samples
import ./scene { Gauging, Scene }

type Count = Int where 1 <= it <= 300

test "the tiles run from shallow to deep, with none twice" (readings: Count, pick: u16) {
  shown = choose(readings, Int(pick) % readings)
  expect shown.size == min(readings, 7)
  expect shown.is_sorted() and Set.of(shown).size == shown.size
  expect shown.all(at => 0 <= at < readings)
}

test "an axis is marked at round numbers" {
  expect ticks(1.9, 5.0) == [0.0, 0.5, 1.0, 1.5]
  expect ticks(0.3, 5.0) == [0.0, 0.1, 0.2, 0.3]
  expect ticks(40.0, 5.0) == [0.0, 10.0, 20.0, 30.0, 40.0]
}

test "the sharpest depth is named, and is the only one in gold" {
  study = Study.of(Scene { ..samples.still(1.0, 1.0, 3.0), gauge: Gauging { patch: 0.2 } })
  readings = [(1.0, 200_000), (2.0, 900_000), (3.0, 500_000)].map(((depth, millionths)) => Reading {
    depth,
    millionths,
  })

  drawn = svg(study, Survey.of(readings))
  expect drawn.contains("Sharpest at 2.00 m, where the contrast is 0.900.")
  expect drawn.count("<image") == 3
  for (color, label) in [(pale, "1.00 m"), (gold, "2.00 m"), (pale, "3.00 m")] {
    expect drawn.contains("fill=\"{color}\">{label}<")
  }
}
