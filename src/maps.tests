import ./pool { Facing }
import ./samples
import ./scene { Day, Gauging, Ledge, Line, Scene }
import ./study { Study }

test "each cell is drawn where a diver sees it, on the scale that all the maps share" {
  // Each face has two rows of three cells, which a sheet lists from low to high.
  (facing, expected) = each(
    (Facing.up, [30, 40, 50, 0, 10, 20]),
    (Facing.south, [0, 10, 20, 30, 40, 50]),
    (Facing.east, [0, 10, 20, 30, 40, 50]),
    (Facing.north, [20, 10, 0, 50, 40, 30]),
    (Facing.west, [20, 10, 0, 50, 40, 30]),
  )
  pool = Pool.of(samples.still(1.0, 1.0, 1.0), 0.0)
  hours = FaceHours { face: Face(0, facing), columns: 3, minutes: [0, 10, 20, 30, 40, 50] }
  expect paint(hours, Outline.of(pool, hours.face), 100).ppm()
    == Picture
      .paint(3, 2, (x, y) => {
        minutes = expected[3 * y + x]
        if minutes == 0 { shade } else { sunny(F64(minutes) / 100.0) }
      })
      .ppm()
}

test "more hours are brighter, and a single minute is far from shade" {
  levels = List.filled_by(1440, at => sunny(F64(at + 1) / 1440.0).dot(vec(0.2126, 0.7152, 0.0722)))
  expect levels[0] > 0.05 and shade.length() == 0.0
  for at in 1..1440 { expect levels[at - 1] < levels[at] }
}

test "an edge is marked at round numbers, or with less room at its ends or its middle" {
  expect marks_along(Edge { axis: 0, first: 9.0, last: 5.5 }, 4.0) == [6.0, 7.0, 8.0, 9.0]
  expect marks_along(Edge { axis: 0, first: 7.785, last: 7.815 }, 0.03) == [7.8]
  expect marks_along(Edge { axis: 2, first: 0.1, last: 0.9 }, 1.0) == [0.1, 0.9]
  expect marks_along(Edge { axis: 1, first: 9.0, last: 0.0 }, 1.6) == [0.0, 9.0]
}

test "a name is drawn as text, whatever is in it, and still water's rim is at 0" {
  ledge = Ledge { name: "<a> & b", x: [0.0, 1.0], y: [0.5, 1.0], depth: 0.2, thickness: 0.1 }
  study = Study.of(Scene {
    ..samples.still(1.0, 1.0, 1.0),
    ledges: [ledge],
    gauge: Gauging { patch: 0.25 },
    grain: 0.25,
  })

  drawn = svg(study.pool, daylight.follow(study, samples.nice, Day { slot_minutes: 1440 }))
  expect drawn.contains(">&lt;a&gt; &amp; b, top</text>")
  expect drawn.contains(">x 0 to 1 m across, and depth 0 to 1 m down</text>")
  expect not drawn.contains("Nothing is sunlit") and not drawn.contains("underside")
}

fn placed_wall(length: F64, depth: F64) -> Placement {
  face = Face(0, :south)
  Placement.of(Pool.of(samples.still(length, 1.0, depth), 0.0), face, 0.0, 0.0)
}

fn Placement.is_labeled(self) -> Bool { @scale_label().xml().contains(">not to scale</text>") }

test "a map fills its box, and a slender one is widened to a twentieth of its length" {
  (length, depth, expected) = each(
    (1000.0, 0.5, (420.0, 21.0)),
    (2.0, 4.0, (210.0, 420.0)),
    (0.03, 6.6, (21.0, 420.0)),
    (0.02, 20.0, (50.0, 1000.0)),
    (0.02, 60.0, (84.0, 1680.0)),
  )
  placed = placed_wall(length, depth)
  expect (placed.width, placed.height) == expected
}

type Millimeters = Int where 1 <= it <= 40_000

test "either way up, a map is labeled just if it's over twenty to one, and is otherwise to scale" (
  short: Millimeters,
  extra: Millimeters,
) {
  long = each(short, short + extra, 20 * short - 1, 20 * short, 20 * short + 1, 1_000_000)
  (length, depth) = each((short, long), (long, short))
  placed = placed_wall(F64(length) / 1e3, F64(depth) / 1e3)
  ratio = if length > depth { placed.width / placed.height } else { placed.height / placed.width }
  expect (ratio - min(F64(long) / F64(short), 20.0)).abs() < 1e-6
  expect placed.is_labeled() == (long > 20 * short)
}

test "a line that's just twenty times as long as it's thick isn't labeled, wherever it hangs" {
  line = Line { x: F64(each(1..30)) / 10.0, y: 1.0, length: 2.0, thickness: 0.1 }
  pool = Pool.of(Scene { ..samples.still(3.0, 3.0, 3.0), line }, 0.0)
  face = Face(1, :south)
  expect not Placement.of(pool, face, 0.0, 0.0).is_labeled()
}
