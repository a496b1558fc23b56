import ./pool { Facing }
import ./samples
import ./scene { Day, Gauging, Ledge, Scene }
import ./study { Study }

test "each cell is drawn where a diver sees it, on the scale that all the maps share" {
  // Each face has two rows of three cells, which a sheet lists from low to high.
  (facing, expected) = each(
    (Facing.up, [30, 40, 50, 0, 10, 20]),
    (Facing.south, [0, 10, 20, 30, 40, 50]),
    (Facing.east, [0, 10, 20, 30, 40, 50]),
    (Facing.north, [20, 10, 0, 50, 40, 30]),
    (Facing.west, [20, 10, 0, 50, 40, 30]),
  )
  pool = Pool.of(samples.still(1.0, 1.0, 1.0), 0.0)
  face = FaceHours { part: 0, facing, columns: 3, minutes: [0, 10, 20, 30, 40, 50] }
  expect paint(face, Outline.of(pool.basin(), facing), 100).ppm()
    == Picture
      .paint(3, 2, (x, y) => {
        minutes = expected[3 * y + x]
        if minutes == 0 { shade } else { sunny(F64(minutes) / 100.0) }
      })
      .ppm()
}

test "more hours are brighter, and a single minute is far from shade" {
  levels = List.filled_by(1440, at => sunny(F64(at + 1) / 1440.0).dot(vec(0.2126, 0.7152, 0.0722)))
  expect levels[0] > 0.05 and shade.length() == 0.0
  for at in 1..1440 { expect levels[at - 1] < levels[at] }
}

test "an edge is marked at round numbers, or with less room at its ends or its middle" {
  expect marks_along(Edge { axis: 0, first: 9.0, last: 5.5 }, 4.0) == [6.0, 7.0, 8.0, 9.0]
  expect marks_along(Edge { axis: 0, first: 7.785, last: 7.815 }, 0.03) == [7.8]
  expect marks_along(Edge { axis: 2, first: 0.1, last: 0.9 }, 1.0) == [0.1, 0.9]
  expect marks_along(Edge { axis: 1, first: 9.0, last: 0.0 }, 1.6) == [0.0, 9.0]
}

test "a name is drawn as text, whatever is in it, and still water's rim is at 0" {
  ledge = Ledge { name: "<a> & b", x: [0.0, 1.0], y: [0.5, 1.0], depth: 0.2, thickness: 0.1 }
  study = Study.of(Scene {
    ..samples.still(1.0, 1.0, 1.0),
    ledges: [ledge],
    gauge: Gauging { patch: 0.25 },
    grain: 0.25,
  })

  drawn = svg(study.pool, daylight.follow(study, samples.nice, Day { slot_minutes: 1440 }))
  expect drawn.contains(">&lt;a&gt; &amp; b, top</text>")
  expect drawn.contains(">x 0 to 1 m across, and depth 0 to 1 m down</text>")
  expect not drawn.contains("Nothing is sunlit") and not drawn.contains("underside")
}

test "a map keeps its proportions and fills its box, and a slender one grows until it shows" {
  (length, depth, expected) = each(
    (1000.0, 0.5, (420.0, 0.21)),
    (2.0, 4.0, (210.0, 420.0)),
    (0.02, 20.0, (1.0, 1000.0)),
    (0.02, 60.0, (0.56, 1680.0)),
  )
  face = FaceHours { part: 0, facing: :south, columns: 1, minutes: [0] }
  frame = Frame.of(Pool.of(samples.still(length, 1.0, depth), 0.0), face, 0.0, 0.0)
  expect (frame.width, frame.height) == expected
}
