import ./cautions
import ./samples as scenes
import ./scene { Ledge, Line, Point, Scene, Sun, View }
import ./space { unit }

// A ledge covers the west half of the pool.
fn view_of(from: Point, toward: Point, sun: Sun) -> Picture {
  study = Study.of(Scene {
    ..scenes.still(2.0, 2.0, 3.0),
    ledges: [Ledge { name: "shelf", x: [0.0, 1.0], y: [0.0, 2.0], depth: 0.5, thickness: 0.1 }],
    sun,
    view: View { from, toward, angle: 60.0, width: 8, height: 8 },
  })

  draw(study, Camera.of(study), 0, study.expose(0))
}

fn green_at(picture: Picture, x: Int, y: Int) -> Int {
  picture.bytes[(y * picture.width + x) * 3 + 1]
}

const noon: Sun = Sun { elevation: 90.0, azimuth: 0.0 }

test "looking down, the floor is bright beside the ledge and dim below it" {
  picture = view_of([1.0, 1.0, 2.0], [1.0, 1.0, 3.0], noon)
  expect 20 < green_at(picture, 1, 3) < 80
  expect green_at(picture, 6, 3) > 150
}

test "looking up, the sky is bright, and the underside is as dim wherever the sun is" {
  at_noon = view_of([1.0, 1.0, 1.5], [1.0, 1.0, 0.0], noon)
  at_dawn = view_of([1.0, 1.0, 1.5], [1.0, 1.0, 0.0], Sun { elevation: 10.0, azimuth: 90.0 })
  expect green_at(at_noon, 6, 3) > 150
  expect green_at(at_noon, 1, 3) < 60
  expect green_at(at_noon, 1, 3) == green_at(at_dawn, 1, 3)
}

// The sun is 30° high in the south, so its light sinks at 40.5° from straight down.
fn sunny() -> Study {
  Study.of(Scene {
    ..scenes.still(2.0, 4.0, 2.0),
    ledges: [Ledge { name: "shelf", x: [0.0, 1.0], y: [2.0, 3.0], depth: 0.5, thickness: 1.0 }],
    line: Line { x: 1.8, y: 1.0, length: 1.0, thickness: 0.2 },
    sun: Sun { elevation: 30.0, azimuth: 180.0 },
    grain: 0.1,
  })
}

fn looking(study: Study, look: fn(Sight)) {
  exposure = study.expose(0)
  look(Sight { study, exposure, surface: study.water.surface(0) })
}

test "a face is drawn with the direct light that reaches it, color by color" {
  // A level face gets the 94% that enters the water, and an upright one 0.85 of that.
  (part, facing, x, y, depth, share) = each(
    (0, Facing.up, 1.3, 3.5, 2.0, 0.94),
    (0, Facing.south, 1.3, 1.0, 1.0, 0.8),
    (1, Facing.up, 0.3, 0.5, 0.5, 0.94),
    (1, Facing.south, 0.3, 0.5, 1.0, 0.8),
    (1, Facing.north, 0.3, 0.5, 1.0, 0.0),
    (1, Facing.down, 0.3, 0.5, 1.5, 0.0),
  )
  looking(sunny(), sight => {
    face = Face(part, facing)
    light = per_color(color => {
      [-0.2, -0.1, 0.0, 0.1, 0.2].sum(aside => sight.direct(face, color, x + aside, y)) / 5.0
    })

    expected = vec(0.27, 0.06, 0.025).map(rate => share * (-rate * depth / 0.76).exp())
    expect (light - expected).length() <= 0.06 * share
  })
}

test "from far off, the surface is a perfect mirror" {
  looking(sunny(), sight => {
    place = vec(1.3, 0.3, 0.0)
    seen = sight.overhead(place, unit(vec(0.0, 1.7, -1.0)))
    expect (seen - sight.along(Ray { origin: place, direction: unit(vec(0.0, 1.7, 1.0)) })).length()
      < 1e-9
  })
}

test "from below, the sun is seen where its bent light comes from" {
  looking(sunny(), sight => {
    southward = List.filled_by(97, at => at - 48).max_by(degrees => {
      angle = F64(degrees).to_radians()
      sight.overhead(vec(1.3, 0.5, 0.0), vec(0.0, -angle.sin(), -angle.cos())).y
    })

    expect southward == 40
  })
}

test "the guide line is yellow, with a black mark at each meter" {
  looking(sunny(), sight => {
    north = vec(0.0, 1.0, 0.0)
    between = sight.along(Ray { origin: vec(1.8, 0.8, 0.5), direction: north })
    mark = sight.along(Ray { origin: vec(1.8, 0.8, 0.97), direction: north })
    expect min(between.x, between.y) > 10.0 * between.z
    expect mark.length() < 0.05
  })
}

type Centimeters = Int where 1 <= it <= 60

test "the wall just below a ledge is drawn with no direct light, unless the report has a note" (
  top: Centimeters,
  thick: Centimeters,
  below: Centimeters,
) {
  (depth, thickness) = (F64(top) / 100.0, F64(thick) / 100.0)
  study = Study.of(Scene {
    ..scenes.still(0.3, 1.0, F64(top + thick + below) / 100.0),
    ledges: [Ledge { name: "lid", x: [0.0, 0.3], y: [0.0, 1.0], depth, thickness }],
    sun: Sun { elevation: 30.0, azimuth: 180.0 },
    grain: 0.1,
  })

  looking(study, sight => {
    wall = Face(0, :south)
    expect sight.direct(wall, :blue, 0.15, depth + thickness) == 0.0
      or cautions.about_part(study.pool.parts[1], 0.1) == :leaks
  })
}
