import math { pi }
import ./samples { Block }
import ./scene { Ledge, Line, Ripple, Scene, Step, Sun }
import ./space { Vec, bearing, vec }
import ./study { Study }

type Degrees = Int where 1 <= it <= 90
type TenthsOfDegree = Int where 0 <= it <= 10

// At the samples' grain, this many bundles of each color fall on a square meter.
const deck = 6400.0

fn expose(scene: Scene) -> Exposure { Study.of(scene).expose(0) }

fn Exposure.floor_light(self, x: F64, y: F64) -> F64 {
  @sheet(Face(0, :up), :blue).density_at(x, y) / deck
}

test "still water reflects and absorbs the shares that physics gives" {
  exposure = expose(Scene { ..samples.still(3.0, 2.0, 4.0), sun: samples.point_overhead })
  total = F64(exposure.bundles)
  expect (total / (3.0 * 6.0 * deck) - 1.0).abs() < 0.001
  expect (F64(exposure.reflected) / total - 0.0205).abs() < 0.001
  for (color, left) in [(Color.red, 0.3396), (Color.green, 0.7866), (Color.blue, 0.9048)] {
    expect (F64(exposure.sheet(Face(0, :up), color).bundles) / (total / 3.0) - 0.9795 * left).abs()
      < 0.002
  }
}

test "shadows fall where the bent light puts them" {
  // From 30 degrees up in the west, light moves 0.85 m east for each meter that it sinks.
  exposure = expose(Scene {
    ..samples.still(5.0, 2.0, 2.0),
    sun: Sun { elevation: 30.0, azimuth: 270.0 },
    ledges: [Ledge { name: "shelf", x: [2.0, 3.0], y: [0.0, 1.0], depth: 0.9, thickness: 0.1 }],
    line: Line { x: 2.0, y: 1.5, length: 1.0, thickness: 0.2 },
  })

  for (x, y) in [(1.6, 0.5), (2.95, 0.5), (3.85, 0.5), (2.9, 1.5), (3.7, 1.5)] {
    expect exposure.floor_light(x, y) == 0.0
  }

  for (x, y) in [(1.8, 0.5), (2.75, 0.5), (4.05, 0.5), (2.6, 1.5), (3.9, 1.5), (3.3, 1.3)] {
    expect (exposure.floor_light(x, y) - 0.88).abs() < 0.1
  }

  // The east wall is lit, and the west wall isn't.
  expect exposure.sheet(Face(0, :west), :blue).density_at(1.0, 1.0) / deck > 0.65
  expect exposure.sheet(Face(0, :east), :blue).bundles == 0
}

test "light gathers below a crest, and thins below a trough" {
  ripple = Ripple { wavelength: 1.0, height: 0.1, heading: 90.0 }
  exposure = expose(Scene { ..samples.still(3.0, 1.0, 2.0), ripples: [ripple] })
  expect exposure.floor_light(1.25, 0.5) > 3.0
  expect exposure.floor_light(1.75, 0.5) < 0.6
}

test "in any pool, the counts add up and no light is under or inside anything" (
  blocks: [Block; 3],
  elevation: Degrees,
  azimuth: Degrees,
  width: TenthsOfDegree,
) {
  sun = Sun { elevation: F64(elevation), azimuth: F64(azimuth * 4), width: F64(width) / 10.0 }
  scene = Scene { ..samples.cluttered(blocks), sun, grain: 0.2 }
  Study { water, pool, sunlight, .. } = Study.of(scene)
  surface = water.surface(0)
  var fates = List<Fate>()
  for spot in sunlight.spots {
    arrival = sunlight.arrive(pool, surface, spot)
    for color in Color.all {
      fate = sunlight.fate(pool, arrival, spot, color)
      fates.push(fate)
      if arrival is :wet(entry, _, _) and fate is :landed(landing) {
        spread = landing.spread else [landing.point; 4]
        expect spread[0] == landing.point
        for point in spread {
          expect point.z >= entry.z
          for part in 0..=25 {
            expect not samples.is_solid(scene, entry.mix(point, F64(part) / 25.0), 1e-9)
          }
        }
      }
    }
  }

  exposure = Exposure.of(pool, sunlight, surface)
  expect exposure.reflected == fates.count(fate => fate is :reflected)
  expect exposure.absorbed == fates.count(fate => fate is :absorbed)
  expect exposure.landed == fates.count(fate => fate is :landed(_))
  for part in 0..pool.parts.size { expect exposure.sheet(Face(part, :down), :blue).bundles == 0 }
}

// A plain model of blue light from a sun 50° high, under still water. It works backward from a
// place on a face that looks `outward`, and returns the light there as a multiple of the deck's.
fn plain_light(scene: Scene, place: Vec, outward: Vec) -> F64 {
  bent = (40.0.to_radians().sin() / 1.338).asin()
  to_sun = bearing(scene.sun.azimuth) * bent.sin() - vec(0.0, 0.0, bent.cos())
  distance = place.z / bent.cos()
  for step in 0..60 {
    if samples.is_solid(scene, place + to_sun * (distance * (F64(step) + 0.1) / 59.1), 0.0) {
      return 0.0
    }
  }

  0.975 * (-0.025 * distance).exp() * max(to_sun.dot(outward), 0.0) / bent.cos()
}

// Returns the way that a face looks, and a place on it. `across` and `along` run from 0 to 1: east
// and north on a level face, and east or north and then down on an upright one.
fn on_box(part: pool.Part, facing: Facing, across: F64, along: F64) -> (Vec, Vec) {
  (near, far) = if part.kind == :basin { (1.0, 0.0) } else { (0.0, 1.0) }
  (outward, share) = match facing {
    :up => (vec(0.0, 0.0, -1.0), vec(across, along, near))
    :down => (vec(0.0, 0.0, 1.0), vec(across, along, far))
    :north => (vec(0.0, 1.0, 0.0), vec(across, far, along))
    :south => (vec(0.0, -1.0, 0.0), vec(across, near, along))
    :east => (vec(1.0, 0.0, 0.0), vec(far, across, along))
    :west => (vec(-1.0, 0.0, 0.0), vec(near, across, along))
  }

  (outward, part.low + (part.high - part.low).times(share))
}

test "each quarter of each face has the light that a plain model finds by looking back at the sun" {
  scene = Scene {
    ..samples.still(2.4, 2.0, 1.6),
    sun: Sun { elevation: 50.0, azimuth: each(35.0, 125.0, 215.0, 305.0) },
    steps: [Step { name: "block", x: [0.6, 1.2], y: [0.6, 1.4], depth: 0.8 }],
    ledges: [Ledge { name: "shelf", x: [1.0, 1.8], y: [0.8, 1.2], depth: 0.2, thickness: 0.4 }],
  }

  study = Study.of(scene)
  exposure = study.expose(0)
  for at, part in study.pool.parts {
    for facing in Facing.all {
      sheet = exposure.sheet(Face(at, facing), :blue)
      var errors = [0.0; 4]
      for row in 0..sheet.rows {
        for column in 0..sheet.columns {
          across = (F64(column) + 0.5) / F64(sheet.columns)
          along = (F64(row) + 0.5) / F64(sheet.rows)
          (outward, place) = on_box(part, facing, across, along)
          gathered = sheet.density(sheet.cell(column, row)) / deck
          quarter = 2 * row / sheet.rows * 2 + 2 * column / sheet.columns
          errors[quarter] += gathered - plain_light(scene, place, outward)
        }
      }

      expect errors.all(error => error.abs() * 4.0 / F64(sheet.cells.size) < 0.05)
    }
  }
}

test "a shadow's edge is soft, by how much of the disc the ledge hides from each place" {
  depth = each(0.1, 20.0)
  exposure = expose(Scene {
    ..samples.still(2.0, 33.0, 40.0),
    sun: Sun { elevation: 90.0, azimuth: 0.0, width: 1.0 },
    ledges: [Ledge { name: "shelf", x: [0.0, 1.0], y: [0.0, 33.0], depth, thickness: 0.01 }],
  })

  radius = (40.0 - depth) * 0.5.to_radians() / 1.338
  for step in -7..7 {
    beyond = 0.025 + 0.05 * F64(step)

    // A cell gathers light from as far as its neighbors' middles.
    seen = [-0.75, -0.5, -0.25, 0.0, 0.25, 0.5, 0.75].sum(aside => {
      edge = ((beyond + 0.05 * aside) / radius).clamp(-1.0, 1.0)
      (0.5 + (edge.asin() + edge * (1.0 - edge * edge).sqrt()) / pi) * (1.0 - aside.abs()) / 4.0
    })

    light = List.filled_by(640, row => exposure.floor_light(1.0 + beyond, 0.525 + 0.05 * F64(row)))
    expect (light.sum() / 640.0 / (0.979 * (-0.025 * 40.0).exp()) - seen).abs() < 0.01
  }
}

const example: Str = embed "../examples/freediving.json"

// Returns each color's speckle on a floor under the example's sun and ripples. That's how far its
// cells are from what nine times as many bundles would give, on a scale that's like the eye's.
fn speckle(depth: F64, width: F64) -> List<F64> {
  pool = Scene.read(example)
  scene = Scene {
    ..samples.still(1.4 + 0.2 * depth, 1.4 + 0.31 * depth, depth),
    sun: Sun { ..pool.sun, width },
    ripples: pool.ripples,
  }

  usual = expose(Scene { ..scene, grain: 0.025 })
  fine = expose(Scene { ..scene, grain: 0.025 / 3.0 })
  Color.all.map(color => {
    (floor, truth) = (usual.sheet(Face(0, :up), color), fine.sheet(Face(0, :up), color))
    var squares = 0.0

    // The light falls in the northwest corner.
    for column in 4..44 {
      for row in floor.rows - 44..floor.rows - 4 {
        var total = 0
        for east in -2..=2 {
          for north in -2..=2 {
            weight = (3 - east.abs()) * (3 - north.abs())
            total += weight * truth.cell(3 * column + 1 + east, 3 * row + 1 + north)
          }
        }

        squares += (F64(floor.cell(column, row)).sqrt() - (F64(total) / 81.0).sqrt()).powi(2)
      }
    }

    squares.sqrt()
  })
}

test "the example's net is no grainier under the usual sun than under a point" {
  set_time_limit(120s)
  depth = each(2.5, 7.5)
  (usual, point) = (speckle(depth, 0.53), speckle(depth, 0.0))
  for color in 0..3 { expect usual[color] <= point[color] }
}
