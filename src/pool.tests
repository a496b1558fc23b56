import ./samples { Block, Tenths }
import ./scene { Ledge, Step }
import ./space { unit }

type Lean = Int where -3 <= it <= 3

fn with_ledge() -> Pool {
  ledge = Ledge { name: "shelf", x: [1.0, 3.0], y: [1.0, 3.0], depth: 1.0, thickness: 2.0 }
  Pool.of(Scene { ..samples.still(4.0, 4.0, 4.0), ledges: [ledge] }, 0.0)
}

test "each face is met by a ray that comes toward it" {
  (facing, direction) = each(
    (Facing.up, vec(0.0, 0.0, 1.0)),
    (Facing.down, vec(0.0, 0.0, -1.0)),
    (Facing.north, vec(0.0, -1.0, 0.0)),
    (Facing.east, vec(-1.0, 0.0, 0.0)),
    (Facing.south, vec(0.0, 1.0, 0.0)),
    (Facing.west, vec(1.0, 0.0, 0.0)),
  )
  middle = vec(2.0, 2.0, 2.0)
  expect with_ledge().first_hit(Ray { origin: middle - direction * 1.5, direction })
    == Hit { face: Face(1, facing), distance: 0.5 }
  expect with_ledge().first_hit(Ray { origin: middle + direction * 1.25, direction })
    == Hit { face: Face(0, facing), distance: 0.75 }
}

test "a point on any face is where a ray meets it, and as far across and along as was asked" {
  pool = with_ledge()
  for face in pool.faces() {
    (point, away) = (pool.point_on(face, 0.25, 0.875), outward(face.facing))
    expect pool.first_hit(Ray { origin: point + away * 0.5, direction: -away })
      == Hit { face, distance: 0.5 }
    expect pool.on_face(face, point) == if face.part == 0 { (1.0, 3.5) } else { (0.5, 1.75) }
  }
}

test "a ray crosses only water, and stops at something solid or at the open top" (
  blocks: List<Block>,
  start: (Tenths, Tenths, Tenths),
  lean: (Lean, Lean, Lean),
) {
  scene = samples.cluttered(blocks)
  origin = vec(F64(start.0), F64(start.1), F64(start.2)) / 10.0
  if lean == (0, 0, 0) or samples.is_solid(scene, origin, 1e-9) { return }
  ray = Ray { origin, direction: unit(vec(F64(lean.0), F64(lean.1), F64(lean.2))) }
  hit = Pool.of(scene, 0.0).first_hit(ray)
  for part in 0..=100 {
    expect not samples.is_solid(scene, ray.at(hit.distance * F64(part) / 100.0), 1e-9)
  }

  end = ray.at(hit.distance)
  expect samples.is_solid(scene, end, -1e-9) or end.z.abs() < 1e-9
}

test "where two tops are level and overlap, the first that's listed gets the light" {
  ledge = Ledge { name: "shelf", x: [1.0, 3.0], y: [1.0, 3.0], depth: 1.0, thickness: 0.5 }
  pool = Pool.of(Scene { ..samples.still(4.0, 4.0, 4.0), ledges: [ledge, ledge] }, 0.0)
  expect pool.first_hit(Ray { origin: vec(2.0, 2.0, 0.0), direction: vec(0.0, 0.0, 1.0) }).face.part
    == 1
}

test "a millimeter between steps is water, a rounding error isn't, and a ledge can fill a hollow" {
  (from, thickness, deepest) =
    each((0.301, 0.9, 4.0), (0.1 + 0.2, 0.9, 3.0), (0.3, 1.0, 2.0), (0.3, 1.5, 2.0))
  whole = [0.0, 4.0]
  scene = Scene {
    ..samples.still(4.0, 4.0, 4.0),
    steps: [
      Step { name: "high", x: [0.0, 0.3], y: whole, depth: 1.0 },
      Step { name: "low", x: [from, 4.0], y: whole, depth: 3.0 },
    ],
    ledges: [Ledge { name: "slab", x: whole, y: whole, depth: 2.0, thickness }],
  }

  expect Pool.of(scene, 0.0).deepest_water() == deepest
}
