import ./camera { Camera }
import ./pool { Facing }
import ./samples { Block }
import ./scene { Ledge, Scene, Step, View }
import ./space { Ray, vec }
import ./study { Study }

const mapped: [Facing; 5] = [:up, :north, :east, :south, :west]

// Returns the place in the scene that's drawn at these shares of a face's map.
fn place_at(pool: Pool, face: Face, across: F64, down: F64) -> Vec {
  part = pool.parts[face.part]
  outline = Outline.of(pool, face)
  is_high = (outward(face.facing).dot(vec(1.0, 1.0, 1.0)) > 0.0) != (part.kind == :basin)
  corner = if is_high { part.high } else { part.low }
  var place = [corner.x, corner.y, corner.z]
  for (edge, share) in [(outline.across, across), (outline.down, down)] {
    place[edge.axis] = edge.first + (edge.last - edge.first) * share
  }

  vec(place[0], place[1], place[2])
}

test "the floor and each wall lie on their maps as a camera that faces them sees them" {
  facing = mapped[each(0..5)]
  toward = vec(1.0, 1.0, 1.0) - outward(facing)
  view = View {
    from: [1.0, 1.0, 1.0],
    toward: [toward.x, toward.y, toward.z],
    angle: 90.0,
    width: 8,
    height: 8,
  }

  study = Study.of(Scene { ..samples.still(2.0, 2.0, 2.0), view, grain: 1.0 })
  for (x, y) in [(1.0, 2.0), (7.0, 3.0), (2.0, 6.0)] {
    ray = Camera.of(study).ray(x, y)
    seen = ray.at(study.pool.first_hit(ray).distance)
    expect (seen - place_at(study.pool, Face(0, facing), x / 8.0, y / 8.0)).length() < 1e-9
  }
}

test "a solid's map has the scene's meters, and not its own" {
  ledge = Ledge { name: "shelf", x: [1.0, 3.0], y: [2.0, 2.5], depth: 0.5, thickness: 0.25 }
  pool = Pool.of(Scene { ..samples.still(4.0, 3.0, 2.0), ledges: [ledge] }, 0.0)
  ends = mapped.map(facing => {
    outline = Outline.of(pool, Face(1, facing))
    "{outline.across.first}>{outline.across.last} {outline.down.first}>{outline.down.last}"
  })

  expect ends == ["1>3 2.5>2", "3>1 0.5>0.75", "2>2.5 0.5>0.75", "1>3 0.5>0.75", "2.5>2 0.5>0.75"]
}

test "a place is buried just if light that's aimed at it from close by can't land on it" (
  blocks: [Block; 4],
) {
  pool = Pool.of(Scene { ..samples.cluttered(blocks), line: none }, 0.05)
  for part in 0..pool.parts.size {
    for facing in mapped {
      rectangles = buried(pool, Face(part, facing))
      for spot in 0..25 {
        (x, y) = (F64(spot % 5) * 0.2 + 0.0731, F64(spot / 5) * 0.2 + 0.1137)
        origin = place_at(pool, Face(part, facing), x, y) + outward(facing) * 0.001

        // A side that's against a wall is never sunlit, and so has no map.
        if not (0.0 < origin.x < 1.0 and 0.0 < origin.y < 1.0) { continue }
        hit = pool.first_hit(Ray { origin, direction: -outward(facing) })
        expect rectangles.any(
          rectangle => rectangle.left < x < rectangle.right and rectangle.top < y < rectangle.bottom
        ) == (hit.face.part != part)
      }
    }
  }
}

test "a ledge that rests on a step buries it, and one a millimeter above doesn't" {
  (depth, expected) = each((0.8, 1), (0.801, 0))
  scene = Scene {
    ..samples.still(2.0, 2.0, 2.0),
    steps: [Step { name: "step", x: [0.0, 2.0], y: [0.0, 1.0], depth }],
    ledges: [Ledge { name: "slab", x: [0.5, 1.0], y: [0.5, 2.0], depth: 0.7, thickness: 0.1 }],
  }

  rectangle = Rectangle { left: 0.25, top: 0.0, right: 0.5, bottom: 0.5 }
  expect buried(Pool.of(scene, 0.0), Face(1, :up)) == List.filled(expected, rectangle)
}
