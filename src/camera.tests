import ./pool { Face }
import ./samples { Block }
import ./scene { Ledge, Ripple, Scene, Step, Sun, View }

const step: Step = Step { name: "step", x: [0.0, 1.0], y: [0.0, 4.0], depth: 1.0 }

fn camera_for(from: Point?, toward: Point?) -> Camera {
  Camera.of(Study.of(Scene {
    ..samples.still(4.0, 4.0, 4.0),
    steps: [step],
    sun: Sun { elevation: 40.0, azimuth: 130.0 },
    view: View { from, toward, angle: 90.0, width: 200, height: 200 },
    grain: 1.0,
  }))
}

fn points_along(ray: Ray, direction: Vec) -> Bool {
  (ray.direction - unit(direction)).length() < 1e-9
}

test "facing north, east is on the right and the surface is at the top" {
  camera = camera_for([2.0, 1.0, 2.0], [2.0, 3.0, 2.0])
  expect points_along(camera.ray(100.0, 100.0), vec(0.0, 1.0, 0.0))
  expect points_along(camera.ray(200.0, 100.0), vec(1.0, 1.0, 0.0))
  expect points_along(camera.ray(100.0, 0.0), vec(0.0, 1.0, -1.0))
}

test "looking straight down gives a plan, with north at the top" {
  camera = camera_for([2.0, 2.0, 1.0], [2.0, 2.0, 4.0])
  expect points_along(camera.ray(200.0, 0.0), vec(1.0, 1.0, 1.0))
}

test "left to itself, the camera has the sun at its back" {
  expect (camera_for(none, [2.0, 2.0, 2.2]).eye - vec(3.84, 0.16, 0.6)).length() < 1e-9
}

test "an eye in the air, in a wall or in a step is refused" {
  from: Point = each([2.0, 2.0, -1.0], [5.0, 2.0, 1.0], [0.5, 2.0, 2.0])
  expect camera_for(from, none) fails Misfit { problem: :out_of_water, .. }
}

test "an eye can't look at itself" {
  expect camera_for([2.0, 2.0, 1.0], [2.0, 2.0, 1.0]) fails Misfit { problem: :at_eye, .. }
}

fn with_view(view: View) -> Scene { Scene { ..samples.still(4.0, 4.0, 4.0), view, grain: 1.0 } }

test "in a wide picture, the angle spans the width and the pixels are square" {
  (from, toward) = ([2.0, 1.0, 2.0], [2.0, 3.0, 2.0])
  camera =
    Camera.of(Study.of(with_view(View { from, toward, angle: 90.0, width: 200, height: 50 })))
  expect points_along(camera.ray(100.0, 25.0), vec(0.0, 1.0, 0.0))
  expect points_along(camera.ray(0.0, 50.0), vec(-1.0, 1.0, 0.25))
}

test "an eye that a trough would uncover is refused" {
  ripples: List<Ripple> = [Ripple { wavelength: 2.0, height: 0.2, heading: 0.0 }]
  expect Camera.of(Study.of(Scene {
    ..with_view(View { from: [1.0, 1.0, 0.11] }),
    ripples,
  })) succeeds

  expect Camera.of(Study.of(Scene {
    ..with_view(View { from: [1.0, 1.0, 0.09] }),
    ripples,
  })) fails Misfit { problem: :out_of_water, .. }
}

test "left to itself, the camera finds open water among any ledges" (blocks: [Block; 4]) {
  ledges = blocks.map(block => Block { ..block, is_step: false })
  scene = Scene { ..samples.cluttered(ledges), grain: 1.0 }
  eye = Camera.of(Study.of(scene)).eye
  expect eye.z > 0.05 and not samples.is_solid(scene, eye, -1e-9)
}

test "left to itself, the camera keeps a clear sight, and goes below a ledge that fills its depth" {
  screen = Step { name: "screen", x: [2.4, 3.0], y: [0.0, 4.0], depth: 0.0 }
  sun = Sun { elevation: 40.0, azimuth: 90.0 }
  expect Camera.of(Study.of(Scene { ..with_view(View {}), steps: [screen], sun })).eye.x < 2.4

  lid = Ledge { name: "lid", x: [0.0, 4.0], y: [0.0, 4.0], depth: 0.0, thickness: 1.0 }
  expect Camera.of(Study.of(Scene { ..with_view(View {}), ledges: [lid] })).eye.z > 1.0
}

test "a basin that's filled in has no place for the camera" {
  filling = Step { name: "filling", x: [0.0, 4.0], y: [0.0, 4.0], depth: 0.0 }
  expect Camera.of(Study.of(Scene { ..with_view(View {}), steps: [filling] })) fails Misfit {
    name: "view.from",
    problem: :out_of_water,
  }
}

test "left to itself, the camera finds a narrow shaft between shallow terraces" {
  steps =
    [[0.0, 13.0], [18.0, 25.0]].map(x => Step { name: "terrace", x, y: [0.0, 15.0], depth: 1.2 })
  expect Camera.of(Study.of(Scene {
    ..samples.still(25.0, 15.0, 60.0),
    steps,
    grain: 1.0,
  })) succeeds
}

type Centimeters = Int where 1 <= it <= 190

test "left to itself, the camera finds open water, however little there is" (
  corner: (Centimeters, Centimeters),
  side: Centimeters,
  cover: Centimeters,
) {
  // Steps fill all of the basin but a shaft, which has a lid.
  [x, y] = [corner.0, corner.1].map(from => [F64(from) / 100.0, F64(from + side) / 100.0])
    else panic("there are two")
  whole = [0.0, 4.0]
  around = [([0.0, x[0]], whole), ([x[1], 4.0], whole), (x, [0.0, y[0]]), (x, [y[1], 4.0])]
  scene = Scene {
    ..with_view(View {}),
    steps: around.map(spans => Step { name: "step", x: spans.0, y: spans.1, depth: 0.0 }),
    ledges: [Ledge { name: "lid", x, y, depth: 0.0, thickness: F64(cover) / 50.0 }],
  }

  expect not samples.is_solid(scene, Camera.of(Study.of(scene)).eye, -1e-9)
}

const example: Str = embed "../examples/freediving.json"

// Returns the share of the chosen view that's on this part's top, lit, and within 25 m.
fn share_on_top(scene: Scene, part: Size) -> F64 {
  study = Study.of(scene)
  (camera, exposure) = (Camera.of(study), study.expose(0))
  top = Face(part, :up)
  var lit = 0
  for at in 0..400 {
    ray = camera.ray(32.0 * (F64(at % 20) + 0.5), 20.0 * (F64(at / 20) + 0.5))
    hit = study.pool.first_hit(ray)
    if hit.face != top or hit.distance > 25.0 { continue }
    (x, y) = study.pool.on_face(top, ray.at(hit.distance))
    if exposure.sheet(top, :blue).density_at(x, y) > 0.1 * study.sunlight.deck_density() {
      lit += 1
    }
  }

  F64(lit) / 400.0
}

test "left to itself, the camera shows a sunlit step, and not the dark shaft beside it" {
  freediving = Scene.read(example)
  scene = Scene {
    ..samples.still(50.0, 25.0, 45.0),
    steps: [Step { name: "step", x: [0.0, 30.0], y: [0.0, 25.0], depth: 5.0 }],
    sun: freediving.sun,
    ripples: freediving.ripples,
    grain: 0.5,
  }

  expect share_on_top(scene, 1) > 0.5
}

type Meters = Int where 1 <= it <= 8

test "left to itself, the camera shows the one sunlit top or floor, wherever that is" (
  corner: (Meters, Meters),
  size: (Meters, Meters),
  deep: Meters,
  azimuth: u8,
) {
  (x, y) = (4.0 * F64(corner.0), 2.0 + 2.0 * F64(corner.1))
  top = Step { name: "top", x: [x, x + F64(size.0)], y: [y, y + F64(size.1)], depth: F64(deep) }
  sun = Sun { elevation: 60.0, azimuth: 1.4 * F64(azimuth) }

  // No light gets to the bottom of this.
  shaft = Scene { ..samples.still(44.0, 30.0, 150.0), sun, grain: 2.0 }
  ledge = Ledge { name: "top", x: top.x, y: top.y, depth: top.depth, thickness: 0.2 }
  (scene, part) = each(
    (Scene { ..shaft, steps: [top] }, 1),
    (Scene { ..shaft, ledges: [ledge] }, 1),
    (Scene { ..samples.still(44.0, 30.0, 5.0 * top.depth), sun, grain: 2.0 }, 0),
  )
  expect share_on_top(scene, part) > 0.15
}

test "a view of the whole basin is kept if it shows the net, as it does in the example's pool" {
  study = Study.of(Scene { ..Scene.read(example), view: View {}, grain: 0.2 })
  expect (Camera.of(study).eye - vec(12.48, 0.36, 1.05)).length() < 1e-9
}

test "if one end of the view is given, the other isn't moved toward the light" {
  (from, toward) = ([48.0, 1.0, 6.75], [25.0, 12.5, 24.75])
  camera = Camera.of(Study.of(Scene {
    ..samples.still(50.0, 25.0, 45.0),
    sun: Sun { elevation: 63.0, azimuth: 148.0 },
    view: each(View { from }, View { toward }),
    grain: 2.0,
  }))

  expect (camera.eye - point(from)).length() < 1e-9
  expect points_along(camera.ray(320.0, 200.0), point(toward) - point(from))
}

test "a crack of under a nanometer is no place for the camera" {
  steps = [[0.0, 2.0 - 1e-10], [2.0 + 1e-10, 4.0]].map(x => Step { ..step, x, depth: 0.0 })
  expect Camera.of(Study.of(Scene { ..with_view(View {}), steps })) fails Misfit {
    problem: :out_of_water,
    ..,
  }
}

test "wherever one end of the view is given, even where the other would go, the camera sees water" (
  blocks: [Block; 2],
  cover: Meters,
) {
  // In the shaft, there's just one place that the camera would choose.
  walls = [[0.0, 0.3], [0.4, 4.0]].map(x => Step { ..step, x, depth: 0.0 })
  whole = [0.0, 4.0]
  lid = Ledge { name: "lid", x: whole, y: whole, depth: 0.0, thickness: F64(cover) / 10.0 }
  scene = each(
    Scene { ..with_view(View {}), steps: walls, ledges: [lid] },
    Scene { ..with_view(View {}), ledges: samples.cluttered(blocks).ledges },
  )
  pool = Study.of(scene).pool
  place = each(open_places(pool)[0], vec(2.0, 2.0, 2.2))
  given: Point = [place.x, place.y, place.z]
  view = each(View { from: given }, View { toward: given })
  if view.from is not none and not pool.is_water(place) { return }

  camera = Camera.of(Study.of(Scene { ..scene, view }))
  sight = camera.ray(320.0, 200.0)
  expect pool.is_water(camera.eye) and pool.is_water(sight.at(0.01))
  if view.from is none {
    expect points_along(sight, place - camera.eye)
  } else {
    expect camera.eye == place and not pool.first_hit(sight).is_open_top()
  }
}
