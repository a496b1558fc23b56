import ./samples
import ./scene { Scene, Step, Sun, View }

const step: Step = Step { name: "step", x: [0.0, 1.0], y: [0.0, 4.0], depth: 1.0 }

fn camera_for(from: Point?, toward: Point?) -> Camera {
  Camera.of(Study.of(Scene {
    ..samples.still(4.0, 4.0, 4.0),
    steps: [step],
    sun: Sun { elevation: 40.0, azimuth: 130.0 },
    view: View { from, toward, angle: 90.0, width: 200, height: 200 },
    grain: 1.0,
  }))
}

fn points_along(ray: Ray, direction: Vec) -> Bool {
  (ray.direction - unit(direction)).length() < 1e-9
}

test "facing north, east is on the right and the surface is at the top" {
  camera = camera_for([2.0, 1.0, 2.0], [2.0, 3.0, 2.0])
  expect points_along(camera.ray(100.0, 100.0), vec(0.0, 1.0, 0.0))
  expect points_along(camera.ray(200.0, 100.0), vec(1.0, 1.0, 0.0))
  expect points_along(camera.ray(100.0, 0.0), vec(0.0, 1.0, -1.0))
}

test "looking straight down gives a plan, with north at the top" {
  camera = camera_for([2.0, 2.0, 1.0], [2.0, 2.0, 4.0])
  expect points_along(camera.ray(200.0, 0.0), vec(1.0, 1.0, 1.0))
}

test "left to itself, the camera has the sun at its back" {
  expect (camera_for(none, none).eye - vec(3.84, 0.16, 0.6)).length() < 1e-9
}

test "an eye in the air, in a wall or in a step is refused" {
  from: Point = each([2.0, 2.0, -1.0], [5.0, 2.0, 1.0], [0.5, 2.0, 2.0])
  expect camera_for(from, none) fails Misfit { problem: :out_of_water, .. }
}

test "an eye can't look at itself" {
  expect camera_for([2.0, 2.0, 1.0], [2.0, 2.0, 1.0]) fails Misfit { problem: :at_eye, .. }
}
