import ./samples as scenes
import ./scene { Ledge, Point, Scene, Sun, View }

// A ledge covers the west half of the pool.
fn view_of(from: Point, toward: Point, sun: Sun) -> Picture {
  study = Study.of(Scene {
    ..scenes.still(2.0, 2.0, 3.0),
    ledges: [Ledge { name: "shelf", x: [0.0, 1.0], y: [0.0, 2.0], depth: 0.5, thickness: 0.1 }],
    sun,
    view: View { from, toward, angle: 60.0, width: 8, height: 8 },
  })

  draw(study, Camera.of(study), 0, study.expose(0))
}

fn green_at(picture: Picture, x: Int, y: Int) -> Int {
  picture.bytes[(y * picture.width + x) * 3 + 1]
}

const noon: Sun = Sun { elevation: 90.0, azimuth: 0.0 }

test "looking down, the floor is bright beside the ledge and dim below it" {
  picture = view_of([1.0, 1.0, 2.0], [1.0, 1.0, 3.0], noon)
  expect 20 < green_at(picture, 1, 3) < 80
  expect green_at(picture, 6, 3) > 150
}

test "looking up, the sky is bright, and the underside is as dim wherever the sun is" {
  at_noon = view_of([1.0, 1.0, 1.5], [1.0, 1.0, 0.0], noon)
  at_dawn = view_of([1.0, 1.0, 1.5], [1.0, 1.0, 0.0], Sun { elevation: 10.0, azimuth: 90.0 })
  expect green_at(at_noon, 6, 3) > 150
  expect green_at(at_noon, 1, 3) < 60
  expect green_at(at_noon, 1, 3) == green_at(at_dawn, 1, 3)
}
