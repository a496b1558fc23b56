import ./samples { Block }
import ./scene { Ledge, Scene, Sun, Timing }
import ./study { Study }

fn account_of(scene: Scene) -> Account {
  study = Study.of(Scene { ..scene, timing: Timing { frames: 2 } })
  var account = Account(study.pool)
  for frame in 0..2 {
    account.add(study.expose(frame), study.sunlight.deck_density())
  }

  account
}

test "under an overhead sun, a ledge takes its own area of light from the floor" {
  ledge = Ledge { name: "shelf", x: [0.5, 1.5], y: [0.5, 1.5], depth: 0.0, thickness: 0.1 }
  account = account_of(Scene { ..samples.still(2.0, 2.0, 1.0), ledges: [ledge] })
  [floor, top] = account.faces.filter(face => face.landed > 0) else panic("two faces are lit")
  expect (floor.part, floor.facing, top.part, top.facing) == (0, :up, 1, :up)
  expect (top.sunlit_area / 2.0 - 1.0).abs() < 1e-9
  expect (top.peak - 1.0).abs() < 0.1

  // The shadow's edge is blurred by one cell, which is 0.19 m² of it.
  expect 3.0 <= floor.sunlit_area / 2.0 < 3.191
}

test "the faces share all the landed bundles, and no underside has any" (blocks: [Block; 3]) {
  sun = Sun { elevation: 20.0, azimuth: 130.0 }
  account = account_of(Scene { ..samples.cluttered(blocks), sun, grain: 0.2 })
  expect account.faces.sum(face => face.landed) == account.landed
  for face in account.faces.filter(face => face.facing == :down) {
    expect face == FaceLight { part: face.part, facing: :down }
  }
}
