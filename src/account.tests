import ./samples { Block }
import ./scene { Ledge, Ripple, Scene, Sun, Timing }
import ./study { Study }

fn account_of(scene: Scene) -> Account {
  study = Study.of(Scene { ..scene, timing: Timing { frames: 2 } })
  var account = Account(study.pool)
  for frame in 0..2 {
    account.add(study.expose(frame), study.sunlight.deck_density())
  }

  account
}

test "under an overhead sun, a ledge takes its own area of light from the floor" {
  ledge = Ledge { name: "shelf", x: [0.5, 1.5], y: [0.5, 1.5], depth: 0.0, thickness: 0.1 }
  account = account_of(Scene {
    ..samples.still(2.0, 2.0, 1.0),
    ledges: [ledge],
    sun: samples.point_overhead,
  })

  [floor, top] = account.faces.filter(face => face.landed > 0) else panic("two faces are lit")
  expect (floor.part, floor.facing, top.part, top.facing) == (0, :up, 1, :up)
  expect (top.sunlit_area / 2.0 - 1.0).abs() < 1e-9
  expect (top.peak - 1.0).abs() < 0.1

  // The shadow's edge is blurred by one cell, which is 0.19 m² of it.
  expect 3.0 <= floor.sunlit_area / 2.0 < 3.191
}

test "the faces share all the landed bundles, and no underside has any" (blocks: [Block; 3]) {
  sun = Sun { elevation: 20.0, azimuth: 130.0 }
  account = account_of(Scene { ..samples.cluttered(blocks), sun, grain: 0.2 })
  expect account.faces.sum(face => face.landed) == account.landed
  for face in account.faces.filter(face => face.facing == :down) {
    expect face == FaceLight { part: face.part, facing: :down }
  }
}

test "a face adds up its bundles and its sunlit cells over the frames, and keeps its highest peak" {
  // So far down, much of the net is near the 5% that counts as sunlit.
  study = Study.of(Scene {
    ..samples.still(2.0, 1.0, 60.0),
    ripples: [0.5, 0.8].map(wavelength => Ripple { wavelength, height: 0.001, heading: 70.0 }),
    timing: Timing { seconds: 2.0, frames: 5 },
    sun: samples.point_overhead,
    grain: 0.1,
  })

  var account = Account(study.pool), landed = 0, sunlit_cells = 0, peaks = List<F64>()

  // Frame 4 has the highest peak, so it's added neither first nor last.
  for frame in [0, 1, 4, 2, 3] {
    exposure = study.expose(frame)
    account.add(exposure, study.sunlight.deck_density())
    landed += Color.all.sum(color => exposure.sheet(0, color, :up).bundles)

    // On the deck, 48 bundles would fall on each cell.
    shares = List.filled_by(200, at => {
      F64(Color.all.sum(color => exposure.sheet(0, color, :up).cells[at])) / (48.0 * 65_536.0)
    })

    sunlit_cells += shares.count(share => share >= 0.05)
    peaks.push(shares.max() else panic("there are cells"))
  }

  floor = account.faces[0]
  peak = peaks.max() else panic("there are frames")
  expect 200 < sunlit_cells < 800 and peaks[0] < peak and peaks[4] < peak
  expect account.frames == 5 and floor.landed == landed
  expect (floor.sunlit_area - F64(sunlit_cells) * 0.01).abs() < 1e-9
  expect (floor.peak - peak).abs() < 1e-9
}
