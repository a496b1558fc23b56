import ./optics { Color }
import ./pool { Facing }
import ./samples { Block }
import ./scene { Ledge, Line, Ripple, Scene, Step, Sun, Timing }
import ./study { Study }

const two_frames: Timing = Timing { frames: 2 }

pub fn account_of(study: Study) -> Account {
  var account = Account(study.pool)
  for frame in 0..study.water.frames { account.add(study.expose(frame)) }

  account
}

test "under an overhead sun, a ledge takes its own area of light from the floor" {
  ledge = Ledge { name: "shelf", x: [0.5, 1.5], y: [0.5, 1.5], depth: 0.0, thickness: 0.1 }
  account = account_of(Study.of(Scene {
    ..samples.still(2.0, 2.0, 1.0),
    ledges: [ledge],
    sun: samples.point_overhead,
    timing: two_frames,
  }))

  [floor, top] = account.faces.filter(light => light.landed > 0) else panic("two faces are lit")
  expect (floor.face, top.face) == (Face(0, :up), Face(1, :up))
  expect (top.sunlit_area / 2.0 - 1.0).abs() < 1e-9
  expect (top.peak - 1.0).abs() < 0.1

  // The shadow's edge is blurred by one cell, which is 0.19 m² of it.
  expect 3.0 <= floor.sunlit_area / 2.0 < 3.191
}

test "the faces share all the landed bundles, and no underside has any" (blocks: [Block; 3]) {
  sun = Sun { elevation: 20.0, azimuth: 130.0 }
  scene = Scene { ..samples.cluttered(blocks), sun, timing: two_frames, grain: 0.2 }
  account = account_of(Study.of(scene))
  expect account.faces.sum(light => light.landed) == account.landed
  for light in account.faces.filter(each => each.face.facing == :down) {
    expect light == FaceLight { face: light.face }
  }
}

test "a face adds up its bundles and its sunlit cells over the frames, and keeps its highest peak" {
  // So far down, much of the net is near the 5% that counts as sunlit.
  study = Study.of(Scene {
    ..samples.still(2.0, 1.0, 60.0),
    ripples: [0.5, 0.8].map(wavelength => Ripple { wavelength, height: 0.001, heading: 70.0 }),
    timing: Timing { seconds: 2.0, frames: 5 },
    sun: samples.point_overhead,
    grain: 0.1,
  })

  var account = Account(study.pool), landed = 0, sunlit_cells = 0, peaks = List<F64>()

  // Frame 4 has the highest peak, so it's added neither first nor last.
  for frame in [0, 1, 4, 2, 3] {
    exposure = study.expose(frame)
    account.add(exposure)
    landed += Color.all.sum(color => exposure.sheet(Face(0, :up), color).bundles)

    // On the deck, 48 bundles would fall on each cell.
    shares = List.filled_by(200, at => {
      F64(Color.all.sum(color => exposure.sheet(Face(0, :up), color).cells[at])) / (48.0 * 65_536.0)
    })

    sunlit_cells += shares.count(share => share >= 0.05)
    peaks.push(shares.max() else panic("there are cells"))
  }

  floor = account.faces[0]
  peak = peaks.max() else panic("there are frames")
  expect 200 < sunlit_cells < 800 and peaks[0] < peak and peaks[4] < peak
  expect account.frames == 5 and floor.landed == landed
  expect (floor.sunlit_area - F64(sunlit_cells) * 0.01).abs() < 1e-9
  expect (floor.peak - peak).abs() < 1e-9
}

type Elevation = Int where 5 <= it <= 80
type Thousandths = Int where 5 <= it <= 24
type Centimeters = Int where 5 <= it <= 30

// Returns a sun that gives a wall this share of a level surface's light, under still water.
// The wall looks toward the bearing `outward`.
fn grazing(share: F64, elevation: F64, outward: F64, width: F64) -> Sun {
  slant = (elevation.to_radians().cos() / 1.332).asin().tan()
  Sun { elevation, azimuth: outward - (share / slant).acos().to_degrees(), width }
}

test "at any grain, a wall or a side with under 2.5% is never sunlit, and one with over 5% keeps its cells" (
  elevation: Elevation,
  dim: Thousandths,
  grain: Centimeters,
  turn: u8,
  is_point: Bool,
) {
  facing = [Facing.north, Facing.east, Facing.south, Facing.west][Int(turn) % 4]

  // Even a sun that's 5° high gets 40% of its light in.
  share = each(F64(dim) / 1000.0, 0.13)
  scene = Scene {
    ..samples.still(2.0, 2.0, 1.0),
    steps: [Step { name: "block", x: [0.5, 1.5], y: [0.9, 1.0], depth: 0.1 }],
    sun: grazing(share, F64(elevation), 90.0 * F64(turn % 4), if is_point { 0.0 } else { 0.53 }),
    timing: two_frames,
    grain: F64(grain) / 100.0,
  }

  account = account_of(Study.of(scene))
  [wall, side] =
    account.faces.filter(light => light.face.facing == facing) else panic("there are two parts")
  if share < 0.025 {
    expect wall.sunlit_area == side.sunlit_area == 0.0
  } else {
    expect (wall.sunlit_area > 0.0) == (wall.peak >= 0.05)
  }
}

// Returns the share of the deck's light in each of a face's cells.
fn shares_on(study: Study, exposure: Exposure, face: Face) -> List<F64> {
  sheets = Color.all.map(color => exposure.sheet(face, color))
  List.filled_by(sheets[0].cells.size, at => {
    sheets.sum(sheet => sheet.density(sheet.cells[at])) / (3.0 * study.sunlight.deck_density())
  })
}

test "a face keeps all its sunlit cells if ripples really light a little of it, and else has none" {
  (height, depth, share, facing, is_sunlit) = each(
    // This ripple runs along the wall. By the lens formula, it gives the foot 1.1 or 3.4 times its
    // share.
    (0.005, 0.72, 0.02, Facing.north, false),
    (0.05, 0.72, 0.007, Facing.north, false),
    (0.05, 0.72, 0.02, Facing.north, true),
    // The water leaves 6% for this floor, far below the focus.
    (0.005, 70.0, 0.0, Facing.up, true),
  )
  study = Study.of(Scene {
    ..samples.still(6.0, if facing == :up { 3.0 } else { 0.2 }, depth),
    sun: grazing(share, if facing == :up { 89.9 } else { 85.0 }, 0.0, 0.53),
    ripples: [Ripple { wavelength: 0.5, height, heading: 90.0 }],
    grain: if facing == :up { 0.1 } else { 0.02 },
  })

  exposure = study.expose(0)
  var account = Account(study.pool)
  account.add(exposure)
  face = Face(0, facing)
  cells = shares_on(study, exposure, face).count(light => light >= 0.05)
  expect cells > 0
  expect (account.faces[Int(facing)].sunlit_area / exposure.sheet(face, :red).cell_area()).round()
    == if is_sunlit { F64(cells) } else { 0.0 }
}

test "a thin line keeps its sunlit cells, though its few bundles miss the places that are lit" {
  // A grain of 5 mm finds 8% of the deck's light on part of its south side.
  study = Study.of(Scene {
    ..samples.still(2.5, 2.0, 2.0),
    line: Line { x: 1.6, y: 1.2, length: 2.0 },
    sun: Sun { elevation: 23.7, azimuth: 268.6, width: 0.0 },
    ripples: [
      Ripple { wavelength: 1.07, height: 0.0537, heading: 0.0, phase: 244.0 },
      Ripple { wavelength: 1.46, height: 0.0732, heading: 90.0, phase: 13.0 },
    ],
    grain: 0.2,
  })

  var account = Account(study.pool)
  account.add(study.expose(0))
  expect account.faces[6 + Int(Facing.south)].sunlit_area > 0.0
}
