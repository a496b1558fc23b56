import ./gauge { Pattern, focal_length, mixture, ripple, rippled }
import ./pool { Face }
import ./samples { Block }
import ./scene { Gauging, Ledge, Ripple, Scene, Sun, Timing }
import ./space { vec }

fn sharpest_of(contrasts: [Int]) -> Size? {
  Survey.of(contrasts.map(millionths => Reading { depth: 1.0, millionths })).sharpest
}

fn sharpest_depth(scene: Scene) -> F64 {
  survey = measure(Study.of(scene))
  survey.readings[survey.sharpest else panic("there's a pattern")].depth
}

test "the highest reading is named, and the shallowest wins a tie" {
  expect sharpest_of([3, 1, 9, 2, 9]) == 2
  expect sharpest_of([0, 0]) is none
  expect sharpest_of([]) is none
}

test "the floor is always measured, and just once" {
  expect depths_to_measure(Study.of(rippled(0.6, []))) == [0.2, 0.4, 0.6]
  expect depths_to_measure(Study.of(rippled(0.5, []))) == [0.2, 0.4, 0.5]
  expect depths_to_measure(Study.of(rippled(0.1, []))) == [0.1]
}

test "still water has no contrast, and so no sharpest depth" {
  sun = Sun { elevation: each(5.0, 47.0, 90.0), azimuth: 33.0, width: each(0.0, 0.53, 1.0) }
  expect measure(Study.of(Scene { ..rippled(2.0, []), sun })).sharpest is none

  // So far down, the blur is wider than the patch and its margin.
  gauge = Gauging { spacing: 111.0, patch: 0.1 }
  expect measure(Study.of(Scene { ..rippled(1000.0, []), sun, gauge })).sharpest is none
}

test "near the surface, contrast grows as the lens formula says, whichever way a ripple heads" {
  turned = Ripple { ..ripple, heading: each(0.0, 37.0, 90.0, 135.0, 180.0, 270.0) }
  reading = measure(Study.of(rippled(0.2, [turned]))).readings[0]
  expect (reading.contrast() / (0.2 / focal_length / 2.0.sqrt()) - 1.0).abs() < 0.05
}

test "one ripple is sharpest a little below its focus, and a gentler one focuses deeper" {
  expect focal_length < sharpest_depth(rippled(5.0, [ripple])) < 1.6 * focal_length
  gentler = Ripple { ..ripple, height: 0.025 }
  expect 2.0 * focal_length < sharpest_depth(rippled(5.0, [gentler])) < 3.2 * focal_length
}

test "each reading is the average over all the loop's frames" {
  frames = each(1, 3, 12, 48)
  gauged = List.filled_by(frames, frame => frame)
  timing = Timing { seconds: 2.0, frames }
  study = Study.of(Scene { ..rippled(0.5, mixture), timing, grain: 0.1 })
  readings = measure(study).readings
  expect readings.map(reading => reading.depth) == [0.2, 0.4, 0.5]
  for reading in readings {
    total = gauged.sum(frame => Gauge.on_sample(study, frame).pattern(reading.depth).contrast())
    expect (reading.contrast() - total / F64(gauged.size)).abs() < 0.51e-6
  }
}

test "the gauge has the size and the spacing that the scene asks for, to the millimeter" {
  scene = Scene { ..rippled(0.4, []), gauge: Gauging { spacing: 0.125, patch: 0.3 } }
  expect depths_to_measure(Study.of(scene)) == [0.125, 0.25, 0.375, 0.4]
  expect Gauge.on_sample(Study.of(scene), 0).pattern(0.4)
    == Pattern { side: 12, brightness: List.filled(144, 1.0) }
}

test "a short ripple that heads due east is sharpest near its focus, even in a deep pool" {
  // Its focus is 0.3 m down.
  short = Ripple { wavelength: 0.15, height: 0.015, heading: 90.0 }
  scene = Scene { ..rippled(40.0, [short]), gauge: Gauging { patch: 0.6 } }
  expect sharpest_depth(scene) <= 1.0
}

type LoopFrames = Int where 1 <= it <= 50
type Pace = Int where 1 <= it <= 12

test "whatever the ripples' paces, a loop's contrast is the average of a still of each frame" (
  frames: LoopFrames,
  waves: [(Pace, u8); 2],
) {
  ripples = waves.map(((cycles, turn)) => {
    Ripple { ..ripple, heading: 1.4 * F64(turn), period: 1.0 / F64(cycles) }
  })

  scene = Scene { ..rippled(0.5, ripples), grain: 0.125 }
  stills = List.filled_by(frames, frame => {
    moved = List.filled_by(2, at => {
      Ripple { ..ripples[at], phase: -360.0 * F64(waves[at].0 * frame % frames) / F64(frames) }
    })

    measure(Study.of(Scene { ..scene, ripples: moved }))
  })

  looped = measure(Study.of(Scene { ..scene, timing: Timing { seconds: 1.0, frames } }))
  expect looped.readings.size == 3
  for at, reading in looped.readings {
    // Both sides were rounded to a millionth.
    total = stills.sum(still => still.readings[at].millionths)
    expect (reading.millionths * frames - total).abs() <= frames
  }
}

type Cut = Int where 0 <= it <= 7
type Seam = Int where 0 <= it <= 2

test "in any pool, the gauged depths end at the deepest water" (
  cuts: (Cut, Cut),
  seams: (Seam, Seam),
  depths: [Cut; 3],
  others: [Block; 3],
) {
  // Three steps overlap, meet or leave a gap, and the ledges are thick enough to rest on them.
  (east, north) = (cuts.0 + seams.0, cuts.1 + seams.1)
  steps: List<Block> = [
    Block { x: (0, cuts.0), y: (0, 9), depth: depths[0] + 2, is_step: true },
    Block { x: (east, 9), y: (0, cuts.1), depth: depths[1] + 2, is_step: true },
    Block { x: (east, 9), y: (north, 9), depth: depths[2] + 2, is_step: true },
  ]
  var scene = Scene { ..samples.cluttered(steps + others), grain: 1.0 }
  scene.ledges =
    scene.ledges.map(ledge => Ledge { ..ledge, thickness: min(0.3, 0.97 - ledge.depth) })

  // This feels for water just above each tenth of a meter.
  var deepest = 0.0
  for at in 0..1000 {
    place = vec(F64(at % 10) + 0.5, F64(at / 10 % 10) + 0.5, F64(at / 100) + 0.9) / 10.0
    if not samples.is_solid(scene, place, 1e-9) { deepest = F64(at / 100 + 1) / 10.0 }
  }

  expect measure(Study.of(scene)).readings.map(reading => reading.depth)
    == [0.25, 0.5, 0.75].filter(depth => depth < deepest) + [deepest]
}

type Long = Int where 1 <= it <= 20
type Short = Int where 1 <= it <= 6
type Lean = Int where -4 <= it <= 4

test "with no patch, however two ripples beat, the contrast is that of a real floor of the whole plan" (
  size: (Long, Short),
  is_eastward: Bool,
  heading: u8,
  apart: (Lean, Lean),
  phase: u8,
) {
  (length, width) = if is_eastward {
    (Int(size.0), Int(size.1))
  } else {
    (Int(size.1), Int(size.0))
  }

  first = Ripple { wavelength: 1.8, height: 0.1, heading: F64(heading) }
  second = Ripple {
    wavelength: 1.8 + 0.05 * F64(apart.0),
    height: 0.1,
    heading: F64(heading) + 4.0 * F64(apart.1),
    phase: 1.4 * F64(phase),
  }

  scene = Scene {
    ..samples.still(F64(length), F64(width), 4.0),
    ripples: [first, second],
    gauge: Gauging { spacing: 4.0 },
    grain: 0.25,
  }

  // This has the same water, and its walls are a meter further out.
  (columns, rows) = (4 * max(length, 4), 4 * max(width, 4))
  open = Study.of(Scene {
    ..scene,
    basin: samples.still(F64(columns + 8) / 4.0, F64(rows + 8) / 4.0, 4.0).basin,
    ripples: scene.ripples.map(one => {
      behind = space.bearing(one.heading).dot(vec(1.0, 1.0, 0.0)) / one.wavelength
      Ripple { ..one, phase: (one.phase - 360.0 * behind) % 360.0 }
    }),
  })

  exposure = open.expose(0)
  floor = exposure.sheet(Face(0, :up), :green)
  cells = List.filled_by(columns * rows, at => F64(floor.cell(4 + at % columns, 4 + at / columns)))
  variance = cells.sum(cell => cell * cell) * F64(cells.size) / cells.sum().powi(2) - 1.0

  // The floor's own speckle adds up to 0.01.
  gauged = measure(Study.of(scene)).readings[0].contrast()
  expect (gauged * gauged - variance).abs() < 0.01 + 0.04 * variance
}

test "over a whole plan too, a net that comes and goes is averaged over the loop" {
  ripples = [90.0, 270.0].map(heading => Ripple { wavelength: 1.0, height: 0.04, heading })
  [whole, square] = [none, 2.0].map(patch => measure(Study.of(Scene {
    ..samples.still(9.0, 5.0, 6.0),
    ripples,
    timing: Timing { seconds: 0.8, frames: 12 },
    gauge: Gauging { spacing: 2.0, patch },
    grain: 0.1,
  }))) else panic("there are two")

  for at, reading in square.readings {
    expect (whole.readings[at].contrast() / reading.contrast() - 1.0).abs() < 0.02
  }
}
