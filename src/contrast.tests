import math { tau }
import ./samples { Block }
import ./scene { Gauging, Ledge, Ripple, Scene, Sun, Timing }
import ./space

// A crest of this ripple is a lens whose focal length is 1 / ((1 - 1/n) a k²), or about a meter.
const ripple: Ripple = Ripple { wavelength: 0.5, height: 0.05, heading: 90.0 }
const focal_length: F64 = 1.0 / ((1.0 - 1.0 / 1.334) * 0.025 * (tau / 0.5).powi(2))

fn rippled(depth: F64, take ripples: List<Ripple>) -> Scene {
  gauge = Gauging { spacing: 0.2, patch: 1.0 }
  Scene { ..samples.still(2.0, 2.0, depth), ripples, gauge, grain: 0.025 }
}

fn sharpest_of(contrasts: [Int]) -> Size? {
  Survey.of(contrasts.map(millionths => Reading { depth: 1.0, millionths })).sharpest
}

fn sharpest_depth(scene: Scene) -> F64 {
  survey = measure(Study.of(scene))
  survey.readings[survey.sharpest else panic("there's a pattern")].depth
}

test "the highest reading is named, and the shallowest wins a tie" {
  expect sharpest_of([3, 1, 9, 2, 9]) == 2
  expect sharpest_of([0, 0]) is none
  expect sharpest_of([]) is none
}

test "the floor is always measured, and just once" {
  expect depths_to_measure(Study.of(rippled(0.6, []))) == [0.2, 0.4, 0.6]
  expect depths_to_measure(Study.of(rippled(0.5, []))) == [0.2, 0.4, 0.5]
  expect depths_to_measure(Study.of(rippled(0.1, []))) == [0.1]
}

test "still water has no contrast, and so no sharpest depth" {
  sun = Sun { elevation: each(5.0, 47.0, 90.0), azimuth: 33.0, width: each(0.0, 0.53, 1.0) }
  expect measure(Study.of(Scene { ..rippled(2.0, []), sun })).sharpest is none

  // So far down, the blur is wider than the patch and its margin.
  gauge = Gauging { spacing: 111.0, patch: 0.1 }
  expect measure(Study.of(Scene { ..rippled(1000.0, []), sun, gauge })).sharpest is none
}

test "contrast is the standard deviation over the mean, and darkness has none" {
  expect Pattern { side: 2, brightness: [1.0, 7.0, 7.0, 1.0] }.contrast() == 0.75
  expect Pattern { side: 2, brightness: [0.0, 0.0, 0.0, 0.0] }.contrast() == 0.0
}

test "near the surface, contrast grows as the lens formula says, whichever way a ripple heads" {
  turned = Ripple { ..ripple, heading: each(0.0, 37.0, 90.0, 135.0, 180.0, 270.0) }
  reading = measure(Study.of(rippled(0.2, [turned]))).readings[0]
  expect (reading.contrast() / (0.2 / focal_length / 2.0.sqrt()) - 1.0).abs() < 0.05
}

test "one ripple is sharpest a little below its focus, and a gentler one focuses deeper" {
  expect focal_length < sharpest_depth(rippled(5.0, [ripple])) < 1.6 * focal_length
  gentler = Ripple { ..ripple, height: 0.025 }
  expect 2.0 * focal_length < sharpest_depth(rippled(5.0, [gentler])) < 3.2 * focal_length
}

test "the gauge agrees with the light that lands on a real floor" {
  scene = Scene { ..rippled(each(0.6, 1.4), [ripple]), sun: Sun { elevation: 70.0, azimuth: 90.0 } }
  study = Study.of(scene)
  exposure = study.expose(0)
  floor = exposure.sheet(0, :green, :up)
  brightness = List.filled_by(1600, at => F64(floor.cell(10 + at % 40, 20 + at / 40)))
  gauged = Gauge.at(study, 0).pattern(scene.basin.depth).contrast()
  expect (Pattern { side: 40, brightness }.contrast() / gauged - 1.0).abs() < 0.02
}

// These cross one another, and make different numbers of cycles, so no two frames look alike.
const mixture: List<Ripple> = [
  Ripple { wavelength: 0.9, height: 0.06, heading: 10.0, phase: 50.0 },
  Ripple { wavelength: 0.6, height: 0.03, heading: 115.0 },
  Ripple { wavelength: 0.35, height: 0.01, heading: 230.0, phase: 200.0 },
]

// Unrippled light slides this many cells of 5 cm on its way down to `depth`.
data Slide { depth: F64, east: Int, north: Int }

fn Slide.meters(self) -> F64 { F64(@east).hypot(F64(@north)) * 0.05 }

fn Slide.sun(self, width: F64) -> Sun {
  Sun {
    elevation: (1.334 * (@meters() / @depth).atan().sin()).acos().to_degrees(),
    azimuth: F64(-@east).atan2(F64(-@north)).to_degrees(),
    width,
  }
}

// Returns the green light that's traced to the floor below a patch, as shares of the deck's. The
// patch is `side` cells across, and begins inside a margin of a quarter of that.
fn Slide.floor(self, study: Study, frame: Frame, side: Int) -> Pattern {
  exposure = study.expose(frame)
  floor = exposure.sheet(0, :green, :up)
  (west, south) = (side / 4 + @east, side / 4 + @north)
  brightness = List.filled_by(side * side, at => {
    floor.density(floor.cell(west + at % side, south + at / side)) / 6400.0
  })

  Pattern { side, brightness }
}

fn dimming(gauged: Pattern, traced: Pattern) -> F64 {
  traced.brightness.sum() / gauged.brightness.sum()
}

// Returns how far apart two patterns' cells are, once they're equally bright.
fn mean_error(gauged: Pattern, traced: Pattern) -> F64 {
  scale = dimming(gauged, traced)
  var error = 0.0
  for at, brightness in gauged.brightness {
    error += (traced.brightness[at] / scale - brightness).abs()
  }

  error / F64(gauged.brightness.size)
}

test "cell by cell, the gauge shows the net that a mixture of ripples casts on a real floor" {
  (depth, frame, east, north) = each((0.7, 0, 0, 0), (1.5, 2, 6, 8), (1.0, 5, -3, 2))
  slide = Slide { depth, east, north }
  timing = Timing { seconds: 2.0, frames: 7 }
  study = Study.of(Scene { ..rippled(depth, mixture), sun: slide.sun(0.53), timing, grain: 0.05 })
  (gauged, traced) = (Gauge.at(study, frame).pattern(depth), slide.floor(study, frame, side: 20))
  expect mean_error(gauged, traced) < 0.05 * gauged.contrast()

  // The gauge leaves out just the 2% that's reflected, and what's absorbed on the way.
  left = 0.98 * (-0.06 * depth.hypot(slide.meters())).exp()
  expect (dimming(gauged, traced) - left).abs() < 0.01
}

test "each reading is the average over all the loop's frames" {
  frames = each(1, 3, 12, 48)
  gauged = List.filled_by(frames, frame => frame)
  timing = Timing { seconds: 2.0, frames }
  study = Study.of(Scene { ..rippled(0.5, mixture), timing, grain: 0.1 })
  readings = measure(study).readings
  expect readings.map(reading => reading.depth) == [0.2, 0.4, 0.5]
  for reading in readings {
    total = gauged.sum(frame => Gauge.at(study, frame).pattern(reading.depth).contrast())
    expect (reading.contrast() - total / F64(gauged.size)).abs() < 0.51e-6
  }
}

test "light that strays out of the gauge is made up by light that strays in" {
  // Far below the focus, a whole number of ripples still gives the patch its full share of light.
  turned = Ripple { ..ripple, heading: each(0.0, 90.0) }
  pattern = Gauge.at(Study.of(rippled(30.0, [turned])), 0).pattern(30.0)
  expect (pattern.brightness.sum() / F64(pattern.brightness.size) - 1.0).abs() < 0.001
}

test "the gauge has the size and the spacing that the scene asks for, to the millimeter" {
  scene = Scene { ..rippled(0.4, []), gauge: Gauging { spacing: 0.125, patch: 0.3 } }
  expect depths_to_measure(Study.of(scene)) == [0.125, 0.25, 0.375, 0.4]
  expect Gauge.at(Study.of(scene), 0).pattern(0.4)
    == Pattern { side: 12, brightness: List.filled(144, 1.0) }
}

test "the gauge's rays are green" {
  // At the ripple's steepest, its slope is its amplitude times its wavenumber.
  steepest = (0.025 * tau / 0.5).atan()
  rays = Gauge.at(Study.of(rippled(1.0, [ripple])), 0).rays
  widest = rays.map(ray => ray.east).max() else panic("there are rays")
  expect (widest - (steepest - (steepest.sin() / 1.334).asin()).tan()).abs() < 0.0002
}

test "a short ripple that heads due east is sharpest near its focus, even in a deep pool" {
  // Its focus is 0.3 m down.
  short = Ripple { wavelength: 0.15, height: 0.015, heading: 90.0 }
  scene = Scene { ..rippled(40.0, [short]), gauge: Gauging { patch: 0.6 } }
  expect sharpest_depth(scene) <= 1.0
}

type Cells = Int where 4 <= it <= 10
type Lean = Int where -4 <= it <= 4

// The headings run from one cell to another nearby, since that's where rays could line up.
test "whichever way a ripple heads, its net fades far below the focus, and never comes back" (
  cells: Cells,
  east: Lean,
  north: Lean,
  phase: u8,
) {
  wavelength = F64(cells) * 0.025
  heading = F64(east).atan2(F64(north)).to_degrees()
  scaled = Ripple { wavelength, height: wavelength / 10.0, heading, phase: F64(phase) }
  focus = focal_length * wavelength / ripple.wavelength
  gauge = Gauge.at(
    Study.of(Scene {
      ..samples.still(0.1, 0.1, 60.0),
      ripples: [scaled],
      gauge: Gauging { patch: 4.0 * wavelength },
      grain: 0.025,
    }),
    0,
  )

  sharp = gauge.pattern(2.0 * focus).contrast()
  for times in 10..=100 by 3 {
    expect gauge.pattern(F64(times) * focus).contrast() < 0.8 * sharp
  }
}

type Tenths = Int where 0 <= it <= 10
type Meters = Int where 1 <= it <= 60

// Returns how much of a sine wave is left when it's averaged over a disc, whose radius is `turn`
// radians of the wave.
fn left_by_disc(turn: F64) -> F64 {
  chords = List.filled_by(200, at => (F64(at) + 0.5) / 100.0 - 1.0)
  chords.sum(x => (1.0 - x * x).sqrt() * (turn * x).cos()) / chords.sum(x => (1.0 - x * x).sqrt())
}

test "at any depth, a sun of any width fades a faint net as averaging over its disc would" (
  width: Tenths,
  depth: Meters,
  cells: Cells,
  is_east: Bool,
) {
  wavelength = F64(cells) * 0.05
  faint = Ripple {
    wavelength,
    height: wavelength.powi(2) / F64(depth) / 50.0,
    heading: if is_east { 90.0 } else { 0.0 },
  }

  [point, wide] = [0, width].map(tenths => {
    sun = Sun { elevation: 90.0, azimuth: 20.0, width: F64(tenths) / 10.0 }
    gauge = Gauging { patch: 2.0 * wavelength }
    scene = Scene { ..samples.still(0.1, 0.1, 60.0), sun, ripples: [faint], gauge, grain: 0.025 }
    Gauge.at(Study.of(scene), 0).pattern(F64(depth)).contrast()
  }) else panic("there are two")

  radius = F64(depth) * (F64(width) / 20.0).to_radians() / 1.334
  expect (wide / point - left_by_disc(tau * radius / wavelength).abs()).abs() < 0.02
}

test "under a wide sun, high or low, a deep floor shows the net that the gauge measured" {
  (width, depth, east, north) =
    each((0.53, 20.0, 0, 0), (1.0, 10.0, 40, 30), (1.0, 8.0, 0, 160), (0.2, 20.0, 90, 0))
  slide = Slide { depth, east, north }
  study = Study.of(Scene {
    ..samples.still(3.0 + F64(east) * 0.05, 3.0 + F64(north) * 0.05, depth),
    sun: slide.sun(width),
    ripples: mixture.map(one => Ripple { ..one, height: one.height * 1.5 / depth }),
    gauge: Gauging { patch: 2.0 },
  })

  (gauged, traced) = (Gauge.at(study, 0).pattern(depth), slide.floor(study, 0, side: 40))
  expect mean_error(gauged, traced) < 0.08 * gauged.contrast()
  expect (traced.contrast() / gauged.contrast() - 1.0).abs() < 0.02
}

type Millimeters = Int where 100 <= it <= 140
type Elevation = Int where 25 <= it <= 60

// From 20 m down, the true contrast of such a ripple is under 0.05.
test "far below a short, steep ripple, the usual sun leaves little speckle to pass for a net" (
  length: Millimeters,
  elevation: Elevation,
  east: Lean,
  north: Lean,
) {
  (wavelength, heading) = (F64(length) / 1000.0, F64(east).atan2(F64(north)).to_degrees())
  scene = Scene {
    ..samples.still(0.1, 0.1, 40.0),
    sun: Sun { elevation: F64(elevation), azimuth: heading },
    ripples: [Ripple { wavelength, height: 0.12 * wavelength, heading }],
    gauge: Gauging { patch: 0.6 },
    grain: 0.025,
  }

  gauge = Gauge.at(Study.of(scene), 0)
  for depth in 20..=40 { expect gauge.pattern(F64(depth)).contrast() < 0.1 }
}

type LoopFrames = Int where 1 <= it <= 50
type Pace = Int where 1 <= it <= 12

test "whatever the ripples' paces, a loop's contrast is the average of a still of each frame" (
  frames: LoopFrames,
  waves: [(Pace, u8); 2],
) {
  ripples = waves.map(((cycles, turn)) => {
    Ripple { ..ripple, heading: 1.4 * F64(turn), period: 1.0 / F64(cycles) }
  })

  scene = Scene { ..rippled(0.5, ripples), grain: 0.125 }
  stills = List.filled_by(frames, frame => {
    moved = List.filled_by(2, at => {
      Ripple { ..ripples[at], phase: -360.0 * F64(waves[at].0 * frame % frames) / F64(frames) }
    })

    measure(Study.of(Scene { ..scene, ripples: moved }))
  })

  looped = measure(Study.of(Scene { ..scene, timing: Timing { seconds: 1.0, frames } }))
  expect looped.readings.size == 3
  for at, reading in looped.readings {
    // Both sides were rounded to a millionth.
    total = stills.sum(still => still.readings[at].millionths)
    expect (reading.millionths * frames - total).abs() <= frames
  }
}

type Cut = Int where 0 <= it <= 7
type Seam = Int where 0 <= it <= 2

test "in any pool, the gauged depths end at the deepest water" (
  cuts: (Cut, Cut),
  seams: (Seam, Seam),
  depths: [Cut; 3],
  others: [Block; 3],
) {
  // Three steps overlap, meet or leave a gap, and the ledges are thick enough to rest on them.
  (east, north) = (cuts.0 + seams.0, cuts.1 + seams.1)
  steps: List<Block> = [
    Block { x: (0, cuts.0), y: (0, 9), depth: depths[0] + 2, is_step: true },
    Block { x: (east, 9), y: (0, cuts.1), depth: depths[1] + 2, is_step: true },
    Block { x: (east, 9), y: (north, 9), depth: depths[2] + 2, is_step: true },
  ]
  var scene = Scene { ..samples.cluttered(steps + others), grain: 1.0 }
  scene.ledges =
    scene.ledges.map(ledge => Ledge { ..ledge, thickness: min(0.3, 0.97 - ledge.depth) })

  // This feels for water just above each tenth of a meter.
  var deepest = 0.0
  for at in 0..1000 {
    place = vec(F64(at % 10) + 0.5, F64(at / 10 % 10) + 0.5, F64(at / 100) + 0.9) / 10.0
    if not samples.is_solid(scene, place, 1e-9) { deepest = F64(at / 100 + 1) / 10.0 }
  }

  expect measure(Study.of(scene)).readings.map(reading => reading.depth)
    == [0.25, 0.5, 0.75].filter(depth => depth < deepest) + [deepest]
}

type Long = Int where 1 <= it <= 20
type Short = Int where 1 <= it <= 6

test "with no patch, however two ripples beat, the contrast is that of a real floor of the whole plan" (
  size: (Long, Short),
  is_eastward: Bool,
  heading: u8,
  apart: (Lean, Lean),
  phase: u8,
) {
  (length, width) = if is_eastward {
    (Int(size.0), Int(size.1))
  } else {
    (Int(size.1), Int(size.0))
  }

  first = Ripple { wavelength: 1.8, height: 0.1, heading: F64(heading) }
  second = Ripple {
    wavelength: 1.8 + 0.05 * F64(apart.0),
    height: 0.1,
    heading: F64(heading) + 4.0 * F64(apart.1),
    phase: 1.4 * F64(phase),
  }

  scene = Scene {
    ..samples.still(F64(length), F64(width), 4.0),
    ripples: [first, second],
    gauge: Gauging { spacing: 4.0 },
    grain: 0.25,
  }

  // This has the same water, and its walls are a meter further out.
  (columns, rows) = (4 * max(length, 4), 4 * max(width, 4))
  open = Study.of(Scene {
    ..scene,
    basin: samples.still(F64(columns + 8) / 4.0, F64(rows + 8) / 4.0, 4.0).basin,
    ripples: scene.ripples.map(one => {
      behind = space.bearing(one.heading).dot(vec(1.0, 1.0, 0.0)) / one.wavelength
      Ripple { ..one, phase: (one.phase - 360.0 * behind) % 360.0 }
    }),
  })

  exposure = open.expose(0)
  floor = exposure.sheet(0, :green, :up)
  cells = List.filled_by(columns * rows, at => F64(floor.cell(4 + at % columns, 4 + at / columns)))
  variance = cells.sum(cell => cell * cell) * F64(cells.size) / cells.sum().powi(2) - 1.0

  // The floor's own speckle adds up to 0.01.
  gauged = measure(Study.of(scene)).readings[0].contrast()
  expect (gauged * gauged - variance).abs() < 0.01 + 0.04 * variance
}

test "over a whole plan too, a net that comes and goes is averaged over the loop" {
  ripples = [90.0, 270.0].map(heading => Ripple { wavelength: 1.0, height: 0.04, heading })
  [whole, square] = [none, 2.0].map(patch => measure(Study.of(Scene {
    ..samples.still(9.0, 5.0, 6.0),
    ripples,
    timing: Timing { seconds: 0.8, frames: 12 },
    gauge: Gauging { spacing: 2.0, patch },
    grain: 0.1,
  }))) else panic("there are two")

  for at, reading in square.readings {
    expect (whole.readings[at].contrast() / reading.contrast() - 1.0).abs() < 0.02
  }
}

test "wherever and whenever two ripples cancel, the strip's gauge has the net that was named" (
  length: Long,
  is_head_on: Bool,
  apart: Lean,
  phase: u8,
) {
  first = Ripple { wavelength: 1.8, height: 0.1, heading: 90.0 }
  second = Ripple {
    wavelength: 1.8 + 0.05 * F64(apart),
    height: 0.1,
    heading: if is_head_on { 270.0 } else { 90.0 },
    phase: 1.4 * F64(phase),
  }

  study = Study.of(Scene {
    ..samples.still(F64(length), 1.0, 4.0),
    ripples: [first, second],
    timing: Timing { seconds: 1.0, frames: 4 },
    gauge: Gauging { spacing: 2.0 },
    grain: 0.25,
  })

  survey = measure(study)
  named = survey.readings[survey.sharpest else panic("there's a net")]
  expect Gauge.showing(study, survey).pattern(named.depth).contrast() >= 0.75 * named.contrast()
}
