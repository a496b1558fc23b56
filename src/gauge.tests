import math { tau }
import ./pool { Face }
import ./samples
import ./scene { Gauging, Ripple, Scene, Sun, Timing }

// A crest of this ripple is a lens whose focal length is 1 / ((1 - 1/n) a k²), or about a meter.
pub const ripple: Ripple = Ripple { wavelength: 0.5, height: 0.05, heading: 90.0 }
pub const focal_length: F64 = 1.0 / ((1.0 - 1.0 / 1.334) * 0.025 * (tau / 0.5).powi(2))

// These cross one another, and make different numbers of cycles, so no two frames look alike.
pub const mixture: List<Ripple> = [
  Ripple { wavelength: 0.9, height: 0.06, heading: 10.0, phase: 50.0 },
  Ripple { wavelength: 0.6, height: 0.03, heading: 115.0 },
  Ripple { wavelength: 0.35, height: 0.01, heading: 230.0, phase: 200.0 },
]

pub fn rippled(depth: F64, take ripples: List<Ripple>) -> Scene {
  gauge = Gauging { spacing: 0.2, patch: 1.0 }
  Scene { ..samples.still(2.0, 2.0, depth), ripples, gauge, grain: 0.025 }
}

test "contrast is the standard deviation over the mean, and darkness has none" {
  expect Pattern { side: 2, brightness: [1.0, 7.0, 7.0, 1.0] }.contrast() == 0.75
  expect Pattern { side: 2, brightness: [0.0, 0.0, 0.0, 0.0] }.contrast() == 0.0
}

test "the gauge agrees with the light that lands on a real floor" {
  scene = Scene { ..rippled(each(0.6, 1.4), [ripple]), sun: Sun { elevation: 70.0, azimuth: 90.0 } }
  study = Study.of(scene)
  exposure = study.expose(0)
  floor = exposure.sheet(Face(0, :up), :green)
  brightness = List.filled_by(1600, at => F64(floor.cell(10 + at % 40, 20 + at / 40)))
  gauged = Gauge.on_sample(study, 0).pattern(scene.basin.depth).contrast()
  expect (Pattern { side: 40, brightness }.contrast() / gauged - 1.0).abs() < 0.02
}

// Unrippled light slides this many cells of 5 cm on its way down to `depth`.
data Slide { depth: F64, east: Int, north: Int }

fn Slide.meters(self) -> F64 { F64(@east).hypot(F64(@north)) * 0.05 }

fn Slide.sun(self, width: F64) -> Sun {
  Sun {
    elevation: (1.334 * (@meters() / @depth).atan().sin()).acos().to_degrees(),
    azimuth: F64(-@east).atan2(F64(-@north)).to_degrees(),
    width,
  }
}

// Returns the green light that's traced to the floor below a patch, as shares of the deck's. The
// patch is `side` cells across, and begins inside a margin of a quarter of that.
fn Slide.floor(self, study: Study, frame: Frame, side: Int) -> Pattern {
  exposure = study.expose(frame)
  floor = exposure.sheet(Face(0, :up), :green)
  (west, south) = (side / 4 + @east, side / 4 + @north)
  brightness = List.filled_by(side * side, at => {
    floor.density(floor.cell(west + at % side, south + at / side)) / 6400.0
  })

  Pattern { side, brightness }
}

fn dimming(gauged: Pattern, traced: Pattern) -> F64 {
  traced.brightness.sum() / gauged.brightness.sum()
}

// Returns how far apart two patterns' cells are, once they're equally bright.
fn mean_error(gauged: Pattern, traced: Pattern) -> F64 {
  scale = dimming(gauged, traced)
  var error = 0.0
  for at, brightness in gauged.brightness {
    error += (traced.brightness[at] / scale - brightness).abs()
  }

  error / F64(gauged.brightness.size)
}

test "cell by cell, the gauge shows the net that a mixture of ripples casts on a real floor" {
  (depth, frame, east, north) = each((0.7, 0, 0, 0), (1.5, 2, 6, 8), (1.0, 5, -3, 2))
  slide = Slide { depth, east, north }
  timing = Timing { seconds: 2.0, frames: 7 }
  study = Study.of(Scene { ..rippled(depth, mixture), sun: slide.sun(0.53), timing, grain: 0.05 })
  (gauged, traced) =
    (Gauge.on_sample(study, frame).pattern(depth), slide.floor(study, frame, side: 20))
  expect mean_error(gauged, traced) < 0.05 * gauged.contrast()

  // The gauge leaves out just the 2% that's reflected, and what's absorbed on the way.
  left = 0.98 * (-0.06 * depth.hypot(slide.meters())).exp()
  expect (dimming(gauged, traced) - left).abs() < 0.01
}

test "under a wide sun, high or low, a deep floor shows the net that the gauge measured" {
  (width, depth, east, north) =
    each((0.53, 20.0, 0, 0), (1.0, 10.0, 40, 30), (1.0, 8.0, 0, 160), (0.2, 20.0, 90, 0))
  slide = Slide { depth, east, north }
  study = Study.of(Scene {
    ..samples.still(3.0 + F64(east) * 0.05, 3.0 + F64(north) * 0.05, depth),
    sun: slide.sun(width),
    ripples: mixture.map(one => Ripple { ..one, height: one.height * 1.5 / depth }),
    gauge: Gauging { patch: 2.0 },
  })

  (gauged, traced) = (Gauge.on_sample(study, 0).pattern(depth), slide.floor(study, 0, side: 40))
  expect mean_error(gauged, traced) < 0.08 * gauged.contrast()
  expect (traced.contrast() / gauged.contrast() - 1.0).abs() < 0.02
}

test "light that strays out of the gauge is made up by light that strays in" {
  // Far below the focus, a whole number of ripples still gives the patch its full share of light.
  turned = Ripple { ..ripple, heading: each(0.0, 90.0) }
  pattern = Gauge.on_sample(Study.of(rippled(30.0, [turned])), 0).pattern(30.0)
  expect (pattern.brightness.sum() / F64(pattern.brightness.size) - 1.0).abs() < 0.001
}

test "the gauge's rays are green" {
  // At the ripple's steepest, its slope is its amplitude times its wavenumber.
  steepest = (0.025 * tau / 0.5).atan()
  rays = Gauge.on_sample(Study.of(rippled(1.0, [ripple])), 0).rays
  widest = rays.map(ray => ray.east).max() else panic("there are rays")
  expect (widest - (steepest - (steepest.sin() / 1.334).asin()).tan()).abs() < 0.0002
}

type Cells = Int where 4 <= it <= 10
type Lean = Int where -4 <= it <= 4

// The headings run from one cell to another nearby, since that's where rays could line up.
test "whichever way a ripple heads, its net fades far below the focus, and never comes back" (
  cells: Cells,
  east: Lean,
  north: Lean,
  phase: u8,
) {
  wavelength = F64(cells) * 0.025
  heading = F64(east).atan2(F64(north)).to_degrees()
  scaled = Ripple { wavelength, height: wavelength / 10.0, heading, phase: F64(phase) }
  focus = focal_length * wavelength / ripple.wavelength
  gauge = Gauge.on_sample(
    Study.of(Scene {
      ..samples.still(0.1, 0.1, 60.0),
      ripples: [scaled],
      gauge: Gauging { patch: 4.0 * wavelength },
      grain: 0.025,
    }),
    0,
  )

  sharp = gauge.pattern(2.0 * focus).contrast()
  for times in 10..=100 by 3 {
    expect gauge.pattern(F64(times) * focus).contrast() < 0.8 * sharp
  }
}

type Tenths = Int where 0 <= it <= 10
type Meters = Int where 1 <= it <= 60

// Returns how much of a sine wave is left when it's averaged over a disc, whose radius is `turn`
// radians of the wave.
fn left_by_disc(turn: F64) -> F64 {
  chords = List.filled_by(200, at => (F64(at) + 0.5) / 100.0 - 1.0)
  chords.sum(x => (1.0 - x * x).sqrt() * (turn * x).cos()) / chords.sum(x => (1.0 - x * x).sqrt())
}

test "at any depth, a sun of any width fades a faint net as averaging over its disc would" (
  width: Tenths,
  depth: Meters,
  cells: Cells,
  is_east: Bool,
) {
  wavelength = F64(cells) * 0.05
  faint = Ripple {
    wavelength,
    height: wavelength.powi(2) / F64(depth) / 50.0,
    heading: if is_east { 90.0 } else { 0.0 },
  }

  [point, wide] = [0, width].map(tenths => {
    sun = Sun { elevation: 90.0, azimuth: 20.0, width: F64(tenths) / 10.0 }
    gauge = Gauging { patch: 2.0 * wavelength }
    scene = Scene { ..samples.still(0.1, 0.1, 60.0), sun, ripples: [faint], gauge, grain: 0.025 }
    Gauge.on_sample(Study.of(scene), 0).pattern(F64(depth)).contrast()
  }) else panic("there are two")

  radius = F64(depth) * (F64(width) / 20.0).to_radians() / 1.334
  expect (wide / point - left_by_disc(tau * radius / wavelength).abs()).abs() < 0.02
}

type Millimeters = Int where 100 <= it <= 140
type Elevation = Int where 25 <= it <= 60

// From 20 m down, the true contrast of such a ripple is under 0.05.
test "far below a short, steep ripple, the usual sun leaves little speckle to pass for a net" (
  length: Millimeters,
  elevation: Elevation,
  east: Lean,
  north: Lean,
) {
  (wavelength, heading) = (F64(length) / 1000.0, F64(east).atan2(F64(north)).to_degrees())
  scene = Scene {
    ..samples.still(0.1, 0.1, 40.0),
    sun: Sun { elevation: F64(elevation), azimuth: heading },
    ripples: [Ripple { wavelength, height: 0.12 * wavelength, heading }],
    gauge: Gauging { patch: 0.6 },
    grain: 0.025,
  }

  gauge = Gauge.on_sample(Study.of(scene), 0)
  for depth in 20..=40 { expect gauge.pattern(F64(depth)).contrast() < 0.1 }
}
