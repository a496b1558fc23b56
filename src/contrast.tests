import math { tau }
import ./samples
import ./scene { Gauging, Ripple, Sun }

// A crest of this ripple is a lens whose focal length is 1 / ((1 - 1/n) a k²), or about a meter.
const ripple: Ripple = Ripple { wavelength: 0.5, height: 0.05, heading: 90.0 }
const focal_length: F64 = 1.0 / ((1.0 - 1.0 / 1.334) * 0.025 * (tau / 0.5).powi(2))

fn rippled(depth: F64, take ripples: List<Ripple>) -> Scene {
  gauge = Gauging { spacing: 0.2, patch: 1.0 }
  Scene { ..samples.still(2.0, 2.0, depth), ripples, gauge, grain: 0.025 }
}

fn sharpest_of(contrasts: [Int]) -> Size? {
  Survey.of(contrasts.map(millionths => Reading { depth: 1.0, millionths })).sharpest
}

fn sharpest_depth(scene: Scene) -> F64 {
  survey = measure(Study.of(scene))
  survey.readings[survey.sharpest else panic("there's a pattern")].depth
}

test "the highest reading is named, and the shallowest wins a tie" {
  expect sharpest_of([3, 1, 9, 2, 9]) == 2
  expect sharpest_of([0, 0]) is none
  expect sharpest_of([]) is none
}

test "the floor is always measured, and just once" {
  expect depths_to_measure(rippled(0.6, [])) == [0.2, 0.4, 0.6]
  expect depths_to_measure(rippled(0.5, [])) == [0.2, 0.4, 0.5]
  expect depths_to_measure(rippled(0.1, [])) == [0.1]
}

test "still water has no contrast, and so no sharpest depth" {
  sun = Sun { elevation: each(5.0, 47.0, 90.0), azimuth: 33.0 }
  expect measure(Study.of(Scene { ..rippled(2.0, []), sun })).sharpest is none
}

test "near the surface, contrast grows as the lens formula says" {
  reading = measure(Study.of(rippled(0.2, [ripple]))).readings[0]
  expect (reading.contrast() / (0.2 / focal_length / 2.0.sqrt()) - 1.0).abs() < 0.05
}

test "one ripple is sharpest a little below its focus, and a gentler one focuses deeper" {
  expect focal_length < sharpest_depth(rippled(5.0, [ripple])) < 1.6 * focal_length
  gentler = Ripple { ..ripple, height: 0.025 }
  expect 2.0 * focal_length < sharpest_depth(rippled(5.0, [gentler])) < 3.2 * focal_length
}

test "the gauge agrees with the light that lands on a real floor" {
  scene = Scene { ..rippled(each(0.6, 1.4), [ripple]), sun: Sun { elevation: 70.0, azimuth: 90.0 } }
  study = Study.of(scene)
  exposure = study.expose(0)
  floor = exposure.sheet(0, :green, :up)
  brightness = List.filled_by(1600, at => F64(floor.cell(10 + at % 40, 20 + at / 40)))
  gauged = Gauge.at(study, 0).pattern(scene.basin.depth).contrast()
  expect (Pattern { side: 40, brightness }.contrast() / gauged - 1.0).abs() < 0.02
}
