import ./samples
import ./scene { Timing }

type Few = Int where 1 <= it <= 40
type Degrees = Int where -360 <= it <= 360

data Mixed { decimeters: Few, heading: Degrees, phase: Degrees }

fn ripple_of(wavelength: F64, heading: F64) -> Ripple {
  Ripple { wavelength, height: wavelength / 10.0, heading }
}

fn choppy(frames: Frames) -> Water {
  ripples = [ripple_of(1.0, 10.0), ripple_of(0.37, 130.0), ripple_of(0.11, 250.0)]
  Water { waves: ripples.map(ripple => tune(ripple, 5.0, 3.0)), frames }
}

test "a ripple makes the whole number of cycles that's nearest to its natural speed" {
  // In deep water, a wave of 1.56 m has a period of one second.
  swell = ripple_of(1.56, 0.0)
  expect (tune(swell, 10.0, 4.0).natural_period - 1.0).abs() < 0.001
  expect tune(swell, 10.0, 4.4).cycles == 4
  expect tune(swell, 10.0, 4.6).cycles == 5
  expect tune(swell, 10.0, 0.1).cycles == 1
  expect tune(ripple_of(0.001, 0.0), 1000.0, 86_400.0).cycles < 60_000_000
}

test "a period gives the nearest whole number of cycles, and at least one" {
  (period, loop_seconds, cycles) = each(
    (0.4, 1.2, 3),
    (1.5, 4.0, 3),
    (1.7, 4.0, 2),
    (9.0, 4.0, 1),
    (86_400.0, 0.001, 1),
    (0.001, 86_400.0, 86_400_000),
  )
  natural = ripple_of(1.0, 0.0)
  wave = tune(Ripple { ..natural, period }, 5.0, loop_seconds)
  expect wave.cycles == cycles
  expect wave.natural_period == tune(natural, 5.0, loop_seconds).natural_period
}

type Milliseconds = Int where 1 <= it <= 2_000_000

test "in a period that fits the loop, a ripple travels one wavelength toward its heading" (
  mixed: Mixed,
  milliseconds: Milliseconds,
  repeats: Few,
  frames: Few,
) {
  (period, seconds) = (F64(milliseconds) / 1e3, F64(milliseconds * repeats) / 1e3)
  natural = ripple_of(F64(mixed.decimeters) / 10.0, F64(mixed.heading))
  ripple = Ripple { ..natural, phase: F64(mixed.phase), period }
  timing = Timing { seconds, frames }
  water = Water.of(Scene { ..samples.still(9.0, 7.0, 5.0), ripples: [ripple], timing })
  at_corner = ripple.height / 2.0 * ripple.phase.to_radians().sin()
  for frame in 0..frames {
    elapsed = seconds * F64(frame) / F64(frames)
    reached = bearing(ripple.heading) * (ripple.wavelength * elapsed / period)
    expect (water.surface(frame).shape(reached).0 - at_corner).abs() < 1e-9
  }
}

test "a long ripple is slowed by a shallow basin, and a tiny one is sped by surface tension" {
  // The first moves at the root of gravity times depth. The second is the slowest wave on water.
  (wavelength, depth, speed) = each((50.0, 0.4, 1.981), (0.0171, 1.0, 0.231))
  ripple = Ripple { wavelength, height: 0.001, heading: 0.0 }
  water = Water.of(Scene { ..samples.still(9.0, 7.0, depth), ripples: [ripple] })
  expect (wavelength / water.waves[0].natural_period - speed).abs() < 0.001
}

test "a ripple's phase says where in its cycle the southwest corner starts" {
  (phase, height) = each((0.0, 0.0), (30.0, 0.025), (90.0, 0.05), (-90.0, -0.05))
  water = Water { waves: [tune(Ripple { ..ripple_of(1.0, 40.0), phase }, 5.0, 1.0)], frames: 4 }
  expect (water.surface(0).shape(vec(0.0, 0.0, 0.0)).0 - height).abs() < 1e-12
}

test "at every frame, the surface is the sum of the ripples that the scene describes" (
  mixture: [Mixed; 3],
  frames: Few,
  place: (u8, u8),
) {
  var scene = Scene { ..samples.still(9.0, 7.0, 5.0), timing: Timing { seconds: 3.0, frames } }
  for mixed in mixture {
    ripple = ripple_of(F64(mixed.decimeters) / 10.0, F64(mixed.heading))
    scene.ripples.push(Ripple { ..ripple, phase: F64(mixed.phase) })
  }

  water = Water.of(scene)
  (x, y) = (F64(place.0) / 37.0, F64(place.1) / 37.0)
  for frame in 0..frames {
    var expected = 0.0
    for at, ripple in scene.ripples {
      ahead = x * ripple.heading.to_radians().sin() + y * ripple.heading.to_radians().cos()
      cycles_done = F64(water.waves[at].cycles * frame) / F64(frames)
      turns = ahead / ripple.wavelength - cycles_done + ripple.phase / 360.0
      expected += ripple.height / 2.0 * (tau * turns).sin()
    }

    expect (water.surface(frame).shape(vec(x, y, 0.0)).0 - expected).abs() < 1e-9
    expect expected.abs() <= water.highest_crest() + 1e-12
  }
}

test "a ripple travels toward its heading" {
  water = Water { waves: [tune(ripple_of(1.56, 90.0), 10.0, 1.0)], frames: 4 }
  frame = each(0..4)
  crest = vec(1.56 / 4.0 * F64(frame + 1), 7.0, 0.0)
  expect (water.surface(frame).shape(crest).0 - 0.078).abs() < 1e-9
}

test "a float bobs once for each of the ripple's cycles" {
  water = Water { waves: [tune(ripple_of(each(0.3, 1.0, 2.5), 40.0), 5.0, 4.0)], frames: 97 }
  heights = List.filled_by(97, frame => water.surface(frame).shape(vec(0.3, 0.2, 0.0)).0)
  var rises = 0
  for frame in 0..97 {
    if heights[frame] < 0.0 <= heights[(frame + 1) % 97] { rises += 1 }
  }

  expect rises == water.waves[0].cycles
}

test "the normal is square to the surface" (x: u8, y: u8) {
  surface = choppy(10).surface(3)
  point = vec(F64(x) / 50.0, F64(y) / 50.0, 0.0)
  height = surface.shape(point).0
  for step in [vec(1e-7, 0.0, 0.0), vec(0.0, 1e-7, 0.0)] {
    along = step - vec(0.0, 0.0, surface.shape(point + step).0 - height)
    expect surface.normal(point).dot(unit(along)).abs() < 1e-5
  }
}

test "a ray meets the first crest in its way, even from a low sun" (x: u8, elevation: Few) {
  water = choppy(10)
  surface = water.surface(0)
  direction = unit(vec(0.6, 0.8, F64(elevation).to_radians().tan()))
  ray = Ray { origin: vec(F64(x) / 50.0, 0.0, -water.highest_crest()), direction }
  contact = surface.meet(ray)
  for part in 0..=200 {
    point = ray.at(contact.distance * F64(part) / 200.0)
    gap = -surface.shape(point).0 - point.z
    expect gap > -1e-12
    if part == 200 { expect gap < 1e-4 }
  }

  expect contact.normal == surface.normal(ray.at(contact.distance))
}
