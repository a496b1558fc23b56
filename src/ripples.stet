// The water's surface: a sum of traveling sine waves, each tuned to repeat within the loop.
import math { tau }
import ./scene { Frames, Ripple, Scene }
import ./space { Ray, Vec, bearing, unit, vec }

const gravity = 9.81                 // m/s²
const tension_over_density = 7.3e-5  // m³/s², for clean water

// A ray that's this close above the surface, in meters, has reached it.
const contact_gap = 2e-5

// The fastest ripple that a scene can have makes 86.4 million cycles in the longest loop.
pub type Cycles = Int where 1 <= it <= 100_000_000
pub type Frame = Int where 0 <= it <= 1_000_000

// A ripple, with the whole number of cycles that it makes in the loop.
pub data Wave { ripple: Ripple, natural_period: F64, cycles: Cycles }

// The surface all through the loop.
pub data Water { waves: List<Wave>, frames: Frames }

// One wave at one moment. Its height at a point p is amplitude * sin(wave_vector · p + angle).
data Sine { amplitude: F64, wave_vector: Vec, angle: F64 }

// The surface at one moment.
pub type Surface { sines: List<Sine> }

// Where a ray meets the surface. `normal` points down into the water.
pub data Contact { distance: F64, normal: Vec }

pub fn Water.of(scene: Scene) -> Water {
  waves = scene.ripples.map(ripple => tune(ripple, scene.basin.depth, scene.timing.seconds))
  Water { waves, frames: scene.timing.frames }
}

// Gives a ripple the whole number of cycles that's nearest to what it would make at its own period,
// or else in nature. Even a period that was typed has to give way, or the loop would jump.
fn tune(ripple: Ripple, depth: F64, loop_seconds: F64) -> Wave {
  k = tau / ripple.wavelength
  natural_period =
    tau / ((gravity * k + tension_over_density * k.powi(3)) * (k * depth).tanh()).sqrt()
  period = ripple.period else natural_period
  nearest = (loop_seconds / period).round().to_int() else panic("a period is positive")
  Wave { ripple, natural_period, cycles: max(nearest, 1) }
}

// Returns how far through its cycle a wave is at a frame, where `frames` is a whole cycle. This
// uses whole numbers so that the loop closes exactly.
fn progress(cycles: Cycles, frame: Frame, frames: Frames) -> Int {
  claim 0 <= result < frames
  claim if frame == 0 or frame == frames { result == 0 }

  cycles * frame % frames
}

// A wave advances by the same amount at every frame, even from the last back to the first.
pub proof fn waves_advance_evenly(cycles: Cycles, frame: Frame, frames: Frames) {
  require frame < frames

  claim progress(cycles, (frame + 1) % frames, frames)
    == (progress(cycles, frame, frames) + cycles) % frames
}

// When the loop is over, the surface is just as it began.
pub proof fn loop_closes(water: Water) {
  claim identical(water.surface(water.frames), water.surface(0))
}

// Periods change neither the surface at the first frame, nor how high the crests can rise.
pub proof fn periods_leave_the_start_alone(scene: Scene, other: Scene) {
  require scene.differs_only_in_periods(other)

  claim if Water.of(scene) returns water and Water.of(other) returns paced {
    identical(water.surface(0), paced.surface(0))
  }

  claim if Water.of(scene) returns water and Water.of(other) returns paced {
    identical(water.highest_crest(), paced.highest_crest())
  }

  if Water.of(scene) returns water and Water.of(other) returns paced {
    crests_agree(water.waves, paced.waves)
  }
}

proof fn crests_agree(waves: [Wave], others: [Wave]) {
  require waves.size == others.size
  require every at, wave in waves { identical(wave.ripple.height, others[at].ripple.height) }

  claim identical(
    waves.sum(wave => wave.ripple.height / 2.0),
    others.sum(wave => wave.ripple.height / 2.0),
  )

  if waves.size > 0 {
    crests_agree(waves[..waves.size - 1], others[..others.size - 1])
  }
}

pub fn Water.surface(self, frame: Frame) -> Surface {
  // Each wave has made the frame's share of its cycles.
  claim result.sines.size == @waves.size
  claim every at, wave in @waves {
    identical(result.sines[at], wave.sine(wave.cycles * frame % @frames, @frames))
  }

  Surface { sines: @waves.map(wave => wave.sine(progress(wave.cycles, frame, @frames), @frames)) }
}

fn Wave.sine(self, done: Int, frames: Frames) -> Sine {
  Sine {
    amplitude: @ripple.height / 2.0,
    wave_vector: bearing(@ripple.heading) * (tau / @ripple.wavelength),
    angle: @ripple.phase.to_radians() - tau * F64(done) / F64(frames),
  }
}

// Returns the height that no crest exceeds.
pub fn Water.highest_crest(self) -> F64 { @waves.sum(wave => wave.ripple.height / 2.0) }

// Returns the surface's height above its still level, and that height's gradient.
fn Surface.shape(self, point: Vec) -> (F64, Vec) {
  var height = 0.0, slope = vec(0.0, 0.0, 0.0)
  for sine in @sines {
    angle = sine.wave_vector.dot(point) + sine.angle
    height += sine.amplitude * angle.sin()
    slope += sine.wave_vector * (sine.amplitude * angle.cos())
  }

  (height, slope)
}

pub fn Surface.normal(self, point: Vec) -> Vec { downward_normal(@shape(point).1) }

// Returns the place on the surface that's straight above or below a point, and the normal there.
pub fn Surface.above(self, point: Vec) -> (Vec, Vec) {
  (height, slope) = @shape(point)
  (vec(point.x, point.y, -height), downward_normal(slope))
}

// Returns a slope and a curvature that the surface never exceeds.
pub fn Surface.extremes(self) -> (F64, F64) {
  (
    @sines.sum(sine => sine.amplitude * sine.wave_vector.length()),
    @sines.sum(sine => sine.amplitude * sine.wave_vector.length_squared()),
  )
}

fn downward_normal(slope: Vec) -> Vec { unit(vec(slope.x, slope.y, 1.0)) }

// Finds where a ray that descends from above the crests first meets the water. Each stride is the
// longest in which the surface couldn't curve up to the ray, so a low sun never skips a crest.
pub fn Surface.meet(self, ray: Ray) -> Contact {
  require ray.direction.z > 0.0

  claim not (result.normal.z < 0.0)

  most_curvature = @sines.sum(sine => sine.amplitude * sine.wave_vector.dot(ray.direction).powi(2))
  var distance = 0.0
  loop {
    point = ray.at(distance)
    (height, slope) = @shape(point)
    gap = -height - point.z
    if not (gap > contact_gap) { return Contact { distance, normal: downward_normal(slope) } }
    closing = ray.direction.z + slope.dot(ray.direction)
    distance += 2.0 * gap / (closing + (closing * closing + 2.0 * most_curvature * gap).sqrt())
  }
}
