import ./ripples { Water }
import ./samples
import ./scene { Ripple, Timing }

fn cautions_for(wavelength: F64, seconds: F64, frames: Int) -> List<Caution> {
  scene = Scene {
    ..samples.still(5.0, 5.0, 5.0),
    ripples: [Ripple { wavelength, height: 0.01, heading: 0.0 }],
    timing: Timing { seconds, frames },
  }

  about(Water.of(scene).waves[0], scene)
}

test "each setting that doesn't suit a ripple gets its caution" {
  expect cautions_for(1.0, 4.0, 48) == []
  expect cautions_for(1.0, 0.5, 48) == [:retimed]
  expect cautions_for(1.0, 4.0, 5) == [:flickers]
  expect cautions_for(0.15, 4.0, 48) == [:blurred]
  expect cautions_for(3.0, 4.0, 48) == [:too_long]
}

test "a single frame is a still, and can't flicker" { expect cautions_for(1.0, 4.0, 1) == [] }
