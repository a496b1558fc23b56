import ./gauge { Gauge }
import ./samples
import ./scene { Gauging, Ripple, Sun }

// This is the square of a gauge whose patch is 8 m.
const square: Region = Region { west: 40, south: 40, columns: 160, rows: 160 }

fn study_of(sun: Sun, take ripples: List<Ripple>) -> Study {
  Study.of(Scene { ..samples.still(0.1, 0.1, 60.0), sun, ripples, gauge: Gauging { patch: 8.0 } })
}

fn Sweep.contrast(self, depth: F64) -> F64 {
  var tally = Tally()
  tally.add(@nets(depth), square)
  tally.contrast()
}

test "a sweep reads what the gauge does, for a faint net, a sharp one and one that the sun blurs" {
  ripples: List<Ripple> = each(
    [Ripple { wavelength: 3.0, height: 0.04, heading: 33.0 }],
    [Ripple { wavelength: 0.25, height: 0.0005, heading: 90.0 }],
    [
      Ripple { wavelength: 1.0, height: 0.06, heading: 90.0 },
      Ripple { wavelength: 0.8, height: 0.03, heading: 10.0, phase: 40.0 },
    ],
  )
  (elevation, width) = each((60.0, 0.0), (60.0, 1.0), (35.0, 0.53))
  study = study_of(Sun { elevation, azimuth: 148.0, width }, ripples)
  (gauge, sweep) = (Gauge.on_sample(study, 0), Sweep.at(study, 0, square, 40, 8.0))
  for depth in [0.25, 2.0, 4.0, 10.0] {
    // The gauge rounds where its rays land, which shows in the faintest net.
    gauged = gauge.pattern(depth).contrast()
    expect (sweep.contrast(depth) - gauged).abs() < max(0.02 * gauged, 0.0005)
  }
}

test "fewer rays make a sweep less steady, but no higher or lower on average" {
  // Every frame has the same water, and other lots.
  study =
    study_of(samples.point_overhead, [Ripple { wavelength: 0.8, height: 0.04, heading: 70.0 }])
  density = each(0.5, 1.0)
  readings = List.filled_by(20, frame => Sweep.at(study, frame, square, 40, density).contrast(4.0))
  expect (readings.sum() / 20.0 / Gauge.on_sample(study, 0).pattern(4.0).contrast() - 1.0).abs()
    < 0.02
}

test "a sweep finds no contrast under level water, even where two ripples cancel" {
  height = each(0.0, 0.04)
  study = study_of(
    Sun { elevation: each(5.0, 47.0, 90.0), azimuth: 33.0, width: each(0.0, 1.0) },
    [90.0, 270.0].map(heading => Ripple { wavelength: 1.0, height, heading }),
  )
  sweep = Sweep.at(study, 0, square, 1, each(0.5, 1.0))
  for depth in [0.25, 7.0, 1000.0] { expect sweep.contrast(depth) < 0.5e-6 }
}
