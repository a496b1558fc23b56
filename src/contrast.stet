// Surveys how sharp the net of light is at each depth, over the whole loop.
import parallel
import ./coverage { Coverage }
import ./gauge { Gauge }
import ./ripples { Frame }
import ./scene { is_less }
import ./study { Study }

// Contrast is the standard deviation of the brightness over its mean. It's kept in millionths.
pub data Reading { depth: F64, millionths: Int }

pub fn Reading.contrast(self) -> F64 { F64(@millionths) / 1e6 }

// `sharpest` is a position in `readings`, which run from shallow to deep.
pub type Survey { pub readonly readings: List<Reading>, pub readonly sharpest: Size? }
  // The depth that's named has the highest contrast, and is the shallowest of any that tie.
  claim if @sharpest is some(named) {
    named < @readings.size
      and (every reading in @readings { reading.millionths <= @readings[named].millionths })
      and (every at in 0..named { @readings[at].millionths < @readings[named].millionths })
  }
  // A depth is named unless there's no contrast at any of them.
  claim (@sharpest is none) == every reading in @readings { reading.millionths <= 0 }

pub fn Survey.of(take readings: List<Reading>) -> Survey {
  claim identical(result.readings, old readings)

  var sharpest: Size? = none, highest = 0
  for at, reading in readings {
    // No reading so far is above `highest`, and `sharpest` is the first to reach it.
    invariant every before in 0..at { readings[before].millionths <= highest }
    invariant if sharpest is some(named) {
      named < at
        and highest > 0
        and highest == readings[named].millionths
        and (every before in 0..named { readings[before].millionths < highest })
    } else {
      highest == 0
    }

    if reading.millionths > highest {
      sharpest = at
      highest = reading.millionths
    }
  }

  Survey { readings, sharpest }
}

// Each reading is the average over all the frames, since a net can come and go between any few.
pub fn measure(study: Study) -> Survey {
  // No depth is gauged below the deepest water, so none can be named there.
  claim every reading in result.readings { not (reading.depth > study.pool.deepest_water()) }

  depths = depths_to_measure(study)
  frames = study.water.frames
  var sums = List.filled(depths.size, 0.0)
  for frame in 0..frames {
    for at, contrast in contrasts(study, frame, depths) { sums[at] += contrast }
  }

  Survey.of(List.filled_by(depths.size, at => {
    millionths = (sums[at] / F64(frames) * 1e6).round().to_int() else panic("contrast is finite")
    Reading { depth: depths[at], millionths }
  }))
}

fn contrasts(study: Study, frame: Frame, depths: [F64]) -> List<F64> {
  match Coverage.of(study.scene).extent {
    :square(square) => {
      gauge = Gauge.over(study, frame, square)
      parallel.map(depths, depth => gauge.pattern(depth).contrast())
    }
    :plan(plan) => plan.contrasts(study, frame, depths)
  }
}

// Returns each multiple of the spacing that's a millimeter or more above the floor, and then the
// floor. The deepest water counts as the floor.
fn depths_to_measure(study: Study) -> List<F64> {
  claim every depth in result { not (depth > study.pool.deepest_water()) }

  floor = study.pool.deepest_water()
  var depths = List<F64>()
  loop {
    depth = (F64(depths.size + 1) * study.scene.gauge.spacing).round_to(3)
    if is_less(floor - depth, 0.001) { return depths + [floor] }
    depths.push(depth)
  }
}
