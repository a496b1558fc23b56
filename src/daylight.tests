import ./local_time { LocalTime }
import ./slots { Period }

fn slot_of(minutes: Int, elevation: F64) -> Slot {
  period = Period { from: LocalTime { minutes: 0 }, to: LocalTime { minutes } }
  Slot { period, sun: Sun { elevation, azimuth: 0.0 } }
}

fn survey_of(millionths: [Int]) -> Survey {
  Survey.of(List.filled_by(millionths.size, at => Reading {
    depth: F64(at + 1),
    millionths: millionths[at],
  }))
}

test "a slot weighs its length times the sine of its elevation" {
  var average = Average {}
  average.add(slot_of(20, 30.0), survey_of([900, 0, 400]))
  average.add(slot_of(30, 90.0), survey_of([100, 500, 400]))
  expect average.survey().readings == survey_of([300, 375, 400]).readings

  // That's neither slot's own sharpest depth.
  expect average.survey().sharpest == 2
}

test "the day's contrasts are compared to a millionth, and the shallowest wins a tie" {
  var average = Average {}
  average.add(slot_of(1, 90.0), survey_of([5, 700, 701]))
  average.add(slot_of(9, 90.0), survey_of([5, 700, 700]))
  expect average.survey().sharpest == 1
}

test "a day with no slots has no depths" {
  expect Average {}.survey().readings.is_empty() and Average {}.survey().sharpest is none
}
