// Follows the sun through a day, a slot at a time.
import ./cautions { Note }
import ./contrast { Reading, Survey }
import ./hours { Hours }
import ./scene { Day, Scene, Sun, Timing }
import ./site { Site }
import ./slots { Slot }
import ./study { Study }

// All that's kept of one slot.
pub data Finding { slot: Slot, sharpest: Reading?, is_rough: Bool }

// `survey` has the contrasts averaged over the day.
pub data Daylight {
  date: site.Date,
  findings: List<Finding>,
  hours: Hours,
  survey: Survey,
  notes: List<Note>,
}

// Slots aren't traced side by side as frames are, since more of them mustn't take more memory.
pub fn follow(study: Study, place: Site, day: Day) -> Daylight {
  spec listed = slots.lit(place, day, study.scene.sun.width)

  // Each slot is listed, and counted once in the hours and once in the average, all from the
  // one-frame run of its own sun.
  claim result.findings.size == Hours.add.calls.size == Average.add.calls.size == listed.size
  claim every at, finding in result.findings { identical(finding.slot, listed[at]) }
  claim before Hours.add(_, interval, exposure) {
    at = Hours.add.calls.size
    at < listed.size
      and interval == listed[at].interval
      and identical(exposure, one_frame(study.scene, listed[at].sun).expose(0))
  }

  claim before Average.add(_, slot, survey) {
    at = Average.add.calls.size
    at < listed.size
      and identical(slot, listed[at])
      and identical(survey, contrast.measure(one_frame(study.scene, slot.sun)))
  }

  // So no place gets more hours than the listed slots last, by the claim on Hours.
  claim result.hours.minutes == result.findings.sum(finding => finding.slot.interval.minutes())

  var findings = List<Finding>(), average = Average {}
  var tally = Hours(study.pool, study.scene.grain)
  for slot in slots.lit(place, day, study.scene.sun.width) {
    moment = one_frame(study.scene, slot.sun)
    tally.add(slot.interval, moment.expose(0))
    survey = contrast.measure(moment)
    average.add(slot, survey)
    findings.push(Finding {
      slot,
      sharpest: survey.sharpest.map(at => survey.readings[at]),
      is_rough: cautions.is_sun_too_low(moment),
    })
  }

  Daylight {
    date: place.date,
    findings,
    hours: tally,
    survey: average.survey(),
    notes: cautions.about_day(study.scene),
  }
}

fn one_frame(scene: Scene, sun: Sun) -> Study {
  // Nothing else in the scene is changed.
  claim identical(result.scene.sun, sun) and result.water.frames == 1
  claim identical(Scene { ..result.scene, sun: scene.sun, timing: scene.timing }, scene)

  Study.of(Scene { ..scene, sun, timing: Timing { ..scene.timing, frames: 1 } })
}

// Each depth, with its weighted sum of millionths. There are no depths until a slot is added.
type Average { sums: List<(F64, F64)> = [], weight: F64 = 0.0 }

// A slot weighs as much as the light that falls on the pool in it.
fn Average.add(edit self, slot: Slot, survey: Survey) {
  weight = F64(slot.interval.minutes()) * slot.sun.elevation.to_radians().sin()
  if @sums.is_empty() { @sums = survey.readings.map(reading => (reading.depth, 0.0)) }
  for at, reading in survey.readings { @sums[at].1 += weight * F64(reading.millionths) }
  @weight += weight
}

fn Average.survey(self) -> Survey {
  Survey.of(@sums.map(((depth, sum)) => Reading {
    depth,
    millionths: (sum / @weight).round().to_int() else panic("a listed slot has weight"),
  }))
}
