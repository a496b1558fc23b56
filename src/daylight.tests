import ./exposure { Exposure }
import ./local_time { LocalTime }
import ./optics { Color }
import ./pool { Face }
import ./samples { Block, day_of }
import ./scene { Gauging, Ledge }
import ./site { Turn }
import ./slots { Interval }

fn slot_of(minutes: Int, elevation: F64) -> Slot {
  interval = Interval { from: LocalTime { minutes: 0 }, to: LocalTime { minutes } }
  Slot { interval, sun: Sun { elevation, azimuth: 0.0 } }
}

fn survey_of(millionths: [Int]) -> Survey {
  Survey.of(List.filled_by(millionths.size, at => Reading {
    depth: F64(at + 1),
    millionths: millionths[at],
  }))
}

test "a slot weighs its length times the sine of its elevation" {
  var average = Average {}
  average.add(slot_of(20, 30.0), survey_of([900, 0, 400]))
  average.add(slot_of(30, 90.0), survey_of([100, 500, 400]))
  expect average.survey().readings == survey_of([300, 375, 400]).readings

  // That's neither slot's own sharpest depth.
  expect average.survey().sharpest == 2
}

test "the day's contrasts are compared to a millionth, and the shallowest wins a tie" {
  var average = Average {}
  average.add(slot_of(1, 90.0), survey_of([5, 700, 701]))
  average.add(slot_of(9, 90.0), survey_of([5, 700, 700]))
  expect average.survey().sharpest == 1
}

test "a day with no slots has no depths" {
  expect Average {}.survey().readings.is_empty() and Average {}.survey().sharpest is none
}

// Returns which of a face's cells have 5% of the deck's light, from the light that they hold. None
// do if the face is only speckled, which account.tests checks.
fn sunlit_cells(study: Study, exposure: Exposure, face: Face) -> List<Bool> {
  sheets = Color.all.map(color => exposure.sheet(face, color))
  is_real = not exposure.speckled.has(face)
  on_deck = 48.0 * 65_536.0 * sheets[0].cell_area() / study.scene.grain.powi(2)
  List.filled_by(
    sheets[0].cells.size,
    at => is_real and F64(sheets.sum(sheet => sheet.cells[at])) / on_deck >= 0.05,
  )
}

test "in any pool, a cell's minutes are those of the one-frame runs in which it's sunlit" (
  blocks: [Block; 2],
  turn: Turn,
) {
  scene = Scene {
    ..samples.cluttered(blocks),
    timing: Timing { seconds: 1.0, frames: 7 },
    gauge: Gauging { spacing: 1.0, patch: 0.3 },
    grain: 0.15,
  }

  day = follow(Study.of(scene), Site { ..samples.nice, turn }, day_of(0, 1150, 250))
  lengths = [250, 250, 250, 150]
  expect day.findings.map(finding => finding.slot.interval.minutes()) == lengths
  runs = day.findings.map(finding => {
    Study.of(Scene { ..scene, sun: finding.slot.sun, timing: Timing { seconds: 1.0, frames: 1 } })
  })

  exposures = runs.map(run => run.expose(0))
  expect day.hours.faces.size == 4 * 6
  for hours in day.hours.faces {
    lit = List.filled_by(4, slot => sunlit_cells(runs[slot], exposures[slot], hours.face))
    for cell, minutes in hours.minutes {
      expect minutes == [0, 1, 2, 3].sum(slot => if lit[slot][cell] { lengths[slot] } else { 0 })
      expect minutes <= if hours.face.facing == :down { 0 } else { 900 }
    }

    counts = lit.map(cells => cells.count(is_lit => is_lit))
    sunny = [0, 1, 2, 3].filter(slot => counts[slot] > 0)
    expect hours.sunshine?.from == sunny.first().map(slot => day.findings[slot].slot.interval.from)
    expect hours.sunshine?.until == sunny.last().map(slot => day.findings[slot].slot.interval.to)
    largest = sunny.first_where(slot => counts[slot] == counts.max())
    expect hours.sunshine?.largest_in == largest.map(slot => day.findings[slot].slot.interval)
  }
}

test "under the midnight sun, a ledge at the surface has all 24 hours, and its first slot wins the tie" {
  ledge = Ledge { name: "shelf", x: [1.4, 1.6], y: [1.4, 1.6], depth: 0.0, thickness: 0.1 }
  scene = Scene {
    ..samples.still(3.0, 3.0, 0.2),
    ledges: [ledge],
    gauge: Gauging { patch: 0.2 },
    grain: 0.2,
  }

  day = follow(Study.of(scene), Site { ..samples.nice, latitude: 90.0 }, day_of(0, 1440, 500))
  top = day.hours.faces[6]
  sunshine = top.sunshine else panic("it's sunlit")
  expect (top.face, top.most_minutes()) == (Face(1, :up), 1440)
  expect "{sunshine.from} {sunshine.until} {sunshine.largest_in}" == "00:00 24:00 00:00-08:20"
}
