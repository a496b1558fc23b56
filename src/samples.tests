// Scenes for the other modules' tests.
import time
import ./local_time { LocalTime }
import ./scene { Basin, Day, Ledge, Line, Ripple, Scene, Span, Step, Sun, Timing }
import ./site { Site }
import ./space { Vec }

pub type Tenths = Int where 0 <= it <= 9

// Generated parts lie on a coarse grid, so that they often touch or overlap each other and the
// walls.
pub data Block { x: (Tenths, Tenths), y: (Tenths, Tenths), depth: Tenths, is_step: Bool }

// Unlike a disc, this sends no light to the walls.
pub const point_overhead: Sun = Sun { elevation: 90.0, azimuth: 0.0, width: 0.0 }

pub const nice: Site = Site {
  latitude: 43.7,
  longitude: 7.3,
  utc_offset: 2.0,
  date: time.Date { year: 2027, month: 6, day: 21 },
}

pub fn day_of(from: Int, to: Int, slot_minutes: Int) -> Day {
  Day { from: LocalTime { minutes: from }, to: LocalTime { minutes: to }, slot_minutes }
}

// An empty basin of still water, with the sun overhead.
pub fn still(length: F64, width: F64, depth: F64) -> Scene {
  Scene {
    basin: Basin { length, width, depth },
    sun: Sun { elevation: 90.0, azimuth: 0.0 },
    ripples: [],
    timing: Timing { seconds: 1.0, frames: 1 },
    grain: 0.05,
  }
}

// A choppy cube of water, one meter each way, that holds these blocks and a line.
pub fn cluttered(blocks: [Block]) -> Scene {
  var scene = still(1.0, 1.0, 1.0)
  scene.ripples = [
    Ripple { wavelength: 0.5, height: 0.07, heading: 30.0 },
    Ripple { wavelength: 0.22, height: 0.03, heading: 260.0 },
  ]
  scene.line = Line { x: 0.5, y: 0.5, length: 0.8, thickness: 0.1 }
  for block in blocks {
    (x, y, depth) = (span(block.x), span(block.y), F64(block.depth) / 10.0)
    if block.is_step {
      scene.steps.push(Step { name: "step", x, y, depth })
    } else {
      scene.ledges.push(Ledge { name: "ledge", x, y, depth, thickness: 0.05 })
    }
  }

  scene
}

fn span(ends: (Tenths, Tenths)) -> Span {
  [F64(min(ends.0, ends.1)) / 10.0, F64(max(ends.0, ends.1) + 1) / 10.0]
}

// Says from the scene's own numbers whether a point is more than `margin` inside something solid.
pub fn is_solid(scene: Scene, point: Vec, margin: F64) -> Bool {
  basin = scene.basin
  if not is_in(point, [0.0, basin.length], [0.0, basin.width], [-9.0, basin.depth], -margin) {
    return true
  }

  if scene.line is some(line)
      and is_in(point, line.span(line.x), line.span(line.y), [-9.0, line.length], margin) {
    return true
  }

  scene.steps.any(step => is_in(point, step.x, step.y, [step.depth, basin.depth], margin))
    or scene.ledges.any(ledge => {
      is_in(point, ledge.x, ledge.y, [ledge.depth, ledge.depth + ledge.thickness], margin)
    })
}

fn is_in(point: Vec, x: Span, y: Span, z: Span, margin: F64) -> Bool {
  x[0] + margin < point.x < x[1] - margin
    and y[0] + margin < point.y < y[1] - margin
    and z[0] + margin < point.z < z[1] - margin
}
