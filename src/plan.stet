// The open water that's gauged if no patch is given, which is the basin's whole plan.
import ./ripples { Frame }
import ./scene { Scene, usual_patch }
import ./sheet
import ./study { Study }
import ./sweep { Area, Sweep, Tally }

// Rays also fall on a margin around a patch, which is this many times narrower.
pub const margins_per_patch = 4

// The plan is swept in panels of up to this many usual patches each way, to spare the memory.
const patches_per_panel = 4

// Each of a sweep's sets has about this many rays on the plan, and 1 to 8 for each cell. A loop's
// errors average out, so up to `frames_sharing` of its frames share them.
const rays_wanted = 750_000
const frames_sharing = 4

// Past this many cells times depths, a large plan would take longer to gauge than to trace, so it
// gets only half a ray for each cell.
const most_work = 200_000_000

// `side` is the usual patch's. It and `margin` count cells.
pub type Plan { whole: Area, side: Int, margin: Int }

pub fn Plan.of(scene: Scene) -> Plan {
  side = sheet.cells_in(usual_patch, scene.grain)
  columns = max(sheet.cells_in(scene.basin.length, scene.grain), side)
  rows = max(sheet.cells_in(scene.basin.width, scene.grain), side)

  // The margin is that of a patch that fits the longest ripple twice, if the plan does.
  longest = scene.ripples.map(ripple => F64(ripple.wavelength)).max() else 0.0
  patch = sheet.cells_in(2.0 * longest, scene.grain).clamp(side, min(columns, rows))
  Plan {
    whole: Area { west: 0, south: 0, columns, rows },
    side,
    margin: patch.ceil_div(margins_per_patch),
  }
}

pub fn Plan.as_one_patch(self) -> Area? {
  if @whole.columns == @whole.rows == @side { @whole } else { none }
}

// Returns the whole plan's contrast at each depth.
pub fn Plan.contrasts(self, study: Study, frame: Frame, depths: [F64]) -> List<F64> {
  var tallies = List.filled(depths.size, Tally())
  for panel in @panels() {
    rays = Sweep.at(study, frame, panel, @margin, @density(study.water.frames, depths.size))
    tallies.parallel_each((at, edit tally) => tally.add(rays.nets(depths[at]), panel))
  }

  tallies.map(tally => tally.contrast())
}

// Returns the square, as large as the usual patch, whose contrast at a depth is nearest to
// `wanted`.
pub fn Plan.square_nearest(self, study: Study, frame: Frame, depth: F64, wanted: F64) -> Area {
  var misses = List<(Area, F64)>()
  for panel in @panels() {
    nets = Sweep.at(study, frame, panel, @margin, @density(study.water.frames, 1)).nets(depth)
    for south in spread(panel.south, panel.rows, @side) {
      for west in spread(panel.west, panel.columns, @side) {
        square = Area { west, south, columns: @side, rows: @side }
        var tally = Tally()
        tally.add(nets, square)
        misses.push((square, (tally.contrast() - wanted).abs()))
      }
    }
  }

  (nearest, _) = misses.min_by(((_, miss)) => miss) else panic("a plan has a square")
  nearest
}

// Returns where pieces of one size start, if they're to cover a row of cells and end at its ends.
fn spread(first: Int, cells: Int, size: Int) -> List<Int> {
  count = cells.ceil_div(size)
  List.filled_by(count, at => first + at * (cells - size) / max(count - 1, 1))
}

fn Plan.density(self, frames: Int, depths: Int) -> F64 {
  cells = @whole.columns * @whole.rows
  least = if depths > most_work / cells { 0.5 } else { 1.0 }
  F64(rays_wanted / min(frames, frames_sharing) / cells).clamp(least, 8.0)
}

fn Plan.panels(self) -> List<Area> {
  most = max(patches_per_panel * @side, margins_per_patch * @margin)
  var panels = List<Area>()
  for (south, rows) in divide(@whole.rows, most) {
    for (west, columns) in divide(@whole.columns, most) {
      panels.push(Area { west, south, columns, rows })
    }
  }

  panels
}

// Cuts a row of cells evenly into pieces of at most `most`, and returns their starts and sizes.
fn divide(cells: Int, most: Int) -> List<(Int, Int)> {
  count = cells.ceil_div(most)
  List.filled_by(count, at => (at * cells / count, (at + 1) * cells / count - at * cells / count))
}
