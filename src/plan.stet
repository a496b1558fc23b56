// Measures the contrast over a basin's whole plan, by sweeping it a panel at a time.
import ./grid { cells_in }
import ./region { Region, Square, margin_around, margins_per_side }
import ./ripples { Frame }
import ./scene { Scene }
import ./study { Study }
import ./sweep { Sweep, Tally }

// The plan is swept in panels of up to this many squares each way, to spare the memory.
const squares_per_panel = 4

// Each of a sweep's sets has about this many rays on the plan, and 1 to 8 for each cell. A loop's
// errors average out, so up to `frames_sharing` of its frames share them.
const rays_wanted = 750_000
const frames_sharing = 4

// Past this many cells times depths, a large plan would take longer to gauge than to trace, so it
// gets only half a ray for each cell.
const most_work = 200_000_000

// `side` is that of the squares that the strip can show. It and `margin` count cells.
pub type Plan { whole: Region, side: Int, margin: Int }

pub fn Plan.over(whole: Region, side: Int, scene: Scene) -> Plan {
  // The margin is that of a square that fits the longest ripple twice, if the plan does.
  longest = scene.ripples.map(ripple => F64(ripple.wavelength)).max() else 0.0
  fitting = cells_in(2.0 * longest, scene.grain).clamp(side, min(whole.columns, whole.rows))
  Plan { whole, side, margin: margin_around(fitting) }
}

// Returns the whole plan's contrast at each depth.
pub fn Plan.contrasts(self, study: Study, frame: Frame, depths: [F64]) -> List<F64> {
  var tallies = List.filled(depths.size, Tally())
  for panel in @panels() {
    rays = Sweep.at(study, frame, panel, @margin, @density(study.water.frames, depths.size))
    tallies.parallel_each((at, edit tally) => tally.add(rays.nets(depths[at]), panel))
  }

  tallies.map(tally => tally.contrast())
}

// Returns the square whose contrast at a depth is nearest to `wanted`.
pub fn Plan.square_nearest(self, study: Study, frame: Frame, depth: F64, wanted: F64) -> Square {
  var misses = List<(Square, F64)>()
  for panel in @panels() {
    nets = Sweep.at(study, frame, panel, @margin, @density(study.water.frames, 1)).nets(depth)
    for south in spread(panel.south, panel.rows, @side) {
      for west in spread(panel.west, panel.columns, @side) {
        square = Square { west, south, side: @side }
        var tally = Tally()
        tally.add(nets, square.region())
        misses.push((square, (tally.contrast() - wanted).abs()))
      }
    }
  }

  (nearest, _) = misses.min_by(((_, miss)) => miss) else panic("a plan has a square")
  nearest
}

// Returns where pieces of one size start, if they're to cover a row of cells and end at its ends.
fn spread(first: Int, cells: Int, size: Int) -> List<Int> {
  count = cells.ceil_div(size)
  List.filled_by(count, at => first + at * (cells - size) / max(count - 1, 1))
}

fn Plan.density(self, frames: Int, depths: Int) -> F64 {
  cells = @whole.columns * @whole.rows
  least = if depths > most_work / cells { 0.5 } else { 1.0 }
  F64(rays_wanted / min(frames, frames_sharing) / cells).clamp(least, 8.0)
}

fn Plan.panels(self) -> List<Region> {
  most = max(squares_per_panel * @side, margins_per_side * @margin)
  var panels = List<Region>()
  for (south, rows) in divide(@whole.rows, most) {
    for (west, columns) in divide(@whole.columns, most) {
      panels.push(Region { west, south, columns, rows })
    }
  }

  panels
}

// Cuts a row of cells evenly into pieces of at most `most`, and returns their starts and sizes.
fn divide(cells: Int, most: Int) -> List<(Int, Int)> {
  count = cells.ceil_div(most)
  List.filled_by(count, at => (at * cells / count, (at + 1) * cells / count - at * cells / count))
}
