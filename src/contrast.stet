// Measures how sharp the net of light is at each depth.
//
// The gauge is a level patch in open water, with no walls or ledges, since the edge of a shadow
// would pass for contrast. It follows just how the light is bent, and not how it's dimmed.
import parallel
import random
import ./blur { Blur }
import ./lens { Lens, Stray }
import ./plan { Plan, margins_per_patch }
import ./ripples { Frame }
import ./scene { Scene, is_less }
import ./sheet { Sheet }
import ./space { Vec, vec }
import ./study { Study }
import ./sweep { Area }

// Each cell is divided into 16 columns and 16 rows, and this is the row of each column's ray. No
// two pairs of rays are offset alike (it's a Costas array). If they stood in lines, a crest that
// ran along one would bend it all together, and far below the focus the lines would pass for a net.
const ray_rows: [Int; 16] = [0, 2, 8, 9, 12, 4, 14, 10, 15, 13, 7, 6, 3, 11, 1, 5]
const rays_per_cell = ray_rows.size

// A frame shows the net if it has this share of the loop's contrast.
const fair_share = 0.75

// Contrast is the standard deviation of the brightness over its mean. It's kept in millionths.
pub data Reading { depth: F64, millionths: Int }

pub fn Reading.contrast(self) -> F64 { F64(@millionths) / 1e6 }

// `sharpest` is a position in `readings`, which run from shallow to deep.
pub type Survey { pub readonly readings: List<Reading>, pub readonly sharpest: Size? }
  // The depth that's named has the highest contrast, and is the shallowest of any that tie.
  claim if @sharpest is some(named) {
    named < @readings.size
      and (every reading in @readings { reading.millionths <= @readings[named].millionths })
      and (every at in 0..named { @readings[at].millionths < @readings[named].millionths })
  }
  // A depth is named unless there's no contrast at any of them.
  claim (@sharpest is none) == every reading in @readings { reading.millionths <= 0 }

pub fn Survey.of(take readings: List<Reading>) -> Survey {
  claim identical(result.readings, old readings)

  var sharpest: Size? = none, highest = 0
  for at, reading in readings {
    // No reading so far is above `highest`, and `sharpest` is the first to reach it.
    invariant every before in 0..at { readings[before].millionths <= highest }
    invariant if sharpest is some(named) {
      named < at
        and highest > 0
        and highest == readings[named].millionths
        and (every before in 0..named { readings[before].millionths < highest })
    } else {
      highest == 0
    }

    if reading.millionths > highest {
      sharpest = at
      highest = reading.millionths
    }
  }

  Survey { readings, sharpest }
}

// Each reading is the average over all the frames, since a net can come and go between any few.
pub fn measure(study: Study) -> Survey {
  // No depth is gauged below the deepest water, so none can be named there.
  claim every reading in result.readings { not (reading.depth > study.pool.deepest_water()) }

  depths = depths_to_measure(study)
  frames = study.water.frames
  var sums = List.filled(depths.size, 0.0)
  for frame in 0..frames {
    for at, contrast in contrasts(study, frame, depths) { sums[at] += contrast }
  }

  Survey.of(List.filled_by(depths.size, at => {
    millionths = (sums[at] / F64(frames) * 1e6).round().to_int() else panic("contrast is finite")
    Reading { depth: depths[at], millionths }
  }))
}

fn contrasts(study: Study, frame: Frame, depths: [F64]) -> List<F64> {
  square = only_square(study.scene) else return Plan.of(study.scene).contrasts(study, frame, depths)
  gauge = Gauge.over(study, frame, square)
  parallel.map(depths, depth => gauge.pattern(depth).contrast())
}

// Returns the patch that was given, or a plan that's no larger than the usual patch.
fn only_square(scene: Scene) -> Area? {
  if scene.gauge.patch is none { Plan.of(scene).as_one_patch() } else { patch_of(scene) }
}

// A patch's margin begins at the basin's southwest corner.
fn patch_of(scene: Scene) -> Area {
  side = sheet.cells_in(scene.gauge.side(), scene.grain)
  margin = side.ceil_div(margins_per_patch)
  Area { west: margin, south: margin, columns: side, rows: side }
}

// Returns each multiple of the spacing that's a millimeter or more above the floor, and then the
// floor. The deepest water counts as the floor.
fn depths_to_measure(study: Study) -> List<F64> {
  claim every depth in result { not (depth > study.pool.deepest_water()) }

  floor = study.pool.deepest_water()
  var depths = List<F64>()
  loop {
    depth = (F64(depths.size + 1) * study.scene.gauge.spacing).round_to(3)
    if is_less(floor - depth, 0.001) { return depths + [floor] }
    depths.push(depth)
  }
}

// The rays from the sun's middle that fall on the patch, and on a margin around it, at one moment.
// `side` and `margin` count cells.
pub type Gauge { rays: List<Stray>, blur: Blur?, side: Int, margin: Int, grain: F64 }

// A square of cells, row by row from the south. Evenly spread light has a brightness of 1.
pub data Pattern { side: Int, brightness: List<F64> }

pub fn Gauge.at(study: Study, frame: Frame) -> Gauge {
  Gauge.over(study, frame, patch_of(study.scene))
}

// Returns a gauge at a place and a moment that show the net at the sharpest depth.
pub fn Gauge.showing(study: Study, survey: Survey) -> Gauge {
  sharpest = survey.sharpest else return Gauge.at(study, 0)
  named = survey.readings[sharpest]
  for frame in 0..study.water.frames {
    gauge = Gauge.most_like(study, frame, named)
    if gauge.pattern(named.depth).contrast() >= fair_share * named.contrast() { return gauge }
  }

  Gauge.most_like(study, 0, named)
}

fn Gauge.most_like(study: Study, frame: Frame, reading: Reading) -> Gauge {
  square = only_square(study.scene)
    else Plan.of(study.scene).square_nearest(study, frame, reading.depth, reading.contrast())
  Gauge.over(study, frame, square)
}

fn Gauge.over(study: Study, frame: Frame, square: Area) -> Gauge {
  require square.columns == square.rows

  (grain, side) = (study.scene.grain, square.columns)
  margin = side.ceil_div(margins_per_patch)
  corner = vec(F64(square.west - margin), F64(square.south - margin), 0.0)
  across = side + 2 * margin
  lens = Lens.at(study, frame)
  sun = study.sunlight.disc
  rays = parallel.filled_by(across * across * rays_per_cell, at => {
    (cell, column) = (at / rays_per_cell, at % rays_per_cell)
    (turn, nudge) = if sun.is_point { (0, vec(0.0, 0.0, 0.0)) } else { scatter(at, cell / across) }
    turned = (column + turn) % rays_per_cell
    in_cell = vec(F64(turned) + 0.5, F64(ray_rows[column]) + 0.5, 0.0) / F64(rays_per_cell)
    aim = (vec(F64(cell % across), F64(cell / across), 0.0) + in_cell) * grain
    moved = (corner + nudge) * grain
    ray = lens.bend(aim + moved)
    Stray { ..ray, x: ray.x - moved.x, y: ray.y - moved.y }
  })

  Gauge { rays, blur: Blur.of(sun), side, margin, grain }
}

// Rays that repeat from cell to cell beat against a short ripple, in bands too broad for the sun to
// blur. So each row of cells has its rays turned round by some columns, and each ray is bent as it
// would be a nudge away, in cells. It still starts from its own place, so still water is exactly
// even. A point sun's rays aren't scattered, since its readings have to stay exactly as they are.
fn scatter(ray: Int, row: Int) -> (Int, Vec) {
  var for_row = random.stream(0, row), for_ray = random.stream(1, ray)
  nudge = vec(for_ray.float() - 0.5, for_ray.float() - 0.5, 0.0) / F64(rays_per_cell)
  (for_row.below(rays_per_cell), nudge)
}

// Returns the patch's side in meters. It's the whole number of cells that's nearest to the scene's.
pub fn Gauge.patch(self) -> F64 { F64(@side) * @grain }

pub fn Gauge.pattern(self, depth: F64) -> Pattern {
  light = if @blur is some(wide) {
    wide.soften(@net(depth, @grain / 2.0), depth / @grain, @margin)
  } else {
    net = @net(depth, @grain)
    List.filled_by(@side * @side, at => F64(net.cell(@margin + at % @side, @margin + at / @side)))
  }

  even = F64(rays_per_cell * sheet.bundle_weight)
  Pattern { side: @side, brightness: light.map(each => each / even) }
}

// Gathers the rays at a depth, in cells of any size. The first one's middle is always the same.
fn Gauge.net(self, depth: F64, cell: F64) -> Sheet {
  width = F64(@side + 2 * @margin) * @grain
  corner = (@grain - cell) / 2.0
  var net = Sheet(width, width, cell)

  // A ray that strays out of one side stands in for one that would stray in at the other.
  for ray in @rays {
    net.gather_tiled(ray.x + ray.east * depth - corner, ray.y + ray.north * depth - corner)
  }

  net
}

pub fn Pattern.contrast(self) -> F64 {
  cells = F64(@brightness.size)
  mean = @brightness.sum() / cells
  if mean == 0.0 { return 0.0 }  // A small patch can lie wholly in a crest's shadow.
  (@brightness.sum(each => (each - mean).powi(2)) / cells).sqrt() / mean
}
