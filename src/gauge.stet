// The gauge, which finds the net of light on a level square, at any depth.
//
// It's in open water, with no walls or ledges, since the edge of a shadow would pass for contrast.
// It follows just how the light is bent, and not how it's dimmed.
import parallel
import random
import ./blur { Blur }
import ./coverage { Coverage }
import ./grid { Grid }
import ./lens { Lens, Stray }
import ./region { Square, margin_around }
import ./ripples { Frame }
import ./sheet { Sheet }
import ./space { Vec, vec }
import ./study { Study }

// Each cell is divided into 16 columns and 16 rows, and this is the row of each column's ray. No
// two pairs of rays are offset alike (it's a Costas array). If they stood in lines, a crest that
// ran along one would bend it all together, and far below the focus the lines would pass for a net.
const ray_rows: [Int; 16] = [0, 2, 8, 9, 12, 4, 14, 10, 15, 13, 7, 6, 3, 11, 1, 5]
const rays_per_cell = ray_rows.size

// The rays from the sun's middle that fall on the square, and on a margin around it, at one moment.
// `side` and `margin` count cells.
pub type Gauge { rays: List<Stray>, blur: Blur?, side: Int, margin: Int, grain: F64 }

// A square of cells, row by row from the south. Evenly spread light has a brightness of 1.
pub data Pattern { side: Int, brightness: List<F64> }

// With no patch, this isn't where the survey measures, as Coverage explains.
pub fn Gauge.on_sample(study: Study, frame: Frame) -> Gauge {
  Gauge.over(study, frame, Coverage.of(study.scene).sample)
}

pub fn Gauge.over(study: Study, frame: Frame, square: Square) -> Gauge {
  (grain, side) = (study.scene.grain, square.side)
  margin = margin_around(side)
  corner = vec(F64(square.west - margin), F64(square.south - margin), 0.0)
  across = side + 2 * margin
  lens = Lens.at(study, frame)
  sun = study.sunlight.disc
  rays = parallel.filled_by(across * across * rays_per_cell, at => {
    (cell, column) = (at / rays_per_cell, at % rays_per_cell)
    (turn, nudge) = if sun.is_point { (0, vec(0.0, 0.0, 0.0)) } else { scatter(at, cell / across) }
    turned = (column + turn) % rays_per_cell
    in_cell = vec(F64(turned) + 0.5, F64(ray_rows[column]) + 0.5, 0.0) / F64(rays_per_cell)
    aim = (vec(F64(cell % across), F64(cell / across), 0.0) + in_cell) * grain
    moved = (corner + nudge) * grain
    ray = lens.bend(aim + moved)
    Stray { ..ray, x: ray.x - moved.x, y: ray.y - moved.y }
  })

  Gauge { rays, blur: Blur.of(sun), side, margin, grain }
}

// Rays that repeat from cell to cell beat against a short ripple, in bands too broad for the sun to
// blur. So each row of cells has its rays turned round by some columns, and each ray is bent as it
// would be a nudge away, in cells. It still starts from its own place, so still water is exactly
// even.
//
// A point sun's rays aren't scattered. It has no blur to smooth the speckle that scattering leaves,
// and a width of 0 is meant to repeat the numbers that designers got before the sun had a width.
// test/reports/point_sun.txt holds it to those.
fn scatter(ray: Int, row: Int) -> (Int, Vec) {
  var for_row = random.stream(0, row), for_ray = random.stream(1, ray)
  nudge = vec(for_ray.float() - 0.5, for_ray.float() - 0.5, 0.0) / F64(rays_per_cell)
  (for_row.below(rays_per_cell), nudge)
}

// Returns the square's side, which was rounded to whole cells.
pub fn Gauge.meters_across(self) -> F64 { F64(@side) * @grain }

pub fn Gauge.pattern(self, depth: F64) -> Pattern {
  light = if @blur is some(wide) {
    wide.soften(@net(depth, @grain / 2.0), depth / @grain, @margin)
  } else {
    net = @net(depth, @grain)
    List.filled_by(@side * @side, at => F64(net.cell(@margin + at % @side, @margin + at / @side)))
  }

  even = F64(rays_per_cell * sheet.bundle_weight)
  Pattern { side: @side, brightness: light.map(each => each / even) }
}

// Gathers the rays at a depth, in cells of any size. The first one's middle is always the same.
fn Gauge.net(self, depth: F64, cell: F64) -> Sheet {
  width = F64(@side + 2 * @margin) * @grain
  corner = (@grain - cell) / 2.0
  var net = Sheet(Grid(width, width, cell))

  // A ray that strays out of one side stands in for one that would stray in at the other.
  for ray in @rays {
    net.gather_tiled(ray.x + ray.east * depth - corner, ray.y + ray.north * depth - corner)
  }

  net
}

pub fn Pattern.contrast(self) -> F64 {
  cells = F64(@brightness.size)
  mean = @brightness.sum() / cells
  if mean == 0.0 { return 0.0 }  // A small patch can lie wholly in a crest's shadow.
  (@brightness.sum(each => (each - mean).powi(2)) / cells).sqrt() / mean
}
