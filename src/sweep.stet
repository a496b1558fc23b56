// Measures the contrast over a large region of open water, with far fewer rays than the gauge
// needs.
//
// So few rays leave speckle that would pass for contrast. But two separate sets of them have the
// same net and different speckle, so the covariance of their light is the variance of the net's.
import parallel
import random
import vectors { vec2 }
import ./disc
import ./grid { cells_in }
import ./lens { Lens }
import ./optics
import ./region { Region }
import ./ripples { Frame }
import ./scene { Scene }
import ./space { Vec, vec }
import ./study { Study }

// In cells. Wider plots would be too few to average out.
const widest_plot = 16

// East and north, in cells.
type Cells = vectors.Vec2<F32>

// Through still water a ray would start at `aim`, and its place on the sun would move it by `shift`
// for each meter of depth. The ripples move its start by `offset`, and add `stray` for each meter.
data Track { aim: Cells, shift: Cells, offset: Cells, stray: Cells }

// The rays that fall on a region and its margin at one moment. `field` is the two together.
pub type Sweep { field: Region, density: F64, first: List<Track>, second: List<Track> }

// Each set has `density` rays for each cell.
pub fn Sweep.at(study: Study, frame: Frame, region: Region, margin: Int, density: F64) -> Sweep {
  field = region.widened(margin)
  Sweep {
    field,
    density,
    first: trace(study, frame, field, density, 0),
    second: trace(study, frame, field, density, 1),
  }
}

// The rays come in layers of one for each cell. All through a square plot, a layer's rays have one
// place in their cells and one on the sun. That keeps a faint net's speckle to the seams between
// plots, and the two sets' seams are half a plot apart. A thin layer leaves out plots by lot.
fn trace(study: Study, frame: Frame, field: Region, density: F64, set: Int) -> List<Track> {
  (grain, sun) = (study.scene.grain, study.sunlight.disc)
  (lens, still) = (Lens.at(study, frame), optics.slide(sun.middle))
  half = half_plot(study.scene)
  layers = density.ceil().to_int() else panic("the density is finite")
  seed = mixed([frame, field.west, field.south, set])
  rows = parallel.filled_by(layers * field.rows, at => {
    (layer, row) = (at % layers, at / layers)
    var tracks = List<Track>()
    for column in 0..field.columns {
      plot = (row / half + set) / 2 * field.columns + (column / half + set) / 2
      var lots = random.stream(seed, plot * layers + layer)
      if not lots.chance(density / F64(layers)) { continue }
      in_field = vec(F64(column) + lots.float(), F64(row) + lots.float(), 0.0)
      aim = (in_field + vec(F64(field.west), F64(field.south), 0.0)) * grain
      ray = lens.bend(aim)
      beam = sun.beam(disc.place(lots.float(), lots.float()))
      tracks.push(Track {
        aim: level(in_field),
        shift: level((optics.slide(beam) - still) / grain),
        offset: level((vec(ray.x, ray.y, 0.0) - aim) / grain),
        stray: level(vec(ray.east, ray.north, 0.0) / grain),
      })
    }

    tracks
  })

  centered(rows.join([]))
}

// An offset that all the rays share makes no net, and would only add speckle.
fn centered(take tracks: List<Track>) -> List<Track> {
  var total = vec2(0.0, 0.0)
  for track in tracks { total += track.offset.to_f64() }
  mean = (total / F64(tracks.size)).to_f32()
  for edit track in tracks { track.offset -= mean }
  tracks
}

fn level(vector: Vec) -> Cells { vec2(vector.x, vector.y).to_f32() }

fn mixed(numbers: [Int]) -> u64 {
  var seed: u64 = 0
  for number in numbers {
    var lots = random.stream(seed, number)
    seed = lots.next()
  }

  seed
}

// A plot is a quarter as wide as the ripples that do most to bend the light. A long ripple's net is
// faint until its rays have strayed far, and a short one's needs many places on the sun to blur it.
fn half_plot(scene: Scene) -> Int {
  slopes = scene.ripples.sum(ripple => (ripple.height / ripple.wavelength).powi(2))
  curves = scene.ripples.sum(ripple => (ripple.height / ripple.wavelength.powi(2)).powi(2))
  if curves == 0.0 {
    1
  } else {
    min(cells_in((slopes / curves).sqrt() / 8.0, scene.grain), widest_plot / 2)
  }
}

// How much the ripples add to each set's light in each cell, where even light is 1.
pub type Nets { field: Region, first: List<F32>, second: List<F32> }

pub fn Sweep.nets(self, depth: F64) -> Nets {
  Nets { field: @field, first: @gather(@first, F32(depth)), second: @gather(@second, F32(depth)) }
}

// Taking away what the same rays would give through still water leaves that exactly even.
fn Sweep.gather(self, tracks: [Track], depth: F32) -> List<F32> {
  var light = List.filled(index_in(@field, 0, @field.rows + 1), F32(0))
  weight = F32(1.0 / @density)
  for track in tracks {
    unbent = track.aim + track.shift * depth
    share(edit light, @field, unbent, -weight)
    share(edit light, @field, unbent + track.offset + track.stray * depth, weight)
  }

  light
}

// There's a spare column and a spare row, for the light that's shared past the last.
fn index_in(field: Region, column: Int, row: Int) -> Int { row * (field.columns + 1) + column }

// Shares a weight among the four cells around a place.
inline fn share(edit light: [F32], field: Region, place: Cells, weight: F32) {
  (column, east) = neighbor(place.x, field.columns)
  (row, north) = neighbor(place.y, field.rows)
  (at, above) = (index_in(field, column, row), index_in(field, column, row + 1))
  light[at] += weight * (1.0 - north) * (1.0 - east)
  light[above] += weight * north * (1.0 - east)
  light[at + 1] += weight * (1.0 - north) * east
  light[above + 1] += weight * north * east
}

// Returns the last cell whose middle is before a position, and how far before. A ray that strays
// out of one side stands in for one that would stray in at the other.
inline fn neighbor(position: F32, count: Int) -> (Int, F32) {
  whole = (position - 0.5).floor()
  cell = whole.to_int() else panic("rays are finite")
  (if 0 <= cell < count { cell } else { cell.floor_mod(count) }, position - 0.5 - whole)
}

// Sums over some cells, of each set's light and of their product.
pub type Tally { cells: Int = 0, first: F64 = 0.0, second: F64 = 0.0, product: F64 = 0.0 }

pub fn Tally.new() -> Tally { Tally {} }

pub fn Tally.add(edit self, nets: Nets, region: Region) {
  @cells += region.columns * region.rows
  for row in 0..region.rows {
    start =
      index_in(nets.field, region.west - nets.field.west, region.south - nets.field.south + row)
    for at in start..start + region.columns {
      (first, second) = (F64(nets.first[at]), F64(nets.second[at]))
      @first += first
      @second += second
      @product += first * second
    }
  }
}

pub fn Tally.contrast(self) -> F64 {
  (first, second) = (@first / F64(@cells), @second / F64(@cells))
  (mean, variance) = (1.0 + (first + second) / 2.0, @product / F64(@cells) - first * second)

  // Where there's no net, chance can leave the covariance a little below 0.
  if variance <= 0.0 or mean <= 0.0 { 0.0 } else { variance.sqrt() / mean }
}
