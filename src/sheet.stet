// A rectangle of cells that gathers light. It counts in whole numbers, so that nothing is lost.
import ./grid { Grid }

// A landing place is rounded to this many positions between one cell's middle and the next.
const fineness = 256

// One bundle adds this much, which is shared among the four cells around it.
pub const bundle_weight = fineness * fineness

pub type Sheet {
  pub readonly columns: Int,
  pub readonly rows: Int,
  pub readonly cells: List<Int>,
  pub readonly bundles: Int,
  columns_per_meter: F64,
  rows_per_meter: F64,
}
  // The cells hold just the light of the bundles that landed.
  claim @cells.sum() == @bundles * bundle_weight
  claim every cell in @cells { cell >= 0 }

pub fn Sheet.new(grid: Grid) -> Sheet {
  claim result.bundles == 0

  Sheet {
    columns: grid.columns,
    rows: grid.rows,
    cells: List.filled(grid.cells(), 0),
    bundles: 0,
    columns_per_meter: F64(grid.columns) / grid.width,
    rows_per_meter: F64(grid.rows) / grid.height,
  }
}

// Gathers a bundle that lands `x` and `y` meters from the sheet's first corner.
pub fn Sheet.gather(edit self, x: F64, y: F64) {
  claim @bundles == old @bundles + 1

  across = neighbors(x * @columns_per_meter, @columns, fineness)
  share(edit @cells, @columns, across, neighbors(y * @rows_per_meter, @rows, fineness), fineness)
  @bundles += 1
}

// Gathers one bundle, with a quarter of its light at each of these places.
pub fn Sheet.gather_spread(edit self, places: [(F64, F64); 4]) {
  claim @bundles == old @bundles + 1

  // Half as many steps each way make a quarter of the weight.
  steps = fineness / 2
  for at, (x, y) in places {
    invariant @cells.sum() == @bundles * bundle_weight + at * steps * steps

    across = neighbors(x * @columns_per_meter, @columns, steps)
    share(edit @cells, @columns, across, neighbors(y * @rows_per_meter, @rows, steps), steps)
  }

  @bundles += 1
}

// Gathers a bundle that lands anywhere on a plane that's tiled with this sheet.
pub fn Sheet.gather_tiled(edit self, x: F64, y: F64) {
  claim @bundles == old @bundles + 1

  across = tiled_neighbors(x * @columns_per_meter, @columns)
  share(edit @cells, @columns, across, tiled_neighbors(y * @rows_per_meter, @rows), fineness)
  @bundles += 1
}

// Two columns or two rows, and how many steps a position is from the first toward the second.
type Neighbors = (Int, Int, Int)

// Shares a weight of `steps` squared among four cells.
fn share(edit cells: [Int], columns: Int, across: Neighbors, along: Neighbors, steps: Int) {
  (left, right, to_right) = across
  (upper, lower, to_lower) = along
  cells[upper * columns + left] += (steps - to_lower) * (steps - to_right)
  cells[upper * columns + right] += (steps - to_lower) * to_right
  cells[lower * columns + left] += to_lower * (steps - to_right)
  cells[lower * columns + right] += to_lower * to_right
}

// Returns the two cells whose middles are on either side of a position, and are `steps` apart.
// The half cell at each edge belongs wholly to the edge's cell.
fn neighbors(position: F64, count: Int, steps: Int) -> Neighbors {
  require steps >= 1

  claim 0 <= result.2 < steps

  // Light never wraps around an edge, or skips a cell.
  claim if count >= 1 {
    0 <= result.0 <= result.1 < count and result.1 <= result.0 + 1
  }

  fine = ((position - 0.5) * F64(steps) + 0.5).to_int_clamped(0, (count - 1) * steps)
  (fine / steps, min(fine / steps + 1, count - 1), fine % steps)
}

// The same, where the last cell's neighbor is the first.
fn tiled_neighbors(position: F64, count: Int) -> Neighbors {
  tiles = ((position - 0.5) / F64(count)).floor()
  (first, second, toward) = neighbors(position - tiles * F64(count), count + 1, fineness)
  (if first == count { 0 } else { first }, if second == count { 0 } else { second }, toward)
}

// Returns the light at a place, in bundles per square meter.
pub fn Sheet.density_at(self, x: F64, y: F64) -> F64 {
  (left, right, to_right) = neighbors(x * @columns_per_meter, @columns, fineness)
  (upper, lower, to_lower) = neighbors(y * @rows_per_meter, @rows, fineness)
  above = blend(@cell(left, upper), @cell(right, upper), to_right)
  below = blend(@cell(left, lower), @cell(right, lower), to_right)
  @density(blend(above, below, to_lower))
}

fn blend(first: Int, second: Int, share: Int) -> Int { first + (second - first) * share / fineness }

pub fn Sheet.cell(self, column: Int, row: Int) -> Int { @cells[row * @columns + column] }

// Converts what a cell holds to bundles per square meter.
pub fn Sheet.density(self, cell: Int) -> F64 { F64(cell) / (F64(bundle_weight) * @cell_area()) }

pub fn Sheet.cell_area(self) -> F64 { 1.0 / (@columns_per_meter * @rows_per_meter) }
