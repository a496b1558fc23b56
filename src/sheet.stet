// A rectangle of cells that gathers light. It counts in whole numbers, so that nothing is lost.

// A landing place is rounded to this many positions between one cell's middle and the next.
const fineness = 256

// One bundle adds this much, which is shared among the four cells around it.
pub const bundle_weight = fineness * fineness

pub type Sheet {
  pub readonly columns: Int,
  pub readonly rows: Int,
  pub readonly cells: List<Int>,
  pub readonly bundles: Int,
  columns_per_meter: F64,
  rows_per_meter: F64,
}
  // The cells hold just the light of the bundles that landed.
  claim @cells.sum() == @bundles * bundle_weight
  claim every cell in @cells { cell >= 0 }

// Makes a dark sheet whose cells are as near to `grain` meters each way as will fit evenly.
pub fn Sheet.new(width: F64, height: F64, grain: F64) -> Sheet {
  claim result.bundles == 0

  (columns, rows) = (cells_in(width, grain), cells_in(height, grain))
  Sheet {
    columns,
    rows,
    cells: List.filled(columns * rows, 0),
    bundles: 0,
    columns_per_meter: F64(columns) / width,
    rows_per_meter: F64(rows) / height,
  }
}

pub fn cells_in(length: F64, grain: F64) -> Int {
  max((length / grain).round().to_int() else panic("lengths are finite"), 1)
}

// Gathers a bundle that lands `x` and `y` meters from the sheet's first corner.
pub fn Sheet.gather(edit self, x: F64, y: F64) {
  claim @bundles == old @bundles + 1

  (left, right, to_right) = neighbors(x * @columns_per_meter, @columns)
  (upper, lower, to_lower) = neighbors(y * @rows_per_meter, @rows)
  @cells[upper * @columns + left] += (fineness - to_lower) * (fineness - to_right)
  @cells[upper * @columns + right] += (fineness - to_lower) * to_right
  @cells[lower * @columns + left] += to_lower * (fineness - to_right)
  @cells[lower * @columns + right] += to_lower * to_right
  @bundles += 1
}

// Returns the two cells whose middles are on either side of a position, and the second one's share.
// The half cell at each edge belongs wholly to the edge's cell.
fn neighbors(position: F64, count: Int) -> (Int, Int, Int) {
  claim 0 <= result.2 < fineness

  // Light never wraps around an edge, or skips a cell.
  claim if count >= 1 {
    0 <= result.0 <= result.1 < count and result.1 <= result.0 + 1
  }

  fine = ((position - 0.5) * F64(fineness) + 0.5).to_int_clamped(0, (count - 1) * fineness)
  (fine / fineness, min(fine / fineness + 1, count - 1), fine % fineness)
}

// Returns the light at a place, in bundles per square meter.
pub fn Sheet.density_at(self, x: F64, y: F64) -> F64 {
  (left, right, to_right) = neighbors(x * @columns_per_meter, @columns)
  (upper, lower, to_lower) = neighbors(y * @rows_per_meter, @rows)
  above = blend(@cell(left, upper), @cell(right, upper), to_right)
  below = blend(@cell(left, lower), @cell(right, lower), to_right)
  @density(blend(above, below, to_lower))
}

fn blend(first: Int, second: Int, share: Int) -> Int { first + (second - first) * share / fineness }

pub fn Sheet.cell(self, column: Int, row: Int) -> Int { @cells[row * @columns + column] }

// Converts what a cell holds to bundles per square meter.
pub fn Sheet.density(self, cell: Int) -> F64 { F64(cell) / (F64(bundle_weight) * @cell_area()) }

pub fn Sheet.cell_area(self) -> F64 { 1.0 / (@columns_per_meter * @rows_per_meter) }
