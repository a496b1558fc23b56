// How a rectangle is divided into cells.

// `width` and `height` are in meters.
pub data Grid { width: F64, height: F64, columns: Int, rows: Int }

// The cells are as near to `grain` meters each way as will fit evenly.
pub fn Grid.new(width: F64, height: F64, grain: F64) -> Grid {
  Grid { width, height, columns: cells_in(width, grain), rows: cells_in(height, grain) }
}

pub fn Grid.cells(self) -> Int { @columns * @rows }

pub fn cells_in(length: F64, grain: F64) -> Int {
  max((length / grain).round().to_int() else panic("lengths are finite"), 1)
}
