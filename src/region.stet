// Rectangles of open water, in cells that are counted from the basin's southwest corner.

// Rays also fall on a margin around a square, which is this many times narrower.
pub const margins_per_side = 4

pub data Region { west: Int, south: Int, columns: Int, rows: Int }

pub fn Region.widened(self, margin: Int) -> Region {
  Region {
    west: @west - margin,
    south: @south - margin,
    columns: @columns + 2 * margin,
    rows: @rows + 2 * margin,
  }
}

pub data Square { west: Int, south: Int, side: Int }

pub fn Square.region(self) -> Region {
  Region { west: @west, south: @south, columns: @side, rows: @side }
}

pub fn margin_around(side: Int) -> Int { side.ceil_div(margins_per_side) }
