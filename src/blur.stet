// How the sun's width blurs a net of light in open water.
//
// Each place on the disc casts nearly the same net, moved a little to one side. Adding up moved
// copies of one net needs no more rays than a point does, and smooths their speckle too.
import ./disc { Disc }
import ./optics { slide }
import ./sheet { Sheet }
import ./space { Vec }

// This many places are spread over the disc.
const places = 512

// How far each place's net is moved from the middle's, for each meter of depth.
pub type Blur { shifts: List<Vec> }

pub fn Blur.of(sun: Disc) -> Blur? {
  if sun.is_point { return none }
  Blur { shifts: sun.spread_beams(places).map(beam => slide(beam) - slide(sun.middle)) }
}

// Returns the whole disc's light in each cell that's inside a square's margin, row by row. `depth`
// and `margin` count cells. `net` is the middle's light in half cells, since a blur is often less
// than a cell wide. It tiles the plane, and its first half cell is in the middle of the first cell.
pub fn Blur.soften(self, net: Sheet, depth: F64, margin: Int) -> List<F64> {
  across = net.columns / 2
  side = across - 2 * margin
  moves = @moves(2.0 * depth)
  var light = List.filled(side * side, 0.0)
  for (odd_east, odd_north) in [(0, 0), (0, 1), (1, 0), (1, 1)] {
    cells = whole_cells(net, odd_east, odd_north)
    for (east, north), share in moves {
      if (east.floor_mod(2), north.floor_mod(2)) != (odd_east, odd_north) { continue }
      first = (margin - east.floor_div(2)).floor_mod(across)
      for row in 0..side {
        source = cells[(margin + row - north.floor_div(2)).floor_mod(across)]
        add_around(edit light[row * side..(row + 1) * side], source, first, share)
      }
    }
  }

  light
}

// Returns the share of the light that's moved by each number of steps east and north, when it's
// `depth` steps down.
fn Blur.moves(self, depth: F64) -> Map<(Int, Int), F64> {
  var moves = Map<(Int, Int), F64>()
  for shift in @shifts {
    for (east, across) in whole_moves(shift.x * depth) {
      for (north, along) in whole_moves(shift.y * depth) {
        moves.get_or_insert((east, north), 0.0) += across * along / F64(places)
      }
    }
  }

  moves
}

// Divides a move between the two whole ones around it, in shares that keep its mean square. Shares
// that kept its mean would make a small blur far too wide. They're rounded so that they add
// exactly.
fn whole_moves(steps: F64) -> [(Int, F64); 2] {
  below = steps.floor().to_int() else panic("depths are finite")
  share = ((steps * steps - F64(below * below)) / F64(2 * below + 1) * 256.0).round() / 256.0
  [(below, 1.0 - share), (below + 1, share)]
}

// Returns the rows of whole cells that would have gathered the net, if it were moved by half cells.
fn whole_cells(net: Sheet, east: Int, north: Int) -> List<List<F64>> {
  columns = List.filled_by(net.columns / 2, at => around(2 * at - east, net.columns))
  List.filled_by(net.rows / 2, at => {
    rows = around(2 * at - north, net.rows)
    columns.map(three => joined(rows, row => joined(three, column => F64(net.cell(column, row)))))
  })
}

fn around(middle: Int, count: Int) -> [Int; 3] {
  [(middle - 1).floor_mod(count), middle.floor_mod(count), (middle + 1).floor_mod(count)]
}

// A cell has all the light of the half cell in its middle, and shares those on either side.
fn joined(halves: [Int; 3], light: fn(Int) -> F64) -> F64 {
  light(halves[1]) + (light(halves[0]) + light(halves[2])) / 2.0
}

// Adds a share of `source`, from `first` on, and goes round to its start when it runs out.
fn add_around(edit row: [F64], source: [F64], first: Int, share: F64) {
  turn = min(source.size - first, row.size)
  for at in 0..turn { row[at] += share * source[first + at] }
  for at in turn..row.size { row[at] += share * source[at - turn] }
}
