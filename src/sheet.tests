test "a bundle is shared among the cells around it, by how near they are" {
  var sheet = Sheet(Grid(3.0, 2.0, 1.0))
  sheet.gather(1.75, 1.0)
  expect sheet.cells.map(cell => cell * 8 / bundle_weight) == [0, 3, 1, 0, 3, 1]
}

test "a bundle on the edge stays on the sheet" {
  var sheet = Sheet(Grid(3.0, 2.0, 1.0))
  sheet.gather(-1e-12, 0.0)
  sheet.gather(3.0, 2.0 + 1e-12)
  expect sheet.cells == [bundle_weight, 0, 0, 0, 0, bundle_weight]
}

test "a sheet that's narrower than the grain still has a cell" {
  var sheet = Sheet(Grid(0.125, 0.25, 1.0))
  sheet.gather(0.1, 0.1)
  expect sheet.density_at(0.0, 0.0) == 32.0
}

test "the light fades evenly from one cell's middle to the next" {
  var sheet = Sheet(Grid(1.5, 1.0, 0.5))
  sheet.gather(0.75, 0.25)
  expect sheet.density_at(0.75, 0.25) == 4.0
  expect sheet.density_at(0.875, 0.25) == 3.0
  expect sheet.density_at(0.75, 0.5) == 2.0
  expect sheet.density_at(0.25, 0.25) == 0.0
}

type Inside = Int where 0 <= it <= 1000

test "the light of a bundle is centered where it landed, and within a cell of there" (
  across: Inside,
  along: Inside,
) {
  // The cells are 0.26 by 0.225 m, and the bundle lands anywhere between their outermost middles.
  var sheet = Sheet(Grid(1.3, 0.9, 0.25))
  (x, y) = (0.13 + 1.04 * F64(across) / 1000.0, 0.1125 + 0.675 * F64(along) / 1000.0)
  sheet.gather(x, y)
  expect (sheet.columns, sheet.rows) == (5, 4)

  var center_x = 0.0, center_y = 0.0
  for at, cell in sheet.cells {
    (middle_x, middle_y) = ((F64(at % 5) + 0.5) * 0.26, (F64(at / 5) + 0.5) * 0.225)
    expect cell == 0 or ((middle_x - x).abs() < 0.26 and (middle_y - y).abs() < 0.225)
    share = sheet.density(cell) * 0.26 * 0.225
    center_x += middle_x * share
    center_y += middle_y * share
  }

  // A place is rounded to 1/256 of a cell.
  expect (center_x - x).abs() < 0.26 / 500.0 and (center_y - y).abs() < 0.225 / 500.0
}

test "a spread bundle is one bundle, with a quarter of its light at each place" {
  var sheet = Sheet(Grid(3.0, 2.0, 1.0))
  sheet.gather_spread([(0.5, 0.5), (0.5, 0.5), (2.0, 0.5), (1.5, 1.5)])
  expect sheet.bundles == 1
  expect sheet.cells == [4, 1, 1, 0, 2, 0].map(eighths => eighths * bundle_weight / 8)
}

test "on a tiled plane, a bundle near a corner is shared with the cells across the edges" {
  var sheet = Sheet(Grid(3.0, 2.0, 1.0))
  sheet.gather_tiled(0.25 + 3.0 * each(-2.0, 0.0, 5.0), 2.0 * each(-1.0, 0.0, 1.0))
  expect sheet.cells == [3, 0, 1, 3, 0, 1].map(eighths => eighths * bundle_weight / 8)
}
