test "a bundle is shared among the cells around it, by how near they are" {
  var sheet = Sheet(3.0, 2.0, 1.0)
  sheet.gather(1.75, 1.0)
  expect sheet.cells.map(cell => cell * 8 / bundle_weight) == [0, 3, 1, 0, 3, 1]
}

test "a bundle on the edge stays on the sheet" {
  var sheet = Sheet(3.0, 2.0, 1.0)
  sheet.gather(-1e-12, 0.0)
  sheet.gather(3.0, 2.0 + 1e-12)
  expect sheet.cells == [bundle_weight, 0, 0, 0, 0, bundle_weight]
}

test "a sheet that's narrower than the grain still has a cell" {
  var sheet = Sheet(0.125, 0.25, 1.0)
  sheet.gather(0.1, 0.1)
  expect sheet.density_at(0.0, 0.0) == 32.0
}

test "the light fades evenly from one cell's middle to the next" {
  var sheet = Sheet(1.5, 1.0, 0.5)
  sheet.gather(0.75, 0.25)
  expect sheet.density_at(0.75, 0.25) == 4.0
  expect sheet.density_at(0.875, 0.25) == 3.0
  expect sheet.density_at(0.75, 0.5) == 2.0
  expect sheet.density_at(0.25, 0.25) == 0.0
}
