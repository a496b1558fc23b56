test "an axis is marked at round numbers" {
  expect ticks(1.9, 5.0) == [0.0, 0.5, 1.0, 1.5]
  expect ticks(0.3, 5.0) == [0.0, 0.1, 0.2, 0.3]
  expect ticks(40.0, 5.0) == [0.0, 10.0, 20.0, 30.0, 40.0]
  expect ticks(9.0, 4.0, start: 5.5) == [6.0, 7.0, 8.0, 9.0]
  expect ticks(2.0, 5.0, start: -0.05) == [0.0, 0.5, 1.0, 1.5, 2.0]
  expect ticks(0.9, 1.0, start: 0.1).is_empty()
}
