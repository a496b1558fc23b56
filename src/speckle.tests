import ./space { vec }

test "a selection is spread evenly from a face's first bundle to its last" {
  (bundles, stride) = each((1, 1), (2048, 1), (2049, 2), (4097, 4), (30_000, 16))
  var selection = Selection()
  for at in 0..bundles {
    selection.offer(Place { part: 0, facing: :up, point: vec(F64(at), 0.0, 0.0), color: :red })
  }

  expect selection.landings.map(place => place.point.x)
    == List.filled_by(bundles.ceil_div(stride), at => F64(at * stride))
}
