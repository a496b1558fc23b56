import ./samples
import ./scene { Ripple, Scene, Sun }
import ./space { vec }
import ./study { Study }

test "a selection is spread evenly from a face's first bundle to its last" {
  (bundles, stride) = each((1, 1), (2048, 1), (2049, 2), (4097, 4), (30_000, 16))
  var selection = Selection()
  for at in 0..bundles {
    selection.offer(Target { face: Face(0, :up), point: vec(F64(at), 0.0, 0.0), color: :red })
  }

  expect selection.landings.map(place => place.point.x)
    == List.filled_by(bundles.ceil_div(stride), at => F64(at * stride))
}

test "a face that would take minutes to probe is soon left as its cells have it" {
  study = Study.of(Scene {
    ..samples.still(40.0, 40.0, 20.0),
    sun: Sun { elevation: 0.7, azimuth: 90.5, width: 0.0 },
    ripples: [Ripple { wavelength: 0.001, height: 0.00014, heading: 90.0 }],
    grain: 10.0,
  })

  surface = study.water.surface(0)
  expect not is_dim(
    all_over(study.pool, Face(0, :south)),
    Probe(study.pool, surface, study.sunlight.disc),
  )
}
