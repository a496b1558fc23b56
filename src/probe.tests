import ./pool { Facing }
import ./samples
import ./scene { Ledge, Ripple, Scene, Sun }
import ./study { Study }

fn finds(scene: Scene, share: F64, facing: Facing, point: Vec) -> Bool {
  study = Study.of(Scene { ..scene, grain: 1.0 })
  surface = study.water.surface(0)
  var probe = Probe(study.pool, surface, study.sunlight.disc)
  probe.finds(share, Target { face: Face(0, facing), point, color: :green })
}

fn finds_about(scene: Scene, light: F64, facing: Facing, point: Vec) -> Bool {
  finds(scene, 0.7 * light, facing, point) and not finds(scene, 1.15 * light, facing, point)
}

test "a probe finds the light that's traced to a floor and a wall, above and below a focus" {
  (elevation, width) = each((70.0, 0.53), (70.0, 0.0), (20.0, 1.0))
  depth = each(0.3, 2.5)
  scene = Scene {
    ..samples.still(4.0, 0.4, depth),
    sun: Sun { elevation, azimuth: 90.0, width },
    ripples: [Ripple { wavelength: 0.5, height: each(0.0, 0.03), heading: 90.0 }],
    grain: 0.02,
  }

  study = Study.of(scene)
  exposure = study.expose(0)

  // These are clear of the net's sharp edges, which a cell blurs and a probe doesn't.
  for (facing, point) in [
    (Facing.up, vec(0.35, 0.2, depth)),
    (Facing.east, vec(0.0, 0.2, depth - 0.09)),
  ] {
    // The light is the same all along the crests.
    densities = List.filled_by(11, at => {
      (x, y) = study.pool.on_face(Face(0, facing), point + vec(0.0, 0.02 * F64(at - 5), 0.0))
      Color.all.sum(color => exposure.sheet(Face(0, facing), color).density_at(x, y))
    })

    expect finds_about(
      scene,
      densities.sum() / (33.0 * study.sunlight.deck_density()),
      facing,
      point,
    )
  }
}

test "a probe sees half of the sun past a ledge's edge, and none under the ledge" {
  ledge = Ledge { name: "shelf", x: [0.0, 1.0], y: [0.0, 2.0], depth: 0.1, thickness: 0.001 }
  scene = Scene { ..samples.still(2.0, 2.0, 4.0), ledges: [ledge] }
  expect finds_about(scene, 0.663 / 2.0, :up, vec(1.0, 1.0, 4.0))
  expect not finds(scene, 1e-9, :up, vec(0.9, 1.0, 4.0))
}

test "above the waterline, a wall has the bare sun" {
  scene = Scene {
    ..samples.still(2.0, 2.0, 1.0),
    sun: Sun { elevation: 5.0, azimuth: 90.0, width: each(0.0, 0.53) },
    ripples: [Ripple { wavelength: 2.0, height: 0.04, heading: 0.0 }],
  }

  expect finds_about(scene, 11.43, :east, vec(0.0, 1.5, 0.0))
}
