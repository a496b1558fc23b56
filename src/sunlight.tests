import ./samples
import ./scene { Sun }
import ./study { Study }

test "the spots cover the whole basin evenly, whichever way it's longer" {
  (length, width) = each((4, 1), (1, 4), (2, 2))
  sunlight = Study.of(samples.still(F64(length), F64(width), 1.0)).sunlight
  var squares = Map<(Int, Int), Int>()
  for spot in sunlight.spots {
    start = sunlight.ray_from(spot, sunlight.disc.middle).origin
    expect 0.0 < start.x < F64(length) and 0.0 < start.y < F64(width)
    squares.increment((whole(start.x), whole(start.y)))
  }

  // There are 16 for each cell of 5 cm.
  expect Set.of(sunlight.spots).size == sunlight.spots.size
  expect squares.size == length * width
  for _, spots in squares { expect (spots - 6400).abs() < 20 }
}

test "on a tilted piece of the surface, each color meets each fate as often as physics says" {
  (color, index, absorption) =
    each((Color.red, 1.332, 0.27), (Color.green, 1.334, 0.06), (Color.blue, 1.338, 0.025))
  tilt = each(-15.0, 0.0, 20.0).to_radians()

  // The light travels north at 65° from straight down. These are Fresnel's equations in angles.
  incidence = 65.0.to_radians() - tilt
  bent = (incidence.sin() / index).asin()
  across = (incidence - bent).sin() / (incidence + bent).sin()
  along = (incidence - bent).tan() / (incidence + bent).tan()
  reflectance = (across * across + along * along) / 2.0
  survival = (-absorption * 2.0 / (tilt + bent).cos()).exp()
  target = vec(0.5, 0.5 + 2.0 * (tilt + bent).tan(), 2.0)

  sun = Sun { elevation: 25.0, azimuth: 180.0 }
  Study { pool, sunlight, .. } = Study.of(Scene { ..samples.still(1.0, 4.0, 2.0), sun, grain: 0.1 })
  arrival =
    Arrival.wet(vec(0.5, 0.5, 0.0), vec(0.0, tilt.sin(), tilt.cos()), [optics.sunbeam(sun); 4])
  fates = sunlight.spots.map(spot => sunlight.fate(pool, arrival, spot, color))
  for fate in fates {
    if fate is :landed(place) { expect (place.point - target).length() < 1e-9 }
  }

  reflected = F64(fates.count(fate => fate is :reflected)) / F64(fates.size)
  absorbed = F64(fates.count(fate => fate is :absorbed)) / F64(fates.size)
  expect (reflected - reflectance).abs() < 0.002
  expect (absorbed - (1.0 - reflectance) * (1.0 - survival)).abs() < 0.002
}

test "each part of the disc sends the pool bundles by its area, and by how high it stands" {
  (elevation, width) = each((0.6, 1.0), (0.365, 0.53), (3.0, 1.0), (50.0, 0.53))
  ray = each(0..4)
  sun = Sun { elevation, azimuth: 180.0, width }
  sunlight = Study.of(Scene { ..samples.still(2.0, 2.0, 1.0), sun }).sunlight
  (height, radius) = (elevation.to_radians(), (width / 2.0).to_radians())
  places = sunlight.spots.map(spot => {
    beam = sunlight.beams(spot)[ray]
    (beam.x / radius, beam.dot(vec(0.0, -height.sin(), height.cos())) / radius)
  })

  // The middle of a half disc is 4/3π of the radius from its straight edge.
  for (count, share) in [
    (places.count(((east, _)) => east > 0.0), 0.5),
    (places.count(((east, up)) => east.hypot(up) < 0.5), 0.25),
    (places.count(((_, up)) => up > 0.0), 0.5 + 0.5 * 0.4244 * radius / height.tan()),
  ] {
    expect (F64(count) / F64(places.size) - share).abs() < 0.003
  }
}
