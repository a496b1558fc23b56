const level: Vec = vec(0.0, 0.0, 1.0)

fn from_south(elevation: F64) -> Vec { sunbeam(Sun { elevation, azimuth: 180.0 }) }

test "light from a southern sun travels north and down" {
  expect (from_south(30.0) - vec(0.0, 0.75.sqrt(), 0.5)).length() < 1e-12
}

test "refraction follows Snell's law, on a level surface or a tilted one" {
  color = each(Color.all)
  elevation = each(25.0, 45.0, 70.0, 90.0)
  tilt = each(-20.0, 0.0, 15.0).to_radians()
  incidence_angle = (90.0 - elevation).to_radians() - tilt
  expected = tilt + (incidence_angle.sin() / color.index).asin()
  bent = color.refract(from_south(elevation), vec(0.0, tilt.sin(), tilt.cos()))
  expect (bent - vec(0.0, expected.sin(), expected.cos())).length() < 1e-12
}

test "still water reflects as much as the textbook tables say" {
  (elevation, expected) = each((90.0, 0.020), (50.0, 0.025), (30.0, 0.060), (10.0, 0.348))
  expect (Color.green.reflectance(from_south(elevation), level) - expected).abs() < 0.001
}

test "a beam that skims the back of a crest is all reflected" {
  expect Color.green.reflectance(from_south(5.0), vec(0.0, -0.6, 0.8)) == 1.0
}
