import ./space { Vec, bearing, unit, vec }

fn date(text: Str) -> Date { time.Date.read(text) else panic("not a date") }

// Returns the direction to the sun, as east, north and up.
fn Site.toward_sun(self, minutes: F64) -> Vec {
  (elevation, azimuth) = @true_angles(minutes)
  bearing(azimuth) * elevation.to_radians().cos() + vec(0.0, 0.0, elevation.to_radians().sin())
}

test "the sun is where the worked example of NREL's Solar Position Algorithm has it" {
  golden = Site {
    latitude: 39.742476,
    longitude: -105.1786,
    utc_offset: -7.0,
    date: date("2003-10-17"),
  }

  (elevation, azimuth) = golden.true_angles(12.0 * 60.0 + 30.5)
  expect (elevation - 39.872).abs() < 0.01 and (azimuth + 360.0 - 194.340).abs() < 0.01
}

// Turns a vector about the z axis, from x toward y.
fn spun(vector: Vec, degrees: F64) -> Vec {
  (sine, cosine) = (degrees.to_radians().sin(), degrees.to_radians().cos())
  vec(vector.x * cosine - vector.y * sine, vector.x * sine + vector.y * cosine, vector.z)
}

// A model that shares no formula or number with the code. It solves Kepler's equation for JPL's
// elements of the Earth's orbit, and turns the globe by the IAU's rotation angle.
fn by_kepler(site: Site, minutes: F64) -> Vec {
  days = F64(site.date.day_number()) - 10_957.5 + minutes / 1440.0 - site.utc_offset / 24.0
  age = days / 36_525.0
  eccentricity = 0.01671123 - 0.00004392 * age
  perihelion = 102.93768193 + 0.32327364 * age
  mean = (100.46457166 + 35_999.37244981 * age - perihelion).to_radians()
  var eccentric = mean
  for _ in 0..8 { eccentric = mean + eccentricity * eccentric.sin() }
  earth =
    vec(eccentric.cos() - eccentricity, (1.0 - eccentricity.powi(2)).sqrt() * eccentric.sin(), 0.0)

  // The equinox slips back, and the light is 20.5 seconds of arc late.
  sun = spun(-unit(earth), perihelion + (5028.8 * age + 1.1 * age * age - 20.5) / 3600.0)
  tilt = ((84_381.406 - 46.837 * age) / 3600.0).to_radians()
  rotation = 360.0 * (0.779057273264 + 1.0027378119113545 * days)
    + (4612.157 * age + 1.39 * age * age) / 3600.0
  seen = spun(vec(sun.x, sun.y * tilt.cos(), sun.y * tilt.sin()), -rotation - site.longitude)
  latitude = site.latitude.to_radians()
  up = vec(latitude.cos(), 0.0, latitude.sin())
  vec(seen.y, seen.dot(up.cross(vec(0.0, 1.0, 0.0))), seen.dot(up))
}

test "all through the century, from pole to pole, the sun is within 0.01° of Kepler's" {
  for at in 0..=1500 {
    site = Site {
      latitude: F64(at * 7 % 181 - 90),
      longitude: F64(at * 53 % 361 - 180),
      utc_offset: F64(at * 11 % 105 - 48) / 4.0,
      date: date("2000-01-01").plus_days(at * 36_524 / 1500) else panic("it's in the century"),
    }

    minutes = F64(at * 977 % 2881) / 2.0
    expect (site.toward_sun(minutes) - by_kepler(site, minutes)).length().to_degrees() < 0.01
  }
}

test "the plan's turn is taken from the bearing, and both angles are rounded to a tenth" {
  site = Site { latitude: 27.65, longitude: 34.27, utc_offset: 2.0, date: date("2028-02-29") }
  (turn, expected) = each((0.0, 230.1), (250.0, 340.1), (-360.0, 230.1), (-140.5, 10.6))
  expect Site { ..site, turn }.sun_angles(14.0 * 60.0 + 20.0) == (40.3, expected)
}

test "a bearing that rounds to north is 0, from either side" {
  site = Site { latitude: 43.7, longitude: 7.3, utc_offset: 2.0, date: date("2027-06-21") }
  (past_north, expected) = each((-0.06, "359.9"), (-0.04, "0.0"), (0.04, "0.0"), (0.06, "0.1"))
  turn = site.true_angles(600.0).1 - past_north
  expect Site { ..site, turn }.sun_angles(600.0).1.to_fixed(1) == expected
}

test "the angles are just what their print reads back as" (site: Site, half_minutes: u16) {
  (elevation, azimuth) = site.sun_angles(F64(half_minutes % 2881) / 2.0)
  expect -90.0 <= elevation <= 90.0 and 0.0 <= azimuth <= 359.9
  for angle in [elevation, azimuth] { expect angle.to_fixed(1).to_float() == angle }
}
