// Where the pool is on Earth, and where the sun stands in its sky.
import time

pub type Latitude = F64 where -90.0 <= it <= 90.0, "must be -90 to 90 degrees"
pub type Longitude = F64 where -180.0 <= it <= 180.0, "must be -180 to 180 degrees"
pub type UtcOffset = F64 where -12.0 <= it <= 14.0, "must be -12 to 14 hours"
pub type Turn = F64 where -360.0 <= it <= 360.0, "must be -360 to 360 degrees"
pub type Date = time.Date where 2000 <= it.year <= 2099, "must be in 2000 to 2099"

// North and east are positive. `turn` is the true bearing of the plan's north.
pub data Site {
  latitude: Latitude,
  longitude: Longitude,
  utc_offset: UtcOffset,
  date: Date,
  turn: Turn = 0.0,
}

// The formulas count days from noon on this one, in UTC.
const epoch = time.Date { year: 2000, month: 1, day: 1 }

// Returns the sun's elevation and its bearing on the plan, `minutes` after the local midnight. Each
// is rounded to just the number that would be read if it were printed to a tenth and typed again.
pub fn Site.sun_angles(self, minutes: F64) -> (F64, F64) {
  (elevation, bearing) = @true_angles(minutes)
  (F64(tenths(elevation)) / 10.0, F64(tenths(bearing - @turn).floor_mod(3600)) / 10.0)
}

fn tenths(degrees: F64) -> Int {
  (degrees * 10.0).round().to_int() else panic("angles are finite")
}

// The bearing is from true north, and is negative in the west.
fn Site.true_angles(self, minutes: F64) -> (F64, F64) {
  days = F64(time.days_between(epoch, @date)) + (minutes / 60.0 - @utc_offset - 12.0) / 24.0
  (declination, at_greenwich) = declination_and_hour_angle(days)
  hour_angle = at_greenwich + @longitude
  east = -cos(declination) * sin(hour_angle)
  north = sin(declination) * cos(@latitude) - cos(declination) * cos(hour_angle) * sin(@latitude)
  up = sin(declination) * sin(@latitude) + cos(declination) * cos(hour_angle) * cos(@latitude)
  (angle_of(up, east.hypot(north)), angle_of(east, north))
}

// Returns how far the sun is north of the equator and west of Greenwich. This follows chapters 12
// and 25 of Meeus's Astronomical Algorithms, and is good to about 0.01°.
fn declination_and_hour_angle(days: F64) -> (F64, F64) {
  centuries = days / 36_525.0
  mean_longitude = 280.46646 + (36_000.76983 + 0.0003032 * centuries) * centuries
  anomaly = 357.52911 + 35_999.05029 * centuries
  center = (1.914602 - 0.004817 * centuries) * sin(anomaly)
    + (0.019993 - 0.000101 * centuries) * sin(2.0 * anomaly)
    + 0.000289 * sin(3.0 * anomaly)

  moons_node = 125.04 - 1934.136 * centuries
  nutation = -0.00478 * sin(moons_node)
  aberration = -0.00569
  longitude = mean_longitude + center + aberration + nutation
  tilt = 23.439291 - 0.0130042 * centuries + 0.00256 * cos(moons_node)

  right_ascension = angle_of(cos(tilt) * sin(longitude), cos(longitude))
  sidereal_time = 280.46061837 + 360.98564736629 * days + nutation * cos(tilt)
  ((sin(tilt) * sin(longitude)).asin().to_degrees(), sidereal_time - right_ascension)
}

// These all work in degrees.
fn sin(degrees: F64) -> F64 { degrees.to_radians().sin() }

fn cos(degrees: F64) -> F64 { degrees.to_radians().cos() }

fn angle_of(opposite: F64, adjacent: F64) -> F64 { opposite.atan2(adjacent).to_degrees() }
