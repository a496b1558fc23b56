// The sun's disc, and the directions in which its light travels.
//
// Seen from straight above, those directions fill an ellipse. Equal areas of the ellipse send equal
// light to a level surface, so even the weaker light of a low sun's bottom gets its proper share.
import math { tau }
import vectors { vec2 }
import ./optics
import ./scene { Sun }
import ./space { Vec, bearing, golden_turn, vec }

// A place on the disc, in a circle whose radius is one.
pub type Place = vectors.Vec2<F64>

// Returns the place that has the share `area` of the circle further in, and is `turns` around it.
pub fn place(area: F64, turns: F64) -> Place {
  vec2((tau * turns).cos(), (tau * turns).sin()) * area.sqrt()
}

// `middle` is the light from the disc's middle, and `radius` is in radians. The rest are the
// ellipse's center and its two radii.
pub type Disc {
  pub readonly is_point: Bool,
  pub readonly middle: Vec,
  pub readonly radius: F64,
  center: Vec,
  across: Vec,
  along: Vec,
}

pub fn Disc.of(sun: Sun) -> Disc {
  radius = (sun.width / 2.0).to_radians()
  middle = optics.sunbeam(sun)
  Disc {
    is_point: sun.width == 0.0,
    middle,
    radius,
    center: vec(middle.x, middle.y, 0.0) * radius.cos(),
    across: bearing(sun.azimuth + 90.0) * radius.sin(),
    along: bearing(sun.azimuth) * (radius.sin() * middle.z),
  }
}

// Returns the direction of the light from one place on the disc.
pub fn Disc.beam(self, from: Place) -> Vec {
  if @is_point { return @middle }
  level = @center + @across * from.x + @along * from.y
  vec(level.x, level.y, (1.0 - level.length_squared()).sqrt())
}

// Returns the light from places that are spread evenly over the disc, like a sunflower's seeds.
pub fn Disc.spread_beams(self, count: Int) -> List<Vec> {
  List.filled_by(count, at => @beam(place((F64(at) + 0.5) / F64(count), F64(at) * golden_turn)))
}
