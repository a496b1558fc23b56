// How water reflects, bends and absorbs light.
import ./scene { Sun }
import ./space { Vec, bearing, vec }

// Each bundle has one color. `index` is water's refractive index for it, and `absorption` is per
// meter, for very clean water.
pub table Color | index: F64 | absorption: F64 {
  red           | 1.332      | 0.27
  green         | 1.334      | 0.06
  blue          | 1.338      | 0.025
}

// Returns the direction in which the light from the sun's middle travels.
pub fn sunbeam(sun: Sun) -> Vec {
  elevation = sun.elevation.to_radians()
  vec(0.0, 0.0, elevation.sin()) - bearing(sun.azimuth) * elevation.cos()
}

// Returns the share of unpolarized light from the air that the surface reflects, by Fresnel's
// equations. Here and below, `normal` points down into the water.
pub fn Color.reflectance(self, beam: Vec, normal: Vec) -> F64 {
  cosine = incidence(beam, normal)
  inside = @inward_speed(cosine)
  outside = @index * @index * cosine
  across = (cosine - inside) / (cosine + inside)
  along = (outside - inside) / (outside + inside)
  (across * across + along * along) / 2.0
}

// Returns the direction that light from the air takes in the water, by Snell's law.
pub fn Color.refract(self, beam: Vec, normal: Vec) -> Vec {
  // However the surface tilts, it can't turn falling light upward.
  claim if beam.z > 0.0 and not (normal.z < 0.0) { not (result.z < 0.0) }

  cosine = incidence(beam, normal)
  pull = (@index * @index - 1.0) / (@inward_speed(cosine) + cosine)
  (beam + normal * pull) / @index
}

// Returns the direction that a beam's green light takes under still water.
pub fn under_still_water(beam: Vec) -> Vec { Color.green.refract(beam, vec(0.0, 0.0, 1.0)) }

// Returns how far that light moves, for each meter of depth.
pub fn slide(beam: Vec) -> Vec {
  bent = under_still_water(beam)
  bent / bent.z
}

// Returns the beam in the air that's refracted into this direction, if there's one.
pub fn Color.unbend(self, direction: Vec, normal: Vec) -> Vec? {
  inward = @index * direction.dot(normal)
  squared = 1.0 - @index * @index + inward * inward
  if inward <= 0.0 or squared <= 0.0 { return none }
  direction * @index - normal * (inward - squared.sqrt())
}

// Returns the cosine of the angle of incidence. A beam that skims the back of a crest is grazing.
fn incidence(beam: Vec, normal: Vec) -> F64 {
  cosine = beam.dot(normal)
  if cosine > 0.0 { cosine } else { 0.0 }
}

// Returns the index times the cosine of the angle of refraction.
pub fn Color.inward_speed(self, cosine: F64) -> F64 {
  (@index * @index - 1.0 + cosine * cosine).sqrt()
}

// Returns the share of light that's left after `distance` meters of water.
pub fn Color.survival(self, distance: F64) -> F64 { (-@absorption * distance).exp() }
