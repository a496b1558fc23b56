// Points and rays. x is east, y is north and z is the depth below the still surface, in meters.
import vectors

pub type Vec = vectors.Vec3<F64>

// Steps of this share of a turn never repeat, and any number of them are spread evenly around it.
pub const golden_turn = 0.3819660112501051

// `direction` has a length of one.
pub data Ray { origin: Vec, direction: Vec }

pub fn vec(x: F64, y: F64, z: F64) -> Vec { vectors.vec3(x, y, z) }

pub fn unit(vector: Vec) -> Vec { vector / vector.length_squared().sqrt() }

// Returns the level direction that's `degrees` clockwise from north.
pub fn bearing(degrees: F64) -> Vec {
  vec(degrees.to_radians().sin(), degrees.to_radians().cos(), 0.0)
}

pub fn Ray.at(self, distance: F64) -> Vec { @origin + @direction * distance }

expect (bearing(0.0) - vec(0.0, 1.0, 0.0)).length() < 1e-12
expect (bearing(90.0) - vec(1.0, 0.0, 0.0)).length() < 1e-12
