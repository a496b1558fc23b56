// How a face lies on its map, and what parts of it are buried.
//
// A top or the floor has north up. A wall or a side stands upright, as a diver facing it sees it.
import vectors { Axis }
import ./pool { Face, Part, Pool, outward }
import ./scene { is_less }
import ./space { Vec }

// One of a map's edges, with the scene's meters at its left or top end, and at its other end.
pub data Edge { axis: Axis, first: F64, last: F64 }

pub data Outline { across: Edge, down: Edge }

pub fn Outline.of(pool: Pool, face: Face) -> Outline {
  part = pool.parts[face.part]
  facing = face.facing

  // A diver who looks south has west on his right, and one who looks east has south.
  Outline {
    across: Edge.of(part, facing.across, facing is :north | :west),
    down: Edge.of(part, facing.along, facing == :up),
  }
}

fn Edge.of(part: Part, axis: Axis, is_reversed: Bool) -> Edge {
  (low, high) = (part.low.component(axis), part.high.component(axis))
  if is_reversed {
    Edge { axis, first: high, last: low }
  } else {
    Edge { axis, first: low, last: high }
  }
}

pub fn Edge.length(self) -> F64 { (@last - @first).abs() }

// Returns how far along the edge a place is, from 0 to 1.
pub fn Edge.share(self, meters: F64) -> F64 { (meters - @first) / (@last - @first) }

// Returns which of a sheet's columns or rows is drawn at a pixel. A sheet always runs low to high.
pub fn Edge.cell(self, pixel: Int, cells: Int) -> Int {
  if @first < @last { pixel } else { cells - 1 - pixel }
}

// Returns the stretch of the edge that a part lies along, as shares, or none if it only touches it.
fn Edge.overlap(self, part: Part) -> (F64, F64)? {
  low = max(part.low.component(@axis), min(@first, @last))
  high = min(part.high.component(@axis), max(@first, @last))
  if not is_less(low, high) { return none }
  (min(@share(low), @share(high)), max(@share(low), @share(high)))
}

// A rectangle on a map, in shares of its width and height.
pub data Rectangle { left: F64, top: F64, right: F64, bottom: F64 }

// Returns where steps and ledges cover a face. That includes where one that comes first is flush
// with it, since the light there is counted for that one.
pub fn buried(pool: Pool, face: Face) -> List<Rectangle> {
  own = pool.parts[face.part]
  outline = Outline.of(pool, face)
  (own_back, own_front) = extent(own, outward(face.facing))
  plane = if own.kind == :basin { own_back } else { own_front }
  var rectangles = List<Rectangle>()
  for at, other in pool.parts {
    if other.kind is :basin | :line { continue }
    (back, front) = extent(other, outward(face.facing))
    stands_out = is_less(plane, front) or (at < face.part and not is_less(front, plane))
    if is_less(plane, back) or not stands_out { continue }
    (left, right) = outline.across.overlap(other) else continue
    (top, bottom) = outline.down.overlap(other) else continue
    rectangles.push(Rectangle { left, top, right, bottom })
  }

  rectangles
}

// Returns where a part begins and ends, going in one direction.
fn extent(part: Part, direction: Vec) -> (F64, F64) {
  (one, other) = (part.low.dot(direction), part.high.dot(direction))
  (min(one, other), max(one, other))
}
