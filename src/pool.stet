// The pool's shape, and what a ray runs into. Every part is a box: the basin is seen from inside,
// and the others from outside.
import vectors { Axis }
import ./grid { Grid }
import ./scene { Scene, Span, is_less, line_name }
import ./space { Ray, Vec, vec }

pub type Kind = basin | step | ledge | line

pub data Part { name: Text, kind: Kind, low: Vec, high: Vec }

// The way that a face looks out into the water, so the underside of a ledge faces down. `across`
// and `along` are the axes that lie in the face.
pub table Facing | across: Axis | along: Axis | of_basin: Str | of_solid: Str {
  up             | 0            | 1           | "floor"       | "top"
  down           | 0            | 1           | "open top"    | "underside"
  north          | 0            | 2           | "south wall"  | "north side"
  east           | 1            | 2           | "west wall"   | "east side"
  south          | 0            | 2           | "north wall"  | "south side"
  west           | 1            | 2           | "east wall"   | "west side"
}

pub table outward(facing: Facing) -> Vec {
  :up    => vec(0.0, 0.0, -1.0)
  :down  => vec(0.0, 0.0, 1.0)
  :north => vec(0.0, 1.0, 0.0)
  :east  => vec(1.0, 0.0, 0.0)
  :south => vec(0.0, -1.0, 0.0)
  :west  => vec(-1.0, 0.0, 0.0)
}

// One of the six faces of a part, which is given by its position in the pool's parts.
pub data Face { part: Size, facing: Facing }

pub fn Face.new(part: Size, facing: Facing) -> Face { Face { part, facing } }

// Returns its position in the pool's faces.
pub fn Face.index(self) -> Int { @part * Facing.all.size + Int(@facing) }

// The first part is the basin.
pub type Pool { pub readonly parts: List<Part> } where parts.size >= 1

pub data Hit { face: Face, distance: F64 }

pub fn Hit.is_open_top(self) -> Bool { @face == Face(0, :down) }

// The basin's walls rise `rim` above the still surface, to hold the crests.
pub fn Pool.of(scene: Scene, rim: F64) -> Pool {
  floor = scene.basin.depth
  var parts: List<Part> = [
    box("basin", :basin, [0.0, scene.basin.length], [0.0, scene.basin.width], [-rim, floor]),
  ]
  for step in scene.steps {
    parts.push(box(step.name, :step, step.x, step.y, [step.depth, floor]))
  }

  for ledge in scene.ledges {
    depths = [ledge.depth, ledge.depth + ledge.thickness]
    parts.push(box(ledge.name, :ledge, ledge.x, ledge.y, depths))
  }

  if scene.line is some(line) {
    parts.push(box(line_name, :line, line.span(line.x), line.span(line.y), [-rim, line.length]))
  }

  Pool { parts }
}

fn box(name: Str, kind: Kind, x: Span, y: Span, z: Span) -> Part {
  Part { name, kind, low: vec(x[0], y[0], z[0]), high: vec(x[1], y[1], z[1]) }
}

pub fn Pool.faces(self) -> List<Face> {
  claim result.size == @parts.size * Facing.all.size
  claim every at, face in result { at == face.index() }

  var faces = List<Face>()
  for part in 0..@parts.size {
    for facing in Facing.all { faces.push(Face(part, facing)) }
  }

  faces
}

// Returns how far a point is from a face's first corner, across and along it.
pub fn Pool.on_face(self, face: Face, point: Vec) -> (F64, F64) {
  offset = point - @parts[face.part].low
  (offset.component(face.facing.across), offset.component(face.facing.along))
}

// Returns the point on a face that's these shares of the way across and along it.
pub fn Pool.point_on(self, face: Face, across: F64, along: F64) -> Vec {
  part = @parts[face.part]

  // A solid's face is at the end of its box that it looks toward, and the basin's is at the other.
  to_face = outward(face.facing) * if part.kind == :basin { -1.0 } else { 1.0 }
  var shares = [max(to_face.x, 0.0), max(to_face.y, 0.0), max(to_face.z, 0.0)]
  shares[face.facing.across] = across
  shares[face.facing.along] = along
  part.low + (part.high - part.low).times(vec(shares[0], shares[1], shares[2]))
}

// Returns the cells in which a face gathers its light and earns its hours.
pub fn Pool.grid(self, face: Face, grain: F64) -> Grid {
  (width, height) = @on_face(face, @parts[face.part].high)
  Grid(width, height, grain)
}

pub fn Pool.face_name(self, face: Face) -> Text {
  part = @parts[face.part]
  if part.kind == :basin { face.facing.of_basin } else { "{part.name}, {face.facing.of_solid}" }
}

// A ledge's top and underside are reported even when they're dark.
pub fn Pool.is_always_listed(self, face: Face) -> Bool {
  @parts[face.part].kind == :ledge and face.facing is :up | :down
}

pub fn Pool.basin(self) -> read Part { @parts[0] }

// Says whether a point is in the water at every moment. Troughs sink as far as the rim rises.
pub fn Pool.is_water(self, point: Vec) -> Bool {
  point.z > -@basin().low.z
    and @basin().clearance(point) < 0.0
    and @parts[1..].all(part => part.clearance(point) > 0.0)
}

// This is the basin's depth, unless the other parts cover all of its floor.
pub fn Pool.deepest_water(self) -> F64 {
  floor = @basin().high.z
  from_below = @parts[1..].sorted_by(part => -part.low.z)
  ys = @gaps(1, 0.0)
  var deepest = 0.0
  for x in @gaps(0, 0.0) {
    in_line = from_below.filter(part => part.low.x < x < part.high.x)
    for y in ys {
      var bottom = floor
      for part in in_line {
        if part.low.y < y < part.high.y and not is_less(part.high.z, bottom) {
          bottom = min(bottom, part.low.z)
        }
      }

      deepest = max(deepest, bottom)
    }
  }

  deepest
}

// Returns the middle of each stretch between the parts' edges along an axis, from `start` on.
pub fn Pool.gaps(self, axis: Axis, start: F64) -> List<F64> {
  var edges = List<F64>(), middles = List<F64>()
  for part in @parts {
    for corner in [part.low, part.high] { edges.push(max(corner.component(axis), start)) }
  }

  edges.sort_by(edge => edge)
  for at in 1..edges.size {
    if is_less(edges[at - 1], edges[at]) { middles.push((edges[at - 1] + edges[at]) / 2.0) }
  }

  middles
}

// This is positive outside the box, and negative inside it.
fn Part.clearance(self, point: Vec) -> F64 {
  beyond = (@low - point).max(point - @high)
  max(max(beyond.x, beyond.y), beyond.z)
}

// Returns the first face that a ray from inside the basin meets. There always is one, since the
// basin's open top counts as a face.
pub fn Pool.first_hit(self, ray: Ray) -> Hit {
  claim result.face.part < @parts.size

  // Only a ray that's rising can meet an underside.
  claim if result.face.facing == :down { ray.direction.z < 0.0 }

  // The ray stops at a face of the part that's named, and has passed through nothing before it.
  claim if result.face.part == 0 {
    result.is_at(@basin().exit(ray))
  } else {
    @parts[result.face.part].entry(ray) is some(entry) and result.is_at(entry)
  }

  claim not (@basin().exit(ray).distance < result.distance)
  claim every part in 1..@parts.size {
    if @parts[part].entry(ray) is some(entry) { not (entry.distance < result.distance) }
  }

  exit = @basin().exit(ray)
  var nearest = Hit { face: Face(0, exit.facing), distance: exit.distance }
  for part in 1..@parts.size {
    if @parts[part].entry(ray) is some(entry) and entry.distance < nearest.distance {
      nearest = Hit { face: Face(part, entry.facing), distance: entry.distance }
    }
  }

  nearest
}

data Crossing { facing: Facing, distance: F64 }

spec fn Hit.is_at(self, crossing: Crossing) -> Bool {
  @face.facing == crossing.facing and identical(@distance, crossing.distance)
}

// The stretch of a ray that lies between two opposite sides of a box. `facing` looks back at the
// ray.
data Stretch { from: F64, to: F64, facing: Facing }

fn Part.stretches(self, ray: Ray) -> (Stretch, Stretch, Stretch) {
  low = @low - ray.origin
  high = @high - ray.origin
  speed = ray.direction
  (
    stretch(low.x, high.x, speed.x, if speed.x < 0.0 { :east } else { :west }),
    stretch(low.y, high.y, speed.y, if speed.y < 0.0 { :north } else { :south }),
    stretch(low.z, high.z, speed.z, if speed.z < 0.0 { :down } else { :up }),
  )
}

fn stretch(low: F64, high: F64, speed: F64, facing: Facing) -> Stretch {
  if speed > 0.0 {
    return Stretch { from: low / speed, to: high / speed, facing }
  }

  if speed < 0.0 {
    return Stretch { from: high / speed, to: low / speed, facing }
  }

  // A ray that runs beside the two sides is always between them, or never.
  to = if low <= 0.0 <= high { F64.infinity() } else { -F64.infinity() }
  Stretch { from: -to, to, facing }
}

// Returns where a ray from inside the box leaves it.
fn Part.exit(self, ray: Ray) -> Crossing {
  (x, y, z) = @stretches(ray)
  wall = if x.to < y.to { x } else { y }
  first = if wall.to < z.to { wall } else { z }
  Crossing { facing: first.facing, distance: first.to }
}

// Returns where a ray enters the box. One that starts inside it is stopped at once.
fn Part.entry(self, ray: Ray) -> Crossing? {
  (x, y, z) = @stretches(ray)
  side = if x.from > y.from { x } else { y }
  last = if side.from > z.from { side } else { z }
  distance = if last.from > 0.0 { last.from } else { 0.0 }
  if distance > x.to or distance > y.to or distance > z.to { return none }
  Crossing { facing: last.facing, distance }
}
