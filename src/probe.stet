// Finds the true light at one place, by looking back up for the sun's glints on the surface.
// Unlike a cell's few bundles, that doesn't depend on the grain.
import math { pi }
import random
import ./disc { Disc }
import ./optics { Color }
import ./pool { Face, Pool, outward }
import ./ripples { Surface }
import ./scene { is_less }
import ./space { Ray, Vec, vec }

// A point's glints have no size, so a sun is taken to have at least this radius, in radians.
const least_radius: F64 = 0.05.to_radians()

// The light is known to a twentieth once this many samples of the surface have glinted.
const enough_glints = 400

// A search is repeated with its samples this many times closer, so about nine times as many glint.
const refinement = 3.0

// At that rate, even one glint in the first search has become `enough_glints` by the fourth.
const most_searches = 4

// The first search has this many samples along a glint's radius, so that some fifty of them glint.
const samples_per_radius = 5.0

// Above the waterline, the light is averaged over this many beams from the sun's disc.
const dry_beams = 64

// A probe looks at no more of the surface than this many places, which take about a second.
const most_work = 5_000_000

// A place on a face, and the color whose path to it is followed.
pub data Target { face: Face, point: Vec, color: Color }

// `work` counts the places on the surface that have been looked at. `bend` is the most that a ray
// turns, as a share of how far the surface tilts.
pub type Probe {
  work: Int = 0,
  pool: read Pool,
  surface: read Surface,
  sun: Disc,
  radius: F64,
  steepest: F64,
  most_curved: F64,
  bend: F64,
  lots: random.Rng,
}

pub fn Probe.new(pool: Pool, surface: Surface, sun: Disc) -> Probe {
  (steepest, most_curved) = surface.extremes()
  cosine = max((sun.middle.z.acos() + steepest.atan()).cos(), 0.0)
  bend = 1.0 - cosine / Color.blue.inward_speed(cosine)
  radius = max(sun.radius, least_radius)
  Probe { pool, surface, sun, radius, steepest, most_curved, bend, lots: random.new(0) }
}

pub fn Probe.is_spent(self) -> Bool { @work >= most_work }

// Says whether a place gets this share of the light on the deck, by the last search that finished.
pub fn Probe.finds(edit self, share: F64, target: Target) -> Bool {
  depth = target.point.z - @surface.above(target.point).0.z
  if not is_less(0.0, depth) { return @dry_light(target) >= share }

  // The samples get closer for as long as they find the light.
  var spacing = depth * @radius * @sun.middle.z.sqrt() / samples_per_radius
  for finished in 0..most_searches {
    search = @search(target, spacing)
    if @is_spent() { return finished > 0 }
    if search.light < share { return false }
    if search.glints >= enough_glints { break }
    spacing /= refinement
  }

  true
}

fn Probe.dry_light(self, target: Target) -> F64 {
  beams = @sun.spread_beams(dry_beams)
  beams.sum(beam => max(-beam.dot(outward(target.face.facing)), 0.0) / beam.z) / F64(dry_beams)
}

// The light found so far at a place, by samples of the surface that are `spacing` apart.
data Search { target: Target, spacing: F64, light: F64 = 0.0, glints: Int = 0 }

fn Probe.search(edit self, target: Target, spacing: F64) -> Search {
  var search = Search { target, spacing }, side = spacing
  far_corner = @pool.basin().high
  while side < 2.0 * max(far_corner.x, far_corner.y) { side *= 2.0 }
  @look(edit search, target.point, side)
  search
}

// Searches a square of the surface by its quarters, unless no part of it could glint.
fn Probe.look(edit self, edit search: Search, middle: Vec, side: F64) {
  if @is_spent() { return }
  @work += 1
  if side <= search.spacing {
    nudge = vec(@lots.float() - 0.5, @lots.float() - 0.5, 0.0)
    light = @glint(search.target, middle + nudge * side) else return
    search.light += light * side * side
    search.glints += 1
  } else if @could_glint(search, middle, side / 2.0.sqrt()) {
    for (east, north) in [(-1.0, -1.0), (1.0, -1.0), (-1.0, 1.0), (1.0, 1.0)] {
      @look(edit search, middle + vec(east, north, 0.0) * (side / 4.0), side / 2.0)
    }
  }
}

// Within `reach` of the middle, the way to the place and the sun's way can each turn only so far.
fn Probe.could_glint(self, search: Search, middle: Vec, reach: F64) -> Bool {
  (entry, normal) = @surface.above(middle)
  path = search.target.point - entry
  (distance, moved) = (path.length(), reach * (1.0 + @steepest))
  if distance <= moved { return true }
  miss = (path / distance - search.target.color.refract(@sun.middle, normal)).length()
  tilt = min(@most_curved * reach, 2.0 * @steepest)
  miss <= @radius + moved / (distance - moved) + @bend * tilt
}

// Returns the share of the deck's light that a place gets from the surface at `from`, for each
// square meter of the plan. It's bent as one color is, and dimmed as all three are.
fn Probe.glint(self, target: Target, from: Vec) -> F64? {
  color = target.color
  (entry, normal) = @surface.above(from)
  distance = (target.point - entry).length()
  direction = (target.point - entry) / distance
  beam = try color.unbend(direction, normal)
  if (beam - @sun.middle).length() > @radius { return none }

  far_corner = @pool.basin().high
  if not (0.0 < entry.x < far_corner.x and 0.0 < entry.y < far_corner.y) { return none }
  hit = @pool.first_hit(Ray { origin: entry, direction })
  if hit.face != target.face or is_less(hit.distance, distance) { return none }

  left = (1.0 - color.reflectance(beam, normal)) * Color.all.sum(each => each.survival(distance))
    / F64(Color.all.size)
  radiance = left * color.index.powi(2) / (pi * @radius.powi(2) * @sun.middle.z)
  solid_angle = direction.dot(normal) / (normal.z * distance.powi(2))
  radiance * solid_angle * -direction.dot(outward(target.face.facing))
}
