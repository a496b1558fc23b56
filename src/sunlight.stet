// Divides the sunlight into bundles, and follows each one to its end.
//
// A bundle is never split. It draws a lot between 0 and 1, which is compared with its chances of
// being reflected and absorbed, so that over many bundles each fate gets its physical share.
//
// Under a wide sun a bundle is a narrow cone of four rays. The first decides its fate, and the
// others only spread its light over the face where it lands. With one ray, the views were grainy.
import ./disc { Disc }
import ./optics { Color }
import ./pool { Face, Hit, Pool }
import ./ripples { Surface }
import ./scene { Scene }
import ./space { Ray, Vec, vec }

pub type Fate = reflected | absorbed | landed(Landing)

// If there's a `spread`, its places share the bundle's light equally. Otherwise it's all at
// `point`.
pub data Landing { face: Face, point: Vec, spread: [Vec; 4]? = none }

// The directions of a bundle's rays in the air.
pub type Beams = [Vec; 4]

// A place where a bundle of each color sets out, on a square lattice at the height of the rim.
pub data Spot { column: i32, row: i32 }

pub type Sunlight {
  pub readonly disc: Disc,
  pub readonly spots: List<Spot>,
  pub readonly grain: F64,
  spacing: F64,
  rim_depth: F64,
}

const spots_per_grain = 4.0

// The lattice is turned so that its slope is the golden ratio. If its rows ran parallel to a wall,
// they would show there as stripes.
const lattice_cosine = 0.85065080835204
const lattice_sine = 0.5257311121191336

pub fn Sunlight.over(pool: Pool, scene: Scene) -> Sunlight {
  spacing = scene.grain / spots_per_grain
  (length, width) = (scene.basin.length / spacing, scene.basin.width / spacing)
  var spots = List<Spot>()
  for row in whole(-length * lattice_sine)..=whole(width * lattice_cosine) {
    // A row comes in at the west or the south wall, and goes out at the east or the north.
    (x0, y0) = Spot { column: 0, row: i32(row) }.position()
    first = max(-x0 / lattice_cosine, -y0 / lattice_sine)
    last = min((length - x0) / lattice_cosine, (width - y0) / lattice_sine)
    for column in whole(first)..=whole(last) {
      spot = Spot { column: i32(column), row: i32(row) }
      (x, y) = spot.position()
      if 0.0 < x < length and 0.0 < y < width { spots.push(spot) }
    }
  }

  Sunlight {
    disc: Disc.of(scene.sun),
    spots,
    grain: scene.grain,
    spacing,
    rim_depth: pool.basin().low.z,
  }
}

fn whole(number: F64) -> Int { number.floor().to_int() else panic("lengths are finite") }

// This is measured in the lattice's spacings.
fn Spot.position(self) -> (F64, F64) {
  (column, row) = (F64(@column), F64(@row))
  (column * lattice_cosine - row * lattice_sine, column * lattice_sine + row * lattice_cosine)
}

// Neighboring spots draw lots that are far apart (Roberts's R2 sequence), which leaves much less
// speckle than random lots would.
fn Spot.lot(self, color: Color) -> F64 {
  fraction(@stride(0.7548776662466927, 0.5698402909980532) + F64(Int(color)) / 3.0)
}

// Neighboring spots are lit from places on the sun that are far apart too. Of the ways to arrange
// these roots, this left the least speckle. A spot's own four places balance about the sun's
// middle.
fn Sunlight.beams(self, spot: Spot) -> Beams {
  if @disc.is_point { return [@disc.middle; 4] }
  area = fraction(spot.stride(11.0.sqrt(), 5.0.sqrt()))
  turns = fraction(spot.stride(3.0.sqrt(), 2.0.sqrt()))
  (first, second) = (disc.place(area, turns), disc.place(1.0 - area, turns + 0.25))
  [@disc.beam(first), @disc.beam(second), @disc.beam(-first), @disc.beam(-second)]
}

fn Spot.stride(self, per_column: F64, per_row: F64) -> F64 {
  F64(@column) * per_column + F64(@row) * per_row
}

fn fraction(number: F64) -> F64 { number - number.floor() }

// Returns how many bundles of one color would land on a square meter of the deck.
pub fn Sunlight.deck_density(self) -> F64 { 1.0 / (@spacing * @spacing) }

fn Sunlight.ray_from(self, spot: Spot, beam: Vec) -> Ray {
  (x, y) = spot.position()
  Ray { origin: vec(x * @spacing, y * @spacing, @rim_depth), direction: beam }
}

// How a spot's light ends its way through the air: on something dry, or at the water.
pub type Arrival = dry(Landing) | wet(point: Vec, normal: Vec, beams: Beams)

pub spec fn Arrival.is_from_above(self) -> Bool {
  match self {
    :dry(place) => place.face.facing != :down
    :wet(_, normal, beams) => beams[0].z > 0.0 and not (normal.z < 0.0)
  }
}

pub fn Sunlight.arrive(self, pool: Pool, surface: Surface, spot: Spot) -> Arrival {
  claim result.is_from_above()

  // A bundle only gets to the water if nothing is in its way.
  claim match result {
    :dry(place) => is_first_hit(place, pool, @ray_from(spot, @beams(spot)[0]))
    :wet(point, _, beams) => {
      ray = @ray_from(spot, beams[0])
      to_water = surface.meet(ray).distance
      identical(beams, @beams(spot))
        and identical(point, ray.at(to_water))
        and not (pool.first_hit(ray).distance <= to_water)
    }
  }

  beams = @beams(spot)
  ray = @ray_from(spot, beams[0])
  contact = surface.meet(ray)
  hit = pool.first_hit(ray)
  if hit.distance <= contact.distance { return :dry(landing(ray, hit)) }
  :wet(ray.at(contact.distance), contact.normal, beams)
}

pub fn Sunlight.fate(self, pool: Pool, arrival: Arrival, spot: Spot, color: Color) -> Fate {
  // No bundle lands on an underside.
  claim if arrival.is_from_above() and result is :landed(place) { place.face.facing != :down }

  // A bundle in the water can only land on the first thing in its way.
  claim if arrival is :wet(point, normal, beams) and result is :landed(place) {
    is_first_hit(place, pool, Ray { origin: point, direction: color.refract(beams[0], normal) })
  }

  // Its light is only spread to places on that face that one of its rays gets to.
  claim if arrival is :wet(point, normal, beams)
      and result is :landed(place)
      and place.spread is some(spread) {
    every at in 0..4 {
      ray = Ray { origin: point, direction: color.refract(beams[at], normal) }
      identical(spread[at], place.point)
        or is_first_hit(Landing { ..place, point: spread[at] }, pool, ray)
    }
  }

  claim if arrival is :dry(place) { identical(result, :landed(place)) }

  match arrival {
    :dry(place) => :landed(place)
    :wet(point, normal, beams) => {
      lot = spot.lot(color)
      entering = 1.0 - color.reflectance(beams[0], normal)
      if lot >= entering { return :reflected }
      ray = Ray { origin: point, direction: color.refract(beams[0], normal) }
      hit = pool.first_hit(ray)
      if lot >= entering * color.survival(hit.distance) { return :absorbed }
      place = landing(ray, hit)
      if @disc.is_point { return :landed(place) }
      var spread = [place.point; 4]
      for at in 1..4 {
        other = Ray { origin: point, direction: color.refract(beams[at], normal) }
        spread[at] = place.beside(pool, other)
      }

      :landed(Landing { ..place, spread })
    }
  }
}

// Returns where another of the bundle's rays lands. If that's on another face, its share stays
// here. Other bundles' first rays go there in its stead, so the edge of a shadow is as soft as it
// should be.
fn Landing.beside(self, pool: Pool, ray: Ray) -> Vec {
  hit = pool.first_hit(ray)
  if hit.face == @face { ray.at(hit.distance) } else { @point }
}

spec fn is_first_hit(place: Landing, pool: Pool, ray: Ray) -> Bool {
  hit = pool.first_hit(ray)
  place.face == hit.face and identical(place.point, ray.at(hit.distance))
}

fn landing(ray: Ray, hit: Hit) -> Landing {
  Landing { face: hit.face, point: ray.at(hit.distance) }
}
