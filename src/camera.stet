// Where the underwater views are seen from.
import ./optics
import ./pool { Pool }
import ./scene { Misfit, Pixels, Point, View }
import ./scout { Scout }
import ./space { Ray, Vec, bearing, unit, vec }
import ./study { Study }

// A view of the whole basin is kept if it shows this share of the net that a close one would.
const enough_net = 0.1

// A close view is from at most this many meters, since the water dims what's further.
const close_range = 8.0

// How many degrees a close view may look down, and how much each is liked. A slant shows more of
// the pool than a plan does.
const pitches: [(F64, F64); 3] = [(30.0, 1.0), (55.0, 0.7), (90.0, 0.5)]

// `right` and `down` are each one pixel long, on a screen that's one meter ahead.
pub type Camera {
  pub readonly width: Pixels,
  pub readonly height: Pixels,
  eye: Vec,
  forward: Vec,
  right: Vec,
  down: Vec,
}

// An end of the view that the scene leaves out is chosen.
pub fn Camera.of(study: Study) -> Camera {
  view = study.scene.view
  match (view.from.map(point), view.toward.map(point)) {
    (some(eye), some(target)) => Camera.in_water(study, eye, target)
    (some(eye), none) => Camera.in_water(study, eye, choose_target(study, eye))
    (none, some(target)) => Camera.in_water(study, choose_eye(study, target), target)
    (none, none) => choose_view(study)
  }
}

fn Camera.in_water(study: Study, eye: Vec, target: Vec) -> Camera {
  if not has_room_at(study.pool, eye) { fail Misfit { name: "view.from", problem: :out_of_water } }
  Camera.aimed(study.scene.view, eye, target)
}

// `is_water` is exact, so it accepts a crack that's only a rounding error, and `deepest_water`
// doesn't. Asking both refuses a basin that's filled in but for cracks, which has no depth to
// gauge.
fn has_room_at(pool: Pool, eye: Vec) -> Bool { pool.is_water(eye) and eye.z < pool.deepest_water() }

fn Camera.aimed(view: View, eye: Vec, target: Vec) -> Camera {
  forward = (target - eye).normalize() else fail Misfit { name: "view.toward", problem: :at_eye }

  // A camera that looks straight up or down has east on its right.
  right = vec(forward.y, -forward.x, 0.0).normalize() else vec(1.0, 0.0, 0.0)
  pixel = 2.0 * (view.angle.to_radians() / 2.0).tan() / F64(view.width)
  Camera {
    width: view.width,
    height: view.height,
    eye,
    forward,
    right: right * pixel,
    down: right.cross(forward) * pixel,
  }
}

fn point(place: Point) -> Vec { vec(place[0], place[1], place[2]) }

// This is a little below half way down.
fn middle_of(pool: Pool) -> Vec { pool.basin().high.times(vec(0.5, 0.5, 0.55)) }

// An eye looks at the middle of the basin, or if it's there itself, the way that the sunlight goes.
fn choose_target(study: Study, eye: Vec) -> Vec {
  middle = middle_of(study.pool)
  if eye == middle { eye + optics.under_still_water(study.sunlight.disc.middle) } else { middle }
}

// Shows the whole basin, unless a close view has far more of the net.
fn choose_view(study: Study) -> Camera {
  middle = middle_of(study.pool)
  whole = Camera.in_water(study, choose_eye(study, middle), middle)
  scout = Scout.of(study)
  close = close_view(study, scout) else return whole
  if whole.net(scout) >= enough_net * close.net(scout) { whole } else { close }
}

// Looks all round each sunlit top, for a view that stands well back and is still full of its net.
fn close_view(study: Study, scout: Scout) -> Camera? {
  var best: Camera? = none, highest = 0.0
  for _, top in scout.tops {
    for (eye, liking) in places_around(study, top.middle) {
      camera = Camera.aimed(study.scene.view, eye, top.middle)
      score = liking * camera.net(scout)
      if score > highest {
        best = camera
        highest = score
      }
    }
  }

  best
}

// Returns places in open water above a target, and how much each is liked. It's better to be far
// off, though not so far that a long top shrinks to a line, and a little better to have the sun
// behind.
fn places_around(study: Study, target: Vec) -> List<(Vec, F64)> {
  headroom = 0.9 * (target.z - study.water.highest_crest())
  var places = List<(Vec, F64)>()
  for (degrees, liking) in pitches {
    pitch = degrees.to_radians()
    for turn in 0..360 by 45 {
      away = bearing(study.scene.sun.azimuth + F64(turn)) * pitch.cos() - vec(0.0, 0.0, pitch.sin())
      sun_behind = 1.0 + 0.1 * F64(turn).to_radians().cos()
      for nearer in 0..8 {
        distance = min(close_range, headroom / pitch.sin()) * 0.6.powi(nearer)
        places.push((target + away * distance, liking * sun_behind * distance.pow(0.8)))
      }
    }
  }

  places.filter(((eye, _)) => study.pool.is_water(eye))
}

// Adds up the net that shows at 8 by 8 places in the picture.
fn Camera.net(self, scout: Scout) -> F64 {
  var total = 0.0
  for at in 0..64 {
    (right, down) = ((F64(at % 8) + 0.5) / 8.0, (F64(at / 8) + 0.5) / 8.0)
    total += scout.net_along(@ray(right * F64(@width), down * F64(@height)))
  }

  total
}

// Looks for a place with a long, clear sight of the target, and the sun at its back, so that it
// faces the walls that are lit.
fn choose_eye(study: Study, target: Vec) -> Vec {
  // An eye at the target itself would have no direction to look in. That place is moved aside, and
  // not dropped, since in a narrow shaft it may be the only one.
  places = open_places(study.pool)
    .map(place => if place == target { beside(study.pool, place) } else { place })
  places.max_by(eye => {
    ray = Ray { origin: eye, direction: unit(target - eye) }
    clear = min(study.pool.first_hit(ray).distance, (target - eye).length())
    clear * (2.0 + ray.direction.dot(study.sunlight.disc.middle))
  }) else fail Misfit { name: "view.from", problem: :out_of_water }
}

// Returns a place in open water, half way to whatever is east of this one.
fn beside(pool: Pool, place: Vec) -> Vec {
  east = Ray { origin: place, direction: vec(1.0, 0.0, 0.0) }
  east.at(pool.first_hit(east).distance / 2.0)
}

// Tries a grid of places that show the basin well, and then every gap between its parts.
fn open_places(pool: Pool) -> List<Vec> {
  size = pool.basin().high
  shares = [0.04, 0.27, 0.5, 0.73, 0.96]
  usual = open_level(
    pool,
    shares.map(share => share * size.x),
    shares.map(share => share * size.y),
    [0.15, 0.4, 0.02, 0.7].map(share => share * size.z),
  )
  if not usual.is_empty() { return usual }

  troughs = -pool.basin().low.z
  open_level(pool, pool.gaps(0, 0.0), pool.gaps(1, 0.0), pool.gaps(2, troughs))
}

// Returns the places on a grid that are in open water, at the first of `depths` that has any.
fn open_level(pool: Pool, xs: [F64], ys: [F64], depths: [F64]) -> List<Vec> {
  var places = List<Vec>()
  for depth in depths {
    for x in xs {
      for y in ys {
        place = vec(x, y, depth)
        if pool.is_water(place) { places.push(place) }
      }
    }

    if not places.is_empty() { break }
  }

  places
}

// Returns the line of sight through a place in the picture, in pixels from its top left corner.
pub fn Camera.ray(self, x: F64, y: F64) -> Ray {
  offset = @right * (x - F64(@width) / 2.0) + @down * (y - F64(@height) / 2.0)
  Ray { origin: @eye, direction: unit(@forward + offset) }
}
