// Where the underwater views are seen from.
import vectors { Axis }
import ./pool { Pool }
import ./scene { Misfit, Pixels, Point }
import ./space { Ray, Vec, unit, vec }
import ./study { Study }

// `right` and `down` are each one pixel long, on a screen that's one meter ahead.
pub type Camera {
  pub readonly width: Pixels,
  pub readonly height: Pixels,
  eye: Vec,
  forward: Vec,
  right: Vec,
  down: Vec,
}

pub fn Camera.of(study: Study) -> Camera {
  view = study.scene.view
  basin = study.pool.basin()
  target = view.toward.map(point) else basin.high.times(vec(0.5, 0.5, 0.55))
  eye = view.from.map(point) else choose_eye(study, target)
  if not study.pool.is_water(eye) { fail Misfit { name: "view.from", problem: :out_of_water } }

  forward = (target - eye).normalize() else fail Misfit { name: "view.toward", problem: :at_eye }

  // A camera that looks straight up or down has east on its right.
  right = vec(forward.y, -forward.x, 0.0).normalize() else vec(1.0, 0.0, 0.0)
  pixel = 2.0 * (view.angle.to_radians() / 2.0).tan() / F64(view.width)
  Camera {
    width: view.width,
    height: view.height,
    eye,
    forward,
    right: right * pixel,
    down: right.cross(forward) * pixel,
  }
}

fn point(place: Point) -> Vec { vec(place[0], place[1], place[2]) }

// Looks for a place with a long, clear sight of the target, and the sun at its back, so that it
// faces the walls that are lit.
fn choose_eye(study: Study, target: Vec) -> Vec {
  places = open_places(study.pool)
  places.max_by(eye => {
    ray = Ray { origin: eye, direction: unit(target - eye) }
    clear = min(study.pool.first_hit(ray).distance, (target - eye).length())
    clear * (2.0 + ray.direction.dot(study.sunlight.disc.middle))
  }) else fail Misfit { name: "view.from", problem: :out_of_water }
}

// Tries a grid of places that show the basin well, and then every gap between its parts.
fn open_places(pool: Pool) -> List<Vec> {
  size = pool.basin().high
  shares = [0.04, 0.27, 0.5, 0.73, 0.96]
  usual = open_level(
    pool,
    shares.map(share => share * size.x),
    shares.map(share => share * size.y),
    [0.15, 0.4, 0.02, 0.7].map(share => share * size.z),
  )
  if not usual.is_empty() { return usual }

  troughs = -pool.basin().low.z
  open_level(pool, gaps(pool, 0, 0.0), gaps(pool, 1, 0.0), gaps(pool, 2, troughs))
}

// Returns the places on a grid that are in open water, at the first of `depths` that has any.
fn open_level(pool: Pool, xs: [F64], ys: [F64], depths: [F64]) -> List<Vec> {
  var places = List<Vec>()
  for depth in depths {
    for x in xs {
      for y in ys {
        place = vec(x, y, depth)
        if pool.is_water(place) { places.push(place) }
      }
    }

    if not places.is_empty() { break }
  }

  places
}

// Returns the middle of each stretch between the parts' edges along an axis, from `start` on.
fn gaps(pool: Pool, axis: Axis, start: F64) -> List<F64> {
  var edges = List<F64>()
  for part in pool.parts {
    for corner in [part.low, part.high] { edges.push(max(corner.component(axis), start)) }
  }

  edges.sort_by(edge => edge)
  edges.dedup()
  List.filled_by(edges.size - 1, at => (edges[at] + edges[at + 1]) / 2.0)
}

// Returns the line of sight through a place in the picture, in pixels from its top left corner.
pub fn Camera.ray(self, x: F64, y: F64) -> Ray {
  offset = @right * (x - F64(@width) / 2.0) + @down * (y - F64(@height) / 2.0)
  Ray { origin: @eye, direction: unit(@forward + offset) }
}
