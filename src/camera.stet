// Where the underwater views are seen from.
import ./pool { Pool }
import ./scene { Misfit, Pixels, Point }
import ./space { Ray, Vec, unit, vec }
import ./study { Study }

// `right` and `down` are each one pixel long, on a screen that's one meter ahead.
pub type Camera {
  pub readonly width: Pixels,
  pub readonly height: Pixels,
  eye: Vec,
  forward: Vec,
  right: Vec,
  down: Vec,
}

pub fn Camera.of(study: Study) -> Camera {
  view = study.scene.view
  basin = study.pool.basin()
  target = view.toward.map(point) else basin.high.times(vec(0.5, 0.5, 0.55))
  eye = view.from.map(point) else choose_eye(study, target)
  if not study.pool.is_water(eye) { fail Misfit { name: "view.from", problem: :out_of_water } }

  forward = (target - eye).normalize() else fail Misfit { name: "view.toward", problem: :at_eye }

  // A camera that looks straight up or down has east on its right.
  right = vec(forward.y, -forward.x, 0.0).normalize() else vec(1.0, 0.0, 0.0)
  pixel = 2.0 * (view.angle.to_radians() / 2.0).tan() / F64(view.width)
  Camera {
    width: view.width,
    height: view.height,
    eye,
    forward,
    right: right * pixel,
    down: right.cross(forward) * pixel,
  }
}

fn point(place: Point) -> Vec { vec(place[0], place[1], place[2]) }

// Looks for a place with a long, clear sight of the target, and the sun at its back, so that it
// faces the walls that are lit.
fn choose_eye(study: Study, target: Vec) -> Vec {
  places = open_places(study.pool)
  places.max_by(eye => {
    ray = Ray { origin: eye, direction: unit(target - eye) }
    clear = min(study.pool.first_hit(ray).distance, (target - eye).length())
    clear * (2.0 + ray.direction.dot(study.sunlight.beam))
  }) else fail Misfit { name: "view.from", problem: :out_of_water }
}

fn open_places(pool: Pool) -> List<Vec> {
  shares = [0.04, 0.27, 0.5, 0.73, 0.96]
  var places = List<Vec>()
  for depth in [0.15, 0.4, 0.02, 0.7] {
    for x in shares {
      for y in shares {
        place = pool.basin().high.times(vec(x, y, depth))
        if pool.is_water(place) { places.push(place) }
      }
    }

    if not places.is_empty() { break }
  }

  places
}

// Returns the line of sight through a place in the picture, in pixels from its top left corner.
pub fn Camera.ray(self, x: F64, y: F64) -> Ray {
  offset = @right * (x - F64(@width) / 2.0) + @down * (y - F64(@height) / 2.0)
  Ray { origin: @eye, direction: unit(@forward + offset) }
}
