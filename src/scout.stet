// Scouts for the camera: finds roughly where the net plays on the floor and the tops.
import ./exposure { Exposure }
import ./gauge { Gauge }
import ./optics { Color }
import ./pool { Face, Pool }
import ./scene { Scene }
import ./space { Ray, Vec, vec }
import ./study { Study }
import ./sunlit

// The first frame is traced at a grain that gives the floor no more cells than this.
const rough_cells = 10_000.0

// Even light is given this much contrast, so that it's still better to look at than shade.
const least_contrast = 0.01

// Past this many meters, the water hides a net.
const sight = 20.0

// `middle` is a well lit place in the midst of a top's light.
pub data Top { middle: Vec, contrast: F64 }

// `tops` has each top that's sunlit, and the floor if it is.
pub type Scout { pub readonly tops: Map<Face, Top>, pool: Pool, exposure: Exposure }

pub fn Scout.of(study: Study) -> Scout {
  basin = study.scene.basin
  grain = max(study.scene.grain, (basin.length * basin.width / rough_cells).sqrt())
  rough = Study.of(Scene { ..study.scene, grain })
  var scout = Scout { tops: Map(), pool: rough.pool, exposure: rough.expose(0) }

  // Ranking the tops needs no survey, so one square of the first frame will do.
  gauge = Gauge.on_sample(study, 0)
  for face in study.pool.faces().filter(each => each.facing == :up) {
    middle = scout.middle(face) else continue
    scout.tops[face] = Top {
      middle,
      contrast: max(gauge.pattern(middle.z).contrast(), least_contrast),
    }
  }

  scout
}

// Returns none if no cell of the top is both sunlit and under open water.
fn Scout.middle(self, face: Face) -> Vec? {
  sheet = @exposure.sheet(face, :green)
  var cells = List<(Vec, F64)>(), total = 0.0, moment = vec(0.0, 0.0, 0.0)
  for row in 0..sheet.rows {
    for column in 0..sheet.columns {
      (across, along) =
        ((F64(column) + 0.5) / F64(sheet.columns), (F64(row) + 0.5) / F64(sheet.rows))
      place = @pool.point_on(face, across, along)
      light = @light(face, place)
      if light == 0.0 or not @pool.is_water(place - vec(0.0, 0.0, 1e-6)) { continue }
      cells.push((place, light))
      total += light
      moment += place * light
    }
  }

  // The light's center may itself be in a shadow.
  bright = cells.filter(((_, light)) => 2.0 * light >= total / F64(cells.size))
  bright.map(cell => cell.0).min_by(place => (place - moment / total).length())
}

// Returns the light at a place on a top, as a share of the deck's, or 0 if it's too dim.
//
// This is looser than the report's test for sunlit. It blends the cells around the place, and lets
// speckle pass, since it only weighs one view against another.
fn Scout.light(self, face: Face, place: Vec) -> F64 {
  (x, y) = @pool.on_face(face, place)
  share = @exposure.lighting(face).share_at(x, y)
  if sunlit.is_enough(share) { share } else { 0.0 }
}

// Returns how strongly the net on a top shows along a line of sight.
pub fn Scout.net_along(self, ray: Ray) -> F64 {
  hit = @pool.first_hit(ray)
  top = @tops.get(hit.face) else return 0.0
  if hit.distance > sight { return 0.0 }
  @light(hit.face, ray.at(hit.distance)) * top.contrast * Color.green.survival(hit.distance)
}
