// Draws the pool as a diver sees it.
//
// The direct light on each face is just what was gathered there. The soft light in the shade, the
// haze and the sky are painted in, to make the picture readable, and aren't part of any count.
import ./camera { Camera }
import ./exposure { Exposure }
import ./optics { Color }
import ./picture { Light, Picture, develop }
import ./pool { Face, Facing, Part }
import ./ripples { Frame, Surface, Water }
import ./space { Ray, Vec, vec }
import ./study { Study }

const tile_size = 0.5
const grout_width = 0.02

// The share of light that haze scatters out of each meter of a line of sight.
const haziness = 0.035

// The camera is balanced for water, which leaves little red.
const sensitivity: Light = vec(2.3, 1.25, 1.0)

// The places in a pixel that are sampled, on a tilted grid.
const samples: [(F64, F64); 4] = [(0.375, 0.125), (0.875, 0.375), (0.625, 0.875), (0.125, 0.625)]

// All that can be seen at one moment.
type Sight { study: read Study, exposure: read Exposure, surface: Surface }

pub fn draw(study: Study, camera: Camera, frame: Frame, exposure: Exposure) -> Picture {
  // The surface that's seen overhead is this frame's.
  claim before Water.surface(water, moment) { identical(water, study.water) and moment == frame }

  sight = Sight { study, exposure, surface: study.water.surface(frame) }
  Picture.paint(camera.width, camera.height, (x, y) => {
    var total = vec(0.0, 0.0, 0.0)
    for (right, down) in samples {
      total += develop(sight.along(camera.ray(F64(x) + right, F64(y) + down)) * sensitivity)
    }

    total / F64(samples.size)
  })
}

fn per_color(amount: fn(Color) -> F64) -> Light { vec(amount(:red), amount(:green), amount(:blue)) }

fn Sight.along(self, ray: Ray) -> Light {
  hit = @study.pool.first_hit(ray)
  point = ray.at(hit.distance)
  seen = if hit.is_open_top() { @overhead(point, ray.direction) } else { @face(hit.face, point) }
  through_water(seen, ray, hit.distance)
}

fn Sight.face(self, face: Face, point: Vec) -> Light {
  part = @study.pool.parts[face.part]
  (x, y) = @study.pool.on_face(face, point)
  light =
    per_color(color => @direct(face, color, x, y)) + soft_light(point.z) * openness(face.facing)

  // Too few red bundles strike the line to color it evenly, so it's lit by the green ones.
  if part.kind == :line { return line_color(point.z) * light.y }
  light * tile_color(part, face.facing, point)
}

// Returns the light that was gathered at a place, as a multiple of that on the deck.
fn Sight.direct(self, face: Face, color: Color, x: F64, y: F64) -> F64 {
  sheet = @exposure.sheet(face, color)
  var density = sheet.density_at(x, y)

  // Bundles graze a wall and land far apart down it, so three rows of cells are blended there.
  if face.facing is not :up | :down {
    grain = @study.scene.grain
    density = (sheet.density_at(x, y - grain) + density + sheet.density_at(x, y + grain)) / 3.0
  }

  density / @exposure.deck_density
}

fn soft_light(depth: F64) -> Light {
  vec(0.02, 0.11, 0.22) * per_color(color => color.survival(depth)) / (1.0 + depth.abs() / 10.0)
}

// How much of the soft light a face gets. The walls differ so that the corners between them show.
table openness(facing: Facing) -> F64 {
  :up              => 1.0
  :north or :south => 0.8
  :east or :west   => 0.55
  :down            => 0.3
}

// The line is yellow, with a black mark at every meter.
fn line_color(depth: F64) -> Light {
  if is_on_mark(depth, 1.0, 0.12) { vec(0.02, 0.02, 0.02) } else { vec(5.0, 2.2, 0.05) }
}

fn tile_color(part: Part, facing: Facing, point: Vec) -> Light {
  tile = if part.kind == :ledge { vec(1.0, 0.95, 0.8) } else { vec(0.85, 0.92, 0.95) }
  is_grout = [facing.across, facing.along].any(axis => {
    is_on_mark(point.component(axis), tile_size, grout_width)
  })

  if is_grout { tile * 0.7 } else { tile }
}

fn is_on_mark(position: F64, spacing: F64, width: F64) -> Bool {
  (position - (position / spacing).round() * spacing).abs() < width / 2.0
}

// From below, the surface is a window on the sky overhead, and a mirror further off.
fn Sight.overhead(self, point: Vec, direction: Vec) -> Light {
  normal = @surface.normal(point)
  cosine = direction.dot(normal).abs()
  bounce = Ray { origin: point, direction: direction - normal * (2.0 * direction.dot(normal)) }
  hit = @study.pool.first_hit(bounce)
  seen = if hit.is_open_top() { soft_light(0.0) } else { @face(hit.face, bounce.at(hit.distance)) }
  mirrored = through_water(seen, bounce, hit.distance)

  index = Color.green.index
  outside_squared = 1.0 - index * index * (1.0 - cosine * cosine)
  if outside_squared <= 0.0 { return mirrored }
  outward = direction * index + normal * (index * cosine - outside_squared.sqrt())
  @sky(outward).mix(mirrored, Color.green.reflectance(-outward, normal))
}

fn Sight.sky(self, direction: Vec) -> Light {
  toward_sun = max(-direction.dot(@study.sunlight.disc.middle), 0.0)
  glare = 2.0 * toward_sun.powi(16) + 60.0 * toward_sun.powi(600)
  vec(0.5, 1.1, 1.8) + vec(1.0, 1.0, 0.9) * glare
}

// Returns what reaches the start of a ray, of the light that's `distance` along it.
fn through_water(light: Light, ray: Ray, distance: F64) -> Light {
  clear = (-haziness * distance).exp()
  haze = soft_light(ray.at(distance / 2.0).z) * vec(0.1, 0.4, 0.7)
  light * per_color(color => color.survival(distance)) * clear + haze * (1.0 - clear)
}
