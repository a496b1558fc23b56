// The surface at one moment, as a lens for green light from the sun's middle.
import ./optics { Color }
import ./ripples { Frame, Surface }
import ./space { Ray, Vec }
import ./study { Study }

// A ray in the water, as it's seen from a patch that slides down along the light of still water. It
// starts at (x, y), and strays by (east, north) for each meter of depth.
pub data Stray { x: F64, y: F64, east: F64, north: F64 }

pub type Lens { surface: Surface, beam: Vec, lift: Vec, still: Vec }

pub fn Lens.at(study: Study, frame: Frame) -> Lens {
  beam = study.sunlight.disc.middle
  Lens {
    surface: study.water.surface(frame),
    beam,
    lift: per_meter_of_depth(beam) * study.water.highest_crest(),
    still: optics.slide(beam),
  }
}

// Follows the ray that's aimed at a place on the still surface.
pub fn Lens.bend(self, aim: Vec) -> Stray {
  ray = Ray { origin: aim - @lift, direction: @beam }
  contact = @surface.meet(ray)
  entry = ray.at(contact.distance)
  drift = per_meter_of_depth(Color.green.refract(@beam, contact.normal))
  start = entry - drift * entry.z
  Stray { x: start.x, y: start.y, east: drift.x - @still.x, north: drift.y - @still.y }
}

fn per_meter_of_depth(direction: Vec) -> Vec { direction / direction.z }
