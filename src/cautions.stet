// The report's notes, on what a scene's settings can't do justice to.
import math { tau }
import ./coverage { Coverage }
import ./optics { Color }
import ./pool { Part }
import ./ripples { Wave }
import ./scene { Ripple, Scene, is_less }
import ./study { Study }

pub table Caution | message: Str {
  retimed         | "had its speed changed by over a fifth to fit the loop. Try more loop.seconds."
  flickers        | "has under three frames for each cycle, so its motion won't show. Try more loop.frames."
  blurred         | "is under four cells long, so its pattern is blurred. Try a finer grain."
  too_long        | "doesn't fit twice in the gauge, so its contrast is rough. Try a larger gauge.patch."
  focus_missed    | "comes to a focus above the first depth that's gauged. Try a finer gauge.spacing."
  long_shadows    | "are too long for the gauge, so its contrast is rough. Try a larger gauge.patch."
  head_on         | "meet head on, so their net comes and goes, and a day sees only the first frame."
  leaks           | "is under four cells thick, so the views may blur light through it. Try a finer grain."
  sparse          | "is under half a cell thick, so too few bundles strike it to measure. Try a finer grain."
}

// `subject` begins the caution's sentence.
pub data Note { subject: Text, caution: Caution }

pub Note is Shown {
  fn text(self) -> Text { "Note: {@subject} {@caution.message}" }
}

pub fn about_ripples(study: Study) -> List<Note> {
  // Still water is spared the search for the deepest water, which is slow among many steps.
  if study.water.waves.is_empty() { return [] }
  first_depth = min(study.scene.gauge.spacing, study.pool.deepest_water())
  var notes = List<Note>()
  for wave in study.water.waves {
    for caution in about_wave(wave, study.scene, first_depth) {
      notes.push(Note { subject: "the {wave.ripple.wavelength} m ripple", caution })
    }
  }

  if is_sun_too_low(study) {
    notes.push(Note { subject: "the crests' shadows", caution: :long_shadows })
  }

  notes
}

fn about_wave(wave: Wave, scene: Scene, first_depth: F64) -> List<Caution> {
  // A period is the designer's own choice, so only what the loop does to it is judged.
  wanted_period = wave.ripple.period else wave.natural_period
  speed = F64(wave.cycles) * wanted_period / scene.timing.seconds

  // A crest is a lens, and this is one over its focal length with the sun overhead.
  power = (1.0 - 1.0 / Color.green.index) * wave.ripple.height / 2.0
    * (tau / wave.ripple.wavelength).powi(2)

  var found = List<Caution>()
  if is_less(0.2, (speed - 1.0).abs()) { found.push(:retimed) }
  if 1 < scene.timing.frames < 3 * wave.cycles { found.push(:flickers) }
  if wave.ripple.wavelength < 4.0 * scene.grain { found.push(:blurred) }
  if 2.0 * wave.ripple.wavelength > Coverage.of(scene).narrower_side { found.push(:too_long) }
  if power * first_depth > 1.0 { found.push(:focus_missed) }
  found
}

// The gauge only follows the light that's aimed at its patch and its margin. A low sun strikes the
// crests far short of there.
pub fn is_sun_too_low(study: Study) -> Bool {
  shadow = study.water.highest_crest() / study.scene.sun.elevation.to_radians().tan()
  shadow > Coverage.of(study.scene).least_margin
}

pub fn about_day(scene: Scene) -> List<Note> {
  if not has_head_on_pair(scene.ripples) { return [] }
  [Note { subject: "two ripples", caution: :head_on }]
}

// Such a pair makes a standing wave, whose net comes and goes.
fn has_head_on_pair(ripples: [Ripple]) -> Bool {
  ripples.any(one => ripples.any(other => meet_head_on(one, other)))
}

fn meet_head_on(one: Ripple, other: Ripple) -> Bool {
  from_opposite = ((one.heading - other.heading).abs() % 360.0 - 180.0).abs()
  (shorter, longer) = (min(one.wavelength, other.wavelength), max(one.wavelength, other.wavelength))
  not is_less(10.0, from_opposite) and not is_less(1.1 * shorter, longer)
}

pub fn about_parts(study: Study) -> List<Note> {
  study.pool.parts.filter_map(part => {
    about_part(part, study.scene.grain).map(caution => Note { subject: "\"{part.name}\"", caution })
  })
}

pub fn about_part(part: Part, grain: F64) -> Caution? {
  size = part.high - part.low
  match part.kind {
    :step if is_less(min(size.x, size.y), 4.0 * grain) => :leaks
    :ledge if is_less(min(min(size.x, size.y), size.z), 4.0 * grain) => :leaks
    :line if is_less(size.x, grain / 2.0) => :sparse
    else => none
  }
}
