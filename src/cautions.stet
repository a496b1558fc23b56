// Finds what a scene's settings can't do justice to.
import math { tau }
import ./coverage { Coverage }
import ./optics { Color }
import ./pool { Part, Pool }
import ./ripples { Water, Wave }
import ./scene { Ripple, Scene, is_less }

pub table Caution | message: Str {
  retimed         | "had its speed changed by over a fifth to fit the loop. Try more loop.seconds."
  flickers        | "has under three frames for each cycle, so its motion won't show. Try more loop.frames."
  blurred         | "is under four cells long, so its pattern is blurred. Try a finer grain."
  too_long        | "doesn't fit twice in the gauge, so its contrast is rough. Try a larger gauge.patch."
  focus_missed    | "comes to a focus above the first depth that's gauged. Try a finer gauge.spacing."
}

pub fn about(wave: Wave, scene: Scene) -> List<Caution> {
  // A period is the designer's own choice, so only what the loop does to it is judged.
  wanted_period = wave.ripple.period else wave.natural_period
  speed = F64(wave.cycles) * wanted_period / scene.timing.seconds

  // A crest is a lens, and this is one over its focal length with the sun overhead.
  power = (1.0 - 1.0 / Color.green.index) * wave.ripple.height / 2.0
    * (tau / wave.ripple.wavelength).powi(2)
  first_depth = min(scene.gauge.spacing, Pool.of(scene, 0.0).deepest_water())
  Caution.all.filter(caution => match caution {
    :retimed => is_less(0.2, (speed - 1.0).abs())
    :flickers => 1 < scene.timing.frames < 3 * wave.cycles
    :blurred => wave.ripple.wavelength < 4.0 * scene.grain
    :too_long => 2.0 * wave.ripple.wavelength > Coverage.of(scene).narrower_side
    :focus_missed => power * first_depth > 1.0
  })
}

// The gauge only follows the light that's aimed at its patch and its margin. A low sun strikes the
// crests far short of there.
pub fn is_sun_too_low(water: Water, scene: Scene) -> Bool {
  shadow = water.highest_crest() / scene.sun.elevation.to_radians().tan()
  shadow > Coverage.of(scene).least_margin
}

// Such a pair makes a standing wave, whose net comes and goes.
pub fn has_head_on_pair(ripples: [Ripple]) -> Bool {
  ripples.any(one => ripples.any(other => meet_head_on(one, other)))
}

fn meet_head_on(one: Ripple, other: Ripple) -> Bool {
  from_opposite = ((one.heading - other.heading).abs() % 360.0 - 180.0).abs()
  (shorter, longer) = (min(one.wavelength, other.wavelength), max(one.wavelength, other.wavelength))
  not is_less(10.0, from_opposite) and not is_less(1.1 * shorter, longer)
}

pub table Thinness | message: Str {
  leaks            | "is under four cells thick, so the views may blur light through it. Try a finer grain."
  sparse           | "is under half a cell thick, so too few bundles strike it to measure. Try a finer grain."
}

pub fn about_part(part: Part, grain: F64) -> Thinness? {
  size = part.high - part.low
  match part.kind {
    :step if is_less(min(size.x, size.y), 4.0 * grain) => :leaks
    :ledge if is_less(min(min(size.x, size.y), size.z), 4.0 * grain) => :leaks
    :line if is_less(size.x, grain / 2.0) => :sparse
    else => none
  }
}
