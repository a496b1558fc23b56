// What the designer describes, as it's read from JSON.
//
// Lengths are in meters and angles in degrees. x runs east and y north from the basin's southwest
// corner, and depth runs down from the still surface. Bearings go clockwise from north.
import json { Json }
import ./grid { cells_in }
import ./local_time { LocalTime }
import ./site { Site }

pub const most_frames = 1_000_000
const most_basin_cells = 200e6
const most_patch_cells = 4000
const usual_sun_width = 0.53
const usual_grain = 0.025

// These ranges are far wider than any pool. They keep the geometry clear of overflow and rounding.
pub type Length = F64 where 0.001 <= it <= 1000.0, "must be 0.001 to 1000 meters"
pub type Position = F64 where 0.0 <= it <= 1000.0, "must be 0 to 1000 meters"
pub type Seconds = F64 where 0.001 <= it <= 86_400.0, "must be 0.001 to 86400 seconds"
pub type Frames = Int where 1 <= it <= most_frames
pub type SlotMinutes = Int where 1 <= it <= 1440
pub type Pixels = Int where 1 <= it <= 65_535

pub type Angle = F64 where -360.0 <= it <= 360.0, "must be -360 to 360 degrees"
pub type Elevation = F64 where 0.1 <= it <= 90.0, "must be 0.1 to 90 degrees above the horizon"
pub type SunWidth = F64 where 0.0 <= it <= 1.0, "must be 0 to 1 degrees"
pub type ViewAngle = F64 where 1.0 <= it <= 179.0, "must be 1 to 179 degrees"
pub type Name = Text where is_name(it), "must be one line of text, and not blank"

// Where something begins and ends along one axis.
pub type Span = [F64; 2]

pub data Basin { length: Length, width: Length, depth: Length }

// A step is solid from its top, at `depth`, down to the floor.
pub data Step { name: Name, x: Span, y: Span, depth: Position }

// A ledge is a slab with its top at `depth`, and water below it.
pub data Ledge { name: Name, x: Span, y: Span, depth: Position, thickness: Length }

// The guide line hangs straight down, and ends `length` below the surface.
pub data Line { x: Position, y: Position, length: Length, thickness: Length = 0.02 }

// An evenly bright disc that's `width` across. The elevation and the azimuth are those of its
// middle.
pub data Sun { elevation: Elevation, azimuth: Angle, width: SunWidth = usual_sun_width }
  where is_high_enough(elevation, width)

fn is_high_enough(elevation: F64, width: F64) -> Bool { not is_less(elevation - width / 2.0, 0.1) }

// Returns the sun at `minutes` after the site's midnight, or none if it's too low.
pub fn Sun.over(place: Site, minutes: F64, width: SunWidth) -> Sun? {
  (elevation, azimuth) = place.sun_angles(minutes)
  if is_high_enough(elevation, width) { Sun { elevation, azimuth, width } } else { none }
}

// `height` is from trough to crest, and `heading` is the bearing that the ripple travels toward.
pub data Ripple {
  wavelength: Length,
  height: Position,
  heading: Angle,
  phase: Angle = 0.0,
  period: Seconds? = none,  // from crest to crest at one place, if it isn't left to nature
}
  where not is_less(wavelength, height * 7.0),
    "would break: its height is over a seventh of its wavelength"

Ripple is Json { null_is_none = false }

pub data Timing { seconds: Seconds = 4.0, frames: Frames = 48 }

// Contrast is measured every `spacing` meters of depth, on a square that's `patch` meters each way,
// or else over the basin's whole plan.
pub data Gauging { spacing: Length = 0.25, patch: Length? = none }

Gauging is Json { null_is_none = false }

// The hours to follow the sun through, in slots of `slot_minutes`.
pub data Day {
  from: LocalTime = LocalTime { minutes: 0 },
  to: LocalTime = LocalTime { minutes: 1440 },
  slot_minutes: SlotMinutes = 30,
}

Day is Json { slot_minutes as "every" }

// x, y and depth.
pub type Point = [F64; 3]
  where it.all(meters => meters.abs() <= 1000.0), "must have numbers from -1000 to 1000 meters"

// `angle` is how much the view takes in, from its left edge to its right.
pub data View {
  from: Point? = none,
  toward: Point? = none,
  angle: ViewAngle = 75.0,
  width: Pixels = 640,
  height: Pixels = 400,
}

pub data Scene {
  basin: Basin,
  steps: List<Step> = [],
  ledges: List<Ledge> = [],
  line: Line? = none,
  sun: Sun,
  sun_time: LocalTime? = none,  // when the sun stands there, if that's how it was given
  day: (Site, Day)? = none,
  ripples: List<Ripple>,
  timing: Timing = Timing {},
  view: View = View {},
  gauge: Gauging = Gauging {},
  grain: Length = usual_grain,  // the size of the cells that gather light
}

pub spec fn Scene.differs_only_in_periods(self, other: Scene) -> Bool {
  identical(Scene { ..self, ripples: other.ripples }, other)
    and @ripples.size == other.ripples.size
    and every at, ripple in @ripples {
      identical(Ripple { ..ripple, period: other.ripples[at].period }, other.ripples[at])
    }
}

// A scene as it's written, before its sun has been found.
data Draft {
  basin: Basin,
  steps: List<Step> = [],
  ledges: List<Ledge> = [],
  line: Line? = none,
  site: Site? = none,
  day: Day? = none,
  sun: DraftSun,
  ripples: List<Ripple>,
  timing: Timing = Timing {},
  view: View = View {},
  gauge: Gauging = Gauging {},
  grain: Length = usual_grain,
}

Draft is Json { timing as "loop" }

// This should have either both angles or a time.
data DraftSun {
  elevation: Elevation? = none,
  azimuth: Angle? = none,
  time: LocalTime? = none,
  width: SunWidth = usual_sun_width,
}
  where elevation.map(degrees => is_high_enough(degrees, width)) else true,
    "must have its lower edge 0.1 degrees or more above the horizon"

// A part of the scene that doesn't fit with the rest.
pub data Misfit { name: Text, problem: Problem }

pub table Problem | message: Str {
  backward        | "must have x and y that each run from low to high, over a millimeter or more"
  outside         | "reaches outside the basin"
  too_deep        | "doesn't fit above the floor"
  too_tall        | "are so tall together that their troughs reach the floor"
  out_of_water    | "must be a place in open water, below the ripples"
  at_eye          | "must differ from the place that the view is seen from"
  too_large       | "has over 200 million cells on its faces. Try a coarser grain."
  too_wide        | "is over 4,000 cells across. Try a coarser grain."
  needs_site      | "needs a \"site\""
  with_angle      | "can't be given together with an elevation or an azimuth"
  too_low         | "is when the sun's lower edge is under 0.1 degrees above the horizon"
  not_before      | "must be before \"day.to\""
  in_the_way      | "is the scene, and this run would replace or remove it. Try another folder."
}

pub fn Scene.read(source: [u8]) -> Scene {
  scene = json.decode_strict<Draft>(source, accepts_non_finite: false).finish()
  basin = scene.basin
  for step in scene.steps {
    basin.check_footprint(step.name, step.x, step.y)
    if not is_less(step.depth, basin.depth) { fail Misfit { name: step.name, problem: :too_deep } }
  }

  for ledge in scene.ledges {
    basin.check_footprint(ledge.name, ledge.x, ledge.y)
    if not is_less(ledge.depth + ledge.thickness, basin.depth) {
      fail Misfit { name: ledge.name, problem: :too_deep }
    }
  }

  if not is_less(scene.ripples.sum(ripple => ripple.height / 2.0), basin.depth) {
    fail Misfit { name: "ripples", problem: :too_tall }
  }

  if scene.line is some(line) {
    basin.check_footprint(line_name, line.span(line.x), line.span(line.y))
    if is_less(basin.depth, line.length) { fail Misfit { name: line_name, problem: :too_deep } }
  }

  faces = 2.0 * (basin.length * basin.width + (basin.length + basin.width) * basin.depth)
  if is_less(1.0, faces / (most_basin_cells * scene.grain.powi(2))) {
    fail Misfit { name: "basin", problem: :too_large }
  }

  if scene.gauge.patch is some(patch) and cells_in(patch, scene.grain) > most_patch_cells {
    fail Misfit { name: "gauge.patch", problem: :too_wide }
  }

  scene
}

fn Draft.finish(self) -> Scene {
  Scene {
    basin: @basin,
    steps: @steps,
    ledges: @ledges,
    line: @line,
    sun: @sun.find(@site),
    sun_time: @sun.time,
    day: if @day is some(day) { day.at(@site) } else { none },
    ripples: @ripples,
    timing: @timing,
    view: @view,
    gauge: @gauge,
    grain: @grain,
  }
}

fn Day.at(self, place: Site?) -> (Site, Day) {
  known = place else fail Misfit { name: "day", problem: :needs_site }
  if @from.minutes >= @to.minutes { fail Misfit { name: "day.from", problem: :not_before } }
  (known, self)
}

fn DraftSun.find(self, place: Site?) -> Sun {
  time = @time else {
    elevation = @elevation else fail missing("sun.elevation")
    azimuth = @azimuth else fail missing("sun.azimuth")
    return Sun { elevation, azimuth, width: @width }
  }

  if @elevation is not none or @azimuth is not none {
    fail Misfit { name: "sun.time", problem: :with_angle }
  }

  known = place else fail Misfit { name: "sun.time", problem: :needs_site }
  Sun.over(known, F64(time.minutes), @width)
    else fail Misfit { name: "sun.time", problem: :too_low }
}

fn missing(path: Str) -> json.Error { json.Error { path, reason: "is needed", cause: :missing } }

pub const line_name: Str = "guide line"

// Returns where the line begins and ends along an axis on which its middle is at `middle`.
pub fn Line.span(self, middle: F64) -> Span {
  [middle - @thickness / 2.0, middle + @thickness / 2.0]
}

fn Basin.check_footprint(self, name: Str, x: Span, y: Span) {
  if is_less(min(x[1] - x[0], y[1] - y[0]), 0.001) { fail Misfit { name, problem: :backward } }
  if is_less(min(x[0], y[0]), 0.0) or is_less(@length, x[1]) or is_less(@width, y[1]) {
    fail Misfit { name, problem: :outside }
  }
}

// Compares numbers as the designer wrote them, so that 0.7 + 0.1 isn't less than 0.8.
pub fn is_less(length: F64, other: F64) -> Bool { length < other - 1e-9 }

fn is_name(text: Str) -> Bool {
  not text.is_blank() and not text.chars.any(char => char.is_unsafe_to_print())
}
