// The maps: each surface in the day's table, with every cell shaded by its hours of sun.
import markup
import unicode
import ./chart { background, pale, ticks }
import ./daylight { Daylight }
import ./embedding
import ./hours { FaceHours }
import ./outline { Rectangle, Edge, Outline }
import ./picture { Light, Picture }
import ./pool { Face, Pool }
import ./report { in_hours }
import ./scene { is_less }
import ./space { vec }

// The layout, in pixels. Each map is as large as fits in a square box.
const maps_per_row = 3
const box = 420.0
const tallest_map: F64 = 4.0 * box
const left = 70.0
const column_width: F64 = box + left
const page_width: F64 = F64(maps_per_row) * column_width + 40.0
const key_top = 72.0
const maps_top = 150.0
const heading_height = 50.0
const row_gap = 56.0

// A map is at most this many times as long as it's wide.
const most_slenderness = 20.0

const axis_names: [Str; 3] = ["x", "y", "depth"]

pub fn svg(pool: Pool, day: Daylight) -> Text {
  var mapped = List<read FaceHours>(), most = 0
  for hours in day.hours.faces {
    if hours.is_listed(pool) and hours.face.facing != :down {
      mapped.push(hours)
      most = max(most, hours.most_minutes())
    }
  }

  var maps = List<Html>(), y = maps_top
  for row in mapped.chunks(maps_per_row) {
    var tallest = 0.0
    for column, hours in row {
      placed = Placement.of(pool, hours.face, left + F64(column) * column_width, y + heading_height)
      maps.push(map(pool, hours, placed, most))
      tallest = max(tallest, placed.height)
    }

    y += heading_height + tallest.ceil() + row_gap
  }

  title: Text = if most == 0 {
    "Nothing is sunlit in the chosen hours of {day.date}"
  } else {
    "Hours of sun on {day.date}"
  }

  page: Html = """
    <svg xmlns="http://www.w3.org/2000/svg" width="{page_width}" height="{y}"
      viewBox="0 0 {page_width} {y}" font-family="sans-serif" font-size="13" fill="{pale}">
    <title>{title}</title>
    <pattern id="buried" width="6" height="6" patternUnits="userSpaceOnUse"
      patternTransform="rotate(45)"><rect width="3" height="6" fill="#a39a94"/></pattern>
    <rect width="100%" height="100%" fill="{background}"/>
    <text x="{left}" y="48" font-size="22" fill="#ffffff">{title}</text>
    {key(most)}
    {maps}
    </svg>
    """
  page.xml() + "\n"
}

// Where a map is on the page.
data Placement { outline: Outline, x: F64, y: F64, width: F64, height: F64 }

fn Placement.of(pool: Pool, face: Face, x: F64, y: F64) -> Placement {
  outline = Outline.of(pool, face)
  (wide, tall) = (outline.across.length(), outline.down.length())

  // A long guide line's map grows downward, past its box.
  scale = max(box / max(wide, tall), min(1.0 / wide, tallest_map / tall))
  least = max(wide, tall) / most_slenderness
  (width, height) = (max(wide, least) * scale, max(tall, least) * scale)
  Placement { outline, x, y, width: width.round_to(6), height: height.round_to(6) }
}

// Says whether a map is widened along one of its edges.
fn is_stretched(edge: Edge, other: Edge) -> Bool {
  is_less(edge.length() * most_slenderness, other.length())
}

fn Placement.x_at(self, share: F64) -> F64 { (@x + @width * share).round_to(3) }

fn Placement.y_at(self, share: F64) -> F64 { (@y + @height * share).round_to(3) }

fn map(pool: Pool, hours: FaceHours, placed: Placement, most: Int) -> Html {
  name = pool.face_name(hours.face)

  // A long name shrinks to fit its column.
  name_size = min(17.0, box / (0.62 * F64(unicode.display_width(name)))).round_to(1)
  (across, down) = (placed.outline.across, placed.outline.down)
  hatching = outline.buried(pool, hours.face).map(rectangle => placed.hatch(rectangle))

  // The border stands clear of the map, so that it hides no cell.
  """
    <g>
    <text x="{placed.x}" y="{placed.y - 30.0}" font-size="{name_size}" font-weight="bold"
      fill="#ffffff">{name}</text>
    <text x="{placed.x}" y="{placed.y - 12.0}">{extent(across)} across, and {extent(down)} down</text>
    <path d="M{placed.x - 3.0} {placed.y - 3.0} h{placed.width + 6.0} v{placed.height + 6.0}
      H{placed.x - 3.0} Z" fill="none" stroke="#3d6a80"/>
    <image x="{placed.x}" y="{placed.y}" width="{placed.width}" height="{placed.height}"
      preserveAspectRatio="none" image-rendering="pixelated"
      href="{embedding.data_url(paint(hours, placed.outline, most))}"/>
    {hatching}
    {placed.rulers()}{placed.scale_label()}
    </g>

    """
}

// This goes where a slender map leaves room: beside an upright one, or below a level one's ruler.
fn Placement.scale_label(self) -> Html {
  (x, y) = if is_stretched(@outline.across, @outline.down) {
    (@x_at(1.0) + 14.0, @y + 14.0)
  } else if is_stretched(@outline.down, @outline.across) {
    (@x, @y_at(1.0) + 42.0)
  } else {
    return ""
  }

  """
    <text x="{x}" y="{y}" font-style="italic">not to scale</text>
    """
}

fn extent(edge: Edge) -> Text {
  "{axis_names[edge.axis]} {tidy(edge.first)} to {tidy(edge.last)} m"
}

// Adding 0 turns the -0 at the rim of still water into 0.
fn tidy(meters: F64) -> F64 { meters.round_to(4) + 0.0 }

// There's a pixel for each cell.
fn paint(hours: FaceHours, lying: Outline, most: Int) -> Picture {
  rows = hours.minutes.size / hours.columns
  Picture.paint(hours.columns, rows, (x, y) => {
    minutes =
      hours.minutes[lying.down.cell(y, rows) * hours.columns + lying.across.cell(x, hours.columns)]
    if minutes == 0 { shade } else { sunny(F64(minutes) / F64(most)) }
  })
}

const shade: Light = vec(0.0, 0.0, 0.0)

// Even the least sun is far brighter than shade. These are evenly spaced, and as a screen has them.
const ramp: [Light; 4] = [
  vec(0.2, 0.25, 0.65),
  vec(0.1, 0.62, 0.6),
  vec(0.95, 0.76, 0.25),
  vec(1.0, 0.98, 0.85),
]

// Returns the color for a share of the most hours that any cell has.
fn sunny(share: F64) -> Light {
  along = share * F64(ramp.size - 1)
  at = along.to_int_clamped(0, ramp.size - 2)
  (ramp[at] + (ramp[at + 1] - ramp[at]) * (along - F64(at))).map(level => level.pow(2.2))
}

// The cells show between the stripes, since light blurs into those at the edge.
fn Placement.hatch(self, rectangle: Rectangle) -> Html {
  """
    <path d="M{@x_at(rectangle.left)} {@y_at(rectangle.top)} H{@x_at(rectangle.right)} V{@y_at(rectangle.bottom)}
      H{@x_at(rectangle.left)} Z" fill="url(#buried)" stroke="#a39a94" stroke-width="0.5"/>
    """
}

// A stretched edge has a scale of its own, which it takes two marks to show.
fn Placement.rulers(self) -> List<Html> {
  var marks = List<Html>()
  (across, down) = (@outline.across, @outline.down)
  is_narrow = is_stretched(across, down)
  for meters in if is_narrow { ends(across) } else { marks_along(across, @width / 55.0) } {
    share = across.share(meters)
    (x, y) = (@x_at(share), @y_at(1.0))

    // A narrow map's two labels run outward, or they would overlap.
    anchor = if not is_narrow { "middle" } else if share < 0.5 { "end" } else { "start" }
    marks.push("""
      <path d="M{x} {y + 3.0} v5" stroke="{pale}"/>
      <text x="{x}" y="{y}" dy="22" text-anchor="{anchor}">{meters} m</text>
      """)
  }

  is_flat = is_stretched(down, across)
  for meters in if is_flat { ends(down) } else { marks_along(down, @height / 24.0) } {
    y = @y_at(down.share(meters))
    marks.push("""
      <path d="M{@x - 3.0} {y} h-5" stroke="{pale}"/>
      <text x="{@x}" y="{y}" dx="-11" dy="4" text-anchor="end">{meters} m</text>
      """)
  }

  marks
}

// An edge with no room for two round numbers is marked at its ends, or else just at its middle.
fn marks_along(edge: Edge, room: F64) -> List<F64> {
  (low, high) = (min(edge.first, edge.last), max(edge.first, edge.last))
  if room < 1.0 { return [tidy((low + high) / 2.0)] }
  round = ticks(high, room, start: low)
  if round.size >= 2 { round } else { ends(edge) }
}

fn ends(edge: Edge) -> List<F64> {
  [tidy(min(edge.first, edge.last)), tidy(max(edge.first, edge.last))]
}

fn key(most: Int) -> Html {
  scale: Html = if most == 0 { "" } else { key_scale(most) }
  """
    <rect x="{left}" y="{key_top}" width="36" height="20" fill="#000000" stroke="#3d6a80"/>
    <text x="{left + 44.0}" y="{key_top + 15.0}">Shade: no sun</text>
    <rect x="{left + 170.0}" y="{key_top}" width="36" height="20" fill="#000000"/>
    <rect x="{left + 170.0}" y="{key_top}" width="36" height="20" fill="url(#buried)"/>
    <text x="{left + 214.0}" y="{key_top + 15.0}">Buried in a step or a ledge</text>
    {scale}
    """
}

fn key_scale(most: Int) -> Html {
  (x, steps, hours) = (left + column_width, 420, F64(most) / 60.0)
  bar = Picture.paint(steps, 1, (at, _) => sunny(F64(at + 1) / F64(steps)))
  var marks = List<Html>()
  for level in ticks(hours, 8.0) {
    if level == 0.0 { continue }  // That's shade.
    at = (x + box * level / hours).round_to(3)
    marks.push("""
      <path d="M{at} {key_top + 20.0} v5" stroke="{pale}"/>
      <text x="{at}" y="{key_top + 40.0}" text-anchor="middle">{level} h</text>
      """)
  }

  """
    <image x="{x}" y="{key_top}" width="{box}" height="20" preserveAspectRatio="none"
      href="{embedding.data_url(bar)}"/>
    <text x="{x + box + 12.0}" y="{key_top + 15.0}">Sunlit, for up to {in_hours(most)} hours</text>
    {marks}
    """
}
