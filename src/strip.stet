// The strip: the pattern at several depths side by side, above a graph of contrast against depth.
import markup
import ./chart { background, pale, ticks }
import ./contrast { Reading, Survey }
import ./coverage { Coverage }
import ./embedding
import ./gauge { Gauge, Pattern }
import ./picture { Picture, develop }
import ./report { meters, verdict }
import ./ripples { Frame }
import ./space { vec }
import ./study { Study }

const most_tiles = 7

// A frame shows the net if it has this share of the loop's contrast.
const fair_share = 0.75

// The layout, in pixels.
const tile_size = 180.0
const tile_gap = 12.0
const tile_top = 130.0
const left = 64.0
const width: F64 = F64(most_tiles) * (tile_size + tile_gap) - tile_gap
const graph_top = 370.0
const graph_bottom = 560.0

const gold: Str = "#ffd166"

pub fn svg(study: Study, survey: Survey) -> Text {
  // The tiles are chosen around the survey's own sharpest depth.
  claim choose(readings: survey.readings.size, sharpest: survey.sharpest) called

  gauge = gauge_for_tiles(study, survey)
  graph = Graph.of(survey)
  shown = choose(survey.readings.size, survey.sharpest)
  tiles = List.filled_by(shown.size, slot => {
    reading = survey.readings[shown[slot]]
    x = left + (F64(slot) + F64(most_tiles - shown.size) / 2.0) * (tile_size + tile_gap)
    tile(x, reading, gauge.pattern(reading.depth), graph, survey.sharpest == shown[slot])
  })

  page: Html = """
    <svg xmlns="http://www.w3.org/2000/svg" viewBox="0 0 {width + 2.0 * left} 620"
      font-family="sans-serif" font-size="14" fill="{pale}">
    <title>Contrast at each depth</title>
    <rect width="100%" height="100%" fill="{background}"/>
    <text x="{left}" y="48" font-size="22" fill="#ffffff">{verdict(survey)}</text>
    <text x="{left}" y="74">Each square is {gauge.meters_across().round_to(3)} m across, in open water,
      and all are shown at the same average brightness.</text>
    {graph.axes()}
    {tiles}
    {graph.curve(survey)}
    </svg>
    """
  page.xml() + "\n"
}

// Returns a gauge at a place and a moment that show the net at the sharpest depth.
fn gauge_for_tiles(study: Study, survey: Survey) -> Gauge {
  sharpest = survey.sharpest else return Gauge.on_sample(study, 0)
  named = survey.readings[sharpest]
  for frame in 0..study.water.frames {
    gauge = gauge_nearest(study, frame, named)
    if gauge.pattern(named.depth).contrast() >= fair_share * named.contrast() { return gauge }
  }

  gauge_nearest(study, 0, named)
}

fn gauge_nearest(study: Study, frame: Frame, reading: Reading) -> Gauge {
  square = match Coverage.of(study.scene).extent {
    :square(only) => only
    :plan(plan) => plan.square_nearest(study, frame, reading.depth, reading.contrast())
  }

  Gauge.over(study, frame, square)
}

// Chooses the readings to show. They're spread evenly, except that the nearest moves to the
// sharpest.
fn choose(readings: Size, sharpest: Size?) -> List<Int> {
  require readings >= 1

  claim if sharpest is some(named) { result.has(named) }

  count = min(readings, most_tiles)
  var shown = List.filled_by(count, slot => slot * (readings - 1) / max(count - 1, 1))
  if sharpest is some(named) {
    nearest = shown.find_min_by(at => (at - named).abs()) else panic("something is shown")
    shown[nearest] = named
  }

  shown
}

fn tile(x: F64, reading: Reading, pattern: Pattern, graph: Graph, is_sharpest: Bool) -> Html {
  (color, border) = if is_sharpest { (gold, 4) } else { (pale, 0) }
  """
    <text x="{x}" y="{tile_top - 10.0}" font-size="17" font-weight="bold"
      fill="{color}">{meters(reading.depth)}</text>
    <text x="{x + tile_size}" y="{tile_top - 10.0}" text-anchor="end"
      fill="{color}">{reading.contrast().to_fixed(3)}</text>
    <image x="{x}" y="{tile_top}" width="{tile_size}" height="{tile_size}"
      href="{embedding.data_url(paint(pattern))}"/>
    <rect x="{x}" y="{tile_top}" width="{tile_size}" height="{tile_size}"
      fill="none" stroke="{color}" stroke-width="{border}"/>
    <path d="M{x + tile_size / 2.0} {tile_top + tile_size}
      L{graph.x(reading.depth)} {graph_top - 10.0} V{graph.y(reading.contrast())}"
      fill="none" stroke="{color}" stroke-dasharray="2 4"/>
    """
}

// North is at the top.
fn paint(pattern: Pattern) -> Picture {
  side = pattern.side
  Picture.paint(side, side, (x, y) => {
    develop(vec(0.04, 0.22, 0.34) * pattern.brightness[(side - 1 - y) * side + x])
  })
}

// The depth and the contrast at the far ends of the graph's axes.
data Graph { deepest: F64, highest: F64 }

fn Graph.of(survey: Survey) -> Graph {
  peak = survey.sharpest.map(at => survey.readings[at].contrast()) else 0.0
  Graph { deepest: survey.readings[survey.readings.size - 1].depth, highest: max(peak * 1.1, 0.1) }
}

fn Graph.x(self, depth: F64) -> F64 { (left + width * depth / @deepest).round_to(1) }

fn Graph.y(self, contrast: F64) -> F64 {
  (graph_bottom - (graph_bottom - graph_top) * contrast / @highest).round_to(1)
}

fn Graph.axes(self) -> Html {
  var marks = List<Html>()
  for level in ticks(@highest, 5.0) {
    marks.push("""
      <path d="M{left} {@y(level)} h{width}" stroke="#1b4257"/>
      <text x="{left - 8.0}" y="{@y(level)}" dy="5" text-anchor="end">{level}</text>
      """)
  }

  for depth in ticks(@deepest, 14.0) {
    marks.push("""
      <text x="{@x(depth)}" y="{graph_bottom + 22.0}" text-anchor="middle">{depth} m</text>
      """)
  }

  """
    {marks}
    <text x="{left + width / 2.0}" y="{graph_bottom + 46.0}" text-anchor="middle">Contrast
      (the standard deviation of the brightness over its mean) against depth</text>
    """
}

fn Graph.curve(self, survey: Survey) -> Html {
  var points = List<Text>(), dots = List<Html>()
  for at, reading in survey.readings {
    (x, y) = (@x(reading.depth), @y(reading.contrast()))
    (color, radius) = if survey.sharpest == at { (gold, 7) } else { (pale, 3) }
    points.push("{x},{y}")
    dots.push("""
      <circle cx="{x}" cy="{y}" r="{radius}" fill="{color}"/>
      """)
  }

  """
    <polyline points="{points.join(" ")}" fill="none" stroke="#4cc9f0" stroke-width="2"/>
    {dots}
    """
}
