import ./samples
import ./scene { Gauging, Ripple, Scene, Timing }

type Count = Int where 1 <= it <= 300

test "the tiles run from shallow to deep, with none twice" (readings: Count, pick: u16) {
  shown = choose(readings, Int(pick) % readings)
  expect shown.size == min(readings, 7)
  expect shown.is_sorted() and Set.of(shown).size == shown.size
  expect shown.all(at => 0 <= at < readings)
}

test "the sharpest depth is named, and is the only one in gold" {
  study = Study.of(Scene { ..samples.still(1.0, 1.0, 3.0), gauge: Gauging { patch: 0.2 } })
  readings = [(1.0, 200_000), (2.0, 900_000), (3.0, 500_000)].map(((depth, millionths)) => Reading {
    depth,
    millionths,
  })

  drawn = svg(study, Survey.of(readings))
  expect drawn.contains("Sharpest at 2.00 m, where the contrast is 0.900.")
  expect drawn.contains("Each square is 0.2 m across")
  expect drawn.count("<image") == 3
  for (color, label) in [(pale, "1.00 m"), (gold, "2.00 m"), (pale, "3.00 m")] {
    expect drawn.contains("fill=\"{color}\">{label}<")
  }
}

// Returns what's between `before` and `after`, at each place where `before` appears.
fn between(text: Str, before: Str, after: Str) -> List<Text> {
  pieces = text.split_text(before).list()
  pieces[1..].map(piece => Text(piece.cut_text(after).0))
}

fn numbers(texts: [Text]) -> List<F64> {
  texts.map(text => text.to_float() else panic("not a number"))
}

// Thirteen readings, a quarter of a meter apart. The sixth isn't one that an even spread would
// show.
fn peaked() -> Survey {
  Survey.of(List.filled_by(13, at => Reading {
    depth: F64(at + 1) * 0.25,
    millionths: if at == 5 { 1_000_000 } else { (at + 1) * 50_000 },
  }))
}

fn rippled() -> Study {
  Study.of(Scene {
    ..samples.still(1.0, 1.0, 3.25),
    ripples: [Ripple { wavelength: 0.5, height: 0.03, heading: 60.0 }],
    timing: Timing { seconds: 1.0, frames: 5 },
    gauge: Gauging { patch: 0.5 },
  })
}

test "each tile shows the pattern and the contrast of the depth on its label" {
  study = rippled()
  drawn = svg(study, peaked())
  tiles = between(drawn, `font-weight="bold"`, "<path")
  expected = [
    ("0.25", "0.050"),
    ("0.75", "0.150"),
    ("1.50", "1.000"),
    ("1.75", "0.350"),
    ("2.25", "0.450"),
    ("2.75", "0.550"),
    ("3.25", "0.650"),
  ]
  expect tiles.size == expected.size
  for at, (depth, figure) in expected {
    pattern = gauge_for_tiles(study, peaked()).pattern(depth.to_float() else panic("not a number"))
    expect tiles[at].contains(">{depth} m</text>") and tiles[at].contains(">{figure}</text>")
    expect between(tiles[at], `href="`, `"`) == [Text(Str(embedding.data_url(paint(pattern))))]
    expect tiles[at].contains(gold) == (depth == "1.50")
  }

  expect Set.of(between(drawn, `href="`, `"`)).size == 7
  expect numbers(between(drawn, `<image x="`, `"`))
    == List.filled_by(7, slot => 64.0 + 192.0 * F64(slot))
}

test "a tile has north at the top and east on the right, and more light is brighter" {
  picture = paint(Pattern { side: 2, brightness: [0.0, 1.0, 2.0, 3.0] })
  [northwest, northeast, southwest, southeast] =
    [0, 1, 2, 3].map(at => picture.bytes[at * 3 + 1]) else panic("there are four pixels")
  expect 0 == southwest < southeast < northwest < northeast
}

test "read against its own axes, the graph gives each reading, with the sharpest in gold" {
  survey = peaked()
  drawn = svg(rippled(), survey)

  // These are where the axes are marked 0 and 2 m, and a contrast of 0 and 1.
  [x0, x2] = ["0 m", "2 m"].map(label => mark(drawn, label).0) else panic("there are two")
  [y0, y1] = ["0", "1"].map(label => mark(drawn, label).1) else panic("there are two")
  expect x0 < x2 and y1 < y0

  dots = between(drawn, "<circle", "/>")
  line = between(drawn, `points="`, `"`)[0].words().list()
  expect dots.size == line.size == 13
  for at, reading in survey.readings {
    (x, y) = (attribute(dots[at], "cx"), attribute(dots[at], "cy"))
    expect (2.0 * (x - x0) / (x2 - x0) - reading.depth).abs() < 0.001
    expect ((y - y0) / (y1 - y0) - reading.contrast()).abs() < 0.001
    expect graph_top <= y <= graph_bottom and left <= x <= left + width
    expect line[at] == "{x},{y}"
    expect dots[at].contains(gold) == (at == 5)
  }

  // A dotted line leads from each tile to its own dot.
  ends = between(drawn, " L", `"`).map(path => path.replace(" 360 V", ","))
  expect ends == [0, 2, 5, 6, 8, 10, 12].map(at => Text(line[at]))
}

fn attribute(element: Str, name: Str) -> F64 { numbers(between(element, " {name}=\"", `"`))[0] }

// Returns where the text that reads `label` is.
fn mark(drawn: Str, label: Str) -> (F64, F64) {
  texts = between(drawn, "<text", "</text>")
  element = texts.first_where(text => text.ends_with(">{label}")) else panic("no such label")
  (attribute(element, "x"), attribute(element, "y"))
}

test "the caption gives the side that was gauged, which is a whole number of cells" {
  scene = Scene { ..samples.still(1.0, 1.0, 3.0), gauge: Gauging { patch: 1.0 }, grain: 0.3 }
  expect svg(Study.of(scene), peaked()).contains("Each square is 0.9 m across")
}

test "the sharpest tile shows a net even if the first frame is flat" {
  ripples = [90.0, 270.0].map(heading => Ripple { wavelength: 0.5, height: 0.03, heading })
  study = Study.of(Scene { ..rippled().scene, ripples })
  survey = contrast.measure(study)
  pattern = gauge_for_tiles(study, survey)
    .pattern(survey.readings[survey.sharpest else panic("there's a net")].depth)
  expect pattern.contrast() > 0.5
  expect svg(study, survey).contains(Str(embedding.data_url(paint(pattern))))
}

test "under a steady net, the tiles show the patch in the first frame" {
  study = rippled()
  expect gauge_for_tiles(study, contrast.measure(study)).pattern(1.0)
    == Gauge.on_sample(study, 0).pattern(1.0)
}

type Long = Int where 1 <= it <= 20
type Lean = Int where -4 <= it <= 4

test "wherever and whenever two ripples cancel, the strip's gauge has the net that was named" (
  length: Long,
  is_head_on: Bool,
  apart: Lean,
  phase: u8,
) {
  first = Ripple { wavelength: 1.8, height: 0.1, heading: 90.0 }
  second = Ripple {
    wavelength: 1.8 + 0.05 * F64(apart),
    height: 0.1,
    heading: if is_head_on { 270.0 } else { 90.0 },
    phase: 1.4 * F64(phase),
  }

  study = Study.of(Scene {
    ..samples.still(F64(length), 1.0, 4.0),
    ripples: [first, second],
    timing: Timing { seconds: 1.0, frames: 4 },
    gauge: Gauging { spacing: 2.0 },
    grain: 0.25,
  })

  survey = contrast.measure(study)
  named = survey.readings[survey.sharpest else panic("there's a net")]
  expect gauge_for_tiles(study, survey).pattern(named.depth).contrast() >= 0.75 * named.contrast()
}
