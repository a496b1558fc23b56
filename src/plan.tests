import ./coverage { Coverage }
import ./samples
import ./scene { Ripple }

type Meters = Int where 1 <= it <= 70

test "the panels hold each cell of the plan once, and the plan is at least 4 m each way" (
  length: Meters,
  width: Meters,
  wavelength: Meters,
) {
  ripple = Ripple { wavelength: F64(wavelength), height: 0.1, heading: 0.0 }
  scene = Scene { ..samples.still(F64(length), F64(width), 1.0), ripples: [ripple], grain: 1.0 }
  panels: List<Region> = match Coverage.of(scene).extent {
    :square(square) => [square.region()]
    :plan(plan) => plan.panels()
  }

  (columns, rows) = (max(length, 4), max(width, 4))
  var counts = List.filled(rows, List.filled(columns, 0))
  for panel in panels {
    expect min(panel.columns, panel.rows) >= 4
    for row in 0..panel.rows {
      for column in 0..panel.columns { counts[panel.south + row][panel.west + column] += 1 }
    }
  }

  expect counts == List.filled(rows, List.filled(columns, 1))
}
