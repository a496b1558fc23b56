// Returns a scene's JSON, with `more` fields after the basin and the sun.
fn source(more: Str) -> Text {
  `{"basin":{"length":4,"width":3,"depth":5},"sun":{"elevation":60,"azimuth":180},` + more + `}`
}

fn with_parts(parts: Str) -> Text { source(`"ripples":[],` + parts) }

test "a scene needs only a basin, the sun and ripples" {
  scene = Scene.read(source(`"ripples":[{"wavelength":1,"height":0.02,"heading":90}]`))
  expect scene.basin == Basin { length: 4.0, width: 3.0, depth: 5.0 }
  expect scene.ripples == [Ripple { wavelength: 1.0, height: 0.02, heading: 90.0, phase: 0.0 }]
  expect scene.timing == Timing { seconds: 4.0, frames: 48 }
  expect scene.line is none
}

test "parts may touch the walls, and the line may touch the floor" {
  scene = Scene.read(with_parts(`"steps":[{"name":"a","x":[0,4],"y":[0,3],"depth":4}]`))
  expect scene.steps.size == 1
  expect Scene.read(with_parts(`"line":{"x":2,"y":1,"length":5}`)).line is not none
}

test "a part that doesn't fit is refused by name" {
  expect Scene.read(
    with_parts(`"steps":[{"name":"a","x":[2,1],"y":[0,3],"depth":1}]`)
  ) fails Misfit { name: "a", problem: :backward }
  expect Scene.read(
    with_parts(`"steps":[{"name":"a","x":[0,1],"y":[0,3.1],"depth":1}]`)
  ) fails Misfit { name: "a", problem: :outside }
  expect Scene.read(
    with_parts(`"steps":[{"name":"a","x":[0,1],"y":[0,3],"depth":5}]`)
  ) fails Misfit { name: "a", problem: :too_deep }
  expect Scene.read(
    with_parts(`"ledges":[{"name":"b","x":[0,1],"y":[0,1],"depth":4,"thickness":1}]`)
  ) fails Misfit { name: "b", problem: :too_deep }
  expect Scene.read(with_parts(`"line":{"x":0,"y":1,"length":2}`)) fails Misfit {
    name: "guide line",
    problem: :outside,
  }

  expect Scene.read(with_parts(`"line":{"x":1,"y":1,"length":6}`)) fails Misfit {
    name: "guide line",
    problem: :too_deep,
  }
}

test "a number out of range, a bad name or a misspelled field is refused" {
  text = each(
    source(`"ripples":[{"wavelength":0,"height":0,"heading":0}]`),
    source(`"ripples":[{"wavelength":1,"height":0.2,"heading":0}]`),
    source(`"ripples":[]`).replace("60", "-5"),
    source(`"ripples":[]`).replace("60", `"NaN"`),
    with_parts(`"loop":{"frames":0}`),
    with_parts(`"steps":[{"name":" ","x":[0,1],"y":[0,1],"depth":1}]`),
    with_parts(`"steps":[{"name":"a\nb","x":[0,1],"y":[0,1],"depth":1}]`),
    with_parts(`"legdes":[]`),
  )
  expect Scene.read(text) fails json.Error { .. }
}

test "a sliver, a far-off view, and troughs that bare the floor are refused" {
  expect Scene.read(
    with_parts(`"steps":[{"name":"a","x":[0,1e-320],"y":[0,3],"depth":1}]`)
  ) fails Misfit { name: "a", problem: :backward }
  narrowest = with_parts(`"steps":[{"name":"a","x":[1,1.001],"y":[0,3],"depth":1}]`)
  expect Scene.read(narrowest).steps.size == 1
  expect Scene.read(with_parts(`"view":{"toward":[1e308,0,0]}`)) fails json.Error {
    path: "view.toward",
    ..,
  }

  expect Scene.read(source(`"ripples":[{"wavelength":100,"height":10,"heading":0}]`)) fails Misfit {
    name: "ripples",
    problem: :too_tall,
  }
}
