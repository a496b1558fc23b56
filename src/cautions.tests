import ./samples
import ./scene { Gauging, Length, Ripple, Seconds, Step, Timing }

fn cautions_in(scene: Scene) -> List<Caution> {
  about_ripples(Study.of(scene)).map(note => note.caution)
}

fn cautions_for(
  wavelength: F64,
  seconds: F64,
  frames: Int,
  period: Seconds? = none,
) -> List<Caution> {
  scene = Scene {
    ..samples.still(5.0, 5.0, 5.0),
    ripples: [Ripple { wavelength, height: 0.01, heading: 0.0, period }],
    timing: Timing { seconds, frames },
  }

  cautions_in(scene)
}

test "each setting that doesn't suit a ripple gets its caution" {
  expect cautions_for(1.0, 4.0, 48) == []
  expect cautions_for(1.0, 0.5, 48) == [:retimed]
  expect cautions_for(1.0, 4.0, 5) == [:flickers]
  expect cautions_for(0.15, 4.0, 48) == [:blurred]
  expect cautions_for(3.0, 4.0, 48) == [:too_long]
}

test "a single frame is a still, and can't flicker" { expect cautions_for(1.0, 4.0, 1) == [] }

test "each caution begins just where its message says" {
  // A ripple of a meter has a period of 0.8 s, so these change its speed by 19% and 21% each way.
  expect cautions_for(1.0, 0.8 / each(1.19, 0.81), 48) == []
  expect cautions_for(1.0, 0.8 / each(1.21, 0.79), 48) == [:retimed]

  expect cautions_for(1.0, 4.0, 15) == [] and cautions_for(1.0, 4.0, 14) == [:flickers]
  expect cautions_for(0.2, 4.0, 48) == [] and cautions_for(0.199, 4.0, 48) == [:blurred]
}

test "a ripple is too long if it doesn't fit twice in the patch, or else across the plan" {
  (width, patch, longest): (F64, Length?, F64) =
    each((5.0, 4.0, 2.0), (5.0, none, 2.5), (1.0, none, 2.0))
  wavelength = each(longest, longest + 0.01)
  scene = Scene {
    ..samples.still(20.0, width, 5.0),
    ripples: [Ripple { wavelength, height: 0.01, heading: 0.0 }],
    gauge: Gauging { patch },
  }

  expect cautions_in(scene).has(:too_long) == (wavelength > longest)
}

test "a ripple is cautioned if its focus is above the first depth that's gauged" {
  // With a height of 5 cm, its focus is 1.01 m down.
  (height, spacing, floor, is_missed) = each(
    (0.05, 1.0, 5.0, false),
    (0.05, 1.02, 5.0, true),
    (0.05, 1.02, 1.0, false),
    (0.0, 1.02, 5.0, false),
  )
  scene = Scene {
    ..samples.still(5.0, 5.0, floor),
    ripples: [Ripple { wavelength: 0.5, height, heading: 0.0 }],
    gauge: Gauging { spacing },
  }

  expect cautions_in(scene).has(:focus_missed) == is_missed

  // It's the same if that floor is the top of a step.
  cover = Step { name: "cover", x: [0.0, 5.0], y: [0.0, 5.0], depth: floor }
  covered = Scene { ..scene, basin: samples.still(5.0, 5.0, 9.0).basin, steps: [cover] }
  expect cautions_in(covered).has(:focus_missed) == is_missed
}

test "a period earns no caution for being far from nature's, and the others apply as before" {
  expect cautions_for(1.0, 4.0, 120, period: each(0.1, 0.8, 4.0)) == []
  expect cautions_for(1.0, 4.0, 119, period: 0.1) == [:flickers]
  expect cautions_for(0.15, 4.0, 48, period: 4.0) == [:blurred]
  expect cautions_for(3.0, 4.0, 48, period: 4.0) == [:too_long]
}

test "a period is cautioned if the loop changes its pace by over a fifth, and not by just a fifth" {
  expect cautions_for(1.0, 4.0, 48, period: each(1.6, 3.2, 4.8)) == []
  expect cautions_for(1.0, 4.0, 48, period: each(3.19, 4.81, 86_400.0)) == [:retimed]

  // That's so even if the loop brings it back to nature's pace.
  expect cautions_for(1.0, 0.8, 48, period: 2.0) == [:retimed]
}

test "ripples meet head on within 10 degrees and a tenth of their length, both inclusive" {
  (headings, is_opposed) = each(
    ((90.0, 270.0), true),
    ((0.1, 170.1), true),
    ((66.1, 256.1), true),
    ((-355.0, 175.0), true),
    ((-180.0, 360.0), true),
    ((0.0, 169.9), false),
    ((0.0, 190.1), false),
    ((-180.0, 180.0), false),
  )
  (lengths, is_alike) =
    each(((1.0, 1.0), true), ((1.0, 1.1), true), ((1.13, 1.243), true), ((1.0, 1.101), false))
  one = Ripple { wavelength: lengths.0, height: 0.01, heading: headings.0 }
  other = Ripple { wavelength: lengths.1, height: 0.01, heading: headings.1 }
  apart = Ripple { wavelength: 0.3, height: 0.01, heading: 270.0 }
  expect has_head_on_pair(each([one, apart, other], [other, one, apart]))
    == (is_opposed and is_alike)
  expect not has_head_on_pair([one]) and not has_head_on_pair([])
}
