# Notes

## Open questions
- SPEC.md doesn't say what "contrast" is, or where it's measured. Here it's the standard deviation
  of the brightness over its mean, on a level sheet in open water. Steps, ledges and walls are left
  out of it, since the edge of a shadow would otherwise pass for a sharp pattern.
- "Counted exactly once" is read as one fate for each whole bundle. A bundle is never split into a
  reflected part and a landed part, and light that has landed doesn't bounce on.
- Should the sun have a width? Here it's a point. Its real half degree would soften a deep net: at a
  focus 15 m down, a contrast of 1.8 would be about 1.3, at nearly the same depth.
- Should the views keep a wall dark right up to a thin ledge? They blur its light by about three
  cells, so a glow can show below a ledge where no bundle landed. Here the report has a note. The
  alternative is to cut a wall's cells wherever a part meets it.
- Should a scene that's too large be refused? Nothing caps it, so a basin of a square kilometer at the
  default grain asks for over 200 GB. A cap would also refuse what a larger machine could do.

## Rules that must always hold
1. Every bundle of light is counted exactly once: as reflected, absorbed or landed.
2. The light that's gathered on a surface is just the light that landed there. None is lost or made up.
3. No direct light reaches the underside of a ledge, and none passes through anything solid.
4. The depth that's named as sharpest has the highest contrast that was measured.
5. Each ripple completes whole cycles within the loop, so the last view leads into the first without a jump.

## Other rules
- A bundle is red, green or blue, and 16 of each color set out for each cell of the surface. The
  same scene always gives the same output.
- The water is very clean, and absorbs red first. The soft light in the shade, the haze and the sky
  in the views are painted in, and aren't part of any count.
- The walls rise just as high as the crests can. A bundle that strikes something above the
  waterline has landed.
- The guide line is square in section. Steps and ledges may overlap. Where two share a surface, its
  light is counted for the one that comes first, with steps before ledges.
- A place is "sunlit" if it gets 5% or more of the light on the deck. The report gives the average
  area over the frames, and leaves out dark surfaces, except for a ledge's top and underside.
- A ripple's speed comes from its wavelength and the basin's full depth. It's then changed to the
  nearest whole number of cycles in the loop, and at least one. Ripples don't bounce off walls.
- In the first frame, a ripple raises the southwest corner by half its height times the sine of its
  `phase`, so a phase of 90° puts a crest there.
- The report has a note for a ripple that the loop, the frames, the grain or the gauge doesn't suit.
  It judges a ripple's focus as if it were alone under an overhead sun.
- It has a note too for a step or a ledge under four cells thick, a line under half a cell thick, and
  a sun so low that a crest's shadow can be over a quarter of the gauge's patch.
- The gauge's patch is rounded to whole cells.
- Contrast is measured with green light at the scene's grain, and averaged over up to eight frames.
  The gauge has rays of its own, which are bent but not dimmed, and aren't among the counted bundles.
  Many times deeper than the focus, their speckle alone can read as a contrast of up to about 0.4.
  A patch that gets no light at all, as a tiny one can under a low sun, reads as a contrast of 0.
- A tile in the strip shows the first frame, with north at the top. The contrast on its label is the
  average over the frames that were gauged.
- The floor's depth is always measured, and no other within a millimeter of it.
- Contrasts are compared to a millionth, and the shallowest wins a tie.
  If every depth reads 0, as under still water, no depth is named.
- If no `view.from` is given, a place is found wherever there's open water below the troughs.
- These are refused: a sun under 0.1° high, a ripple that's taller than a seventh of its wavelength,
  troughs that could reach the floor, a part that doesn't fit in the basin, a camera that isn't in
  open water, and a size under a millimeter or over a kilometer. Lengths are compared to a nanometer.
- A run replaces the pictures in its folder, and removes what's left of an earlier loop: each
  `view-NNN.ppm` (of three to six digits) that isn't its own, and that counting up from 0 reaches
  with no gap. Each file is saved whole, but a run that fails may leave some old and some new.
