# Notes

## Open questions
None.

## Rules that must always hold
1. At any width of the sun, every bundle is counted exactly once: as reflected, absorbed or landed.
2. The light that's gathered on a surface is just the light that landed there. None is lost or made up.
3. At any width of the sun, no direct light passes through anything solid, or reaches the underside of
   a ledge, which therefore earns no hours.
4. The depth that's named as sharpest, for the loop or for a day, has the highest of its contrasts, and
   is never below the deepest water.
5. With no typed patch, the sharpest depth speaks for the whole pool over the whole loop, within the
   limits that README.md gives.
6. The gauge and the views are lit by the same sun, so a floor at a gauged depth shows the net that
   the gauge measured.
7. Each ripple, with or without a period, completes whole cycles within the loop, so the last view leads
   into the first without a jump.
8. A period changes only how fast its ripple moves, so the first view and a day's tables and maps are
   the same with or without it.
9. A surface whose true light is everywhere under 2.5% has no sunlit area and earns no hours, and one
   that's really sunlit somewhere keeps its numbers, within the limits that README.md gives.
10. Each slot of a day gives just the sunlit cells and contrasts of a one-frame run with its printed
    sun, and counts once, so no place gets more hours than the listed slots last.
11. The maps show the hours that the table was made from, even when they're widened.
12. More slots take no more memory, beyond their lines in the report.
13. A run never changes or removes its scene file.

## Other rules

### The scene
- These are refused: a sun whose lower edge is under 0.1° high, a ripple that's taller than a seventh
  of its wavelength, troughs that could reach the floor, a part that doesn't fit in the basin, a
  camera that isn't in open water, a size under a millimeter or over a kilometer, and a `period` of
  `null`. Lengths are compared to a nanometer.
- The walls rise just as high as the crests can, and the guide line is square in section.
- Steps and ledges may overlap. Where two share a surface, its light is counted for the one that comes
  first, with steps before ledges. A ledge that rests on a step leaves no water between them.
- In the first frame, a ripple raises the southwest corner by half its height times the sine of its
  `phase`, so a phase of 90° puts a crest there. Ripples don't bounce off walls.

### The light
- A bundle is red, green or blue, and 16 of each color set out for each cell of the surface. One that
  strikes something above the waterline has landed. Light that has landed doesn't bounce on.
- The top of a low sun sends the pool more bundles than its bottom does. A sun of any width but 0 also
  grazes the walls that run toward it, so the report can list one with a few bundles and no sunlit area.
- The water is very clean, and absorbs red first. The soft light in the shade, the haze and the sky
  in the views are painted in, and aren't part of any count.

### Contrast and the strip
- The gauge measures green light at the scene's grain. It has rays of its own, which are bent but not
  dimmed, and aren't among the counted bundles. They come from the sun's middle, and their net is blurred
  by the disc as it's seen through level water. Under a sun less than 1° high, that can read up to a
  tenth too sharp.
- A patch is rounded to whole cells, and it's those that may number 4,000 across. One that gets no light
  at all, as a tiny one can under a low sun, reads as a contrast of 0.
- The deepest water is always measured, and no other depth within a millimeter of it.
- Contrasts are compared to a millionth, and the shallowest wins a tie. If every depth reads 0, as under
  still water, no depth is named. If the sharpest depth is the floor, its line says so, in a day too.
- The strip's tiles have north at the top. They show the first frame that has three quarters of the
  named contrast at the sharpest depth. With no patch, they show the 4 m square, of those that cover the
  plan, whose contrast there is nearest to it. A tile's label gives the table's contrast.

### The camera
- If no `view.from` is given, a place is found wherever there's open water below the troughs.
- If no `view.toward` is given either, the view of the whole basin is kept when it shows a tenth as
  much net as a close view would. Otherwise the camera moves to the sunlit top or floor whose net is
  largest, brightest and sharpest. A top above the troughs doesn't count, and a sliver of light
  that's far narrower than a hundredth of the basin can be missed.
- A `view.from` with no `toward` looks at the middle of the basin. If it's at that very place, it looks
  the way that the sunlight goes.

### The report
- It gives the average sunlit area over the frames. It leaves out surfaces that no bundle reached,
  except for a ledge's top and underside.
- It has a note for a ripple that the loop, the frames, the grain or the gauge doesn't suit, but none
  for how far a period is from nature's. It judges a ripple's focus as if it were alone under an overhead
  sun. With no patch, a ripple is too long for the gauge if it doesn't fit twice across the gauged plan.
- It has a note too for a step or a ledge under four cells thick, a line under half a cell thick, and
  a sun so low that a crest's shadow can be over a quarter of the gauge's patch, or 1 m if there's none.

### A day
- A time has two digits on each side of its colon, and "24:00" is the midnight that ends the date.
- The sun at a time is found to 0.02°, with no bending by the air. `turn` is taken from its bearing,
  and both angles are rounded to a tenth of a degree before they're used or judged too low.
- The last slot may be short. A slot's sun is too low if its lower edge is under 0.1° high, and a day
  with no slots left lists no depths.
- The table of hours lists each surface that's ever sunlit and every ledge's top and underside,
  but never the guide line's top. Areas are compared in whole cells, and the earliest slot wins a tie.
- The maps' shades run from no hours to the most in the table. Each map has its own size, which is as
  large as fits its box. A very slender one is up to four times as tall.
- A map is widened whether it's slender across or down, and the ruler on its stretched edge marks
  both ends.
- A map is also hatched where its surface is shared with one that comes first. Light blurs by up to a
  cell, so a cell at the edge of the hatching can still have hours.

### The folder
- A run replaces the pictures in its folder, and removes what's left of an earlier loop: each
  `view-NNN.ppm` (of three to six digits) that isn't its own, and that counting up from 0 reaches
  with no gap. Each file is saved whole, but a run that fails may leave some old and some new.
- The scene file is recognized under any spelling or link. A link out of the folder is never followed,
  and is taken for the scene if it has the scene's name.
