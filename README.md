# Light on the Pool Floor

Follows sunlight through a rippled surface into a stepped pool, draws the net of light that plays on
its floor, ledges and walls, and finds the depth where that net is sharpest.

    stet build
    tmp/main examples/freediving.json pictures

That takes a minute or so on four cores, and saves these in pictures/:

- `view-000.ppm`, `view-001.ppm` and so on: the loop of underwater views.
- `loop.svg`: the same views, which a browser plays as an endless loop. It's about 1 MB a frame.
- `strip.svg`: the pattern at up to seven depths, over a graph of contrast against depth.
- `hours.svg`, if the scene has a `day`: maps of the hours of sun. Any other run removes it.

It prints each ripple's cycles, how many bundles of light were reflected, absorbed and landed, the
sunlit area and peak brightness of each surface, and the contrast at each depth. The last line is

    Sharpest at 5.00 m, where the contrast is 1.682.

It exits with 2 if the scene can't be used, and then writes nothing. It exits with 1 if the output
can't be written. A run that would replace or remove its own scene file is refused too, with 2.

## Describing a pool

A scene is a JSON file, like [the example](examples/freediving.json). Lengths are in meters and
angles in degrees. `x` runs east and `y` north from the southwest corner, `depth` runs down from the
still surface, and bearings go clockwise from north. Only `basin`, `sun` and `ripples` are required.

| Field | What it holds (defaults are in brackets) |
|-|-|
| `basin` | `length` along x, `width` along y, and `depth` |
| `steps` | A list of blocks that stand on the floor: `name`, `x` and `y` as `[from, to]`, and the top's `depth` |
| `ledges` | A list of slabs with water below them: the same, and a `thickness` |
| `line` | The guide line: `x`, `y`, `length` and `thickness` (0.02) |
| `sun` | An evenly bright disc: its middle's `elevation` above the horizon and bearing, `azimuth`, and its `width`, from 0 to 1 (0.53). With a `site`, a `time` such as `"14:20"` can replace both angles |
| `site` | `latitude` (north is positive), `longitude` (east is positive), `utc_offset` in hours, a `date` in 2000 to 2099 such as `"2027-06-21"`, and `turn`, the true bearing of the plan's north (0) |
| `day` | With a `site`: the times `from` (`"00:00"`) and `to` (`"24:00"`), cut into slots of `every` whole minutes (30) |
| `ripples` | A list: `wavelength`, `height` from trough to crest, the `heading` it travels toward, `phase` (0), and `period`, from 0.001 to 86400 seconds (its natural one) |
| `loop` | `seconds` (4) and `frames` (48) |
| `view` | `from` and `toward` as `[x, y, depth]` (chosen for you), `angle` (75), `width` (640) and `height` (400) |
| `gauge` | Contrast is measured at every `spacing` (0.25) of depth, over the whole plan, or else on a square whose side is `patch` |
| `grain` | The size of the cells that gather light (0.025) |

A ripple's `period` is the time from one crest to the next at a fixed place. Give one if you've timed
the ripple, as in `{ "wavelength": 1, "height": 0.06, "heading": 90, "period": 2 }`. It changes only
how fast that ripple moves, and ripples with and without one can be mixed.

Each ripple makes a whole number of cycles in the loop, and at least one, so that the loop doesn't
jump. **To keep a period exactly, make `loop.seconds` a multiple of it.** Otherwise the nearest number
of cycles is used: in a loop of 4 s, a period of 1.5 s becomes 1.333 s, and one of 10 s becomes 4 s.
The report's `cycles` and `period` say what the views show, and a note says if the loop changed a
ripple's speed by over a fifth.

If steps cover the whole floor, the deepest water counts as the floor for the gauged depths, the strip
and the last line, in a day too. The ripples' speeds still come from the basin's `depth`.

If the view has neither `from` nor `toward`, it shows the net on a sunlit top or floor, if there is one.

For a quick look, set `frames` to 1. Time and memory grow with the pool's area over the grain
squared: a pool of 50 × 25 × 60 m takes about 10 s a frame and 2 GB, so give it a coarser grain. A
sun of width 0 is up to twice as quick, but makes a deep net look far too sharp. Time also grows with
the number of steps and ledges, and both time and memory with the gauge's patch over the grain. With no
patch, at least 4 × 4 m is gauged, so give a small tank at a fine grain a small `patch`.

A scene is refused if the basin's six faces, counting its open top, have an area of over 200 million
times the grain squared, or if the gauge's patch is over 4,000 cells across. A scene within these
limits can still be too large for your machine.

## What counts as sunlit

A cell is sunlit if it gathers 5% of the light on the deck. That's only three bundles, so chance alone
can do it. A surface whose true light is everywhere under 2.5%, in a frame or a slot, therefore has no
sunlit area and earns no hours in it, whatever the grain. One that really has 5% somewhere keeps all
its sunlit cells. These limits are left:

- If a surface's brightest place has between 2.5% and 5%, it may be counted or not.
- A surface is judged as a whole. If a little of it is really sunlit, even a line that's narrower than
  a cell, chance can still add to its area and its hours elsewhere.
- The true light is found where a thousand or two of the surface's bundles landed, and at 128 other
  places, so a spot that none of them touches is missed. Far below a focus, or under steep ripples
  and a very low sun, there's time for fewer places. If that's under 32, the surface is counted.
- That leaves out shadows in the air, such as the rim's, so it can err toward counting a surface.
- Peaks are just the brightest cell's, and so include its speckle.
- A wall's peak and hours can come from the dry strip above the water.

## Where contrast is measured

Contrast is the average over all the loop's frames. With no `gauge.patch`, it stands for open water
over the basin's whole plan, which is stretched east and north to at least 4 m each way.

A plan of over 4 × 4 m is gauged all over, but with fewer rays for each cell. Near the sharpest depth,
its readings were within about 1% of a full gauging, so of two depths that close, either may be named.
A large plan with many depths, such as 50 × 25 m with over 100, gets fewer rays again, and was within
about 3%.

A typed `patch` is just one square, a quarter of its side in from the southwest corner. **It can miss
the pool's net.** Two ripples of similar length and heading cancel in some places and add up in
others, which may be many meters apart, and a square in either can name a depth that's meters out.
So leave `patch` out, or if a note asks for a larger one, make it about as large as the pool.

## Following the sun through a day

[examples/day.json](examples/day.json) is the example's pool on 21 June in Nice. It has one frame, and
these in place of the sun's angles:

    "site": { "latitude": 43.7, "longitude": 7.3, "utc_offset": 2, "date": "2027-06-21" },
    "day": { "from": "08:00", "to": "20:00", "every": 120 },
    "sun": { "time": "12:30" },

Times are on the site's clocks, so `utc_offset` includes any summer time. Bearings and the names of
walls follow the plan, however it's turned. `tmp/main examples/day.json pictures` takes half a minute,
and prints this, with some rows left out here:

    The sun on 2027-06-21
    slot         elevation  bearing  sharpest  contrast
    08:00-10:00      31.5°    86.5°    2.50 m     1.727
    10:00-12:00      52.8°   110.4°    4.00 m     1.727
    12:00-14:00      68.7°   159.1°    5.25 m     1.685
    14:00-16:00      62.9°   228.6°    5.00 m     1.698
    16:00-18:00      43.2°   261.8°    3.50 m     1.750
    18:00-20:00      21.6°   282.3°    2.00 m     1.695

    Hours of sun (at the sunniest place on each surface)
    surface                       from  until  hours  largest area      in slot
    floor                        08:00  20:00  12.00      45.10 m²  14:00-16:00
    south wall                   08:00  20:00   4.00      46.04 m²  18:00-20:00
    west wall                    08:00  14:00   6.00      23.00 m²  08:00-10:00
    rest ledge, top              08:00  20:00  12.00       5.25 m²  10:00-12:00
    rest ledge, underside            -      -   0.00       0.00 m²            -

    Contrast over the day
    depth   contrast
    3.75 m     1.569
    4.00 m     1.578  sharpest
    4.25 m     1.577

    Over the day, sharpest at 4.00 m, where the contrast is 1.578.

    At 12:30 the sun is 66.0° high, on a bearing of 142.5°.

The usual report comes next, and it and the usual pictures still follow `sun`.

Each slot is lit by the sun at its middle, through the loop's first frame, and is left out if that sun
is too low. It's marked `rough` if the crests' shadows are too long for the gauge. A cell earns a
slot's length whenever it's sunlit. The day's contrast weighs each slot by its length times the sine
of its elevation.

Two ripples that meet head on make a net that comes and goes, which the first frame can miss. So a day
has a note if two headings are within 10° of opposite, and the longer ripple is at most a tenth longer.

`hours.svg` maps each surface in that table but the undersides, on one scale of hours. Tops and the
floor have north up, and walls and sides are as a diver facing them sees them. Shade is black, and
what's buried in a step or a ledge is hatched. Since the ripples stand still, their net shows in the
maps as streaks. A map that would be over twenty times as long as it's wide, as a guide line's usually
are, is widened to a twentieth of its length and labeled "not to scale". Its rulers still give the
scene's meters.

Slots are traced one after another, so more of them take more time and no more memory. The example's
whole day in half hours takes about two minutes.

## False contrast

The gauge has only so many rays and so much water, so far below a ripple's focus it reads some
contrast that isn't there. These are the most that it added in 160 scenes, against a separate tracer
with no edge to its water. Each had one ripple, a sun 10° or more high, the default grain, a patch
of 4, and depths down to 40 m. They're measurements, and not limits.

| Ripple | The usual sun | A width of 0 |
|-|-|-|
| 0.1 to 0.5 m long | about 0.15, and 0.1 from 20 m down | about 0.3, for readings of up to 0.4 |
| 0.5 to 2 m long, which wants a larger `gauge.patch` | about 0.2 | about 0.15 |

Under the usual sun, the depth that was named always had at least nine tenths of the highest true
contrast. With a width of 0, it fell short of that in 8 of the scenes. So doubt a sharpest depth
whose contrast is no higher than these figures, and try a finer `gauge.spacing`.

Over a larger plan, readings far below a focus scatter both ways, by up to about 0.15, and a faint one
can be 0.

Under a low sun, a focus above the first gauged depth may earn no note.

## What's proved, and what's only tested

These are proved for any run that finishes, with a sun of any width. The proofs stop short of the
output: printing the numbers and drawing the pictures are only tested. Each rule says where else its
proof stops.

- **Every bundle is counted once.** In each frame, each bundle that sets out is recorded once, as
  reflected, absorbed or landed. Each frame is added to the loop's totals once, and the three totals
  add up to its bundles. That the bundles cover the basin evenly, and that the shares match physics,
  are only tested.
- **No light is lost in gathering.** A bundle is gathered on the surface where it landed and on no
  other, and the cells hold just the light of those bundles. The surfaces' counts add up to the
  bundles that landed. That the light is in the right cells of its surface is only tested, and so
  are the sunlit areas and the peaks.
- **No bundle is gathered or counted on an underside,** whatever the sun and the ripples do.
- **A bundle lands on the nearest part in its way,** in the air or in the water. A wide sun spreads
  its light only to places on that same surface, with nothing in the way through the water. Working
  out where a ray meets each part, and where it meets the water, is only tested.
- **The depth that's named has the highest of the measured contrasts.** The report's last line names
  that depth, and it's among those chosen for the strip. Measuring the contrasts is only tested.
- **No depth is gauged below the deepest water that was found.** Finding it is only tested, and so is
  that a day's average keeps the same depths.
- **The loop closes.** After as many frames as there are views, the surface is exactly as it began.
  Each ripple moves through the same share of its cycle at every frame, even from the last to the
  first. That it moves at the right pace, and the water's height that results, are only tested.
- **A period changes neither the first frame's surface nor where its light goes.** That the first view
  and a day's tables and maps then come out the same is only tested. The usual report takes in later
  frames too, so a period can change its numbers, and even its sharpest depth.
- **View N is frame N.** A view is saved for each frame, in order, and is drawn from that frame's
  light. So is each picture that's made for `loop.svg`. The files' names, that `loop.svg` plays those
  pictures on time, and that clearing away old views spares the new ones, are only tested.
- **Each slot counts once.** The slots fill the day with no gap or overlap, before any is left out.
  Each that's listed is added once to the hours and once to the day's contrasts, just as a one-frame
  run with its sun would find them. Finding that sun, choosing which slots to leave out, and working
  out the day's average contrasts are only tested.
- **No place gets more hours than the listed slots last, and an underside gets none.** A cell earns
  just a slot's length if it's judged sunlit, and otherwise nothing. That judging is only tested.
- **The maps and the table are made from the same hours.** That a map shows them rightly, widened or
  not, is only tested. So is working out the table's rows: which surfaces are listed, their times,
  their sunniest places and their largest areas.
- **The day's sharpest depth has the highest of the day's contrasts,** and is the one that its line
  names.

Only tested, against something other than the code itself:

- Refraction, reflection and absorption, against Snell's and Fresnel's laws on level and tilted water.
- The light on every face under still water, against a plain model that looks back toward the sun.
- The surface at every frame, against the plain sum of the scene's ripples.
- A period that fits the loop, against how far the ripple should have traveled by each frame.
- The gauge, against the lens formula, and cell by cell against a traced floor under crossing ripples,
  which is how the gauge and the views are shown to have the same sun. Far below the focus, it's only
  tested that the net stays fainter than at the focus, and that a short ripple leaves little speckle.
- A whole plan's contrast, against a traced floor of that plan under ripples that beat, and a loop's,
  against a still of each frame.
- The deepest water, against feeling for it point by point.
- Which surfaces are really sunlit, against Snell's law and the lens formula.
- The sun's disc, against the share of light from each part of it, the soft edge of a ledge's shadow,
  and the fading of a faint net.
- That the example's ripples leave a floor no grainier than a point sun does, against a finer tracing.
- The sun's direction, to 0.01° against a separate model of the Earth's orbit all through the century,
  and against one published position.
- A day's hours, cell by cell, and its contrasts, against separate one-frame runs.
- The maps, by reading them in Python with their own key and rulers. Which way up they are is tested
  against the camera, and what's buried against rays.
- The saved views, by following a crest through their pixels, and `loop.svg`, by decoding and timing
  it in Python.

The camera, the strip, the report's tables and notes, the refusals and that a run repeats exactly are
only tested. So is that a run leaves its scene file alone, which is checked once, before it writes.
The painted shade, haze and tiles are hardly tested, beyond being dim or bright. That more slots
take no more memory was only measured, by hand.

Checked at run time: the scene's ranges, indexes, overflow, that sunlight travels downward, and that
each frame has as many surfaces as the totals do, and each slot as many cells as the hours do.
