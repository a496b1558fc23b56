# Light on the Pool Floor

This program shows a pool's designer where sunlight will play on its floor, ledges and walls. You
describe the pool, the sun and the ripples in a file, which is called a scene. The program draws a
loop of underwater views, and finds the depth where the pattern of light is sharpest.

This page and the report use five words in a special way.

- The **net** is the moving pattern of bright lines that ripples make, since each crest is a lens.
- A **bundle** is a small, equal share of the sunlight. The program follows each one until it's
  reflected by the surface, is absorbed by the water, or lands on something.
- A **cell** is one of the small squares into which each surface is divided, to gather the bundles
  that land there. The scene's `grain` is the length of a cell's side.
- **Contrast** says how sharp the net is. It's the standard deviation of the cells' brightness over
  their mean, so even light has 0, and a sharp net has more than 1.
- The **gauge** is an imaginary level sheet of cells, which is lowered to each depth in turn to measure
  the contrast there. It's in open water, so no wall, step or ledge shades it.

## A first run

This is the whole of [examples/first.json](examples/first.json), a small pool with one ledge and two
ripples. Lengths are in meters, and angles are in degrees.

    {
      "basin": { "length": 4, "width": 4, "depth": 5 },
      "ledges": [{ "name": "shelf", "x": [0, 2], "y": [3, 4], "depth": 3, "thickness": 0.2 }],
      "sun": { "elevation": 70, "azimuth": 150 },
      "ripples": [
        { "wavelength": 1, "height": 0.05, "heading": 90 },
        { "wavelength": 0.8, "height": 0.04, "heading": 10 }
      ],
      "loop": { "seconds": 0.8, "frames": 8 },
      "grain": 0.04
    }

Build the program, and then give it the scene and a folder for its pictures. The run takes a few
seconds.

    stet build
    tmp/main examples/first.json pictures

It prints a report of each ripple's pace, what became of the bundles, the sunlit area and peak
brightness of each surface, and the contrast at each depth. The last line is the answer.

    Sharpest at 4.25 m, where the contrast is 2.278.

Now open `pictures/loop.svg` in a browser, to watch the net move. Then open `pictures/strip.svg`, which
shows the net at up to seven depths, over a graph of contrast against depth. Each view is also saved by
itself, as `view-000.ppm`, `view-001.ppm` and so on.

[examples/freediving.json](examples/freediving.json) is a full-size pool with steps and a guide line.
It takes a minute or so on four cores. For a quick look at any scene, set `loop.frames` to 1.

The same scene always gives the same output. If the scene can't be used, or the run would replace or
remove the scene's own file, the program exits with 2 and writes nothing. It exits with 1 if the output
can't be written.

## Describing a pool

`x` runs east and `y` north from the southwest corner, `depth` runs down from the still surface, and
bearings go clockwise from north. Only `basin`, `sun` and `ripples` are required.

| Field | What it holds (defaults are in brackets) |
|-|-|
| `basin` | `length` along x, `width` along y, and `depth` |
| `steps` | A list of blocks that stand on the floor: `name`, `x` and `y` as `[from, to]`, and the top's `depth` |
| `ledges` | A list of slabs with water below them: the same, and a `thickness` |
| `line` | The guide line: `x`, `y`, `length` and `thickness` (0.02) |
| `sun` | An evenly bright disc: its middle's `elevation` above the horizon and bearing, `azimuth`, and its `width`, from 0 to 1 (0.53). With a `site`, a `time` such as `"14:20"` can replace both angles |
| `site` | `latitude` (north is positive), `longitude` (east is positive), `utc_offset` in hours, a `date` in 2000 to 2099 such as `"2027-06-21"`, and `turn`, the true bearing of the plan's north (0) |
| `day` | With a `site`: the times `from` (`"00:00"`) and `to` (`"24:00"`), cut into slots of `every` whole minutes (30) |
| `ripples` | A list: `wavelength`, `height` from trough to crest, the `heading` it travels toward, `phase` (0), and `period`, from 0.001 to 86400 seconds (its natural one) |
| `loop` | `seconds` (4) and `frames` (48) |
| `view` | `from` and `toward` as `[x, y, depth]` (chosen for you), `angle` (75), `width` (640) and `height` (400) |
| `gauge` | Contrast is measured at every `spacing` (0.25) of depth, over the whole plan, or else on a square whose side is `patch` |
| `grain` | The size of the cells that gather light (0.025) |

Give a ripple a `period` if you've timed it, from one crest to the next at a fixed place. That changes
only how fast it moves, and ripples with and without one can be mixed.

If the view has neither `from` nor `toward`, it shows the net on a sunlit top or floor, if there is one.
A cell is sunlit if it gathers 5% of the light on the deck beside the pool.

Contrast is averaged over all the loop's frames. It's best to leave `gauge.patch` out, so that the gauge
covers the basin's whole plan, which is its outline from above.

If steps cover the whole floor, the deepest water counts as the floor for the gauged depths, the strip
and the last line, in a day too. The ripples' speeds still come from the basin's `depth`.

## Following the sun through a day

[examples/day.json](examples/day.json) is the freediving pool on 21 June in Nice. It has one frame, and
these fields in place of the sun's angles.

    "site": { "latitude": 43.7, "longitude": 7.3, "utc_offset": 2, "date": "2027-06-21" },
    "day": { "from": "08:00", "to": "20:00", "every": 120 },
    "sun": { "time": "12:30" },

Times are on the site's clocks, so `utc_offset` includes any summer time. Bearings and the names of
walls follow the plan, however it's turned.

The day is cut into slots. Each is lit by the sun at its middle, through the loop's first frame, and is
left out if that sun is too low. A cell earns a slot's length whenever it's sunlit. The day's contrast
weighs each slot by its length times the sine of its sun's elevation.

`tmp/main examples/day.json pictures` takes half a minute. It prints each slot's sun and sharpest depth,
each surface's hours of sun, and the day's contrast at each depth, which ends with this line.

    Over the day, sharpest at 4.00 m, where the contrast is 1.578.

The usual report comes next, and it and the usual pictures still follow `sun`.

A day also saves `hours.svg`, which any other run removes. It maps each surface in the table of hours
but the undersides, all on one scale. Tops and the floor have north up, and walls and sides are as a
diver facing them sees them. Shade is black, and what's buried in a step or a ledge is hatched.

## Limits

### Size, time and memory

- A scene is refused if the basin's six faces, counting its open top, have an area of over 200 million
  times the grain squared, or if the gauge's patch is over 4,000 cells across. A scene within these
  limits can still be too large for your machine. The table above gives the fields' own ranges.
- Time and memory grow with the pool's area over the grain squared. A pool of 50 × 25 × 60 m takes about
  10 s a frame and 2 GB, so give it a coarser grain. Time also grows with the number of steps and ledges.
- Both grow with the gauge's patch over the grain. With no patch, the plan is stretched east and north
  to at least 4 m each way, so give a small tank at a fine grain a small `patch`.
- A sun of width 0 is up to twice as quick, but makes a deep net look far too sharp.
- More slots take more time and no more memory. The freediving pool's whole day in half hours takes
  about two minutes.
- `loop.svg` takes about 1 MB a frame.

### The ripples' pace

Each ripple makes a whole number of cycles in the loop, and at least one, so that the loop doesn't
jump. **To keep a period exactly, make `loop.seconds` a multiple of it.** Otherwise the nearest number
of cycles is used, so in a loop of 4 s, a period of 1.5 s becomes 1.333 s, and one of 10 s becomes 4 s.
The report's `cycles` and `period` say what the views show, and a note says if the loop changed a
ripple's speed by over a fifth.

### Sunlit areas and peaks

It takes only three bundles to make a cell sunlit, so chance alone can do it. The program therefore
checks a doubtful surface's true light, in each frame or slot. One that's everywhere under 2.5% of the
deck's has no sunlit area and earns no hours, whatever the grain. One that really has 5% somewhere
keeps all its sunlit cells.

- If a surface's brightest place has between 2.5% and 5%, it may be counted or not.
- A surface is judged as a whole. If a little of it is really sunlit, even a line that's narrower than
  a cell, chance can still add to its area and its hours elsewhere.
- The true light is found where a thousand or two of the surface's bundles landed, and at 128 other
  places, so a spot that none of them touches is missed. Far below a focus, or under steep ripples
  and a very low sun, there's time for fewer places. If that's under 32, the surface is counted.
- The check leaves out shadows in the air, such as the rim's, so it can err toward counting a surface.
- A peak is just the brightest cell's light, and so includes whatever chance added to it.
- A wall's peak and hours can come from the dry strip above the water.

### Where contrast is measured

- **A typed `patch` can miss the pool's net.** It's just one square, a quarter of its side in from the
  southwest corner. Two ripples of similar length and heading cancel in some places and add up in
  others, which may be many meters apart, and a square in either can name a depth that's meters out.
  If a note asks for a larger patch, make it about as large as the pool.
- A plan of over 4 × 4 m is gauged with fewer rays of light for each cell. Near the sharpest depth, its
  readings were within about 1% of a full gauging, so of two depths that close, either may be named.
  Far below a focus, they scatter both ways by up to about 0.15, and a faint one can be 0.
- A large plan with many depths, such as 50 × 25 m with over 100, gets fewer rays again, and was within
  about 3%.
- Under a low sun, a focus above the first gauged depth may earn no note.

### False contrast

The gauge has only so many rays and so much water, so far below a ripple's focus it reads some
contrast that isn't there. The table gives the most that it added in 160 scenes, against a separate
tracer with no edge to its water. Each had one ripple, a sun 10° or more high, the default grain, a patch
of 4, and depths down to 40 m. These are measurements, so another scene could get more.

| Ripple | The usual sun | A width of 0 |
|-|-|-|
| 0.1 to 0.5 m long | about 0.15, and 0.1 from 20 m down | about 0.3, for readings of up to 0.4 |
| 0.5 to 2 m long, which wants a larger `gauge.patch` | about 0.2 | about 0.15 |

Under the usual sun, the depth that was named always had at least nine tenths of the highest true
contrast. With a width of 0, it fell short of that in 8 of the scenes. So doubt a sharpest depth
whose contrast is no higher than these figures, and try a finer `gauge.spacing`.

### A day and its maps

- A day sees only the first frame, so the net shows in the maps as streaks.
- Two ripples that meet head on make a net that comes and goes, which that frame can miss. So a day has
  a note if two headings are within 10° of opposite, and the longer ripple is at most a tenth longer.
- A slot is marked `rough` if the crests' shadows are too long for the gauge.
- A map that would be over twenty times as long as it's wide, as a guide line's usually are, is widened
  to a twentieth of its length and labeled "not to scale". Its rulers still give the scene's meters.

## What's proved

The compiler proves these rules for any run that finishes, with a sun of any width. The proofs stop
short of printing the numbers and drawing the pictures, and each rule says where else its proof stops.

- **Every bundle is counted once.** In each frame, each bundle that sets out is recorded once, as
  reflected, absorbed or landed. Each frame is added to the loop's totals once, and the three totals
  add up to its bundles. That the bundles cover the basin evenly, and that the shares match physics,
  are only tested.
- **No light is lost in gathering.** A bundle is gathered on the surface where it landed and on no
  other, and the cells hold just the light of those bundles. The surfaces' counts add up to the
  bundles that landed. That the light is in the right cells of its surface is only tested, and so
  are the sunlit areas and the peaks.
- **No bundle is gathered or counted on an underside,** whatever the sun and the ripples do.
- **A bundle lands on the nearest part in its way,** in the air or in the water. A wide sun spreads
  its light only to places on that same surface, with nothing in the way through the water. Working
  out where a ray meets each part, and where it meets the water, is only tested.
- **The depth that's named has the highest of the measured contrasts.** The report's last line names
  that depth, and it's among those chosen for the strip. Measuring the contrasts is only tested.
- **No depth is gauged below the deepest water that was found.** Finding it is only tested, and so is
  that a day's average keeps the same depths.
- **The loop closes.** After as many frames as there are views, the surface is exactly as it began.
  Each ripple moves through the same share of its cycle at every frame, even from the last to the
  first. That it moves at the right pace, and the water's height that results, are only tested.
- **A period changes neither the first frame's surface nor where its light goes.** That the first view
  and a day's tables and maps then come out the same is only tested. The usual report takes in later
  frames too, so a period can change its numbers, and even its sharpest depth.
- **View N is frame N.** A view is saved for each frame, in order, and is drawn from that frame's
  light. So is each picture that's made for `loop.svg`. The files' names, that `loop.svg` plays those
  pictures on time, and that clearing away old views spares the new ones, are only tested.
- **Each slot counts once.** The slots fill the day with no gap or overlap, before any is left out.
  Each that's listed is added once to the hours and once to the day's contrasts, just as a one-frame
  run with its sun would find them. Finding that sun, choosing which slots to leave out, and working
  out the day's average contrasts are only tested.
- **No place gets more hours than the listed slots last, and an underside gets none.** A cell earns
  just a slot's length if it's judged sunlit, and otherwise nothing. That judging is only tested.
- **The maps and the table are made from the same hours.** That a map shows them rightly, widened or
  not, is only tested. So is working out the table's rows: which surfaces are listed, their times,
  their sunniest places and their largest areas.
- **The day's sharpest depth has the highest of the day's contrasts,** and is the one that its line
  names.

The scene's ranges, indexes and overflow are checked as the program runs. So is that sunlight travels
downward, that each frame has as many surfaces as the totals do, and that each slot has as many cells
as the hours do.

## What's only tested

These tests compare the program with something other than its own code.

- Refraction, reflection and absorption are compared with Snell's and Fresnel's laws, on level and
  tilted water. Which surfaces are really sunlit is compared with Snell's law and the lens formula.
- The light on every face under still water is compared with a plain model that looks back at the sun.
- The surface at every frame is compared with the plain sum of the ripples, and a period that fits the
  loop with how far its ripple should have traveled.
- The gauge is compared with the lens formula, and cell by cell with a traced floor, which shows that
  the gauge and the views have the same sun. Far below the focus, it's only tested that the net stays
  fainter than at the focus, and that a short ripple leaves little false contrast.
- A whole plan's contrast is compared with a traced floor of that plan, and a loop's with a still of
  each frame. The deepest water is compared with a search for it, point by point.
- The sun's disc is checked by the share of light from each part of it, the soft edge of a shadow and
  the fading of a faint net. A finer tracing shows that it leaves the freediving pool's net no grainier
  than a point sun does.
- The sun's direction is compared to 0.01° with a separate model of the Earth's orbit all through the
  century, and with one published position.
- A day's hours, cell by cell, and its contrasts are compared with separate one-frame runs.
- A script reads the maps by their own key and rulers. Which way up they are is compared with the
  camera, and what's buried with rays.
- A test follows a crest through the saved views' pixels, and a script decodes and times `loop.svg`.

The camera, the strip, the report's tables and notes, the refusals and that a run repeats exactly are
only tested too. So is that a run leaves its scene file alone, which is checked once, before it writes.
The painted shade, haze and tiles are hardly tested, beyond being dim or bright. That more slots
take no more memory was only measured, by hand.
