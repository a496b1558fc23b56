# Light on the Pool Floor

Follows sunlight through a rippled surface into a stepped pool, draws the net of light that plays on
its floor, ledges and walls, and finds the depth where that net is sharpest.

    stet build
    tmp/main examples/freediving.json pictures

That takes about half a minute on four cores, and saves these in pictures/:

- `view-000.ppm`, `view-001.ppm` and so on: the loop of underwater views.
- `loop.svg`: the same views, which a browser plays as an endless loop. It's about 1 MB a frame.
- `strip.svg`: the pattern at up to seven depths, over a graph of contrast against depth.

It prints each ripple's cycles, how many bundles of light were reflected, absorbed and landed, the
sunlit area and peak brightness of each surface, and the contrast at each depth. The last line is

    Sharpest at 5.00 m, where the contrast is 1.765.

It exits with 2 if the scene can't be used, and with 1 if the output can't be written.

## Describing a pool

A scene is a JSON file, like [the example](examples/freediving.json). Lengths are in meters and
angles in degrees. `x` runs east and `y` north from the southwest corner, `depth` runs down from the
still surface, and bearings go clockwise from north. Only `basin`, `sun` and `ripples` are required.

| Field | What it holds (defaults are in brackets) |
|-|-|
| `basin` | `length` along x, `width` along y, and `depth` |
| `steps` | A list of blocks that stand on the floor: `name`, `x` and `y` as `[from, to]`, and the top's `depth` |
| `ledges` | A list of slabs with water below them: the same, and a `thickness` |
| `line` | The guide line: `x`, `y`, `length` and `thickness` (0.02) |
| `sun` | Its `elevation` above the horizon, and its bearing, `azimuth` |
| `ripples` | A list: `wavelength`, `height` from trough to crest, the `heading` it travels toward, and `phase` (0) |
| `loop` | `seconds` (4) and `frames` (48) |
| `view` | `from` and `toward` as `[x, y, depth]` (chosen for you), `angle` (75), `width` (640) and `height` (400) |
| `gauge` | Contrast is measured at every `spacing` (0.25) of depth, on a square whose side is `patch` (4) |
| `grain` | The size of the cells that gather light (0.025) |

For a quick look, set `frames` to 1. Time and memory grow with the pool's area over the grain
squared: a pool of 50 × 25 × 60 m takes about 6 s a frame and 2 GB, so give it a coarser grain.

## What's proved, and what's only tested

Proved, for any run that finishes:

- In each frame, every bundle that sets out is counted once, as reflected, absorbed or landed, and
  the loop's three totals add up to its bundles. That each frame is added just once, and that the
  shares match physics, are only tested.
- The cells hold just the light of the bundles that landed. That it's in the right cells is only tested.
- No bundle is gathered on an underside, whatever the sun and the ripples do. That light stops at
  the first solid thing in its way is only tested.
- The depth that's chosen as sharpest has the highest of the measured contrasts, and is among those
  chosen for the strip. Measuring them is only tested, against the lens formula and a traced floor.
- When the loop is over, the surface is exactly as it began, and each ripple advances by the same
  share of a cycle at every frame, even from the last to the first. That its number of cycles is the
  nearest to its natural speed is only tested.

The laws of refraction and reflection, the camera, the pictures and the report's text are only
tested. The scene's ranges, and indexes and overflow, are checked at run time.
