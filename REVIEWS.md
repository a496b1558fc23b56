# Reviews

The ticket "Five faults that mislead a designer" fixed bugs 1 to 3 below, and settled each question
for the owner.

## 2027-01-08, at ec70f90

### Bugs, worst first

**1. Ripples that meet head on can get no sharpest depth, or the wrong one, with no note.** A designer
would type such a pair for a ripple and its echo off a wall. With every default:

    { "basin": { "length": 4, "width": 3, "depth": 8 },
      "sun": { "elevation": 70, "azimuth": 180 },
      "ripples": [ { "wavelength": 1.5, "height": 0.06, "heading": 90 },
                   { "wavelength": 1.5, "height": 0.06, "heading": 270 } ] }

- Right answer: 8.00 m, at about 1.10. That's the average over the loop's 12 different frames, each
  measured by the program itself in a one-frame run (both phases set to 0, -30, -60 and so on).
  Frame 3 alone reads 1.764 at 4.00 m. The spec's command finds where the net is sharpest, and the
  views plainly have a net.
- The program: all 32 depths read 0.000, and it ends "No depth is sharpest: the gauge found no contrast
  at any of them." Yet the same report gives the floor a peak of 4.7×, and `view-003.ppm` shows bright
  bands. With 47 frames it gives 0.521, and with 49 it gives 0.483.

A round `period` brings this on for other pairs. In the same pool, with both wavelengths 1:

| Heights | Both periods | Over all the loop's frames | The program |
|-|-|-|-|
| 0.04 and 0.04 | 1 | 5.50 m, at 1.048 | no depth is sharpest |
| 0.04 and 0.02 | 1 | 6.00 m, at 1.192 | 8.00 m, at 0.855, and "the light may come to a focus deeper still" |

**2. A wall that never gets half of the light that counts as sunlit is given a full day's sun.**

    { "basin": { "length": 10, "width": 4, "depth": 3 },
      "site": { "latitude": 0, "longitude": 0, "utc_offset": 0, "date": "2027-03-24" },
      "day": { "from": "09:00", "to": "15:00" }, "sun": { "time": "12:00" }, "ripples": [] }

- Right answer: no row and no map for the south wall. NOTES.md says that a place is sunlit at 5% of the
  deck's light. The water is still, so nothing is focused, and by Snell's law each slot's printed sun
  gives that wall 1.9% to 2.2%, before any is reflected or absorbed.
- The program: `south wall  09:00  15:00  6.00  0.11 m²  14:30-15:00`, with no note. That's as many
  hours as the floor, and twice the west wall's. Its map is scattered dots. It's 6.00 hours too at a
  grain of 0.05 or 0.0125, with a sun of width 0, and a day earlier, when the wall gets 1.6% at most.

### For the owner to decide
- **A day sees only the first frame.** That's as the ticket asked, but a pair like those above, with
  equal heights and no phases, leaves that frame flat. With wavelengths of 1, heights of 0.04 and no
  periods, every slot reads `-` and "Over the day, no depth is sharpest", while the usual report below
  it names 4.00 m at 1.135. Should a day look at more frames, or warn?
- **A timed period can be changed with no note** (the open question in NOTES.md). In the default loop,
  3.3 s becomes 4.000 s and 1.5 s becomes 1.333 s. Only the table's `period` column shows it.
- **A good `view.from` can be refused.** In a basin 10 m each way, `[5, 5, 5.5]` with no `toward` exits
  with 2, and blames `view.toward`, which was left to the program to choose.

### Tried, with nothing found
- About 2,800 random scenes at the edges of the ranges, of which 2,042 were accepted: basins from 1 mm to
  100 m, overlapping and flush parts, the extreme periods, and polar days. None panicked, hung, gave a
  NaN or a malformed SVG, or lit an underside.
- Maps of a 20 m and a 60 m pool with guide lines, looked at in Chromium, including the widened ones.
- A 50 × 25 × 60 m pool, 1,440 slots, 1,001 frames followed by 3, and memory with 12 times the slots.
- Names with markup, emoji and other scripts. Scenes that were cut short, empty, doubled, piped in, or
  had a byte order mark or a repeated field.
- The scene inside the output folder, by links and by `..`. Two runs into one folder, and output to a
  full device.

## 2027-01-08, a second look, at 989c2c8

### One more bug

**3. Two similar ripples can get a sharpest depth that's meters out, with no note.** A designer would
type such a pair for a light chop from one side. With every default:

    { "basin": { "length": 20, "width": 6, "depth": 10 },
      "sun": { "elevation": 70, "azimuth": 180 },
      "ripples": [ { "wavelength": 1, "height": 0.03, "heading": 90 },
                   { "wavelength": 0.95, "height": 0.03, "heading": 90, "phase": 120 } ] }

- Right answer: about 4.50 m. A separate tracer, over the whole 20 × 6 m in open water, reads 1.13
  there and 0.89 at 10 m. So does the program, nearly, with a `gauge.patch` of 19: 1.156 and 0.860.
  Its own views of a floor at 4.25 m show thin bright lines over most of the pool, and at 10 m broad
  bands. The spec's command finds where the net is sharpest.
- The program: 0.224 at 4.50 m, and "Sharpest at 10.00 m, where the contrast is 0.647. That's the
  floor, so the light may come to a focus deeper still." The strip shows almost no net down to 5 m.
- The same pool mirrored east to west (both headings 270, and a second phase of 139) should get the
  same answer. It gets 5.00 m, at 1.403.
- It needs no phase. Two ripples 1 m long and 0.03 high, with headings of 85 and 95, get 6.25 m. The
  separate tracer gives 4.50 m.

This isn't bug 1 again. These nets don't come and go, and one frame names 10.00 m as 48 do.

### For the owner to decide
- **A wall's peak and hours can come from the dry strip above the water.** NOTES.md counts that light
  as landed, but the tables don't tell it apart. In a 10 × 6 × 3 m pool with the sun 5° high in the
  east, the west wall's peak is 0.5× under still water. One gentle ripple (2 m long, 0.04 high, heading
  0) makes it 11.5×, which is just the bare sun on dry tile. And a west wall that's wholly behind a
  step of depth 0 gets 8.00 hours on 21 June in Nice, under a ripple 0.06 high. Should the tables keep
  to what's under water?
- **Time and memory don't follow just the pool's area, as README.md has it.** A tank of
  0.6 × 0.4 × 0.3 m, with one ripple 0.02 m long, is told to try a finer grain. At 0.002 it takes 99 s
  and 5.3 GB, where a `gauge.patch` of 0.4 gives the same last line in 11 s and 0.1 GB. And a sloping
  floor of 80 steps in a 25 × 12 × 6 m pool takes 81 s for a one-frame run, against 9 s with none.
- **Under a low sun, a focus above the first gauged depth earns no note.** NOTES.md names the gap. With
  the sun 10° high in the south, a ripple 0.3 m long and 0.04 high, heading 0, gets 0.25 m at 1.275.
  A spacing of 0.05 finds 0.15 m at 1.447. It was never out by more than one spacing.

### Tried, with nothing found
- The gauge against the separate tracer on the same square, with reflection and absorption, for 40
  mixtures of up to six ripples, suns from 3° to 60°, and depths to 30 m. The named depth always had
  96% or more of the best contrast. The example names 4.75 m with a patch of 4 or of 12.
- Twelve views, looked at: an island, an L-shaped pool, a deep shaft, straight up, a low sun, and only
  `from` or only `toward`, even at a place where the camera might itself be put.
- The example at six frames, built before and after the last ticket: the same report and files.
- Runs stopped by Ctrl-C and by a kill, and then a shorter one, which left no stray file.
- 100 ripples, 4,000 gauged depths, and names with invisible characters, noncharacters or `]]>`.
