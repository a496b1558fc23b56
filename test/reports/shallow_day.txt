The sun on 2027-06-21
slot         elevation  bearing  sharpest  contrast
07:45-10:45      35.2°    89.4°    2.00 m     1.267
10:45-13:45      65.6°   136.8°    3.00 m     1.304
13:45-16:15      62.7°   232.3°    3.00 m     1.332

Hours of sun (at the sunniest place on each surface)
surface      from  until  hours  largest area      in slot
floor       07:45  16:15   8.50       3.47 m²  10:45-13:45
south wall  07:45  10:45   3.00       0.95 m²  07:45-10:45
west wall   07:45  13:45   6.00       6.09 m²  07:45-10:45
north wall  07:45  16:15   8.50       8.33 m²  10:45-13:45
east wall   13:45  16:15   2.50       5.17 m²  13:45-16:15

Contrast over the day
depth   contrast
1.00 m     0.447
2.00 m     0.882
3.00 m     1.275  sharpest

Over the day, sharpest at 3.00 m, where the contrast is 1.275. That's the floor, so the light may come to a focus deeper still.

Ripples, in a loop of 4 s and 1 frame
wavelength  cycles   period  natural period
1 m              5  0.800 s         0.800 s
0.8 m            6  0.667 s         0.716 s

Bundles of light
fate       bundles   share
reflected      619    2.1%
absorbed     5,935   20.6%
landed      22,243   77.2%
all         28,797  100.0%

Where the light lands (the peak is compared with sunlight on the deck)
surface     bundles  sunlit area  peak
floor        11,298      3.49 m²  5.5×
west wall     7,498      5.62 m²  0.6×
north wall    3,447      5.77 m²  0.4×

Contrast in open water
depth   contrast
1.00 m     0.354
2.00 m     0.834
3.00 m     1.438  sharpest

Sharpest at 3.00 m, where the contrast is 1.438. That's the floor, so the light may come to a focus deeper still.
