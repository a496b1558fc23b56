The sun on 2027-06-21
slot         elevation  bearing  sharpest  contrast
04:45-07:45       3.6°    61.0°    1.00 m     1.811  rough
07:45-10:45      35.2°    89.4°    2.00 m     1.267
10:45-13:45      65.6°   136.8°    4.00 m     1.676
13:45-16:15      62.7°   232.3°    4.00 m     1.496

Hours of sun (at the sunniest place on each surface)
surface                  from  until  hours  largest area      in slot
floor                   10:45  16:15   5.50       4.43 m²  13:45-16:15
south wall              04:45  10:45   6.00       2.54 m²  04:45-07:45
west wall               04:45  13:45   9.00       6.28 m²  07:45-10:45
north wall              07:45  16:15   8.50       8.54 m²  10:45-13:45
east wall               13:45  16:15   2.50       9.89 m²  13:45-16:15
step, top               04:45  16:15  11.50       2.99 m²  07:45-10:45
step, east side         04:45  13:45   9.00       4.41 m²  07:45-10:45
rest, top               04:45  16:15  11.50       1.50 m²  10:45-13:45
rest, underside             -      -   0.00       0.00 m²            -
rest, east side         10:45  13:45   3.00       0.40 m²  10:45-13:45
rest, south side        10:45  16:15   5.50       0.60 m²  10:45-13:45
rest, west side         13:45  16:15   2.50       0.40 m²  13:45-16:15
guide line, north side  04:45  07:45   3.00       0.04 m²  04:45-07:45
guide line, east side   04:45  13:45   9.00       0.37 m²  10:45-13:45
guide line, south side  07:45  16:15   8.50       0.37 m²  10:45-13:45
guide line, west side   13:45  16:15   2.50       0.30 m²  13:45-16:15

Contrast over the day
depth   contrast
1.00 m     0.484
2.00 m     0.893
3.00 m     1.263
4.00 m     1.415  sharpest
5.00 m     1.313

Over the day, sharpest at 4.00 m, where the contrast is 1.415.

At 12:15 the sun is 65.6° high, on a bearing of 136.8°.

Ripples, in a loop of 4 s and 2 frames
wavelength  cycles   period  natural period
1 m              5  0.800 s         0.800 s
0.8 m            6  0.667 s         0.716 s
Note: the 1 m ripple has under three frames for each cycle, so its motion won't show. Try more loop.frames.
Note: the 0.8 m ripple has under three frames for each cycle, so its motion won't show. Try more loop.frames.

Bundles of light
fate       bundles   share
reflected    2,405    2.1%
absorbed    25,117   21.8%
landed      87,684   76.1%
all        115,206  100.0%

Where the light lands (the peak is compared with sunlight on the deck)
surface                 bundles  sunlit area  peak
floor                    17,394      3.40 m²  6.8×
west wall                11,123      5.68 m²  0.5×
north wall               15,408      8.16 m²  2.5×
step, top                19,343      2.60 m²  3.1×
step, east side           8,329      4.47 m²  3.7×
rest, top                12,611      1.50 m²  1.7×
rest, underside               0      0.00 m²  0.0×
rest, east side             924      0.40 m²  0.5×
rest, south side          1,048      0.60 m²  0.4×
guide line, top              90      0.01 m²  0.9×
guide line, east side       711      0.36 m²  1.4×
guide line, south side      703      0.35 m²  0.5×

Contrast in open water
depth   contrast
1.00 m     0.316
2.00 m     0.719
3.00 m     1.306
4.00 m     1.669  sharpest
5.00 m     1.615

Sharpest at 4.00 m, where the contrast is 1.669.
