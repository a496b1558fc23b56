The sun on 2027-06-21
slot         elevation  bearing  sharpest  contrast
07:45-10:45      35.2°    89.4°    2.00 m     1.267
10:45-13:45      65.6°   136.8°    4.00 m     1.676
13:45-16:15      62.7°   232.3°    4.00 m     1.496

Hours of sun (at the sunniest place on each surface)
surface      from  until  hours  largest area      in slot
floor       10:45  16:15   5.50       2.02 m²  10:45-13:45
south wall  07:45  10:45   3.00       0.93 m²  07:45-10:45
west wall   07:45  13:45   6.00       7.97 m²  07:45-10:45
north wall  07:45  16:15   8.50      10.94 m²  10:45-13:45
east wall   13:45  16:15   2.50       6.63 m²  13:45-16:15

Contrast over the day
depth   contrast
1.00 m     0.447
2.00 m     0.882
3.00 m     1.275
4.00 m     1.438  sharpest
5.00 m     1.334

Over the day, sharpest at 4.00 m, where the contrast is 1.438.

Ripples, in a loop of 4 s and 6 frames
wavelength  cycles   period  natural period
1 m              1  4.000 s         0.800 s
0.8 m            2  2.000 s         0.716 s

Bundles of light
fate       bundles   share
reflected    3,750    2.2%
absorbed    42,075   24.4%
landed     126,957   73.5%
all        172,782  100.0%

Where the light lands (the peak is compared with sunlight on the deck)
surface     bundles  sunlit area  peak
floor        23,744      1.63 m²  5.6×
west wall    70,905      7.98 m²  5.2×
north wall   32,308      7.35 m²  1.5×

Contrast in open water
depth   contrast
1.00 m     0.357
2.00 m     0.828
3.00 m     1.373
4.00 m     1.586  sharpest
5.00 m     1.531

Sharpest at 4.00 m, where the contrast is 1.586.
