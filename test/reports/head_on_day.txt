The sun on 2027-06-21
slot         elevation  bearing  sharpest  contrast
10:45-13:45      65.6°   136.8°         -         -
13:45-16:15      62.7°   232.3°         -         -

Hours of sun (at the sunniest place on each surface)
surface      from  until  hours  largest area      in slot
floor       10:45  16:15   5.50       5.51 m²  10:45-13:45
west wall   10:45  13:45   3.00      12.20 m²  10:45-13:45
north wall  10:45  16:15   5.50      17.45 m²  10:45-13:45
east wall   13:45  16:15   2.50      12.44 m²  13:45-16:15

Contrast over the day
depth   contrast
1.00 m     0.000
2.00 m     0.000
3.00 m     0.000
4.00 m     0.000
5.00 m     0.000

Over the day, no depth is sharpest.
Note: two ripples meet head on, so their net comes and goes, and a day sees only the first frame.

Ripples, in a loop of 4 s and 48 frames
wavelength  cycles   period  natural period
1 m              5  0.800 s         0.800 s
1 m              5  0.800 s         0.800 s

Bundles of light
fate         bundles   share
reflected     59,402    2.1%
absorbed     724,907   26.2%
landed     1,980,635   71.6%
all        2,764,944  100.0%

Where the light lands (the peak is compared with sunlight on the deck)
surface     bundles  sunlit area  peak
floor       551,767      4.23 m²  2.7×
west wall   585,541     11.37 m²  1.4×
north wall  843,327     16.61 m²  0.9×

Contrast in open water
depth   contrast
1.00 m     0.236
2.00 m     0.504
3.00 m     0.727
4.00 m     0.780  sharpest
5.00 m     0.756

Sharpest at 4.00 m, where the contrast is 0.780.
