The sun on 2027-03-24
slot         elevation  bearing  sharpest  contrast
09:00-11:00      58.4°    87.3°         -         -
11:00-13:00      87.9°    47.7°         -         -
13:00-15:00      61.5°   273.1°         -         -

Hours of sun (at the sunniest place on each surface)
surface     from  until  hours  largest area      in slot
floor      09:00  15:00   6.00      39.34 m²  11:00-13:00
west wall  09:00  11:00   2.00      11.94 m²  09:00-11:00
east wall  13:00  15:00   2.00      11.94 m²  13:00-15:00

Contrast over the day
depth   contrast
1.00 m     0.000
2.00 m     0.000
3.00 m     0.000

Over the day, no depth is sharpest.

At 12:00 the sun is 87.9° high, on a bearing of 47.7°.

Ripples, in a loop of 4 s and 1 frame
wavelength  cycles  period  natural period

Bundles of light
fate         bundles   share
reflected     63,164    2.1%
absorbed     787,726   25.6%
landed     2,221,113   72.3%
all        3,072,003  100.0%

Where the light lands (the peak is compared with sunlight on the deck)
surface       bundles  sunlit area  peak
floor       2,170,079     39.34 m²  0.8×
south wall     35,530      0.00 m²  0.1×
west wall      15,504      0.00 m²  0.1×

Contrast in open water
depth   contrast
1.00 m     0.000
2.00 m     0.000
3.00 m     0.000

No depth is sharpest: the gauge found no contrast at any of them.
