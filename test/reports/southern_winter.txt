The sun on 2027-07-01
slot         elevation  bearing  sharpest  contrast
08:00-12:00      24.8°    33.9°         -         -
12:00-16:00      27.7°   332.3°         -         -

Hours of sun (at the sunniest place on each surface)
surface            from  until  hours  largest area      in slot
floor             08:00  16:00   8.00       0.90 m²  12:00-16:00
south wall        08:00  16:00   8.00       7.32 m²  12:00-16:00
west wall         08:00  12:00   4.00       5.26 m²  08:00-12:00
east wall         12:00  16:00   4.00       5.19 m²  12:00-16:00
shelf, top        08:00  16:00   8.00       0.80 m²  12:00-16:00
shelf, underside      -      -   0.00       0.00 m²            -

Contrast over the day
depth   contrast
1.00 m     0.000
2.00 m     0.000
3.00 m     0.000

Over the day, no depth is sharpest.

Ripples, in a loop of 4 s and 1 frame
wavelength  cycles  period  natural period

Bundles of light
fate       bundles   share
reflected      902    2.1%
absorbed     8,942   20.7%
landed      33,353   77.2%
all         43,197  100.0%

Where the light lands (the peak is compared with sunlight on the deck)
surface           bundles  sunlit area  peak
floor              20,750      6.30 m²  0.8×
shelf, top         12,603      3.00 m²  0.9×
shelf, underside        0      0.00 m²  0.0×

Contrast in open water
depth   contrast
1.00 m     0.000
2.00 m     0.000
3.00 m     0.000

No depth is sharpest: the gauge found no contrast at any of them.
