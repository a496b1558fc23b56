The sun on 2027-12-21
slot  elevation  bearing  sharpest  contrast

Hours of sun (at the sunniest place on each surface)
surface           from  until  hours  largest area  in slot
shelf, top           -      -   0.00       0.00 m²        -
shelf, underside     -      -   0.00       0.00 m²        -

Contrast over the day
depth  contrast

Over the day, no depth is sharpest.

Ripples, in a loop of 4 s and 1 frame
wavelength  cycles   period  natural period
1 m              5  0.800 s         0.800 s
0.8 m            6  0.667 s         0.716 s

Bundles of light
fate       bundles   share
reflected      432    2.3%
absorbed     2,448   12.8%
landed      16,320   85.0%
all         19,200  100.0%

Where the light lands (the peak is compared with sunlight on the deck)
surface           bundles  sunlit area  peak
floor               4,011      1.30 m²  4.1×
north wall          5,568      3.16 m²  0.9×
east wall             639      0.91 m²  0.1×
shelf, top          6,102      1.63 m²  1.8×
shelf, underside        0      0.00 m²  0.0×

Contrast in open water
depth   contrast
1.00 m     0.341
2.00 m     0.792  sharpest

Sharpest at 2.00 m, where the contrast is 0.792. That's the floor, so the light may come to a focus deeper still.
