Ripples, in a loop of 4 s and 1 frame
wavelength  cycles   period  natural period
1 m              5  0.800 s         0.800 s
0.8 m            6  0.667 s         0.716 s

Bundles of light
fate       bundles   share
reflected      596    2.1%
absorbed     4,057   14.1%
landed      24,144   83.8%
all         28,797  100.0%

Where the light lands (the peak is compared with sunlight on the deck)
surface            bundles  sunlit area  peak
west wall            1,441      2.10 m²  0.2×
north wall           3,413      4.83 m²  0.3×
first, top           7,659      1.90 m²  1.7×
second, top          4,160      1.14 m²  1.5×
second, east side    1,152      2.27 m²  0.2×
slab, top            6,319      1.94 m²  4.3×
slab, underside          0      0.00 m²  0.0×

Contrast in open water
depth   contrast
1.00 m     0.297
2.00 m     0.667
2.50 m     0.914  sharpest

Sharpest at 2.50 m, where the contrast is 0.914. That's the floor, so the light may come to a focus deeper still.
