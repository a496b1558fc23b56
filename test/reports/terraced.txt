Ripples, in a loop of 4 s and 1 frame
wavelength  cycles   period  natural period
1 m              5  0.800 s         0.800 s

Bundles of light
fate       bundles   share
reflected      602    2.1%
absorbed     4,832   16.8%
landed      23,363   81.1%
all         28,797  100.0%

Where the light lands (the peak is compared with sunlight on the deck)
surface             bundles  sunlit area  peak
west wall             2,337      2.88 m²  0.2×
north wall            4,533      5.88 m²  0.2×
shallow, top          6,800      1.80 m²  1.1×
shallow, east side    1,368      1.49 m²  0.3×
deep, top             8,325      2.72 m²  1.2×

Contrast in open water
depth   contrast
1.00 m     0.115
2.00 m     0.235
2.40 m     0.286  sharpest

Sharpest at 2.40 m, where the contrast is 0.286. That's the floor, so the light may come to a focus deeper still.
