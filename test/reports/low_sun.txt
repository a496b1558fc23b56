Ripples, in a loop of 4 s and 1 frame
wavelength  cycles   period  natural period
1 m              5  0.800 s         0.800 s
Note: the crests' shadows are too long for the gauge, so its contrast is rough. Try a larger gauge.patch.

Bundles of light
fate       bundles   share
reflected    7,522   26.1%
absorbed     1,855    6.4%
landed      19,420   67.4%
all         28,797  100.0%

Where the light lands (the peak is compared with sunlight on the deck)
surface                 bundles  sunlit area  peak
north wall                4,452      1.51 m²  2.6×
east wall                11,366      1.16 m²  7.3×
shelf, top                3,481      0.76 m²  3.3×
shelf, underside              0      0.00 m²  0.0×
guide line, south side       25      0.01 m²  1.2×
guide line, west side        96      0.01 m²  5.2×
Note: "shelf" is under four cells thick, so the views may blur light through it. Try a finer grain.
Note: "guide line" is under half a cell thick, so too few bundles strike it to measure. Try a finer grain.

Contrast in open water
depth   contrast
1.00 m     1.478  sharpest
2.00 m     0.770
3.00 m     0.575

Sharpest at 1.00 m, where the contrast is 1.478.
