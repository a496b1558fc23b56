Ripples, in a loop of 4 s and 18 frames
wavelength  cycles   period  natural period
1 m              8  0.500 s         0.800 s
0.8 m            6  0.667 s         0.716 s
Note: the 1 m ripple has under three frames for each cycle, so its motion won't show. Try more loop.frames.

Bundles of light
fate       bundles   share
reflected   11,264    2.2%
absorbed   126,152   24.3%
landed     380,930   73.5%
all        518,346  100.0%

Where the light lands (the peak is compared with sunlight on the deck)
surface     bundles  sunlit area  peak
floor        71,754      1.63 m²  5.5×
west wall   212,268      7.95 m²  4.5×
north wall   96,908      7.37 m²  1.7×

Contrast in open water
depth   contrast
1.00 m     0.355
2.00 m     0.822
3.00 m     1.364
4.00 m     1.578  sharpest
5.00 m     1.526

Sharpest at 4.00 m, where the contrast is 1.578.
