Ripples, in a loop of 4 s and 2 frames
wavelength  cycles   period  natural period
1 m              5  0.800 s         0.800 s
0.9 m            5  0.800 s         0.759 s
Note: the 1 m ripple has under three frames for each cycle, so its motion won't show. Try more loop.frames.
Note: the 0.9 m ripple has under three frames for each cycle, so its motion won't show. Try more loop.frames.

Bundles of light
fate       bundles   share
reflected   17,894    2.1%
absorbed   310,106   35.9%
landed     536,006   62.0%
all        864,006  100.0%

Where the light lands (the peak is compared with sunlight on the deck)
surface     bundles  sunlit area  peak
floor       330,071     62.02 m²  2.2×
west wall       557      0.00 m²  0.1×
north wall  202,893    107.62 m²  0.8×
east wall     2,485      0.00 m²  0.1×

Contrast in open water
depth   contrast
1.00 m     0.179
2.00 m     0.386
3.00 m     0.625
4.00 m     0.813
5.00 m     0.864  sharpest
6.00 m     0.836

Sharpest at 5.00 m, where the contrast is 0.864.
