At 14:20 the sun is 40.3° high, on a bearing of 340.1°.

Ripples, in a loop of 4 s and 1 frame
wavelength  cycles   period  natural period
1 m              5  0.800 s         0.800 s
0.8 m            6  0.667 s         0.716 s

Bundles of light
fate       bundles   share
reflected      975    3.4%
absorbed     4,234   14.7%
landed      23,588   81.9%
all         28,797  100.0%

Where the light lands (the peak is compared with sunlight on the deck)
surface     bundles  sunlit area  peak
south wall   20,926      7.85 m²  8.6×
east wall     2,662      2.86 m²  0.5×

Contrast in open water
depth   contrast
1.00 m     0.544
2.00 m     1.410
3.00 m     1.798  sharpest
4.00 m     1.435

Sharpest at 3.00 m, where the contrast is 1.798.
