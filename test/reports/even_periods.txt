Ripples, in a loop of 1.2 s and 9 frames
wavelength  cycles   period  natural period
1 m              3  0.400 s         0.800 s
0.8 m            1  1.200 s         0.716 s

Bundles of light
fate       bundles   share
reflected    5,621    2.2%
absorbed    62,996   24.3%
landed     190,556   73.5%
all        259,173  100.0%

Where the light lands (the peak is compared with sunlight on the deck)
surface     bundles  sunlit area  peak
floor        35,330      1.61 m²  5.2×
west wall   106,596      7.97 m²  4.5×
north wall   48,630      7.38 m²  1.5×

Contrast in open water
depth   contrast
1.00 m     0.355
2.00 m     0.820
3.00 m     1.359
4.00 m     1.570  sharpest
5.00 m     1.521

Sharpest at 4.00 m, where the contrast is 1.570.
