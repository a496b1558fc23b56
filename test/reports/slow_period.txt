Ripples, in a loop of 4 s and 6 frames
wavelength  cycles   period  natural period
1 m              2  2.000 s         0.800 s

Bundles of light
fate       bundles   share
reflected    3,778    2.2%
absorbed    42,118   24.4%
landed     126,886   73.4%
all        172,782  100.0%

Where the light lands (the peak is compared with sunlight on the deck)
surface     bundles  sunlit area  peak
floor        24,054      1.61 m²  1.6×
west wall    70,538      8.42 m²  1.7×
north wall   32,294      8.24 m²  0.5×

Contrast in open water
depth   contrast
1.00 m     0.294
2.00 m     0.663
3.00 m     1.033
4.00 m     1.069  sharpest
5.00 m     0.913

Sharpest at 4.00 m, where the contrast is 1.069.
