Ripples, in a loop of 4 s and 1 frame
wavelength  cycles  period  natural period

Bundles of light
fate       bundles   share
reflected    2,622    2.2%
absorbed    52,690   43.9%
landed      64,691   53.9%
all        120,003  100.0%

Where the light lands (the peak is compared with sunlight on the deck)
surface     bundles  sunlit area  peak
floor        26,820     51.84 m²  0.5×
west wall    18,914     86.20 m²  0.3×
north wall   18,957     86.16 m²  0.3×

Contrast in open water
depth    contrast
5.00 m      0.000
10.00 m     0.000

No depth is sharpest: the gauge found no contrast at any of them.
