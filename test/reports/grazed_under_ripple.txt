Ripples, in a loop of 4 s and 1 frame
wavelength  cycles   period  natural period
1 m              5  0.800 s         0.800 s

Bundles of light
fate       bundles   share
reflected    5,001    2.2%
absorbed    41,745   18.1%
landed     183,657   79.7%
all        230,403  100.0%

Where the light lands (the peak is compared with sunlight on the deck)
surface     bundles  sunlit area  peak
floor       141,713      9.75 m²  0.9×
south wall    1,715      0.00 m²  0.1×
west wall    40,229      6.01 m²  0.4×

Contrast in open water
depth   contrast
1.00 m     0.019
2.00 m     0.039  sharpest

Sharpest at 2.00 m, where the contrast is 0.039. That's the floor, so the light may come to a focus deeper still.
