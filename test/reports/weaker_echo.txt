Ripples, in a loop of 4 s and 48 frames
wavelength  cycles   period  natural period
1 m              4  1.000 s         0.800 s
1 m              4  1.000 s         0.800 s

Bundles of light
fate         bundles   share
reflected     57,140    2.1%
absorbed     934,988   33.8%
landed     1,772,816   64.1%
all        2,764,944  100.0%

Where the light lands (the peak is compared with sunlight on the deck)
surface     bundles  sunlit area  peak
floor       427,624      3.98 m²  2.0×
west wall   553,588     15.22 m²  1.0×
north wall  791,604     22.59 m²  0.6×

Contrast in open water
depth   contrast
1.00 m     0.165
2.00 m     0.350
3.00 m     0.562
4.00 m     0.765
5.00 m     0.885
6.00 m     0.887
7.00 m     0.897  sharpest
8.00 m     0.872

Sharpest at 7.00 m, where the contrast is 0.897.
