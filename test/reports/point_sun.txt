Ripples, in a loop of 4 s and 1 frame
wavelength  cycles   period  natural period
1 m              5  0.800 s         0.800 s

Bundles of light
fate       bundles   share
reflected    1,588    2.1%
absorbed    21,803   28.4%
landed      53,409   69.5%
all         76,800  100.0%

Where the light lands (the peak is compared with sunlight on the deck)
surface    bundles  sunlit area  peak
floor        1,914      0.40 m²  0.3×
west wall   51,495     14.39 m²  2.5×

Contrast in open water
depth   contrast
1.00 m     0.164
2.00 m     0.349
3.00 m     0.589
4.00 m     0.909
5.00 m     1.216
6.00 m     1.409  sharpest
7.00 m     1.225
8.00 m     1.161

Sharpest at 6.00 m, where the contrast is 1.409.
