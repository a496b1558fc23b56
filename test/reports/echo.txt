Ripples, in a loop of 4 s and 48 frames
wavelength  cycles   period  natural period
1.5 m            4  1.000 s         0.980 s
1.5 m            4  1.000 s         0.980 s

Bundles of light
fate         bundles   share
reflected     56,592    2.0%
absorbed     930,052   33.6%
landed     1,778,300   64.3%
all        2,764,944  100.0%

Where the light lands (the peak is compared with sunlight on the deck)
surface     bundles  sunlit area  peak
floor       423,372      4.03 m²  2.8×
west wall   556,732     16.00 m²  1.6×
north wall  798,196     23.32 m²  0.7×

Contrast in open water
depth   contrast
1.00 m     0.132
2.00 m     0.281
3.00 m     0.473
4.00 m     0.699
5.00 m     0.834
6.00 m     0.863
7.00 m     0.871  sharpest
8.00 m     0.869

Sharpest at 7.00 m, where the contrast is 0.871.
