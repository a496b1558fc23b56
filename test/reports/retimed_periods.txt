Ripples, in a loop of 4 s and 12 frames
wavelength  cycles   period  natural period
1.2 m            1  4.000 s         0.877 s
0.8 m            3  1.333 s         0.716 s
0.3 m            4  1.000 s         0.438 s
Note: the 1.2 m ripple had its speed changed by over a fifth to fit the loop. Try more loop.seconds.
Note: the 1.2 m ripple doesn't fit twice in the gauge, so its contrast is rough. Try a larger gauge.patch.
Note: the 0.3 m ripple is under four cells long, so its pattern is blurred. Try a finer grain.
Note: the 0.3 m ripple comes to a focus above the first depth that's gauged. Try a finer gauge.spacing.

Bundles of light
fate       bundles   share
reflected    7,449    2.2%
absorbed    79,292   22.9%
landed     258,823   74.9%
all        345,564  100.0%

Where the light lands (the peak is compared with sunlight on the deck)
surface     bundles  sunlit area  peak
floor        77,560      2.49 m²  1.9×
west wall   122,490      7.17 m²  0.9×
north wall   58,773      6.63 m²  0.6×

Contrast in open water
depth   contrast
1.00 m     0.543
2.00 m     0.532
3.00 m     0.542
4.00 m     0.595  sharpest

Sharpest at 4.00 m, where the contrast is 0.595. That's the floor, so the light may come to a focus deeper still.
