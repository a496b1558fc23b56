{
  "basin": { "length": 4, "width": 4, "depth": 5 },
  "ledges": [{ "name": "shelf", "x": [0, 2], "y": [3, 4], "depth": 3, "thickness": 0.2 }],
  "sun": { "elevation": 70, "azimuth": 150 },
  "ripples": [
    { "wavelength": 1, "height": 0.05, "heading": 90 },
    { "wavelength": 0.8, "height": 0.04, "heading": 10 }
  ],
  "loop": { "seconds": 0.8, "frames": 8 },
  "grain": 0.04
}
