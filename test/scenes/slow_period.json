{
  "basin": { "length": 3, "width": 2, "depth": 5 },
  "sun": { "elevation": 60, "azimuth": 110 },
  "ripples": [{ "wavelength": 1, "height": 0.06, "heading": 90, "period": 2 }],
  "loop": { "frames": 6 },
  "view": { "width": 8, "height": 8 },
  "gauge": { "spacing": 1, "patch": 2 },
  "grain": 0.1
}
