{
  "basin": { "length": 4, "width": 3, "depth": 8 },
  "sun": { "elevation": 70, "azimuth": 135 },
  "ripples": [
    { "wavelength": 1.5, "height": 0.06, "heading": 90 },
    { "wavelength": 1.5, "height": 0.06, "heading": 270 }
  ],
  "loop": {},
  "view": { "width": 8, "height": 8 },
  "gauge": { "spacing": 1, "patch": 3 },
  "grain": 0.1
}
