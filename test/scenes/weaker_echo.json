{
  "basin": { "length": 4, "width": 3, "depth": 8 },
  "sun": { "elevation": 70, "azimuth": 135 },
  "ripples": [
    { "wavelength": 1, "height": 0.04, "heading": 90, "period": 1 },
    { "wavelength": 1, "height": 0.02, "heading": 270, "period": 1 }
  ],
  "loop": {},
  "view": { "width": 8, "height": 8 },
  "gauge": { "spacing": 1, "patch": 2 },
  "grain": 0.1
}
