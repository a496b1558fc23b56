{
  "basin": { "length": 3, "width": 2, "depth": 5 },
  "sun": { "elevation": 60, "azimuth": 110 },
  "ripples": [
    { "wavelength": 1, "height": 0.06, "heading": 90, "period": 0.5 },
    { "wavelength": 0.8, "height": 0.03, "heading": 10, "phase": 40 }
  ],
  "loop": { "seconds": 4, "frames": 18 },
  "view": { "width": 8, "height": 8 },
  "gauge": { "spacing": 1, "patch": 2 },
  "grain": 0.1
}
