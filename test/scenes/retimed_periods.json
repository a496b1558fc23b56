{
  "basin": { "length": 3, "width": 2, "depth": 4 },
  "sun": { "elevation": 60, "azimuth": 110 },
  "ripples": [
    { "wavelength": 1.2, "height": 0.04, "heading": 90, "phase": 0, "period": 10 },
    { "wavelength": 0.8, "height": 0.02, "heading": 10, "phase": 0, "period": 1.5 },
    { "wavelength": 0.3, "height": 0.02, "heading": 200, "phase": 0, "period": 1 }
  ],
  "loop": { "frames": 12 },
  "view": { "width": 8, "height": 8 },
  "gauge": { "spacing": 1, "patch": 2 },
  "grain": 0.1
}
