{
  "basin": { "length": 3, "width": 1, "depth": 2.5 },
  "sun": { "elevation": 90, "azimuth": 0 },
  "ripples": [{ "wavelength": 1, "height": 0.06, "heading": 90, "phase": 22.5 }],
  "loop": { "seconds": 0.8, "frames": 8 },
  "view": { "width": 8, "height": 1 },
  "gauge": { "spacing": 5, "patch": 0.5 },
  "grain": 0.05
}
