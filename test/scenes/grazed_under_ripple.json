{
  "basin": { "length": 4, "width": 3, "depth": 2 },
  "sun": { "elevation": 60, "azimuth": 88 },
  "ripples": [{ "wavelength": 1, "height": 0.004, "heading": 90, "phase": 0 }],
  "loop": { "frames": 1 },
  "view": { "width": 8, "height": 8 },
  "gauge": { "spacing": 1, "patch": 2 },
  "grain": 0.05
}
