{
  "basin": { "length": 2, "width": 2, "depth": 8 },
  "sun": { "elevation": 70, "azimuth": 90, "width": 0 },
  "ripples": [{ "wavelength": 1, "height": 0.04, "heading": 90 }],
  "loop": { "frames": 1 },
  "view": { "width": 8, "height": 8 },
  "gauge": { "spacing": 1 },
  "grain": 0.05
}
