{
  "basin": { "length": 18, "width": 5, "depth": 6 },
  "sun": { "elevation": 70, "azimuth": 180 },
  "ripples": [
    { "wavelength": 1, "height": 0.03, "heading": 90, "phase": 0 },
    { "wavelength": 0.9, "height": 0.03, "heading": 90, "phase": 120 }
  ],
  "loop": { "frames": 2 },
  "view": { "width": 8, "height": 8 },
  "gauge": { "spacing": 1 },
  "grain": 0.1
}
