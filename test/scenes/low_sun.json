{
  "basin": { "length": 3, "width": 2, "depth": 3 },
  "ledges": [{ "name": "shelf", "x": [2, 3], "y": [0, 2], "depth": 1, "thickness": 0.1 }],
  "line": { "x": 1.5, "y": 1, "length": 2.5 },
  "sun": { "elevation": 2, "azimuth": 250 },
  "ripples": [{ "wavelength": 1, "height": 0.08, "heading": 90, "phase": 0 }],
  "loop": { "frames": 1 },
  "view": { "width": 8, "height": 8 },
  "gauge": { "spacing": 1, "patch": 2 },
  "grain": 0.1
}
