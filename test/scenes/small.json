{
  "basin": { "length": 2, "width": 1, "depth": 3 },
  "steps": [{ "name": "step", "x": [0, 0.5], "y": [0, 1], "depth": 1 }],
  "ledges": [{ "name": "shelf", "x": [1.5, 2], "y": [0.5, 1], "depth": 1, "thickness": 0.2 }],
  "line": { "x": 1, "y": 0.5, "length": 2, "thickness": 0.03 },
  "sun": { "elevation": 50, "azimuth": 200 },
  "ripples": [{ "wavelength": 0.7, "height": 0.05, "heading": 80 }],
  "loop": { "seconds": 0.7, "frames": 3 },
  "view": { "width": 16, "height": 10 },
  "gauge": { "spacing": 0.25, "patch": 1.4 },
  "grain": 0.05
}
