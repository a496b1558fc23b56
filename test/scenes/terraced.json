{
  "basin": { "length": 3, "width": 2, "depth": 7 },
  "steps": [
    { "name": "shallow", "x": [0, 1], "y": [0, 2], "depth": 1.5 },
    { "name": "deep", "x": [1, 3], "y": [0, 2], "depth": 2.4 }
  ],
  "sun": { "elevation": 70, "azimuth": 135 },
  "ripples": [{ "wavelength": 1, "height": 0.03, "heading": 90 }],
  "loop": { "frames": 1 },
  "view": { "width": 8, "height": 8 },
  "gauge": { "spacing": 1, "patch": 2 },
  "grain": 0.1
}
