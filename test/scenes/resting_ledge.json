{
  "basin": { "length": 3, "width": 2, "depth": 6 },
  "steps": [
    { "name": "first", "x": [0, 1], "y": [0, 2], "depth": 1 },
    { "name": "second", "x": [0.5, 1.5], "y": [0, 2], "depth": 1 },
    { "name": "low", "x": [1.5, 3], "y": [0, 2], "depth": 3 }
  ],
  "ledges": [{ "name": "slab", "x": [1.5, 3], "y": [0, 2], "depth": 2.5, "thickness": 0.5 }],
  "sun": { "elevation": 70, "azimuth": 135 },
  "ripples": [
    { "wavelength": 1, "height": 0.06, "heading": 90, "phase": 0 },
    { "wavelength": 0.8, "height": 0.03, "heading": 10, "phase": 40 }
  ],
  "loop": { "frames": 1 },
  "view": { "width": 8, "height": 8 },
  "gauge": { "spacing": 1, "patch": 2 },
  "grain": 0.1
}
