{
  "basin": { "length": 10, "width": 10, "depth": 10 },
  "sun": { "elevation": 60, "azimuth": 135 },
  "ripples": [],
  "loop": { "frames": 1 },
  "view": { "width": 8, "height": 8, "from": [5, 5, 5.5] },
  "gauge": { "spacing": 5, "patch": 2 },
  "grain": 0.2
}
