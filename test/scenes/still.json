{
  "basin": { "length": 3, "width": 2, "depth": 3 },
  "sun": { "elevation": 60, "azimuth": 110 },
  "ripples": [],
  "loop": { "frames": 1 },
  "view": { "width": 8, "height": 8 },
  "gauge": { "spacing": 1, "patch": 2 },
  "grain": 0.1
}
