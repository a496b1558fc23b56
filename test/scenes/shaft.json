{
  "basin": { "length": 1, "width": 1, "depth": 40 },
  "sun": { "elevation": 60, "azimuth": 180 },
  "ripples": [],
  "loop": { "frames": 1 },
  "view": { "width": 8, "height": 8 }
}
