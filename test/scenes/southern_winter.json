{
  "basin": { "length": 3, "width": 3, "depth": 3 },
  "ledges": [{ "name": "shelf", "x": [0, 3], "y": [2, 3], "depth": 1, "thickness": 0.4 }],
  "site": { "latitude": -33.8, "longitude": 140.02, "utc_offset": 9.5, "date": "2027-07-01" },
  "day": { "every": 240 },
  "sun": { "elevation": 90, "azimuth": 0, "width": 0 },
  "ripples": [],
  "loop": { "frames": 1 },
  "view": { "width": 8, "height": 8 },
  "gauge": { "spacing": 1, "patch": 2 },
  "grain": 0.1
}
