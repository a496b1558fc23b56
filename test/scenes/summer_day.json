{
  "basin": { "length": 4, "width": 3, "depth": 5 },
  "steps": [{ "name": "step", "x": [0, 1], "y": [0, 3], "depth": 2 }],
  "ledges": [{ "name": "rest", "x": [2, 3.5], "y": [2, 3], "depth": 1, "thickness": 0.4 }],
  "line": { "x": 2.5, "y": 1, "length": 4, "thickness": 0.1 },
  "site": { "latitude": 42.78, "longitude": 8.75, "utc_offset": 2, "date": "2027-06-21" },
  "day": { "from": "01:45", "to": "16:15", "every": 180 },
  "sun": { "time": "12:15" },
  "ripples": [
    { "wavelength": 1, "height": 0.06, "heading": 90 },
    { "wavelength": 0.8, "height": 0.03, "heading": 10, "phase": 40 }
  ],
  "loop": { "frames": 2 },
  "view": { "width": 8, "height": 8 },
  "gauge": { "spacing": 1, "patch": 2 },
  "grain": 0.1
}
