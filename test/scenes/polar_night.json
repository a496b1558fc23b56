{
  "basin": { "length": 2, "width": 2, "depth": 2 },
  "ledges": [{ "name": "shelf", "x": [0, 1], "y": [0, 2], "depth": 1, "thickness": 0.4 }],
  "site": { "latitude": 78.2, "longitude": 15.6, "utc_offset": 1, "date": "2027-12-21" },
  "day": {},
  "sun": { "elevation": 60, "azimuth": 180 },
  "ripples": [
    { "wavelength": 1, "height": 0.06, "heading": 90 },
    { "wavelength": 0.8, "height": 0.03, "heading": 10, "phase": 40 }
  ],
  "loop": { "frames": 1 },
  "view": { "width": 8, "height": 8 },
  "gauge": { "spacing": 1, "patch": 2 },
  "grain": 0.1
}
