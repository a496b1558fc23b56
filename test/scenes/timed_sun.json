{
  "basin": { "length": 3, "width": 2, "depth": 4 },
  "site": { "latitude": 27.65, "longitude": 34.27, "utc_offset": 2, "date": "2028-02-29", "turn": 250 },
  "sun": { "time": "14:20" },
  "ripples": [
    { "wavelength": 1, "height": 0.06, "heading": 90 },
    { "wavelength": 0.8, "height": 0.03, "heading": 10, "phase": 40 }
  ],
  "loop": { "frames": 1 },
  "view": { "width": 8, "height": 8 },
  "gauge": { "spacing": 1, "patch": 2 },
  "grain": 0.1
}
