{
  "basin": { "length": 3, "width": 2, "depth": 5 },
  "site": { "latitude": 42.78, "longitude": 8.75, "utc_offset": 2, "date": "2027-06-21" },
  "day": { "from": "07:45", "to": "16:15", "every": 180 },
  "sun": { "elevation": 60, "azimuth": 110 },
  "ripples": [
    { "wavelength": 1, "height": 0.06, "heading": 90, "period": 4 },
    { "wavelength": 0.8, "height": 0.03, "heading": 10, "phase": 40, "period": 2 }
  ],
  "loop": { "frames": 6 },
  "view": { "width": 8, "height": 8 },
  "gauge": { "spacing": 1, "patch": 2 },
  "grain": 0.1
}
