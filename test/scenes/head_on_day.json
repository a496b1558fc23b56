{
  "basin": { "length": 4, "width": 3, "depth": 5 },
  "site": { "latitude": 42.78, "longitude": 8.75, "utc_offset": 2, "date": "2027-06-21" },
  "day": { "from": "10:45", "to": "16:15", "every": 180 },
  "sun": { "elevation": 60, "azimuth": 135 },
  "ripples": [
    { "wavelength": 1, "height": 0.04, "heading": 90 },
    { "wavelength": 1, "height": 0.04, "heading": 270 }
  ],
  "loop": {},
  "view": { "width": 8, "height": 8 },
  "gauge": { "spacing": 1, "patch": 2 },
  "grain": 0.1
}
