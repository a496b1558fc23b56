{
  "basin": { "length": 10, "width": 4, "depth": 3 },
  "site": { "latitude": 0, "longitude": 0, "utc_offset": 0, "date": "2027-03-24" },
  "day": { "from": "09:00", "to": "15:00", "every": 120 },
  "sun": { "time": "12:00" },
  "ripples": [],
  "loop": { "frames": 1 },
  "view": { "width": 8, "height": 8 },
  "gauge": { "spacing": 1, "patch": 2 }
}
