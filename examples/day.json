{
  "basin": { "length": 13, "width": 9, "depth": 7 },
  "steps": [
    { "name": "upper step", "x": [0, 2], "y": [0, 9], "depth": 2.5 },
    { "name": "middle step", "x": [2, 4], "y": [0, 9], "depth": 4 },
    { "name": "lower step", "x": [4, 6], "y": [0, 9], "depth": 5.5 }
  ],
  "ledges": [
    { "name": "rest ledge", "x": [5.5, 9], "y": [7.5, 9], "depth": 3.25, "thickness": 0.25 },
    { "name": "breathing ledge", "x": [2.5, 4.5], "y": [8, 9], "depth": 0.6, "thickness": 0.2 }
  ],
  "line": { "x": 7.8, "y": 5.4, "length": 6.6, "thickness": 0.03 },
  "site": { "latitude": 43.7, "longitude": 7.3, "utc_offset": 2, "date": "2027-06-21" },
  "day": { "from": "08:00", "to": "20:00", "every": 120 },
  "sun": { "time": "12:30" },
  "ripples": [
    { "wavelength": 1.55, "height": 0.036, "heading": 20 },
    { "wavelength": 1.0, "height": 0.024, "heading": 95, "phase": 70 },
    { "wavelength": 0.95, "height": 0.02, "heading": 215, "phase": 200 },
    { "wavelength": 0.72, "height": 0.013, "heading": 330, "phase": 130 },
    { "wavelength": 0.67, "height": 0.011, "heading": 178, "phase": 310 },
    { "wavelength": 0.52, "height": 0.006, "heading": 62, "phase": 20 },
    { "wavelength": 0.39, "height": 0.0026, "heading": 298, "phase": 250 }
  ],
  "loop": { "seconds": 4, "frames": 1 },
  "view": { "from": [12.3, 0.6, 1.6], "toward": [6, 5.6, 4.2], "angle": 80 }
}
