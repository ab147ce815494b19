{
  "name": "Hveragerði",
  "latitude": 64.0,
  "longitude": -21.19,
  "prices": [
    9.5, 8.0, 8.0, 8.0, 8.0, 9.5, 12.0, 17.0, 21.0, 21.0, 18.0, 16.0,
    14.0, 14.0, 14.0, 16.0, 19.0, 24.0, 24.0, 21.0, 16.0, 13.0, 11.0, 9.5
  ],
  "beds": [
    { "name": "Tomatoes", "target": 18.0, "daylight_percent": 75, "dark": ["22:00-03:00"] },
    { "name": "Basil", "target": 12.0, "daylight_percent": 70, "dark": ["23:00-04:00"] },
    { "name": "Lettuce", "target": 10.0, "daylight_percent": 60, "dark": ["00:00-05:00"] },
    { "name": "Strawberries", "target": 12.5, "daylight_percent": 70, "dark": ["19:00-07:00"] }
  ],
  "lamps": [
    { "name": "West", "watts": 1000, "over": "Tomatoes", "light": 300, "spill": { "Basil": 45 } },
    { "name": "Middle", "watts": 600, "over": "Basil", "light": 200,
      "spill": { "Tomatoes": 30, "Lettuce": 40 } },
    { "name": "Low", "watts": 400, "over": "Lettuce", "light": 160, "spill": { "Basil": 20 } },
    { "name": "East", "watts": 500, "over": "Strawberries", "light": 170,
      "spill": { "Lettuce": 25 } }
  ]
}
