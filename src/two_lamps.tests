// A greenhouse for the scenes, with no daylight and one price all day. A is scheduled from 00:00 to
// 05:00, and B from 16:00 to 21:00.
pub const by_hand = `
  {
    "name": "Shed", "latitude": 64, "longitude": -21,
    "prices": [10,10,10,10,10,10,10,10,10,10,10,10,10,10,10,10,10,10,10,10,10,10,10,10],
    "beds": [
      { "name": "Basil", "target": 3.6, "daylight_percent": 0, "dark": ["05:00-00:00"] },
      { "name": "Cress", "target": 1.8, "daylight_percent": 0, "dark": [] }
    ],
    "lamps": [
      { "name": "A", "watts": 1000, "over": "Basil", "light": 200 },
      { "name": "B", "watts": 500, "over": "Cress", "light": 100 }
    ]
  }
  `

pub const with_relay = by_hand.replace(`"name": "Shed",`, `"name": "Shed", "relay": true,`)
