// The greenhouse.json files that the scenes share.

// The lamp gives 0.1 mol/m² a minute, and electricity is cheap from 09:00 to 10:00. It's far enough
// south for the sky to start to glow soon after 08:00.
pub const mint = `
  {
    "name": "Shed", "latitude": 50, "longitude": -11,
    "prices": [9,9,9,9,9,9,9,9,9,1,9,9,9,9,9,9,9,9,9,9,9,9,9,9],
    "beds": [{ "name": "Mint", "target": 30, "daylight_percent": 100, "dark": ["20:00-04:00"] }],
    "lamps": [{ "name": "North", "watts": 1000, "over": "Mint", "light": 1667 }]
  }
  `

// No daylight reaches these beds, and the price is the same all day. A is scheduled from 00:00 to
// 05:00, and B from 16:00 to 21:00.
pub const by_hand = `
  {
    "name": "Shed", "latitude": 64, "longitude": -21,
    "prices": [10,10,10,10,10,10,10,10,10,10,10,10,10,10,10,10,10,10,10,10,10,10,10,10],
    "beds": [
      { "name": "Basil", "target": 3.6, "daylight_percent": 0, "dark": ["05:00-00:00"] },
      { "name": "Cress", "target": 1.8, "daylight_percent": 0, "dark": [] }
    ],
    "lamps": [
      { "name": "A", "watts": 1000, "over": "Basil", "light": 200 },
      { "name": "B", "watts": 500, "over": "Cress", "light": 100 }
    ]
  }
  `

pub const with_relay = by_hand.replace(`"name": "Shed",`, `"name": "Shed", "relay": true,`)
