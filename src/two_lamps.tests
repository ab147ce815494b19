// A greenhouse in which to run the real main, from 00:00:00 on 15 January 2027. A is scheduled from
// 00:00 to 05:00, and B from 16:00 to 21:00.
import time
import server/scenarios { HostProcess, main_host, move_clock, wait }
import ./main
import ./scenes { expect_shown, open }

pub const by_hand = `
  {
    "name": "Shed", "latitude": 64, "longitude": -21,
    "prices": [10,10,10,10,10,10,10,10,10,10,10,10,10,10,10,10,10,10,10,10,10,10,10,10],
    "beds": [
      { "name": "Basil", "target": 3.6, "daylight_percent": 0, "dark": ["05:00-00:00"] },
      { "name": "Cress", "target": 1.8, "daylight_percent": 0, "dark": [] }
    ],
    "lamps": [
      { "name": "A", "watts": 1000, "over": "Basil", "light": 200 },
      { "name": "B", "watts": 500, "over": "Cress", "light": 100 }
    ]
  }
  `

pub const with_relay = by_hand.replace(`"name": "Shed",`, `"name": "Shed", "relay": true,`)

const midnight = time.Date { year: 2027, month: 1, day: 15 }.start_of_day()

pub fn in_shed(description: Str, scene: fn()) {
  files: [(Str, [u8]); 2] = [("shed/greenhouse.json", description), ("shed/sensor.log", "")]
  scenarios.run(main.main, autostart: false, files: files, () => {
    set_clock(0s)
    scene()
  })
}

fn clock_time() -> Duration { main_host().run_function(() => Clock.now()) - midnight }

// The clock moves by whole milliseconds, and mustn't stop short of a new minute.
pub fn set_clock(to: Duration) { move_clock(to - clock_time() + 1ms) }

// Lets time pass until the clock shows this, with a beat of the panel's timer in each minute.
pub fn run_until(end: Duration) {
  for minute in clock_time().seconds() / 60 + 1..=end.seconds() / 60 {
    set_clock(1m * minute)
    wait(300ms)
  }

  if end > clock_time() {
    set_clock(end)
    wait(300ms)
  }
}

pub fn start_panel() -> HostProcess {
  app = open("shed")
  expect_shown(app, "q quit")
  app
}

pub fn press(app: HostProcess, keys: Str, expected: Str) {
  app.type_text(keys)
  expect_shown(app, expected)
}
