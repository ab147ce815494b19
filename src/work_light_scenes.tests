// These tests switch on work lights in the real main, on a simulated machine.
import server/scenarios { HostProcess, wait }
import ./samples { down }
import ./scene_helpers {
  all_files, expect_all_shown, expect_orders, expect_shown, in_shed, open, press, quit, run_until,
  set_clock, start_panel, words_on,
}

with scenarios

// Electricity is half price from 16:00 to 21:00, so both lamps are scheduled then, for 80 kr.
const shed = `
  {
    "name": "Shed", "relay": true, "latitude": 64, "longitude": -21,
    "prices": [20,20,20,20,20,20,20,20,20,20,20,20,20,20,20,20,10,10,10,10,10,20,20,20],
    "beds": [
      { "name": "Basil", "target": 3.6, "daylight_percent": 0, "dark": [] },
      { "name": "Cress", "target": 1.8, "daylight_percent": 0, "dark": [] }
    ],
    "lamps": [
      { "name": "A", "watts": 1000, "over": "Basil", "light": 200 },
      { "name": "B", "watts": 600, "over": "Cress", "light": 100 }
    ]
  }
  `

const no_relay = shed.replace(`"relay": true, `, "")

// Starts the panel at midnight, and opens the page of lamps at this time.
fn lamps_at(time: Duration) -> HostProcess {
  app = start_panel()
  expect_shown(app, "0 kr so far, 80 kr to come")
  run_until(time)
  press(app, "l", "b work light")
  app
}

test "a work light comes on at once, and its light isn't bought again" {
  set_time_limit(120s)
  description = each(shed, no_relay)
  in_shed(description, () => {
    app = lamps_at(12h + 20s)
    press(app, "{down}b", "B Cress 0 min work light until 12:30")
    expect_shown(app, "until lamp B goes off, at 12:30")
    press(app, "ls", "12:00-12:30 30 6.00 B, over Cress")
    expect_all_shown(app, ["16:30-21:00 270 27.00 B, over Cress", ", 83 kr to come"])
    if description == shed {
      wait(1s)
      expect_orders([("B", "12:02")])
      run_until(12h + 29m)
      expect_orders([("B", "12:30")])
      run_until(12h + 30m)
      expect_orders([])
    }

    run_until(21h)
    press(app, "s", "1.8 of 1.8 enough")
    expect_shown(app, "83 kr so far, 0 kr to come")
  })
}

test "b again ends a work light, and so does taking its lamp out" {
  set_time_limit(120s)
  in_shed(shed, () => {
    app = lamps_at(12h + 20s)
    press(app, "{down}b", "work light until 12:30")
    run_until(12h + 10m + 30s)
    if each(true, false) {
      app.type_text("b")
    } else {
      press(app, "o", "B Cress 10 min out of service")
      run_until(12h + 15m)
      app.type_text("o")
    }

    expect_all_shown(app, ["B Cress 10 min on at 16:10", "2 kr so far, 79 kr to come"])
    wait(1s)
    expect_orders([])
    press(app, "ls", "16:10-21:00 290 29.00 B, over Cress")
  })
}

test "a work light's spill shortens its neighbor's hours" {
  spilling = shed
    .replace(`"target": 1.8`, `"target": 0`)
    .replace(`"light": 100`, `"light": 100, "spill": { "Basil": 40 }`)
  in_shed(spilling, () => {
    app = start_panel()
    run_until(12h)
    press(app, "s", "Lamp 16:00-21:00 300 50.00 A, over Basil ↑↓")
    app.type_text("sl{down}bls")
    expect_shown(
      app,
      "Lamp 12:00-12:30 30 6.00 B, over Cress 16:06-21:00 294 49.00 A, over Basil ↑↓",
    )
    expect_shown(app, ", 55 kr to come")
  })
}

test "a lamp that's on already may be a work light, at no extra cost" {
  set_time_limit(120s)
  in_shed(shed, () => {
    app = lamps_at(17h)
    press(app, "b", "A Basil 60 min work light until 17:30")
    expect_shown(app, "until lamp A goes off, at 21:00; 1 more switches")
    run_until(17h + 30m)
    expect_shown(app, "A Basil 90 min on until 21:00")
    run_until(21h)
    expect_shown(app, "80 kr so far, 0 kr to come")
  })
}

test "a work light is bought even when the beds have enough" {
  set_time_limit(120s)
  in_shed(shed, () => {
    app = lamps_at(22h)
    press(app, "b", "A Basil 300 min work light until 22:30")
    run_until(22h + 30m)
    expect_all_shown(app, ["A Basil 330 min off", "90 kr so far, 0 kr to come"])
    press(app, "l", "3.9 of 3.6 enough")
  })
}

test "a work light ends at midnight" {
  set_time_limit(120s)
  in_shed(shed, () => {
    app = lamps_at(23h + 45m)
    press(app, "{down}b", "B Cress 300 min work light until 24:00")
    run_until(24h - 1m)
    expect_orders([("B", "00:00")], day: 16)
    run_until(24h)
    expect_orders([])
    expect_shown(app, "B Cress 0 min on at 16:00")
  })
}

test "two lamps may be work lights at once, and a restart forgets them but not their light" {
  in_shed(shed, () => {
    first = lamps_at(12h)
    press(first, "b", "work light until 12:30")
    run_until(12h + 10m)
    press(first, "{down}b", "work light until 12:40")
    wait(1s)
    expect_orders([("A", "12:12"), ("B", "12:12")])
    expect_shown(first, "until lamp A goes off, at 12:30")
    run_until(12h + 20m + 30s)
    quit(first)

    set_clock(12h + 25m)
    press(start_panel(), "l", "A Basil 20 min on at 16:20 B Cress 10 min on at 16:10")
    expect_orders([])
  })
}

test "a demo has work lights too, and changes no file" {
  in_shed(shed, () => {
    before = all_files()
    demo = open("shed --demo 2027-01-15")
    press(demo, " lb", "A Basil 0 min work light until 00:30")
    expect_shown(demo, ", 85 kr to come")
    quit(demo)
    expect all_files() == before
  })
}

// The panel's timer hasn't had a beat since the clock was set.
test "a work light counts from the clock's minute, even in its first instant" {
  in_shed(each(shed, no_relay), () => {
    app = lamps_at(5m)
    set_clock(6m)
    press(app, "b", "A Basil 0 min work light until 00:36")
  })
}

test "the orders for a work light stop at the dark hours, in which b is refused" {
  in_shed(shed.replace(`"dark": []`, `"dark": ["00:10-00:15"]`), () => {
    app = lamps_at(0s)
    press(app, "b", "work light until 00:10")
    run_until(9m)
    expect_orders([("A", "00:10")])
    run_until(10m)
    press(app, "b", "No light in dark hours")
    wait(1s)
    expect_orders([])

    run_until(15m)
    expect_orders([])
    expect_shown(app, "A Basil 10 min on at 16:10")
    expect not words_on(app).contains("dark hours")
  })
}

test "while the clock is behind, no row shows a work light, and no minute is bought twice" {
  in_shed(shed, () => {
    app = lamps_at(0s)
    press(app, "b", "work light until 00:30")
    run_until(10m)
    set_clock(5m)
    press(app, "{down}b", "A Basil 10 min on at 00:10 ▸ B Cress 0 min on at 16:00")
    expect_orders([])

    run_until(10m)
    expect_shown(app, "A Basil 10 min work light until 00:30 ▸ B Cress 0 min on at 16:00")
    run_until(30m)
    expect_shown(app, "A Basil 30 min on at 16:30")
  })
}

test "a second panel counts a work light's minutes, and ends it by taking the lamp out" {
  in_shed(no_relay, () => {
    (first, second) = (lamps_at(0s), lamps_at(0s))
    press(first, "b", "work light until 00:30")
    run_until(10m)
    press(second, "o", "out of service")
    expect_shown(first, "A Basil 10 min out of service")
    second.type_text("o")
    run_until(11m)
    for app in [first, second] { expect_shown(app, "A Basil 10 min on at 16:10") }
  })
}
