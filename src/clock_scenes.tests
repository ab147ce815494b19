// These tests run the real main on a simulated machine whose clock is slow, goes back or jumps.
import server/scenarios { move_clock, read_file, wait, write_file }
import ./samples { down }
import ./scene_helpers {
  all_files, expect_orders, expect_shown, in_shed, open, orders_file, press, quit, run_until,
  set_clock, start_panel, words_on,
}
import ./sheds { by_hand, mint, with_relay }

with scenarios

const record = "shed/lamps/2027-01-15.json"

test "a restart with a slow clock doesn't plan minutes that have already burned" {
  in_shed(mint, from: 9h, () => {
    write_file(record, `{"burned":{"North":["09:00-09:30"],"Old":["05:00-06:00"]}}`)
    app = open("shed")
    expect_shown(app, "lamps 3.0")
    expect_shown(app, "no lamp is scheduled before 09:30")
    expect (read_file(record) else "").contains(`"Old":["05:00-06:00"]`)
  })
}

test "a slow clock that's put right earns the lamps no minute that was never shown" {
  in_shed(mint, from: 9h, () => {
    write_file(record, `{"burned":{"North":["09:00-09:30"]}}`)
    app = open("shed")
    expect_shown(app, "on in 0:29:")
    (jump, shown) = each((1h, "15 January 2027 10:00"), (24h, "16 January 2027 09:00"))
    move_clock(jump)
    expect_shown(app, shown)
    expect read_file(record) == `{"burned":{"North":["09:00-09:30"]}}` + "\n"
  })
}

test "a clock that goes back is reported, and no lamp is shown as on meanwhile" {
  in_shed(mint, from: 9h, () => {
    app = open("shed")
    expect_shown(app, "on until 10:00")
    move_clock(-6h)
    expect_shown(app, "The clock went back, so no lamp is scheduled before 09:00.")
    expect_shown(app, "on in 5:59:")
  })
}

test "when the clock goes back, no lamp is named until it has caught up" {
  in_shed(with_relay, () => {
    app = start_panel()
    run_until(16h + 30m + 10s)
    expect_orders([("B", "16:32")])
    set_clock(12h)
    for minute in 12 * 60..16 * 60 + 30 {
      run_until(1m * minute + 1s)
      expect_orders([])
    }

    run_until(16h + 30m)
    expect_orders([("B", "16:32")])
    press(app, "l", "B Cress 30 min")
  })
}

test "on an earlier date, the countdowns run to when the clock will have caught up" {
  in_shed(mint, from: 9h, () => {
    app = open("shed")
    expect_shown(app, "on until 10:00")
    (jump, shown) = each((-24h + 30m, "on in 23:29:"), (-24h * 400, "on at 09:00"))
    move_clock(jump)
    expect_shown(app, shown)
    expect_shown(app, "until lamp North is needed, at 09:00")
  })
}

test "a clock that goes back to yesterday lights no lamp, and credits none" {
  in_shed(with_relay, () => {
    app = start_panel()
    run_until(6h)
    before = all_files()
    set_clock(-23h)
    wait(300ms)
    press(app, "l{down}b", "A Basil 300 min off ▸ B Cress 0 min on at 16:00")
    for minute in 0..=10 {
      set_clock(-23h + 1m * minute)
      wait(300ms)
      expect all_files() == before
    }

    expect_orders([])
    expect_shown(app, "14 January 2027 01:10 The clock went back")
    expect_shown(app, "no lamp is scheduled before 06:00 on 15 January 2027.")

    set_clock(6h + 10m)
    press(app, "l", "3.6 of 3.6 enough")
    press(app, "s", "Lamp 16:00-21:00 300 25.00 B, over Cress ↑↓")
    expect not words_on(app).contains("went back")
  })
}

test "a clock that's put back across midnight holds the lamps until it has caught up" {
  in_shed(with_relay, () => {
    app = start_panel()
    run_until(10m + 30s)
    for minute in -50..10 {
      set_clock(1m * minute + 30s)
      wait(300ms)
      expect_orders([])
    }

    press(app, "l", "The clock went back")
    expect_shown(app, "A Basil 10 min on at 00:10")
    run_until(10m)
    expect_orders([("A", "00:12")])
    run_until(5h)
    expect_shown(app, "A Basil 300 min off")
    expect read_file("shed/lamps/2027-01-14.json") is none
  })
}

test "when the clock jumps forward, a lamp is credited with just its last order" {
  in_shed(with_relay, () => {
    app = start_panel()
    (jump, shown) = each((1h, "15 January 2027 01:00"), (25h, "16 January 2027 01:00"))
    set_clock(jump)
    expect_shown(app, shown)
    expect read_file(record) == `{"burned":{"A":["00:00-00:02"],"B":[]}}` + "\n"
  })
}

test "a clock that strayed to a later date holds the lamps until a restart" {
  in_shed(with_relay, () => {
    first = start_panel()
    run_until(10m + 30s)
    set_clock(36h)
    expect_shown(first, "16 January 2027 12:00")
    set_clock(15m)
    expect_shown(first, "15 January 2027 00:15 The clock went back")
    expect_shown(first, "If the clock is right now, restart the panel.")
    expect_orders([])
    quit(first)

    // The orders for 00:10 and 00:11 had been given before the jump.
    press(start_panel(), "l", "A Basil 12 min on until 05:00")
    expect_orders([("A", "00:17")])
  })
}

test "a clock that strays to another date and back loses none of the day's light" {
  in_shed(mint, from: 9h, () => {
    write_file(record, `{"burned":{"North":["05:00-05:10"]}}`)
    write_file("shed/sensor.log", "2027-01-15T08:50:00Z 1000\n")
    app = open("shed")
    expect_shown(app, "daylight 0.6 ▓ lamps 1.0")
    if each(true, false) {
      move_clock(24h)
      expect_shown(app, "daylight 0.0 ▓ lamps 0.0")
      move_clock(-24h)
      expect_shown(app, "restart the panel")
      app.type_text("q")
      expect_shown(open("shed"), "daylight 0.6 ▓ lamps 1.1")
    } else {
      move_clock(-24h)
      expect_shown(app, "The clock went back")
      move_clock(24h)
      expect_shown(app, "on until 10:00")
      expect_shown(app, "daylight 0.6 ▓ lamps 1.0")
    }
  })
}

// Where the clock is set to, from the latest time that it has shown.
data Setting { day: DayAway, minutes: i8 }

table DayAway | days: Int {
  same        | 0
  next        | 1
  last        | -1
  long_ago    | -20_000
}

fn records() -> Map<Text, List<u8>> { all_files().filter((path, _) => path != orders_file) }

// Both lamps are needed at every hour, so any minute that's taken for the present lights them.
test "wherever the clock is set, the lamps are on only at the latest time that it has shown" (
  settings: [Setting; 4],
  has_relay: Bool,
) {
  needy = (if has_relay { with_relay } else { by_hand })
    .replace(`"05:00-00:00"`, "")
    .replace(`"target": 3.6`, `"target": 400`)
    .replace(`"target": 1.8`, `"target": 400`)
  in_shed(needy, () => {
    var latest = 0
    app = start_panel()
    app.type_text("l")
    for setting in settings {
      minute = latest + 1440 * setting.day.days + setting.minutes
      before = records()
      set_clock(1m * minute)
      wait(300ms)
      is_behind = minute < latest
      latest = max(latest, minute)
      if is_behind { app.type_text("b") }
      wait(300ms)

      shown = words_on(app)
      expect shown.contains("The clock went back") == is_behind
      for text in ["on until", "goes off"] { expect shown.contains(text) == not is_behind }
      expect not shown.contains("work light until")
      expect (read_file(orders_file) else "").contains(`"A"`) == (has_relay and not is_behind)

      if is_behind { expect records() == before }
    }
  })
}
