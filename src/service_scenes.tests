// These tests take lamps out of service in the real main, on a simulated machine.
import server/scenarios { power_loss, read_file, remove_file, set_disk_fault, write_file }
import ./samples { down, up }
import ./scene_helpers {
  expect_all_shown, expect_orders, expect_shown, in_shed, open, press, quit, run_until, set_clock,
  start_panel, words_on,
}
import ./sheds { by_hand, with_relay }

with scenarios

const record = "shed/lamps/service.json"

test "a lamp stays out through a restart and midnight, and what it burned still counts" {
  in_shed(each(by_hand, with_relay), () => {
    first = start_panel()
    run_until(1h)
    press(first, "l", "A Basil 60 min on until 05:00 B Cress 0 min on at 16:00")
    press(first, "o", "A Basil 60 min out of service")
    if each(true, false) { first.signal(:kill) } else { power_loss() }
    expect read_file(record) == `{"out_of_service":["A"]}` + "\n"

    second = start_panel()
    expect_all_shown(second, ["1 lamp out of service", "10 kr so far", "Basil by 2.9 mol"])
    expect not second.terminal_output().contains("on until")
    set_clock(24h)
    expect_shown(second, "Basil by 3.6 mol")
  })
}

test "a change is saved even if q comes right after it" {
  in_shed(by_hand, () => {
    app = start_panel()
    app.type_text("loq")
    expect app.wait_for_exit(1s) == 0
    expect_shown(start_panel(), "1 lamp out of service")
  })
}

test "a change is saved even if Ctrl-C comes right after it" {
  in_shed(by_hand, () => {
    app = start_panel()
    app.type_text(each("lo", "looo", "lo{down}oo") + "\x03")
    expect app.wait_for_exit(1s) == 130 and read_file(record) == `{"out_of_service":["A"]}` + "\n"
  })
}

// The panel's timer hasn't had a beat since the clock was set.
test "o in a minute's first instant leaves the credit for the minute before" {
  in_shed(each(by_hand, with_relay), () => {
    app = start_panel()
    set_clock(1m)
    press(app, "lo", "A Basil 1 min out of service")
    set_clock(2m)
    press(app, "o", "A Basil 1 min on until 05:00")
  })
}

test "two panels follow each other's changes, even while the clock is behind" {
  in_shed(by_hand, from: 1h, () => {
    (first, second) = (start_panel(), start_panel())
    set_clock(each(1h, 30m))
    first.type_text("lol")
    second.type_text("l{down}ol")
    for app in [first, second] { expect_shown(app, "2 lamps out of service") }

    second.type_text("l{up}ol")
    expect_shown(first, "1 lamp out of service")
    expect read_file(record) == `{"out_of_service":["B"]}` + "\n"
  })
}

test "a change that can't be saved takes effect, is reported, and is saved later" {
  in_shed(by_hand, () => {
    app = start_panel()
    set_disk_fault(each(:full, :error))
    press(app, "lol", "Can't save which lamps are in service")
    run_until(2m)
    expect_shown(app, "1 lamp out of service")
    expect_shown(app, "Basil by 3.6 mol")

    set_disk_fault(:ok)
    run_until(3m)
    expect not words_on(app).contains("Can't")
    expect read_file(record) == `{"out_of_service":["A"]}` + "\n"
  })
}

test "a damaged file is reported and left alone, and is taken up once it's mended" {
  in_shed(by_hand, () => {
    damaged = each("", `{}`, `{"out_of_service":["A"`, `{"out_of_service":["A"],"more":1}`)
    write_file(record, damaged)
    app = start_panel()
    expect_shown(app, "Can't read which lamps are in service: lamps/service.json is damaged.")
    expect_shown(app, "2 lamps out of service")

    // A is put back and taken out again, and B is put back.
    press(
      app,
      "loo{down}ol",
      "Can't save which lamps are in service: lamps/service.json is damaged.",
    )
    run_until(2m)
    expect_shown(app, "1 lamp out of service")
    expect read_file(record) == damaged

    write_file(record, `{"out_of_service":["Gone","B"]}`)
    expect_shown(app, "Following sensor.log")
    press(app, "l", "A Basil 0 min out of service ▸ B Cress 0 min on at 16:00")
    expect read_file(record) == `{"out_of_service":["Gone","A"]}` + "\n"
  })
}

test "a restart on a damaged list takes every lamp out, until that's mended or removed" {
  description = each(by_hand, with_relay)
  in_shed(description, () => {
    first = start_panel()
    first.type_text("loq")
    expect first.wait_for_exit(1s) == 0
    cut_short = `{"out_of_service":["A"`
    write_file(record, cut_short)

    app = start_panel()
    if description == with_relay { expect_orders([]) }
    press(app, "l", "A Basil 0 min out of service B Cress 0 min out of service")
    expect_shown(app, "Basil by 3.6, Cress by 1.8 mol")
    expect_shown(app, "lamps/service.json is damaged. Every lamp was taken out, to be safe.")
    expect not app.terminal_output().contains("on until")

    if each(true, false) {
      press(app, "{down}ols", "Lamp 16:00-21:00 300 25.00 B, over Cress ↑↓")
      press(app, "sl{up}", "A Basil 0 min out of service B Cress 0 min on at 16:00")
    }

    run_until(1m)
    expect read_file(record) == cut_short
    if each(true, false) {
      write_file(record, `{"out_of_service":["A"]}`)
      expect_shown(app, "A Basil 0 min out of service B Cress 0 min on at 16:00")
    } else {
      remove_file(record)
      expect_shown(app, "A Basil 0 min on until 05:00 B Cress 0 min on at 16:00")
    }

    expect_shown(app, "Following sensor.log")
  })
}

test "a lamp that was put back stays a work light when the list is mended to name it" {
  in_shed(with_relay, from: 6h, () => {
    write_file(record, "oops")
    app = start_panel()
    press(app, "l{down}b", "▸ B Cress 0 min out of service")
    press(app, "o", "▸ B Cress 0 min on at 16:00")
    press(app, "b", "▸ B Cress 0 min work light until 06:30")
    run_until(6h + 10m)
    write_file(record, `{"out_of_service":["B"]}`)
    expect_shown(app, "A Basil 0 min off ▸ B Cress 10 min work light until 06:30")
    expect read_file(record) == `{"out_of_service":[]}` + "\n"
  })
}

test "damage to the file doesn't put a running panel's lamp back" {
  in_shed(by_hand, () => {
    app = start_panel()
    press(app, "lol", "1 lamp out of service")
    write_file(record, "oops")
    expect_shown(app, "is damaged")
    expect_shown(app, "1 lamp out of service")
  })
}

test "a file in place of lamps/ is no list, so it takes no lamp out" {
  in_shed(by_hand, () => {
    write_file("shed/lamps", "")
    press(start_panel(), "l", "A Basil 0 min on until 05:00 B Cress 0 min on at 16:00")
  })
}

test "a demo starts with every lamp in service, and saves nothing" {
  in_shed(by_hand, () => {
    write_file(record, `{"out_of_service":["A"]}`)
    demo = open("shed --demo 2027-01-15")
    press(demo, "l", "on until 05:00")
    press(demo, "{down}ol", "1 lamp out of service")
    quit(demo)
    expect read_file(record) == `{"out_of_service":["A"]}`
  })
}
