// These tests follow a lamp after its work light, in the real main on a simulated machine. The
// price is the same all day, so a lamp that carried on would cost no more than one that waited.
import server/scenarios { wait }
import ./samples { down }
import ./scene_helpers {
  expect_all_shown, expect_orders, expect_shown, in_shed, press, run_until, start_panel,
}
import ./sheds { by_hand, with_relay }

with scenarios

test "a work light goes out when it ends, though its lamp is needed later at that price" {
  description = each(with_relay, by_hand)
  in_shed(description, from: 6h, () => {
    app = start_panel()
    press(app, "l{down}b", "until lamp B goes off, at 06:30")
    press(
      app,
      "ls",
      "Lamp 06:00-06:30 30 2.50 B, over Cress 16:30-21:00 270 22.50 B, over Cress ↑↓",
    )
    press(app, "sl", "work light until 06:30")
    if each(true, false) {
      run_until(6h + 30m)
      expect_shown(app, "B Cress 30 min on at 16:30")
    } else {
      run_until(6h + 5m + 30s)
      press(app, "b", "B Cress 5 min on at 16:05")
      press(app, "ls", "Lamp 16:05-21:00 295 24.58 B, over Cress ↑↓")
    }

    wait(1s)
    if description == with_relay { expect_orders([]) }
  })
}

test "a lamp that was on by the schedule stays on when its work light ends" {
  in_shed(each(with_relay, by_hand), from: 16h, () => {
    app = start_panel()
    run_until(16h + 10m)
    press(app, "l{down}b", "work light until 16:40")
    run_until(16h + 15m + 30s)
    press(app, "b", "B Cress 15 min on until 21:00")
  })
}

test "a work light that runs into its lamp's hours is followed by a pause" {
  in_shed(with_relay, () => {
    app = start_panel()
    run_until(15h + 50m)
    press(app, "l{down}bls", "15:50-16:20 30 2.50 B, over Cress 16:30-21:00 270 22.50 B, over")
    run_until(16h + 20m)
    expect_orders([])
    press(app, "sl", "B Cress 30 min on at 16:30")
    run_until(21h)
    expect_all_shown(app, ["B Cress 300 min off", "75 kr so far, 0 kr to come"])
  })
}
