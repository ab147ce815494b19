// These tests run the real main on a simulated machine, in a greenhouse that has a relay.
import io
import json
import sim
import time
import server/scenarios {
  CommandResult, main_host, power_loss, read_file, remove_file, run_command, set_disk_fault, wait,
  write_file,
}
import ./clock { Minute, minute_of, spans_of }
import ./samples { down, up }
import ./scene_helpers {
  all_files, expect_all_shown, expect_orders, expect_shown, in_shed, open, orders_file, press, quit,
  run_until, set_clock, start_panel, words_on,
}
import ./sheds { by_hand, with_relay }

with scenarios

const refusal = CommandResult {
  exit_code: 1,
  stderr: "enough-light: another panel is running on this folder\n",
}

test "a second panel is refused, a demo isn't, and neither changes a file" {
  in_shed(with_relay, () => {
    _ = start_panel()
    run_until(5m)
    before = all_files()
    expect run_command("shed", has_terminal: true) == refusal

    demo = open("shed --demo 2027-01-15")
    press(demo, "lo", "out of service")
    quit(demo)
    expect all_files() == before
    expect_orders([("A", "00:07")])
  })
}

test "a panel that has ended, in any way, doesn't keep the next from starting" {
  in_shed(with_relay, () => {
    first = start_panel()
    match each("q", "kill", "power") {
      "q" => first.type_text("q")
      "kill" => first.signal(:kill)
      else => power_loss()
    }

    _ = first.wait_for_exit(1s)
    expect_shown(start_panel(), "on until 05:00")
  })
}

test "of three panels that start at once, just one runs" {
  in_shed(with_relay, () => {
    panels = [open("shed"), open("shed"), open("shed")]
    expect panels.filter_map(app => app.wait_for_exit(1s)) == [1, 1]
  })
}

test "adding or removing the relay while a panel runs doesn't let a second one in" {
  (before, after) = each((by_hand, with_relay), (with_relay, by_hand))
  in_shed(before, () => {
    _ = start_panel()
    write_file("shed/greenhouse.json", after)
    expect run_command("shed", has_terminal: true) == refusal
  })
}

test "the orders follow the schedule through the day, and the beds get their light" {
  in_shed(with_relay, () => {
    app = start_panel()
    expect read_file(orders_file) == `{"on_until":{"A":"2027-01-15T00:02:00Z"}}` + "\n"
    for (time, until) in [(1m, "00:03"), (4h + 58m, "05:00"), (4h + 59m, "05:00")] {
      run_until(time)
      expect_orders([("A", until)])
    }

    run_until(5h)
    expect_orders([])
    run_until(16h)
    expect_orders([("B", "16:02")])
    run_until(21h)
    expect_all_shown(app, ["3.6 of 3.6 enough", "1.8 of 1.8 enough", "75 kr so far, 0 kr to come"])
  })
}

test "without a relay the day ends the same, and there are no orders" {
  in_shed(by_hand, () => {
    app = start_panel()
    run_until(21h)
    expect_all_shown(app, ["3.6 of 3.6 enough", "1.8 of 1.8 enough", "75 kr so far, 0 kr to come"])

    quit(app)
    expect read_file(orders_file) is none
  })
}

test "a panel with no terminal gives no orders" {
  in_shed(with_relay, () => {
    expect run_command("shed").exit_code == 1 and read_file(orders_file) is none
  })
}

test "while the orders can't be saved, the panel says so first, and credits just the last ones" {
  in_shed(with_relay, () => {
    app = start_panel()
    run_until(30s)
    set_disk_fault(each(:full, :error))
    run_until(1h)
    expect_shown(app, "01:00 Can't switch the lamps: \"shed/lamps/orders.json\": ")
    press(app, "l", "A Basil 2 min")
    expect_shown(app, "Basil by 0.7 mol")

    run_until(1h + 30s)
    set_disk_fault(:ok)
    run_until(1h + 1m)
    expect not words_on(app).contains("Can't")
    expect_orders([("A", "01:03")])
  })
}

test "a lamp that's taken out loses its order at once, and gets one when it's put back" {
  in_shed(with_relay, () => {
    app = start_panel()
    run_until(1h)
    press(app, "l", "A Basil 60 min on until 05:00 B Cress 0 min on at 16:00")
    press(app, "o", "A Basil 60 min out of service")
    expect_orders([])
    expect_all_shown(app, ["Basil by 2.9 mol", "until lamp B is needed, at 16:00"])

    run_until(2h)
    press(app, "o", "A Basil 60 min on until 05:00")
    expect_orders([("A", "02:02")])
    expect_shown(app, "Basil by 0.8 mol")
  })
}

test "a new target reaches the orders within a second" {
  in_shed(with_relay, () => {
    start_panel().type_text(down + "+".repeat(14))
    wait(1s)
    expect_orders([("A", "00:02"), ("B", "00:02")])
  })
}

test "an order ends at midnight, and the new day's follow" {
  in_shed(with_relay.replace(`"target": 1.8`, `"target": 20`), () => {
    app = start_panel()
    run_until(24h - 1m)
    expect_orders([("B", "00:00")], day: 16)
    run_until(24h)
    expect_orders([("A", "00:02"), ("B", "00:02")], day: 16)
    press(app, "{down}", "yesterday 8.6")
    expect read_file("shed/lamps/2027-01-15.json")
      == `{"burned":{"A":["00:00-05:00"],"B":["00:00-24:00"]}}` + "\n"
  })
}

test "a panel that's told to stop names no lamp, and what burns after a kill goes uncounted" {
  in_shed(with_relay, () => {
    first = start_panel()
    run_until(10m + 30s)
    how = each("q", "Ctrl-C", "term", "int", "hup", "quit", "kill")
    match how {
      "q" => first.type_text("q")
      "Ctrl-C" => first.type_text("\x03")
      "term" => first.signal(:term)
      "int" => first.signal(:int)
      "hup" => first.signal(:hup)
      "quit" => first.signal(:quit)
      else => first.signal(:kill)
    }

    expect first.wait_for_exit(1s) is not none
    if how == "kill" { expect_orders([("A", "00:12")]) } else { expect_orders([]) }

    set_clock(1h)
    second = start_panel()
    expect_orders([("A", "01:02")])
    press(second, "l", "A Basil 10 min")
    expect_shown(second, "Basil by 0.6 mol")
  })
}

test "a minute that ends just before q is recorded" {
  in_shed(with_relay, () => {
    app = start_panel()
    set_clock(1m)
    quit(app)
    press(start_panel(), "l", "A Basil 1 min")
  })
}

test "a signal in the middle of any save leaves no lamp named, and loses no minute" {
  in_shed(with_relay, () => {
    app = start_panel()
    (_, sent) = sim.pause_at_file_operation(
      each(1..=50),
      1s,
      () => {
        set_clock(1m)
        wait(2s)
      },
      _ => app.signal(:term),
    )
    expect sent is not none and app.wait_for_exit(2s) is not none
    expect_orders([])
    press(start_panel(), "l", "A Basil 1 min")
  })
}

test "a panel that can't switch the lamps off says so as it quits" {
  in_shed(with_relay, () => {
    app = start_panel()
    set_disk_fault(:full)
    quit(app)
    expect app.stderr().contains("enough-light: Can't switch the lamps: ")
    expect_orders([("A", "00:02")])
  })
}

test "orders that reach the file count, even if their save fails afterward" {
  in_shed(with_relay, () => {
    app = start_panel()
    set_disk_fault(:error_after(each(0..6)), optional: true)
    press(app, "lo", "out of service")
    is_named = (read_file(orders_file) else "").contains(`"A"`)
    set_clock(1m)
    expect_shown(app, "00:01")
    expect_shown(app, if is_named { "A Basil 1 min" } else { "A Basil 0 min" })
  })
}

test "orders that take too long to save earn nothing" {
  in_shed(with_relay, () => {
    app = start_panel()
    press(app, "lo", "out of service")

    // The lamp is put back, and its orders have run out by the time that they're saved.
    set_disk_fault(:slow(2m))
    app.type_text("o")
    wait(9m)
    expect_orders([("A", "00:02")])
    set_disk_fault(:ok)
    app.type_text("q")
    expect app.wait_for_exit(5m) == 0
    press(start_panel(), "l", "A Basil 0 min")
  })
}

test "a panel that can't use lamps/ at first takes the lock later, unless another has" {
  in_shed(with_relay, () => {
    write_file("shed/lamps", "")
    panels = [start_panel(), start_panel()]
    for app in panels { expect_shown(app, "00:00 Can't switch the lamps") }

    remove_file("shed/lamps")
    wait(1s)
    expect_orders([("A", "00:02")])
    [second] = panels.filter(app => words_on(app).contains("Can't switch the lamps: another panel"))
      else panic("just one has the lock")
    quit(second)
    expect_orders([("A", "00:02")])
  })
}

test "if lamps/ is removed, the panel makes it again, and still keeps a second out" {
  in_shed(with_relay, () => {
    _ = start_panel()
    main_host().run_function(() => io.remove_tree("shed/lamps") catch _ { panic("it's there") })
    run_until(1m)
    expect_orders([("A", "00:03")])
    expect run_command("shed", has_terminal: true) == refusal
  })
}

type Step = next_minute | jump | toggle_a | toggle_b | work_light | fill_disk | free_disk

// Both lamps are needed, and Basil's night begins at 05:00. This test plays the relay: it goes by
// the file alone, and notes each minute that ends with a lamp on.
test "whatever is pressed or fails, the record has just the minutes that the relay gave" (
  steps: [Step; 12],
) {
  in_shed(with_relay.replace(`"target": 1.8`, `"target": 20`), () => {
    var minute = 4 * 60 + 56, given = [List<Minute>(), List<Minute>()]
    set_clock(1m * minute)
    app = start_panel()
    app.type_text("l")
    for step in steps {
      file = json.parse(read_file(orders_file) else panic("there are orders"))
      passed = if step is :jump { 3 } else if step is :next_minute { 1 } else { 0 }
      for lamp, name in ["A", "B"] {
        stamp = file.at("on_until").at(name).opt_text() else continue
        end = minute_of(time.parse(stamp) else panic("that's a time"))
        expect end <= minute + 2 and (name == "B" or end <= 5 * 60)
        for lit in minute..min(end, minute + passed) { given[lamp].push(lit) }
      }

      minute += passed
      match step {
        :next_minute | :jump => set_clock(1m * minute)
        :toggle_a => app.type_text("{up}o")
        :toggle_b => app.type_text("{down}o")
        :work_light => app.type_text("b")
        :fill_disk => set_disk_fault(:full, optional: true)
        :free_disk => set_disk_fault(:ok)
      }

      wait(300ms)
    }

    set_disk_fault(:ok)
    quit(app)
    [first, second] = given.map(minutes => json.encode(spans_of(minutes))) else panic("two lamps")
    expect read_file("shed/lamps/2027-01-15.json")
      == "\{\"burned\":\{\"A\":{first},\"B\":{second}}}\n"
  })
}
