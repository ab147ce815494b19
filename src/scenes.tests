// These tests run the real main on a simulated machine, for the demo, the log and the lamp record.
import sim
import server/scenarios {
  CommandResult, move_clock, power_loss, read_file, remove_file, run_command, set_disk_fault, wait,
  write_file,
}
import ./samples { down, left, right }
import ./scene_helpers {
  expect_all_shown, expect_shown, in_shed, open, press, quit, run_until, set_clock, start_panel,
  words_on,
}
import ./sheds { mint, with_relay }

with scenarios

const record = "shed/lamps/2027-01-15.json"

test "with no folder it shows a demo, whose keys work, and q quits" {
  in_shed(mint, from: 9h, () => {
    app = open("")
    expect_shown(app, "until lamp West is needed, at 04:00")
    app.type_text("w{right}")
    expect_shown(app, "Demo at 1200×, clear sky")
    app.type_text(left)
    expect_shown(app, "Demo at 300×")
    app.type_text(" ")
    expect_shown(app, "Demo paused")
    quit(app)
  })
}

test "a demo can show your own greenhouse on any date, and Ctrl-C isn't a success" {
  in_shed(mint, from: 9h, () => {
    app = open("shed --demo 2027-12-21")
    expect_shown(app, "Mint")
    expect_shown(app, "21 December 2027")
    app.type_text("\x03")
    expect app.wait_for_exit(1s) == 130
  })
}

test "a demo's speed stops at both ends, and its weather comes round again" {
  in_shed(with_relay, () => {
    app = open("shed --demo 2027-01-15")
    press(app, left.repeat(3) + "ww", "Demo at 1×, overcast sky.")
    press(app, right.repeat(5) + "w", "Demo at 3600×, changing sky.")
  })
}

test "a page ignores the other pages' keys, and Esc goes back to the beds" {
  in_shed(with_relay, () => {
    app = start_panel()
    press(app, "s", "↑↓ scroll s beds")
    app.type_text("l+")
    wait(1s)
    expect_shown(app, "↑↓ scroll s beds")
    press(app, "\x1b", "↑↓ bed +/- target")
    press(app, "l", "↑↓ lamp")
    app.type_text("s+")
    wait(1s)
    expect_all_shown(app, ["↑↓ lamp", ", 75 kr to come"])
    press(app, "l", "0.0 of 3.6 on course")
  })
}

test "a new target lasts through midnight, but not through a restart" {
  in_shed(with_relay, () => {
    first = start_panel()
    run_until(10m)
    press(first, "{down}++", "0.0 of 2.8 on course")
    run_until(24h)
    press(first, "s", "13:13-21:00 467 38.92 B, over Cress")
    quit(first)
    press(start_panel(), "s", "16:00-21:00 300 25.00 B, over Cress")
  })
}

test "the panel follows the sensor's log, and says what it couldn't use" {
  in_shed(mint, from: 9h, () => {
    app = open("shed")
    expect_shown(app, "min of daylight, which count as dark")
    write_file("shed/sensor.log", "2027-01-15T08:50:00Z 1000\nERR\n")
    expect_shown(app, "daylight 0.6")
    expect_shown(app, "Sensor 1000 µmol/m²/s")
    expect_shown(app, "Skipped line 2 of sensor.log")
  })
}

test "a reading that's corrected or deleted no longer counts" {
  in_shed(mint, from: 9h, () => {
    text = "2027-01-15T08:15:00Z 0\n2027-01-15T08:30:00Z 5000\n2027-01-15T08:45:00Z 0\n"
    write_file("shed/sensor.log", text)
    app = open("shed")
    expect_shown(app, "daylight 4.5")
    (wrong, mended, shown) = each(
      ("5000", "500", "daylight 0.4"),
      ("5000", "1000", "daylight 0.9"),
      ("2027-01-15T08:30:00Z 5000\n", "", "daylight 0.0"),
    )
    write_file("shed/sensor.log", text.replace(wrong, mended))
    expect_shown(app, shown)
  })
}

test "a reading is corrected and deleted, wherever it is in the log" {
  in_shed(mint, from: 12h, () => {
    (wrong, other) = ("2027-01-15T10:30:00Z 4000\n", "2027-01-15T11:05:00Z 10\n")
    text = each(other + wrong, wrong + other)
    write_file("shed/sensor.log", text)
    app = open("shed")
    expect_shown(app, "daylight 3.6")
    write_file("shed/sensor.log", text.replace("4000", "1000"))
    expect_shown(app, "daylight 0.9")
    write_file("shed/sensor.log", other)
    expect_shown(app, "daylight 0.0")
  })
}

test "a correction leaves the readings from before a rotation" {
  in_shed(mint, from: 12h, () => {
    write_file("shed/sensor.log", "2027-01-15T10:30:00Z 4000\n")
    app = open("shed")
    expect_shown(app, "daylight 3.6")
    write_file("shed/sensor.log", "2027-01-15T11:05:00Z 1000\n")
    expect_shown(app, "daylight 4.5")
    write_file("shed/sensor.log", "2027-01-15T11:05:00Z 0\n")
    expect_shown(app, "daylight 3.6")
  })
}

test "a deleted reading still helps to tell a rotation from a correction" {
  sunny_basil = with_relay.replace(`3.6, "daylight_percent": 0`, `3.6, "daylight_percent": 100`)
  in_shed(sunny_basil, from: 12h, () => {
    morning = "2027-01-15T10:30:00Z 4000\n"
    write_file("shed/sensor.log", morning + "2027-01-15T23:00:00Z 5\n")
    app = start_panel()
    expect_shown(app, "daylight 3.6")
    write_file("shed/sensor.log", morning)
    wait(1s)
    expect_shown(app, "daylight 3.6")
    write_file("shed/sensor.log", "2027-01-15T11:05:00Z 1000\n")
    expect_shown(app, "daylight 0.9")
  })
}

test "only daylight for which the sensor was silent is reported as missing" {
  in_shed(mint, from: 9h, () => {
    // The sky starts to glow some time after 08:00. A reading of zero is still a reading.
    readings = ["08:00", "08:15", "08:30", "08:45"].map(stamp => "2027-01-15T{stamp}:00Z 0\n")
    write_file("shed/sensor.log", readings.join(""))
    app = open("shed")
    expect_shown(app, "Following sensor.log")
    run_until(9h + 2m)
    expect_shown(app, "No readings for 2 min of daylight")
  })
}

test "the panel runs without its log, and says so until it's back" {
  in_shed(mint, from: 9h, () => {
    write_file("bare/greenhouse.json", mint)
    app = open("bare")
    expect_shown(app, "Can't read the sensor")
    expect_shown(app, "on until 10:00")
    write_file("bare/sensor.log", "2027-01-15T08:50:00Z 1000\n")
    expect_shown(app, "daylight 0.6")
    expect not words_on(app).contains("Can't read")
  })
}

test "the sensor isn't called silent just because it's past midnight" {
  in_shed(mint, from: 23h + 59m, () => {
    write_file("shed/sensor.log", "2027-01-15T23:55:00Z 3\n")
    app = open("shed")
    expect_shown(app, "Sensor 3 ")
    run_until(24h)
    expect_shown(app, "16 January 2027 00:00")
    expect_shown(app, "Sensor 3 ")
  })
}

test "a new day takes up the readings that are already in the log" {
  in_shed(mint, from: 9h, () => {
    write_file("shed/sensor.log", "2027-01-16T08:50:00Z 1000\n")
    app = open("shed")
    expect_shown(app, "daylight 0.0")
    move_clock(24h)
    expect_shown(app, "daylight 0.6")
  })
}

test "lamp light outlasts a kill or a power cut, and none is counted for the time that the panel was off" {
  in_shed(mint, from: 9h, () => {
    first = open("shed")
    expect_shown(first, "lamps 0.0")
    run_until(9h + 3m)
    expect_shown(first, "lamps 0.3")
    if each(true, false) { first.signal(:kill) } else { power_loss() }
    run_until(9h + 5m)

    second = open("shed")
    expect_shown(second, "lamps 0.3")
    run_until(9h + 6m)
    expect_shown(second, "lamps 0.4")
    expect read_file(record) == `{"burned":{"North":["09:00-09:03","09:05-09:06"]}}` + "\n"
  })
}

test "a restart never shows a plan that was made before the files were read" {
  in_shed(mint, from: 9h, () => {
    write_file(record, `{"burned":{"North":["04:00-09:00"]}}`)
    app = open("shed")
    expect_shown(app, "Enough light for today")
    expect not app.terminal_output().contains("on until")
  })
}

test "after a restart, a lamp's minutes count by its present name and light" {
  in_shed(with_relay, () => {
    first = start_panel()
    run_until(6h)
    quit(first)

    write_file("shed/greenhouse.json", with_relay.replace(`"light": 200`, `"light": 100`))
    dimmed = start_panel()
    expect_all_shown(dimmed, ["1.8 of 3.6 short 1.8", "Electricity 50 kr so far"])
    quit(dimmed)

    write_file("shed/greenhouse.json", with_relay.replace(`"name": "A"`, `"name": "C"`))
    expect_all_shown(start_panel(), ["0.0 of 3.6 short 3.6", "Electricity 0 kr so far"])
    expect (read_file(record) else "").contains(`"A":["00:00-05:00"]`)
  })
}

test "two panels on one folder count each minute once" {
  in_shed(mint, from: 9h, () => {
    panels = [open("shed"), open("shed")]
    for app in panels { expect_shown(app, "lamps 0.0") }
    run_until(9h + 3m)
    for app in panels { expect_shown(app, "lamps 0.3") }
    expect read_file(record) == `{"burned":{"North":["09:00-09:03"]}}` + "\n"
  })
}

test "a panel that's stuck at any point of a save doesn't freeze another" {
  in_shed(mint, from: 9h, () => {
    (_, second) = sim.pause_at_file_operation(
      each(1..=25),
      1m,
      () => {
        _ = open("shed")
        wait(2s)
      },
      _ => expect_shown(open("shed"), "on until 10:00"),
    )
    expect second is not none
  })
}

test "the day's last minute is recorded, and its total is shown the next day" {
  in_shed(mint, from: 23h + 58m, () => {
    write_file("shed/greenhouse.json", mint.replace("20:00-04:00", "00:00-04:00"))
    app = open("shed")
    expect_shown(app, "23:58")
    run_until(24h)
    expect_shown(app, "yesterday 0.2")
    expect read_file(record) == `{"burned":{"North":["23:58-24:00"]}}` + "\n"
  })
}

test "yesterday's total has the daylight that was logged while the panel slept" {
  in_shed(mint, from: 9h, () => {
    app = open("shed")
    expect_shown(app, "lamps 0.0")
    write_file("shed/sensor.log", "2027-01-15T12:00:00Z 1000\n")
    move_clock(24h)
    expect_shown(app, "yesterday 1.0")
  })
}

test "yesterday's total has all that's in that day's files, however early the panel last looked" {
  in_shed(mint, from: 9h, () => {
    // The sky is enough for this target, so the panel adds no lamp minute of its own.
    write_file("shed/greenhouse.json", mint.replace(`"target": 30`, `"target": 0`))
    lines = ["08:00", "13:00", "23:55"].map(stamp => "2027-01-15T{stamp}:00Z 1000\n")
    write_file("shed/sensor.log", lines[..each(0..=3)].join(""))
    wakes = each(15h, 38h)
    waited = each(0h, 14h + 59m)
    move_clock(waited)
    app = open("shed")
    expect_shown(app, "lamps 0.0")

    write_file("shed/sensor.log", lines.join(""))
    write_file(record, `{"burned":{"North":["18:00-18:10"]}}`)
    move_clock(wakes - waited)
    expect_shown(app, "yesterday 3.1")
  })
}

test "a damaged record is reported and left alone, and is taken up once it's mended" {
  in_shed(mint, from: 9h, () => {
    damaged = each("oops", `{"burnt":{"North":["05:00-05:10"]}}`, `{"burned":{"North":["05:00"]}}`)
    write_file(record, damaged)
    app = open("shed")
    expect_shown(app, "lamps/2027-01-15.json is damaged")
    run_until(9h + 1m)
    expect read_file(record) == damaged

    write_file(record, `{"burned":{"North":["05:00-05:10"]}}`)
    run_until(9h + 2m)
    expect_shown(app, "lamps 1.2")
    expect not words_on(app).contains("damaged")
  })
}

const long_folder = "home/gudrun/greenhouses/hveragerdi/north-house"

test "a missing log doesn't hide a damaged record" {
  in_shed(mint, from: 9h, () => {
    write_file("{long_folder}/greenhouse.json", mint)
    write_file("{long_folder}/lamps/2027-01-15.json", "oops")
    app = open(long_folder)
    expect_shown(app, "Can't read the sensor")
    expect_shown(app, "is damaged, so earlier lamp light isn't counted.")
  })
}

test "whichever problems come together, all are shown in full, and so is a shortfall" {
  in_shed(mint, from: 9h, () => {
    write_file("{long_folder}/greenhouse.json", mint.replace(`"target": 30`, `"target": 300`))
    var expected: List<Text> = ["which count as dark.", "will fall short: Mint by", "q quit"]
    if each(true, false) {
      write_file("{long_folder}/sensor.log", "ERR\n")
      expected.push("Skipped line 1 of sensor.log.")
    } else {
      expected.push("no such file or folder.")
    }

    match each("none", "damaged", "blocked") {
      "damaged" => {
        write_file("{long_folder}/lamps/2027-01-15.json", "oops")
        expected.push("so earlier lamp light isn't counted.")
      }
      "blocked" => {
        write_file("{long_folder}/lamps", "")
        expected.push("Can't keep the lamp record:")
      }
      else => {}
    }

    app = open(long_folder)
    expect_shown(app, "Mint")
    if each(true, false) {
      move_clock(-1h)
      expected.push("no lamp is scheduled before 09:00.")
    }

    for text in expected { expect_shown(app, text) }
  })
}

test "problems are shown in a fixed order, and each goes once it's mended" {
  in_shed(with_relay, from: 1h, () => {
    app = start_panel()
    write_file(record, "oops")
    write_file("shed/lamps/service.json", "oops")
    remove_file("shed/sensor.log")
    run_until(1h + 1m)
    set_clock(30m)
    clock = "The clock went back, so no lamp is scheduled before 01:01."
    sensor = `Can't read the sensor: "shed/sensor.log": no such file or folder.`
    lamps = "lamps/2027-01-15.json is damaged, so earlier lamp light isn't counted."
    service = "Can't read which lamps are in service: lamps/service.json is damaged."
    expect_shown(app, "00:30 {clock} {sensor} {lamps} {service}")

    write_file("shed/sensor.log", "")
    remove_file("shed/lamps/service.json")
    expect_shown(app, "00:30 {clock} {lamps}")
    expect not words_on(app).contains("Can't")

    remove_file(record)
    set_clock(1h + 2m)
    expect_shown(app, "Following sensor.log")
    expect read_file(record) == `{"burned":{"A":["01:00-01:01"],"B":[]}}` + "\n"
  })
}

test "a full disk is reported, and the record catches up afterward" {
  in_shed(mint, from: 9h, () => {
    app = open("shed")
    expect_shown(app, "lamps 0.0")
    set_disk_fault(:full)
    run_until(9h + 2m)
    expect_shown(app, "Can't keep the lamp record")
    set_disk_fault(:ok)
    run_until(9h + 3m)
    expect read_file(record) == `{"burned":{"North":["09:00-09:03"]}}` + "\n"
  })
}

test "a record that couldn't be saved gets a last try as the panel quits" {
  in_shed(mint, from: 9h, () => {
    app = start_panel()
    set_disk_fault(:full)
    run_until(9h + 2m)
    set_disk_fault(:ok)
    wait(1s)
    expect_shown(app, "Can't keep the lamp record")
    quit(app)
    expect read_file(record) == `{"burned":{"North":["09:00-09:02"]}}` + "\n"
  })
}

test "it says why it can't start" {
  in_shed(mint, from: 9h, () => {
    expect run_command("nowhere").exit_code == 2
    expect run_command("shed --demo soon").exit_code == 2
    expect run_command("shed").stderr.contains("can't use the terminal")

    write_file("shed/greenhouse.json", mint.replace(`"over": "Mint"`, `"over": "Dill"`))
    expect run_command("shed") == CommandResult {
      exit_code: 2,
      stderr: "enough-light: greenhouse.json: there's no bed named Dill\n",
    }

    write_file("shed/greenhouse.json", mint.replace("20:00-04:00", "night"))
    refused = run_command("shed")
    expect refused.exit_code == 2 and refused.stderr.contains("such as 22:00-06:00")
  })
}
