// These tests run the real main on a simulated machine, for the demo, the log and the lamp record.
import sim
import server/scenarios {
  CommandResult, move_clock, power_loss, read_file, run_command, set_disk_fault, wait, write_file,
}
import ./scene_helpers { expect_shown, in_shed, open, run_until, words_on }
import ./sheds { mint }

with scenarios

const record = "shed/lamps/2027-01-15.json"

test "with no folder it shows a demo, whose keys work, and q quits" {
  in_shed(mint, from: 9h, () => {
    app = open("")
    expect_shown(app, "until lamp West is needed, at 04:00")
    app.type_text("w\x1b[C")
    expect_shown(app, "Demo at 1200×, clear sky")
    app.type_text("\x1b[D")
    expect_shown(app, "Demo at 300×")
    app.type_text(" ")
    expect_shown(app, "Demo paused")
    app.type_text("q")
    expect app.wait_for_exit(1s) == 0
  })
}

test "a demo can show your own greenhouse on any date, and Ctrl-C isn't a success" {
  in_shed(mint, from: 9h, () => {
    app = open("shed --demo 2027-12-21")
    expect_shown(app, "Mint")
    expect_shown(app, "21 December 2027")
    app.type_text("\x03")
    expect app.wait_for_exit(1s) == 130
  })
}

test "the panel follows the sensor's log, and says what it couldn't use" {
  in_shed(mint, from: 9h, () => {
    app = open("shed")
    expect_shown(app, "min of daylight, which count as dark")
    write_file("shed/sensor.log", "2027-01-15T08:50:00Z 1000\nERR\n")
    expect_shown(app, "daylight 0.6")
    expect_shown(app, "Sensor 1000 µmol/m²/s")
    expect_shown(app, "Skipped line 2 of sensor.log")
  })
}

test "a reading that's corrected or deleted no longer counts" {
  in_shed(mint, from: 9h, () => {
    text = "2027-01-15T08:15:00Z 0\n2027-01-15T08:30:00Z 5000\n2027-01-15T08:45:00Z 0\n"
    write_file("shed/sensor.log", text)
    app = open("shed")
    expect_shown(app, "daylight 4.5")
    (wrong, right, shown) = each(
      ("5000", "500", "daylight 0.4"),
      ("5000", "1000", "daylight 0.9"),
      ("2027-01-15T08:30:00Z 5000\n", "", "daylight 0.0"),
    )
    write_file("shed/sensor.log", text.replace(wrong, right))
    expect_shown(app, shown)
  })
}

test "a reading is corrected and deleted, wherever it is in the log" {
  in_shed(mint, from: 12h, () => {
    (wrong, other) = ("2027-01-15T10:30:00Z 4000\n", "2027-01-15T11:05:00Z 10\n")
    text = each(other + wrong, wrong + other)
    write_file("shed/sensor.log", text)
    app = open("shed")
    expect_shown(app, "daylight 3.6")
    write_file("shed/sensor.log", text.replace("4000", "1000"))
    expect_shown(app, "daylight 0.9")
    write_file("shed/sensor.log", other)
    expect_shown(app, "daylight 0.0")
  })
}

test "a correction leaves the readings from before a rotation" {
  in_shed(mint, from: 12h, () => {
    write_file("shed/sensor.log", "2027-01-15T10:30:00Z 4000\n")
    app = open("shed")
    expect_shown(app, "daylight 3.6")
    write_file("shed/sensor.log", "2027-01-15T11:05:00Z 1000\n")
    expect_shown(app, "daylight 4.5")
    write_file("shed/sensor.log", "2027-01-15T11:05:00Z 0\n")
    expect_shown(app, "daylight 3.6")
  })
}

test "only daylight for which the sensor was silent is reported as missing" {
  in_shed(mint, from: 9h, () => {
    // The sky starts to glow some time after 08:00. A reading of zero is still a reading.
    readings = ["08:00", "08:15", "08:30", "08:45"].map(stamp => "2027-01-15T{stamp}:00Z 0\n")
    write_file("shed/sensor.log", readings.join(""))
    app = open("shed")
    expect_shown(app, "Following sensor.log")
    run_until(9h + 2m)
    expect_shown(app, "No readings for 2 min of daylight")
  })
}

test "the panel runs without its log, and says so until it's back" {
  in_shed(mint, from: 9h, () => {
    write_file("bare/greenhouse.json", mint)
    app = open("bare")
    expect_shown(app, "Can't read the sensor")
    expect_shown(app, "on until 10:00")
    write_file("bare/sensor.log", "2027-01-15T08:50:00Z 1000\n")
    expect_shown(app, "daylight 0.6")
    expect not words_on(app).contains("Can't read")
  })
}

test "the sensor isn't called silent just because it's past midnight" {
  in_shed(mint, from: 23h + 59m, () => {
    write_file("shed/sensor.log", "2027-01-15T23:55:00Z 3\n")
    app = open("shed")
    expect_shown(app, "Sensor 3 ")
    run_until(24h)
    expect_shown(app, "16 January 2027 00:00")
    expect_shown(app, "Sensor 3 ")
  })
}

test "a new day takes up the readings that are already in the log" {
  in_shed(mint, from: 9h, () => {
    write_file("shed/sensor.log", "2027-01-16T08:50:00Z 1000\n")
    app = open("shed")
    expect_shown(app, "daylight 0.0")
    move_clock(24h)
    expect_shown(app, "daylight 0.6")
  })
}

test "lamp light outlasts a kill or a power cut, and none is counted for the time that the panel was off" {
  in_shed(mint, from: 9h, () => {
    first = open("shed")
    expect_shown(first, "lamps 0.0")
    run_until(9h + 3m)
    expect_shown(first, "lamps 0.3")
    if each(true, false) { first.signal(:kill) } else { power_loss() }
    run_until(9h + 5m)

    second = open("shed")
    expect_shown(second, "lamps 0.3")
    run_until(9h + 6m)
    expect_shown(second, "lamps 0.4")
    expect read_file(record) == `{"burned":{"North":["09:00-09:03","09:05-09:06"]}}` + "\n"
  })
}

test "a restart never shows a plan that was made before the files were read" {
  in_shed(mint, from: 9h, () => {
    write_file(record, `{"burned":{"North":["04:00-09:00"]}}`)
    app = open("shed")
    expect_shown(app, "Enough light for today")
    expect not app.terminal_output().contains("on until")
  })
}

test "two panels on one folder count each minute once" {
  in_shed(mint, from: 9h, () => {
    panels = [open("shed"), open("shed")]
    for app in panels { expect_shown(app, "lamps 0.0") }
    run_until(9h + 3m)
    for app in panels { expect_shown(app, "lamps 0.3") }
    expect read_file(record) == `{"burned":{"North":["09:00-09:03"]}}` + "\n"
  })
}

test "a panel that's stuck at any point of a save doesn't freeze another" {
  in_shed(mint, from: 9h, () => {
    (_, second) = sim.pause_at_file_operation(
      each(1..=25),
      1m,
      () => {
        _ = open("shed")
        wait(2s)
      },
      _ => expect_shown(open("shed"), "on until 10:00"),
    )
    expect second is not none
  })
}

test "the day's last minute is recorded, and its total is shown the next day" {
  in_shed(mint, from: 23h + 58m, () => {
    write_file("shed/greenhouse.json", mint.replace("20:00-04:00", "00:00-04:00"))
    app = open("shed")
    expect_shown(app, "23:58")
    run_until(24h)
    expect_shown(app, "yesterday 0.2")
    expect read_file(record) == `{"burned":{"North":["23:58-24:00"]}}` + "\n"
  })
}

test "yesterday's total has the daylight that was logged while the panel slept" {
  in_shed(mint, from: 9h, () => {
    app = open("shed")
    expect_shown(app, "lamps 0.0")
    write_file("shed/sensor.log", "2027-01-15T12:00:00Z 1000\n")
    move_clock(24h)
    expect_shown(app, "yesterday 1.0")
  })
}

test "yesterday's total has all that's in that day's files, however early the panel last looked" {
  in_shed(mint, from: 9h, () => {
    // The sky is enough for this target, so the panel adds no lamp minute of its own.
    write_file("shed/greenhouse.json", mint.replace(`"target": 30`, `"target": 0`))
    lines = ["08:00", "13:00", "23:55"].map(stamp => "2027-01-15T{stamp}:00Z 1000\n")
    write_file("shed/sensor.log", lines[..each(0..=3)].join(""))
    wakes = each(15h, 38h)
    waited = each(0h, 14h + 59m)
    move_clock(waited)
    app = open("shed")
    expect_shown(app, "lamps 0.0")

    write_file("shed/sensor.log", lines.join(""))
    write_file(record, `{"burned":{"North":["18:00-18:10"]}}`)
    move_clock(wakes - waited)
    expect_shown(app, "yesterday 3.1")
  })
}

test "a damaged record is reported and left alone, and is taken up once it's mended" {
  in_shed(mint, from: 9h, () => {
    damaged = each("oops", `{"burnt":{"North":["05:00-05:10"]}}`, `{"burned":{"North":["05:00"]}}`)
    write_file(record, damaged)
    app = open("shed")
    expect_shown(app, "lamps/2027-01-15.json is damaged")
    run_until(9h + 1m)
    expect read_file(record) == damaged

    write_file(record, `{"burned":{"North":["05:00-05:10"]}}`)
    run_until(9h + 2m)
    expect_shown(app, "lamps 1.2")
    expect not words_on(app).contains("damaged")
  })
}

const long_folder = "home/gudrun/greenhouses/hveragerdi/north-house"

test "a missing log doesn't hide a damaged record" {
  in_shed(mint, from: 9h, () => {
    write_file("{long_folder}/greenhouse.json", mint)
    write_file("{long_folder}/lamps/2027-01-15.json", "oops")
    app = open(long_folder)
    expect_shown(app, "Can't read the sensor")
    expect_shown(app, "is damaged, so earlier lamp light isn't counted.")
  })
}

test "whichever problems come together, all are shown in full, and so is a shortfall" {
  in_shed(mint, from: 9h, () => {
    write_file("{long_folder}/greenhouse.json", mint.replace(`"target": 30`, `"target": 300`))
    var expected: List<Text> = ["which count as dark.", "will fall short: Mint by", "q quit"]
    if each(true, false) {
      write_file("{long_folder}/sensor.log", "ERR\n")
      expected.push("Skipped line 1 of sensor.log.")
    } else {
      expected.push("no such file or folder.")
    }

    match each("none", "damaged", "blocked") {
      "damaged" => {
        write_file("{long_folder}/lamps/2027-01-15.json", "oops")
        expected.push("so earlier lamp light isn't counted.")
      }
      "blocked" => {
        write_file("{long_folder}/lamps", "")
        expected.push("Can't keep the lamp record:")
      }
      else => {}
    }

    app = open(long_folder)
    expect_shown(app, "Mint")
    if each(true, false) {
      move_clock(-1h)
      expected.push("no lamp is scheduled before 09:00.")
    }

    for text in expected { expect_shown(app, text) }
  })
}

test "a full disk is reported, and the record catches up afterward" {
  in_shed(mint, from: 9h, () => {
    app = open("shed")
    expect_shown(app, "lamps 0.0")
    set_disk_fault(:full)
    run_until(9h + 2m)
    expect_shown(app, "Can't keep the lamp record")
    set_disk_fault(:ok)
    run_until(9h + 3m)
    expect read_file(record) == `{"burned":{"North":["09:00-09:03"]}}` + "\n"
  })
}

test "it says why it can't start" {
  in_shed(mint, from: 9h, () => {
    expect run_command("nowhere").exit_code == 2
    expect run_command("shed --demo soon").exit_code == 2
    expect run_command("shed").stderr.contains("can't use the terminal")

    write_file("shed/greenhouse.json", mint.replace(`"over": "Mint"`, `"over": "Dill"`))
    expect run_command("shed") == CommandResult {
      exit_code: 2,
      stderr: "enough-light: greenhouse.json: there's no bed named Dill\n",
    }

    write_file("shed/greenhouse.json", mint.replace("20:00-04:00", "night"))
    refused = run_command("shed")
    expect refused.exit_code == 2 and refused.stderr.contains("such as 22:00-06:00")
  })
}
