// A gardener writes greenhouse.json, and then switches the lamps by what the screen says. These
// tests go by that file and the screen's text, so they cover what lies on either side of the
// proofs.
import random { Rng }
import time
import extra/term_ui as ui
import ./cursor { Cursor, Page }
import ./greenhouse { Greenhouse }
import ./panel { Panel }
import ./samples { at }
import ./sensor { Reading }
import ./styles
import ./view

const date = time.Date { year: 2027, month: 2, day: 10 }

// Bed B0 has lamp L0 over it, and so on. `light` is what that lamp gives each bed.
data Plot { target: Int, dark_from: Int, dark_length: Int, light: List<Int> }

// Their dark hours start or end soon after `start`, so that a short watch sees that happen.
fn any_plots(edit rng: Rng, start: Int) -> List<Plot> {
  List.filled_by(3, over => {
    dark_length = 1 + rng.below([10, 600][rng.below(2)])
    edge = start + rng.below(20)
    Plot {
      target: rng.below(12),
      dark_from: (if rng.below(2) == 0 { edge } else { edge - dark_length }).floor_mod(1440),
      dark_length,
      light: List.filled_by(3, on => if on == over { 300 } else { [0, 0, 1, 80][rng.below(4)] }),
    }
  })
}

fn Plot.is_dark(self, minute: Int) -> Bool { (minute - @dark_from).floor_mod(1440) < @dark_length }

fn clock_text(minute: Int) -> Text { "{(minute / 60).zero_pad(2)}:{(minute % 60).zero_pad(2)}" }

fn file_for(plots: [Plot], prices: [Int]) -> Text {
  var beds = List<Text>(), lamps = List<Text>()
  for over, plot in plots {
    dark = "{clock_text(plot.dark_from)}-{clock_text((plot.dark_from + plot.dark_length) % 1440)}"
    beds.push(
      `{"name":"B#","daylight_percent":70,`.replace("#", "{over}")
        + "\"target\":{plot.target},\"dark\":[\"{dark}\"]}"
    )
    spill = [2, 1, 0].filter(on => on != over).map(on => "\"B{on}\":{plot.light[on]}").join(",")
    lamps.push(
      `{"name":"L#","over":"B#","watts":500,`.replace("#", "{over}")
        + "\"light\":{plot.light[over]},\"spill\":\{{spill}}}"
    )
  }

  `{"name":"Shed","latitude":64,"longitude":-21,`
    + "\"prices\":{prices},\"beds\":[{beds.join(",")}],\"lamps\":[{lamps.join(",")}]}"
}

fn screen(panel: Panel, page: Page, minute: Int) -> Text {
  var session = ui.Session.new((80, 60))
  frame = session.render((edit provider) => with ui.View = edit provider {
    view.show(panel, Cursor { page }, at(date, minute), styles.run("status"))
  })

  frame.text()
}

fn number(text: Str) -> Int { text.to_int() else panic("that's a number") }

data Row { lamp: Size, from: Int, to: Int }

// Reads the lines such as "22:00-23:00  60  5.00  L0, over B0".
fn rows_on(page: Str) -> List<Row> {
  var rows = List<Row>()
  for line in page.lines() {
    [when, minutes, _, lamp, "over", bed, ..] = line.words().list() else continue
    from = 60 * number(when[..2]) + number(when[3..5])
    to = 60 * number(when[6..8]) + number(when[9..])
    expect number(minutes) == to - from and lamp == "L{bed[1..]},"
    rows.push(Row { lamp: Size(number(bed[1..])), from, to })
  }

  rows
}

// What the countdown beside a bed has to say, given its lamp's rows.
fn countdown_for(rows: [Row], minute: Int) -> Text {
  next = rows.first() else return "off"
  if next.from == minute { return "on until {clock_text(next.to)}" }
  wait = next.from - minute
  "on in {wait / 60}:{(wait % 60).zero_pad(2)}:00"
}

// What the large countdown's caption has to say, given all the rows.
fn caption_for(rows: [Row], minute: Int) -> Text? {
  for when in minute + 1..=1440 {
    off = rows.filter(row => row.to == when).map(row => (row.lamp, "goes off")).sorted()
    on = rows.filter(row => row.from == when).map(row => (row.lamp, "is needed")).sorted()
    due = off + on
    (lamp, action) = due.first() else continue
    more = ["", "; 1 more switches", "; 2 more switch"][due.size - 1]
    return "L{lamp} {action}, at {clock_text(when)}{more}"
  }

  none
}

test "following the screen keeps the dark, and gives each bed the light that's counted" (
  seed: u32,
) {
  var rng = random.new(seed), given = [0; 3]
  start = rng.below(1420)
  plots = any_plots(edit rng, start)
  house = Greenhouse.parse(file_for(plots, List.filled_by(24, _ => rng.below(4))))
  var panel = Panel.new(house, at(date, start))
  for minute in start..start + 20 {
    schedule_page = screen(panel, :schedule, minute)
    rows = rows_on(schedule_page)
    beds_page = screen(panel, :beds, minute)
    for lamp, plot in plots {
      own = rows.filter(row => row.lamp == lamp)
      listed = own.flat_map(row => List.filled_by(row.to - row.from, step => row.from + step))
      expect listed == panel.outlook.schedule[lamp].minutes.sorted().map(each => Int(each))
      for on, light in plot.light {
        expect light == 0 or not listed.any(each => plots[on].is_dark(each))
        if listed.has(minute) { given[on] += 60 * light }
      }

      timeline_row = beds_page.lines().last_where(line => line.contains("B{lamp} "))
      expect (timeline_row else "").trim().ends_with(countdown_for(own, minute))
    }

    for page in [beds_page, schedule_page] {
      headline = page.lines()[2]
      if caption_for(rows, minute) is some(caption) {
        expect headline.ends_with(" {caption}")
      } else {
        expect headline.ends_with("Enough light for today") or headline.ends_with("no more today")
      }
    }

    panel.add_readings([Reading { at: at(date, minute), light: rng.below(400) }])
    panel.move_to(at(date, minute + 1))
    expect panel.outlook.doses.map(dose => dose.lamplight) == given
  }
}

// The time in a row such as "L0  B0  5 min  work light until 12:30".
fn work_light_end(page: Str, lamp: Size) -> Int? {
  row = try page.lines().last_where(line => line.contains(" L{lamp} "))
  time = try row.cut_text("work light until ").1
  60 * number(time[..2]) + number(time[3..5])
}

test "work lights keep the dark, and stay on until the time in their rows" (seed: u32) {
  var rng = random.new(seed), promised = [0; 3]
  start = rng.below(1400)
  plots = any_plots(edit rng, start)
  house = Greenhouse.parse(file_for(plots, List.filled_by(24, _ => rng.below(4))))
  var panel = Panel.new(house, at(date, start))
  for minute in start..start + 35 {
    pressed = rng.below(24)
    if pressed < 3 { panel.toggle_work_light(pressed, minute) }
    page = screen(panel, :lamps, minute)
    panel.add_readings([Reading { at: at(date, minute), light: rng.below(5000) }])
    panel.move_to(at(date, minute + 1))

    for lamp, plot in plots {
      is_dark = [0, 1, 2].any(on => plot.light[on] > 0 and plots[on].is_dark(minute))
      shown = work_light_end(page, lamp) else minute
      if lamp == pressed {
        expect (shown > minute) == (promised[lamp] <= minute and not is_dark)
        promised[lamp] = shown
      }

      expect shown == max(promised[lamp], minute)
      has_burned = panel.day.burned[lamp].minutes.has(minute)
      expect if is_dark {
        not has_burned and shown == minute
      } else {
        has_burned or shown == minute
      }
    }
  }
}
