// The large countdown at the top of the screen, and the small one beside each bed.
import extra/term_ui as ui
import extra/tui { Frame, Run, Style }
import ./burn { cost }
import ./clock { minute_of, time_text }
import ./countdown { time_left }
import ./panel { Panel }
import ./styles { good, lamp, muted, run, strong, sun }

// This is wide enough for 24:00:00.
const digits_width = 27

table glyph(char: Char) -> [Str; 3] {
  '0'  => ["┏━┓", "┃ ┃", "┗━┛"]
  '1'  => ["╺┓ ", " ┃ ", "╺┻╸"]
  '2'  => ["┏━┓", "┏━┛", "┗━╸"]
  '3'  => ["┏━┓", " ━┫", "┗━┛"]
  '4'  => ["╻ ╻", "┗━┫", "  ╹"]
  '5'  => ["┏━╸", "┗━┓", "┗━┛"]
  '6'  => ["┏━╸", "┣━┓", "┗━┛"]
  '7'  => ["╺━┓", "  ┃", "  ╹"]
  '8'  => ["┏━┓", "┣━┫", "┗━┛"]
  '9'  => ["┏━┓", "┗━┫", "╺━┛"]
  ':'  => ["▄", " ", "▀"]
  else => ["   ", "╺━╸", "   "]
}

data Headline { digits: Text, caption: Text, style: Style }

pub fn show(panel: Panel, now: Moment) {
  Headline { digits, caption, style } = headline(panel, now)
  spent = cost(panel.day.burned, panel.house.prices).to_int(:half_up)
  planned = cost(panel.outlook.schedule, panel.house.prices).to_int(:half_up)
  ui.row(gap: 2, () => {
    ui.canvas(:fixed(digits_width), :fixed(3), (edit frame) => draw(edit frame, digits, style))
    ui.column(width: :fill, height: :fixed(3), () => {
      ui.label(caption, style: Style { ..style, bold: true })
      ui.label(sky_report(panel))
      ui.label("Electricity {spent} kr so far, {planned} kr to come")
    })
  })
}

fn headline(panel: Panel, now: Moment) -> Headline {
  schedule = panel.outlook.schedule
  match countdown.overall(schedule, minute_of(now)) {
    :to_start(next) => {
      is_on = schedule.any(burn => burn.lamp == next.lamp and burn.minutes.has(minute_of(now)))
      needed = if is_on { "needed again" } else { "needed" }
      caption = "until lamp {next.lamp.name} is {needed}, at {time_text(next.span.from)}"
      Headline { digits: time_left(now, next.span.from), caption, style: sun }
    }
    :to_end(last) => {
      caption = "until the last lamp goes off, at {time_text(last.span.to)}"
      Headline { digits: time_left(now, last.span.to), caption, style: lamp }
    }
    :idle if panel.outlook.doses.any(dose => dose.shortfall() > 0) => Headline {
      digits: "-:--:--",
      caption: "The lamps can do no more today",
      style: muted,
    }
    :idle => Headline { digits: "-:--:--", caption: "Enough light for today", style: good }
  }
}

fn sky_report(panel: Panel) -> Text {
  daylight = panel.outlook.daylight
  latest = clock.Minute.of(panel.day.now) else clock.minutes_in_day - 1
  sensor = if panel.day.readings.light_in(latest) is some(light) {
    "{light} µmol/m²/s"
  } else {
    "silent"
  }

  if daylight.forecast.all(light => light == 0) { return "Sensor {sensor}, no daylight to come" }
  "Sensor {sensor}, forecast {daylight.clearness}% of clear"
}

fn draw(edit frame: Frame, text: Str, style: Style) {
  var column = 0
  for char in text.chars {
    rows = glyph(char)
    for row, line in rows { frame.put(column, row, line, style) }
    column += rows[0].char_count() + 1
  }
}

// What the lamps that hang over this bed do next.
pub fn for_bed(panel: Panel, bed: Size, now: Moment) -> Run {
  match countdown.for_bed(panel.outlook.schedule, bed, minute_of(now)) {
    :to_end(lit) => run("on until {time_text(lit.span.to)}", lamp)
    :to_start(next) => run("on in {time_left(now, next.span.from)}", strong)
    :idle => run("off", muted)
  }
}
