// The large countdown at the top of the screen, and the small one beside each bed.
import extra/term_ui as ui
import extra/tui { Frame, Run, Style }
import ./burn { cost }
import ./clock { time_text }
import ./countdown { Switch, time_left }
import ./panel { Panel }
import ./styles { good, lamp, muted, run, strong, sun }

// This is wide enough for 24:00:00.
const digits_width = 27
const no_time = "-:--:--"

table glyph(char: Char) -> [Str; 3] {
  '0'  => ["┏━┓", "┃ ┃", "┗━┛"]
  '1'  => ["╺┓ ", " ┃ ", "╺┻╸"]
  '2'  => ["┏━┓", "┏━┛", "┗━╸"]
  '3'  => ["┏━┓", " ━┫", "┗━┛"]
  '4'  => ["╻ ╻", "┗━┫", "  ╹"]
  '5'  => ["┏━╸", "┗━┓", "┗━┛"]
  '6'  => ["┏━╸", "┣━┓", "┗━┛"]
  '7'  => ["╺━┓", "  ┃", "  ╹"]
  '8'  => ["┏━┓", "┣━┫", "┗━┛"]
  '9'  => ["┏━┓", "┗━┫", "╺━┛"]
  ':'  => ["▄", " ", "▀"]
  else => ["   ", "╺━╸", "   "]
}

pub fn show(panel: Panel, now: Moment) {
  next = countdown.next_switch(panel.outlook.schedule, panel.day.minute_at(now))
  is_short = panel.outlook.doses.any(dose => dose.shortfall() > 0)
  (digits, style) = match next {
    some(switch) => (
      time_left(now, panel.day.date, switch.at) else no_time,
      if switch.goes_off { lamp } else { sun },
    )
    none => (no_time, if is_short { muted } else { good })
  }

  bold = Style { ..style, bold: true }
  spent = cost(panel.day.burned, panel.house.prices).to_int(:half_up)
  planned = cost(panel.outlook.schedule, panel.house.prices).to_int(:half_up)
  ui.row(gap: 2, () => {
    ui.canvas(:fixed(digits_width), :fixed(3), (edit frame) => draw(edit frame, digits, style))
    ui.column(width: :fill, height: :fixed(3), () => {
      match next {
        some(switch) => caption(panel.house.lamps[switch.lamp].name, switch, bold)
        none if is_short => ui.label("The lamps can do no more today", style: bold)
        none => ui.label("Enough light for today", style: bold)
      }

      ui.label(sky_report(panel))
      ui.label("Electricity {spent} kr so far, {planned} kr to come")
    })
  })
}

// Where room is short, the words before the lamp's name give way, and then the name itself.
fn caption(name: Str, next: Switch, style: Style) {
  action = if next.goes_off { "goes off" } else { "is needed" }
  more = match next.others {
    0 => ""
    1 => "; 1 more switches"
    else => "; {next.others} more switch"
  }

  rest = " {action}, at {time_text(next.at)}{more}"
  ui.with_size(height: :fixed(1), (columns, _) => ui.row(() => {
    room = max(columns - rest.size, 0)
    lead =
      ["until lamp ", "until "].first_where(words => words.size + tui.display_width(name) <= room)
    ui.label("{lead else ""}{name}", style: style, width: :at_most(room))
    ui.label(rest, style: style)
  }))
}

fn sky_report(panel: Panel) -> Text {
  daylight = panel.outlook.daylight
  latest = clock.Minute.of(panel.day.now) else clock.minutes_in_day - 1
  sensor = if panel.day.readings.light_in(latest) is some(light) {
    "{light} µmol/m²/s"
  } else {
    "silent"
  }

  if daylight.forecast.all(light => light == 0) { return "Sensor {sensor}, no daylight to come" }
  "Sensor {sensor}, forecast {daylight.clearness}% of clear"
}

fn draw(edit frame: Frame, text: Str, style: Style) {
  var column = 0
  for char in text.chars {
    rows = glyph(char)
    for row, line in rows { frame.put(column, row, line, style) }
    column += rows[0].char_count() + 1
  }
}

// What the lamps that hang over this bed do next.
pub fn for_bed(panel: Panel, bed: Size, now: Moment) -> Run {
  match countdown.for_bed(panel.outlook.schedule, bed, panel.day.minute_at(now)) {
    :to_end(lit) => run("on until {time_text(lit.span.to)}", lamp)
    :to_start(next) => match time_left(now, panel.day.date, next.span.from) {
      some(left) => run("on in {left}", strong)
      none => run("on at {time_text(next.span.from)}", strong)
    }
    :idle => run("off", muted)
  }
}
