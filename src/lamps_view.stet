// Lists the lamps, with what each has burned today and what it does next.
import extra/term_ui as ui
import extra/tui { Run, Style }
import ./clock { ClockMinute, time_text }
import ./countdown
import ./panel { Panel }
import ./screenful { Screenful }
import ./styles { alarm, muted, plain, run, strong }

const gap = 2
const burned_title = "Burned today"

// This is wide enough for "out of service" and "on until 05:00". A work light takes more.
const min_state_width = 14

pub fn show(panel: Panel, selected: Size, now: Moment, columns: Size, rows: Size) -> Screenful {
  lamps = panel.house.lamps
  if lamps.is_empty() {
    ui.label("This greenhouse has no lamps.", style: muted)
    return Screenful {}
  }

  shown = Screenful.around(selected, lamps.size, room: max(rows - 1, 1))
  states = List.filled_by(shown.size(), step => state(panel, shown.first + step, now))
  state_width = max(states.map(next => next.text.size).max() else 0, min_state_width)
  widths = widths_of_names(panel, columns, state_width)
  if rows > 1 { row("  Lamp", "Bed", burned_title, run(""), muted, widths) }
  for at in shown.first..shown.end {
    (marker, style) = if at == selected { ("▸", strong) } else { (" ", plain) }
    bed = panel.house.beds[lamps[at].over].name
    burned = "{panel.day.burned[at].minutes.size} min"
    row("{marker} {lamps[at].name}", bed, burned, states[at - shown.first], style, widths)
  }

  shown
}

fn state(panel: Panel, lamp: Size, now: Moment) -> Run {
  if panel.overrides.out_of_service.has(panel.house.lamps[lamp].name) {
    return run("out of service", alarm)
  }

  work_end = panel.overrides.work_end(lamp)
  minute = ClockMinute(panel.day.minute_at(now))
  match countdown.next_switch(panel.outlook.schedule[lamp..lamp + 1], minute) {
    some(next) if next.goes_off and minute < work_end =>
      run("work light until {time_text(work_end)}", styles.lamp)
    some(next) if next.goes_off => run("on until {time_text(next.at)}", styles.lamp)
    some(next) => run("on at {time_text(next.at)}", strong)
    none => run("off", muted)
  }
}

// The columns for the lamps' names, with the marker, and for the beds'. If they don't both fit, the
// longer gives way first, so that the rest of each row is shown in full.
fn widths_of_names(panel: Panel, columns: Size, state_width: Size) -> (Size, Size) {
  lamps = panel.house.lamps
  for_lamps = 2 + widest("Lamp", lamps.map(lamp => lamp.name))
  for_beds = widest("Bed", lamps.map(lamp => panel.house.beds[lamp.over].name))
  room = max(columns - burned_title.size - state_width - 3 * gap, 0)
  lamp_width = min(for_lamps, max(room - for_beds, room / 2))
  (lamp_width, min(for_beds, room - lamp_width))
}

fn widest(title: Str, names: [Text]) -> Size {
  max(names.map(name => tui.display_width(name)).max() else 0, title.size)
}

fn row(name: Str, bed: Str, burned: Str, next: Run, style: Style, widths: (Size, Size)) {
  ui.row(gap: gap, () => {
    ui.label(name, style: style, width: :fixed(widths.0))
    ui.label(bed, style: style, width: :fixed(widths.1))
    ui.label(burned, style: style, align: :right, width: :fixed(burned_title.size))
    ui.label(next.text, style: next.style, width: :fill)
  })
}
