// What the screen shows, and what each key does.
import time
import extra/term_ui as ui
import extra/tui { Run, Style }
import ./clock { time_text }
import ./countdown_view
import ./dose_view
import ./greenhouse { Moles }
import ./held_key { HeldKey }
import ./hours { may_burn }
import ./lamps_view
import ./panel { Panel }
import ./schedule_view
import ./styles { alarm, muted, plain, run, strong }
import ./timeline

const min_name_width = 15
const countdown_width = 15

// However long the names are, they leave this much for the rest of each row.
const min_rest_width = 45

// The rows that don't belong to a bed: the details, the smallest charts, the hours and the key.
const fixed_rows = 6

const target_step: Moles = 0.5

// A timer of any length but zero waits for the keys that came during the last revision.
pub const key_pause = 1ms

pub type Page = beds | schedule | lamps

// What the gardener is looking at.
pub data Cursor {
  page: Page = :beds,
  bed: Size = 0,
  lamp: Size = 0,
  // The lamp on which b was pressed in dark hours, until those end or another is chosen.
  refused: Size? = none,
  held: HeldKey = HeldKey.new(),
}

// `status` says where the readings come from, or what has gone wrong.
pub fn show(edit panel: Panel, edit cursor: Cursor, now: Moment, status: Run) {
  if cursor.held.is_down() and ui.every("held", key_pause) { cursor.held.release(edit panel, now) }

  ui.column(padding: (1, 0), () => {
    heading(panel, now)
    ui.text(status.text, style: status.style)
    countdown_view.show(panel, now)
    dose_view.warning(panel)
    match cursor.page {
      :beds => {
        var shown: (Size, Size) = (0, 0)
        ui.with_size((columns, rows) => {
          shown = beds_page(panel, cursor.bed, now, columns, rows)
        })

        notes = lamps_out(panel) + part_shown("Beds", shown, panel.house.beds.size)
        footer(["↑↓ bed", "+/- target", "s schedule", "l lamps", "q quit"], notes)
        bed_keys(edit panel, edit cursor, now)
        if ui.is_pressed(:char('s')) { cursor.page = :schedule }
        if ui.is_pressed(:char('l')) { cursor.page = :lamps }
      }
      :schedule => {
        ui.column(height: :fill, () => schedule_view.show(panel, now))
        ui.label("↑↓ scroll  s beds  q quit", style: muted)
        if ui.is_pressed(:char('s')) or ui.is_pressed(:escape) { cursor.page = :beds }
      }
      :lamps => {
        var shown: (Size, Size) = (0, 0)
        ui.with_size((columns, rows) => {
          shown = lamps_view.show(panel, cursor.lamp, now, columns, rows)
        })

        notes = refusal(cursor) + part_shown("Lamps", shown, panel.house.lamps.size)
        footer(["↑↓ lamp", "o take out or put back", "b work light", "l beds", "q quit"], notes)
        lamp_keys(edit panel, edit cursor, now)
        if ui.is_pressed(:char('l')) or ui.is_pressed(:escape) { cursor.page = :beds }
      }
    }
  })

  if ui.is_pressed(:char('q')) { ui.quit() }
}

fn bed_keys(edit panel: Panel, edit cursor: Cursor, now: Moment) {
  edit selected = cursor.bed
  if ui.is_pressed(:up) { selected = max(selected - 1, 0) }
  if ui.is_pressed(:down) { selected = min(selected + 1, panel.house.beds.size - 1) }
  if ui.is_pressed(:char('+')) {
    cursor.held.press(:adjust_target(selected, target_step), edit panel, now)
  }

  if ui.is_pressed(:char('-')) {
    cursor.held.press(:adjust_target(selected, -target_step), edit panel, now)
  }
}

fn lamp_keys(edit panel: Panel, edit cursor: Cursor, now: Moment) {
  if panel.house.lamps.is_empty() { return }
  edit selected = cursor.lamp
  if ui.is_pressed(:up) { selected = max(selected - 1, 0) }
  if ui.is_pressed(:down) { selected = min(selected + 1, panel.house.lamps.size - 1) }
  if ui.is_pressed(:char('o')) {
    cursor.held.press(:toggle_service(selected), edit panel, now)
  }

  if ui.is_pressed(:char('b')) {
    cursor.held.press(:toggle_work_light(selected), edit panel, now)
    cursor.refused = selected
  }

  is_dark = not may_burn(panel.house.lamps[selected], panel.house.beds, clock.minute_of(now))
  if not is_dark or cursor.refused != selected { cursor.refused = none }
}

fn heading(panel: Panel, now: Moment) {
  date = clock.date_text(time.date(now))
  ui.row(gap: 2, () => {
    ui.label("Enough Light for Today", style: strong)
    ui.label(panel.house.name, style: muted, width: :fill)
    ui.label("{date}  {time_text(clock.minute_of(now))}", style: strong)
  })
}

// Returns the first bed that it shows, and the one after its last.
fn beds_page(panel: Panel, selected: Size, now: Moment, columns: Size, rows: Size) -> (Size, Size) {
  name_width = width_of_names(panel, columns)

  // Each bed takes a row for its dose, and another in the timeline if there's room for one. If the
  // beds don't all fit, this shows the screenful that has the selected one.
  has_timeline = rows >= fixed_rows + 2 and columns >= name_width + 24 + countdown_width
  room = if has_timeline { (rows - fixed_rows) / 2 } else { max(rows - 1, 1) }
  first = selected / room * room
  end = min(first + room, panel.house.beds.size)

  bar_width = max(columns - name_width - dose_view.numbers_width(panel.outlook.doses), 0)
  for bed in first..end {
    dose = panel.outlook.doses[bed]
    runs = dose_view.bar(dose, bar_width) + dose_view.numbers(dose)
    bed_row(panel, bed, selected, name_width, runs)
  }

  dose_view.details(panel, selected, columns)
  if not has_timeline { return (first, end) }

  scale = min((columns - name_width - countdown_width) / 24, 6)
  charts(panel, now, name_width, scale, rows - fixed_rows - 2 * min(room, panel.house.beds.size))
  for bed in first..end {
    next = countdown_view.for_bed(panel, bed, now)
    bed_row(panel, bed, selected, name_width, timeline.bed(panel, bed, scale) + [run(" "), next])
  }

  titled_row("", plain, name_width, timeline.key())
  (first, end)
}

// The notes go beside the keys, so that they take no row from the beds or the lamps. Where room is
// short, the first keys give way.
fn footer(keys: [Str], notes: [Run]) {
  ui.with_size(height: :fixed(1), (columns, _) => ui.row(gap: 2, () => {
    room = columns - notes.sum(note => 2 + tui.display_width(note.text))
    choices = List.filled_by(keys.size, first => keys[first..].join("  "))
    fitting = choices.first_where(choice => tui.display_width(choice) <= room)
    ui.label(fitting else "", style: muted, width: :fill)
    for note in notes { ui.label(note.text, style: note.style) }
  }))
}

fn part_shown(title: Str, shown: (Size, Size), count: Size) -> List<Run> {
  (first, end) = shown
  if end - first == count { [] } else { [run("{title} {first + 1}-{end} of {count}", strong)] }
}

fn lamps_out(panel: Panel) -> List<Run> {
  count = panel.house.lamps.count(lamp => panel.out_of_service.has(lamp.name))
  if count == 0 {
    []
  } else {
    [run("{count.with_noun("lamp", "lamps")} out of service", alarm)]
  }
}

fn refusal(cursor: Cursor) -> List<Run> {
  if cursor.refused is none { [] } else { [run("No light in dark hours", alarm)] }
}

// The column of names has the longest one, with the marker before it and a gap after it.
fn width_of_names(panel: Panel, columns: Size) -> Size {
  longest = panel.house.beds.map(bed => tui.display_width(bed.name)).max() else 0
  max(min(longest + 3, columns - min_rest_width), min_name_width)
}

// The charts grow into the rows that the beds leave spare.
fn charts(panel: Panel, now: Moment, name_width: Size, scale: timeline.Scale, spare_rows: Size) {
  price = panel.house.prices[clock.minute_of(now) / 60]
  daylight = timeline.daylight(panel, scale, 2 + min(spare_rows - spare_rows / 3, 6))
  prices = timeline.prices(panel, scale, 1 + min(spare_rows / 3, 2))
  chart("Daylight", name_width, daylight, "")
  chart("Price", name_width, prices, "{price} kr/kWh")
  titled_row("", plain, name_width, timeline.hours(clock.minute_of(now), scale))
}

fn chart(title: Str, name_width: Size, rows: [List<Run>], note: Str) {
  for at, row in rows {
    if at < rows.size - 1 {
      titled_row("", plain, name_width, row)
    } else {
      titled_row("  {title}", muted, name_width, row + [run(" {note}", muted)])
    }
  }
}

fn bed_row(panel: Panel, bed: Size, selected: Size, name_width: Size, take runs: List<Run>) {
  (marker, style) = if bed == selected { ("▸", strong) } else { (" ", plain) }
  titled_row("{marker} {panel.house.beds[bed].name}", style, name_width, runs)
}

fn titled_row(title: Str, style: Style, name_width: Size, take runs: List<Run>) {
  ui.row(gap: 1, () => {
    ui.label(title, style: style, width: :fixed(name_width - 1))
    ui.styled_text(runs, wraps: false, width: :fill)
  })
}
