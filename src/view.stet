// What the screen shows, and what each key does.
import time
import extra/term_ui as ui
import extra/tui { Run }
import ./clock { time_text }
import ./countdown_view
import ./dose_view
import ./greenhouse { Moles }
import ./panel { Panel }
import ./styles { muted, plain, strong }

const name_width = 15
const target_step: Moles = 0.5

// Which bed is selected.
pub data Cursor { bed: Size = 0 }

// `status` is a line about where the readings come from.
pub fn show(edit panel: Panel, edit cursor: Cursor, now: Moment, status: Run) {
  ui.column(padding: (1, 0), () => {
    heading(panel, now)
    ui.label(status.text, style: status.style)
    countdown_view.show(panel, now)
    dose_view.warning(panel)
    ui.with_size((columns, rows) => beds_page(panel, cursor.bed, columns, rows))
    ui.label("↑↓ bed  +/- target  q quit", style: muted)
  })

  if ui.is_pressed(:up) { cursor.bed = max(cursor.bed - 1, 0) }
  if ui.is_pressed(:down) { cursor.bed = min(cursor.bed + 1, panel.house.beds.size - 1) }

  if ui.is_pressed(:char('+')) { panel.adjust_target(cursor.bed, target_step) }
  if ui.is_pressed(:char('-')) { panel.adjust_target(cursor.bed, -target_step) }
  if ui.is_pressed(:char('q')) { ui.quit() }
}

fn heading(panel: Panel, now: Moment) {
  date = time.date(now)
  month = time.month_names[date.month - 1]
  ui.row(gap: 2, () => {
    ui.label("Enough Light for Today", style: strong)
    ui.label(panel.house.name, style: muted, width: :fill)
    ui.label("{date.day} {month} {date.year}  {time_text(clock.minute_of(now))}", style: strong)
  })
}

fn beds_page(panel: Panel, selected: Size, columns: Size, rows: Size) {
  // If there isn't room for every bed, this shows the screenful that has the selected one.
  count = panel.house.beds.size
  room = max(rows - 1, 1)
  first = selected / room * room
  end = min(first + room, count)

  bar_width = max(columns - name_width - dose_view.numbers_width, 0)
  for bed in first..end {
    dose = panel.outlook.doses[bed]
    bed_row(panel, bed, selected, dose_view.bar(dose, bar_width) + dose_view.numbers(dose))
  }

  dose_view.details(panel, selected)
}

fn bed_row(panel: Panel, bed: Size, selected: Size, take runs: List<Run>) {
  (marker, style) = if bed == selected { ("▸", strong) } else { (" ", plain) }
  ui.row(gap: 1, () => {
    ui.label("{marker} {panel.house.beds[bed].name}", style: style, width: :fixed(name_width - 1))
    ui.styled_text(runs, wraps: false, width: :fill)
  })
}
