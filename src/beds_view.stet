// Shows each bed's dose, and under those the day's daylight, prices and lamps by the hour.
import extra/term_ui as ui
import extra/tui { Run, Style }
import ./clock
import ./countdown_view
import ./dose_view
import ./panel { Panel }
import ./screenful { Screenful }
import ./styles { muted, plain, run, strong }
import ./timeline

const min_name_width = 15
const countdown_width = 15

// However long the names are, they leave this much for the rest of each row.
const min_rest_width = 45

// The rows that don't belong to a bed: the details, the smallest charts, the hours and the key.
const fixed_rows = 6

pub fn show(panel: Panel, selected: Size, now: Moment, columns: Size, rows: Size) -> Screenful {
  name_width = width_of_names(panel, columns)

  // Each bed takes a row for its dose, and another in the timeline if there's room for one.
  has_timeline = rows >= fixed_rows + 2 and columns >= name_width + 24 + countdown_width
  room = if has_timeline { (rows - fixed_rows) / 2 } else { max(rows - 1, 1) }
  shown = Screenful.around(selected, panel.house.beds.size, room)

  bar_width = max(columns - name_width - dose_view.numbers_width(panel.outlook.doses), 0)
  for bed in shown.first..shown.end {
    dose = panel.outlook.doses[bed]
    runs = dose_view.bar(dose, bar_width) + dose_view.numbers(dose)
    bed_row(panel, bed, selected, name_width, runs)
  }

  dose_view.details(panel, selected, columns)
  if not has_timeline { return shown }

  scale = min((columns - name_width - countdown_width) / 24, 6)
  charts(panel, now, name_width, scale, rows - fixed_rows - 2 * min(room, panel.house.beds.size))
  for bed in shown.first..shown.end {
    next = countdown_view.for_bed(panel, bed, now)
    bed_row(panel, bed, selected, name_width, timeline.bed(panel, bed, scale) + [run(" "), next])
  }

  titled_row("", plain, name_width, timeline.key())
  shown
}

// The column of names has the longest one, with the marker before it and a gap after it.
fn width_of_names(panel: Panel, columns: Size) -> Size {
  longest = panel.house.beds.map(bed => tui.display_width(bed.name)).max() else 0
  max(min(longest + 3, columns - min_rest_width), min_name_width)
}

// The charts grow into the rows that the beds leave spare.
fn charts(panel: Panel, now: Moment, name_width: Size, scale: timeline.Scale, spare_rows: Size) {
  price = panel.house.prices[clock.minute_of(now) / 60]
  daylight = timeline.daylight(panel, scale, 2 + min(spare_rows - spare_rows / 3, 6))
  prices = timeline.prices(panel, scale, 1 + min(spare_rows / 3, 2))
  chart("Daylight", name_width, daylight, "")
  chart("Price", name_width, prices, "{price} kr/kWh")
  titled_row("", plain, name_width, timeline.hours(clock.minute_of(now), scale))
}

fn chart(title: Str, name_width: Size, rows: [List<Run>], note: Str) {
  for at, row in rows {
    if at < rows.size - 1 {
      titled_row("", plain, name_width, row)
    } else {
      titled_row("  {title}", muted, name_width, row + [run(" {note}", muted)])
    }
  }
}

fn bed_row(panel: Panel, bed: Size, selected: Size, name_width: Size, take runs: List<Run>) {
  (marker, style) = if bed == selected { ("▸", strong) } else { (" ", plain) }
  titled_row("{marker} {panel.house.beds[bed].name}", style, name_width, runs)
}

fn titled_row(title: Str, style: Style, name_width: Size, take runs: List<Run>) {
  ui.row(gap: 1, () => {
    ui.label(title, style: style, width: :fixed(name_width - 1))
    ui.styled_text(runs, wraps: false, width: :fill)
  })
}
