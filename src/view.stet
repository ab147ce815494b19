// Draws the screen: the rows that every page has, and between them the page that the cursor is on.
import time
import extra/term_ui as ui
import extra/tui { Run }
import ./beds_view
import ./clock { time_text }
import ./countdown_view
import ./cursor { Cursor }
import ./dose_view
import ./lamps_view
import ./panel { Panel }
import ./schedule_view
import ./screenful { Screenful }
import ./styles { alarm, muted, run, strong }

// `status` says where the readings come from, or what has gone wrong.
pub fn show(panel: Panel, cursor: Cursor, now: Moment, status: Run) {
  ui.column(padding: (1, 0), () => {
    heading(panel, now)
    ui.text(status.text, style: status.style)
    countdown_view.show(panel, now)
    dose_view.warning(panel)
    match cursor.page {
      :beds => {
        var shown = Screenful {}
        ui.with_size((columns, rows) => {
          shown = beds_view.show(panel, cursor.bed, now, columns, rows)
        })

        notes = lamps_out(panel) + part_shown("Beds", shown)
        footer(["↑↓ bed", "+/- target", "s schedule", "l lamps", "q quit"], notes)
      }
      :schedule => {
        ui.column(height: :fill, () => schedule_view.show(panel, now))
        ui.label("↑↓ scroll  s beds  q quit", style: muted)
      }
      :lamps => {
        var shown = Screenful {}
        ui.with_size((columns, rows) => {
          shown = lamps_view.show(panel, cursor.lamp, now, columns, rows)
        })

        notes = refusal(cursor) + part_shown("Lamps", shown)
        footer(["↑↓ lamp", "o take out or put back", "b work light", "l beds", "q quit"], notes)
      }
    }
  })
}

fn heading(panel: Panel, now: Moment) {
  date = clock.date_text(time.date(now))
  ui.row(gap: 2, () => {
    ui.label("Enough Light for Today", style: strong)
    ui.label(panel.house.name, style: muted, width: :fill)
    ui.label("{date}  {time_text(clock.minute_of(now))}", style: strong)
  })
}

// The notes go beside the keys, so that they take no row from the beds or the lamps. Where room is
// short, the first keys give way.
fn footer(keys: [Str], notes: [Run]) {
  ui.with_size(height: :fixed(1), (columns, _) => ui.row(gap: 2, () => {
    room = columns - notes.sum(note => 2 + tui.display_width(note.text))
    choices = List.filled_by(keys.size, first => keys[first..].join("  "))
    fitting = choices.first_where(choice => tui.display_width(choice) <= room)
    ui.label(fitting else "", style: muted, width: :fill)
    for note in notes { ui.label(note.text, style: note.style) }
  }))
}

fn part_shown(title: Str, shown: Screenful) -> List<Run> {
  if shown.size() == shown.count { return [] }
  [run("{title} {shown.first + 1}-{shown.end} of {shown.count}", strong)]
}

fn lamps_out(panel: Panel) -> List<Run> {
  count = panel.house.lamps.count(lamp => panel.overrides.out_of_service.has(lamp.name))
  if count == 0 {
    []
  } else {
    [run("{count.with_noun("lamp", "lamps")} out of service", alarm)]
  }
}

fn refusal(cursor: Cursor) -> List<Run> {
  if cursor.is_refused { [run("No light in dark hours", alarm)] } else { [] }
}
