// What the screen shows, and what each key does.
import time
import extra/term_ui as ui
import extra/tui { Run }
import ./beds_view
import ./clock { time_text }
import ./countdown_view
import ./dose_view
import ./greenhouse { Moles }
import ./held_key { HeldKey }
import ./hours { may_burn }
import ./lamps_view
import ./panel { Panel }
import ./schedule_view
import ./screenful { Screenful }
import ./styles { alarm, muted, run, strong }

const target_step: Moles = 0.5

// A timer of any length but zero waits for the keys that came during the last revision.
pub const key_pause = 1ms

pub type Page = beds | schedule | lamps

// What the gardener is looking at.
pub data Cursor {
  page: Page = :beds,
  bed: Size = 0,
  lamp: Size = 0,
  // The lamp on which b was pressed in dark hours, until those end or another is chosen.
  refused: Size? = none,
  held: HeldKey = HeldKey.new(),
}

// `status` says where the readings come from, or what has gone wrong.
pub fn show(edit panel: Panel, edit cursor: Cursor, now: Moment, status: Run) {
  if cursor.held.is_down() and ui.every("held", key_pause) { cursor.held.release(edit panel, now) }

  ui.column(padding: (1, 0), () => {
    heading(panel, now)
    ui.text(status.text, style: status.style)
    countdown_view.show(panel, now)
    dose_view.warning(panel)
    match cursor.page {
      :beds => {
        var shown = Screenful {}
        ui.with_size((columns, rows) => {
          shown = beds_view.show(panel, cursor.bed, now, columns, rows)
        })

        notes = lamps_out(panel) + part_shown("Beds", shown)
        footer(["↑↓ bed", "+/- target", "s schedule", "l lamps", "q quit"], notes)
        bed_keys(edit panel, edit cursor, now)
        if ui.is_pressed(:char('s')) { cursor.page = :schedule }
        if ui.is_pressed(:char('l')) { cursor.page = :lamps }
      }
      :schedule => {
        ui.column(height: :fill, () => schedule_view.show(panel, now))
        ui.label("↑↓ scroll  s beds  q quit", style: muted)
        if ui.is_pressed(:char('s')) or ui.is_pressed(:escape) { cursor.page = :beds }
      }
      :lamps => {
        var shown = Screenful {}
        ui.with_size((columns, rows) => {
          shown = lamps_view.show(panel, cursor.lamp, now, columns, rows)
        })

        notes = refusal(cursor) + part_shown("Lamps", shown)
        footer(["↑↓ lamp", "o take out or put back", "b work light", "l beds", "q quit"], notes)
        lamp_keys(edit panel, edit cursor, now)
        if ui.is_pressed(:char('l')) or ui.is_pressed(:escape) { cursor.page = :beds }
      }
    }
  })

  if ui.is_pressed(:char('q')) { ui.quit() }
}

fn bed_keys(edit panel: Panel, edit cursor: Cursor, now: Moment) {
  edit selected = cursor.bed
  if ui.is_pressed(:up) { selected = max(selected - 1, 0) }
  if ui.is_pressed(:down) { selected = min(selected + 1, panel.house.beds.size - 1) }
  if ui.is_pressed(:char('+')) {
    cursor.held.press(:adjust_target(selected, target_step), edit panel, now)
  }

  if ui.is_pressed(:char('-')) {
    cursor.held.press(:adjust_target(selected, -target_step), edit panel, now)
  }
}

fn lamp_keys(edit panel: Panel, edit cursor: Cursor, now: Moment) {
  if panel.house.lamps.is_empty() { return }
  edit selected = cursor.lamp
  if ui.is_pressed(:up) { selected = max(selected - 1, 0) }
  if ui.is_pressed(:down) { selected = min(selected + 1, panel.house.lamps.size - 1) }
  if ui.is_pressed(:char('o')) {
    cursor.held.press(:toggle_service(selected), edit panel, now)
  }

  if ui.is_pressed(:char('b')) {
    cursor.held.press(:toggle_work_light(selected), edit panel, now)
    cursor.refused = selected
  }

  is_dark = not may_burn(panel.house.lamps[selected], panel.house.beds, clock.minute_of(now))
  if not is_dark or cursor.refused != selected { cursor.refused = none }
}

fn heading(panel: Panel, now: Moment) {
  date = clock.date_text(time.date(now))
  ui.row(gap: 2, () => {
    ui.label("Enough Light for Today", style: strong)
    ui.label(panel.house.name, style: muted, width: :fill)
    ui.label("{date}  {time_text(clock.minute_of(now))}", style: strong)
  })
}

// The notes go beside the keys, so that they take no row from the beds or the lamps. Where room is
// short, the first keys give way.
fn footer(keys: [Str], notes: [Run]) {
  ui.with_size(height: :fixed(1), (columns, _) => ui.row(gap: 2, () => {
    room = columns - notes.sum(note => 2 + tui.display_width(note.text))
    choices = List.filled_by(keys.size, first => keys[first..].join("  "))
    fitting = choices.first_where(choice => tui.display_width(choice) <= room)
    ui.label(fitting else "", style: muted, width: :fill)
    for note in notes { ui.label(note.text, style: note.style) }
  }))
}

fn part_shown(title: Str, shown: Screenful) -> List<Run> {
  if shown.size() == shown.count { return [] }
  [run("{title} {shown.first + 1}-{shown.end} of {shown.count}", strong)]
}

fn lamps_out(panel: Panel) -> List<Run> {
  count = panel.house.lamps.count(lamp => panel.out_of_service.has(lamp.name))
  if count == 0 {
    []
  } else {
    [run("{count.with_noun("lamp", "lamps")} out of service", alarm)]
  }
}

fn refusal(cursor: Cursor) -> List<Run> {
  if cursor.refused is none { [] } else { [run("No light in dark hours", alarm)] }
}
