// What each key does. The demo's own keys are in demo_view.stet.
import extra/term_ui as ui
import ./clock
import ./cursor { Cursor }
import ./greenhouse { Greenhouse, Moles }
import ./held_key { Action }
import ./hours { may_burn }

const target_step: Moles = 0.5

// Moves the cursor by the key that was pressed, or returns what that key asks of the panel.
pub fn read(edit cursor: Cursor, house: Greenhouse, now: Moment) -> Action? {
  if ui.is_pressed(:char('q')) { ui.quit() }
  match cursor.page {
    :beds => {
      if ui.is_pressed(:char('s')) { cursor.page = :schedule }
      if ui.is_pressed(:char('l')) { cursor.page = :lamps }
      bed_keys(edit cursor, house)
    }
    :schedule => {
      if ui.is_pressed(:char('s')) or ui.is_pressed(:escape) { cursor.page = :beds }
      none
    }
    :lamps => {
      if ui.is_pressed(:char('l')) or ui.is_pressed(:escape) { cursor.page = :beds }
      lamp_keys(edit cursor, house, now)
    }
  }
}

fn bed_keys(edit cursor: Cursor, house: Greenhouse) -> Action? {
  cursor.bed = moved_by_arrows(cursor.bed, house.beds.size)
  if ui.is_pressed(:char('+')) { return :adjust_target(cursor.bed, target_step) }
  if ui.is_pressed(:char('-')) { return :adjust_target(cursor.bed, -target_step) }
  none
}

fn lamp_keys(edit cursor: Cursor, house: Greenhouse, now: Moment) -> Action? {
  if house.lamps.is_empty() { return none }
  lamp = moved_by_arrows(cursor.lamp, house.lamps.size)
  is_dark = not may_burn(house.lamps[lamp], house.beds, clock.minute_of(now))
  if lamp != cursor.lamp or not is_dark { cursor.is_refused = false }
  cursor.lamp = lamp

  if ui.is_pressed(:char('o')) { return :toggle_service(lamp) }
  if ui.is_pressed(:char('b')) {
    // This only gives the reason. It's the panel that keeps the dark hours.
    cursor.is_refused = is_dark
    return :toggle_work_light(lamp)
  }

  none
}

fn moved_by_arrows(selected: Size, count: Size) -> Size {
  if ui.is_pressed(:up) { return max(selected - 1, 0) }
  if ui.is_pressed(:down) { return min(selected + 1, count - 1) }
  selected
}
