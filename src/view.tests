import ./greenhouse { Greenhouse }
import ./samples { at, bed, house_of, midwinter }

const down = "\x1b[B"
const up = "\x1b[A"

// Returns the text on the screen after these keys are typed at this minute of a midwinter day.
fn screen(house: Greenhouse, minute: Int, keys: Str = "", size: (Int, Int) = (80, 24)) -> Text {
  now = at(midwinter, minute)
  var panel = Panel.new(house, now), cursor = Cursor {}, session = ui.Session.new(size)
  session.send_keys(keys)
  frame = session.render((edit provider) => with ui.View = edit provider {
    show(edit panel, edit cursor, now, styles.run("status"))
  })

  frame.text()
}

test "a bed that's out of reach is named from the first minute of the day" {
  // Their lamp gives 7.34 of the 12.5 in its twelve hours, and the sky less than 0.2.
  expect screen(Greenhouse.example(), 0)
    .contains("1 bed will fall short: Strawberries by 5.0 mol/m²")
}

test "a shortfall appears with the key that causes it, and goes with the one that mends it" {
  house = house_of([bed("Mint", 0), bed("Dill", 0)], [])
  expect screen(house, 1200).contains("Every bed will reach its target.")
  expect screen(house, 1200, "{down}{down}+").contains("fall short: Dill by 0.5")
  expect screen(house, 1200, "{down}{up}{up}+").contains("fall short: Mint by 0.5")
  expect screen(house, 1200, "+-").contains("Every bed will reach its target.")
}

test "a bed that's scrolled out of sight is still named, and can be reached" {
  house =
    house_of(List.filled_by(40, index => bed("Bed {index}", if index == 39 { 2 } else { 0 })), [])
  expect screen(house, 1200).contains("Bed 39 by 2.0")
    and not screen(house, 1200).contains("short 2.0")
  expect screen(house, 1200, down.repeat(39)).contains("short 2.0")
}

test "a screen of any size can be drawn" (columns: u8, rows: u8, minute: clock.Minute) {
  _ = screen(Greenhouse.example(), minute, down, (Int(columns), Int(rows)))
}
