import ./greenhouse { Greenhouse }
import ./samples {
  BedCount, at, bed, down, house_of, indoor, lamp, like_beds, midwinter, two_lamps_at, up,
}
import ./screens { lamp_rows, screen, screen_of }

test "l lists each lamp's bed, its minutes and what it does next" {
  (hour, first, second) = each(
    (1, "▸ A Basil 60 min on until 05:00", "B Cress 0 min on at 16:00"),
    (17, "▸ A Basil 300 min off", "B Cress 60 min on until 21:00"),
  )
  var panel = two_lamps_at(hour)
  expect lamp_rows(screen_of(edit panel, "l")) == [first, second]
}

test "o takes the chosen lamp out of service, and the countdown and the warning follow at once" {
  var panel = two_lamps_at(1)
  shown = screen_of(edit panel, "l{down}{down}{up}{up}o")
  expect lamp_rows(shown) == ["▸ A Basil 60 min out of service", "B Cress 0 min on at 16:00"]
  expect shown.contains("fall short: Basil by 2.9 mol") and shown.contains("10 kr so far")
  expect shown.contains("until lamp B is needed, at 16:00")

  expect lamp_rows(screen_of(edit panel, "lo{down}o"))
    == ["A Basil 60 min on until 05:00", "▸ B Cress 0 min out of service"]
}

test "the page of lamps works with none" {
  expect screen(house_of([bed("Mint", 0)], []), 0, "l{down}{up}ob").contains("has no lamps")
}

test "at any size, the chosen lamp is in sight, and the page says if others aren't" (
  count: BedCount,
  presses: u8,
  columns: u8,
  rows: u8,
) {
  chosen = 1 + Int(presses) % count
  size = (50 + Int(columns) % 100, 8 + Int(rows) % 50)
  shown = screen(like_beds(count), 0, "l" + down.repeat(chosen - 1), size)
  listed = lamp_rows(shown)
  expect listed.has("▸ L{chosen} B{chosen} 0 min on at 16:00")

  first = chosen - (listed.find_where(row => row.starts_with("▸")) else panic("it's there"))
  expect shown.contains("Lamps {first}-{first + listed.size - 1} of {count}")
    == (listed.size < count)
}

test "long names give way to the rest of a lamp's row" (lamp_length: u8, bed_length: u8) {
  letter = each("x", "ð", "菜")
  (name, over) = (letter.repeat(1 + Int(lamp_length) % 90), letter.repeat(1 + Int(bed_length) % 90))
  house = house_of([indoor(over, 0)], [lamp(name, 500, [100])])
  [row] = lamp_rows(screen(house, 0, "lo")) else panic("there's one lamp")
  expect row.ends_with(" 0 min out of service") and row.count(" {letter}") == 2
  if tui.display_width(name + over) <= 40 { expect row.starts_with("▸ {name} {over} ") }
}

// The lamp isn't needed, so it burns only as a work light.
fn idle_lamp(name: Str, dark: [Str] = []) -> Greenhouse {
  house_of([indoor("Mint", 0, dark)], [lamp(name, 1000, [100])])
}

test "b makes the chosen lamp a work light, which shows on every page" {
  var panel = Panel.new(idle_lamp("A"), at(midwinter, 720))
  shown = screen_of(edit panel, "lb")
  expect lamp_rows(shown) == ["▸ A Mint 0 min work light until 12:30"]
  expect shown.contains("↑↓ lamp  o take out or put back  b work light  l beds  q quit")
  expect shown.contains("until lamp A goes off, at 12:30") and shown.contains(", 5 kr to come")
  expect screen_of(edit panel, "s").contains("12:00-12:30       30        5.00  A, over Mint")
  expect screen_of(edit panel).contains("{"·".repeat(24)}▒{"·".repeat(23)} on until 12:30")
  expect lamp_rows(screen_of(edit panel, "lb")) == ["▸ A Mint 0 min off"]
}

test "a lamp that's needed later at that price goes off after its work light, however that ends" {
  var panel = two_lamps_at(12)
  shown = screen_of(edit panel, "l{down}b")
  expect lamp_rows(shown)[1] == "▸ B Cress 0 min work light until 12:30"
  expect shown.contains("until lamp B goes off, at 12:30")

  (end, keys) = each((750, "l"), (730, "l{down}b{up}"))
  for minute in 721..=end { panel.move_to(at(midwinter, minute)) }
  expect lamp_rows(screen_of(edit panel, keys))[1] == "B Cress {end - 720} min on at 16:{end - 720}"
}

test "a work light's row gives the time at which the dark hours end it" {
  expect lamp_rows(screen(idle_lamp("A", ["22:00-06:00"]), 21 * 60 + 50, "lb"))
    == ["▸ A Mint 0 min work light until 22:00"]
}

test "a long name gives way to a work light's time" (length: u8) {
  name = each("x", "ð", "菜").repeat(1 + Int(length) % 90)
  [row] = lamp_rows(screen(idle_lamp(name), 720, "lb")) else panic("there's one lamp")
  expect row.ends_with(" Mint 0 min work light until 12:30")
}
