import ./samples { at, basil_and_cress, down, indoor, midwinter, up }
import ./screens { Screen, screen_of }

table Key | sent: Str {
  plus    | "+"
  minus   | "-"
  o       | "o"
  b       | "b"
  l       | "l"
  down    | "\x1b[B"
  up      | "\x1b[A"
}

// The targets are near both ends of their range, and one lamp is on and the other off.
test "presses that come together do just what they would one at a time" (holds: [(Key, u8); 8]) {
  house = basil_and_cress(indoor("Basil", 431), indoor("Cress", 1))
  now = at(midwinter, 20 * 60)
  keys = holds.flat_map(((pressed, count)) => List.filled(1 + Int(count) % 5, "{pressed.sent}"))
  var together = Panel.new(house, now), apart = copy together
  shown = screen_of(edit together, keys.join(""))

  var slow = Screen.new((80, 24))
  for key in keys { _ = slow.press(edit apart, key) }
  expect shown == slow.press(edit apart, "")
  expect together.house.beds == apart.house.beds and together.outlook == apart.outlook
  expect together.overrides == apart.overrides
}
