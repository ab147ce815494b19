import ./panel { Panel }
import ./samples { at, down, midwinter, up }
import ./screens { screen, screen_of }

test "l or Esc goes back to the beds, and o and b do nothing on the other pages" {
  keys = each("ll", "l\x1b", "o", "sos", "b", "sbs")
  minute = each(0, 12 * 60)
  expect screen(Greenhouse.example(), minute, keys) == screen(Greenhouse.example(), minute)
}

test "b is refused in dark hours, and the page says why until another lamp is chosen" {
  // At 22:30 the tomatoes are dark. Middle hangs over the basil, which isn't, but spills on them.
  var panel = Panel.new(Greenhouse.example(), at(midwinter, 22 * 60 + 30))
  before = copy panel.outlook
  shown = screen_of(edit panel, "l{down}b")
  expect shown.ends_with(" No light in dark hours") and shown.contains("b work light")
  expect panel.outlook == before and not shown.contains("work light until")

  keys = each("l", "lb{down}", "lb{down}{up}", "l{down}{down}b")
  expect not screen_of(edit panel, keys).contains("dark hours")
}
