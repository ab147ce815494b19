import ./samples {
  at, basil_and_cress, bed, house_of, indoor, like_beds, midwinter, one_hour_of_lamp, two_lamps_at,
}
import ./screens { screen, screen_of }

test "each large digit looks like itself" {
  var frame = Frame.new((44, 3))
  draw(edit frame, "0123456789:", sun)
  expect frame.text().lines().map(line => line.trim_end()) == [
    "┏━┓ ╺┓  ┏━┓ ┏━┓ ╻ ╻ ┏━╸ ┏━╸ ╺━┓ ┏━┓ ┏━┓ ▄",
    "┃ ┃  ┃  ┏━┛  ━┫ ┗━┫ ┗━┓ ┣━┓   ┃ ┣━┫ ┗━┫",
    "┗━┛ ╺┻╸ ┗━╸ ┗━┛   ╹ ┗━┛ ┗━┛   ╹ ┗━┛ ╺━┛ ▀",
  ]
}

test "the countdown runs to when a lamp is needed, and then to when it goes off" {
  before = screen(one_hour_of_lamp(), 20 * 60 + 15)
  expect before.contains("╺┓  ▄ ╻ ╻ ┏━╸ ▄ ┏━┓ ┏━┓")
  expect before.contains("until lamp North is needed, at 22:00") and before.contains("5 kr to come")
  expect screen(one_hour_of_lamp(), 22 * 60).contains("until lamp North goes off, at 23:00")
  expect screen(one_hour_of_lamp(), 22 * 60).contains("╺┓  ▄ ┏━┓ ┏━┓ ▄ ┏━┓ ┏━┓")
}

test "a lamp that's on, and will go on a second time, has to go off first" {
  var prices = samples.flat_prices
  for hour in [20, 22] { prices[hour] = 5 }
  house = house_of([bed("Mint", 1.2)], [samples.lamp("North", 1000, [167])], prices)
  expect screen(house, 20 * 60 - 1).contains("until lamp North is needed, at 20:00")
  expect screen(house, 20 * 60).contains("until lamp North goes off, at 21:00")
  expect screen(house, 20 * 60).contains("on until 21:00")
}

test "with no lamp to come, the headline says whether that's enough" {
  expect screen(one_hour_of_lamp(), 20 * 60, "--").contains("Enough light for today")
  expect screen(house_of([bed("Mint", 1)], []), 20 * 60).contains("The lamps can do no more today")
  expect screen(house_of([bed("Mint", 0), bed("Dill", 1)], []), 20 * 60).contains("can do no more")
}

table large_hours(hours: Int) -> [Str; 3] {
  5    => ["┏━╸", "┗━┓", "┗━┛"]
  11   => ["╺┓  ╺┓ ", " ┃   ┃ ", "╺┻╸ ╺┻╸"]
  16   => ["╺┓  ┏━╸", " ┃  ┣━┓", "╺┻╸ ┗━┛"]
  else => panic("no test has that many")
}

// On both pages, the large countdown shows these whole hours, and just this caption.
fn expect_countdown(edit panel: Panel, hours: Int, caption: Str) {
  rows = screen_of(edit panel, each("", "s")).lines().map(line => "{line}")
  rest = ["▄ ┏━┓ ┏━┓ ▄ ┏━┓ ┏━┓", "  ┃ ┃ ┃ ┃   ┃ ┃ ┃ ┃", "▀ ┗━┛ ┗━┛ ▀ ┗━┛ ┗━┛"]
  for row, start in large_hours(hours) { expect rows[2 + row].starts_with(" {start} {rest[row]} ") }
  expect rows[2].ends_with("  {caption}")
}

test "the large countdown stops for a lamp that has to go off" {
  (hour, hours_left, caption) = each(
    (0, 5, "until lamp A goes off, at 05:00"),
    (5, 11, "until lamp B is needed, at 16:00"),
    (16, 5, "until lamp B goes off, at 21:00"),
  )
  var panel = two_lamps_at(hour)
  expect_countdown(edit panel, hours_left, caption)
}

test "a lamp that goes off is named before one that goes on in the same minute" {
  var house = basil_and_cress(cress: indoor("Cress", 1.8, ["10:00-05:00"]))
  house.lamps.reverse()
  var panel = Panel.new(house, at(midwinter, 0))
  expect_countdown(edit panel, 5, "until lamp A goes off, at 05:00; 1 more switches")
}

test "of lamps that are due together, the first is named and the rest are counted" {
  var panel = Panel.new(like_beds(8), at(midwinter, 0))
  expect_countdown(edit panel, 16, "until lamp L1 is needed, at 16:00; 7 more switch")
}

test "a long name is shortened to leave room for the rest of the caption" (length: u8) {
  name = each("x", "ð", "菜", "x\t", "x\x07").repeat(1 + Int(length) % 60)
  (count, more) = each((1, ""), (2, "; 1 more switches"), (12, "; 11 more switch"))
  (hour, rest) = each((0, " is needed, at 16:00"), (20, " goes off, at 24:00"))
  var house = like_beds(count)
  house.lamps[0].name = name
  shown = screen(house, 60 * hour)
  headline = shown.lines()[2]
  expect headline.ends_with(rest + more) and headline.contains("{name.char_list()[0]}")
  if not name.contains("\t") and name.size <= 12 { expect not headline.contains("…") }
}

test "each bed has a countdown of its own" {
  expect screen(one_hour_of_lamp(), 20 * 60 + 15).contains("▒▒·· on in 1:45:00")
  expect screen(one_hour_of_lamp(), 22 * 60).contains("▒▒·· on until 23:00")
}

test "a bed with two lamps isn't shown as on past when one has to stop for a neighbor's night" {
  beds = [bed("Mint", 50), bed("Dill", 0, [clock.Span { from: 22 * 60, to: 6 * 60 }])]
  house =
    house_of(beds, [samples.lamp("Wide", 100, [100, 10]), samples.lamp("Narrow", 100, [100, 0])])
  expect screen(house, 21 * 60).contains("on until 22:00")
  expect screen(house, 22 * 60).contains("on until 24:00")
}
