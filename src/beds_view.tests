import ./greenhouse { Moles }
import ./samples { BedCount, at, bed, down, house_of, indoor, lamp, like_beds, midwinter }
import ./screens { screen, screen_of }
import ./sensor { Reading }

// At noon, after 15 minutes of daylight at 1,000 and 12 of the lamp. That gives Mint 0.06 mol/m² a
// minute and Dill half as much, for 1 kr. From 12:00 to 13:00 it costs twice that.
fn at_noon() -> Panel {
  var prices: [greenhouse.Price; 24] = [60; 24]
  prices[12] = 120
  dill = greenhouse.Bed {
    ..bed("Dill", 30, [clock.Span { from: 14 * 60, to: 0 }]),
    daylight_percent: 50,
  }

  house = house_of([bed("Mint", 2), dill], [lamp("North", 1000, [1000, 500])], prices)
  var panel = Panel.new(house, at(midwinter, 720))
  panel.add_burns([List.filled_by(12, minute => clock.Minute(600 + minute))])
  panel.add_readings([
    Reading { at: at(midwinter, 705), light: 1000 },
    Reading { at: at(midwinter, 720), light: 77 },
  ])

  panel
}

test "every number on the screen is the right bed's, and the right part of its dose" {
  var panel = at_noon()
  shown = screen_of(edit panel)
  expect shown.contains("Sensor 77 µmol/m²/s, forecast 120% of clear")
  expect shown.contains("Electricity 12 kr so far, 180 kr to come")
  expect shown.contains(
    "Mint         ███▓▓▓░░▒▒▒▒▒▒▒▒▒▒▒▒▒▒▒▒▒▒▒▒▒▒▒▒▒▒▒▒▒  1.6 of  2.0  on course"
  )
  expect shown.contains(
    "Dill         ░▒▒▒▒××××××××××××××××××××××××××××××××  0.8 of 30.0  short 25.4"
  )
  expect shown.contains("daylight 0.9  ▓ lamps 0.7  ░ forecast 0.5  ▒ planned 7.2")
  expect screen_of(edit panel, down)
    .contains("daylight 0.4  ▓ lamps 0.3  ░ forecast 0.2  ▒ planned 3.6")
}

test "the charts show the daylight and the prices at their own hours" {
  var panel = at_noon()
  shown = screen_of(edit panel)
  expect shown.contains("Daylight                            █▅▇█▇▆▄▂▁")
  expect shown.contains("             ▄▄▄▄▄▄▄▄▄▄▄▄▄▄▄▄▄▄▄▄▄▄▄▄██▄▄▄▄▄▄▄▄▄▄▄▄▄▄▄▄▄▄▄▄▄▄")
  expect shown.contains("█ 120.00 kr/kWh")
}

test "yesterday's total is the chosen bed's" {
  var panel = at_noon()
  panel.move_to(at(midwinter, 1440))
  expect screen_of(edit panel).contains("yesterday 1.7")
  expect screen_of(edit panel, down).contains("yesterday 0.8")
}

test "a row shows a shortfall of 100 or more in full" {
  house = house_of([indoor("Cress", 120)], [lamp("B", 500, [100])])
  expect screen(house, 0).contains("  0.0 of 120.0  short 111.4\n")
}

test "the parts of a large dose leave room for yesterday's total" {
  house = house_of([indoor("Cress", 288)], [lamp("B", 500, [5000])])
  var panel = Panel.new(house, at(midwinter, 0))
  panel.add_burns([List.filled_by(960, minute => clock.Minute(minute))])
  panel.move_to(at(midwinter, 1440))
  panel.add_burns([List.filled_by(480, minute => clock.Minute(minute))])
  expect screen_of(edit panel).contains("yesterday 288.0\n")
}

fn tenths(count: Int) -> Text { "{count / 10}.{count % 10}" }

fn first_minutes(count: Size) -> List<clock.Minute> {
  List.filled_by(count, minute => clock.Minute(minute))
}

// Each lamp gives the second bed 0.3 mol/m² a minute, so four of them can give it over 1,000.
test "a bed's numbers are shown in full, however large they are" (
  target: u16,
  lamp_count: u8,
  today: clock.Minute,
  yesterday: clock.Minute,
  extra_columns: u8,
) {
  (goal, count) = (Int(target) % 4321, Int(lamp_count) % 5)
  beds = [
    indoor("Mint", 0),
    indoor(each("Cress", "Cress, by the old north door"), Moles.units(goal)),
  ]
  house = house_of(beds, List.filled_by(count, index => lamp("L{index}", 500, [0, 5000])))
  var panel = Panel.new(house, at(midwinter, 0))
  panel.add_burns(List.filled(count, first_minutes(yesterday)))
  panel.skip_to(1440)
  panel.move_to(at(midwinter, 1440))
  panel.add_burns(List.filled(count, first_minutes(today)))

  received = 3 * count * today
  short = goal - 3 * count * 1440
  verdict = if short > 0 {
    "short {tenths(short)}"
  } else if received < goal {
    "on course"
  } else {
    "enough"
  }

  shown = screen_of(edit panel, down, (80 + Int(extra_columns) % 8, 24))
  expect shown.contains("{tenths(received)} of {tenths(goal).pad_start(4)}  {verdict}\n")
  expect shown.contains("lamps {tenths(received)} ")
  expect shown.contains("yesterday {tenths(3 * count * yesterday)}\n")
}

test "beds whose names differ only at the end can be told apart" {
  shown = screen(house_of([bed("Strawberries 1", 0), bed("Strawberries 2", 0)], []), 1200)
  expect shown.count("Strawberries 1 ") == 2 and shown.count("Strawberries 2 ") == 2
}

type NameWidth = Int where 1 <= it <= 30

test "a name of up to 30 columns is shown in full, and nothing on the screen is cut short" (
  width: NameWidth,
  extra_columns: u8,
) {
  name = each("x".repeat(width), "ð".repeat(width), "菜".repeat(width.ceil_div(2)))
  house = house_of([bed("Mint", 0), bed(name, 0.6)], [lamp("North", 1000, [0, 167])])
  shown = screen(house, 0, size: (80 + Int(extra_columns), 24))
  rows = shown.lines().filter(line => line.starts_with("   {name} "))
  expect rows.size == 2 and rows[0].ends_with("on course") and rows[1].contains(" on in ")
  expect not shown.contains("…")
}

test "a bed that's scrolled out of sight is still named, and can be reached" {
  house =
    house_of(List.filled_by(40, index => bed("Bed {index}", if index == 39 { 2 } else { 0 })), [])
  expect screen(house, 1200).contains("Bed 39 by 2.0")
    and not screen(house, 1200).contains("short 2.0")
  expect screen(house, 1200, down.repeat(39)).contains("short 2.0")
}

test "the page says which beds it shows, unless they all fit" {
  expect screen(like_beds(8), 0).contains("Beds 1-5 of 8")
  expect screen(like_beds(8), 0, down.repeat(7)).contains("Beds 6-8 of 8")

  five = screen(like_beds(5), 0)
  expect five.count("on course") == 5 and five.count("on in 16:00:00") == 5
  expect not five.contains("Beds ")
}

// The warning takes one row or two, and the smallest screens have no timeline.
test "at any size, the page shows every bed or says just which it shows" (
  count: BedCount,
  presses: u8,
  columns: u8,
  rows: u8,
  is_short: Bool,
) {
  target: Moles = if is_short { 1 } else { 0 }
  house = house_of(List.filled_by(count, index => indoor("B{index + 1}", target)), [])
  keys = down.repeat(Int(presses) % count)
  shown = screen(house, 0, keys, (50 + Int(columns) % 100, 10 + Int(rows) % 50))
  dose_rows = shown.lines().filter(line => line.contains(" 0.0 of "))
  numbers = dose_rows.filter_map(
    row => row.words().first_where(word => word != "▸")?.trim_prefix("B").to_int()
  )
  first = numbers.first() else panic("a bed is shown")
  expect numbers == List.filled_by(numbers.size, step => first + step)
  if numbers.size == count {
    expect not shown.contains("Beds ")
  } else {
    expect (shown + "\n").contains("Beds {first}-{first + numbers.size - 1} of {count}\n")
  }
}

test "the beds' page counts the lamps that are out, and still has room for five beds" {
  expect not screen(like_beds(5), 0).contains("out of service")
  (keys, count) = each(("lol", "1 lamp"), ("lo{down}ol", "2 lamps"))
  five = screen(like_beds(5), 0, keys)
  expect five.contains("↑↓ bed  +/- target  s schedule  l lamps  q quit  ")
  expect five.ends_with(" {count} out of service") and five.count(" of  3.6 ") == 5

  eight = screen(like_beds(8), 0, keys)
  expect eight.contains("s schedule  l lamps  q quit  ")
  expect eight.ends_with(" {count} out of service  Beds 1-5 of 8")
}

// The lamps aren't needed, so the warning is the same with them out.
test "at any size, saying that lamps are out changes no other row of the beds' page" (
  count: BedCount,
  out: u8,
  columns: u8,
  rows: u8,
) {
  var house = like_beds(count)
  for edit each_bed in house.beds { each_bed.target = 0 }
  var panel = Panel.new(house, at(midwinter, 0))
  size = (50 + Int(columns) % 100, 10 + Int(rows) % 50)
  before = screen_of(edit panel, "", size)

  names = List.filled_by(1 + Int(out) % count, index => "L{index + 1}")
  panel.set_out_of_service(Set.of(names + ["A lamp that was taken down"]))
  after = screen_of(edit panel, "", size)
  (above, some(last)) = after.cut_last('\n') else panic("there are rows")
  expect above == before.cut_last('\n').0
  expect last.contains(" {names.size.with_noun("lamp", "lamps")} out of service")
}
