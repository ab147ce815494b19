import ./greenhouse { Greenhouse }
import ./samples {
  at, basil_and_cress, bed, down, house_of, indoor, lamp, midwinter, two_lamps_at, up,
}
import ./sensor { Reading }

// Returns the text on the screen after these keys are typed at this minute of a midwinter day.
fn screen(house: Greenhouse, minute: Int, keys: Str = "", size: (Int, Int) = (80, 24)) -> Text {
  var panel = Panel.new(house, at(midwinter, minute))
  screen_of(edit panel, keys, size)
}

fn screen_of(edit panel: Panel, keys: Str = "", size: (Int, Int) = (80, 24)) -> Text {
  now = at(panel.day.date, panel.day.now)
  var cursor = Cursor {}, session = ui.Session.new(size)
  session.send_keys(keys)
  _ = render(edit session, edit panel, edit cursor, now)
  session.advance(key_pause)
  render(edit session, edit panel, edit cursor, now)
}

fn render(edit session: ui.Session, edit panel: Panel, edit cursor: Cursor, now: Moment) -> Text {
  frame = session.render((edit provider) => with ui.View = edit provider {
    show(edit panel, edit cursor, now, styles.run("status"))
  })

  frame.text()
}

test "a bed that's out of reach is named from the first minute of the day" {
  // Their lamp gives 7.34 of the 12.5 in its twelve hours, and the sky less than 0.2.
  expect screen(Greenhouse.example(), 0)
    .contains("1 bed will fall short: Strawberries by 5.0 mol/m²")
}

test "a shortfall appears with the key that causes it, and goes with the one that mends it" {
  house = house_of([bed("Mint", 0), bed("Dill", 0)], [])
  expect screen(house, 1200).contains("Every bed will reach its target.")
  expect screen(house, 1200, "{down}{down}+").contains("fall short: Dill by 0.5")
  expect screen(house, 1200, "{down}{up}{up}+").contains("fall short: Mint by 0.5")
  expect screen(house, 1200, "+-").contains("Every bed will reach its target.")
}

test "the warning names just the short beds, each with its own amount, on both pages" {
  house = house_of([bed("Mint", 1), bed("Sage", 0), bed("Dill", 2.5), bed("Kale", 1)], [])
  warnings = screen(house, 1200, each("", "s")).lines().filter(line => line.contains("▲"))
  expect warnings == [" ▲ 3 beds will fall short: Dill by 2.5, Mint by 1.0, Kale by 1.0 mol/m²"]
}

test "a bed that's scrolled out of sight is still named, and can be reached" {
  house =
    house_of(List.filled_by(40, index => bed("Bed {index}", if index == 39 { 2 } else { 0 })), [])
  expect screen(house, 1200).contains("Bed 39 by 2.0")
    and not screen(house, 1200).contains("short 2.0")
  expect screen(house, 1200, down.repeat(39)).contains("short 2.0")
}

test "beds whose names differ only at the end can be told apart" {
  shown = screen(house_of([bed("Strawberries 1", 0), bed("Strawberries 2", 0)], []), 1200)
  expect shown.count("Strawberries 1 ") == 2 and shown.count("Strawberries 2 ") == 2
}

type NameWidth = Int where 1 <= it <= 30

test "a name of up to 30 columns is shown in full, and nothing on the screen is cut short" (
  width: NameWidth,
  extra_columns: u8,
) {
  name = each("x".repeat(width), "ð".repeat(width), "菜".repeat(width.ceil_div(2)))
  house = house_of([bed("Mint", 0), bed(name, 0.6)], [lamp("North", 1000, [0, 167])])
  shown = screen(house, 0, size: (80 + Int(extra_columns), 24))
  rows = shown.lines().filter(line => line.starts_with("   {name} "))
  expect rows.size == 2 and rows[0].ends_with("on course") and rows[1].contains(" on in ")
  expect not shown.contains("…")
}

// The lamp has to burn for an hour, and electricity is cheapest from 22:00 to 23:00.
fn one_hour_of_lamp() -> Greenhouse {
  var prices = samples.flat_prices
  prices[22] = 5
  house_of([bed("Mint", 0.6)], [lamp("North", 1000, [167])], prices)
}

test "the countdown runs to when a lamp is needed, and then to when it goes off" {
  before = screen(one_hour_of_lamp(), 20 * 60 + 15)
  expect before.contains("╺┓  ▄ ╻ ╻ ┏━╸ ▄ ┏━┓ ┏━┓")
  expect before.contains("until lamp North is needed, at 22:00") and before.contains("5 kr to come")
  expect screen(one_hour_of_lamp(), 22 * 60).contains("until lamp North goes off, at 23:00")
  expect screen(one_hour_of_lamp(), 22 * 60).contains("╺┓  ▄ ┏━┓ ┏━┓ ▄ ┏━┓ ┏━┓")
}

test "each bed has a countdown of its own" {
  expect screen(one_hour_of_lamp(), 20 * 60 + 15).contains("▒▒·· on in 1:45:00")
  expect screen(one_hour_of_lamp(), 22 * 60).contains("▒▒·· on until 23:00")
}

test "a bed with two lamps isn't shown as on past when one has to stop for a neighbor's night" {
  beds = [bed("Mint", 50), bed("Dill", 0, [clock.Span { from: 22 * 60, to: 6 * 60 }])]
  house = house_of(beds, [lamp("Wide", 100, [100, 10]), lamp("Narrow", 100, [100, 0])])
  expect screen(house, 21 * 60).contains("on until 22:00")
  expect screen(house, 22 * 60).contains("on until 24:00")
}

test "a lamp that's on, and will go on a second time, has to go off first" {
  var prices = samples.flat_prices
  for hour in [20, 22] { prices[hour] = 5 }
  house = house_of([bed("Mint", 1.2)], [lamp("North", 1000, [167])], prices)
  expect screen(house, 20 * 60 - 1).contains("until lamp North is needed, at 20:00")
  expect screen(house, 20 * 60).contains("until lamp North goes off, at 21:00")
  expect screen(house, 20 * 60).contains("on until 21:00")
}

test "s lists the schedule, and the shortfall stays in sight" {
  expect screen(one_hour_of_lamp(), 20 * 60, "s")
    .contains("22:00-23:00       60        5.00  North, over Mint")
  expect screen(one_hour_of_lamp(), 20 * 60, "--s").contains("No lamp is scheduled")
  expect screen(Greenhouse.example(), 0, "s").contains("will fall short: Strawberries")
  expect screen(Greenhouse.example(), 0, "ss") == screen(Greenhouse.example(), 0)
}

test "with no lamp to come, the headline says whether that's enough" {
  expect screen(one_hour_of_lamp(), 20 * 60, "--").contains("Enough light for today")
  expect screen(house_of([bed("Mint", 1)], []), 20 * 60).contains("The lamps can do no more today")
  expect screen(house_of([bed("Mint", 0), bed("Dill", 1)], []), 20 * 60).contains("can do no more")
}

// At noon, after 15 minutes of daylight at 1,000 and 12 of the lamp. That gives Mint 0.06 mol/m² a
// minute and Dill half as much, for 1 kr. From 12:00 to 13:00 it costs twice that.
fn at_noon() -> Panel {
  var prices: [greenhouse.Price; 24] = [60; 24]
  prices[12] = 120
  dill = greenhouse.Bed {
    ..bed("Dill", 30, [clock.Span { from: 14 * 60, to: 0 }]),
    daylight_percent: 50,
  }

  house = house_of([bed("Mint", 2), dill], [lamp("North", 1000, [1000, 500])], prices)
  var panel = Panel.new(house, at(midwinter, 720))
  panel.add_burns([List.filled_by(12, minute => clock.Minute(600 + minute))])
  panel.add_readings([
    Reading { at: at(midwinter, 705), light: 1000 },
    Reading { at: at(midwinter, 720), light: 77 },
  ])

  panel
}

test "every number on the screen is the right bed's, and the right part of its dose" {
  var panel = at_noon()
  shown = screen_of(edit panel)
  expect shown.contains("Sensor 77 µmol/m²/s, forecast 120% of clear")
  expect shown.contains("Electricity 12 kr so far, 180 kr to come")
  expect shown.contains(
    "Mint         ███▓▓▓░░▒▒▒▒▒▒▒▒▒▒▒▒▒▒▒▒▒▒▒▒▒▒▒▒▒▒▒▒▒  1.6 of  2.0  on course"
  )
  expect shown.contains(
    "Dill         ░▒▒▒▒××××××××××××××××××××××××××××××××  0.8 of 30.0  short 25.4"
  )
  expect shown.contains("daylight 0.9  ▓ lamps 0.7  ░ forecast 0.5  ▒ planned 7.2")
  expect screen_of(edit panel, down)
    .contains("daylight 0.4  ▓ lamps 0.3  ░ forecast 0.2  ▒ planned 3.6")
}

test "the charts show the daylight and the prices at their own hours" {
  var panel = at_noon()
  shown = screen_of(edit panel)
  expect shown.contains("Daylight                            █▅▇█▇▆▄▂▁")
  expect shown.contains("             ▄▄▄▄▄▄▄▄▄▄▄▄▄▄▄▄▄▄▄▄▄▄▄▄██▄▄▄▄▄▄▄▄▄▄▄▄▄▄▄▄▄▄▄▄▄▄")
  expect shown.contains("█ 120.00 kr/kWh")
}

test "yesterday's total is the chosen bed's" {
  var panel = at_noon()
  panel.move_to(at(midwinter, 1440))
  expect screen_of(edit panel).contains("yesterday 1.7")
  expect screen_of(edit panel, down).contains("yesterday 0.8")
}

test "a greenhouse at the limits of every number can be drawn" {
  lamps = List.filled_by(70, index => greenhouse.Lamp {
    ..lamp("L{index}", 1_000_000, [1, 5000]),
    over: 0,
  })

  house = house_of([bed("Dim", 432), bed("Bright", 432)], lamps, [1_000_000; 24])

  // That's 70 MW for 24 hours, at a million kr for each kWh.
  expect screen(house, 0, each("", "+", "s"), (120, 24)).contains("1680000000000 kr to come")
}

test "a screen of any size can be drawn" (columns: u8, rows: u8, minute: clock.Minute) {
  _ = screen(
    Greenhouse.example(),
    minute,
    each(down, "s", "l{down}o", "lb"),
    (Int(columns), Int(rows)),
  )
}

// Basil has no dark hours, and its lamp spills on Cress.
fn basil_and(take cress: greenhouse.Bed, spill: greenhouse.Light) -> Panel {
  Panel.new(basil_and_cress(indoor("Basil", 3.6), cress, spill_of_a: spill), at(midwinter, 0))
}

fn minutes_of(panel: Panel) -> List<Size> { panel.outlook.schedule.map(burn => burn.minutes.size) }

test "a bed that will fall short anyway gets a neighbor's lamp only if the spill isn't faint" {
  (spill, minutes, price, short) =
    each((1, 300, 170, "11.4"), (19, 300, 170, "11.1"), (20, 1440, 360, "9.7"))
  var panel = basil_and(indoor("Cress", 20), spill)
  shown = screen_of(edit panel)
  expect minutes_of(panel) == [minutes, 1440] and shown.contains(", {price} kr to come")
  expect shown.contains("short {short}") and shown.contains("fall short: Cress by {short} mol")
}

test "faint spill is bought for just as long as it would bring a bed to its target" {
  var panel = basil_and(indoor("Cress", 8.7), 1)
  within_reach = screen_of(edit panel)
  expect minutes_of(panel) == [1000, 1440] and within_reach.contains(", 287 kr to come")
  expect within_reach.contains("Every bed will reach its target.")

  raised = screen_of(edit panel, "{down}+")
  expect minutes_of(panel) == [300, 1440] and raised.contains(", 170 kr to come")
  expect raised.contains("of  9.2  short 0.6") and raised.contains("Cress by 0.6 mol")
}

test "a bed's dark hours bind a lamp whose spill on it is faint" {
  var panel = basil_and(indoor("Cress", 20, ["12:00-00:00"]), 1)
  shown = screen_of(edit panel)
  expect minutes_of(panel) == [300, 720] and shown.contains(", 110 kr to come")
  expect panel.outlook.schedule[0].minutes.all(minute => minute < 12 * 60)
  expect shown.contains("short 15.7")
}

table large_hours(hours: Int) -> [Str; 3] {
  5    => ["┏━╸", "┗━┓", "┗━┛"]
  11   => ["╺┓  ╺┓ ", " ┃   ┃ ", "╺┻╸ ╺┻╸"]
  16   => ["╺┓  ┏━╸", " ┃  ┣━┓", "╺┻╸ ┗━┛"]
  else => panic("no test has that many")
}

// On both pages, the large countdown shows these whole hours, and just this caption.
fn expect_countdown(edit panel: Panel, hours: Int, caption: Str) {
  rows = screen_of(edit panel, each("", "s")).lines().map(line => "{line}")
  rest = ["▄ ┏━┓ ┏━┓ ▄ ┏━┓ ┏━┓", "  ┃ ┃ ┃ ┃   ┃ ┃ ┃ ┃", "▀ ┗━┛ ┗━┛ ▀ ┗━┛ ┗━┛"]
  for row, start in large_hours(hours) { expect rows[2 + row].starts_with(" {start} {rest[row]} ") }
  expect rows[2].ends_with("  {caption}")
}

test "the large countdown stops for a lamp that has to go off" {
  (hour, hours_left, caption) = each(
    (0, 5, "until lamp A goes off, at 05:00"),
    (5, 11, "until lamp B is needed, at 16:00"),
    (16, 5, "until lamp B goes off, at 21:00"),
  )
  var panel = two_lamps_at(hour)
  expect_countdown(edit panel, hours_left, caption)
}

test "a lamp that goes off is named before one that goes on in the same minute" {
  var house = basil_and_cress(cress: indoor("Cress", 1.8, ["10:00-05:00"]))
  house.lamps.reverse()
  var panel = Panel.new(house, at(midwinter, 0))
  expect_countdown(edit panel, 5, "until lamp A goes off, at 05:00; 1 more switches")
}

// Each bed has a lamp of its own, which is needed from 16:00 to 21:00.
fn like_beds(count: Size) -> Greenhouse {
  lamps = List.filled_by(count, over => {
    lamp(
      "L{over + 1}",
      500,
      List.filled_by(count, on => greenhouse.Light(if on == over { 200 } else { 0 })),
    )
  })

  house_of(List.filled_by(count, index => indoor("B{index + 1}", 3.6)), lamps)
}

test "of lamps that are due together, the first is named and the rest are counted" {
  var panel = Panel.new(like_beds(8), at(midwinter, 0))
  expect_countdown(edit panel, 16, "until lamp L1 is needed, at 16:00; 7 more switch")
}

test "a long name is shortened to leave room for the rest of the caption" (length: u8) {
  name = each("x", "ð", "菜", "x\t", "x\x07").repeat(1 + Int(length) % 60)
  (count, more) = each((1, ""), (2, "; 1 more switches"), (12, "; 11 more switch"))
  (hour, rest) = each((0, " is needed, at 16:00"), (20, " goes off, at 24:00"))
  var house = like_beds(count)
  house.lamps[0].name = name
  shown = screen(house, 60 * hour)
  headline = shown.lines()[2]
  expect headline.ends_with(rest + more) and headline.contains("{name.char_list()[0]}")
  if not name.contains("\t") and name.size <= 12 { expect not headline.contains("…") }
}

test "the page says which beds it shows, unless they all fit" {
  expect screen(like_beds(8), 0).contains("Beds 1-5 of 8")
  expect screen(like_beds(8), 0, down.repeat(7)).contains("Beds 6-8 of 8")

  five = screen(like_beds(5), 0)
  expect five.count("on course") == 5 and five.count("on in 16:00:00") == 5
  expect not five.contains("Beds ")
}

type BedCount = Int where 1 <= it <= 30

// The warning takes one row or two, and the smallest screens have no timeline.
test "at any size, the page shows every bed or says just which it shows" (
  count: BedCount,
  presses: u8,
  columns: u8,
  rows: u8,
  is_short: Bool,
) {
  target: Moles = if is_short { 1 } else { 0 }
  house = house_of(List.filled_by(count, index => indoor("B{index + 1}", target)), [])
  keys = down.repeat(Int(presses) % count)
  shown = screen(house, 0, keys, (50 + Int(columns) % 100, 10 + Int(rows) % 50))
  dose_rows = shown.lines().filter(line => line.contains(" 0.0 of "))
  numbers = dose_rows.filter_map(
    row => row.words().first_where(word => word != "▸")?.trim_prefix("B").to_int()
  )
  first = numbers.first() else panic("a bed is shown")
  expect numbers == List.filled_by(numbers.size, step => first + step)
  if numbers.size == count {
    expect not shown.contains("Beds ")
  } else {
    expect (shown + "\n").contains("Beds {first}-{first + numbers.size - 1} of {count}\n")
  }
}

test "a row shows a shortfall of 100 or more in full" {
  house = house_of([indoor("Cress", 120)], [lamp("B", 500, [100])])
  expect screen(house, 0).contains("  0.0 of 120.0  short 111.4\n")
}

test "the parts of a large dose leave room for yesterday's total" {
  house = house_of([indoor("Cress", 288)], [lamp("B", 500, [5000])])
  var panel = Panel.new(house, at(midwinter, 0))
  panel.add_burns([List.filled_by(960, minute => clock.Minute(minute))])
  panel.move_to(at(midwinter, 1440))
  panel.add_burns([List.filled_by(480, minute => clock.Minute(minute))])
  expect screen_of(edit panel).contains("yesterday 288.0\n")
}

fn tenths(count: Int) -> Text { "{count / 10}.{count % 10}" }

fn first_minutes(count: Size) -> List<clock.Minute> {
  List.filled_by(count, minute => clock.Minute(minute))
}

// Each lamp gives the second bed 0.3 mol/m² a minute, so four of them can give it over 1,000.
test "a bed's numbers are shown in full, however large they are" (
  target: u16,
  lamp_count: u8,
  today: clock.Minute,
  yesterday: clock.Minute,
  extra_columns: u8,
) {
  (goal, count) = (Int(target) % 4321, Int(lamp_count) % 5)
  beds = [
    indoor("Mint", 0),
    indoor(each("Cress", "Cress, by the old north door"), Moles.units(goal)),
  ]
  house = house_of(beds, List.filled_by(count, index => lamp("L{index}", 500, [0, 5000])))
  var panel = Panel.new(house, at(midwinter, 0))
  panel.add_burns(List.filled(count, first_minutes(yesterday)))
  panel.skip_to(1440)
  panel.move_to(at(midwinter, 1440))
  panel.add_burns(List.filled(count, first_minutes(today)))

  received = 3 * count * today
  short = goal - 3 * count * 1440
  verdict = if short > 0 {
    "short {tenths(short)}"
  } else if received < goal {
    "on course"
  } else {
    "enough"
  }

  shown = screen_of(edit panel, down, (80 + Int(extra_columns) % 8, 24))
  expect shown.contains("{tenths(received)} of {tenths(goal).pad_start(4)}  {verdict}\n")
  expect shown.contains("lamps {tenths(received)} ")
  expect shown.contains("yesterday {tenths(3 * count * yesterday)}\n")
}

fn lamp_rows(page: Str) -> List<Text> {
  page.lines().filter(line => line.contains(" min ")).map(line => line.words().list().join(" "))
}

test "l lists each lamp's bed, its minutes and what it does next" {
  (hour, first, second) = each(
    (1, "▸ A Basil 60 min on until 05:00", "B Cress 0 min on at 16:00"),
    (17, "▸ A Basil 300 min off", "B Cress 60 min on until 21:00"),
  )
  var panel = two_lamps_at(hour)
  expect lamp_rows(screen_of(edit panel, "l")) == [first, second]
}

test "l or Esc goes back to the beds, and o and b do nothing on the other pages" {
  keys = each("ll", "l\x1b", "o", "sos", "b", "sbs")
  minute = each(0, 12 * 60)
  expect screen(Greenhouse.example(), minute, keys) == screen(Greenhouse.example(), minute)
}

test "o takes the chosen lamp out of service, and the countdown and the warning follow at once" {
  var panel = two_lamps_at(1)
  shown = screen_of(edit panel, "l{down}{down}{up}{up}o")
  expect lamp_rows(shown) == ["▸ A Basil 60 min out of service", "B Cress 0 min on at 16:00"]
  expect shown.contains("fall short: Basil by 2.9 mol") and shown.contains("10 kr so far")
  expect shown.contains("until lamp B is needed, at 16:00")

  expect lamp_rows(screen_of(edit panel, "lo{down}o"))
    == ["A Basil 60 min on until 05:00", "▸ B Cress 0 min out of service"]
}

test "a neighbor's spill makes up for a lamp that's out, unless it's faint and in vain" {
  (spill, minutes, price, warning) =
    each((50, 1200, 100, "Every bed will reach its target."), (9, 300, 25, "Basil by 3.5 mol"))
  house = basil_and_cress(indoor("Basil", 3.6), spill_of_b: spill)
  var panel = Panel.new(house, at(midwinter, 0))
  if spill == 50 { expect minutes_of(panel) == [225, 300] }

  shown = screen_of(edit panel, "lo")
  expect minutes_of(panel) == [0, minutes]
  expect shown.contains(", {price} kr to come") and shown.contains(warning)
}

test "the page of lamps works with none" {
  expect screen(house_of([bed("Mint", 0)], []), 0, "l{down}{up}ob").contains("has no lamps")
}

test "at any size, the chosen lamp is in sight, and the page says if others aren't" (
  count: BedCount,
  presses: u8,
  columns: u8,
  rows: u8,
) {
  chosen = 1 + Int(presses) % count
  size = (50 + Int(columns) % 100, 8 + Int(rows) % 50)
  shown = screen(like_beds(count), 0, "l" + down.repeat(chosen - 1), size)
  listed = lamp_rows(shown)
  expect listed.has("▸ L{chosen} B{chosen} 0 min on at 16:00")

  first = chosen - (listed.find_where(row => row.starts_with("▸")) else panic("it's there"))
  expect shown.contains("Lamps {first}-{first + listed.size - 1} of {count}")
    == (listed.size < count)
}

test "long names give way to the rest of a lamp's row" (lamp_length: u8, bed_length: u8) {
  letter = each("x", "ð", "菜")
  (name, over) = (letter.repeat(1 + Int(lamp_length) % 90), letter.repeat(1 + Int(bed_length) % 90))
  house = house_of([indoor(over, 0)], [lamp(name, 500, [100])])
  [row] = lamp_rows(screen(house, 0, "lo")) else panic("there's one lamp")
  expect row.ends_with(" 0 min out of service") and row.count(" {letter}") == 2
  if tui.display_width(name + over) <= 40 { expect row.starts_with("▸ {name} {over} ") }
}

test "the beds' page counts the lamps that are out, and still has room for five beds" {
  expect not screen(like_beds(5), 0).contains("out of service")
  (keys, count) = each(("lol", "1 lamp"), ("lo{down}ol", "2 lamps"))
  five = screen(like_beds(5), 0, keys)
  expect five.contains("↑↓ bed  +/- target  s schedule  l lamps  q quit  ")
  expect five.ends_with(" {count} out of service") and five.count(" of  3.6 ") == 5

  eight = screen(like_beds(8), 0, keys)
  expect eight.contains("s schedule  l lamps  q quit  ")
  expect eight.ends_with(" {count} out of service  Beds 1-5 of 8")
}

// The lamps aren't needed, so the warning is the same with them out.
test "at any size, saying that lamps are out changes no other row of the beds' page" (
  count: BedCount,
  out: u8,
  columns: u8,
  rows: u8,
) {
  var house = like_beds(count)
  for edit each_bed in house.beds { each_bed.target = 0 }
  var panel = Panel.new(house, at(midwinter, 0))
  size = (50 + Int(columns) % 100, 10 + Int(rows) % 50)
  before = screen_of(edit panel, "", size)

  names = List.filled_by(1 + Int(out) % count, index => "L{index + 1}")
  panel.set_out_of_service(Set.of(names + ["A lamp that was taken down"]))
  after = screen_of(edit panel, "", size)
  (above, some(last)) = after.cut_last('\n') else panic("there are rows")
  expect above == before.cut_last('\n').0
  expect last.contains(" {names.size.with_noun("lamp", "lamps")} out of service")
}

// The lamp isn't needed, so it burns only as a work light.
fn idle_lamp(name: Str, dark: [Str] = []) -> Greenhouse {
  house_of([indoor("Mint", 0, dark)], [lamp(name, 1000, [100])])
}

test "b makes the chosen lamp a work light, which shows on every page" {
  var panel = Panel.new(idle_lamp("A"), at(midwinter, 720))
  shown = screen_of(edit panel, "lb")
  expect lamp_rows(shown) == ["▸ A Mint 0 min work light until 12:30"]
  expect shown.contains("↑↓ lamp  o take out or put back  b work light  l beds  q quit")
  expect shown.contains("until lamp A goes off, at 12:30") and shown.contains(", 5 kr to come")
  expect screen_of(edit panel, "s").contains("12:00-12:30       30        5.00  A, over Mint")
  expect screen_of(edit panel).contains("{"·".repeat(24)}▒{"·".repeat(23)} on until 12:30")
  expect lamp_rows(screen_of(edit panel, "lb")) == ["▸ A Mint 0 min off"]
}

test "a lamp that's needed later at that price goes off after its work light, however that ends" {
  var panel = two_lamps_at(12)
  shown = screen_of(edit panel, "l{down}b")
  expect lamp_rows(shown)[1] == "▸ B Cress 0 min work light until 12:30"
  expect shown.contains("until lamp B goes off, at 12:30")

  (end, keys) = each((750, "l"), (730, "l{down}b{up}"))
  for minute in 721..=end { panel.move_to(at(midwinter, minute)) }
  expect lamp_rows(screen_of(edit panel, keys))[1] == "B Cress {end - 720} min on at 16:{end - 720}"
}

test "a work light's row gives the time at which the dark hours end it" {
  expect lamp_rows(screen(idle_lamp("A", ["22:00-06:00"]), 21 * 60 + 50, "lb"))
    == ["▸ A Mint 0 min work light until 22:00"]
}

test "a long name gives way to a work light's time" (length: u8) {
  name = each("x", "ð", "菜").repeat(1 + Int(length) % 90)
  [row] = lamp_rows(screen(idle_lamp(name), 720, "lb")) else panic("there's one lamp")
  expect row.ends_with(" Mint 0 min work light until 12:30")
}

test "b is refused in dark hours, and the page says why until another lamp is chosen" {
  // At 22:30 the tomatoes are dark. Middle hangs over the basil, which isn't, but spills on them.
  var panel = Panel.new(Greenhouse.example(), at(midwinter, 22 * 60 + 30))
  before = copy panel.outlook
  shown = screen_of(edit panel, "l{down}b")
  expect shown.ends_with(" No light in dark hours") and shown.contains("b work light")
  expect panel.outlook == before and not shown.contains("work light until")

  keys = each("l", "lb{down}", "lb{down}{up}", "l{down}{down}b")
  expect not screen_of(edit panel, keys).contains("dark hours")
}

table Held | key: Str {
  plus     | "+"
  minus    | "-"
  o        | "o"
  b        | "b"
  l        | "l"
  down     | "\x1b[B"
  up       | "\x1b[A"
}

// The targets are near both ends of their range, and one lamp is on and the other off.
test "presses that come together do just what they would one at a time" (holds: [(Held, u8); 8]) {
  house = basil_and_cress(indoor("Basil", 431), indoor("Cress", 1))
  now = at(midwinter, 20 * 60)
  keys = holds.flat_map(((held, count)) => List.filled(1 + Int(count) % 5, "{held.key}"))
  var together = Panel.new(house, now), apart = copy together
  shown = screen_of(edit together, keys.join(""))

  var cursor = Cursor {}, session = ui.Session.new((80, 24))
  for key in keys {
    session.send_keys(key)
    _ = render(edit session, edit apart, edit cursor, now)
    cursor.held.release(edit apart, now)
  }

  expect shown == render(edit session, edit apart, edit cursor, now)
  expect together.house.beds == apart.house.beds and together.outlook == apart.outlook
  expect together.out_of_service == apart.out_of_service
  expect together.work_lights.ends == apart.work_lights.ends
}
