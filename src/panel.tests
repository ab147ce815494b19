import ./clock { Span }
import ./greenhouse { Light }
import ./samples { Sketch, at, bed, house_of, indoor, lamp, midwinter, without_daylight }

const march = time.Date { year: 2027, month: 3, day: 1 }

// The lamp gives 0.36 mol/m² an hour, and may burn until 20:00.
fn one_bed(target: Moles) -> Greenhouse {
  house_of([bed("a", target, [Span { from: 20 * 60, to: 1440 }])], [lamp("A", 100, [100])])
}

// Lets time pass a minute at a time, with this percentage of a clear sky at the sensor.
fn Panel.run_until(edit self, end: Time, percent: Int) {
  date = @day.date
  for minute in @day.now..end {
    light = Light(@day.clear[minute] * percent / 100)
    @add_readings([Reading { at: at(date, minute), light }])
    @move_to(at(date, minute + 1))
  }
}

test "following the schedule meets the target, and the next day starts from nothing" {
  var panel = Panel.new(one_bed(5), at(midwinter, 0))
  panel.run_until(1440, each(20, 100))
  ended = (panel.yesterday else panic("a day has ended"))[0]
  expect 5_000_000 <= ended.received() < 5_000_000 + 60 * 100
  expect panel.day.now == 0 and panel.outlook.doses[0].received() == 0
}

test "a bright morning puts the lamp off, and a dull one reveals a shortfall well before dusk" {
  var bright = Panel.new(one_bed(9), at(march, 0))
  expect bright.outlook.doses[0].shortfall() == 0
  expect not bright.outlook.schedule[0].minutes.is_empty()

  var dull = copy bright
  bright.run_until(12 * 60, 100)
  expect bright.outlook.schedule[0].minutes.is_empty()
  dull.run_until(11 * 60, 10)
  expect dull.outlook.doses[0].shortfall() > 0
}

test "a late reading changes the outlook at once" {
  var panel = Panel.new(one_bed(9), at(march, 12 * 60))
  panel.add_readings([Reading { at: at(march, 11 * 60), light: 200 }])
  expect panel.outlook.doses[0].daylight == 15 * 60 * 200
}

test "lamps get no credit for time that the panel slept through" {
  var panel = Panel.new(one_bed(50), at(midwinter, 0))
  panel.move_to(at(midwinter, 300))
  expect panel.day.burned[0].minutes == [0]
}

test "a clock that's set back doesn't turn received light into forecast" {
  var panel = Panel.new(one_bed(50), at(march, 12 * 60))
  panel.run_until(13 * 60, 50)
  before = copy panel.outlook
  panel.move_to(at(march, 12 * 60) - each(0h, 13h, 22h, 24h * 36_500))
  expect panel.outlook == before
}

test "a jump to a later date starts that day, with no yesterday" {
  var panel = Panel.new(one_bed(5), at(midwinter, 600))
  panel.move_to(at(midwinter, 600) + 24h * each(2, 36_500))
  expect panel.day.date != midwinter and panel.day.now == 600 and panel.yesterday is none
}

test "a target can be raised out of reach, and lowered no further than zero" {
  var panel = Panel.new(one_bed(5), at(midwinter, 0))
  panel.adjust_target(0, 5)
  expect panel.outlook.doses[0].shortfall() > 0
  panel.adjust_target(0, -11)
  expect panel.house.beds[0].target == 0 and panel.outlook.schedule[0].minutes.is_empty()
}

test "after dark, the shortfall that is shown is the one that the day ends with" (sketch: Sketch) {
  var panel = Panel.new(sketch.house(), at(midwinter, 23 * 60 + 30))
  expected = copy panel.outlook.doses
  panel.run_until(1440, 50)
  for index, ended in panel.yesterday else panic("a day has ended") {
    expect ended.shortfall() == expected[index].shortfall()
  }
}

type Event =
  | tick
  | jump(i16)
  | reading(minute: Minute, light: Light)
  | burned(Minute)
  | raise
  | work

test "whatever happens in a day, no minute is lost or counted twice" (
  sketch: Sketch,
  events: List<Event>,
) {
  var panel = Panel.new(sketch.house(), at(march, 600))
  for event in events.first_items(12) {
    before = copy panel.day
    match event {
      :tick => panel.pass_to(min(panel.day.now + 1, 1440))
      :jump(minute) => panel.move_to(at(march, Int(minute).floor_mod(1440)))
      :reading(minute, light) => panel.add_readings([Reading { at: at(march, minute), light }])
      :burned(minute) => panel.add_burns([[minute], [], []])
      :raise => panel.adjust_target(0, 1)
      :work => panel.toggle_work_light(0, min(panel.day.now, 1439))
    }

    expect panel.day.now >= before.now
    for index, past in panel.day.burned {
      expect before.burned[index].minutes.all(minute => past.minutes.has(minute))
      all = past.minutes + panel.outlook.schedule[index].minutes
      expect Set.of(all).size == all.size
    }
  }
}

// A reading in the 40 minutes from noon, on the panel's day or one beside it.
data Sample { days: DaysAway, second: NearNoon, light: Light }
type DaysAway = Int where -1 <= it <= 1
type NearNoon = Int where 0 <= it < 40 * 60

// The mean of the readings in the latest of the last 15 minutes that has any.
fn plain_light(samples: [Sample], minute: Int) -> Int {
  for age in 0..15 {
    found = samples.filter(sample => sample.days == 0 and sample.second / 60 == minute - age)
    if not found.is_empty() { return found.sum(sample => Int(sample.light)) / found.size }
  }

  0
}

test "a bed's daylight is its share of each past minute, however the readings arrive" (
  batches: [List<Sample>; 3],
  share: greenhouse.Percent,
) {
  house = house_of([Bed { ..bed("a", 0), daylight_percent: share }], [])
  var panel = Panel.new(house, at(march, 720)), seen = List<Sample>()
  for round, batch in batches {
    passed = 18 * (round + 1)
    panel.add_readings(batch.map(sample => Reading {
      at: at(march, 720) + 24h * sample.days + 1s * sample.second,
      light: sample.light,
    }))

    panel.move_to(at(march, 720 + passed))
    seen.extend(batch)

    light = List.filled_by(passed, minute => plain_light(seen, minute)).sum()
    expect panel.outlook.doses[0].daylight == 60 * light * share / 100
  }
}

test "the forecast is for the greenhouse's own place and the day's own date" {
  // On 1 March, noon in Tromsø is at 10:56 UTC. At midwinter there isn't even a glow.
  tromso = Greenhouse { ..one_bed(5), latitude: 69.65, longitude: 18.96 }
  var panel = Panel.new(tromso, at(midwinter, 0))
  expect panel.outlook.doses[0].forecast == 0

  panel.move_to(at(march, 0))
  forecast = panel.outlook.daylight.forecast
  dawn = forecast.find_where(light => light > 0) else panic("the sun rises")
  dusk = forecast.find_last_where(light => light > 0) else panic("the sun rises")
  expect ((dawn + dusk) / 2 - (10 * 60 + 56)).abs() <= 2
}

test "a lamp that's out keeps the light that it gave, and stays out through midnight" {
  var panel = Panel.new(one_bed(50), at(midwinter, 0))
  panel.run_until(60, 0)
  panel.toggle_service("A")
  panel.run_until(1440, 0)
  expect (panel.yesterday else panic("a day has ended"))[0].lamplight == 360_000
  expect panel.outlook.schedule[0].minutes.is_empty()

  panel.toggle_service("A")
  expect panel.outlook.schedule[0].minutes.size == 20 * 60
}

test "the schedule is the one for a greenhouse without the lamps that are out" (
  sketch: Sketch,
  is_out: [Bool; 3],
  now: Minute,
) {
  house = sketch.house()
  var panel = Panel.new(house, at(march, now)), kept = List<greenhouse.Lamp>()
  for index, each_lamp in house.lamps {
    if is_out[index] { panel.toggle_service(each_lamp.name) } else { kept.push(each_lamp) }
  }

  without = Panel.new(Greenhouse { ..house, lamps: kept }, at(march, now))
  expect panel.outlook.doses == without.outlook.doses
  expect panel.outlook.schedule.filter(burn => not burn.minutes.is_empty())
    == without.outlook.schedule.filter(burn => not burn.minutes.is_empty())
}

fn Panel.stints(self) -> Text {
  clock.spans_of(@outlook.schedule[0].minutes).map(span => "{span}").join(" ")
}

test "a work light stays on for 30 minutes, whatever the sky does" {
  var panel = Panel.new(one_bed(0), at(march, 720))
  panel.toggle_work_light(0, 720)
  expect panel.stints() == "12:00-12:30"
  panel.run_until(13 * 60, each(0, 100))
  expect panel.day.burned[0].minutes == List.filled_by(30, step => 720 + step)

  panel.toggle_work_light(0, 13 * 60)
  expect panel.stints() == "13:00-13:30"
}

test "a work light ends when a neighbor's dark hours begin, and doesn't come back after them" {
  dark = Span { from: 720, to: 725 }
  house = house_of([bed("a", 0), bed("b", 0, [dark])], [lamp("A", 100, [100, 1])])
  (now, expected) =
    each((690, "11:30-12:00"), (691, "11:31-12:00"), (720, ""), (724, ""), (725, "12:05-12:35"))
  var panel = Panel.new(house, at(march, now))
  panel.toggle_work_light(0, now)
  expect panel.stints() == expected
}

test "a work light ends at midnight, and isn't there at that time the next day" {
  var panel = Panel.new(house_of([bed("a", 0)], [lamp("A", 100, [100])]), at(march, 1425))
  panel.toggle_work_light(0, 1425)
  expect panel.stints() == "23:45-24:00"
  panel.move_to(at(march, 1440 + each(0, 1430)))
  expect panel.stints() == ""
}

test "a work light ends if it's asked for again or its lamp is taken out, but not if another is" {
  var panel = Panel.new(one_bed(0), at(march, 720))
  panel.toggle_work_light(0, 720)
  panel.toggle_service("Another")
  expect panel.stints() == "12:00-12:30"

  if each(true, false) {
    panel.toggle_work_light(0, 720)
  } else {
    for _ in 0..2 { panel.toggle_service("A") }
  }

  expect panel.stints() == ""
}

test "no work light is kept for later while its lamp is out, or the clock is behind" {
  var panel = Panel.new(one_bed(0), at(march, 720))
  panel.toggle_work_light(0, 719)
  expect panel.stints() == ""

  panel.toggle_service("A")
  panel.toggle_work_light(0, 720)
  panel.toggle_service("A")
  expect panel.stints() == ""
}

// The second panel has received the work light's minutes already, and knows nothing more of it.
test "what follows a work light is planned as if its minutes had already burned" (
  sketch: Sketch,
  now: Minute,
) {
  house = Greenhouse { ..sketch.house(), lamps: copy sketch.house().lamps[..1] }
  shaded = Greenhouse { ..house, beds: house.beds.map(lit => without_daylight(lit)) }
  var working = Panel.new(shaded, at(march, now)), finished = copy working
  working.toggle_work_light(0, now)
  minutes = List.filled_by(working.overrides.work_end(0) - now, step => Minute(now + step))
  finished.add_burns([minutes])
  expect working.outlook.schedule[0].minutes == minutes + finished.outlook.schedule[0].minutes
}

// A greenhouse with one lamp and no daylight, in which many minutes have the same price.
data Shed { is_dear: [Bool; 24], is_flat: Bool, tenths_of_mole: u8 }

fn Shed.house(self) -> Greenhouse {
  var prices = samples.flat_prices
  for hour, is_dear in @is_dear {
    if is_dear and not @is_flat { prices[hour] = 20 }
  }

  house_of([indoor("a", Moles.units(Int(@tenths_of_mole) % 40))], [lamp("A", 100, [100])], prices)
}

// Whether the lamp is on now, though it could wait for a later minute that's no dearer. It needn't
// wait for its last three hours.
fn Panel.is_on_early(self) -> Bool {
  (minutes, now) = (@outlook.schedule[0].minutes, Minute(@day.now))
  end = if now < 21 * 60 { 21 * 60 } else { 1440 }
  minutes.has(now) and List.filled_by(end - now, step => Minute(now + step)).any(later => {
    @house.prices[later / 60] <= @house.prices[now / 60] and not minutes.has(later)
  })
}

// Each panel credits its own schedule with a minute, and then takes up the other's from the record.
fn pass_together(edit first: Panel, edit second: Panel) {
  first.pass_to(first.day.now + 1)
  second.pass_to(first.day.now)
  first.add_burns([second.day.burned[0].minutes])
  second.add_burns([first.day.burned[0].minutes])
}

// The last is b again while the relay's orders can't be replaced, so that they run for a minute
// more.
type Ending = runs_out | b_again | out_and_back | orders_outlast_it
type Pressed = Int where 0 <= it < 1400

test "however a work light ends, neither its panel nor another keeps the lamp on for it" (
  shed: Shed,
  pressed: Pressed,
  lasts: u8,
  ending: Ending,
) {
  var panel = Panel.new(shed.house(), at(march, pressed)), other = copy panel
  if panel.outlook.schedule[0].minutes.has(pressed) { return }
  panel.toggle_work_light(0, pressed)
  for _ in 0..(if ending is :runs_out { 30 } else { Int(lasts) % 30 }) {
    expect not other.is_on_early()

    // Once the other rules have needed a minute, the lamp carries on like any that's burning.
    if other.outlook.schedule[0].minutes.has(Minute(other.day.now)) { return }
    pass_together(edit panel, edit other)
  }

  now = Minute(panel.day.now)
  if ending is :b_again | :orders_outlast_it { panel.toggle_work_light(0, now) }
  if ending is :out_and_back {
    for _ in 0..2 { panel.toggle_service("A") }
  }

  expect not panel.is_on_early() and not other.is_on_early()
  if ending is :orders_outlast_it and not panel.outlook.schedule[0].minutes.has(now) {
    panel.add_burns([[now]])
    expect not panel.is_on_early()
  }
}

test "a lamp that was on by the schedule carries on after a work light, as if it had burned anyway" (
  shed: Shed,
  pressed: Pressed,
) {
  var panel = Panel.new(shed.house(), at(march, pressed))
  panel.add_burns([[pressed]])
  if not panel.outlook.schedule[0].minutes.has(pressed + 1) { return }
  panel.toggle_work_light(0, pressed + 1)
  for minute in pressed + 2..=pressed + 31 { panel.pass_to(minute) }

  var restarted = Panel.new(shed.house(), at(march, pressed + 31))
  restarted.add_burns([panel.day.burned[0].minutes])
  expect panel.outlook == restarted.outlook
}
