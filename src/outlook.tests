import time
import ./clock { Span, Time }
import ./samples { Sketch, at, bed, house_of, indoor, lamp, midwinter }
import ./sensor { Reading }

// The lamp gives 0.36 mol/m² an hour, and may burn until 18:00.
fn one_bed(target: greenhouse.Moles) -> Greenhouse {
  shaded = Bed { ..bed("a", target, [Span { from: 18 * 60, to: 1440 }]), daylight_percent: 50 }
  house_of([shaded], [lamp("A", 100, [100])])
}

test "a bed has received its share of the readings, and the lamp minutes that are over" {
  house = one_bed(5)
  var day = Day.new(house, midwinter, 12 * 60 + 10)
  day.add_reading(Reading { at: at(midwinter, 12 * 60), light: 40 })
  day.add_reading(Reading { at: at(midwinter, 12 * 60 + 5) - 24h, light: 999 })
  for minute in [60, 61, 61] { day.add_burn(0, minute) }

  only = Outlook.of(house, day, Overrides {}).doses[0]
  expect only.daylight == 10 * 60 * 20 and only.lamplight == 2 * 60 * 100
}

test "the lamp makes up what the sky won't supply, to the minute" {
  house = one_bed(5)
  only = Outlook.of(house, Day.new(house, midwinter, 0), Overrides {}).doses[0]
  expect only.forecast > 0 and 5_000_000 <= only.expected() < 5_000_000 + 60 * 100
}

test "in June the sky is enough" {
  house = one_bed(5)
  june = time.Date.of(2027, 6, 21) else panic("that's a date")
  expect Outlook.of(house, Day.new(house, june, 0), Overrides {}).schedule[0].minutes.is_empty()
}

test "a target out of reach has a shortfall from the start of the day" {
  house = one_bed(10)
  only = Outlook.of(house, Day.new(house, midwinter, 0), Overrides {}).doses[0]
  expect only.planned == 18 * 360_000 and only.shortfall() == 10_000_000 - 6_480_000 - only.forecast
}

test "at the end of the day nothing is still to come" {
  house = one_bed(10)
  only = Outlook.of(house, Day.new(house, midwinter, 1440), Overrides {}).doses[0]
  expect only == Dose { target: 10_000_000, daylight: 0, lamplight: 0, forecast: 0, planned: 0 }
}

// The last bed has a lamp of its own. The others give it nothing, and then anything that's faint.
test "faint spill on a bed that's out of reach changes no lamp's minutes" (
  sketch: Sketch,
  shares: [u8; 3],
  now: Time,
) {
  three = sketch.house()
  lamps = three.lamps.map(other => greenhouse.Lamp { ..other, light: other.light + [0] })
  own = lamp("Own", 100, [0, 0, 0, 100])
  var house = house_of(three.beds + [bed("last", 432)], lamps + [own], three.prices)
  unspilled = scheduled_minutes(house, now)

  for index, other in lamps {
    most = max(other.light[other.over] - 1, 0) / 10
    house.lamps[index].light[3] = most - shares[index] % (most + 1)
  }

  expect scheduled_minutes(house, now) == unspilled and unspilled[3].size == 1440 - now
}

fn scheduled_minutes(house: Greenhouse, now: Time) -> List<List<clock.Minute>> {
  Outlook.of(house, Day.new(house, midwinter, now), Overrides {}).schedule.map(burn => burn.minutes)
}

// No daylight reaches these beds. Electricity is half price from 16:00 to 21:00.
fn at_noon(
  cress: greenhouse.Moles,
  spill: greenhouse.Light,
  take ends: Map<Size, Time>,
) -> Outlook {
  var prices: [greenhouse.Price; 24] = [20; 24]
  for hour in 16..21 { prices[hour] = 10 }
  beds = [indoor("Basil", 3.6), indoor("Cress", cress)]
  lamps = [lamp("A", 1000, [200, 0]), lamp("B", 600, [spill, 100])]
  house = house_of(beds, lamps, prices)
  Outlook.of(house, Day.new(house, midwinter, 720), Overrides { work_lights: ends })
}

fn stints_of(outlook: Outlook) -> List<Text> {
  outlook.schedule.map(burn => clock.spans_of(burn.minutes).map(span => "{span}").join(" "))
}

test "a work light's dear minutes take the place of cheap ones" {
  expect stints_of(at_noon(1.8, 0, Map.of_pairs([(1, 750)])))
    == ["16:00-21:00", "12:00-12:30 16:30-21:00"]
}

test "a work light that no bed needs is still bought, and its spill counts" {
  expect stints_of(at_noon(0, 40, Map.of_pairs([(1, 750)]))) == ["16:06-21:00", "12:00-12:30"]
}

test "a work light that has ended changes nothing" {
  expect at_noon(1.8, 40, Map.of_pairs([(1, each(700, 720))])) == at_noon(1.8, 40, Map())
}
