// A gardener switches the lamps by hand, so the schedule mustn't change for no reason. No daylight
// reaches the beds in these tests, so the panel learns nothing new as the day goes by.
import random
import ./clock { Minute, Time }
import ./greenhouse { Greenhouse, Light, Moles }
import ./panel { Panel }
import ./samples { at, flat_prices, house_of, indoor, lamp, midwinter }

// The minutes in which the lamps weren't as the schedule had said a minute before.
fn surprises(house: Greenhouse, from: Minute, to: Time, work_lights: [Size] = []) -> List<Minute> {
  var panel = Panel.new(house, at(midwinter, from)), found = List<Minute>()
  for chosen in work_lights { panel.toggle_work_light(chosen, from) }
  for minute in from + 1..to {
    promised = panel.outlook.schedule.map(burn => burn.minutes.has(minute))
    panel.pass_to(minute)
    if panel.outlook.schedule.map(burn => burn.minutes.has(minute)) != promised {
      found.push(minute)
    }
  }

  found
}

// A row of beds, each with two lamps that are alike and spill onto the beds beside it.
fn row_of(targets: [Moles]) -> Greenhouse {
  size = targets.size
  lamps = List.filled_by(2 * size, index => {
    over = index % size
    light: List<Light> = List.filled_by(size, on => [200, 40, 0][min((on - over).abs(), 2)])
    lamp("L{index}", 600, light)
  })

  beds = List.filled_by(size, index => indoor("B{index}", targets[index]))
  house_of(beds, lamps, Greenhouse.example().prices)
}

test "a burning lamp isn't swapped for one that's just like it" {
  house = Greenhouse { ..row_of([1.5, 1.5]), prices: flat_prices }
  expect surprises(house, 19 * 60, 1440) == []
}

test "a countdown doesn't run out and start again, minute after minute" {
  targets: [Moles; 4] = each([9.2, 9.8, 7.6, 11.3], [10.8, 16.2, 13.7, 6.9])
  expect surprises(row_of(targets), 0, 8 * 60) == []
}

// Ties are what unsettle a plan, so these have like lamps, and often one price or none. Rounding to
// whole minutes can still move the odd minute (see NOTES.md), so the seeds are fixed.
test "while nothing new is learned, the lamps do as the schedule said" {
  seed = each(0..24)
  var rng = random.new(seed)
  targets = List.filled_by(1 + rng.below(4), _ => Moles.units(5 + rng.below(100)))
  var house = row_of(targets)
  if seed % 4 > 1 {
    house.prices = if seed % 8 == 7 { [0; 24] } else { flat_prices }
  }

  for edit each_bed in house.beds {
    if seed % 3 == 0 {
      each_bed.dark = [clock.Span { from: 21 * 60 + 30 * rng.below(6), to: 0 }]
    }
  }

  expect surprises(house, 14 * 60, 1440) == []
}

// The bed needs half an hour more than the work light gives, and the last two hours are cheap.
test "what's scheduled after a work light doesn't move when it ends" {
  var prices = flat_prices
  for hour in [22, 23] { prices[hour] = 5 }
  house = house_of([indoor("Mint", 0.6)], [lamp("A", 100, [167])], prices)
  pressed: Minute = 21 * 60 + each(0, 1, 20, 29, 30, 45)
  var panel = Panel.new(house, at(midwinter, pressed))
  panel.toggle_work_light(0, pressed)
  promised = panel.outlook.schedule[0].minutes.sorted()
  for minute in pressed + 1..=1440 { panel.pass_to(minute) }
  expect panel.day.burned[0].minutes == promised
}

test "during and after a work light, its neighbors too do as the schedule said" {
  seed = each(0..24)
  var rng = random.new(seed)
  var house = row_of(List.filled_by(1 + rng.below(4), _ => Moles.units(5 + rng.below(60))))
  if seed % 2 == 0 { house.prices = flat_prices }
  from: Minute = 12 * 60 + rng.below(10 * 60)
  expect surprises(house, from, from + 90, [rng.below(house.lamps.size)]) == []
}

// The lamp's last three hours, in which it rests once it has gone off, begin at 21:00.
test "left alone, a lamp does just what was scheduled as its work light began" {
  var prices = flat_prices
  prices[22] = each(10, 20)
  prices[23] = prices[22]
  house = house_of([indoor("Mint", each(0.4, 0.5, 1.1))], [lamp("A", 100, [167])], prices)
  pressed: Minute = 20 * 60 + each(0, 20, 29, 30, 80)
  var panel = Panel.new(house, at(midwinter, pressed))
  panel.toggle_work_light(0, pressed)
  promised = panel.outlook.schedule[0].minutes.sorted()
  for minute in pressed + 1..=1440 { panel.pass_to(minute) }
  expect panel.day.burned[0].minutes == promised
}
