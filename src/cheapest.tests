// Compares a whole day's plan with the cheapest one, which is found without the scheduler's code.
import random { Rng }
import ./burn { Burn }
import ./clock { Span, Time }
import ./day { Day }
import ./greenhouse { Bed, Greenhouse, Kronur, Lamp, Light, Moles }
import ./outlook { Outlook }
import ./overrides { Overrides }
import ./samples { bed, flat_prices, house_of, midwinter }
import ./schedule

// Up to eight hours from some time in the evening, and now and then an hour near noon too.
fn any_dark(edit rng: Rng) -> List<Span> {
  from = 18 * 60 + rng.below(6 * 60)
  night = Span { from, to: (from + 1 + rng.below(8 * 60)) % 1440 }
  if rng.below(4) == 0 { [night, Span { from: 11 * 60 + 20, to: 12 * 60 + 20 }] } else { [night] }
}

// The prices of the minutes in which this lamp may burn, cheapest first.
fn open_prices(house: Greenhouse, lamp: Lamp, now: Time) -> List<Int> {
  var is_open = List.filled_by(1440, minute => minute >= now)
  for at, reached in house.beds {
    if lamp.light[at] == 0 { continue }
    for span in reached.dark {
      end = if span.to > span.from { span.to } else { span.to + 1440 }
      for minute in span.from..end { is_open[minute % 1440] = false }
    }
  }

  var prices = List<Int>()
  for minute in 0..1440 {
    if is_open[minute] { prices.push(house.prices[minute / 60].units) }
  }

  prices.sorted()
}

fn dose_from(lamps: [Lamp], counts: [Int], on: Size) -> Int {
  List.filled_by(lamps.size, at => 60 * lamps[at].light[on] * counts[at]).sum()
}

// Whether a bed that's out of reach gets all of this lamp's minutes, as it does unless that's
// faint.
fn is_claimed(lamp: Lamp, is_short: [Bool]) -> Bool {
  for on, light in lamp.light {
    if is_short[on] and light > 0 and 10 * light >= lamp.light[lamp.over] { return true }
  }

  false
}

// Costs here are in units that need no rounding. The plan has to give each bed what it's `owed` and
// each lamp its `least` minutes, and to cost no more than the cheapest that does once each lamp's
// dearest minute is left out.
fn expect_nearly_cheapest(
  plan: [Burn],
  house: Greenhouse,
  owed: [Int],
  least: [Int],
  cheapest: Int,
) {
  counts = plan.map(burn => Int(burn.minutes.size))
  for on, amount in owed { expect dose_from(house.lamps, counts, on) >= amount }
  for at, count in least { expect counts[at] >= count }

  var whole = 0, dearest = 0
  for burn in plan {
    costs = burn.minutes.map(minute => burn.lamp.watts * house.prices[minute / 60].units)
    whole += costs.sum()
    dearest += costs.max() else 0
  }

  expect whole - dearest <= cheapest and cheapest <= whole
}

// Four beds with a lamp each. The last bed is out of reach, and only its own lamp shines on it.
fn four_beds(edit rng: Rng) -> Greenhouse {
  var prices = flat_prices
  for hour in 0..24 { prices[hour] = Kronur.units(max(rng.below(3000) - 200, 0)) }
  beds = List.filled_by(4, at => {
    target = if at == 3 { 432 } else { Moles.units(20 + rng.below(100)) }
    Bed { ..bed("{at}", target, any_dark(edit rng)), daylight_percent: rng.below(101) }
  })

  lamps = List.filled_by(4, over => {
    light: List<Light> = List.filled_by(4, on => {
      if on == over { return Light(200 + rng.below(200)) }
      if on == 3 or rng.below(3) == 0 { 0 } else { Light(rng.below(120)) }
    })

    Lamp { name: "{over}", watts: 1 + rng.below(999), over, light }
  })

  house_of(beds, lamps, prices)
}

// Tries every number of minutes for two lamps, and the fewest that will do for the third. The
// fourth has to burn whenever it may.
fn search(lamps: [Lamp], open: [List<Int>], owed: [Int], least: [Int]) -> Int {
  costs = List.filled_by(4, at => {
    List.filled_by(open[at].size + 1, count => open[at][..count].sum() * lamps[at].watts)
  })

  var cheapest = Int.max_value()
  for first in least[0]..=open[0].size {
    left = List.filled_by(3, on => owed[on] - dose_from(lamps, [first, 0, 0, open[3].size], on))
    var third = open[2].size + 1
    for second in least[1]..=open[1].size {
      while third > least[2] and is_enough(lamps, second, third - 1, left) { third -= 1 }
      if third <= open[2].size {
        cheapest = min(cheapest, costs[0][first] + costs[1][second] + costs[2][third])
      }
    }
  }

  cheapest + costs[3][open[3].size]
}

fn is_enough(lamps: [Lamp], second: Int, third: Int, left: [Int]) -> Bool {
  for on, amount in left {
    if 60 * (lamps[1].light[on] * second + lamps[2].light[on] * third) < amount { return false }
  }

  true
}

test "a day with dark hours and a short bed is within a minute a lamp of a full search" (
  seed: u32,
) {
  var rng = random.new(seed)
  house = four_beds(edit rng)
  now: Time = if rng.below(3) == 0 { rng.below(1440) } else { 0 }
  outlook = Outlook.of(house, Day.new(house, midwinter, now), Overrides {})
  expect outlook.doses[3].shortfall() > 0

  // A bed is owed what the sky won't supply, or else the lamps that give it more than faint spill.
  open = house.lamps.map(lamp => open_prices(house, lamp, now))
  most = open.map(prices => Int(prices.size))
  needs =
    List.filled_by(4, on => house.beds[on].target.units * 100_000 - outlook.doses[on].forecast)
  is_short = List.filled_by(4, on => dose_from(house.lamps, most, on) < needs[on])
  owed = List.filled_by(4, on => if is_short[on] { 0 } else { needs[on] })
  least = List.filled_by(4, at => if is_claimed(house.lamps[at], is_short) { most[at] } else { 0 })
  cheapest = search(house.lamps, open, owed, least)
  expect_nearly_cheapest(outlook.schedule, house, owed, least, cheapest)
}

// Each of these divides 2,520.
const tariffs = [10, 12, 14, 15, 18, 20, 21, 24, 28, 30, 35, 36, 40, 42, 45, 56, 60, 63, 70, 72]

// A large greenhouse can't be searched, so this builds one around a plan. Each bed's light is given
// a worth, and each lamp the watts at which its last planned minute costs just what it's worth. The
// plan then has every minute that's worth more than it costs, and none that's worth less. So if the
// beds need what it gives them, no other plan can supply that for less.
test "a large greenhouse is within a minute a lamp of a plan that can't be beaten" (seed: u32) {
  var rng = random.new(seed), prices = flat_prices
  size = 2 + rng.below(30)
  scale = [1, 100, 1_000_000][rng.below(3)]
  for hour in 0..24 {
    prices[hour] = Kronur.units(scale * tariffs[rng.below(tariffs.size)])
  }

  beds = List.filled_by(size, at => bed("{at}", 0, any_dark(edit rng)))
  is_short = List.filled_by(size, at => at == 0 or rng.below(20) == 0)
  worth = is_short.map(short => if short { 0 } else { rng.below(4) })

  var house = house_of(beds, [], prices), best = List<Int>(), least = List<Int>(), cheapest = 0
  for at in 0..size + rng.below(size) {
    var light: List<Light> = List.filled(size, 0)
    for _ in 0..rng.below(5) { light[rng.below(size)] = rng.below(100) }
    light[at % size] = 100 + rng.below(400)
    var lamp = Lamp { name: "{at}", watts: 1 + rng.below(999), over: at % size, light }

    open = open_prices(house, lamp, 0)
    lamp_worth = List.filled_by(size, on => 2520 * scale * worth[on] * light[on]).sum()
    var count = if is_claimed(lamp, is_short) { open.size } else { 0 }
    least.push(count)
    if count == 0 and lamp_worth > 0 {
      count = rng.below(open.size + 1)
      lamp.watts = lamp_worth / open[max(count - 1, 0)]
    }

    cheapest += open[..count].sum() * lamp.watts
    best.push(count)
    house.lamps.push(lamp)
  }

  // A bed whose light is worth nothing may get more than it needs.
  owed = List.filled_by(size, on => {
    if is_short[on] { return 0 }
    given = dose_from(house.lamps, best, on)
    if worth[on] == 0 { rng.below(given + 1) } else { given }
  })

  // A short bed is only just out of reach.
  most = house.lamps.map(lamp => Int(open_prices(house, lamp, 0).size))
  needs = List.filled_by(size, on => if is_short[on] {
    dose_from(house.lamps, most, on) + 1
  } else {
    owed[on]
  })

  var plan = schedule.all_available(house, Day.new(house, midwinter, 0), Overrides {})
  schedule.cut_back(edit plan, needs, prices)
  expect_nearly_cheapest(plan, house, owed, least, cheapest)
}
