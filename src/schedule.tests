import random
import ./burn { cost }
import ./clock { Span }
import ./samples { Sketch, bed, flat_prices, house_of, lamp, midwinter }

fn plan(house: Greenhouse, now: Time, needs: [Int]) -> List<Burn> {
  var burns = all_available(house, Day.new(house, midwinter, now), Overrides {})
  cut_back(edit burns, needs, house.prices)
  burns
}

fn minutes_of(burns: [Burn]) -> List<Size> { burns.map(burn => burn.minutes.size) }

// The dose from so many minutes at a brightness of 100.
fn minutes_worth(minutes: Int) -> Int { minutes * 60 * 100 }

test "a lamp burns just long enough, in the cheapest hour" {
  var prices = flat_prices
  prices[3] = 1
  house = house_of([bed("a", 0)], [lamp("A", 100, [100])], prices)
  expect plan(house, 0, [minutes_worth(2)])[0].minutes == [239, 238]
  expect plan(house, 0, [minutes_worth(2) + 1])[0].minutes == [239, 238, 237]
  expect plan(house, 0, [each(0, -5)])[0].minutes.is_empty()
}

test "a neighbor's spill counts toward a bed's need" {
  house =
    house_of([bed("a", 0), bed("b", 0)], [lamp("A", 100, [100, 0]), lamp("B", 100, [50, 100])])
  expect minutes_of(plan(house, 0, [minutes_worth(100), minutes_worth(200)]))[0] == 0
}

test "a bed that will fall short still doesn't get a lamp in its neighbor's night" {
  night = Span { from: 60, to: 1440 }
  house = house_of([bed("a", 0), bed("b", 0, [night])], [lamp("A", 100, [100, 1])])
  expect plan(house, 0, [minutes_worth(1000), 0])[0].minutes.sorted() == List.filled_by(60, i => i)
}

test "minute by minute, a plan keeps the dark and gives what it can" (sketch: Sketch, now: Time) {
  house = sketch.house()
  needs = house.beds.map(bed => bed.target.units * 100_000)
  var given = [0; 3], possible = [0; 3], withheld = [0; 3]
  for burn in plan(house, now, needs) {
    for minute in 0..1440 {
      is_allowed = minute >= now
        and [0, 1, 2].all(at => burn.lamp.light[at] == 0 or not house.beds[at].is_dark(minute))
      is_lit = burn.minutes.has(minute)
      expect is_allowed or not is_lit
      for at, light in burn.lamp.light {
        if is_lit { given[at] += 60 * light }
        if is_allowed { possible[at] += 60 * light }
        if is_allowed and not is_lit and 10 * light >= burn.lamp.light[burn.lamp.over] {
          withheld[at] += 60 * light
        }
      }
    }
  }

  // A bed that's out of reach goes without nothing but faint spill.
  for at, need in needs {
    expect if possible[at] >= need { given[at] >= need } else { withheld[at] == 0 }
  }
}

test "a kilowatt for an hour costs that hour's price" {
  burn = Burn { lamp: lamp("A", 1000, [1]), minutes: List.filled_by(60, i => 120 + i) }
  expect cost([burn], Greenhouse.example().prices) == 8
}

test "a cost is rounded once, to the nearest hundredth" {
  // At 10 kr for each kWh, a minute of 60 watts costs 0.01 kr.
  (watts, expected) = each((14, 0), (15, 1), (44, 1), (45, 2))
  burn = Burn { lamp: lamp("A", watts, [1]), minutes: [0] }
  expect cost([burn, burn], flat_prices).units == expected
}

test "one lamp that lights two beds is chosen over two thriftier ones, if it costs less" {
  (watts, expected) = each((150, [60, 0, 0]), (250, [0, 60, 60]))
  lamps = [lamp("Both", watts, [100, 100]), lamp("A", 100, [100, 0]), lamp("B", 100, [0, 100])]
  house = house_of([bed("a", 0), bed("b", 0)], lamps)
  expect minutes_of(plan(house, 0, [minutes_worth(60), minutes_worth(60)])) == expected
}

test "free electricity still buys no more than is needed" {
  house = house_of([bed("a", 0)], [lamp("A", 100, [100])], [0; 24])
  expect minutes_of(plan(house, 0, [minutes_worth(5)])) == [5]
}

// The cost of a lamp's cheapest minutes after `now`, for each number of them, in units that need no
// rounding.
fn costs_by_count(house: Greenhouse, at: Size, now: Time) -> List<Int> {
  prices = List.filled_by(1440 - now, i => house.prices[(now + i) / 60].units).sorted()
  List.filled_by(prices.size + 1, count => prices[..count].sum() * house.lamps[at].watts)
}

test "a plan is within a minute for each lamp of the cheapest that a full search finds" (
  seed: u32,
) {
  var rng = random.new(seed), prices = flat_prices
  for hour in [22, 23] { prices[hour] = greenhouse.Kronur.units(rng.below(3000)) }
  lamps = List.filled_by(3, at => {
    light = List.filled_by(3, on => greenhouse.Light(rng.below(if on == at { 300 } else { 100 })))
    lamp("{at}", 1 + rng.below(999), light)
  })

  house = house_of([bed("a", 0), bed("b", 0), bed("c", 0)], lamps, prices)
  now = 22 * 60 + 30
  needs = List.filled_by(3, at => rng.below(1 + 90 * 60 * lamps.sum(lamp => Int(lamp.light[at]))))

  // This tries every number of minutes for two lamps, and the fewest that will do for the third.
  costs = List.filled_by(3, at => costs_by_count(house, at, now))
  var cheapest = Int.max_value()
  for first in 0..=90 {
    var third = 91
    for second in 0..=90 {
      while third > 0 and is_enough(lamps, [first, second, third - 1], needs) { third -= 1 }
      if third <= 90 {
        cheapest = min(cheapest, costs[0][first] + costs[1][second] + costs[2][third])
      }
    }
  }

  chosen = minutes_of(plan(house, now, needs))
  expect is_enough(lamps, chosen.map(count => Int(count)), needs)
  expect [0, 1, 2].sum(at => costs[at][max(chosen[at] - 1, 0)]) <= cheapest
}

fn is_enough(lamps: [greenhouse.Lamp], minutes: [Int], needs: [Int]) -> Bool {
  [0, 1, 2].all(on => [0, 1, 2].sum(at => 60 * lamps[at].light[on] * minutes[at]) >= needs[on])
}
