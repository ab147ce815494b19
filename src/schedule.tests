import ./clock { Span }
import ./samples { Sketch, bed, flat_prices, house_of, lamp }

fn plan(house: Greenhouse, now: Time, needs: [Int]) -> List<Burn> {
  cut_back(all_available(house, now, house.lamps.map(_ => false)), needs)
}

fn minutes_of(burns: [Burn]) -> List<Size> { burns.map(burn => burn.minutes.size) }

// The dose from so many minutes at a brightness of 100.
fn minutes_worth(minutes: Int) -> Int { minutes * 60 * 100 }

test "a lamp burns just long enough, in the cheapest hour" {
  var prices = flat_prices
  prices[3] = 1
  house = house_of([bed("a", 0)], [lamp("A", 100, [100])], prices)
  expect plan(house, 0, [minutes_worth(2)])[0].minutes == [239, 238]
  expect plan(house, 0, [minutes_worth(2) + 1])[0].minutes == [239, 238, 237]
  expect plan(house, 0, [each(0, -5)])[0].minutes.is_empty()
}

test "a neighbor's spill counts toward a bed's need" {
  house =
    house_of([bed("a", 0), bed("b", 0)], [lamp("A", 100, [100, 0]), lamp("B", 100, [50, 100])])
  expect minutes_of(plan(house, 0, [minutes_worth(100), minutes_worth(200)]))[0] == 0
}

test "a bed that will fall short still doesn't get a lamp in its neighbor's night" {
  night = Span { from: 60, to: 1440 }
  house = house_of([bed("a", 0), bed("b", 0, [night])], [lamp("A", 100, [100, 1])])
  expect plan(house, 0, [minutes_worth(1000), 0])[0].minutes.sorted() == List.filled_by(60, i => i)
}

test "minute by minute, a plan keeps the dark and gives what it can" (sketch: Sketch, now: Time) {
  house = sketch.house()
  needs = house.beds.map(bed => bed.target.units * 100_000)
  var given = [0; 3], possible = [0; 3]
  for burn in plan(house, now, needs) {
    for minute in 0..1440 {
      is_allowed = minute >= now
        and [0, 1, 2].all(at => burn.lamp.light[at] == 0 or not house.beds[at].is_dark(minute))
      is_lit = burn.minutes.has(minute)
      expect is_allowed or not is_lit
      for at, light in burn.lamp.light {
        if is_lit { given[at] += 60 * light }
        if is_allowed { possible[at] += 60 * light }
      }
    }
  }

  for at, need in needs { expect given[at] >= min(need, possible[at]) }
}
