// Decides when each lamp burns for the rest of the day.
//
// It starts with every lamp on whenever it may be, and then takes away the dearest minutes that the
// beds can spare. So no step can reach into the dark hours, or leave a bed shorter than it must be.
import ./burn { Burn, dose, exact_dose, light_on }
import ./clock { Minute, Time, minutes_in_day }
import ./greenhouse { Greenhouse, Price }
import ./hours { by_preference, intrudes, open_minutes }
import ./packing

// Every minute that each lamp could still burn, cheapest first. `is_burning` says which lamps were
// on in the minute before `now`.
pub fn all_available(house: Greenhouse, now: Time, is_burning: [Bool]) -> List<Burn> {
  require is_burning.size == house.lamps.size

  var burns = List<Burn>()
  for at, lamp in house.lamps {
    open = open_minutes(lamp, house.beds, now)
    burning_at = if is_burning[at] { Minute.of(now - 1) } else { none }
    burns.push(Burn { lamp, minutes: by_preference(open, house.prices, burning_at) })
  }

  burns
}

// Keeps just enough of `available` to give each bed the dose in `needs`, at little cost.
pub fn cut_back(available: [Burn], needs: [Int], prices: [Price; 24]) -> List<Burn> {
  var burns = copy available
  for lamp, proposed in propose_cuts(available, needs, prices) {
    cut(edit burns, lamp, min(proposed, spare_minutes(burns, lamp, needs)))
  }

  // The proposal was rounded down, and saw no gain in cutting minutes that are free.
  for lamp in 0..burns.size { cut(edit burns, lamp, spare_minutes(burns, lamp, needs)) }
  burns
}

// Takes away a lamp's dearest minutes.
fn cut(edit burns: [Burn], lamp: Size, minutes: Size) {
  burns[lamp].minutes.truncate(burns[lamp].minutes.size - minutes)
}

// How many of this lamp's minutes every bed could do without.
fn spare_minutes(burns: [Burn], lamp: Size, needs: [Int]) -> Size {
  var spare = burns[lamp].minutes.size
  for bed, need in needs {
    step = burns[lamp].dose_per_minute(bed)
    if step > 0 { spare = min(spare, max(dose(burns, bed) - need, 0) / step) }
  }

  spare
}

// How many minutes to take from each lamp, to save the most. Spill makes that a linear program, in
// which each lamp's minutes at one price are an item, and each bed's spare light is a resource.
fn propose_cuts(available: [Burn], needs: [Int], prices: [Price; 24]) -> List<Size> {
  var items = List<packing.Item>(), owners = List<Size>()
  for lamp, burn in available {
    for minutes in burn.minutes.chunks_by(minute => prices[minute / 60]) {
      owners.push(lamp)
      items.push(packing.Item {
        gain: F64(burn.lamp.watts * prices[minutes[0] / 60].units),
        usage: burn.lamp.light.map(light => F64(light)),
        limit: F64(minutes.size),
      })
    }
  }

  spare = List.filled_by(needs.size, bed => F64(max(dose(available, bed) - needs[bed], 0)) / 60.0)
  var cuts = List.filled(available.size, 0.0)
  for item, amount in packing.best_amounts(items, spare) { cuts[owners[item]] += amount }

  // Rounding error can leave an amount just below a whole number, or below zero.
  cuts.map(minutes => Size((minutes + 1e-6).floor().to_int_clamped(0, minutes_in_day)))
}
