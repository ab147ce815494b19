// Decides when each lamp burns for the rest of the day.
//
// It starts with every lamp on whenever it may be, and then takes away the dearest minutes that the
// beds can spare. So no step can reach into the dark hours, or leave a bed shorter than it must be.
import ./burn { Burn, dose, exact_dose, light_on }
import ./clock { Minute, Time }
import ./greenhouse { Greenhouse }
import ./hours { by_preference, intrudes, open_minutes }

// Every minute that each lamp could still burn, cheapest first. `is_burning` says which lamps were
// on in the minute before `now`.
pub fn all_available(house: Greenhouse, now: Time, is_burning: [Bool]) -> List<Burn> {
  require is_burning.size == house.lamps.size

  var burns = List<Burn>()
  for at, lamp in house.lamps {
    open = open_minutes(lamp, house.beds, now)
    burning_at = if is_burning[at] { Minute.of(now - 1) } else { none }
    burns.push(Burn { lamp, minutes: by_preference(open, house.prices, burning_at) })
  }

  burns
}

// Keeps just enough of `available` to give each bed the dose in `needs`.
pub fn cut_back(available: [Burn], needs: [Int]) -> List<Burn> {
  var burns = copy available
  for lamp in 0..burns.size {
    spare = spare_minutes(burns, lamp, needs)
    burns[lamp].minutes.truncate(burns[lamp].minutes.size - spare)
  }

  burns
}

// How many of this lamp's minutes every bed could do without.
fn spare_minutes(burns: [Burn], lamp: Size, needs: [Int]) -> Size {
  var spare = burns[lamp].minutes.size
  for bed, need in needs {
    step = burns[lamp].dose_per_minute(bed)
    if step > 0 { spare = min(spare, max(dose(burns, bed) - need, 0) / step) }
  }

  spare
}
