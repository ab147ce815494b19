// Decides when each lamp burns for the rest of the day.
//
// It starts with every lamp on whenever it may be, and then takes away the dearest minutes that the
// beds can spare. So no step can reach into the dark hours, or put a bed's target out of reach. A
// bed whose target is out of reach already can spare faint spill, and nothing else.
//
// A work light's minutes are set aside first, so they're never among those that it may take away.
import ./burn { Burn, dose, exact_dose, is_faint, light_on }
import ./clock { Minute, Time, minutes_in_day }
import ./day { Day }
import ./greenhouse { Greenhouse, Price }
import ./hours { by_preference, intrudes, is_cheapest_first, open_minutes }
import ./overrides { Overrides }
import ./packing

// The lamp burns in each minute from `now` on that it may, once, and they're listed cheapest first.
pub spec fn is_all_available(
  burn: Burn,
  house: Greenhouse,
  now: Int,
  out_of_service: Set<Text>,
) -> Bool {
  burn.minutes.all_distinct(minute => minute)
    and is_cheapest_first(burn.minutes, house.prices)
    and every minute: Minute {
      burn.minutes.has(minute)
        == (minute >= now
          and not intrudes(burn.lamp, house.beds, minute)
          and not out_of_service.has(burn.lamp.name))
    }
}

// Each lamp has only the first of its available minutes.
pub spec fn is_cut_from(burns: [Burn], available: [Burn]) -> Bool {
  burns.size == available.size and every lamp in 0..burns.size {
    burns[lamp].lamp == available[lamp].lamp
      and burns[lamp].minutes.size <= available[lamp].minutes.size
      and burns[lamp].minutes == available[lamp].minutes[..burns[lamp].minutes.size]
  }
}

// Each bed gets what it needs, if that's available.
pub spec fn gives_enough(burns: [Burn], available: [Burn], needs: [Int]) -> Bool {
  every bed in 0..needs.size {
    exact_dose(burns, bed) >= needs[bed] or exact_dose(available, bed) < needs[bed]
  }
}

// No minute has been taken from a lamp that gives a short bed more than faint spill.
pub spec fn spares_the_short(burns: [Burn], available: [Burn], needs: [Int]) -> Bool {
  burns.size == available.size and every bed in 0..needs.size {
    exact_dose(burns, bed) >= needs[bed] or every lamp in 0..burns.size {
      light_on(burns[lamp].lamp, bed) == 0
        or is_faint(burns[lamp].lamp, bed)
        or burns[lamp].minutes.size == available[lamp].minutes.size
    }
  }
}

// The lamp's light on this bed is faint, and the bed falls short even so.
pub spec fn is_in_vain(burn: Burn, burns: [Burn], needs: [Int], bed: Int) -> Bool {
  0 <= bed < needs.size and is_faint(burn.lamp, bed) and exact_dose(burns, bed) < needs[bed]
}

// The lamp is off, or else one minute less of it would leave a bed short that it doesn't light in
// vain.
pub spec fn wastes_nothing(burn: Burn, burns: [Burn], needs: [Int]) -> Bool {
  burn.minutes.size == 0 or any bed in 0..needs.size {
    light_on(burn.lamp, bed) > 0
      and exact_dose(burns, bed) - 60 * light_on(burn.lamp, bed) < needs[bed]
      and not is_in_vain(burn, burns, needs, bed)
  }
}

// The minutes that each lamp has left as a work light.
pub fn work_minutes(house: Greenhouse, now: Time, overrides: Overrides) -> List<Burn> {
  claim result.size == house.lamps.size
  claim every at, burn in result {
    burn.lamp == house.lamps[at]
      and burn.minutes.all_distinct(minute => minute)
      and every minute: Minute {
        burn.minutes.has(minute)
          == (now <= minute < overrides.work_end(at)
            and not intrudes(burn.lamp, house.beds, minute)
            and not overrides.out_of_service.has(burn.lamp.name))
      }
  }

  claim every burn in result {
    if overrides.out_of_service.has(burn.lamp.name) { burn.minutes.size == 0 }
  }

  var burns = List<Burn>()
  for at, lamp in house.lamps {
    end = overrides.work_end(at)
    minutes: List<Minute> = if end <= now or overrides.out_of_service.has(lamp.name) {
      []
    } else {
      open_minutes(lamp, house.beds, now).filter(minute => minute < end)
    }

    burns.push(Burn { lamp, minutes })
  }

  burns
}

// Every other minute that each lamp could still burn, cheapest first.
pub fn all_available(house: Greenhouse, day: Day, overrides: Overrides) -> List<Burn> {
  require day.burned.size == house.lamps.size
  claim result.size == house.lamps.size
  claim every at in 0..result.size {
    result[at].lamp == house.lamps[at]
      and is_all_available(
        result[at],
        house,
        max(day.now, overrides.work_end(at)),
        overrides.out_of_service,
      )
  }

  claim every burn in result {
    if overrides.out_of_service.has(burn.lamp.name) { burn.minutes.size == 0 }
  }

  var burns = List<Burn>()
  for at, lamp in house.lamps {
    // What follows a work light is planned as it will be when that ends, so the plan holds then.
    from = max(day.now, overrides.work_end(at))
    open: List<Minute> = if overrides.out_of_service.has(lamp.name) {
      []
    } else {
      open_minutes(lamp, house.beds, from)
    }

    state = day.state_of(at, overrides)
    burns.push(Burn { lamp, minutes: by_preference(open, house.prices, state) })
  }

  burns
}

// Keeps just enough of `burns` to give each bed the dose in `needs`, at little cost.
pub fn cut_back(edit burns: [Burn], needs: [Int], prices: [Price; 24]) {
  claim is_cut_from(burns, old burns)
  claim gives_enough(burns, old burns, needs)
  claim every lamp in 0..burns.size { wastes_nothing(burns[lamp], burns, needs) }
  claim spares_the_short(burns, old burns, needs)

  proposal = propose_cuts(burns, needs, prices)
  for lamp, proposed in proposal {
    cut(edit burns, lamp, min(proposed, spare_minutes(burns, lamp, needs)))
  }

  // The proposal was rounded down, and saw no gain in cutting minutes that are free. If a cheap
  // minute went and a dear one stayed, the next revision would do so again, and so on for hours.
  order = dearest_first(burns, prices)
  for at, lamp in order {
    invariant is_cut_from(burns, old burns) and gives_enough(burns, old burns, needs)

    // One pass is enough, since a later cut can't make an earlier lamp's minute needless.
    invariant every done in 0..at { wastes_nothing(burns[order[done]], burns, needs) }

    cut(edit burns, lamp, spare_minutes(burns, lamp, needs))
  }
}

// The lamps' positions, by what each would save if it burned a minute less.
fn dearest_first(burns: [Burn], prices: [Price; 24]) -> List<Size> {
  claim every lamp in result { lamp < burns.size }
  claim every lamp in 0..burns.size { result.has(lamp) }

  List.filled_by(burns.size, lamp => Size(lamp)).sorted_by(lamp => {
    dearest = burns[lamp].minutes.last() else return 0
    -burns[lamp].lamp.watts * prices[dearest / 60].units
  })
}

// Takes away a lamp's dearest minutes.
fn cut(edit burns: [Burn], lamp: Size, minutes: Size) {
  require lamp < burns.size and minutes <= burns[lamp].minutes.size
  claim every bed: Int {
    exact_dose(burns, bed)
      == exact_dose(old burns, bed) - 60 * light_on(burns[lamp].lamp, bed) * minutes
  }

  burns[lamp].minutes.truncate(burns[lamp].minutes.size - minutes)
}

// How many of this lamp's minutes every bed could do without.
fn spare_minutes(burns: [Burn], lamp: Size, needs: [Int]) -> Size {
  require lamp < burns.size
  claim result <= burns[lamp].minutes.size
  claim every bed in 0..needs.size {
    60 * light_on(burns[lamp].lamp, bed) * result <= max(exact_dose(burns, bed) - needs[bed], 0)
      or is_in_vain(burns[lamp], burns, needs, bed)
  }

  claim result == burns[lamp].minutes.size or any bed in 0..needs.size {
    light_on(burns[lamp].lamp, bed) > 0
      and 60 * light_on(burns[lamp].lamp, bed) * (result + 1) > exact_dose(burns, bed) - needs[bed]
      and not is_in_vain(burns[lamp], burns, needs, bed)
  }

  var spare = burns[lamp].minutes.size
  for bed, need in needs {
    step = burns[lamp].dose_per_minute(bed)
    if step == 0 { continue }
    surplus = dose(burns, bed) - need
    if is_of_use(burns[lamp], bed, surplus) { spare = min(spare, max(surplus, 0) / step) }
  }

  spare
}

// Whether a bed has a use for this lamp's light. `surplus` is negative if the bed will fall short.
fn is_of_use(burn: Burn, bed: Size, surplus: Int) -> Bool {
  surplus >= 0 or not burn.is_faint_on(bed)
}

// How many minutes to take from each lamp, to save the most. Spill makes that a linear program, in
// which each lamp's minutes at one price are an item, and each bed's spare light is a resource.
fn propose_cuts(available: [Burn], needs: [Int], prices: [Price; 24]) -> List<Size> {
  surplus = List.filled_by(needs.size, bed => dose(available, bed) - needs[bed])
  var items = List<packing.Item>(), owners = List<Size>()
  for lamp, burn in available {
    usage = List.filled_by(needs.size, bed => {
      if is_of_use(burn, bed, surplus[bed]) { F64(burn.lamp.light[bed]) } else { 0.0 }
    })

    // Earlier lamps count as a shade dearer, so that every revision settles a tie the same way.
    bias = 1.0 + 1e-9 * F64(available.size - lamp)
    for minutes in burn.minutes.chunks_by(minute => prices[minute / 60]) {
      owners.push(lamp)
      items.push(packing.Item {
        gain: bias * F64(burn.lamp.watts * prices[minutes[0] / 60].units),
        usage,
        limit: F64(minutes.size),
      })
    }
  }

  spare = surplus.map(amount => F64(max(amount, 0)) / 60.0)
  var cuts = List.filled(available.size, 0.0)
  for item, amount in packing.best_amounts(items, spare) { cuts[owners[item]] += amount }

  // Rounding error can leave an amount just below a whole number, or below zero.
  cuts.map(minutes => Size((minutes + 1e-6).floor().to_int_clamped(0, minutes_in_day)))
}
