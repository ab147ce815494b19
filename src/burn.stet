// A lamp's minutes of burning, and the light that they give.
import ./clock { Minute }
import ./greenhouse { Kronur, Lamp, Price }

// Doses are in µmol/m², so a minute gives 60 times the brightness.
pub data Burn { lamp: Lamp, minutes: List<Minute> }

pub fn Burn.dose_per_minute(self, bed: Size) -> Int {
  claim result == 60 * light_on(@lamp, bed)

  60 * @lamp.light[bed]
}

pub fn Burn.is_faint_on(self, bed: Size) -> Bool {
  claim result == is_faint(@lamp, bed)

  10 * @lamp.light[bed] < @lamp.light[@lamp.over]
}

// What all of these lamps give one bed.
pub fn dose(burns: [Burn], bed: Size) -> Int {
  claim result == exact_dose(burns, bed)

  burns.sum(burn => burn.dose_per_minute(bed) * burn.minutes.size)
}

// Each lamp with its minutes from both lists.
pub fn joined(first: [Burn], second: [Burn]) -> List<Burn> {
  proved require first.size == second.size
  proved require every at, burn in first { burn.lamp == second[at].lamp }
  claim is_joined(result, first, second)
  claim every bed: Int {
    exact_dose(result, bed) == exact_dose(first, bed) + exact_dose(second, bed)
  }

  List.filled_by(first.size, at => Burn {
    lamp: first[at].lamp,
    minutes: first[at].minutes + second[at].minutes,
  })
}

spec fn is_joined(both: [Burn], first: [Burn], second: [Burn]) -> Bool {
  both.size == first.size and both.size == second.size and every at in 0..both.size {
    both[at].lamp == first[at].lamp
      and both[at].lamp == second[at].lamp
      and both[at].minutes == first[at].minutes + second[at].minutes
  }
}

// What the electricity for these lamps costs.
pub fn cost(burns: [Burn], prices: [Price; 24]) -> Kronur {
  total = burns.sum(burn => {
    i128(burn.minutes.sum(minute => prices[minute / 60].units)) * burn.lamp.watts
  })

  // There are 60,000 watt-minutes in a kWh, and half a unit rounds up.
  Kronur.units(Int((total + 30_000) / 60_000))
}

pub spec fn light_on(lamp: Lamp, bed: Int) -> Int { lamp.light.get(bed) else 0 }

// The lamp gives this bed less than a tenth of what it gives its own.
pub spec fn is_faint(lamp: Lamp, bed: Int) -> Bool {
  10 * light_on(lamp, bed) < light_on(lamp, lamp.over)
}

pub spec fn exact_dose(burns: [Burn], bed: Int) -> Int {
  burns.sum(burn => 60 * light_on(burn.lamp, bed) * burn.minutes.size)
}

// There's a burn for each of these lamps, in their order.
pub spec fn is_for(burns: [Burn], lamps: [Lamp]) -> Bool {
  burns.size == lamps.size and every at, lamp in lamps { burns[at].lamp == lamp }
}

// It's the same lamp, with the minutes that it had before, these ones, and no others.
pub spec fn has_gained(burn: Burn, before: Burn, gained: [Minute]) -> Bool {
  burn.lamp == before.lamp and every minute: Minute {
    burn.minutes.has(minute) == (before.minutes.has(minute) or gained.has(minute))
  }
}
