// Puts the day so far together with the forecast, to give a schedule and each bed's dose.
import ./burn { Burn, dose, exact_dose, is_faint, joined, light_on }
import ./clock { minutes_in_day }
import ./day { Day }
import ./greenhouse { Bed, Greenhouse }
import ./hours { intrudes }
import ./overrides { Overrides }
import ./schedule
import ./sky { Daylight }

pub const micromoles_in_tenth = 100_000

// One bed's light for the whole day, in µmol/m².
pub data Dose {
  target: Int,
  // These two have been received.
  daylight: Int,
  lamplight: Int,
  // These two are still to come.
  forecast: Int,
  planned: Int,
}

pub spec fn total(given: Dose) -> Int {
  given.daylight + given.lamplight + given.forecast + given.planned
}

pub fn Dose.received(self) -> Int { @daylight + @lamplight }

pub fn Dose.expected(self) -> Int {
  claim result == total(self)

  @received() + @forecast + @planned
}

pub fn Dose.shortfall(self) -> Int { max(@target - @expected(), 0) }

// `schedule` has an entry for each lamp, and `doses` one for each bed.
pub data Outlook { daylight: Daylight, schedule: List<Burn>, doses: List<Dose> }

pub fn Outlook.of(house: Greenhouse, day: Day, overrides: Overrides) -> Outlook {
  claim result.schedule.size == house.lamps.size and result.doses.size == house.beds.size

  // No lamp is scheduled in the dark hours of a bed that it reaches, in the past, or twice over.
  claim every lamp, burn in result.schedule {
    burn.lamp == house.lamps[lamp]
      and burn.minutes.all_distinct(minute => minute)
      and every minute in burn.minutes {
        minute >= day.now and not intrudes(burn.lamp, house.beds, minute)
      }
  }

  // Nor is a lamp that's out of service.
  claim every burn in result.schedule {
    if overrides.out_of_service.has(burn.lamp.name) { burn.minutes.size == 0 }
  }

  // Apart from those, a work light has every minute until it ends.
  claim every lamp, burn in result.schedule {
    overrides.out_of_service.has(burn.lamp.name) or every minute: clock.Minute {
      if day.now <= minute < overrides.work_end(lamp) {
        burn.minutes.has(minute) or intrudes(burn.lamp, house.beds, minute)
      }
    }
  }

  // The measurements stop at the present, where the forecast starts. Each part of a dose comes from
  // its own side of that line.
  claim result.daylight.measured == day.readings.until(day.now)
  claim result.daylight.forecast.size == minutes_in_day - day.now
  claim every minute in day.now..minutes_in_day {
    result.daylight.forecast[minute - day.now]
      == day.clear[minute] * result.daylight.clearness / 100
  }

  claim every bed, given in result.doses {
    share = house.beds[bed].daylight_percent
    given.target == house.beds[bed].target.units * 100_000
      and given.daylight
        == 60 * result.daylight.measured.sum(light => Int(light else 0)) * share / 100
      and given.forecast == 60 * result.daylight.forecast.sum(light => Int(light)) * share / 100
      and given.lamplight == exact_dose(day.burned, bed)
      and given.planned == exact_dose(result.schedule, bed)
  }

  // A bed falls short only if it would with every lamp in service on, faint spill and all.
  claim every bed, given in result.doses {
    fixed = schedule.work_minutes(house, day.now, overrides)
    others = schedule.all_available(house, day, overrides)
    most = exact_dose(fixed, bed) + exact_dose(others, bed)
    total(given) >= given.target or total(given) - given.planned + most < given.target
  }

  // Each lamp in service that gives it more than faint spill is then on in every minute left that
  // isn't some bed's dark.
  claim every bed, given in result.doses {
    total(given) >= given.target or every burn in result.schedule {
      light_on(burn.lamp, bed) == 0
        or is_faint(burn.lamp, bed)
        or overrides.out_of_service.has(burn.lamp.name)
        or every minute: clock.Minute {
          burn.minutes.has(minute) or minute < day.now or intrudes(burn.lamp, house.beds, minute)
        }
    }
  }

  // Each lamp that's scheduled, other than as a work light, reaches a bed that would be short with
  // a minute less of it, work lights and all. Faint spill on a bed that's short anyway isn't reason
  // enough.
  claim every lamp, burn in result.schedule {
    (every minute in burn.minutes { minute < overrides.work_end(lamp) })
      or any bed, given in result.doses {
        light_on(burn.lamp, bed) > 0
          and total(given) - 60 * light_on(burn.lamp, bed) < given.target
          and (total(given) >= given.target or not is_faint(burn.lamp, bed))
      }
  }

  // No lamp passes over a minute that's cheaper than one in which it burns, other than as a work
  // light.
  claim every lamp, burn in result.schedule {
    every used in burn.minutes {
      used < overrides.work_end(lamp) or every other: clock.Minute {
        if other >= day.now and house.prices[other / 60] < house.prices[used / 60] {
          burn.minutes.has(other) or intrudes(burn.lamp, house.beds, other)
        }
      }
    }
  }

  daylight = Daylight.estimate(day.clear, day.readings.until(day.now))

  // A bed gets no credit for minutes in which the sensor was silent.
  measured = daylight.measured.sum(light => Int(light else 0))
  forecast = daylight.forecast.sum(light => Int(light))
  unlit = List.filled_by(house.beds.size, bed => Dose {
    target: house.beds[bed].target.units * micromoles_in_tenth,
    daylight: daylight_dose(house.beds[bed], measured),
    lamplight: dose(day.burned, bed),
    forecast: daylight_dose(house.beds[bed], forecast),
    planned: 0,
  })

  work = schedule.work_minutes(house, day.now, overrides)
  needs = List.filled_by(unlit.size, bed => max(unlit[bed].shortfall() - dose(work, bed), 0))
  var rest = schedule.all_available(house, day, overrides)
  spec available = rest
  schedule.cut_back(edit rest, needs, house.prices)

  burns = joined(work, rest)
  doses = List.filled_by(unlit.size, bed => Dose { ..unlit[bed], planned: dose(burns, bed) })

  // A bed is short just when the rest of the schedule doesn't meet its need.
  prove every bed, given in doses {
    needs[bed] == max(given.target - total(given) + exact_dose(rest, bed), 0)
      and exact_dose(rest, bed) >= 0
  }

  prove every lamp, burn in burns {
    every minute: clock.Minute {
      burn.minutes.has(minute) == (work[lamp].minutes.has(minute) or rest[lamp].minutes.has(minute))
    }
  }

  prove every lamp, burn in burns {
    rest[lamp].minutes.size < available[lamp].minutes.size
      or overrides.out_of_service.has(burn.lamp.name)
      or every minute: clock.Minute {
        burn.minutes.has(minute) or minute < day.now or intrudes(burn.lamp, house.beds, minute)
      }
  }

  Outlook { daylight, schedule: burns, doses }
}

// `light` is the sum of the sensor's brightness over some minutes.
fn daylight_dose(bed: Bed, light: Int) -> Int { 60 * light * bed.daylight_percent / 100 }
