// What has happened so far today: how far the day has gone, what the sensor read, and which lamps
// burned.
import time
import ./burn { Burn, has_gained, is_for }
import ./clock { Minute, Time, minutes_in_day }
import ./greenhouse { Greenhouse }
import ./hours { LampState }
import ./overrides { Overrides }
import ./sensor { Reading, Readings, slot_of }
import ./sky { ClearSky }

pub type Day {
  pub readonly date: time.Date,
  pub readonly clear: ClearSky,
  // The minutes before this have been received, and the rest are still to come. It never goes back.
  pub readonly now: Time,
  pub readonly readings: Readings,
  // There's one of these for each lamp.
  pub readonly burned: List<Burn>,
  // The lamps that this panel's schedule had off, when it last had a say. Only `state_of` reads it.
  left_off: Set<Size> = Set(),
}
  // Lamp light counts as received only once its minute is over, and only once.
  claim every burn in @burned {
    burn.minutes.all_distinct(minute => minute) and every minute in burn.minutes { minute < @now }
  }

pub fn Day.new(house: Greenhouse, date: time.Date, now: Time) -> Day {
  claim result.date == date and result.now == now and is_for(result.burned, house.lamps)
  claim every burn in result.burned { burn.minutes.size == 0 }

  Day {
    date,
    clear: sky.clear_sky(date, house.latitude, house.longitude),
    now,
    readings: Readings.new(),
    burned: house.lamps.map(lamp => Burn { lamp, minutes: [] }),
  }
}

// The minute of this time, counted from the day's start. It's outside the day on any other date.
pub fn Day.minute_at(self, moment: Moment) -> Int {
  time.days_between(@date, time.date(moment)) * minutes_in_day + clock.minute_of(moment)
}

pub fn Day.pass_to(edit self, now: Time) {
  claim @now == max(old @now, now)

  @now = max(@now, now)
}

// A reading that stands for none of this day is left out.
pub fn Day.add_reading(edit self, reading: Reading) {
  if slot_of(reading.at, @date) is some(slot) { @readings.add(slot, reading.light) }
}

pub fn Day.forget_readings(edit self) { @readings = Readings.new() }

// Records that a lamp burned in this minute, which is therefore over.
pub fn Day.add_burn(edit self, lamp: Size, minute: Minute) {
  claim @now == max(old @now, minute + 1)
  claim @burned.size == (old @burned).size and every at, burn in @burned {
    has_gained(burn, (old @burned)[at], if at == lamp { [minute] } else { [] })
  }

  @pass_to(minute + 1)
  _ = @burned[lamp].minutes.push_unique(minute)
}

// Does that for these minutes of each lamp.
pub fn Day.add_burns(edit self, by_lamp: [List<Minute>]) {
  claim @burned.size == (old @burned).size and every lamp, burn in @burned {
    has_gained(burn, (old @burned)[lamp], if lamp < by_lamp.size { by_lamp[lamp] } else { [] })
  }

  claim @now == old @now or (@now > old @now and any minutes in by_lamp { minutes.has(@now - 1) })

  for lamp, minutes in by_lamp {
    invariant every at, burn in @burned {
      has_gained(burn, (old @burned)[at], if at < lamp { by_lamp[at] } else { [] })
    }

    spec before = @burned
    for done, minute in minutes {
      invariant every at, burn in @burned {
        has_gained(burn, before[at], if at == lamp { minutes[..done] } else { [] })
      }

      @add_burn(lamp, minute)
    }
  }
}

// Notes which lamps the schedule has off in the present minute. It has no say over a work light, so
// that stays as it was noted before.
pub fn Day.note_schedule(edit self, schedule: [Burn], overrides: Overrides) {
  minute = Minute(@now)
  for lamp, burn in schedule {
    if minute < overrides.work_end(lamp) { continue }
    if burn.minutes.has(minute) { @left_off.swap_remove(lamp) } else { @left_off.add(lamp) }
  }
}

// Whether a lamp is burning now, or will be as its work light ends if that's still to come.
//
// Its minutes can't tell that by themselves. If it burned the last one though the schedule had left
// it off, that was as a work light, by another panel or on an old order, which is no reason to
// carry on.
pub fn Day.state_of(self, lamp: Size, overrides: Overrides) -> LampState {
  work_end = overrides.work_end(lamp)
  end = if work_end > @now {
    work_end
  } else {
    1 + (@burned[lamp].minutes.max() else return :unused)
  }

  if end < @now or @left_off.has(lamp) { :off(end) } else { :burning(end) }
}
