// The panel's state. Every change goes through here, and revises the outlook before it returns.
import time
import ./clock { Minute, minutes_in_day }
import ./day { Day }
import ./greenhouse { Greenhouse, Moles }
import ./outlook { Dose, Outlook }
import ./sensor { Reading }

pub type Panel {
  pub readonly house: Greenhouse,
  pub readonly day: Day,
  pub readonly outlook: Outlook,
  // Each bed's dose as the last day ended, if the panel was running then.
  pub readonly yesterday: List<Dose>? = none,
}
  // The schedule and the shortfalls are never out of date.
  claim identical(@outlook, Outlook.of(@house, @day))

pub fn Panel.new(take house: Greenhouse, now: Moment) -> Panel {
  day = Day.new(house, time.date(now), clock.minute_of(now))
  Panel { outlook: Outlook.of(house, day), house, day }
}

// Moves on to this time. The lamps are taken to have followed the schedule for the minute that was
// on the screen. If the clock has jumped further, nobody saw a schedule for the rest.
pub fn Panel.move_to(edit self, now: Moment) {
  date = time.date(now)
  minute = clock.minute_of(now)
  if date == @day.date and minute <= @day.now { return }

  if Minute.of(@day.now) is some(shown) {
    for lamp, burn in @outlook.schedule {
      if burn.minutes.has(shown) { @day.add_burn(lamp, shown) }
    }
  }

  if date == @day.date {
    @day.pass_to(minute)
  } else {
    @day.pass_to(minutes_in_day)
    is_next_day = time.days_between(@day.date, date) == 1
    @yesterday = if is_next_day { Outlook.of(@house, @day).doses } else { none }
    @day = Day.new(@house, date, minute)
  }

  @outlook = Outlook.of(@house, @day)
}

pub fn Panel.add_readings(edit self, readings: [Reading]) {
  if readings.is_empty() { return }
  for reading in readings { @day.add_reading(reading) }
  @outlook = Outlook.of(@house, @day)
}

// A target stops at the ends of its range.
pub fn Panel.adjust_target(edit self, bed: Size, change: Moles) {
  edit target = @house.beds[bed].target
  target = (target + change).clamp(0, greenhouse.max_target)
  @outlook = Outlook.of(@house, @day)
}
