// The panel's state. Every change goes through here, and revises the outlook before it returns.
import time
import ./clock { Minute, Time, minutes_in_day }
import ./day { Day }
import ./greenhouse { Greenhouse, Moles }
import ./outlook { Dose, Outlook }
import ./sensor { Reading }

pub type Panel {
  pub readonly house: Greenhouse,
  pub readonly day: Day,
  pub readonly outlook: Outlook,
  // Each bed's dose as the last day ended, if the panel was running then.
  pub readonly yesterday: List<Dose>? = none,
}
  // The schedule and the shortfalls are never out of date.
  claim identical(@outlook, Outlook.of(@house, @day))

pub fn Panel.new(take house: Greenhouse, now: Moment) -> Panel {
  day = Day.new(house, time.date(now), clock.minute_of(now))
  Panel { outlook: Outlook.of(house, day), house, day }
}

// Moves on to this time, which starts a new day if it's on another date.
pub fn Panel.move_to(edit self, now: Moment) {
  date = time.date(now)
  if date == @day.date { return @pass_to(clock.minute_of(now)) }

  @pass_to(minutes_in_day)
  @yesterday = if time.days_between(@day.date, date) == 1 { @outlook.doses } else { none }
  @day = Day.new(@house, date, clock.minute_of(now))
  @outlook = Outlook.of(@house, @day)
}

// Moves on within the day. The lamps are taken to have followed the schedule for the minute that
// was on the screen. If the clock has jumped further, nobody saw a schedule for the rest.
pub fn Panel.pass_to(edit self, now: Time) {
  claim @day.now >= old @day.now

  if now <= @day.now { return }
  shown = Minute(@day.now)
  for lamp, burn in @outlook.schedule {
    if burn.minutes.has(shown) { @day.add_burn(lamp, shown) }
  }

  @day.pass_to(now)
  @outlook = Outlook.of(@house, @day)
}

// Adds minutes in which each lamp is known to have burned. Those already counted change nothing.
pub fn Panel.add_burns(edit self, by_lamp: [List<Minute>]) {
  for lamp, minutes in by_lamp {
    for minute in minutes { @day.add_burn(lamp, minute) }
  }

  @outlook = Outlook.of(@house, @day)
}

pub fn Panel.add_readings(edit self, readings: [Reading]) {
  if readings.is_empty() { return }
  for reading in readings { @day.add_reading(reading) }
  @outlook = Outlook.of(@house, @day)
}

// A target stops at the ends of its range.
pub fn Panel.adjust_target(edit self, bed: Size, change: Moles) {
  edit target = @house.beds[bed].target
  target = (target + change).clamp(0, greenhouse.max_target)
  @outlook = Outlook.of(@house, @day)
}
