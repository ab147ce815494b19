// The panel's state. Each method decides on a change, and `apply` makes it and revises the outlook.
import time
import ./burn { Burn, has_gained, is_for }
import ./clock { ClockMinute, Minute, Time, minutes_in_day }
import ./day { Day }
import ./greenhouse { Bed, Greenhouse, Moles, Target }
import ./hours { intrudes }
import ./outlook { Dose, Outlook }
import ./overrides { Overrides }
import ./sensor { Reading }
import ./work_light { is_full_length }

pub type Panel {
  pub readonly house: Greenhouse,
  pub readonly day: Day,
  pub readonly outlook: Outlook,
  pub readonly overrides: Overrides = Overrides {},
  // Each bed's dose as the last day ended, if the panel was running then.
  pub readonly yesterday: List<Dose>? = none,
}
  // What has burned and what's scheduled are both listed by the greenhouse's lamps, in their order.
  claim is_for(@day.burned, @house.lamps) and is_for(@outlook.schedule, @house.lamps)
  claim every burn in @outlook.schedule {
    every minute in burn.minutes {
      minute >= @day.now and not intrudes(burn.lamp, @house.beds, minute)
    }
  }
  // A lamp that's out of service is never scheduled, and nothing but a change of service puts it
  // back.
  claim every burn in @outlook.schedule {
    if @overrides.out_of_service.has(burn.lamp.name) { burn.minutes.size == 0 }
  }
  claim every pub method except [set_out_of_service, toggle_service] {
    identical(@overrides.out_of_service, (old @overrides).out_of_service)
  }
  // A work light is scheduled for every minute until it ends, and left alone, that end stays put.
  claim every lamp, burn in @outlook.schedule {
    every minute: Minute {
      if @day.now <= minute < @overrides.work_end(lamp) { burn.minutes.has(minute) }
    }
  }
  claim every pub method except [toggle_work_light, set_out_of_service, toggle_service, move_to] {
    identical(@overrides.work_lights, (old @overrides).work_lights)
  }
  // The schedule and the shortfalls are never out of date.
  claim identical(@outlook, Outlook.of(@house, @day, @overrides))
  // The panel's time never goes back, whatever the clock does. So no minute that's before the
  // latest which it has seen is ever scheduled.
  claim every method { is_no_earlier(@day, old @day) }
  // The dark hours, the spill and the prices stay as they were read.
  claim every method { differs_only_in_targets(@house, old @house) }
  claim every pub method except [adjust_target] { identical(@house, old @house) }

spec fn differs_only_in_targets(house: Greenhouse, before: Greenhouse) -> Bool {
  house.lamps == before.lamps
    and house.prices == before.prices
    and house.has_relay == before.has_relay
    and house.beds.size == before.beds.size
    and every at, bed in house.beds { bed == Bed { ..before.beds[at], target: bed.target } }
}

spec fn is_no_earlier(day: Day, before: Day) -> Bool {
  day.date > before.date or (day.date == before.date and day.now >= before.now)
}

// Nothing differs but the time and the lamps' minutes.
spec fn is_same_sky(day: Day, before: Day) -> Bool {
  day.date == before.date and day.clear == before.clear and day.readings == before.readings
}

// The day has gone on to `now`, unless that's past. Each lamp has gained the minute that was under
// way if it was scheduled then, and has gained or lost no other.
spec fn has_passed_to(day: Day, before: Day, schedule: [Burn], now: Int) -> Bool {
  day.now == max(before.now, now)
    and is_same_sky(day, before)
    and day.burned.size == before.burned.size
    and day.burned.size == schedule.size
    and every lamp, burn in day.burned {
      every minute: Minute {
        burn.minutes.has(minute)
          == (before.burned[lamp].minutes.has(minute)
            or (minute == before.now and minute < now and schedule[lamp].minutes.has(minute)))
      }
    }
}

// Nothing has been received on this day, which has got as far as `now`.
spec fn is_new_at(day: Day, now: Moment) -> Bool {
  day.date == time.date(now)
    and day.now == clock.minute_of(now)
    and every burn in day.burned { burn.minutes.size == 0 }
}

// The work lights of the lamps that are out of service have ended, and no others have changed.
spec fn has_ended_those_out(panel: Panel, before: Overrides) -> Bool {
  every at, lamp in panel.house.lamps {
    panel.overrides.work_end(at)
      == if panel.overrides.out_of_service.has(lamp.name) { 0 } else { before.work_end(at) }
  }
}

pub fn Panel.new(take house: Greenhouse, now: Moment) -> Panel {
  claim identical(result.house, old house) and is_new_at(result.day, now)
  claim result.overrides.out_of_service.size == 0 and result.overrides.work_lights.size == 0

  day = Day.new(house, time.date(now), clock.minute_of(now))
  Panel { outlook: Outlook.of(house, day, Overrides {}), house, day }
}

type Change =
  | start_day(Moment)
  | pass(to: Time, burned: [List<Minute>])
  | add_readings([Reading])
  | forget_readings
  | set_target(bed: Size, target: Target)
  | set_out_of_service(Set<Text>)
  | start_work_light(lamp: Size)
  | end_work_light(lamp: Size)

fn Panel.apply(edit self, take change: Change) {
  proved require if change is :start_day(now) { time.date(now) > @day.date }
  proved require if change is :start_work_light(lamp) {
    lamp < @house.lamps.size and not @overrides.out_of_service.has(@house.lamps[lamp].name)
  }

  // A lamp carries on only if the schedule itself had it on. That has to be noted first, because a
  // minute that has passed drops out of the schedule, and one that's given to a work light is in it
  // either way.
  if change is :start_work_light(_) or (change is :pass(to, _) and to > @day.now) {
    @day.note_schedule(@outlook.schedule, @overrides)
  }

  match take change {
    :start_day(now) => {
      @day = Day.new(@house, time.date(now), clock.minute_of(now))
      @overrides.work_lights.clear()
    }
    :pass(to, burned) => {
      @day.pass_to(to)
      @day.add_burns(burned)
    }
    :add_readings(readings) => for reading in readings { @day.add_reading(reading) }
    :forget_readings => @day.forget_readings()
    :set_target(bed, target) => @house.beds[bed].target = target
    :set_out_of_service(names) => @overrides.set_out_of_service(names, @house.lamps)
    :start_work_light(lamp) => {
      end = work_light.end_from(Minute(@day.now), @house.lamps[lamp], @house.beds)
      @overrides.work_lights[lamp] = end
    }
    :end_work_light(lamp) => @overrides.work_lights.swap_remove(lamp)
  }

  @outlook = Outlook.of(@house, @day, @overrides)
}

// Moves on to this time, which starts a new day if it's on a later date. An earlier time changes
// nothing.
pub fn Panel.move_to(edit self, now: Moment) {
  claim if time.date(now) == (old @day).date {
    has_passed_to(@day, old @day, old @outlook.schedule, clock.minute_of(now))
      and identical(@overrides.work_lights, (old @overrides).work_lights)
  } else if time.date(now) < (old @day).date {
    identical(self, old self)
  } else {
    is_new_at(@day, now) and @overrides.work_lights.size == 0
  }

  date = time.date(now)
  if date < @day.date { return }
  if date == @day.date { return @pass_to(clock.minute_of(now)) }

  @pass_to(minutes_in_day)
  @yesterday = if time.days_between(@day.date, date) == 1 { @outlook.doses } else { none }
  @apply(:start_day(now))
}

// Moves on within the day. The lamps are taken to have followed the schedule for the minute that
// was on the screen. If the clock has jumped further, nobody saw a schedule for the rest.
pub fn Panel.pass_to(edit self, now: Time) {
  claim has_passed_to(@day, old @day, old @outlook.schedule, now)

  if now <= @day.now { return }
  shown = Minute(@day.now)
  burned: List<List<Minute>> =
    @outlook.schedule.map(burn => if burn.minutes.has(shown) { [shown] } else { [] })
  @apply(:pass(now, burned))
}

// Moves on within the day, when none of the minutes in between was on the screen.
pub fn Panel.skip_to(edit self, now: Time) {
  claim @day.now == max((old @day).now, now) and is_same_sky(@day, old @day)
  claim @day.burned == (old @day).burned

  if now > @day.now { @apply(:pass(now, [])) }
}

// Adds minutes in which each lamp is known to have burned. Those already counted change nothing.
pub fn Panel.add_burns(edit self, by_lamp: [List<Minute>]) {
  claim is_same_sky(@day, old @day)
  claim every lamp, burn in @day.burned {
    has_gained(burn, (old @day).burned[lamp], if lamp < by_lamp.size { by_lamp[lamp] } else { [] })
  }

  // The day goes on only as far as it must for those minutes to be over.
  claim @day.now == (old @day).now
    or (@day.now > (old @day).now and any minutes in by_lamp { minutes.has(@day.now - 1) })

  latest = by_lamp.filter_map(minutes => minutes.max()).max()
  @apply(:pass(if latest is some(minute) { minute + 1 } else { @day.now }, by_lamp))
}

pub fn Panel.add_readings(edit self, readings: [Reading]) {
  claim @day.date == (old @day).date and @day.now == (old @day).now
  claim @day.burned == (old @day).burned

  if not readings.is_empty() { @apply(:add_readings(readings)) }
}

pub fn Panel.forget_readings(edit self) {
  claim @day.date == (old @day).date and @day.now == (old @day).now
  claim @day.burned == (old @day).burned

  @apply(:forget_readings)
}

// A target stops at the ends of its range.
pub fn Panel.adjust_target(edit self, bed: Size, change: Moles) {
  claim identical(@day, old @day)
  claim @house.beds.size == (old @house).beds.size and every at, after in @house.beds {
    before = (old @house).beds[at].target.units
    after.target.units == if at == bed { min(max(before + change.units, 0), 4320) } else { before }
  }

  target = (@house.beds[bed].target + change).clamp(0, greenhouse.max_target)
  @apply(:set_target(bed, target))
}

// Just the lamps with these names are out of service from now on. What they have burned stays.
pub fn Panel.set_out_of_service(edit self, take names: Set<Text>) {
  claim identical(@day, old @day) and identical(@overrides.out_of_service, old names)
  claim has_ended_those_out(self, old @overrides)

  @apply(:set_out_of_service(names))
}

// Takes a lamp out of service, or puts it back.
pub fn Panel.toggle_service(edit self, lamp: Str) {
  claim identical(@day, old @day) and has_ended_those_out(self, old @overrides)
  claim every name: Text {
    @overrides.out_of_service.has(name)
      == ((old @overrides).out_of_service.has(name) != (name == lamp))
  }

  var names = copy @overrides.out_of_service
  if not names.add(lamp) { names.swap_remove(lamp) }
  @set_out_of_service(names)
}

// Makes a lamp a work light, or ends the one that it is. None starts while the clock, which shows
// `now`, is behind the day, since the lamp couldn't come on.
pub fn Panel.toggle_work_light(edit self, lamp: Size, now: ClockMinute) {
  require lamp < @house.lamps.size
  claim @day.now == (old @day).now and is_same_sky(@day, old @day)
  claim @day.burned == (old @day).burned
  claim every other: Size {
    other == lamp or @overrides.work_end(other) == (old @overrides).work_end(other)
  }

  claim if (old @overrides).work_end(lamp) > @day.now
      or now != @day.now
      or @overrides.out_of_service.has(@house.lamps[lamp].name) {
    @overrides.work_end(lamp) <= @day.now
  } else {
    is_full_length(now, @overrides.work_end(lamp), @house.lamps[lamp], @house.beds)
  }

  is_in_service = not @overrides.out_of_service.has(@house.lamps[lamp].name)
  if @overrides.work_end(lamp) > @day.now {
    @apply(:end_work_light(lamp))
  } else if now == @day.now and is_in_service {
    @apply(:start_work_light(lamp))
  }
}
