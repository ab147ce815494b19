// Works out what the lamps do next.
import time
import ./burn { Burn }
import ./clock { ClockMinute, Minute, Span, Time, is_whole_run, minutes_in_day }
import ./greenhouse { Lamp }
import ./hours { intrudes }
import ./panel { Panel }

// One unbroken stretch of a lamp's burning.
pub data Stint { lamp: Lamp, span: Span }

// One of these lamps goes on at the stint's start, and burns until just its end.
pub spec fn is_stint_of(stint: Stint, burns: [Burn]) -> Bool {
  any burn in burns {
    burn.lamp == stint.lamp and is_whole_run(stint.span, burn.minutes)
  }
}

// The stints of all these lamps, in the order in which they start.
pub fn stints(burns: [Burn]) -> List<Stint> {
  // They cover just the minutes in which their lamps burn.
  claim every stint in result { is_stint_of(stint, burns) }
  claim every burn in burns {
    every minute in burn.minutes {
      any stint in result {
        stint.lamp == burn.lamp
          and stint.span.from <= minute < stint.span.to
          and is_whole_run(stint.span, burn.minutes)
      }
    }
  }

  // They're in order, and none is listed twice.
  claim every at in 1..result.size { result[at - 1].span.from <= result[at].span.from }
  claim if burns.all_distinct(burn => burn.lamp.name) { result.all_distinct(stint => stint) }

  var all = List<Stint>()
  for at, burn in burns {
    invariant every stint in all {
      any done in 0..at { burns[done].lamp == stint.lamp }
    }

    invariant if burns.all_distinct(each => each.lamp.name) { all.all_distinct(stint => stint) }

    for span in clock.spans_of(burn.minutes) { all.push(Stint { lamp: burn.lamp, span }) }
  }

  all.sort_by(stint => stint.span.from)
  all
}

// A gardener who follows the stints lights no bed in its dark hours, and buys no minute twice.
pub proof fn stints_are_safe_to_follow(panel: Panel) {
  claim every stint in stints(panel.outlook.schedule) {
    panel.house.lamps.has(stint.lamp) and every minute: Minute {
      if stint.span.covers(minute) {
        not intrudes(stint.lamp, panel.house.beds, minute)
          and every burn in panel.day.burned { not burn.minutes.has(minute) }
      }
    }
  }
}

// The lamp burns in no minute from `now` up to `end`.
pub spec fn is_off_until(burn: Burn, now: Int, end: Int) -> Bool {
  every minute in burn.minutes { minute < now or minute >= end }
}

pub spec fn is_on(burn: Burn, minute: Int) -> Bool {
  any lit in burn.minutes { lit == minute }
}

// The lamp is on in just one of the minutes on either side of this time.
pub spec fn switches_at(burn: Burn, at: Int) -> Bool { is_on(burn, at - 1) != is_on(burn, at) }

// The lamp goes neither on nor off after `now` and before `end`.
pub spec fn stays_until(burn: Burn, now: Int, end: Int) -> Bool {
  every at in now + 1..end { not switches_at(burn, at) }
}

// The lamp at this position goes off or on at this time, and so many `others` switch with it.
pub data Switch { lamp: Size, at: Time, goes_off: Bool, others: Size }

// The large countdown runs to the next time that any lamp goes on or off.
pub fn next_switch(burns: [Burn], now: ClockMinute) -> Switch? {
  // A gardener who leaves every lamp alone until it runs out misses nothing.
  claim every burn in burns {
    match result {
      some(next) => stays_until(burn, now, next.at)
      none => is_off_until(burn, now, minutes_in_day)
    }
  }

  claim if result is some(next) {
    now < next.at
      and next.lamp < burns.size
      and switches_at(burns[next.lamp], next.at)
      and next.goes_off == is_on(burns[next.lamp], next.at - 1)
      and next.others + 1 == burns.count(burn => switches_at(burn, next.at))
  }

  // A lamp that goes off is named before one that goes on, and then the one that's listed first.
  claim if result is some(next) {
    every lamp, burn in burns {
      if switches_at(burn, next.at) {
        if is_on(burn, next.at - 1) == next.goes_off { next.lamp <= lamp } else { next.goes_off }
      }
    }
  }

  var next: Switch? = none
  for lamp, burn in burns {
    at = switch_time(burn, now) else continue
    own = Switch { lamp, at, goes_off: burn.minutes.any(lit => lit == now), others: 0 }
    next = if next is some(so_far) { first_of(so_far, own) } else { own }
  }

  next
}

// The one to name. If they're in the same minute, it counts the other.
fn first_of(listed_first: Switch, other: Switch) -> Switch {
  if listed_first.at < other.at { return listed_first }
  if other.at < listed_first.at { return other }
  named = if other.goes_off and not listed_first.goes_off { other } else { listed_first }
  Switch { ..named, others: listed_first.others + other.others + 1 }
}

// When this lamp next goes on or off. One that burns to the end of the day goes off then.
fn switch_time(burn: Burn, now: ClockMinute) -> Time? {
  claim match result {
    some(at) => now < at
      and switches_at(burn, at)
      and stays_until(burn, now, at)
      and is_on(burn, at - 1) == is_on(burn, now)
    none => is_off_until(burn, now, minutes_in_day)
  }

  span = try clock.spans_of(burn.minutes).first_where(span => span.to > now)
  prove every minute in span.from..span.to { is_on(burn, minute) }
  if span.from > now { span.from } else { span.to }
}

// What a bed's countdown runs to. It's idle if there's nothing left to run to today.
pub type Countdown = to_start(Stint) | to_end(Stint) | idle

// A bed's countdown is for the lamps that hang over it. While any of them is on, it runs to
// when the first of those goes off.
pub fn for_bed(burns: [Burn], bed: Size, now: ClockMinute) -> Countdown {
  claim match result {
    :to_end(lit) =>
      is_stint_of(lit, burns) and lit.lamp.over == bed and lit.span.from <= now < lit.span.to
    :to_start(next) => is_stint_of(next, burns)
      and next.lamp.over == bed
      and now < next.span.from
      and every burn in burns {
        burn.lamp.over != bed or is_off_until(burn, now, next.span.from)
      }
    :idle => every burn in burns {
      burn.lamp.over != bed or is_off_until(burn, now, minutes_in_day)
    }
  }

  // A gardener who leaves the bed's lamps on until the time that's shown keeps none on too long.
  claim if result is :to_end(lit) {
    every burn in burns {
      if burn.lamp.over == bed and is_on(burn, now) {
        every minute: Minute {
          if now <= minute < lit.span.to { burn.minutes.has(minute) }
        }
      }
    }
  }

  own = stints(burns.filter(burn => burn.lamp.over == bed))
  if first_to_end(own, now) is some(first) { return :to_end(first) }
  if next_to_start(own, now) is some(next) { :to_start(next) } else { :idle }
}

// The next stint to start after this minute.
fn next_to_start(stints: [Stint], now: ClockMinute) -> Stint? {
  stints.filter(stint => stint.span.from > now).min_by(stint => stint.span.from)
}

// Of the stints that are under way in this minute, the one that ends first.
fn first_to_end(stints: [Stint], now: ClockMinute) -> Stint? {
  stints.filter(stint => stint.span.from <= now < stint.span.to).min_by(stint => stint.span.to)
}

// The time from `now` until a time on this date, such as 2:05:09. It's rounded up to the second. A
// clock that has gone back by days can leave more hours than a countdown's two digits hold.
pub fn time_left(now: Moment, date: time.Date, until: clock.Time) -> Text? {
  left = date.start_of_day() + 1m * until - now
  seconds = left.micros().ceil_div(1_000_000)
  if seconds / 3600 > 99 { return none }
  "{seconds / 3600}:{(seconds / 60 % 60).zero_pad(2)}:{(seconds % 60).zero_pad(2)}"
}
