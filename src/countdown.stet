// Works out what the lamps do next.
import time
import ./burn { Burn }
import ./clock { Minute, Span, is_whole_run, minutes_in_day }
import ./greenhouse { Lamp }
import ./hours { intrudes }
import ./panel { Panel }

// One unbroken stretch of a lamp's burning.
pub data Stint { lamp: Lamp, span: Span }

// One of these lamps goes on at the stint's start, and burns until just its end.
pub spec fn is_stint_of(stint: Stint, burns: [Burn]) -> Bool {
  any burn in burns {
    burn.lamp == stint.lamp and is_whole_run(stint.span, burn.minutes)
  }
}

// The stints of all these lamps, in the order in which they start.
pub fn stints(burns: [Burn]) -> List<Stint> {
  // They cover just the minutes in which their lamps burn.
  claim every stint in result { is_stint_of(stint, burns) }
  claim every burn in burns {
    every minute in burn.minutes {
      any stint in result {
        stint.lamp == burn.lamp
          and stint.span.from <= minute < stint.span.to
          and is_whole_run(stint.span, burn.minutes)
      }
    }
  }

  // They're in order, and none is listed twice.
  claim every at in 1..result.size { result[at - 1].span.from <= result[at].span.from }
  claim if burns.all_distinct(burn => burn.lamp.name) { result.all_distinct(stint => stint) }

  var all = List<Stint>()
  for at, burn in burns {
    invariant every stint in all {
      any done in 0..at { burns[done].lamp == stint.lamp }
    }

    invariant if burns.all_distinct(each => each.lamp.name) { all.all_distinct(stint => stint) }

    for span in clock.spans_of(burn.minutes) { all.push(Stint { lamp: burn.lamp, span }) }
  }

  all.sort_by(stint => stint.span.from)
  all
}

// A gardener who follows the stints lights no bed in its dark hours, and buys no minute twice.
pub proof fn stints_are_safe_to_follow(panel: Panel) {
  claim every stint in stints(panel.outlook.schedule) {
    panel.house.lamps.has(stint.lamp) and every minute: Minute {
      if stint.span.covers(minute) {
        not intrudes(stint.lamp, panel.house.beds, minute)
          and every burn in panel.day.burned { not burn.minutes.has(minute) }
      }
    }
  }
}

// What a countdown runs to. It's idle if there's nothing left to run to today.
pub type Countdown = to_start(Stint) | to_end(Stint) | idle

// The lamp doesn't go on after `now` and before `end`, though it may be on already.
pub spec fn waits_until(burn: Burn, now: Minute, end: Int) -> Bool {
  every minute in burn.minutes {
    if now < minute < end { burn.minutes.has(minute - 1) }
  }
}

// The lamp burns in no minute from `now` up to `end`.
pub spec fn is_off_until(burn: Burn, now: Int, end: Int) -> Bool {
  every minute in burn.minutes { minute < now or minute >= end }
}

// The lamp is on in just one of the minutes on either side of this time.
pub spec fn switches_at(burn: Burn, at: Int) -> Bool {
  (any minute in burn.minutes { minute == at }) != (any minute in burn.minutes { minute + 1 == at })
}

// The lamp goes neither on nor off after `now` and before `end`.
pub spec fn stays_until(burn: Burn, now: Int, end: Int) -> Bool {
  every at in now + 1..end { not switches_at(burn, at) }
}

// The large countdown runs to when any lamp next goes on, and then to when the last goes off.
pub fn overall(burns: [Burn], now: Minute) -> Countdown {
  claim match result {
    :to_start(next) => is_stint_of(next, burns)
      and now < next.span.from
      and every burn in burns { waits_until(burn, now, next.span.from) }
    :to_end(last) => is_stint_of(last, burns)
      and last.span.from <= now < last.span.to
      and every burn in burns {
        waits_until(burn, now, minutes_in_day) and is_off_until(burn, last.span.to, minutes_in_day)
      }
    :idle => every burn in burns { is_off_until(burn, now, minutes_in_day) }
  }

  // A gardener who leaves every lamp alone until it runs out misses nothing.
  claim every burn in burns {
    stays_until(burn, now, match result {
      :to_start(next) => next.span.from
      :to_end(last) => last.span.to
      :idle => minutes_in_day + 1
    })
  }

  all = stints(burns)
  if next_to_start(all, now) is some(next) { return :to_start(next) }
  if last_to_end(all, now) is some(last) { :to_end(last) } else { :idle }
}

// A bed's countdown is for the lamps that hang over it. While any of them is on, it runs to
// when the first of those goes off.
pub fn for_bed(burns: [Burn], bed: Size, now: Minute) -> Countdown {
  claim match result {
    :to_end(lit) =>
      is_stint_of(lit, burns) and lit.lamp.over == bed and lit.span.from <= now < lit.span.to
    :to_start(next) => is_stint_of(next, burns)
      and next.lamp.over == bed
      and now < next.span.from
      and every burn in burns {
        burn.lamp.over != bed or is_off_until(burn, now, next.span.from)
      }
    :idle => every burn in burns {
      burn.lamp.over != bed or is_off_until(burn, now, minutes_in_day)
    }
  }

  // A gardener who leaves the bed's lamps on until the time that's shown keeps none on too long.
  claim if result is :to_end(lit) {
    every burn in burns {
      if burn.lamp.over == bed and burn.minutes.has(now) {
        every minute: Minute {
          if now <= minute < lit.span.to { burn.minutes.has(minute) }
        }
      }
    }
  }

  own = stints(burns.filter(burn => burn.lamp.over == bed))
  if first_to_end(own, now) is some(first) { return :to_end(first) }
  if next_to_start(own, now) is some(next) { :to_start(next) } else { :idle }
}

// The next stint to start after this minute.
fn next_to_start(stints: [Stint], now: Minute) -> Stint? {
  stints.filter(stint => stint.span.from > now).min_by(stint => stint.span.from)
}

// Of the stints that are under way in this minute, the one that ends first.
fn first_to_end(stints: [Stint], now: Minute) -> Stint? {
  stints.filter(stint => stint.span.covers(now)).min_by(stint => stint.span.to)
}

// Of the stints that are under way in this minute, the one that ends last.
fn last_to_end(stints: [Stint], now: Minute) -> Stint? {
  stints.filter(stint => stint.span.covers(now)).max_by(stint => stint.span.to)
}

// The time from `now` until a time of that day, such as 2:05:09. It's rounded up to the second.
pub fn time_left(now: Moment, until: clock.Time) -> Text {
  left = time.date(now).start_of_day() + 1m * until - now
  seconds = left.micros().ceil_div(1_000_000)
  "{seconds / 3600}:{(seconds / 60 % 60).zero_pad(2)}:{(seconds % 60).zero_pad(2)}"
}
