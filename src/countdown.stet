// Works out what the lamps do next.
import time
import ./burn { Burn }
import ./clock { Minute, Span, is_whole_run }
import ./greenhouse { Lamp }

// One unbroken stretch of a lamp's burning.
pub data Stint { lamp: Lamp, span: Span }

// One of these lamps goes on at the stint's start, and burns until just its end.
pub spec fn is_stint_of(stint: Stint, burns: [Burn]) -> Bool {
  any burn in burns {
    burn.lamp == stint.lamp and is_whole_run(stint.span, burn.minutes)
  }
}

// The stints of all these lamps, in the order in which they start.
pub fn stints(burns: [Burn]) -> List<Stint> {
  // They cover just the minutes in which their lamps burn.
  claim every stint in result { is_stint_of(stint, burns) }
  claim every burn in burns {
    every minute in burn.minutes {
      any stint in result {
        stint.lamp == burn.lamp and stint.span.from <= minute < stint.span.to
      }
    }
  }

  // They're in order, and none is listed twice.
  claim every at in 1..result.size { result[at - 1].span.from <= result[at].span.from }
  claim if burns.all_distinct(burn => burn.lamp.name) { result.all_distinct(stint => stint) }

  var all = List<Stint>()
  for at, burn in burns {
    invariant every stint in all {
      any done in 0..at { burns[done].lamp == stint.lamp }
    }

    invariant if burns.all_distinct(each => each.lamp.name) { all.all_distinct(stint => stint) }

    for span in clock.spans_of(burn.minutes) { all.push(Stint { lamp: burn.lamp, span }) }
  }

  all.sort_by(stint => stint.span.from)
  all
}

// The next stint to start after this minute.
pub fn next_to_start(stints: [Stint], now: Minute) -> Stint? {
  stints.filter(stint => stint.span.from > now).min_by(stint => stint.span.from)
}

// Of the stints that are under way in this minute, the one that ends last.
pub fn last_to_end(stints: [Stint], now: Minute) -> Stint? {
  stints.filter(stint => stint.span.covers(now)).max_by(stint => stint.span.to)
}

// The time from `now` until a time of that day, such as 2:05:09. It's rounded up to the second.
pub fn time_left(now: Moment, until: clock.Time) -> Text {
  left = time.date(now).start_of_day() + 1m * until - now
  seconds = left.micros().ceil_div(1_000_000)
  "{seconds / 3600}:{(seconds / 60 % 60).zero_pad(2)}:{(seconds % 60).zero_pad(2)}"
}
