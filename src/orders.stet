// What the relay is told to do, and the light that the lamps are credited with for it.
import json { Json }
import time
import ./clock { Minute, minute_of }
import ./greenhouse { Lamp }
import ./hours { intrudes }
import ./panel { Panel }

// For each of the greenhouse's lamps, the minutes in which it's to be on. They were given in the
// minute `given`, and they cover at most that one and the next.
pub data Orders { date: time.Date, given: Minute, by_lamp: List<List<Minute>> }

data File is Json { on_until: Map<Text, time.Timestamp> }

pub fn Orders.of(panel: Panel, now: Moment) -> Orders {
  claim result.date == time.date(now) and result.given == minute_of(now)
  claim result.by_lamp.size == panel.house.lamps.size

  // A lamp that the schedule has on now is ordered for this minute, and the next if it stays on.
  claim every lamp, minutes in result.by_lamp {
    scheduled = panel.outlook.schedule[lamp].minutes
    is_on = time.date(now) == panel.day.date and scheduled.has(minute_of(now))
    every minute: Minute {
      minutes.has(minute) == (is_on and scheduled.has(minute) and 0 <= minute - minute_of(now) <= 1)
    }
  }

  // A relay keeps a lamp on from now to the end of its last minute. That never lights a bed in its
  // dark hours, uses a lamp that's out of service, or lasts for more than two minutes.
  claim every at, lamp in panel.house.lamps {
    every last in result.by_lamp[at] {
      minute_of(now) <= last < minute_of(now) + 2
        and not panel.overrides.out_of_service.has(lamp.name)
        and every minute: Minute {
          if minute_of(now) <= minute <= last { not intrudes(lamp, panel.house.beds, minute) }
        }
    }
  }

  (date, given) = (time.date(now), minute_of(now))
  by_lamp = panel.outlook.schedule.map(burn => {
    if date == panel.day.date { minutes_ahead(burn.minutes, given) } else { [] }
  })

  Orders { date, given, by_lamp }
}

fn minutes_ahead(scheduled: [Minute], now: Minute) -> List<Minute> {
  if not scheduled.has(now) { return [] }
  if Minute.of(now + 1) is some(next) and scheduled.has(next) { [now, next] } else { [now] }
}

pub fn Orders.all_off(now: Moment) -> Orders {
  Orders { date: time.date(now), given: minute_of(now), by_lamp: [] }
}

// What the relay reads.
pub fn Orders.file(self, lamps: [Lamp]) -> List<u8> {
  var on_until = Map<Text, time.Timestamp>()
  for at, minutes in @by_lamp {
    last = minutes.max() else continue
    on_until[lamps[at].name] = time.Timestamp.of(@date.start_of_day() + 1m * (last + 1))
  }

  concat([json.encode(File { on_until }), "\n"])
}

fn Orders.has_ended(self, minute: Minute, now: Moment) -> Bool {
  @date.start_of_day() + 1m * (minute + 1) <= now
}

pub fn Orders.has(self, date: time.Date, lamp: Size, minute: Minute) -> Bool {
  @date == date and lamp < @by_lamp.size and @by_lamp[lamp].has(minute)
}

// The part of these orders that the relay is sure to follow, once they've replaced `before`.
//
// A save takes time, and the relay may have had the earlier orders until it was done. So a minute
// that ended meanwhile counts only for a lamp that both had on. That goes for every minute if
// `saved_at` is none, which means that the relay could have either.
pub fn Orders.taking_over_from(self, before: Orders, saved_at: Moment?) -> Orders {
  claim result.date == @date and result.by_lamp.size == @by_lamp.size
  claim every lamp, minutes in result.by_lamp {
    every minute: Minute {
      minutes.has(minute)
        == (@by_lamp[lamp].has(minute)
          and ((saved_at is some(done) and done < @date.start_of_day() + 1m * (minute + 1))
            or before.has(@date, lamp, minute)))
    }
  }

  by_lamp = List.filled_by(@by_lamp.size, lamp => {
    @by_lamp[lamp].filter(
      minute => (saved_at is some(done) and not @has_ended(minute, done))
        or before.has(@date, lamp, minute)
    )
  })

  Orders { date: @date, given: @given, by_lamp }
}

// Credits each lamp with its ordered minutes that have ended by `now`, and with no others.
pub fn Orders.credit(self, edit panel: Panel, now: Moment) {
  claim every lamp, burn in panel.day.burned {
    every minute: Minute {
      burn.minutes.has(minute)
        == ((old panel).day.burned[lamp].minutes.has(minute)
          or (@has(panel.day.date, lamp, minute)
            and @date.start_of_day() + 1m * (minute + 1) <= now))
    }
  }

  if @date != panel.day.date { return }
  due = List.filled_by(@by_lamp.size, lamp => @by_lamp[lamp].filter(minute => {
    @has_ended(minute, now) and not panel.day.burned[lamp].minutes.has(minute)
  }))

  // Adding minutes revises the schedule, which is too slow to do for nothing.
  if due.any(minutes => not minutes.is_empty()) { panel.add_burns(due) }
}
