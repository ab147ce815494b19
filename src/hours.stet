// The minutes in which a lamp may still burn today, and the order in which they're worth buying.
import ./clock { Minute, Time, minutes_in_day }
import ./greenhouse { Bed, Lamp, Price }

const minutes_in_reserve = 180
const minutes_of_rest = 30

// What a lamp is doing as the minutes that are to be planned begin.
pub type LampState =
  | unused                // It hasn't burned today.
  | burning(until: Time)  // It's on up to this time, and may carry on from there.
  | off(since: Time)

// Whether the lamp would shine on any bed in that bed's dark hours.
pub spec fn intrudes(lamp: Lamp, beds: [Bed], minute: Minute) -> Bool {
  any bed in 0..min(beds.size, lamp.light.size) {
    lamp.light[bed] > 0 and any span in beds[bed].dark { span.covers(minute) }
  }
}

// The minutes from `now` on in which the lamp may burn, in order of time.
pub fn open_minutes(lamp: Lamp, beds: [Bed], now: Time) -> List<Minute> {
  require lamp.light.size == beds.size
  claim every minute: Minute {
    result.has(minute) == (minute >= now and not intrudes(lamp, beds, minute))
  }

  claim result.all_distinct(minute => minute)

  var open = List<Minute>()
  for minute in now..minutes_in_day {
    invariant every earlier in open { earlier < minute }

    if may_burn(lamp, beds, minute) { open.push(minute) }
  }

  open
}

pub fn may_burn(lamp: Lamp, beds: [Bed], minute: Minute) -> Bool {
  require lamp.light.size == beds.size
  claim result == not intrudes(lamp, beds, minute)

  for at, bed in beds {
    if lamp.light[at] > 0 and bed.is_dark(minute) { return false }
  }

  true
}

pub spec fn is_cheapest_first(minutes: [Minute], prices: [Price; 24]) -> Bool {
  every later in 0..minutes.size {
    every earlier in 0..later { prices[minutes[earlier] / 60] <= prices[minutes[later] / 60] }
  }
}

// Puts the cheapest minutes first. Among those at one price:
// 1. A lamp that's burning carries on, or it would blink at every small change in the forecast.
// 2. Then the latest come first, which gives the sky time to do better than its forecast.
// 3. The lamp's last hours come last, so that there's time to catch up if the sky does worse.
// 4. Of those, the very last are any just after the lamp went off. Otherwise it would come on again
//    for a minute each time the forecast sank a little.
pub fn by_preference(open: [Minute], prices: [Price; 24], state: LampState) -> List<Minute> {
  claim is_permutation(result, open)
  claim is_cheapest_first(result, prices)

  first = open.first() else return []
  run_end = if state is :burning(until) { end_of_run(open, prices, until - 1) } else { 0 }
  reserve = open.last_items(minutes_in_reserve).first() else 0
  open.sorted_by(minute => {
    price = prices[minute / 60].units
    if minute < run_end {
      (price, 1, Int(minute))
    } else if minute < reserve {
      (price, 2, -minute)
    } else if not is_rest(minute, state, first, reserve, prices) {
      (price, 3, Int(minute))
    } else {
      (price, 4, -minute)
    }
  })
}

// Whether a minute of the reserve is in the half hour after the lamp goes off.
//
// A lamp that's on right up to its `first` open minute might not go off at all. If that minute is
// bought before this one, then a lamp that needs this one stays on, and has no rest to take.
fn is_rest(
  minute: Minute,
  state: LampState,
  first: Minute,
  reserve: Minute,
  prices: [Price; 24],
) -> Bool {
  (:burning(end) | :off(end)) = state else return false
  if minute >= end + minutes_of_rest { return false }
  if end != first { return true }

  // At one price the first minute is bought first, unless it would be part of the rest itself.
  (price, first_price) = (prices[minute / 60], prices[first / 60])
  if price != first_price { price < first_price } else { state is :off(_) and first >= reserve }
}

// Where a lamp that burned in the minute `last` would have to stop, or pay another price.
fn end_of_run(open: [Minute], prices: [Price; 24], last: Minute) -> Time {
  var end: Time = last + 1
  for minute in open {
    if minute != end or prices[minute / 60] != prices[last / 60] { break }
    end = minute + 1
  }

  end
}
