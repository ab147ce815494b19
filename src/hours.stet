// The minutes in which a lamp may still burn today, and the order in which they're worth buying.
import ./clock { Minute, Time, minutes_in_day }
import ./greenhouse { Bed, Lamp, Price }

const minutes_in_reserve = 180
const minutes_of_rest = 30

// Whether the lamp would shine on any bed in that bed's dark hours.
pub spec fn intrudes(lamp: Lamp, beds: [Bed], minute: Minute) -> Bool {
  any bed in 0..min(beds.size, lamp.light.size) {
    lamp.light[bed] > 0 and any span in beds[bed].dark { span.covers(minute) }
  }
}

// The minutes from `now` on in which the lamp may burn, in order of time.
pub fn open_minutes(lamp: Lamp, beds: [Bed], now: Time) -> List<Minute> {
  require lamp.light.size == beds.size
  claim every minute: Minute {
    result.has(minute) == (minute >= now and not intrudes(lamp, beds, minute))
  }

  claim result.all_distinct(minute => minute)

  var open = List<Minute>()
  for minute in now..minutes_in_day {
    invariant every earlier in open { earlier < minute }

    if may_burn(lamp, beds, minute) { open.push(minute) }
  }

  open
}

pub fn may_burn(lamp: Lamp, beds: [Bed], minute: Minute) -> Bool {
  require lamp.light.size == beds.size
  claim result == not intrudes(lamp, beds, minute)

  for at, bed in beds {
    if lamp.light[at] > 0 and bed.is_dark(minute) { return false }
  }

  true
}

pub spec fn is_cheapest_first(minutes: [Minute], prices: [Price; 24]) -> Bool {
  every later in 0..minutes.size {
    every earlier in 0..later { prices[minutes[earlier] / 60] <= prices[minutes[later] / 60] }
  }
}

// Puts the cheapest minutes first. Among those at one price:
// 1. A lamp that's burning carries on, or it would blink at every small change in the forecast.
// 2. Then the latest come first, which gives the sky time to do better than its forecast.
// 3. The lamp's last hours come last, so that there's time to catch up if the sky does worse.
// 4. Of those, the very last are any just after the lamp went off. Otherwise it would come on again
//    for a minute each time the forecast sank a little.
//
// A lamp that `has_gone_off` isn't burning, even if it was until this very minute.
pub fn by_preference(
  open: [Minute],
  prices: [Price; 24],
  last_burned: Minute?,
  has_gone_off: Bool = false,
) -> List<Minute> {
  claim is_permutation(result, open)
  claim is_cheapest_first(result, prices)

  first = open.first() else return []
  has_just_burned = last_burned is some(last) and first == last + 1
  is_burning = has_just_burned and not has_gone_off
  run_end = if is_burning { end_of_run(open, prices, first - 1) } else { 0 }
  rest_end = if last_burned is some(last) { last + 1 + minutes_of_rest } else { 0 }

  reserve = open.last_items(minutes_in_reserve).first() else 0
  open.sorted_by(minute => {
    price = prices[minute / 60].units

    // A lamp takes no rest if it won't use this minute without staying on now. One that needs only
    // some of the cheaper minutes will have gone off before them.
    present_price = prices[first / 60].units
    follows_on = has_just_burned
      and (price > present_price or (price == present_price and (is_burning or first < reserve)))
    if minute < run_end {
      (price, 1, Int(minute))
    } else if minute < reserve {
      (price, 2, -minute)
    } else if minute >= rest_end or follows_on {
      (price, 3, Int(minute))
    } else {
      (price, 4, -minute)
    }
  })
}

// Where a lamp that burned in the minute `last` would have to stop, or pay another price.
fn end_of_run(open: [Minute], prices: [Price; 24], last: Minute) -> Time {
  var end: Time = last + 1
  for minute in open {
    if minute != end or prices[minute / 60] != prices[last / 60] { break }
    end = minute + 1
  }

  end
}
