// A work light is a lamp that the gardener has switched on to see by.
import ./clock { Minute, Time, minutes_in_day }
import ./greenhouse { Bed, Lamp }
import ./hours { intrudes, may_burn }

const full_minutes = 30

// When a work light that's switched on now has to end. That's now if the lamp may not burn at all.
pub fn end_from(now: Minute, lamp: Lamp, beds: [Bed]) -> Time {
  require lamp.light.size == beds.size
  claim is_full_length(now, result, lamp, beds)

  latest = min(now + full_minutes, minutes_in_day)
  for minute in now..latest {
    if not may_burn(lamp, beds, minute) { return minute }
  }

  latest
}

// It lasts for 30 minutes, or just until midnight or the dark hours if those come sooner.
pub spec fn is_full_length(from: Int, end: Time, lamp: Lamp, beds: [Bed]) -> Bool {
  from <= end <= from + 30
    and (every minute: Minute {
      if from <= minute < end { not intrudes(lamp, beds, minute) }
    })
    and (end == from + 30 or end == 1440 or intrudes(lamp, beds, Minute(end)))
}
