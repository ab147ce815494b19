// The light sensor's readings, and what they say about each minute of a day.
import time
import ./clock { Minute, Time, minutes_in_day }
import ./greenhouse { Light }

// A reading stands for this many minutes if no other follows it. After that the sensor counts as
// silent, so that a dead sensor can't go on crediting the beds with sunshine.
const minutes_held = 15

// PAR sensors drift a little below zero in the dark. Anything lower is an error code.
const lowest_drift = -10.0

pub data Reading { at: Moment, light: Light }

// Reads a line such as "2027-02-20T12:00:00Z 85.5". A comma can stand for the space.
pub fn Reading.parse(line: [u8]) -> Reading? {
  (stamp, rest) = if line.has(',') { line.cut(',') } else { line.trim().cut_last(' ') }
  at = try time.parse(stamp.trim())
  value = try (try rest).trim().to_float()
  light = if lowest_drift <= value < 0.0 { 0 } else { try value.round().to_int() }
  Reading { at, light: try Light.of(light) }
}

// The minute of a reading that bears on a day. Those below zero are from just before midnight.
pub type Slot = Int where -lead_in <= it < minutes_in_day
const lead_in = minutes_held - 1

pub fn slot_of(moment: Moment, date: time.Date) -> Slot? {
  Slot.of((moment - date.start_of_day()).micros().floor_div(1m.micros()))
}

data Tally { total: Int = 0, count: Int = 0 }

// One day's readings. A minute has the mean of its readings, so they may come late, out of order or
// twice, and no minute is counted more than once.
pub type Readings { tallies: List<Tally> } where tallies.size == lead_in + minutes_in_day

pub fn Readings.new() -> Readings {
  Readings { tallies: List.filled(lead_in + minutes_in_day, Tally {}) }
}

pub fn Readings.add(edit self, slot: Slot, light: Light) {
  Tally { total, count } = @tallies[lead_in + slot]
  @tallies[lead_in + slot] = Tally { total: total + light, count: count + 1 }
}

// The light in a minute, or none if the sensor was silent.
pub fn Readings.light_in(self, minute: Minute) -> Light? {
  recent = @tallies[minute..lead_in + minute + 1]
  latest = try recent.last_where(tally => tally.count > 0)
  latest.total / latest.count
}

// The light in each minute that has ended by `now`.
pub fn Readings.until(self, now: Time) -> List<Light?> {
  claim result.size == now
  claim every minute in 0..now { result[minute] == @light_in(minute) }

  List.filled_by(now, minute => @light_in(minute))
}
