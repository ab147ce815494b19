// The machine's clock, which unlike the panel's own time can go back.
import time
import ./clock { time_text }
import ./panel { Panel }

// `now` is what it showed when it was last read.
pub data WallClock { now: Moment }

// Whether it has gone on to another minute since then.
pub fn WallClock.has_minute_changed(self) -> Bool {
  Clock.now().seconds().floor_div(60) != @now.seconds().floor_div(60)
}

// Whether it has gone back. Until it catches up, the screen shows no lamp as on.
pub fn WallClock.is_behind(self, panel: Panel) -> Bool { panel.day.minute_at(@now) < panel.day.now }

pub fn WallClock.problem(self, panel: Panel) -> Text? {
  if not @is_behind(panel) { return none }
  start = "The clock went back, so no lamp is scheduled before {time_text(panel.day.now)}"
  if time.date(@now) == panel.day.date { return "{start}." }
  "{start} on {clock.date_text(panel.day.date)}. If the clock is right now, restart the panel."
}
