// Decides which minutes the lamps are credited with, as time passes in a real greenhouse.
import ./clock { Time }
import ./panel { Panel }
import ./relay { Relay }
import ./wall_clock { WallClock }

// Moves the day on to `end`, as the clock has gone from `before` to `now`. With a relay the lamps
// are credited by its orders, and without one by the schedule, if the screen had them on.
pub fn count(edit panel: Panel, end: Time, relay: Relay?, before: WallClock, now: Moment) {
  claim panel.day.now >= end
  claim if relay is some(switching) {
    every lamp, burn in panel.day.burned {
      every minute in burn.minutes {
        (old panel).day.burned[lamp].minutes.has(minute)
          or switching.in_force.has(panel.day.date, lamp, minute)
      }
    }
  }

  if relay is some(switching) {
    switching.in_force.credit(edit panel, now)
    panel.skip_to(end)
  } else if before.is_behind(panel) {
    panel.skip_to(end)
  } else {
    panel.pass_to(end)
  }
}
