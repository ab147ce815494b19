// Runs the panel in a real greenhouse, by the clock and the files in its folder.
import time
import ./clock { Time, minutes_in_day, time_text }
import ./lamp_record { LampRecord }
import ./panel { Panel }
import ./relay { Relay }
import ./sensor_log { SensorLog }
import ./service_record { ServiceRecord }

pub type Live {
  pub readonly now: Moment,
  relay: Relay?,
  sensor: SensorLog,
  lamps: LampRecord,
  service: ServiceRecord,
}

pub fn Live.new(folder: Path, now: Moment, has_relay: Bool) -> Live {
  lamps: Path = "{folder}/lamps"
  Live {
    now,
    relay: if has_relay { Relay.new(lamps, now) } else { none },
    sensor: SensorLog.new("{folder}/sensor.log", time.date(now)),
    lamps: LampRecord.new(lamps),
    service: ServiceRecord.new(lamps),
  }
}

// Brings the panel up to date, and then the relay's orders.
pub fn Live.tick(edit self, edit panel: Panel) {
  @update(edit panel, Clock.now())
  if edit @relay is some(relay) { relay.follow(panel, @now) }
}

// Switches the lamps off, and then has a last try at saving what they burned and which are out of
// service. Returns what's wrong if they couldn't be switched off.
pub fn Live.stop(edit self, edit panel: Panel) -> Text? {
  now = Clock.now()
  if edit @relay is some(relay) { relay.switch_off(now) }
  @update(edit panel, now, is_last_try: true)
  @relay?.problem
}

// The plants can't wait for a broken sensor or a full disk, so the panel carries on, and says
// what's wrong.
pub fn Live.update(edit self, edit panel: Panel, now: Moment, is_last_try: Bool = false) {
  // On an earlier date none of the panel's day has gone by, and on a later one all of it has.
  end: Time = panel.day.minute_at(now).clamp(0, minutes_in_day)
  @count_lamplight(edit panel, now, end)
  if end == minutes_in_day { @catch_up(edit panel, is_last_try) }

  @now = now
  panel.move_to(now)
  @catch_up(edit panel, is_last_try)
}

// Moves the day on to `end`. With a relay the lamps are credited by its orders, and without one by
// the schedule.
fn Live.count_lamplight(self, edit panel: Panel, now: Moment, end: Time) {
  claim panel.day.now >= end
  claim if @relay is some(relay) {
    every lamp, burn in panel.day.burned {
      every minute in burn.minutes {
        (old panel).day.burned[lamp].minutes.has(minute)
          or relay.in_force.has(panel.day.date, lamp, minute)
      }
    }
  }

  if @relay is some(relay) {
    relay.in_force.credit(edit panel, now)
    panel.skip_to(end)
  } else if @is_behind(panel) {
    panel.skip_to(end)
  } else {
    panel.pass_to(end)
  }
}

// Whether a lamp has been taken out of service or put back since the last update.
pub fn Live.has_change_to_save(self, panel: Panel) -> Bool { not @service.has_seen(panel) }

// Whether the clock has gone on to another minute since the last update.
pub fn Live.has_minute_changed(self) -> Bool {
  Clock.now().seconds().floor_div(60) != @now.seconds().floor_div(60)
}

// Takes in whatever the files hold for the panel's day.
fn Live.catch_up(edit self, edit panel: Panel, is_last_try: Bool) {
  @service.keep_up(edit panel)
  @lamps.keep_up(edit panel, is_last_try)
  @sensor.keep_up(edit panel)
}

// Whether the clock has gone back. Until it catches up, the screen shows no lamp as on.
fn Live.is_behind(self, panel: Panel) -> Bool { panel.day.minute_at(@now) < panel.day.now }

fn Live.clock_warning(self, panel: Panel) -> Text {
  start = "The clock went back, so no lamp is scheduled before {time_text(panel.day.now)}"
  if time.date(@now) == panel.day.date { return "{start}." }
  "{start} on {clock.date_text(panel.day.date)}. If the clock is right now, restart the panel."
}

// Whatever makes the numbers on the screen less trustworthy.
pub fn Live.problems(self, panel: Panel) -> List<Text> {
  clock_problem: Text? = if @is_behind(panel) { @clock_warning(panel) } else { none }
  failures = [@relay?.problem, clock_problem, @sensor.problem, @lamps.problem, @service.problem]
  failures.filter_map(problem => problem) + @sensor.gaps(panel)
}
