// Runs the panel in a real greenhouse, by the clock and the files in its folder. Each of those
// looks after itself, and this module says in what order.
import time
import ./clock { Time, minutes_in_day }
import ./lamp_record { LampRecord }
import ./lamplight
import ./panel { Panel }
import ./relay { Relay }
import ./sensor_log { SensorLog }
import ./service_record { ServiceRecord }
import ./wall_clock { WallClock }

pub type Live {
  pub readonly clock: WallClock,
  relay: Relay?,
  sensor: SensorLog,
  lamps: LampRecord,
  service: ServiceRecord,
}

pub fn Live.new(folder: Path, now: Moment, has_relay: Bool) -> Live {
  lamps: Path = "{folder}/lamps"
  Live {
    clock: WallClock { now },
    relay: if has_relay { Relay.new(lamps, now) } else { none },
    sensor: SensorLog.new("{folder}/sensor.log", time.date(now)),
    lamps: LampRecord.new(lamps),
    service: ServiceRecord.new(lamps),
  }
}

// Brings the panel up to date, and then the relay's orders.
pub fn Live.tick(edit self, edit panel: Panel) {
  @update(edit panel, Clock.now())
  if edit @relay is some(relay) { relay.follow(panel, @clock.now) }
}

// Switches the lamps off, and then has a last try at saving what they burned and which are out of
// service. Returns what's wrong if they couldn't be switched off.
pub fn Live.stop(edit self, edit panel: Panel) -> Text? {
  now = Clock.now()
  if edit @relay is some(relay) { relay.switch_off(now) }
  @update(edit panel, now, is_last_try: true)
  @relay?.problem
}

// The plants can't wait for a broken sensor or a full disk, so the panel carries on, and says
// what's wrong. `is_last_try` means that it's about to stop.
pub fn Live.update(edit self, edit panel: Panel, now: Moment, is_last_try: Bool = false) {
  // On an earlier date none of the panel's day has gone by, and on a later one all of it has.
  end: Time = panel.day.minute_at(now).clamp(0, minutes_in_day)
  lamplight.count(edit panel, end, @relay, before: @clock, now: now)
  if end == minutes_in_day { @catch_up(edit panel, is_last_try) }

  @clock.now = now
  panel.move_to(now)
  @catch_up(edit panel, is_last_try)
}

// Whether a lamp has been taken out of service or put back since the last update.
pub fn Live.has_change_to_save(self, panel: Panel) -> Bool { not @service.has_seen(panel) }

// Takes in whatever the files hold for the panel's day.
fn Live.catch_up(edit self, edit panel: Panel, is_last_try: Bool) {
  @service.keep_up(edit panel)
  @lamps.keep_up(edit panel, is_last_try)
  @sensor.keep_up(edit panel)
}

// Whatever makes the numbers on the screen less trustworthy.
pub fn Live.problems(self, panel: Panel) -> List<Text> {
  failures = [
    @relay?.problem,
    @clock.problem(panel),
    @sensor.problem,
    @lamps.problem,
    @service.problem,
  ]
  failures.filter_map(problem => problem) + @sensor.gaps(panel)
}
