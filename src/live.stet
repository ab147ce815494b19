// Runs the panel in a real greenhouse, by the clock and the files in its folder.
import io
import json
import time
import ./clock { Time, minutes_in_day, time_text }
import ./lamp_record
import ./panel { Panel }
import ./relay { Relay }
import ./sensor_log { SensorLog }
import ./service_record { ServiceRecord }

pub type Live {
  pub readonly now: Moment,
  folder: Path,
  log: SensorLog,
  relay: Relay?,
  service: ServiceRecord = ServiceRecord.new(),
  // When the lamp record was last tried.
  recorded_at: (time.Date, Time)? = none,
  // What went wrong with each file the last time, if anything did.
  log_problem: Text? = none,
  record_problem: Text? = none,
  service_problem: Text? = none,
}

pub fn Live.new(folder: Path, now: Moment, has_relay: Bool) -> Live {
  relay: Relay? = if has_relay { Relay.new("{folder}/lamps", now) } else { none }
  Live { now, folder, log: SensorLog.new(time.date(now)), relay }
}

// Brings the panel up to date, and then the relay's orders.
pub fn Live.tick(edit self, edit panel: Panel) {
  @update(edit panel, Clock.now())
  if edit @relay is some(relay) { relay.follow(panel, @now) }
}

// Switches the lamps off, and then has a last try at saving what they burned and which are out of
// service. Returns what's wrong if they couldn't be switched off.
pub fn Live.stop(edit self, edit panel: Panel) -> Text? {
  now = Clock.now()
  if edit @relay is some(relay) { relay.switch_off(now) }
  if @record_problem is not none { @recorded_at = none }
  @update(edit panel, now)
  @relay?.problem
}

// The plants can't wait for a broken sensor or a full disk, so the panel carries on, and says
// what's wrong.
pub fn Live.update(edit self, edit panel: Panel, now: Moment) {
  // On an earlier date none of the panel's day has gone by, and on a later one all of it has.
  end: Time = panel.day.minute_at(now).clamp(0, minutes_in_day)
  @count_lamplight(edit panel, now, end)
  if end == minutes_in_day { @catch_up(edit panel) }

  @now = now
  panel.move_to(now)
  @catch_up(edit panel)
}

// Moves the day on to `end`. With a relay the lamps are credited by its orders, and without one by
// the schedule.
fn Live.count_lamplight(self, edit panel: Panel, now: Moment, end: Time) {
  claim panel.day.now >= end
  claim if @relay is some(relay) {
    every lamp, burn in panel.day.burned {
      every minute in burn.minutes {
        (old panel).day.burned[lamp].minutes.has(minute)
          or relay.in_force.has(panel.day.date, lamp, minute)
      }
    }
  }

  if @relay is some(relay) {
    relay.in_force.credit(edit panel, now)
    panel.skip_to(end)
  } else if @is_behind(panel) {
    panel.skip_to(end)
  } else {
    panel.pass_to(end)
  }
}

// Whether a lamp has been taken out of service or put back since the last update.
pub fn Live.has_change_to_save(self, panel: Panel) -> Bool { not @service.has_seen(panel) }

// Whether the clock has gone on to another minute since the last update.
pub fn Live.has_minute_changed(self) -> Bool {
  Clock.now().seconds().floor_div(60) != @now.seconds().floor_div(60)
}

// Takes in whatever the files hold for the panel's day.
fn Live.catch_up(edit self, edit panel: Panel) {
  @record_service(edit panel)
  @record_lamps(edit panel)
  @read_log(edit panel)
}

// Whether the clock has gone back. Until it catches up, the screen shows no lamp as on.
fn Live.is_behind(self, panel: Panel) -> Bool { panel.day.minute_at(@now) < panel.day.now }

fn Live.clock_warning(self, panel: Panel) -> Text {
  start = "The clock went back, so no lamp is scheduled before {time_text(panel.day.now)}"
  if time.date(@now) == panel.day.date { return "{start}." }
  "{start} on {clock.date_text(panel.day.date)}. If the clock is right now, restart the panel."
}

fn Live.record_service(edit self, edit panel: Panel) {
  @service_problem = none
  @service.exchange(edit panel, "{@folder}/lamps") catch e {
    action = if @service.is_saved() { "read" } else { "save" }
    why = match e {
      io.Error(reason) => "{reason}"
      json.Error(_) => "lamps/{service_record.file_name} is damaged"
    }

    outcome = if @service.knows_list { "" } else { " Every lamp was taken out, to be safe." }
    @service_problem = "Can't {action} which lamps are in service: {why}.{outcome}"
  }
}

// This reaches the disk once a minute.
fn Live.record_lamps(edit self, edit panel: Panel) {
  if @recorded_at == (panel.day.date, panel.day.now) { return }
  @record_problem = none
  lamp_record.exchange(edit panel, "{@folder}/lamps") catch e {
    @record_problem = match e {
      io.Error(reason) => "Can't keep the lamp record: {reason}."
      json.Error(_) =>
        "lamps/{panel.day.date}.json is damaged, so earlier lamp light isn't counted."
    }
  }

  @recorded_at = (panel.day.date, panel.day.now)
}

fn Live.read_log(edit self, edit panel: Panel) {
  if @log.date != panel.day.date { @log = SensorLog.new(panel.day.date) }
  news = @log.read_new("{@folder}/sensor.log") catch e {
    @log_problem = "Can't read the sensor: {e}."
    return
  }

  @log_problem = none
  if news.is_correction { panel.forget_readings() }
  panel.add_readings(news.readings)
}

// Whatever makes the numbers on the screen less trustworthy.
pub fn Live.problems(self, panel: Panel) -> List<Text> {
  var problems = List<Text>()
  if @relay?.problem is some(problem) { problems.push(problem) }
  if @is_behind(panel) { problems.push(@clock_warning(panel)) }
  if @log_problem is some(problem) { problems.push(problem) }
  if @record_problem is some(problem) { problems.push(problem) }
  if @service_problem is some(problem) { problems.push(problem) }

  var missed = 0
  for minute, light in panel.outlook.daylight.measured {
    if light is none and panel.day.clear[minute] > 0 { missed += 1 }
  }

  if missed > 0 {
    problems.push("No readings for {missed} min of daylight, which count as dark.")
  }

  if @log.bad_line is some(number) { problems.push("Skipped line {number} of sensor.log.") }
  problems
}
