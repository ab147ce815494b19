// A made-up sensor and a fast clock, for trying the panel without a greenhouse.
import random
import time
import ./clock
import ./panel { Panel }
import ./sensor { Reading }

pub type Weather = changing | clear | overcast

// How many seconds pass in each real one.
const speeds = [1, 60, 300, 1200, 3600]

pub type Demo {
  pub readonly now: Moment,
  pub readonly weather: Weather = :changing,
  pub readonly is_paused: Bool = false,
  gear: Size = 2,
  seed: Int,
} where gear < speeds.size

pub fn Demo.new(date: time.Date, seed: Int) -> Demo { Demo { now: date.start_of_day(), seed } }

pub fn Demo.speed(self) -> Int { speeds[@gear] }
pub fn Demo.speed_up(edit self) { @gear = min(@gear + 1, speeds.size - 1) }
pub fn Demo.slow_down(edit self) { @gear = max(@gear - 1, 0) }
pub fn Demo.toggle_pause(edit self) { @is_paused = not @is_paused }

pub fn Demo.change_weather(edit self) {
  @weather = Weather.all[(Int(@weather) + 1) % Weather.all.size]
}

// Lets this much real time pass. The panel sees every minute, as it would in a greenhouse.
pub fn Demo.run_for(edit self, edit panel: Panel, real: Duration) {
  if @is_paused { return }
  end = @now + real * @speed()
  loop {
    start = Moment.from_seconds(@now.seconds().floor_div(60) * 60)
    if start + 1m > end { break }

    minute = clock.minute_of(start)
    light = (F64(panel.day.clear[minute]) * @openness(start)).round().to_int(0, 5000)
    panel.add_readings([Reading { at: start, light: light else panic("clouds only dim the sky") }])
    @now = start + 1m
    panel.move_to(@now)
  }

  @now = end
}

// The share of a clear sky's light that gets through: slow fronts, and quick clouds on top.
fn Demo.openness(self, at: Moment) -> F64 {
  front = @noise(at, 5h)
  cloud = @noise(at, 20m)
  match @weather {
    :changing => (0.1 + 0.9 * front) * (0.6 + 0.4 * cloud)
    :clear => 0.95 + 0.05 * cloud
    :overcast => 0.08 + 0.12 * cloud
  }
}

// Drifts between 0 and 1, toward a new random value in each period.
fn Demo.noise(self, at: Moment, period: Duration) -> F64 {
  length = period.seconds()
  step = at.seconds().floor_div(length)
  progress = F64(at.seconds().floor_mod(length)) / F64(length)
  var from = random.stream(@seed + length, step), to = random.stream(@seed + length, step + 1)
  from.float() * (1.0 - progress) + to.float() * progress
}
