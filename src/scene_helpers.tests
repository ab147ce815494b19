// Helpers for the scenes, which run the real main on a simulated machine. Every time that they
// take is counted from 00:00:00 on 15 January 2027.
import time
import extra/tui
import server/scenarios {
  HostProcess, becomes_true, main_host, move_clock, read_file, start_command, wait,
}
import ./main

const midnight = time.Date { year: 2027, month: 1, day: 15 }.start_of_day()

// Plays a scene, with this greenhouse.json and an empty sensor.log in the folder shed.
pub fn in_shed(description: Str, from: Duration = 0s, scene: fn()) {
  files: [(Str, [u8]); 2] = [("shed/greenhouse.json", description), ("shed/sensor.log", "")]
  scenarios.run(main.main, autostart: false, files: files, () => {
    set_clock(from)
    scene()
  })
}

fn clock_time() -> Duration { main_host().run_function(() => Clock.now()) - midnight }

// The clock moves by whole milliseconds, and mustn't stop short of a new minute.
pub fn set_clock(to: Duration) { move_clock(to - clock_time() + 1ms) }

// Lets time pass until the clock shows this, with a beat of the panel's timer in each minute.
pub fn run_until(end: Duration) {
  for minute in clock_time().seconds() / 60 + 1..=end.seconds() / 60 {
    set_clock(1m * minute)
    wait(300ms)
  }

  if end > clock_time() {
    set_clock(end)
    wait(300ms)
  }
}

pub fn open(arguments: Str) -> HostProcess { start_command(arguments, has_terminal: true) }

pub fn start_panel() -> HostProcess {
  app = open("shed")
  expect_shown(app, "q quit")
  app
}

// A message may wrap, so this joins the screen's words with single spaces.
pub fn words_on(app: HostProcess) -> Text {
  var pane = tui.Pane.new(80, 24, 0)
  _ = pane.push(app.terminal_output().bytes)
  pane.frame(0).text().words().list().join(" ")
}

pub fn expect_shown(app: HostProcess, text: Str) {
  _ = becomes_true(2s, () => words_on(app).contains(text))
  expect words_on(app).contains(text)
}

pub fn expect_all_shown(app: HostProcess, texts: [Str]) {
  for text in texts { expect_shown(app, text) }
}

pub fn press(app: HostProcess, keys: Str, expected: Str) {
  app.type_text(keys)
  expect_shown(app, expected)
}

pub fn quit(app: HostProcess) {
  app.type_text("q")
  expect app.wait_for_exit(1s) == 0
}

pub fn all_files() -> Map<Text, List<u8>> { main_host().edit_disk(disk => copy disk.files) }

pub const orders_file = "shed/lamps/orders.json"

// The orders name just these lamps, each with a time such as "00:02" on this day of January.
pub fn expect_orders(lamps: [(Str, Str)], day: Int = 15) {
  entries = lamps.map(((name, until)) => "\"{name}\":\"2027-01-{day}T{until}:00Z\"")
  expect read_file(orders_file) == "\{\"on_until\":\{{entries.join(",")}}}\n"
}
