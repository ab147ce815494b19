import json
import system { FakeDisk, FakeLog }
import tasks
import time
import ./samples { bed, house_of, lamp, midwinter }
import ./clock

with Fs, Disk, FileInfo, FileControl = FakeDisk.new(), Log = FakeLog.new()

// The keys act on the first bed or lamp. The last lamp is needed all day, whatever they do.
fn started() -> App {
  beds = [bed("a", 5), bed("b", 400)]
  house = house_of(beds, [lamp("A", 100, [100, 0]), lamp("B", 100, [0, 100])])
  now = Clock.now()
  var app = App {
    panel: Panel.new(house, now),
    source: :live(Live.new("shed", now, has_relay: true)),
  }

  app.begin()
  app
}

fn App.press(edit self, edit session: ui.Session, typed: Str) {
  session.send_keys(typed)
  _ = session.render((edit provider) => with ui.View = edit provider { @show() })
}

fn order_for_b() -> Moment {
  file = json.parse(Fs.files.get("shed/lamps/orders.json") else panic("there are orders"))
  time.parse(file.at("on_until").at("B").opt_text() else "") else panic("B is named")
}

// The session's own time stands still, as a terminal's timers do while keys are waiting.
test "whichever key is held, and on whichever page, the clock and the orders go on" {
  run_as_written()
  var app = started(), session = ui.Session.new((80, 24))
  app.press(edit session, each("", "s", "l"))
  key = each("+", "-", "o", "b", "s", "l", "\x1b[A", "x")
  for _ in 0..9 {
    _ = tasks.sleep(20s)
    expect order_for_b() > Clock.now()
    app.press(edit session, key)
    expect app.panel.day.now == clock.minute_of(Clock.now())
  }

  expect app.panel.day.burned[1].minutes.size == 3
}

test "in a demo too, a key's repeats are carried out once it pauses" {
  var demo = Demo.new(midwinter, 1), session = ui.Session.new((80, 24))
  demo.toggle_pause()
  var app = App { panel: Panel.new(house_of([bed("a", 5)], []), demo.now), source: :demo(demo) }
  app.press(edit session, "+++")
  expect app.panel.house.beds[0].target == 5.5

  session.advance(held_key.pause)
  app.press(edit session, "")
  expect app.panel.house.beds[0].target == 6.5
}
