import json
import sim
import system { FakeDisk, FakeLog }
import time
import ./samples { bed, house_of, lamp }

with Fs, Disk, FileInfo, FileControl = FakeDisk.new(), Log = FakeLog.new()

// Both lamps are needed for the rest of the day.
fn needy_panel() -> Panel {
  house = house_of([bed("a", 400)], [lamp("A", 100, [100]), lamp("B", 100, [100])])
  Panel.new(house, Clock.now())
}

// The time until which the file has this lamp on. This fails if the file isn't whole.
fn on_until(name: Str) -> Moment? {
  file = json.parse(try Fs.files.get("lamps/orders.json"))
  time.parse(try file.at("on_until").at(name).opt_text())
}

fn take_a_lamp_out(faults: Str) {
  var panel = needy_panel(), relay = Relay.new("lamps", Clock.now())
  relay.follow(panel, Clock.now())
  panel.toggle_service("A")
  simulate(replay: faults, () => relay.follow(panel, Clock.now()))
  for at, minutes in relay.in_force.by_lamp {
    for minute in minutes {
      end = relay.in_force.date.start_of_day() + 1m * (minute + 1)
      expect on_until(panel.house.lamps[at].name) is some(until) and until >= end
    }
  }

  expect relay.problem is not none or on_until("A") is none
}

test "whatever fails during a save, no minute counts unless the file has the lamp on to its end" {
  take_a_lamp_out("")
}

test "that holds if the save fails at its last step, and the file can't be read back" {
  take_a_lamp_out("error(Disk.sync_yielding, 2, failed(other)), lost_request(Fs.read, 1)")
}

test "after a kill or a power cut during a save, the file has the old orders or the new" {
  var panel = needy_panel(), relay = Relay.new("lamps", Clock.now())
  relay.follow(panel, Clock.now())
  panel.toggle_service("A")
  simulate(() => sim.with_crashes(() => {
    var restarted = Relay.new("lamps", Clock.now())
    restarted.follow(panel, Clock.now())
  }))

  Disk.restart(Sim.below(9))
  expect on_until("B") is not none
}
