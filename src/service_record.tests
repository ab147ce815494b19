import sim
import system { FakeDisk, FakeLog }
import tasks
import ./samples { at, bed, house_of, lamp, midwinter }

with Fs, Disk, FileInfo, FileControl = FakeDisk.new(), Log = FakeLog.new()

const names = ["A", "B", "C"]

data Running { record: ServiceRecord, panel: Panel }

// A panel that has just been started on the folder.
fn start() -> Running {
  house = house_of([bed("a", 5)], names.map(name => lamp(name, 100, [100])))
  var running = Running {
    record: ServiceRecord.new(),
    panel: Panel.new(house, at(midwinter, 1400)),
  }

  _ = running.try_exchange()
  running
}

fn Running.try_exchange(edit self) -> Bool {
  @record.exchange(edit @panel, "lamps") catch io.Error(_) { return false }
  true
}

fn Running.out(self) -> List<Text> { @panel.out_of_service.keys().sorted() }

type LampIndex = Int where 0 <= it < 3
type Step = press(LampIndex) | look | restart

// A panel that hasn't looked lately shows a lamp as it last saw it, and o does the opposite of
// that.
test "each lamp is as the latest key on any panel left it" (steps: List<(LampIndex, Step)>) {
  run_as_written()
  var panels = [start(), start(), start()], expected = Set<Text>()
  for (which, step) in steps.first_items(20) {
    edit running = panels[which]
    match step {
      :press(index) => {
        name = names[index]
        if running.out().has(name) { expected.swap_remove(name) } else { expected.add(name) }
        running.panel.toggle_service(name)
      }
      :look => {}
      :restart => running = start()
    }

    expect running.try_exchange() and running.panel.out_of_service == expected
  }
}

test "three panels that each take a lamp out at once lose none of the changes" {
  _ = simulate(only: [], () => tasks.map_index(3, index => {
    var running = start()
    running.panel.toggle_service(names[index])
    while not running.try_exchange() {}
    running.record.is_saved()
  }))

  expect start().out() == ["A", "B", "C"]
}

test "whatever fails during a save, the change takes effect, and the file is the old or the new" {
  Fs.write_file("lamps/service.json", `{"out_of_service":["A","Gone"]}`)
  before = start()
  is_saved = simulate(() => sim.with_crashes(() => {
    var running = copy before
    running.panel.toggle_service("B")
    is_done = running.try_exchange()
    expect running.out() == ["A", "B", "Gone"] and running.record.is_saved() == is_done
    is_done
  }))

  Disk.restart(Sim.below(9))
  kept = start().out()
  expect kept == ["A", "B", "Gone"] or (not is_saved and kept == ["A", "Gone"])
}
