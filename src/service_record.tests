import file_details
import sim
import system { FakeDisk, FakeLog }
import tasks
import ./samples { at, bed, house_of, lamp, midwinter }

with Fs, Disk, FileInfo, FileControl = FakeDisk.new(), Log = FakeLog.new()

const names = ["A", "B", "C"]
const list = "lamps/service.json"

data Running { record: ServiceRecord, panel: Panel }

// A panel that has just been started on the folder.
fn start() -> Running {
  house = house_of([bed("a", 5)], names.map(name => lamp(name, 100, [100])))
  var running = Running {
    record: ServiceRecord.new("lamps"),
    panel: Panel.new(house, at(midwinter, 1400)),
  }

  _ = running.try_exchange()
  running
}

fn Running.try_exchange(edit self) -> Bool {
  @record.keep_up(edit @panel)
  @record.problem is none
}

fn Running.out(self) -> List<Text> { @panel.overrides.out_of_service.keys().sorted() }

type LampIndex = Int where 0 <= it < 3
type Step = press(LampIndex) | look | restart

// A panel that hasn't looked lately shows a lamp as it last saw it, and o does the opposite of
// that.
test "each lamp is as the latest key on any panel left it" (steps: List<(LampIndex, Step)>) {
  run_as_written()
  var panels = [start(), start(), start()], expected = Set<Text>()
  for (which, step) in steps.first_items(20) {
    edit running = panels[which]
    match step {
      :press(index) => {
        name = names[index]
        if running.out().has(name) { expected.swap_remove(name) } else { expected.add(name) }
        running.panel.toggle_service(name)
      }
      :look => {}
      :restart => running = start()
    }

    expect running.try_exchange() and running.panel.overrides.out_of_service == expected
  }
}

type Harm = cut_short(u8) | denied | folder_denied | is_folder | broken_link

// The list is left there, but in such a state that nobody can tell what it said.
fn spoil(harm: Harm) {
  whole = `{"out_of_service":["A"]}`
  match harm {
    :cut_short(size) => Fs.write_file(list, whole[..Int(size) % whole.size])
    :denied | :folder_denied => {
      Fs.write_file(list, whole)
      Fs.denied = [if harm is :denied { "{list}" } else { "lamps" }]
    }
    :is_folder => io.make_folders(list)
    :broken_link => file_details.make_symlink("gone.json", list)
  }
}

type Mishap = spoil(Harm) | mend([Bool; 3]) | remove | press(LampIndex) | restart

test "a lamp is in service only on the word of the list or of the gardener" (steps: [Mishap; 10]) {
  run_as_written()
  io.make_folders("lamps")
  var running = start(), pressed = Map<Text, Bool>()

  // Whether each lamp is out, by the list if that can be read, and by what the panel was last told.
  var listed: [Bool; 3]? = [false; 3], told = [false; 3]
  for step in steps {
    if step is :spoil(_) | :mend(_) | :remove {
      Fs.denied = []
      io.remove(list)
    }

    match step {
      :spoil(harm) => {
        spoil(harm)
        listed = none
      }
      :mend(is_out) => {
        out = Set.of([0, 1, 2].filter(index => is_out[index]).map(index => "{names[index]}"))
        Fs.write_file(list, json.encode(Record { out_of_service: out }))
        listed = is_out
      }
      :remove => listed = [false; 3]
      :press(index) => {
        running.panel.toggle_service(names[index])
        pressed[names[index]] = not told[index]
      }
      :restart => (running, pressed, told) = (start(), Map(), [true; 3])
    }

    before = copy Fs.files
    expect running.try_exchange() == (listed is not none)
    told = listed else told
    for index, name in names { told[index] = pressed.get(name) else told[index] }
    expect names.map(name => running.panel.overrides.out_of_service.has(name)) == told
    if listed is none { expect Fs.files == before } else { (listed, pressed) = (told, Map()) }
  }
}

test "three panels that each take a lamp out at once lose none of the changes" {
  _ = simulate(only: [], () => tasks.map_index(3, index => {
    var running = start()
    running.panel.toggle_service(names[index])
    while not running.try_exchange() {}
    running.record.is_saved()
  }))

  expect start().out() == ["A", "B", "C"]
}

test "whatever fails during a save, the change takes effect, and the file is the old or the new" {
  Fs.write_file("lamps/service.json", `{"out_of_service":["A","Gone"]}`)
  before = start()
  is_saved = simulate(() => sim.with_crashes(() => {
    var running = copy before
    running.panel.toggle_service("B")
    is_done = running.try_exchange()
    expect running.out() == ["A", "B", "Gone"] and running.record.is_saved() == is_done
    is_done
  }))

  Disk.restart(Sim.below(9))
  kept = start().out()
  expect kept == ["A", "B", "Gone"] or (not is_saved and kept == ["A", "Gone"])
}
