import sim
import system { FakeDisk, FakeLog }
import tasks
import ./samples { at, bed, house_of, lamp, midwinter }

with Fs, Disk, FileInfo, FileControl = FakeDisk.new(), Log = FakeLog.new()

// A panel at noon, whose lamps A and B have burned in these minutes.
fn panel_with(take first: List<Minute>, take second: List<Minute>) -> Panel {
  house = house_of([bed("a", 5)], [lamp("A", 100, [100]), lamp("B", 100, [50])])
  var panel = Panel.new(house, at(midwinter, 720))
  panel.add_burns([first, second])
  panel
}

// Returns whether the minutes were saved.
fn try_saving(take first: List<Minute>, take second: List<Minute>) -> Bool {
  var panel = panel_with(first, second)
  exchange(edit panel, "lamps") catch io.Error(_) { return false }
  true
}

fn after_restart() -> List<List<Minute>> {
  var panel = panel_with([], [])
  exchange(edit panel, "lamps")
  panel.day.burned.map(burn => burn.minutes.sorted())
}

test "a restart gives each lamp just its own minutes" (first: List<Minute>, second: List<Minute>) {
  run_as_written()
  expect try_saving(first, second)
  expect after_restart() == [Set.of(first).keys().sorted(), Set.of(second).keys().sorted()]
}

test "a lamp's minutes follow its name when the lamps are put in another order" {
  expect try_saving([1], [2, 3])
  house = house_of([bed("a", 5)], [lamp("New", 1, [1]), lamp("B", 1, [1]), lamp("A", 1, [1])])
  var panel = Panel.new(house, at(midwinter, 720))
  exchange(edit panel, "lamps")
  expect panel.day.burned.map(burn => burn.minutes) == [[], [2, 3], [1]]
}

test "three panels that save at once lose none of each other's minutes" {
  saved =
    simulate(only: [], () => tasks.map_index(3, index => try_saving([10, Minute(20 + index)], [])))
  expect saved == [true, true, true]
  expect after_restart() == [[10, 20, 21, 22], []]
}

test "whatever fails during a save, the record has all that it had, and all or none of the rest" {
  expect try_saving([1], [2])
  is_saved = simulate(() => sim.with_crashes(() => try_saving([3], [4])))
  Disk.restart(Sim.below(9))
  kept = after_restart()
  expect kept == [[1, 3], [2, 4]] or (not is_saved and kept == [[1], [2]])
}
