import io
import system { FakeDisk, FakeLog }
import tasks
import ./greenhouse
import ./samples { at, bed, house_of, midwinter }
import ./sensor { Reading }

with Fs, Disk, FileInfo, FileControl = FakeDisk.new(), Log = FakeLog.new()

const one_pm = at(midwinter, 13 * 60)

// A panel that has just been started on the folder.
data Running { live: Live, panel: Panel }

fn start(now: Moment = one_pm) -> Running {
  var running = Running {
    live: Live.new("shed", now, has_relay: false),
    panel: Panel.new(house_of([bed("a", 0)], []), now),
  }

  running.live.update(edit running.panel, now)
  running
}

// The log has a reading every 20 seconds from noon, with these lights. None is a missing line.
fn lines_of(lights: [u8?]) -> List<Text> {
  var lines = List<Text>()
  for index, entry in lights {
    if entry is some(light) { lines.push("{at(midwinter, 720) + 20s * index} {light}\n") }
  }

  lines
}

fn write_log(lines: [Text]) { Fs.write_file("shed/sensor.log", lines.join("")) }

fn Running.see(edit self, lines: [Text]) {
  write_log(lines)
  @live.update(edit @panel, one_pm)
}

test "after the log is rewritten, the panel has just what a restart would" (
  before: [u8?; 8],
  after: [u8?; 8],
  is_emptied_first: Bool,
) {
  run_as_written()
  var running = start()
  running.see(lines_of([some(u8(1))] + before))
  if is_emptied_first { running.see([]) }
  running.see(lines_of([some(u8(1))] + after))
  expect running.panel.outlook.daylight == start().panel.outlook.daylight
}

test "rotating the log, at any line, changes nothing" (lights: [u8?; 8], rotations: [Bool; 8]) {
  run_as_written()
  var running = start(), first = 0
  lines = lines_of(lights)
  for index in 0..lines.size {
    if rotations[index] { first = index }
    running.see(lines[first..index + 1])
  }

  write_log(lines)
  expect running.panel.outlook.daylight == start().panel.outlook.daylight
}

// A line for one of the first four minutes after noon, today or yesterday. All are of one length.
data Line { is_today: Bool, third_of_minute: Third, light: u8 }
type Third = Int where 0 <= it < 12

fn Line.reading(self) -> Reading {
  noon = at(midwinter, if @is_today { 720 } else { -720 })
  Reading { at: noon + 20s * @third_of_minute, light: @light }
}

fn Line.text(self) -> Text { "{@reading().at} {Int(@light).zero_pad(3)}\n" }

type Edit = add(Line) | insert(u8, Line) | change(u8, Line) | delete(u8) | new_file([Line?; 3])

// The readings that the panel should have, by the words of README.md.
data Model { has: List<Reading> = [], rotated: List<Reading> = [], ever: List<Reading> = [] }

fn Model.see(edit self, before: [Line], after: [Line]) {
  log = after.filter(line => line.is_today).map(line => line.reading())
  first = log.first() else return
  had = before.count(line => line.is_today)
  if had > 0 and after.first_items(before.size) == before {
    @has.extend(log[had..])
  } else if @ever.all(earlier => earlier.at < first.at) {
    @rotated = @has
    @has.extend(log)
  } else {
    @has = log + @rotated.filter(kept => log.all(reading => kept.at < reading.at))
  }

  @ever.extend(log)
}

test "however the log is edited, the panel has its readings and the earlier rotated ones" (
  edits: [Edit; 12],
) {
  run_as_written()
  write_log([])
  var running = start(), model = Model {}, lines = List<Line>()
  for edit_made in edits {
    before = copy lines
    match edit_made {
      :add(line) => lines.push(line)
      :insert(place, line) => lines.insert(Int(place) % (lines.size + 1), line)
      :change(place, line) => if lines.size > 0 { lines[Int(place) % lines.size] = line }
      :delete(place) => if lines.size > 0 { _ = lines.remove(Int(place) % lines.size) }
      :new_file(written) => lines = written.filter_map(line => line)
    }

    // Time passes between edits, so that each gives the file a new time.
    _ = tasks.sleep(1s)
    text = lines.map(line => line.text()).join("")
    if edit_made is :new_file(_) { io.save("shed/sensor.log", text) } else { write_log([text]) }
    running.live.update(edit running.panel, one_pm)

    model.see(before, lines)
    var expected = Panel.new(running.panel.house, one_pm)
    expected.add_readings(model.has)
    expect running.panel.outlook.daylight.measured[720..740]
      == expected.outlook.daylight.measured[720..740]
  }
}

type NearMidnight = Int where -20 <= it < 20

test "a reading stands for 15 minutes, on either side of midnight" (taken: NearMidnight) {
  run_as_written()
  write_log(["{at(midwinter, taken)} 7\n"])
  var running = start(at(midwinter, each(-30, -1, 0, 40)))
  running.live.update(edit running.panel, at(midwinter, 40))
  expect running.panel.outlook.daylight.measured
    == List.filled_by(40, minute => if taken <= minute < taken + 15 {
      greenhouse.Light.of(7)
    } else {
      none
    })
}
