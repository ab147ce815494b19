import system { FakeDisk, FakeLog }
import ./greenhouse
import ./samples { at, bed, house_of, midwinter }

with Fs, Disk, FileInfo, FileControl = FakeDisk.new(), Log = FakeLog.new()

const one_pm = at(midwinter, 13 * 60)

// A panel that has just been started on the folder.
data Running { live: Live, panel: Panel }

fn start(now: Moment = one_pm) -> Running {
  var running = Running {
    live: Live.new("shed", now, has_relay: false),
    panel: Panel.new(house_of([bed("a", 0)], []), now),
  }

  running.live.update(edit running.panel, now)
  running
}

// The log has a reading every 20 seconds from noon, with these lights. None is a missing line.
fn lines_of(lights: [u8?]) -> List<Text> {
  var lines = List<Text>()
  for index, entry in lights {
    if entry is some(light) { lines.push("{at(midwinter, 720) + 20s * index} {light}\n") }
  }

  lines
}

fn write_log(lines: [Text]) { Fs.write_file("shed/sensor.log", lines.join("")) }

fn Running.see(edit self, lines: [Text]) {
  write_log(lines)
  @live.update(edit @panel, one_pm)
}

test "after the log is rewritten, the panel has just what a restart would" (
  before: [u8?; 8],
  after: [u8?; 8],
  is_emptied_first: Bool,
) {
  run_as_written()
  var running = start()
  running.see(lines_of([some(u8(1))] + before))
  if is_emptied_first { running.see([]) }
  running.see(lines_of([some(u8(1))] + after))
  expect running.panel.outlook.daylight == start().panel.outlook.daylight
}

test "rotating the log, at any line, changes nothing" (lights: [u8?; 8], rotations: [Bool; 8]) {
  run_as_written()
  var running = start(), first = 0
  lines = lines_of(lights)
  for index in 0..lines.size {
    if rotations[index] { first = index }
    running.see(lines[first..index + 1])
  }

  write_log(lines)
  expect running.panel.outlook.daylight == start().panel.outlook.daylight
}

type NearMidnight = Int where -20 <= it < 20

test "a reading stands for 15 minutes, on either side of midnight" (taken: NearMidnight) {
  run_as_written()
  write_log(["{at(midwinter, taken)} 7\n"])
  var running = start(at(midwinter, each(-30, -1, 0, 40)))
  running.live.update(edit running.panel, at(midwinter, 40))
  expect running.panel.outlook.daylight.measured
    == List.filled_by(40, minute => if taken <= minute < taken + 15 {
      greenhouse.Light.of(7)
    } else {
      none
    })
}
