import system { FakeDisk }
import tasks
import ./greenhouse { Light }
import ./samples { midwinter }

with Fs, Disk, FileInfo, FileControl = FakeDisk.new()

// Writes the whole file, and returns the brightness of the readings that are new.
fn SensorLog.after_writing(edit self, text: Str) -> List<Light> {
  Fs.write_file("log", text)
  @read_new().readings.map(reading => reading.light)
}

const first = "2026-12-21T12:00:00Z 10\n"
const second = "2026-12-21T12:01:00Z 150\n"

test "each line is read once, and only when it's whole" {
  var log = SensorLog.new("log", midwinter)
  expect log.after_writing(first + "2026-12-21T12:01:00Z 1") == [10]
  expect log.after_writing(first + second) == [150]
  expect log.after_writing(first + second).is_empty() and log.bad_line is none
}

test "a file that's been replaced is read from its start, whatever its size" {
  var log = SensorLog.new("log", midwinter)
  expect log.after_writing(first) == [10]
  expect log.after_writing("2026-12-21T12:01:00Z 20\n") == [20]

  // That was a rotation. This is a correction, so its news has all the readings that still count.
  expect log.after_writing(second + second) == [10, 150, 150]
  expect log.after_writing("").is_empty()
  expect log.after_writing(first) == [10]
}

test "an edit that keeps a line's length is noticed, even if the file has grown too" {
  var log = SensorLog.new("log", midwinter)
  expect log.after_writing(first + second) == [10, 150]
  expect log.after_writing(first.replace(" 10", " 20") + second + second) == [20, 150, 150]
}

test "a line whose date is put right is noticed, even above another day's" {
  var log = SensorLog.new("log", midwinter)
  text = "2026-12-20T11:00:00Z 7\n" + "2026-12-20T23:00:00Z 0\n".repeat(each(1, 50_000)) + first
  expect log.after_writing(text) == [10]
  _ = tasks.sleep(1s)
  expect log.after_writing(text.replace("20T11", "21T11")) == [7, 10]
}

test "a line that's put above others that are all alike is noticed" {
  var log = SensorLog.new("log", midwinter)
  text = first.replace("21T", "20T").repeat(9)
  expect log.after_writing(text).is_empty() and log.after_writing(first + text) == [10]
}

test "other days are left out, and so are their bad lines" {
  var log = SensorLog.new("log", midwinter)
  earlier = "time,light\n2026-12-20T12:00:00Z 99\n\n"
  expect log.after_writing(earlier + first) == [10] and log.bad_line is none
  expect log.after_writing(earlier + first + "oops\n" + second + "2026-12-22T00:00:00Z 1\n")
    == [150]
  expect log.bad_line == 5
}

test "a line from an earlier day doesn't clear the report of today's bad line" {
  var log = SensorLog.new("log", midwinter)
  expect log.after_writing(first + "ERR\n1970-01-01T00:00:07Z 12\n") == [10]
  expect log.bad_line == 2
}

table Line | text: Str {
  bad      | "ERR\n"
  blank    | "\n"
  earlier  | "2026-12-20T12:00:00Z 1\n"
  today    | "2026-12-21T12:00:00Z 2\n"
  later    | "2026-12-22T12:00:00Z 3\n"
}

test "once the day's readings have begun, the last bad line is reported" (lines: List<Line>) {
  var log = SensorLog.new("log", midwinter), text = copy first
  for line in lines { text.add(line.text) }
  _ = log.after_writing(text)
  expect log.bad_line == lines.find_last_where(line => line is :bad).map(at => at + 2)
}

test "a file of many chunks loses no line" {
  var log = SensorLog.new("log", midwinter)
  expect log.after_writing(first.repeat(5000)) == List.filled(5000, 10) and log.bad_line is none
  expect log.after_writing(first.repeat(5000) + second) == [150]
}

test "a line that's longer than a chunk is skipped whole, and nothing is read twice" {
  var log = SensorLog.new("log", midwinter)
  text = first + "x".repeat(300_000) + "\n" + second
  expect log.after_writing(text) == [10, 150] and log.bad_line == 2
  expect log.after_writing(text).is_empty()
}

test "a device isn't read" {
  Fs.write_file("/dev/sensor", first)
  var log = SensorLog.new("/dev/sensor", midwinter)
  expect log.read_new() fails io.Error { reason: :not_file, .. }
}

test "any bytes can be read past" (junk: List<u8>) {
  var log = SensorLog.new("log", midwinter)
  Fs.write_file("log", concat([junk, "\n", second]))
  expect log.read_new().readings.last()?.light == 150
}
