// Follows the file to which the sensor's logger adds a line for each reading.
import crc { crc32 }
import io
import time
import ./panel { Panel }
import ./sensor { Reading, slot_of }

// Checking this much of the file again takes about a millisecond.
const cheap_to_check = 1 << 20

pub type SensorLog {
  path: Path,
  // The day whose readings are wanted.
  date: time.Date,
  // Why the file couldn't be read the last time, if it couldn't.
  pub readonly problem: Text? = none,
  // The number of the latest line that made no sense, unless that was before this day's.
  bad_line: Int? = none,
  // Whether the file has had a reading for that day yet.
  has_begun: Bool = false,
  // The screen copies its state for each event, so this is shared and not copied.
  history: Frozen<History> = Frozen.of(History {}),
  // How much has been read, which is always whole lines.
  offset: Size = 0,
  line_count: Int = 0,
  checksum: u32 = 0,
  // The offset and the checksum just before the last reading that precedes the day's first one.
  before_day: (Size, u32) = (0, 0),
  // The file as it was when it was last read.
  stat: io.Stat? = none,
}

// The day's readings, from this file and those that it replaced.
type History {
  // Those that count now, and those that did when the log was last rotated.
  counted: List<Reading> = [],
  rotated: List<Reading> = [],
  // The time of the latest that there has been.
  latest: Moment? = none,
}

pub fn SensorLog.new(path: Path, date: time.Date) -> SensorLog { SensorLog { path, date } }

// Gives the panel the readings that the file has for its day.
pub fn SensorLog.keep_up(edit self, edit panel: Panel) {
  if @date != panel.day.date { self = SensorLog.new(@path, panel.day.date) }
  news = @read_new() catch e {
    @problem = "Can't read the sensor: {e}."
    return
  }

  @problem = none
  if news.is_correction { panel.forget_readings() }
  panel.add_readings(news.readings)
}

// Warnings of the daylight that went unmeasured, and of a line that made no sense.
pub fn SensorLog.gaps(self, panel: Panel) -> List<Text> {
  var gaps = List<Text>(), missed = 0
  for minute, light in panel.outlook.daylight.measured {
    if light is none and panel.day.clear[minute] > 0 { missed += 1 }
  }

  if missed > 0 {
    gaps.push("No readings for {missed} min of daylight, which count as dark.")
  }

  if @bad_line is some(number) { gaps.push("Skipped line {number} of sensor.log.") }
  gaps
}

// After a correction, these readings take the place of all those that came before.
data News { readings: List<Reading>, is_correction: Bool = false }

// Returns the day's readings that have been added since the last call. After a failure, the next
// call starts from the same place.
fn SensorLog.read_new(edit self) -> News {
  file = io.open(@path)

  // Reading a pipe or a device could freeze the screen.
  stat = file.stat()
  if stat.kind is not :file { fail file.error(:not_file) }

  var log = if @is_still_in(file, stat) {
    copy self
  } else {
    SensorLog { path: @path, date: @date, history: @history }
  }

  had_begun = log.has_begun

  // What follows the last line break is left for later, since "1" may be the start of "150".
  var readings = List<Reading>(), unread = List<u8>()
  file.read_with(at: log.offset, chunk => {
    end = chunk.find_last('\n') else return unread.extend(chunk)
    unread.extend(chunk[..end])
    for line in unread.split('\n') { log.take_line(line, edit readings) }
    unread = copy chunk[end + 1..]
  })

  log.stat = stat
  self = log
  if readings.is_empty() { return News { readings } }
  @history.edit_value((edit history) => history.take_in(readings, is_whole_file: not had_begun))
}

// A rotated file starts after all the readings that came before it, and any other was corrected.
fn History.take_in(edit self, readings: [Reading], is_whole_file: Bool) -> News {
  require readings.size > 0

  is_correction = is_whole_file and @latest is some(latest) and readings[0].at <= latest
  if is_correction {
    earliest = readings.map(reading => reading.at).min() else panic("there's a reading")
    @counted = @rotated.filter(reading => reading.at < earliest)
  } else if is_whole_file {
    @rotated = @counted
  }

  @counted.extend(readings)
  for reading in readings { @latest = max(@latest else reading.at, reading.at) }
  News { readings: if is_correction { @counted } else { readings }, is_correction }
}

// Whether the lines are as they were read. If not, the file has been rotated or rewritten. If the
// earlier days' lines are very many, they're taken on trust while the same file only grows.
fn SensorLog.is_still_in(self, file: io.File, stat: io.Stat) -> Bool {
  has_grown = @stat is some(last) and stat.is_same_file(last) and stat.size > last.size
  trusts_earlier_days = @stat == stat or (has_grown and @before_day.0 > cheap_to_check)
  (from, start) = if trusts_earlier_days { @before_day } else { (0, 0) }
  var checksum = start
  file.read_with(at: from, max_bytes: @offset - from, chunk => {
    checksum = crc32(checksum, chunk)
  })

  file.size() >= @offset and checksum == @checksum
}

fn SensorLog.take_line(edit self, line: [u8], edit readings: List<Reading>) {
  @line_count += 1
  match Reading.parse(line) {
    none => if not line.trim().is_empty() { @bad_line = @line_count }
    some(reading) if slot_of(reading.at, @date) is not none => {
      @has_begun = true
      readings.push(reading)
    }
    some(reading) if reading.at < @date.start_of_day() and not @has_begun => {
      @bad_line = none
      @before_day = (@offset, @checksum)
    }
    some(_) => {}
  }

  @offset += line.size + 1
  @checksum = crc32(crc32(@checksum, line), "\n")
}
