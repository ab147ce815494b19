// Follows the file to which the sensor's logger adds a line for each reading.
import io
import time
import ./sensor { Reading }

pub type SensorLog {
  // The day whose readings are wanted.
  pub readonly date: time.Date,
  // The number of the latest line that made no sense, unless that was before this day's.
  pub readonly bad_line: Int? = none,
  // Whether the file has had a reading for that day yet.
  has_begun: Bool = false,
  // How much has been read, which is always whole lines, and the last of those.
  offset: Size = 0,
  line_count: Int = 0,
  last_line: List<u8> = [],
}

pub fn SensorLog.new(date: time.Date) -> SensorLog { SensorLog { date } }

// Returns the day's readings that have been added since the last call. After a failure, the next
// call starts from the same place.
pub fn SensorLog.read_new(edit self, path: Path) -> List<Reading> {
  file = io.open(path)

  // Reading a pipe or a device could freeze the screen.
  if file.stat().kind is not :file { fail file.error(:not_file) }

  // If the last line isn't where it was, the file has been rotated or rewritten.
  is_same = file.read_exact(@offset - @last_line.size, @last_line.size) == @last_line
  var log = if is_same { copy self } else { SensorLog.new(@date) }

  // What follows the last line break is left for later, since "1" may be the start of "150".
  var readings = List<Reading>(), unread = List<u8>()
  file.read_with(at: log.offset, chunk => {
    end = chunk.find_last('\n') else return unread.extend(chunk)
    unread.extend(chunk[..end])
    for line in unread.split('\n') { log.take_line(line, edit readings) }
    unread = copy chunk[end + 1..]
  })

  self = log
  readings
}

fn SensorLog.take_line(edit self, line: [u8], edit readings: List<Reading>) {
  @offset += line.size + 1
  @line_count += 1
  @last_line.clear()
  @last_line.extend(line)
  @last_line.push('\n')
  if line.trim().is_empty() { return }

  match Reading.parse(line) {
    none => @bad_line = @line_count
    some(reading) if time.date(reading.at) == @date => {
      @has_begun = true
      readings.push(reading)
    }
    some(reading) => if reading.at < @date.start_of_day() and not @has_begun { @bad_line = none }
  }
}
