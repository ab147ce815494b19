// Follows the file to which the sensor's logger adds a line for each reading.
import crc { crc32 }
import io
import time
import ./sensor { Reading, slot_of }

pub type SensorLog {
  // The day whose readings are wanted.
  pub readonly date: time.Date,
  // The number of the latest line that made no sense, unless that was before this day's.
  pub readonly bad_line: Int? = none,
  // Whether the file has had a reading for that day yet.
  has_begun: Bool = false,
  // The time of the latest reading that was returned, from this file or one that it replaced.
  latest: Moment? = none,
  // How much has been read, which is always whole lines.
  offset: Size = 0,
  line_count: Int = 0,
  // A checksum of what has been read, from the last reading before the day's first one.
  checked_from: Size = 0,
  checksum: u32 = 0,
}

pub fn SensorLog.new(date: time.Date) -> SensorLog { SensorLog { date } }

// If the file has been rewritten, these readings take the place of all those from `replaces_from`
// on. A rotated file starts after the readings that came before it, so it replaces none.
pub data News { readings: List<Reading>, replaces_from: Moment? }

// Returns the day's readings that have been added since the last call. After a failure, the next
// call starts from the same place.
pub fn SensorLog.read_new(edit self, path: Path) -> News {
  file = io.open(path)

  // Reading a pipe or a device could freeze the screen.
  if file.stat().kind is not :file { fail file.error(:not_file) }

  var log = if @is_still_in(file) { copy self } else { SensorLog { date: @date, latest: @latest } }
  had_begun = log.has_begun

  // What follows the last line break is left for later, since "1" may be the start of "150".
  var readings = List<Reading>(), unread = List<u8>()
  file.read_with(at: log.offset, chunk => {
    end = chunk.find_last('\n') else return unread.extend(chunk)
    unread.extend(chunk[..end])
    for line in unread.split('\n') { log.take_line(line, edit readings) }
    unread = copy chunk[end + 1..]
  })

  replaces_from = match (readings.first()?.at, @latest) {
    (some(first), some(latest)) if not had_begun and first <= latest => some(first)
    else => none
  }

  self = log
  News { readings, replaces_from }
}

// Whether the day's lines are as they were read. If not, the file has been rotated or rewritten.
fn SensorLog.is_still_in(self, file: io.File) -> Bool {
  var checksum: u32 = 0
  file.read_with(at: @checked_from, max_bytes: @offset - @checked_from, chunk => {
    checksum = crc32(checksum, chunk)
  })

  file.size() >= @offset and checksum == @checksum
}

fn SensorLog.take_line(edit self, line: [u8], edit readings: List<Reading>) {
  @line_count += 1
  match Reading.parse(line) {
    none => if not line.trim().is_empty() { @bad_line = @line_count }
    some(reading) if slot_of(reading.at, @date) is not none => {
      @has_begun = true
      @latest = max(@latest else reading.at, reading.at)
      readings.push(reading)
    }
    some(reading) if reading.at < @date.start_of_day() and not @has_begun => {
      @bad_line = none
      (@checked_from, @checksum) = (@offset, 0)
    }
    some(_) => {}
  }

  @offset += line.size + 1
  @checksum = crc32(crc32(@checksum, line), "\n")
}
