// Keeps a day's lamp minutes in a file, so that a restart doesn't buy the same light again.
import io
import json { Json }
import time
import ./burn { Burn }
import ./clock { Minute, Span, Time, minutes_in_day }
import ./panel { Panel }

// When each lamp burned, by its name.
data Record { burned: Map<Text, List<Span>> = Map() }

Record is Json { is_saved = true }

pub type LampRecord {
  folder: Path,
  // The panel's date and time at the last try, and what went wrong then, if anything did.
  tried_at: (time.Date, Time)? = none,
  pub readonly problem: Text? = none,
}

pub fn LampRecord.new(folder: Path) -> LampRecord { LampRecord { folder } }

// This reaches the disk once a minute. After a failure it waits for the next minute too, unless
// the panel is stopping and won't see that.
pub fn LampRecord.keep_up(edit self, edit panel: Panel, is_last_try: Bool) {
  is_new_minute = @tried_at != (panel.day.date, panel.day.now)
  if not (is_new_minute or (is_last_try and @problem is not none)) { return }

  @problem = none
  exchange(edit panel, @folder) catch e {
    @problem = match e {
      io.Error(reason) => "Can't keep the lamp record: {reason}."
      json.Error(_) =>
        "lamps/{panel.day.date}.json is damaged, so earlier lamp light isn't counted."
    }
  }

  @tried_at = (panel.day.date, panel.day.now)
}

// Leaves both the panel and the file with every minute that either of them had. So a run that
// couldn't read the file at first never saves over what it holds, and a damaged file is left alone.
fn exchange(edit panel: Panel, folder: Path) {
  io.make_folders(folder)
  io.update("{folder}/{panel.day.date}.json", wait: 1s, saved => {
    var record = if saved is some(bytes) { json.decode_strict<Record>(bytes) } else { Record {} }
    panel.add_burns(panel.house.lamps.map(lamp => minutes_of(record, lamp.name)))
    for burn in panel.day.burned { record.put(burn) }
    concat([json.encode(record), "\n"])
  })
}

spec fn says_burned(record: Record, lamp: Str, minute: Minute) -> Bool {
  record.burned.get(lamp) is some(spans) and any span in spans { span.covers(minute) }
}

fn Record.put(edit self, burn: Burn) {
  claim every minute: Minute {
    says_burned(self, burn.lamp.name, minute) == burn.minutes.has(minute)
  }

  claim every other: Text {
    other == burn.lamp.name or @burned.get(other) == (old @burned).get(other)
  }

  @burned[burn.lamp.name] = clock.spans_of(burn.minutes)
}

fn minutes_of(record: Record, lamp: Str) -> List<Minute> {
  claim every minute: Minute { result.has(minute) == says_burned(record, lamp, minute) }

  spans = record.burned.get(lamp) else return []
  List
    .filled_by(minutes_in_day, minute => Minute(minute))
    .filter(minute => spans.any(span => span.covers(minute)))
}
