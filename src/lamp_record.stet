// Keeps a day's lamp minutes in a file, so that a restart doesn't buy the same light again.
import io
import json { Json }
import ./clock { Minute, Span, minutes_in_day }
import ./panel { Panel }

// When each lamp burned, by its name.
data Record { burned: Map<Text, List<Span>> = Map() }

Record is Json { is_saved = true }

// Leaves both the panel and the file with every minute that either of them had. So a run that
// couldn't read the file at first never saves over what it holds, and a damaged file is left alone.
pub fn exchange(edit panel: Panel, folder: Path) {
  io.make_folders(folder)
  io.update("{folder}/{panel.day.date}.json", wait: 1s, saved => {
    var record = if saved is some(bytes) { json.decode_strict<Record>(bytes) } else { Record {} }
    panel.add_burns(panel.house.lamps.map(lamp => minutes_of(record, lamp.name)))
    for burn in panel.day.burned { record.burned[burn.lamp.name] = clock.spans_of(burn.minutes) }
    concat([json.encode(record), "\n"])
  })
}

fn minutes_of(record: Record, lamp: Str) -> List<Minute> {
  spans = record.burned.get(lamp) else return []
  List
    .filled_by(minutes_in_day, minute => Minute(minute))
    .filter(minute => spans.any(span => span.covers(minute)))
}
