// Charts of the day from midnight to midnight: daylight, prices, and each bed's lamps and darkness.
import extra/tui { Run }
import ./burn { Burn }
import ./clock { Minute, minutes_in_day }
import ./panel { Panel }
import ./styles { lamp, muted, night, price, run, strong, sun }

// How many columns an hour takes. Each of these gives a column a whole number of minutes.
pub type Scale = Int where 1 <= it <= 6

const eighths = [" ", "▁", "▂", "▃", "▄", "▅", "▆", "▇", "█"]

// The minutes that each column stands for.
fn columns(scale: Scale) -> List<List<Minute>> {
  length = 60 / scale
  List.filled_by(24 * scale, column => List.filled_by(length, at => Minute(column * length + at)))
}

// A bar chart's rows, from the top down. Anything above zero is visible.
fn chart(bars: [(Int, tui.Style)], top: Int, height: Size) -> List<List<Run>> {
  List.filled_by(height, row => bars.map(((value, style)) => {
    level = (value * 8 * height).ceil_div(max(top, 1))
    run(eighths[(level - 8 * (height - 1 - row)).clamp(0, 8)], style)
  }))
}

// What was measured is bright, and the forecast is dim. The top is a clear noon, or the brightest
// light if that was more.
pub fn daylight(panel: Panel, scale: Scale, height: Size) -> List<List<Run>> {
  bars = columns(scale).map(
    minutes => (
      minutes.sum(minute => Int(panel.outlook.daylight.light_in(minute) else 0)) / minutes.size,
      if minutes[0] < panel.day.now { sun } else { muted },
    )
  )
  clear_noon = Int(panel.day.clear.max() else 0)
  chart(bars, max(clear_noon, bars.map(bar => bar.0).max() else 0), height)
}

pub fn prices(panel: Panel, scale: Scale, height: Size) -> List<List<Run>> {
  bars = columns(scale).map(minutes => (panel.house.prices[minutes[0] / 60].units, price))
  chart(bars, bars.map(bar => bar.0).max() else 0, height)
}

// Labels every third hour, and points at the present.
pub fn hours(now: Minute, scale: Scale) -> List<Run> {
  labels = List.filled_by(8, at => (3 * at).zero_pad(2).pad_end(3 * scale)).join("")
  column = now * scale / 60

  // The pointer hides the whole of a label that it touches.
  is_on_label = column % (3 * scale) < 2
  start = if is_on_label { column - column % (3 * scale) } else { column }
  end = if is_on_label { start + 2 } else { column + 1 }
  pointer = (" ".repeat(column - start) + "▼") + " ".repeat(end - column - 1)
  [run(labels[..start], muted), run(pointer, strong), run(labels[end..], muted)]
}

// A column shows a lamp if that's on for any of its minutes.
pub fn bed(panel: Panel, bed: Size, scale: Scale) -> List<Run> {
  burned = lit_minutes(panel.day.burned, burn => burn.lamp.over == bed)
  planned = lit_minutes(panel.outlook.schedule, burn => burn.lamp.over == bed)
  spilled = lit_minutes(panel.day.burned + panel.outlook.schedule, burn => burn.lamp.light[bed] > 0)
  columns(scale).map(minutes => {
    if minutes.any(minute => planned[minute]) { return run("▒", lamp) }
    if minutes.any(minute => burned[minute]) { return run("▓", lamp) }
    if minutes.any(minute => spilled[minute]) { return run("~", lamp) }
    if minutes.any(minute => panel.house.beds[bed].is_dark(minute)) { return run("━", night) }
    run("·", muted)
  })
}

fn lit_minutes(burns: [Burn], counts: fn(Burn) -> Bool) -> List<Bool> {
  var lit = List.filled(minutes_in_day, false)
  for burn in burns {
    if not counts(burn) { continue }
    for minute in burn.minutes { lit[minute] = true }
  }

  lit
}

pub fn key() -> List<Run> {
  [
    run("▓", lamp),
    run(" burned  ", muted),
    run("▒", lamp),
    run(" planned  ", muted),
    run("~", lamp),
    run(" spill  ", muted),
    run("━", night),
    run(" dark hours", muted),
  ]
}
