// The demo's clock, its keys and its line of status.
import extra/term_ui as ui
import extra/tui { Run }
import ./demo { Demo }
import ./panel { Panel }
import ./styles { muted, run }

const tick = 100ms

pub fn drive(edit demo: Demo, edit panel: Panel) {
  if ui.every("demo", tick) { demo.run_for(edit panel, tick) }
  if ui.is_pressed(:char(' ')) { demo.toggle_pause() }
  if ui.is_pressed(:right) { demo.speed_up() }
  if ui.is_pressed(:left) { demo.slow_down() }
  if ui.is_pressed(:char('w')) { demo.change_weather() }
}

pub fn status(demo: Demo) -> Run {
  pace = if demo.is_paused { "paused" } else { "at {demo.speed()}×" }
  run("Demo {pace}, {demo.weather.name} sky.  ←→ speed  Space pause  w weather", muted)
}
