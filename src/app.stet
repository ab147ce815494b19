// Joins the panel to its screen and keys, and to the demo or the real greenhouse that drives it.
import system
import extra/term_ui as ui
import extra/tui { Run }
import ./cursor { Cursor }
import ./demo { Demo }
import ./demo_view
import ./held_key { HeldKey }
import ./keys
import ./live { Live }
import ./panel { Panel }
import ./styles { alarm, muted, run }
import ./view

// This is short enough for the countdown's seconds to look even.
const live_tick = 250ms

pub type Source = demo(Demo) | live(Live)

pub data App {
  panel: Panel,
  source: Source,
  cursor: Cursor = Cursor {},
  held: HeldKey = HeldKey.new(),
}

// Why the panel has to be brought up to date.
type Occasion = keys_paused | time_passed | service_changed | stopping

// Call this once the terminal has been taken over, so that a panel that can't run lights no lamp.
pub fn App.begin(edit self) { @update(:time_passed) }

pub fn App.stop(edit self) {
  if @source is :live(_) { @update(:stopping) }
}

// This runs several times for each key or timer.
pub fn App.show(edit self) {
  match edit @source {
    :demo(demo) => demo_view.drive(edit demo, edit @panel)
    :live(live) => if is_tick_due(live) { @update(:time_passed) }
  }

  if @held.has_paused() { @update(:keys_paused) }

  now = @now()
  view.show(@panel, @cursor, now, @status())
  if keys.read(edit @cursor, @panel.house, now) is some(action) {
    @held.press(action, edit @panel, now)
  }

  // This doesn't wait for the timer, so the screen never shows a change that a kill would lose.
  if @source is :live(live) and live.has_change_to_save(@panel) { @update(:service_changed) }
}

// Every release of a held key is here, beside every tick of a real greenhouse and its stop. So a
// key's repeats always count before the timer moves the time on, and before the panel stops.
fn App.update(edit self, occasion: Occasion) {
  // A change of service is saved right after its key, which may still be held. If that were
  // released here, each repeat would be a first press, and cost a revision and a save.
  if occasion is not :service_changed { @held.release(edit @panel, @now()) }

  :live(live) = edit @source else return
  match occasion {
    :keys_paused => {}
    :time_passed | :service_changed => live.tick(edit @panel)
    :stopping => if live.stop(edit @panel) is some(problem) {
      Log.line("enough-light: {system.unquoted_line(problem)}")
    }
  }
}

fn is_tick_due(live: Live) -> Bool {
  var is_due = ui.every("live", live_tick)

  // The timer waits for as long as keys keep coming, and the orders can't. A key also belongs to
  // the present minute, which may have begun since the timer's last beat.
  ui.intercept_keys(_ => {
    if live.clock.has_minute_changed() { is_due = true }
    false
  })

  is_due
}

fn App.now(self) -> Moment {
  match @source {
    :demo(demo) => demo.now
    :live(live) => live.clock.now
  }
}

fn App.status(self) -> Run {
  match @source {
    :demo(demo) => demo_view.status(demo)
    :live(live) => {
      problems = live.problems(@panel)
      if problems.is_empty() {
        run("Following sensor.log", muted)
      } else {
        run(problems.join(" "), alarm)
      }
    }
  }
}
