// Joins the panel to its screen, and to the demo or the real greenhouse that drives it.
import system
import extra/term_ui as ui
import ./demo { Demo }
import ./demo_view
import ./live { Live }
import ./panel { Panel }
import ./styles { alarm, muted, run }
import ./view { Cursor }

// This is short enough for the countdown's seconds to look even.
const live_tick = 250ms

pub type Source = demo(Demo) | live(Live)

pub data App { panel: Panel, source: Source, cursor: Cursor = Cursor {} }

// Call this once the terminal has been taken over, so that a panel that can't run lights no lamp.
pub fn App.begin(edit self) {
  if edit @source is :live(live) { live.tick(edit @panel) }
}

pub fn App.stop(edit self) {
  :live(live) = edit @source else return
  @cursor.held.release(edit @panel, live.now)
  if live.stop(edit @panel) is some(problem) {
    Log.line("enough-light: {system.unquoted_line(problem)}")
  }
}

pub fn App.show(edit self) {
  match edit @source {
    :demo(demo) => {
      demo_view.drive(edit demo, edit @panel)
      view.show(edit @panel, edit @cursor, demo.now, demo_view.status(demo))
    }
    :live(live) => {
      if ui.every("live", live_tick) { tick(edit live, edit @panel, edit @cursor) }

      // The timer waits for as long as keys keep coming, and the orders can't. A key also belongs
      // to the present minute, which may have begun since the timer's last beat.
      ui.intercept_keys(_ => {
        if live.has_minute_changed() { tick(edit live, edit @panel, edit @cursor) }
        false
      })

      problems = live.problems(@panel)
      status = if problems.is_empty() {
        run("Following sensor.log", muted)
      } else {
        run(problems.join(" "), alarm)
      }

      view.show(edit @panel, edit @cursor, live.now, status)

      // This doesn't wait for the timer, so the screen never shows a change that a kill would lose.
      if live.has_change_to_save(@panel) { live.tick(edit @panel) }
    }
  }
}

// The keys that have been pressed count before the time moves on.
fn tick(edit live: Live, edit panel: Panel, edit cursor: Cursor) {
  cursor.held.release(edit panel, live.now)
  live.tick(edit panel)
}
