// Helpers that type keys at the panel, and return the text on its screen.
import extra/term_ui as ui
import ./cursor { Cursor }
import ./greenhouse { Greenhouse }
import ./held_key { HeldKey }
import ./keys
import ./panel { Panel }
import ./samples { at, midwinter }
import ./styles
import ./view

// Returns the text on the screen after these keys are typed at this minute of a midwinter day.
pub fn screen(
  house: Greenhouse,
  minute: Int,
  typed: Str = "",
  size: (Int, Int) = (80, 24),
) -> Text {
  var panel = Panel.new(house, at(midwinter, minute))
  screen_of(edit panel, typed, size)
}

pub fn screen_of(edit panel: Panel, typed: Str = "", size: (Int, Int) = (80, 24)) -> Text {
  var fresh = Screen.new(size)
  fresh.press(edit panel, typed)
}

// The view and the keys with no demo or clock behind them, so the panel's time stands still.
pub type Screen { session: ui.Session, cursor: Cursor = Cursor {}, held: HeldKey = HeldKey.new() }

pub fn Screen.new(size: (Int, Int)) -> Screen { Screen { session: ui.Session.new(size) } }

// The keys come all together. This returns the screen once there has been a pause after them.
pub fn Screen.press(edit self, edit panel: Panel, typed: Str) -> Text {
  @session.send_keys(typed)
  _ = @render(edit panel)
  @session.advance(held_key.pause)
  @render(edit panel)
}

fn Screen.render(edit self, edit panel: Panel) -> Text {
  now = at(panel.day.date, panel.day.now)
  frame = @session.render((edit provider) => with ui.View = edit provider {
    if @held.has_paused() { @held.release(edit panel, now) }
    view.show(panel, @cursor, now, styles.run("status"))
    if keys.read(edit @cursor, panel.house, now) is some(action) {
      @held.press(action, edit panel, now)
    }
  })

  frame.text()
}

pub fn lamp_rows(page: Str) -> List<Text> {
  page.lines().filter(line => line.contains(" min ")).map(line => line.words().list().join(" "))
}
