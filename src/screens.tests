// Helpers that type keys at the panel, and return the text on its screen.
import extra/term_ui as ui
import ./greenhouse { Greenhouse }
import ./panel { Panel }
import ./samples { at, midwinter }
import ./styles
import ./view { Cursor }

// Returns the text on the screen after these keys are typed at this minute of a midwinter day.
pub fn screen(house: Greenhouse, minute: Int, keys: Str = "", size: (Int, Int) = (80, 24)) -> Text {
  var panel = Panel.new(house, at(midwinter, minute))
  screen_of(edit panel, keys, size)
}

pub fn screen_of(edit panel: Panel, keys: Str = "", size: (Int, Int) = (80, 24)) -> Text {
  now = at(panel.day.date, panel.day.now)
  var cursor = Cursor {}, session = ui.Session.new(size)
  session.send_keys(keys)
  _ = render(edit session, edit panel, edit cursor, now)
  session.advance(view.key_pause)
  render(edit session, edit panel, edit cursor, now)
}

pub fn render(
  edit session: ui.Session,
  edit panel: Panel,
  edit cursor: Cursor,
  now: Moment,
) -> Text {
  frame = session.render((edit provider) => with ui.View = edit provider {
    view.show(edit panel, edit cursor, now, styles.run("status"))
  })

  frame.text()
}

pub fn lamp_rows(page: Str) -> List<Text> {
  page.lines().filter(line => line.contains(" min ")).map(line => line.words().list().join(" "))
}
