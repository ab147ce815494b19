// enough-light
//
// A greenhouse panel that totals each bed's light, and schedules the lamps for the rest.
import cli
import io
import screen_io { ScreenIo }
import terminal
import time
import extra/term_ui as ui
import ./demo { Demo }
import ./demo_view
import ./greenhouse { Greenhouse }
import ./panel { Panel }
import ./view { Cursor }

// Shows the light that each bed has had today, and when its lamps are needed.
data Options is cli.Cli {
  demo: time.Date?,  // make up the sky, starting on this date
}

// Late in the winter, the sky supplies enough for the weather to matter.
const usual_demo_date = time.Date { year: 2027, month: 2, day: 24 }

type App { panel: Panel, demo: Demo, cursor: Cursor = Cursor {} }

fn App.show(edit self) {
  demo_view.drive(edit @demo, edit @panel)
  view.show(edit @panel, edit @cursor, @demo.now, demo_view.status(@demo))
}

// How long the program has to finish after a signal such as SIGTERM.
const time_to_stop = 5s

// Takes over the terminal, runs the view until it ends, and then puts the terminal back.
fn run_on_screen(edit app: App) -> ui.Ending {
  (ending, received) = terminal.full_screen(time_to_stop, screen => with ScreenIo = screen.io() {
    ui.run(edit app, (edit draft, edit provider) => with ui.View = edit provider { draft.show() })
  })

  // If a signal stopped the program, it exits by that signal once main has returned.
  if received is some(signal) { Signals.exit_with_signal(signal) }
  ending
}

fn main() -> u8 {
  options = cli.read<Options>("enough-light") catch e { return cli.report(e) }
  demo = Demo.new(options.demo else usual_demo_date, Random.below(1_000_000))
  var app = App { panel: Panel.new(Greenhouse.example(), demo.now), demo }
  ending = run_on_screen(edit app) catch e {
    return io.report(1, "enough-light: can't use the terminal: {e}")
  }

  match ending {
    :quit => 0
    :interrupted => 130  // as a shell reports Ctrl-C
  }
}
