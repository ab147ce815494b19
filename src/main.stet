// enough-light [FOLDER] [--demo DATE]
//
// A greenhouse panel that totals each bed's light, and schedules the lamps for the rest.
import cli
import io
import json
import screen_io { ScreenIo }
import terminal
import time
import extra/term_ui as ui
import ./app { App }
import ./demo { Demo }
import ./folder_lock
import ./greenhouse { Greenhouse }
import ./live { Live }
import ./panel { Panel }

// Shows the light that each bed has had today, and when its lamps are needed. FOLDER holds
// greenhouse.json and sensor.log. Without it, this shows a demo of an example greenhouse.
data Options {
  folder: cli.File?,
  demo: time.Date?,  // make up the sky, starting on this date
}

Options is cli.Cli { folder as "FOLDER", demo as "--demo DATE" }

// Late in the winter, the sky supplies enough for the weather to matter.
const usual_demo_date = time.Date { year: 2027, month: 2, day: 24 }

// How long the program has to finish after a signal such as SIGTERM.
const time_to_stop = 5s

fn start(options: Options) -> App {
  folder = options.folder?.path()
    else return start_demo(Greenhouse.example(), options.demo else usual_demo_date)
  house = Greenhouse.parse(io.read("{folder}/greenhouse.json"))
  if options.demo is some(date) { return start_demo(house, date) }

  // If lamps/ can't be used, the panel carries on, and says so on the screen.
  folder_lock.hold("{folder}/lamps", house.has_relay) catch io.Error(_) {}

  now = Clock.now()
  var live = Live.new(folder, now, house.has_relay), panel = Panel.new(house, now)
  live.update(edit panel, now)
  App { panel, source: :live(live) }
}

fn start_demo(house: Greenhouse, date: time.Date) -> App {
  demo = Demo.new(date, Random.below(1_000_000))
  App { panel: Panel.new(house, demo.now), source: :demo(demo) }
}

// Takes over the terminal, runs the view until it ends, and then puts the terminal back.
fn run_on_screen(edit app: App) -> ui.Ending {
  (ending, received) = terminal.full_screen(time_to_stop, screen => with ScreenIo = screen.io() {
    app.begin()
    how = ui.run(edit app, (edit draft, edit provider) => with ui.View = edit provider {
      draft.show()
    })

    // A signal has canceled this task, and a save would otherwise do nothing.
    as_cleanup(() => app.stop())
    how
  })

  // If a signal stopped the program, it exits by that signal once main has returned.
  if received is some(signal) { Signals.exit_with_signal(signal) }
  ending
}

pub fn main() -> u8 {
  options = cli.read<Options>("enough-light") catch e { return cli.report(e) }
  var app = start(options) catch e {
    return match e {
      io.Error(reason) => io.report(2, "enough-light: {reason}")
      json.Error(reason) => io.report(2, "enough-light: greenhouse.json: {reason}")
      folder_lock.Taken(reason) => io.report(1, "enough-light: {reason}")
      greenhouse.Mistake(reason) => io.report(2, "enough-light: greenhouse.json: {reason}")
    }
  }

  ending = run_on_screen(edit app) catch e {
    return io.report(1, "enough-light: can't use the terminal: {e}")
  }

  match ending {
    :quit => 0
    :interrupted => 130  // as a shell reports Ctrl-C
  }
}
