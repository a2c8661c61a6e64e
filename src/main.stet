// onstage SCRIPT
//
// Opens a play script, and shows it on the terminal until the user quits.
import cli
import io
import screen_io { ScreenIo }
import terminal
import extra/term_ui as ui
import ./app { App }
import ./casting
import ./view

// Shows who is on stage in a play script, as dialogue or as a chart.
data Options {
  script: cli.File,
  gap: Size = casting.default_gap,  // the spoken words that a costume change needs
}

Options is cli.Cli { script as "SCRIPT", gap as "--gap WORDS" }

type Unreadable { message: LogLine }

fn open(path: Path, gap: Size) -> App {
  source = io.read_text(path) catch e { fail Unreadable { message: "can't read the script: {e}" } }
  App.open(source, gap) catch _ {
    fail Unreadable { message: "the script has no lines or directions" }
  }
}

// A draft that can't be opened leaves the one on the screen as it is.
fn reload(edit app: App, path: Path) {
  var fresh = open(path, app.gap) catch e { return app.notice.add("Not reloaded: {e.message}") }
  fresh.resume_from(app)
  fresh.notice = "Reloaded."
  app = fresh
}

// How long the program has to finish after a signal such as SIGTERM.
const time_to_stop = 5s

// Takes over the terminal, runs the view until it ends, and then puts the terminal back.
fn run_on_screen(edit app: App, path: Path) -> ui.Ending {
  (ending, received) = terminal.full_screen(time_to_stop, screen => with ScreenIo = screen.io() {
    ui.run(edit app, (edit draft, edit provider) => with ui.View = edit provider {
      view.show(edit draft)
      if ui.is_pressed(:char('r')) { reload(edit draft, path) }
    })
  })

  // If a signal stopped the program, it exits by that signal once main has returned.
  if received is some(signal) { Signals.exit_with_signal(signal) }
  ending
}

fn main() -> u8 {
  // The script is never changed.
  claim never uses files except [files.read]

  options = cli.read<Options>("onstage") catch e { return cli.report(e) }
  var app = open(options.script.path(), options.gap) catch e {
    return io.report(1, "onstage: {e.message}")
  }

  ending = run_on_screen(edit app, options.script.path()) catch e {
    return io.report(1, "onstage: can't use the terminal: {e}")
  }

  match ending {
    :quit => 0
    :interrupted => 130  // as a shell reports Ctrl-C
  }
}
