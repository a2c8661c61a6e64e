// onstage SCRIPT
//
// Opens a play script. Shows it on the terminal until the user quits, or saves its casting plan.
import cli
import io
import screen_io { ScreenIo }
import terminal
import extra/term_ui as ui
import ./app { App }
import ./doubling
import ./sheet
import ./view

// Shows who is on stage in a play script, as dialogue or as a chart.
data Options {
  script: cli.File,
  gap: Size = doubling.default_gap,  // the spoken words that a costume change needs
  sheet: cli.File?,  // save the casting plan in FILE as plain text, and don't open the screen
}

Options is cli.Cli {
  script as "SCRIPT", gap as "--gap WORDS", sheet as "--sheet FILE"
}

type Unreadable { message: LogLine }

fn open(path: Path, gap: Size) -> App {
  source = io.read_text(path) catch e { fail Unreadable { message: "can't read the script: {e}" } }
  App.open(source, gap) catch _ {
    fail Unreadable { message: "the script has no lines or directions" }
  }
}

// A draft that can't be opened leaves the one on the screen as it is.
fn reload(edit app: App, path: Path) {
  var fresh = open(path, app.gap) catch e { return app.notice.add("Not reloaded: {e.message}") }
  fresh.resume_from(app)
  fresh.notice = "Reloaded."
  app = fresh
}

// A sheet is added to what one of these has, even if it's redirected to a file.
const standard_streams = [
  "/dev/stdout", "/dev/fd/1", "/proc/self/fd/1", "/dev/stderr", "/dev/fd/2", "/proc/self/fd/2",
]

// Whether saving here would destroy a file that holds anything other than an earlier sheet.
fn holds_other_work(path: Path) -> Bool {
  if standard_streams.has(path.display()) { return false }
  found = io.stat(path) else return false
  if found.kind is not :file or found.size == 0 { return false }
  not sheet.is_sheet(io.open(path).into_reader())
}

// Replaces the file all at once or not at all, and returns the exit status.
fn save_sheet(app: App, script: Path, path: Path) -> u8 {
  // Only a file that was found not to be the script, and to hold no other work, is written.
  claim never uses files except [files.read, io.save_or_print]
  claim before io.save_or_print(out, _) {
    out is some(file)
      and io.is_same_file(script, file) returned false
      and holds_other_work(file) returned false
  }

  // Either the sheet was saved, or the user is told.
  claim if result == 0 { io.save_or_print returned _ } else { result == 1 and io.report called }

  {
    if io.is_same_file(script, path) {
      return io.report(1, "onstage: can't write the sheet: it would replace the script")
    }

    // Casting can take seconds, so the file is looked at after that.
    text = sheet.text(app)
    if holds_other_work(path) {
      return io.report(
        1,
        "onstage: can't write the sheet: it would replace a file that isn't an earlier sheet",
      )
    }

    io.save_or_print(path, add => add(text))
  } catch e {
    return io.report(1, "onstage: can't write the sheet: {e}")
  }

  0
}

// How long the program has to finish after a signal such as SIGTERM.
const time_to_stop = 5s

// Takes over the terminal, runs the view until it ends, and then puts the terminal back.
fn run_on_screen(edit app: App, path: Path) -> ui.Ending {
  (ending, received) = terminal.full_screen(time_to_stop, screen => with ScreenIo = screen.io() {
    ui.run(edit app, (edit draft, edit provider) => with ui.View = edit provider {
      view.show(edit draft)
      if ui.is_pressed(:char('r')) { reload(edit draft, path) }
    })
  })

  // If a signal stopped the program, it exits by that signal once main has returned.
  if received is some(signal) { Signals.exit_with_signal(signal) }
  ending
}

fn main() -> u8 {
  // Nothing is written but the sheet, and that only with --sheet and once the script has opened.
  claim never uses files except [files.read, save_sheet]
  claim before save_sheet(_, script, _) {
    open(script) returned _ and any cli.read<Options>(_) returned given { given.sheet is not none }
  }

  claim every save_sheet(_, _, _) returned status { result == status }

  options = cli.read<Options>("onstage") catch e { return cli.report(e) }
  var app = open(options.script.path(), options.gap) catch e {
    return io.report(1, "onstage: {e.message}")
  }

  if options.sheet is some(file) { return save_sheet(app, options.script.path(), file.path()) }

  ending = run_on_screen(edit app, options.script.path()) catch e {
    return io.report(1, "onstage: can't use the terminal: {e}")
  }

  match ending {
    :quit => 0
    :interrupted => 130  // as a shell reports Ctrl-C
  }
}
