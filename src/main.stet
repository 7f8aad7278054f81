// mend FILE
//
// A Turkish text editor whose find and replace rebuilds a noun's endings to suit the new word.
import cli
import io
import screen_io { ScreenIo }
import terminal
import extra/term_ui as ui
import ./app { App }
import ./document { Document }
import ./view

// Edits a Turkish text, and replaces nouns together with their endings.
data Options { file: cli.File }

Options is cli.Cli { file as "FILE" }

// How long the program has to finish after a signal such as SIGTERM.
const time_to_stop = 5s

// Takes over the terminal, runs the view until it ends, and then puts the terminal back.
fn run_on_screen(edit app: App) -> ui.Ending {
  // With the mouse left to the terminal, text can be selected and copied as usual.
  options = ui.Options { uses_mouse: false }
  (ending, received) = terminal.full_screen(time_to_stop, screen => with ScreenIo = screen.io() {
    ui.run(edit app, options, (edit draft, edit provider) => with ui.View = edit provider {
      view.show(edit draft)
    })
  })

  // If a signal stopped the program, it exits by that signal once main has returned.
  if received is some(signal) { Signals.exit_with_signal(signal) }
  ending
}

fn main() -> u8 {
  options = cli.read<Options>("mend") catch e { return cli.report(e) }
  worksheet = Document.open(options.file.path(), "") catch e { return io.report(1, "mend: {e}") }
  var app = App.new(worksheet)
  ending = run_on_screen(edit app) catch e {
    return io.report(1, "mend: can't use the terminal: {e}")
  }

  match ending {
    :quit => 0
    :interrupted => 130
  }
}
