// mend FILE [--endings TABLE]
//
// A Turkish text editor whose find and replace rebuilds a noun's endings to suit the new word.
import cli
import io
import printf
import screen_io { ScreenIo }
import settings
import terminal
import extra/term_ui as ui
import ./app { App }
import ./document { Document }
import ./grammar
import ./rescue
import ./view

// Edits a Turkish text, and replaces nouns together with their endings.
data Options {
  file: cli.File,
  endings: cli.File?,  // use this table of endings, and not ~/.config/mend/endings.txt
}

Options is cli.Cli { file as "FILE", endings as "--endings TABLE" }

// A file is written only by a save, or as a copy of unsaved work.
claim never uses files except [files.read, Document.save, rescue.keep]

// How long the program has to finish after a signal such as SIGTERM.
const time_to_stop = 5s

fn config_folder() -> Path {
  settings.path("XDG_CONFIG_HOME/mend")
    else settings.path("HOME/.config/mend")
    else fail settings.invalid("HOME", "it isn't set")
}

fn open_endings(named: cli.File?) -> Document {
  if named is some(file) { return Document.open(file.path(), grammar.standard_text) }
  folder = config_folder()
  Document.open("{folder}/endings.txt", grammar.standard_text, folder)
}

fn open(options: Options) -> App {
  App.new(Document.open(options.file.path(), ""), open_endings(options.endings))
}

// Takes over the terminal, runs the view until it ends, and then puts the terminal back.
fn run_on_screen(edit app: App) -> ui.Ending {
  // With the mouse left to the terminal, text can be selected and copied as usual.
  options = ui.Options { uses_mouse: false }
  (ending, received) = terminal.full_screen(time_to_stop, screen => with ScreenIo = screen.io() {
    ui.run(edit app, options, (edit draft, edit provider) => with ui.View = edit provider {
      view.show(edit draft)
    })
  })

  // If a signal stopped the program, it exits by that signal once main has returned.
  if received is some(signal) { Signals.exit_with_signal(signal) }
  ending
}

// Approved changes count as work, even if they hadn't been applied yet.
fn keep_unsaved_work(edit app: App) {
  _ = app.apply_review()
  for page in app.unsaved_pages() {
    if app.discarded.has(page) { continue }
    unsaved = app.document(page)
    kept = rescue.keep(unsaved) catch e {
      Log.line("mend: can't keep a copy of {unsaved.name()}, so it's printed instead: {e}")
      for line in unsaved.area.text().lines() { Console.print(printable(line)) }
      continue
    }

    Log.line("mend: {unsaved.name()} wasn't saved, so there's a copy in {kept.display()}")
  }
}

fn printable(line: Str) -> Text {
  line.split('\t').map(part => printf.replace_control_chars(part)).join("\t")
}

fn main() -> u8 {
  options = cli.read<Options>("mend") catch e { return cli.report(e) }
  var app = open(options) catch e { return io.report(1, "mend: {e}") }
  if rescue.reminder() is some(reminder) { app.warn(reminder) }
  if options.endings is not none and not app.endings.has_file() {
    app.also_warn("{app.endings.name()} wasn't found, so the standard table is in use.")
  }

  ending = run_on_screen(edit app) catch e {
    keep_unsaved_work(edit app)
    return io.report(1, "mend: can't use the terminal: {e}")
  }

  keep_unsaved_work(edit app)
  if ending is :quit { 0 } else { 130 }
}
