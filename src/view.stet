// What the screen shows, and what each key does.
import unicode
import extra/term_ui as ui
import extra/tui { Style }
import ./app { App, Conflict, Field, Notice, Page }
import ./document { Document }
import ./grammar { Grammar }
import ./review_view

pub fn show(edit app: App) {
  ui.intercept_keys(event => intercept(edit app, event))
  if app.reviewing is none { show_page(edit app) } else { review_view.show(edit app) }
  notice_line(status(app))
  ui.key_help()

  match app.dialog {
    some(:search(listed)) => search_dialog(edit app, copy listed)
    some(:save_as) => save_as_dialog(edit app)
    some(:confirm_quit(pages)) => quit_dialog(edit app, copy pages)
    some(:confirm_overwrite(conflict)) => overwrite_dialog(edit app, conflict)
    none => {}
  }
}

// This sees each key before any page or dialog does, and returns true to keep it from them.
fn intercept(edit app: App, event: tui.Event) -> Bool {
  if is_out_of_place(app, event) { return true }
  app.notice = none

  // Ctrl-C would otherwise quit without asking, even from a dialog.
  is_quit = event is :key(:char('c'), :ctrl)
  if is_quit { ask_to_quit(edit app) }
  is_quit
}

// Such a key does nothing, and doesn't even clear a message.
fn is_out_of_place(app: App, event: tui.Event) -> Bool {
  is_editing = app.reviewing is none and app.dialog is none
  match event {
    // Only a page takes it, as undo. If nothing took it, it would suspend the editor.
    :key(:char('z'), :ctrl) => not is_editing
    :key(:char('r'), :ctrl) => not (is_editing and app.page is :worksheet)
    else => false
  }
}

fn show_page(edit app: App) {
  // These come first, because the text area would take some of the same keys.
  if ui.is_pressed(:char('f'), mods: :ctrl, help: "find/replace") { app.open_search() }
  if ui.is_pressed(:char('n'), mods: :ctrl) { app.find_next() }
  if ui.is_pressed(:char('s'), mods: :ctrl, help: "save") { _ = app.save(app.page) }
  if app.page is :worksheet and ui.is_pressed(:char('r'), mods: :ctrl, help: "save as") {
    app.open_save_as()
  }

  other: Page = if app.page is :endings { :worksheet } else { :endings }
  if ui.is_pressed(:char('t'), mods: :ctrl, help: other.name) { app.page = other }
  if ui.is_pressed(:char('q'), mods: :ctrl, help: "quit") { ask_to_quit(edit app) }

  edit_document(edit app.document(app.page))
}

fn ask_to_quit(edit app: App) {
  if app.reviewing is some(current) and current.review.approved_count() > 0 {
    return app.warn("Finish this first. Enter applies the approved changes, and Escape drops them.")
  }

  unsaved = app.unsaved_pages()
  if unsaved.is_empty() { ui.quit() } else { app.dialog = :confirm_quit(unsaved) }
}

// `document` is the one that Ctrl-S saves. A long name loses its folders before its file.
pub fn title_bar(document: Document, right: Str, heading: Str? = none) {
  style = Style { reverse: true }
  ui.row(gap: 2, padding: (1, 0), style: style, () => {
    ui.with_size(height: :fixed(1), (columns, _) => {
      after = if heading is some(text) { "  {text}" } else { "" }
      room = max(columns - unicode.display_width(after), columns * 2 / 3)
      ui.label(unicode.truncate_start(document.name(), room) + after, style: style)
    })

    ui.label(right, style: style)
  })
}

fn edit_document(edit document: Document) {
  mark = if document.is_modified() { "not saved  " } else { "" }
  title_bar(document, "{mark}line {document.area.line_number()}")
  ui.with_size((columns, rows) => {
    ui.on_event(event => document.area.handle(event, columns, rows))
    ui.canvas((edit frame) => document.area.draw(edit frame))
  })
}

fn status(app: App) -> Notice? {
  if app.dialog is some(:search(_) | :save_as) { return none }  // The dialog shows it.
  app.notice else if app.page is :endings { table_status(app) } else { none }
}

fn table_status(app: App) -> Notice {
  listed = app.grammar() catch mistake {
    return Notice { text: mistake.describe(), is_problem: true }
  }

  endings = listed.ending_count()
  exceptions = listed.exceptions.size.with_noun("exception", "exceptions")
  Notice { text: "{endings.with_noun("ending", "endings")} and {exceptions}", is_problem: false }
}

fn notice_line(notice: Notice?) {
  shown = notice else return ui.label("")
  ui.text(shown.text, style: Style { color: if shown.is_problem { :red } else { :green } })
}

const search_hint =
  "Type each without endings, and a name with its capital. Leave the second empty to only find."

fn search_dialog(edit app: App, listed: Frozen<Grammar>) {
  ui.dialog("search", "Find and replace a noun", width: :fixed(60), gap: 1, () => {
    ui.column(() => {
      if field("sought", "Find", edit app.sought) { ui.focus("replacement") }
      if field("replacement", "Replace with", edit app.replacement) {
        app.submit_search(listed.value)
      }
    })

    if app.notice is none {
      ui.text(search_hint, style: Style { dim: true })
    } else {
      notice_line(app.notice)
    }

    if ui.is_pressed(:escape, help: "go back") { app.dialog = none }
    ui.key_help()
  })
}

fn save_as_dialog(edit app: App) {
  ui.dialog("save as", "Save the worksheet as", width: :fixed(60), gap: 1, () => {
    if field("name", "File name", edit app.new_name) { app.save_as() }
    notice_line(app.notice)
    if ui.is_pressed(:escape, help: "go back") { app.dialog = none }
    ui.key_help()
  })
}

// Returns true at Enter.
fn field(name: Str, title: Str, edit typed: Field) -> Bool {
  var is_entered = false
  ui.row(() => {
    ui.label(title, style: Style { bold: true }, width: :fixed(14))
    is_entered = ui.text_input(name, edit typed.text, history: typed.history)
  })

  is_entered
}

// She may type on without seeing a question. So here and below, the answer that loses work is a key
// that she doesn't edit with.
fn quit_dialog(edit app: App, unsaved: [Page]) {
  ui.dialog("quit", "Save your changes before quitting?", width: :fixed(60), gap: 1, () => {
    ui.text(unsaved.map(page => app.document(page).name()).join("\n"))
    if ui.is_pressed(:char('s'), help: "save") {
      app.dialog = none
      if app.save_all() { ui.quit() }
    }

    if ui.is_pressed(:char('k'), help: "keep a copy") { ui.quit() }
    if ui.is_pressed(:char('d'), mods: :ctrl, help: "discard") {
      app.discarded = unsaved
      ui.quit()
    }

    if ui.is_pressed(:escape, help: "go back") { app.dialog = none }
    ui.key_help()
  })
}

fn overwrite_dialog(edit app: App, conflict: Conflict) {
  (title, warning) = match conflict {
    :changed_on_disk(page) => (
      "The file has changed",
      "Another program has written {app.document(page).name()}. "
        + "Saving would replace what it wrote.",
    )
    :name_taken => (
      "That file exists already",
      "Saving would replace what's in {unicode.trim(app.new_name.text)}.",
    )
  }

  ui.dialog("overwrite", title, gap: 1, () => {
    ui.text(warning)
    if ui.is_pressed(:char('o'), mods: :ctrl, help: "overwrite") { app.overwrite(conflict) }
    if ui.is_pressed(:escape, help: "go back") { app.leave_conflict(conflict) }
    ui.key_help()
  })
}
