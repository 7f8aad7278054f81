// What the screen shows, and what each key does.
import extra/term_ui as ui
import extra/tui { Style }
import ./app { App, Notice }
import ./document { Document }

pub fn show(edit app: App) {
  ui.intercept_keys(event => {
    app.notice = none

    // Ctrl-C would otherwise quit without asking, even from a dialog.
    if event is not :key(:char('c'), :ctrl) { return false }
    ask_to_quit(edit app)
    true
  })

  // These come first, because the text area would take some of the same keys.
  if ui.is_pressed(:char('s'), mods: :ctrl, help: "save") { _ = app.save() }
  if ui.is_pressed(:char('q'), mods: :ctrl, help: "quit") { ask_to_quit(edit app) }

  edit_document(edit app.worksheet)
  notice_line(app.notice)
  ui.key_help()

  match app.dialog {
    some(:confirm_quit) => quit_dialog(edit app)
    some(:confirm_overwrite) => overwrite_dialog(edit app)
    none => {}
  }
}

fn ask_to_quit(edit app: App) {
  if app.has_unsaved_work() { app.dialog = :confirm_quit } else { ui.quit() }
}

fn title_bar(left: Str, right: Str) {
  style = Style { reverse: true }
  ui.row(gap: 2, padding: (1, 0), style: style, () => {
    ui.label(left, style: style, width: :fill)
    ui.label(right, style: style)
  })
}

fn edit_document(edit document: Document) {
  mark = if document.is_modified() { "not saved  " } else { "" }
  title_bar(document.name(), "{mark}line {document.area.line_number()}")
  ui.with_size((columns, rows) => {
    ui.on_event(event => document.area.handle(event, columns, rows))
    ui.canvas((edit frame) => document.area.draw(edit frame))
  })
}

fn notice_line(notice: Notice?) {
  shown = notice else return ui.label("")
  ui.text(shown.text, style: Style { color: if shown.is_problem { :red } else { :green } })
}

fn quit_dialog(edit app: App) {
  ui.dialog("quit", "Save your changes before quitting?", width: :fixed(60), () => {
    if ui.is_pressed(:char('s'), help: "save and quit") and app.save() { ui.quit() }
    if ui.is_pressed(:char('d'), help: "discard and quit") { ui.quit() }
    if ui.is_pressed(:escape, help: "go back") { app.dialog = none }
    ui.key_help()
  })
}

fn overwrite_dialog(edit app: App) {
  ui.dialog("overwrite", "The file has changed", gap: 1, () => {
    ui.text(
      "Another program has written {app.worksheet.name()}. Saving would replace what it wrote."
    )
    if ui.is_pressed(:char('o'), help: "overwrite") { _ = app.save(overwrites_changes: true) }
    if ui.is_pressed(:escape, help: "go back") { app.dialog = none }
    ui.key_help()
  })
}
