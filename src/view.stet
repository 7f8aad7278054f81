// What the screen shows, and what each key does.
import extra/term_ui as ui
import extra/tui { Style }
import ./app { App, Notice, Page }
import ./document { Document }

pub fn show(edit app: App) {
  ui.intercept_keys(event => {
    app.notice = none

    // Ctrl-C would otherwise quit without asking, even from a dialog.
    if event is not :key(:char('c'), :ctrl) { return false }
    ask_to_quit(edit app)
    true
  })

  // These come first, because the text area would take some of the same keys.
  if ui.is_pressed(:char('s'), mods: :ctrl, help: "save") { _ = app.save(app.page) }
  is_on_table = app.page is :endings
  if ui.is_pressed(
    :char('t'),
    mods: :ctrl,
    help: if is_on_table { "worksheet" } else { "endings" },
  ) {
    app.page = if is_on_table { :worksheet } else { :endings }
  }

  if ui.is_pressed(:char('q'), mods: :ctrl, help: "quit") { ask_to_quit(edit app) }

  edit_document(edit app.document(app.page))
  notice_line(app.notice else if is_on_table { table_status(app) } else { none })
  ui.key_help()

  match app.dialog {
    some(:confirm_quit) => quit_dialog(edit app)
    some(:confirm_overwrite(page)) => overwrite_dialog(edit app, page)
    none => {}
  }
}

fn ask_to_quit(edit app: App) {
  if app.unsaved_pages().is_empty() { ui.quit() } else { app.dialog = :confirm_quit }
}

fn title_bar(left: Str, right: Str) {
  style = Style { reverse: true }
  ui.row(gap: 2, padding: (1, 0), style: style, () => {
    ui.label(left, style: style, width: :fill)
    ui.label(right, style: style)
  })
}

fn edit_document(edit document: Document) {
  mark = if document.is_modified() { "not saved  " } else { "" }
  title_bar(document.name(), "{mark}line {document.area.line_number()}")
  ui.with_size((columns, rows) => {
    ui.on_event(event => document.area.handle(event, columns, rows))
    ui.canvas((edit frame) => document.area.draw(edit frame))
  })
}

fn table_status(app: App) -> Notice {
  listed = app.grammar() catch mistake {
    return Notice { text: "Line {mistake.line_number}: {mistake.reason}", is_problem: true }
  }

  endings = listed.plurals.size + listed.possessives.size + listed.cases.size
  exceptions = listed.exceptions.size.with_noun("exception", "exceptions")
  Notice { text: "{endings.with_noun("ending", "endings")} and {exceptions}", is_problem: false }
}

fn notice_line(notice: Notice?) {
  shown = notice else return ui.label("")
  ui.text(shown.text, style: Style { color: if shown.is_problem { :red } else { :green } })
}

fn quit_dialog(edit app: App) {
  ui.dialog("quit", "Save your changes before quitting?", width: :fixed(60), gap: 1, () => {
    ui.text(app.unsaved_pages().map(page => app.document(page).name()).join("\n"))
    if ui.is_pressed(:char('s'), help: "save and quit") and app.save_all() { ui.quit() }
    if ui.is_pressed(:char('d'), help: "discard and quit") { ui.quit() }
    if ui.is_pressed(:escape, help: "go back") { app.dialog = none }
    ui.key_help()
  })
}

fn overwrite_dialog(edit app: App, page: Page) {
  ui.dialog("overwrite", "The file has changed", gap: 1, () => {
    ui.text(
      "Another program has written {app.document(page).name()}. Saving would replace what it wrote."
    )
    if ui.is_pressed(:char('o'), help: "overwrite") { _ = app.save(page, overwrites_changes: true) }
    if ui.is_pressed(:escape, help: "go back") { app.dialog = none }
    ui.key_help()
  })
}
