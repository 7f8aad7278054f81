// What the screen shows, and what each key does.
import extra/term_ui as ui
import extra/tui { Style }
import ./app { App }
import ./text_area { TextArea }

pub fn show(edit app: App) {
  // These come first, because the text area would take some of the same keys.
  if ui.is_pressed(:char('q'), mods: :ctrl, help: "quit") { ui.quit() }

  title_bar(app.name, "line {app.worksheet.line_number()}")
  edit_text(edit app.worksheet)
  ui.key_help()
}

fn title_bar(left: Str, right: Str) {
  style = Style { reverse: true }
  ui.row(gap: 2, padding: (1, 0), style: style, () => {
    ui.label(left, style: style, width: :fill)
    ui.label(right, style: style)
  })
}

fn edit_text(edit area: TextArea) {
  ui.with_size((columns, rows) => {
    ui.on_event(event => area.handle(event, columns, rows))
    ui.canvas((edit frame) => area.draw(edit frame))
  })
}
