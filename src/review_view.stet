// The screen on which the teacher goes through the matches.
import unicode
import extra/term_ui as ui
import extra/tui { Style }
import ./app { App, Reviewing }
import ./review { Review }
import ./view { title_bar }

const match_columns = [
  ui.TableColumn { title: "Line", width: :fixed(6), align: :right },
  ui.TableColumn { title: "Found", width: :percent(30) },
  ui.TableColumn { title: "Becomes" },
  ui.TableColumn { title: "", width: :fixed(10) },
]

pub fn show(edit app: App) {
  edit current = app.reviewing else return
  title_bar(
    "{unicode.trim(app.sought.text)} → {unicode.trim(app.replacement.text)}",
    tally(current.review),
  )
  current.selected = ui.table_list(
    "matches",
    match_columns,
    current.review.size(),
    current.selected,
    (row, column) => match_cell(current.review, row, column),
  )

  if ui.is_pressed(:char('n'), help: "no") { current.decide(:skipped) }
  if ui.is_pressed(:char('a'), help: "all without a choice") { current.review.approve_all() }
  for choice in 0..min(current.review.choice_count(current.selected), 9) {
    if ui.is_pressed(:char(Char(u8('1' + choice)))) { current.decide(:approved(choice)) }
  }

  if ui.is_pressed(:right) { current.cycle_choice(1) }
  if ui.is_pressed(:left) { current.cycle_choice(-1) }
  if ui.is_pressed(:char('y'), help: "yes") { app.approve_selected() }
  if ui.is_pressed(:enter, help: "apply") { _ = app.apply_review() }
  if ui.is_pressed(:char('s'), mods: :ctrl) and app.apply_review() { _ = app.save(:worksheet) }
  if ui.is_pressed(:escape, help: "cancel") { app.cancel_review() }
}

fn tally(review: Review) -> Text {
  "{review.approved_count()} of {review.size()} approved, {review.open_count()} to decide"
}

fn match_cell(review: Review, row: Size, column: Size) {
  found = review.matches.value[row]
  match column {
    0 => ui.label("{found.line_number}", align: :right)
    1 => ui.label(review.original(row))
    2 if review.decisions[row] is :approved(_) => ui.label(review.outcome(row))
    2 => ui.label(found.choices.value.map(choice => choice.text).join(" / "))
    else => match review.decisions[row] {
      :approved(_) => ui.label("✓ approved", style: Style { color: :green })
      :skipped => ui.label("✗ skipped", style: Style { dim: true })
      :open if review.choice_count(row) > 1 => ui.label("? choose", style: Style { color: :yellow })
      :open => ui.label("")
    }
  }
}
