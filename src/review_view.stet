// The screen on which the teacher goes through the matches.
import unicode
import extra/term_ui as ui
import extra/tui { Run, Style }
import ./app { App, Reviewing }
import ./choices { Choice }
import ./preview { Context }
import ./review { Review }
import ./view { title_bar }

const match_columns = [
  ui.TableColumn { title: "Line", width: :fixed(6), align: :right },
  ui.TableColumn { title: "Found", width: :percent(30) },
  ui.TableColumn { title: "Becomes" },
  ui.TableColumn { title: "", width: :fixed(10) },
]

const min_list_rows = 5
const label_width = 6

pub fn show(edit app: App) {
  edit current = app.reviewing else return
  title_bar(
    app.worksheet,
    tally(current.review),
    heading: "{unicode.trim(app.sought.text)} → {unicode.trim(app.replacement.text)}",
  )
  ui.with_size((columns, rows) => {
    current.selected = ui.table_list(
      "matches",
      match_columns,
      current.review.size(),
      current.selected,
      (row, column) => match_cell(current.review, row, column),
    )
    preview_panel(current.review, current.selected, columns, rows - min_list_rows)
  })

  near_miss_line(current.near_misses.value)

  handle_keys(edit app)
}

fn handle_keys(edit app: App) {
  if ui.is_pressed(:char('y'), help: "yes") { app.approve_selected() }
  edit current = app.reviewing else return
  if ui.is_pressed(:char('n'), help: "no") { current.decide(:skipped) }
  if ui.is_pressed(:char('a'), help: "yes to all") { current.approve_all() }
  for choice in 0..min(current.review.choice_count(current.selected), 9) {
    if ui.is_pressed(:char(Char(u8('1' + choice)))) { current.decide(:approved(choice)) }
  }

  if ui.is_pressed(:right) { current.cycle_choice(1) }
  if ui.is_pressed(:left) { current.cycle_choice(-1) }
  if ui.is_pressed(:enter, help: "apply") { _ = app.apply_review() }
  if ui.is_pressed(:char('s'), mods: :ctrl) and app.apply_review() { _ = app.save(:worksheet) }
  if ui.is_pressed(:escape, help: "cancel") { app.cancel_review() }
}

fn tally(review: Review) -> Text {
  "{review.approved_count()} of {review.size()} approved, {review.open_count()} to decide"
}

fn near_miss_line(words: [Text]) {
  if words.is_empty() { return }
  ui.with_size(height: :fixed(1), (columns, _) => {
    shown = words.first_items(columns).join(", ")
    ui.label("Not matched ({words.size}): {shown}", style: Style { dim: true })
  })
}

fn match_cell(review: Review, row: Size, column: Size) {
  found = review.matches.value[row]
  match column {
    0 => ui.label("{found.line_number}", align: :right)
    1 => ui.label(review.original(row))
    2 if review.decisions[row] is :approved(_) => ui.label(review.outcome(row))
    2 => ui.label(found.choices.value.map(choice => choice.text).join(" / "))
    else => match review.decisions[row] {
      :approved(_) => ui.label("✓ approved", style: Style { color: :green })
      :skipped => ui.label("✗ skipped", style: Style { dim: true })
      :open if review.choice_count(row) > 1 => ui.label("? choose", style: Style { color: :yellow })
      :open if found.is_broken => ui.label("? check", style: Style { color: :yellow })
      :open => ui.label("")
    }
  }
}

// Shows the sentence as it is, and as it would be with each choice.
fn preview_panel(review: Review, at: Size, columns: Size, rows: Int) {
  choices = review.matches.value[at].choices.value
  reach = sentence_reach(choices, columns, rows)
  title = if choices.size > 1 { "Which do you mean? Press its number" } else { "Preview" }
  ui.panel(title, padding: (1, 0), () => {
    sentence("Now", preview.as_written(review, at, reach), review.original(at), :red)
    context = preview.as_approved(review, at, reach)
    for index, choice in choices {
      name = if choices.size > 1 { "{index + 1}" } else { "New" }
      mark = if review.decisions[at] == :approved(index) { " ✓" } else { "" }
      sentence(name + mark, context, choice.text, :green)
      labeled("", [Run { text: analyses_of(choice), style: Style { dim: true } }])
    }
  })
}

// Returns how much of the sentence fits on each side of the word, with every choice in view.
fn sentence_reach(offered: [Choice], columns: Size, rows: Int) -> Size {
  // The ragged ends of the rows need room too.
  width = max(columns - label_width - 4 - 5, 1)

  // The border takes two rows, and each choice's analyses are given at least two.
  analysis_rows = offered.sum(choice => max(analyses_of(choice).char_count().ceil_div(width), 2))
  rows_each = max((rows - 2 - analysis_rows) / (offered.size + 1), 1)
  longest = offered.map(choice => choice.text.char_count()).max() else panic("a match has a choice")
  max((rows_each * width - max(longest, 15)) / 2, 0)
}

fn analyses_of(choice: Choice) -> Text { choice.reasons.join("  or  ") }

fn sentence(name: Str, context: Context, word: Str, color: tui.Color) {
  labeled(name, [
    Run { text: context.before },
    Run { text: word, style: Style { color, bold: true, underline: true } },
    Run { text: context.after },
  ])
}

fn labeled(name: Str, take runs: List<Run>) {
  ui.row(() => {
    ui.label(name, style: Style { bold: true }, width: :fixed(label_width))
    ui.styled_text(runs, width: :fill)
  })
}
