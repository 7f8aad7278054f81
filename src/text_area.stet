// A text that's edited in a box on the screen. tui.Editor keeps the text, the cursor and the undo
// steps, and this adds wrapping and scrolling.
import unicode
import extra/tui

pub type TextArea {
  editor: tui.Editor,
  // Where the first row began at the last key. The text may have changed since.
  top: Size = 0,
  // The column that Up and Down keep to, even past a row that's too short for it.
  goal_column: Size? = none,
  // This stays true even if the edits are undone.
  pub readonly was_edited: Bool = false,
}

// The bytes of the text that one row of the screen shows, with its line break if it has one.
data Row { start: Size, end: Size }

pub fn TextArea.new(text: Str) -> TextArea {
  var editor = tui.Editor.with_text(text, [])
  editor.set_cursor(0)
  TextArea { editor }
}

pub fn TextArea.text(self) -> Text { @editor.text() }

pub fn TextArea.cursor(self) -> Size { @editor.before_cursor.size }

pub fn TextArea.line_number(self) -> Int { @editor.before_cursor.count("\n") + 1 }

pub fn TextArea.move_to(edit self, offset: Size) {
  @editor.set_cursor(offset)
  @goal_column = none
}

pub fn TextArea.move_to_line(edit self, line_number: Int) {
  @move_to(@text().split_inclusive('\n').first_items(line_number - 1).sum(line => line.size))
}

// This is one step to undo.
pub fn TextArea.set_text(edit self, text: Str, cursor: Size) {
  claim @text() == text

  @editor.set_text(text[..cursor], text[cursor..])
  @goal_column = none
  @was_edited = true
}

// Returns false for an event that means nothing here.
pub fn TextArea.handle(edit self, event: tui.Event, columns: Size, height: Size) -> Bool {
  text = @text()
  @top = @first_visible(text, columns, height)
  goal = @goal_column.take()
  match event {
    :key(:up, :plain) => @move_by_rows(text, -1, columns, goal)
    :key(:down, :plain) => @move_by_rows(text, 1, columns, goal)
    :key(:page_up, :plain) => @move_by_rows(text, -height, columns, goal)
    :key(:page_down, :plain) => @move_by_rows(text, height, columns, goal)
    :key(:home, :ctrl) => @move_to(0)
    :key(:end, :ctrl) => @move_to(text.size)
    :key(:enter, :plain) => _ = @editor.handle_event(:key(:enter, :alt))
    :key(:tab, :plain) => _ = @editor.handle_event(:paste("\t"))
    :key(:char('z'), :ctrl) => _ = @editor.undo()
    :key(:char('y'), :ctrl) => _ = @editor.redo()
    else => if not @editor.handle_event(event) { return false }
  }

  @was_edited = @was_edited or @text() != text
  true
}

pub fn TextArea.draw(self, edit frame: tui.Frame) {
  text = @text()
  top = @first_visible(text, frame.columns, frame.rows)
  for y, row in rows_from(text, top, frame.columns, frame.rows) {
    frame.put(0, y, tui.without_line_break(text[row.start..row.end]), tui.Style {})
    if row.start <= @cursor() <= row.end {
      frame.cursor = (min(tui.display_width(text[row.start..@cursor()]), frame.columns - 1), y)
    }
  }
}

// Returns where the first row begins, after scrolling as little as keeps the cursor in view.
fn TextArea.first_visible(self, text: Str, columns: Size, height: Size) -> Size {
  if height == 0 { return @top }
  rows = rows_up_to(text, @cursor(), columns, height)
  (rows.last_where(row => row.start <= @top) else rows[0]).start
}

fn TextArea.move_by_rows(edit self, text: Str, distance: Int, columns: Size, goal: Size?) {
  count = distance.abs() + 1
  rows = if distance < 0 {
    rows_up_to(text, @cursor(), columns, count).reversed()
  } else {
    rows_from(text, @cursor(), columns, count)
  }

  column = goal else tui.display_width(text[rows[0].start..@cursor()])
  @move_to(offset_at(text, rows[rows.size - 1], column))
  @goal_column = column
}

// Returns the last place in the row that isn't to the right of the column.
fn offset_at(text: Str, row: Row, column: Size) -> Size {
  var offset = row.start
  for grapheme in unicode.graphemes(text[row.start..row.end]) {
    next = offset + grapheme.size
    is_next_row = next == row.end and (next < text.size or grapheme.ends_with("\n"))
    if is_next_row or tui.display_width(text[row.start..next]) > column { break }
    offset = next
  }

  offset
}

// Returns at most `count` rows, of which the first holds the offset.
fn rows_from(text: Str, offset: Size, columns: Size, count: Size) -> List<Row> {
  var rows = List<Row>(), next = offset
  while rows.size < count and next <= text.size {
    (start, end) = line_around(text, next)
    line = wrap_line(text, start, end, columns)
    rows.extend(line[line.count(row => row.start <= next) - 1..])
    next = end + 1
  }

  rows.truncate(count)
  rows
}

// Returns at most `count` rows, of which the last holds the offset.
fn rows_up_to(text: Str, offset: Size, columns: Size, count: Size) -> List<Row> {
  var rows = List<Row>(), next: Int = offset
  while rows.size < count and next >= 0 {
    (start, end) = line_around(text, next)
    rows = wrap_line(text, start, end, columns).filter(row => row.start <= next) + rows
    next = start - 1
  }

  copy rows.last_items(count)
}

// Returns where the line starts, and where its line break is or the text ends.
fn line_around(text: Str, offset: Size) -> (Size, Size) {
  start = (text.bytes[..offset].find_last('\n') else -1) + 1
  (start, offset + text.bytes[offset..].find_or_end('\n'))
}

// The last column is left free for the cursor.
fn wrap_line(text: Str, start: Size, end: Size, columns: Size) -> List<Row> {
  line = text[start..min(end + 1, text.size)]
  var rows = List<Row>(), at = start
  for runs in tui.wrap([tui.Run { text: line }], max(columns - 1, 1)) {
    size = runs.sum(run => run.text.size)
    if size > 0 { rows.push(Row { start: at, end: at + size }) }
    at += size
  }

  if rows.is_empty() { [Row { start, end }] } else { rows }
}
