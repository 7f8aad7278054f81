import ./keys { backspace, ctrl, ctrl_end, down, enter, page_down, page_up, right, up }

const columns = 10
const height = 3

fn after_keys(text: Str, typed: Str) -> TextArea {
  var area = TextArea.new(text), parser = tui.InputParser.new(1024)
  parser.push(typed)
  while parser.next() is some(event) { _ = area.handle(event, columns, height) }
  area
}

fn TextArea.frame(self) -> tui.Frame {
  var frame = tui.Frame.new((columns, height))
  @draw(edit frame)
  frame
}

fn TextArea.shown(self) -> Text {
  @frame().text().lines().map(line => line.trim_end()).join("|")
}

test "typing, Enter, Tab and Backspace change the text" {
  expect after_keys("ev", "ığx{backspace}{enter}\t").text() == "ığ\n\tev"
}

test "a change can be undone and redone" {
  expect after_keys("ev", "bu{ctrl('z')}").text() == "ev"
  expect after_keys("ev", "bu{ctrl('z')}{ctrl('y')}").text() == "buev"
}

test "a long line wraps between words, and Down goes through its rows" {
  area = after_keys("büyük evler güzel", "{right}{down}")
  expect area.shown().starts_with("büyük|evler|güzel") and area.frame().cursor == (1, 1)
}

test "the column is kept past a short line" {
  expect after_keys("okul\n\nşişe", "{right}{right}{down}{down}x").text() == "okul\n\nşixşe"
}

test "the text scrolls only when the cursor would leave the box" {
  text = "1\n2\n3\n4\n5\n6"
  expect after_keys(text, down.repeat(3)).shown() == "2|3|4"
  expect after_keys(text, down.repeat(3) + up.repeat(2)).shown() == "2|3|4"
  expect after_keys(text, down.repeat(3) + up.repeat(3)).shown() == "1|2|3"
  expect after_keys(text, page_down).line_number() == 4
  expect after_keys(text, ctrl_end + page_up).line_number() == 3
}

test "the cursor is always on the screen" (text: Text, events: List<tui.Event>) {
  var area = TextArea.new(text)
  for event in events {
    _ = area.handle(event, columns, height)
    expect area.frame().cursor is some((x, y)) and 0 <= x < columns and 0 <= y < height
  }
}
