fn mistake_in(text: Str) -> Text {
  _ = parse(text) catch mistake { return "{mistake.line_number}: {mistake.reason}" }
  "none"
}

test "the standard table has every person and case" {
  grammar = parse(standard_text)
  expect (grammar.plurals.size, grammar.possessives.size, grammar.cases.size) == (1, 6, 6)
  expect grammar.possessives.filter(ending => ending.takes_n).map(ending => ending.name)
    == ["his, her, its", "their"]
  expect grammar.cases[2].after_n == pattern.parse("nDA")
}

test "comments, blank lines and Windows line breaks are passed over" {
  grammar = parse("# çoğul\r\n\r\n[plural]\r\n  çoğul|lAr # ekler\r\n")
  expect grammar.plurals.map(ending => ending.name) == ["çoğul"]
}

test "a mistake is reported with its line" {
  expect mistake_in("plural | lAr") == "1: begin with a heading, such as [plural]"
  expect mistake_in("\n[plurals]").starts_with("2: the headings are [plural], [possessive], [case]")
  expect mistake_in("[case]\nDA") == "2: write name | ending, or name | ending | notes"
  expect mistake_in("[case]\nat | D A") == "2: 'D A' isn't an ending like lAr or (y)I"
  expect mistake_in("[case]\nat | DA | nDA, nA") == "2: 'nA' can't be a note here"
  expect mistake_in("[plural]\nmany | lAr | takes n") == "2: 'takes n' can't be a note here"
}

test "a mistake in a note about -ki or 'to be' is reported" {
  expect mistake_in("[case]\nof | (n)In | not before we are")
    == "2: 'we are' isn't an ending like lAr or (y)I"
  expect mistake_in("[ki]\nthe one | ki | takes ki") == "2: 'takes ki' can't be a note here"
  expect mistake_in("[to be]\nis | DIr | nDIr") == "2: 'nDIr' can't be a note here"
}

test "a mistake in an exception is reported" {
  expect mistake_in("[exceptions]\nsaat") == "2: write noun | notes"
  expect mistake_in("[exceptions]\nsaat | fronts") == "2: 'fronts' can't be a note here"
  expect mistake_in("[exceptions]\nsaat | front, back") == "2: 'back' can't be a note here"
  expect mistake_in("[exceptions]\nsaat | front\nSAAT | back") == "3: 'SAAT' has a row already"
  expect mistake_in("[exceptions]\nsu | s y-") == "2: 's y' isn't one word in Turkish letters"
  expect mistake_in("[exceptions]\nsoyadı | compound of soyad")
    == "2: no possessive above has the note 'ends compounds'"
  expect mistake_in("{standard_text}huzurevi | compound of huzur").ends_with("that makes 'huzuru'")
}

test "any row is either read or reported" (section: Section, cells: List<Text>) {
  _ = mistake_in("{section.heading()}\n{cells.join("|")}")
}
