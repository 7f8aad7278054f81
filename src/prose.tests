fn words_of(text: Str) -> Text {
  words(text).map(span => text[span.start..span.end]).join("|")
}

test "punctuation, blanks to fill in and line breaks end a word" {
  expect words_of("Evde, ışık___ (var)…\r\nev-okul") == "Evde|ışık|var|ev|okul"
  expect words_of("") == ""
}

test "an apostrophe or a quote joins only where letters are on both sides" {
  expect words_of("'ev' Ali'nin “ev”de İzmir’e \"su\" a''b") == "ev|Ali'nin|ev”de|İzmir’e|su|a|b"
}

test "digits, accents and foreign letters don't split a word" {
  expect words_of("ev2 s\u{327}ev névé ev\u{ad}lat") == "ev2|s\u{327}ev|névé|ev\u{ad}lat"
}

fn is_capital_after(text: Str) -> Bool { calls_for_capital(text, text.size) }

test "where a capital is called for" {
  expect is_capital_after(each("", "— ", "Geldi. ", "Başlık\n", "a) ", "Dedi ki: ", "O, \"", "O “"))
  expect not is_capital_after(each("Dün ", "Dün, ", "Dün (salı) ", "\"Gel\" dedi "))
}
