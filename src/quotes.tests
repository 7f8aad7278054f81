import ./fixtures { offered, search_for }

// Worksheets are made of such pieces.
const pieces = [
  " ‘Ali’yi",
  " 'Ali'ye",
  " Ali",
  " de",
  "mi",
  " ",
  "-",
  "‘",
  "’",
  "'",
  "”",
  "(",
  ")",
  ", ",
  " ‘-de’",
]

fn drawn_text(picks: [u8]) -> Text { picks.map(pick => pieces[pick % pieces.size]).join("") }

test "a closing single quote isn't dropped as a name's apostrophe" {
  expect offered("Ali", "çocuk", "‘Ali’ye bir ek getir.") == "‘Çocuk’a bir ek getir."
  expect offered("ev", "buzdolabı", "'ev'imde") == "'buzdolabım'da"
}

test "a single quote of several words loses the mark that closes it before an ending" {
  expect offered("Ali", "çocuk", "‘Küçük Ali’yi okuyun.") == "‘Küçük çocuğu okuyun."
}

test "a later mark with no letter after it opens another quote only after an ordinary space" {
  expect offered("Ali", "çocuk", "‘Ali’yi bulun ‘-de’ yazın.") == "‘Çocuk’u bulun ‘-de’ yazın."
  expect offered("Ali", "çocuk", "‘Ali’yi bulun\t‘-de’ yazın.") == "‘Çocuğu bulun\t‘-de’ yazın."
}

test "a closing single quote stays, whatever the next line has" {
  next = each("‘-de’ ekini yazın.", "Ankara’___ geldim.", "Kesme işaretini (’) unutmayın.")
  expect offered("Ali", "çocuk", "Metinde ‘Ali’yi bulun.\n{next}")
    == "Metinde ‘Çocuk’u bulun.\n{next}"
  expect offered("ev", "buzdolabı", "‘ev’imde\n{next}") == "‘buzdolabım’da\n{next}"
}

test "what a word becomes never depends on a later line" (first: List<u8>, later: List<u8>) {
  query = search_for("Ali", "çocuk")
  alone = query.run(drawn_text(first))
  for line_break in ["\n", "\r\n", "\r", "\x0b", "\x0c", "\u{85}", "\u{2028}", "\u{2029}"] {
    expect query.run(drawn_text(first) + line_break + drawn_text(later)).first_items(alone.size)
      == alone
  }
}

test "the apostrophe of a blank neither closes a quote nor opens one" {
  (text, expected) = each(
    ("Metinde ‘Ali’yi bulun. Ankara'..... geldim.", "Metinde ‘Çocuk’u bulun. Ankara'..... geldim."),
    ("‘Ali’yi ___’da gördüm’ dedi.", "‘Çocuğu ___’da gördüm’ dedi."),
    ("___'Ali'yi", "___'Çocuğu"),
  )
  expect offered("Ali", "çocuk", text) == expected
}

test "three dots aren't a blank" {
  dots = each("...", "…")
  expect offered("Ali", "çocuk", "‘Ali’yi gördüm’{dots}") == "‘Çocuğu gördüm’{dots}"
}

test "in telling a quote from an apostrophe, a blank is as good as letters" (runs: List<List<u8>>) {
  query = search_for("Ali", "çocuk")
  text = "{each("‘Ali’yi", "'Ali'yi")} {runs.map(run => drawn_text(run.first_items(2))).join("#")}"
  expected = query.run(text.replace("#", "kır"))[0].choices.value[0].text.words().first()
  for blank in ["_", "___", "....", ".........", "……", "…."] {
    expect query.run(text.replace("#", blank))[0].choices.value[0].text.words().first() == expected
  }
}
