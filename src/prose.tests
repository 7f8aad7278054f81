fn words_of(text: Str) -> Text {
  words(text).map(span => text[span.start..span.end]).join("|")
}

// Whether the character is a letter, or a mark with a letter on each side.
fn is_inside(chars: [Char], at: Int) -> Bool {
  is_letter = [at - 1, at, at + 1].map(each => chars.get(each) is some('e' | 'ş' | '7'))
  is_letter[1] or (chars.get(at) is some('\'' | '”') and is_letter[0] and is_letter[2])
}

test "punctuation, blanks to fill in and line breaks end a word" {
  expect words_of("Evde, ışık___ (var)…\r\nev-okul") == "Evde|ışık|var|ev|okul"
  expect words_of("") == ""
}

test "an apostrophe or a quote joins only where letters are on both sides" {
  expect words_of("'ev' Ali'nin “ev”de İzmir’e \"su\" a''b") == "ev|Ali'nin|ev”de|İzmir’e|su|a|b"
}

test "digits, accents and foreign letters don't split a word" {
  expect words_of("ev2 s\u{327}ev névé ev\u{ad}lat") == "ev2|s\u{327}ev|névé|ev\u{ad}lat"
}

test "every short text is split where a plain rule splits it" {
  alphabet = "eş7'” …".char_list()
  size = each(0..=6)
  for number in 0..alphabet.size.pow(size) {
    chars = List.filled_by(size, at => alphabet[number / alphabet.size.pow(at) % alphabet.size])
    var expected = List<Span>(), start = 0, end = 0
    for at, c in chars {
      end += c.utf8_size()
      if not is_inside(chars, at) {
        start = end
      } else if not is_inside(chars, at + 1) {
        expected.push(Span { start, end })
      }
    }

    text = Text.from_chars(chars)
    expect (text, words(text)) == (text, expected)
  }
}
