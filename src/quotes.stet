// Tells a closing single quote from an apostrophe, which are written alike.
import unicode
import ./prose { Span, is_apostrophe, is_in_word, is_line_break, ordinary_space }

// Whether an apostrophe in this word is really a closing quote, as in ‘ev’de. It is if a single
// quote opens just before the word, and nothing later on its line closes it.
pub fn closes_single_quote(text: Str, word: Span) -> Bool {
  var before = text[..word.start]
  if before.next_back() is not some('‘' | '\'') or ends_like_word(before) { return false }

  for (offset, c) in unicode.char_indices(text[word.end..]) {
    if is_line_break(c) { break }
    if not is_apostrophe(c) { continue }
    at = word.end + offset
    precedes_word = starts_like_word(text[at + c.utf8_size()..])
    if opens_quote(text[..at], precedes_word) { return true }

    // Between letters, it's the apostrophe of another word. Otherwise it's what closes the quote.
    if not precedes_word { return false }
  }

  true
}

// A mark opens a quote at the start of a word. With no letter next, as in ‘-de’, it does so only
// after an ordinary space, and not after a tab or a no-break space.
fn opens_quote(before: Str, precedes_word: Bool) -> Bool {
  var rest = before
  rest.next_back() == ordinary_space or (precedes_word and not ends_like_word(before))
}

// Here and below, a blank to fill in counts as letters, as in Ankara’___ and ....’da.
fn starts_like_word(text: Str) -> Bool {
  (text.chars.first() is some(first) and (is_in_word(first) or first == '_'))
    or is_dotted_blank(unicode.split_prefix_where(text, c => c is '.' | '…').0)
}

fn ends_like_word(text: Str) -> Bool {
  var rest = text
  (rest.next_back() is some(last) and (is_in_word(last) or last == '_'))
    or is_dotted_blank(unicode.split_suffix_where(text, c => c is '.' | '…').1)
}

// A word processor turns each three dots into one character.
fn is_dotted_blank(dots: Str) -> Bool { dots.count(".") + 3 * dots.count("…") >= 4 }
