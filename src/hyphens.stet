// Words that a hyphen breaks, as in ev-ler-de.
import unicode
import ./prose { Span, is_apostrophe, is_line_break, is_space }

// Whether a hyphen joins the word to a letter or ends its line, so that it may be part of another.
pub fn is_broken(text: Str, word: Span) -> Bool {
  var rest =
    unicode.split_prefix_where(text[word.end..], c => unicode.is_default_ignorable(c)).1.chars
  if rest.next() is not some('-' | '\u{2010}' | '\u{2011}') { return false }

  var follows_hyphen = true
  while rest.next() is some(c) {
    if is_space(c) {
      follows_hyphen = false
    } else if not unicode.is_default_ignorable(c) {
      return is_line_break(c) or (follows_hyphen and unicode.is_letter(c) and not is_apostrophe(c))
    }
  }

  true
}
