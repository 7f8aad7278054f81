// The words of a text, and the kinds of character that come between them.
import unicode

// Some bytes of a text.
pub data Span { start: Size, end: Size } where start <= end

pub fn Span.text_in(self, text: Str) -> Str? { text.slice(@start, @end) }

pub fn is_apostrophe(c: Char) -> Bool { c is '\'' | '’' | '‘' | 'ʼ' | '´' | '`' }

// Endings can follow an apostrophe or a closing quote, as in Ankara'da and “ev”de.
pub fn sets_off_endings(c: Char) -> Bool { is_apostrophe(c) or c is '"' | '”' | '»' }

// Digits and accents count, so that no noun is found inside a longer word.
pub fn is_in_word(c: Char) -> Bool {
  if sets_off_endings(c) or unicode.is_default_ignorable(c) { return false }
  unicode.is_letter(c) or unicode.is_digit(c) or unicode.category(c) is :nonspacing_mark
}

// A character that can't be seen neither begins a word nor ends one.
pub fn words(text: Str) -> List<Span> {
  var spans = List<Span>(), follows_letter = false, continues_word = false
  for (at, c) in unicode.char_indices(text) {
    if unicode.is_default_ignorable(c) { continue }
    is_letter = is_in_word(c)
    if is_letter {
      start = if continues_word and spans.pop() is some(last) { last.start } else { at }
      spans.push(Span { start, end: at + c.utf8_size() })
    }

    continues_word = is_letter or (follows_letter and sets_off_endings(c))
    follows_letter = is_letter
  }

  spans
}

// The rules don't all count the same spaces and line breaks, and that shows in their answers. Most
// use `is_space` and `is_line_break`. One that counts only one of these two says so.
pub const ordinary_space: Char = ' '
pub const line_feed: Char = '\n'

// It's an ordinary or a no-break one, and not a tab.
pub fn is_space(c: Char) -> Bool { c is ' ' | '\u{a0}' | '\u{2007}' | '\u{202f}' }

// These include the breaks that word processors write, such as a vertical tab.
pub fn is_line_break(c: Char) -> Bool { c is '\n'..='\r' | '\u{85}' | '\u{2028}' | '\u{2029}' }

// Whether all that shows here is spaces.
pub fn is_only_spaces(gap: Str) -> Bool {
  gap.chars.all(c => is_space(c) or unicode.is_default_ignorable(c))
}

pub fn ends_sentence(c: Char) -> Bool { c is '.' | '!' | '?' | '…' or is_line_break(c) }
