// Where the words and sentences of a text are.
import unicode

// Some bytes of a text.
pub data Span { start: Size, end: Size } where start <= end

pub fn Span.text_in(self, text: Str) -> Str? { text.slice(@start, @end) }

pub fn is_apostrophe(c: Char) -> Bool { c is '\'' | '’' | '‘' | 'ʼ' | '´' | '`' }

// Endings can follow an apostrophe or a closing quote, as in Ankara'da and “ev”de.
pub fn sets_off_endings(c: Char) -> Bool { is_apostrophe(c) or c is '"' | '”' | '»' }

// Digits and accents count, so that no noun is found inside a longer word.
fn is_in_word(c: Char) -> Bool {
  if sets_off_endings(c) { return false }
  unicode.is_letter(c) or unicode.is_digit(c) or unicode.category(c) is :nonspacing_mark
}

// A character that can't be seen neither begins a word nor ends one.
pub fn words(text: Str) -> List<Span> {
  var spans = List<Span>(), follows_letter = false, continues_word = false
  for (at, c) in unicode.char_indices(text) {
    if unicode.is_default_ignorable(c) { continue }
    is_letter = is_in_word(c)
    if is_letter {
      start = if continues_word and spans.pop() is some(last) { last.start } else { at }
      spans.push(Span { start, end: at + c.utf8_size() })
    }

    continues_word = is_letter or (follows_letter and sets_off_endings(c))
    follows_letter = is_letter
  }

  spans
}

fn ends_sentence(c: Char) -> Bool { c is '.' | '!' | '?' | '…' | '\n' }

// Whether a word that starts here would have a capital even if it weren't a name. That's so at the
// start of a sentence, a line, a quotation or an item such as "a)".
pub fn calls_for_capital(text: Str, at: Size) -> Bool {
  (earlier, gap) = unicode.split_suffix_where(text[..at], c => not is_in_word(c))
  earlier.is_empty()
    or gap.ends_with("\"")
    or gap.char_list().any(c => ends_sentence(c) or c is ':' | '“' | '«')
    or (gap.starts_with(")") and not has_open_parenthesis(earlier))
}

fn has_open_parenthesis(text: Str) -> Bool {
  unicode.split_suffix_where(text, c => c is not '(' | ')' | '\n').0.ends_with("(")
}

pub data Sentence { span: Span, is_start_cut: Bool, is_end_cut: Bool }

// A long sentence is cut at a space, no more than `reach` bytes from the word.
pub fn sentence_around(text: Str, word: Span, reach: Size) -> Sentence {
  var start = word.start - text[..word.start].last_bytes(reach).size
  var end = word.end + text[word.end..].first_bytes(reach).size
  var is_start_cut = start > 0, is_end_cut = end < text.size
  gaps = sentence_gaps(text, start, end)
  if gaps.last_where(at => at < word.start) is some(gap) {
    (start, is_start_cut) = (gap + 1, false)
  } else if is_start_cut and text[start..word.start].bytes.find(' ') is some(space) {
    start += space + 1
  }

  if gaps.first_where(at => at >= word.end) is some(gap) {
    (end, is_end_cut) = (gap, false)
  } else if is_end_cut and text[word.end..end].bytes.find_last(' ') is some(space) {
    end = word.end + space
  }

  Sentence { span: Span { start, end }, is_start_cut, is_end_cut }
}

fn sentence_gaps(text: Str, start: Size, end: Size) -> List<Size> {
  var gaps = List<Size>()
  for at in start..end {
    if is_sentence_gap(text, at) { gaps.push(at) }
  }

  gaps
}

// Whether this byte is a line break, or the space after a sentence. "3. ev" means the third house.
fn is_sentence_gap(text: Str, at: Size) -> Bool {
  if text[at] != ' ' { return text[at] == '\n' }
  var before = unicode.split_suffix_where(text[..at], c => sets_off_endings(c)).0
  last = before.next_back() else return false
  ends_sentence(last) and not (last == '.' and before.next_back() is some('0'..='9'))
}
