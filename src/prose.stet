// Where the words and sentences of a text are.
import unicode
import ./letters

// Some bytes of a text.
pub data Span { start: Size, end: Size } where start <= end

pub fn Span.text_in(self, text: Str) -> Str? { text.slice(@start, @end) }

pub fn is_apostrophe(c: Char) -> Bool { c is '\'' | '’' | '‘' | 'ʼ' | '´' | '`' }

// Endings can follow an apostrophe or a closing quote, as in Ankara'da and “ev”de.
pub fn sets_off_endings(c: Char) -> Bool { is_apostrophe(c) or c is '"' | '”' | '»' }

// Digits and accents count, so that no noun is found inside a longer word.
fn is_in_word(c: Char) -> Bool {
  if sets_off_endings(c) or unicode.is_default_ignorable(c) { return false }
  unicode.is_letter(c) or unicode.is_digit(c) or unicode.category(c) is :nonspacing_mark
}

// A character that can't be seen neither begins a word nor ends one.
pub fn words(text: Str) -> List<Span> {
  var spans = List<Span>(), follows_letter = false, continues_word = false
  for (at, c) in unicode.char_indices(text) {
    if unicode.is_default_ignorable(c) { continue }
    is_letter = is_in_word(c)
    if is_letter {
      start = if continues_word and spans.pop() is some(last) { last.start } else { at }
      spans.push(Span { start, end: at + c.utf8_size() })
    }

    continues_word = is_letter or (follows_letter and sets_off_endings(c))
    follows_letter = is_letter
  }

  spans
}

// It's an ordinary or a no-break one.
fn is_space(c: Char) -> Bool { c is ' ' | '\u{a0}' | '\u{2007}' | '\u{202f}' }

// Whether all that shows here is spaces.
pub fn is_only_spaces(gap: Str) -> Bool {
  gap.chars.all(c => is_space(c) or unicode.is_default_ignorable(c))
}

// Whether a hyphen joins the word to a letter or ends its line, so that it may be part of another.
pub fn is_broken(text: Str, word: Span) -> Bool {
  var rest =
    unicode.split_prefix_where(text[word.end..], c => unicode.is_default_ignorable(c)).1.chars
  if rest.next() is not some('-' | '\u{2010}' | '\u{2011}') { return false }

  var follows_hyphen = true
  while rest.next() is some(c) {
    if is_space(c) {
      follows_hyphen = false
    } else if not unicode.is_default_ignorable(c) {
      return is_line_break(c) or (follows_hyphen and unicode.is_letter(c) and not is_apostrophe(c))
    }
  }

  true
}

// Whether an apostrophe in this word is really a closing quote, as in ‘ev’de. It is if a single
// quote opens just before the word, and nothing later on its line closes it.
pub fn closes_single_quote(text: Str, word: Span) -> Bool {
  var before = text[..word.start]
  if before.next_back() is not some('‘' | '\'') or ends_like_word(before) { return false }

  for (offset, c) in unicode.char_indices(text[word.end..]) {
    if is_line_break(c) { break }
    if not is_apostrophe(c) { continue }
    at = word.end + offset
    precedes_word = starts_like_word(text[at + c.utf8_size()..])
    opens_another = text[..at].ends_with(" ") or (precedes_word and not ends_like_word(text[..at]))
    if opens_another { return true }
    if not precedes_word { return false }
  }

  true
}

// Here and below, a blank to fill in counts as letters, as in Ankara’___ and ....’da.
fn starts_like_word(text: Str) -> Bool {
  (text.chars.first() is some(first) and (is_in_word(first) or first == '_'))
    or is_dotted_blank(unicode.split_prefix_where(text, c => c is '.' | '…').0)
}

fn ends_like_word(text: Str) -> Bool {
  var rest = text
  (rest.next_back() is some(last) and (is_in_word(last) or last == '_'))
    or is_dotted_blank(unicode.split_suffix_where(text, c => c is '.' | '…').1)
}

// A word processor turns each three dots into one character.
fn is_dotted_blank(dots: Str) -> Bool { dots.count(".") + 3 * dots.count("…") >= 4 }

// These include the breaks that word processors write.
fn is_line_break(c: Char) -> Bool { c is '\n'..='\r' | '\u{85}' | '\u{2028}' | '\u{2029}' }

fn ends_sentence(c: Char) -> Bool { c is '.' | '!' | '?' | '…' or is_line_break(c) }

// Returns whether each of the text's words would have a capital even if it weren't a name. That's
// so at the start of a sentence, a line, a quotation or an item of a list, even after notes.
pub fn calls_for_capitals(text: Str, spans: [Span]) -> List<Bool> {
  var called_for = List<Bool>(), open_notes = List<Note>(), end: Size = 0
  for span in spans {
    var as_written = Gap { word_end: end, has_start: called_for.is_empty() }
    var without_notes = copy as_written
    for (offset, c) in unicode.char_indices(text[end..span.start]) {
      earlier = text[..end + offset]
      if is_line_break(c) { open_notes.clear() }
      if c is '(' | '[' { open_notes.push(Note(c, earlier, without_notes)) }
      as_written.add(c, earlier)
      without_notes.add(c, earlier)
      if open_notes.last()?.closer == c and open_notes.pop() is some(note) {
        if not note.is_label_or_box(earlier) { without_notes = copy note.gap_before }
      }
    }

    called_for.push(as_written.calls_for_capital() or without_notes.calls_for_capital())
    end = span.end
  }

  called_for
}

// What has come since the last word.
data Gap {
  // Where that word ends, so long as only spaces have followed it.
  word_end: Size?,
  // A sentence, a quotation or an item has started.
  has_start: Bool,
  ends_in_quote: Bool = false,
}

// Here and below, `earlier` is all of the text before the character that's being read.
fn Gap.add(edit self, c: Char, earlier: Str) {
  if @has_start or unicode.is_default_ignorable(c) { return }
  @ends_in_quote = is_quotation_mark(c)
  if c == ' ' { return }
  @has_start = ends_sentence(c)
    or c is ':' | '“' | '‘' | '«'
    or ends_item_sign(c, earlier)
    or (@word_end is some(end) and ends_label(earlier[..end], c))
  @word_end = none
}

fn Gap.calls_for_capital(self) -> Bool { @has_start or @ends_in_quote }

// A parenthesis or a square bracket that's still open. What's inside it begins at `start`.
data Note { closer: Char, start: Size, gap_before: Gap }

fn Note.new(opener: Char, earlier: Str, gap: Gap) -> Note {
  // A quotation may begin with a note, as "(Gülerek) Ali geldi" does. A mark that touches the word
  // before it closes one.
  var before_marks = unicode.split_suffix_where(earlier, c => is_quotation_mark(c)).0
  opens_quotation =
    gap.ends_in_quote and before_marks.next_back() is some(last) and not is_in_word(last)
  Note {
    closer: if opener == '(' { ')' } else { ']' },
    start: earlier.size + 1,
    gap_before: Gap { ..gap, has_start: gap.has_start or opens_quotation },
  }
}

// Whether it turns out to be no note, but the start of an item, as (a) and [ ] are.
fn Note.is_label_or_box(self, earlier: Str) -> Bool {
  inside = earlier[@start..]
  if inside == " " { return @closer == ']' }
  not inside.is_empty() and inside.chars.all(c => is_in_word(c)) and is_label(letters.of(inside))
}

fn is_quotation_mark(c: Char) -> Bool {
  sets_off_endings(c)
    or c is '«' | '‹' | '›' | '‘'..='\u{201f}' | '\u{275b}'..='\u{2760}' | '\u{2e42}'
    or c is '「'..='』' | '\u{301d}'..='\u{301f}' | '﹁'..='﹄'
    or c is '\u{ff02}' | '\u{ff07}' | '｢' | '｣'
}

// An arrow or a check box may be typed as several characters.
fn ends_item_sign(c: Char, earlier: Str) -> Bool {
  match c {
    '>' => earlier.ends_with("-") or earlier.ends_with("=")
    '-' => earlier.ends_with("<")
    ']' => earlier.ends_with("[ ")
    else => c == '•' or is_arrow(c) or is_check_box(c) or is_circled_number(c)
  }
}

fn is_arrow(c: Char) -> Bool {
  c is '←'..='⇿' | '▶'..='▻' | '➔' | '➘'..='➯' | '➱'..='➾' | '⟰'..='⟿' | '⤀'..='⥿'
    or c is '⬀'..='⬑' | '⬰'..='⭏' | '⭚'..='⮹' | '\u{1f800}'..='\u{1f8ff}'
}

fn is_check_box(c: Char) -> Bool {
  c is '☐'..='☒' | '■'..='▣' | '◻'..='◾' | '❏'..='❒' | '⬛' | '⬜' | '⮽'
    or c is '✅' | '❎' | '🔲' | '🔳' | '🗳' | '🗵' | '🗷' | '🗹' | '🞎'..='🞓'
}

fn is_circled_number(c: Char) -> Bool {
  c is '①'..='⑳' | '⓪'..='⓿' | '❶'..='➓' | '㉈'..='㉏' | '㉑'..='㉟' | '㊱'..='㊿' | '🄋' | '🄌'
}

// This makes an emoji of the digit before it.
const keycap = '\u{20e3}'

// Whether the mark makes the word before it an item's label, as in "a)", "(b)", "3-" or "[IV]".
fn ends_label(earlier: Str, mark: Char) -> Bool {
  if mark == ')' and not has_open_parenthesis(earlier) { return true }
  if mark is not ')' | ']' | '-' | '–' | '\t' and mark != keycap { return false }
  (_, word) = unicode.split_suffix_where(earlier, c => is_in_word(c) or sets_off_endings(c))
  is_label(letters.of(word))
}

fn is_label(word: [Char]) -> Bool {
  word.size == 1
    or (word.size <= 3 and word.all(c => c.is_digit()))  // A longer number is likely to be a year.
    or word.all(c => c is 'I' | 'V' | 'X' | 'i' | 'v' | 'x')
}

fn has_open_parenthesis(text: Str) -> Bool {
  unicode.split_suffix_where(text, c => c is not '(' | ')' | '\n').0.ends_with("(")
}

pub data Sentence { span: Span, is_start_cut: Bool, is_end_cut: Bool }

// A long sentence is cut at a space, no more than `reach` bytes from the word.
pub fn sentence_around(text: Str, word: Span, reach: Size) -> Sentence {
  var start = word.start - text[..word.start].last_bytes(reach).size
  var end = word.end + text[word.end..].first_bytes(reach).size
  var is_start_cut = start > 0, is_end_cut = end < text.size
  gaps = sentence_gaps(text, start, end)
  if gaps.last_where(each => each.end <= word.start) is some(gap) {
    (start, is_start_cut) = (gap.end, false)
  } else if is_start_cut and text[start..word.start].bytes.find(' ') is some(space) {
    start += space + 1
  }

  if gaps.first_where(each => each.start >= word.end) is some(gap) {
    (end, is_end_cut) = (gap.start, false)
  } else if is_end_cut and text[word.end..end].bytes.find_last(' ') is some(space) {
    end = word.end + space
  }

  Sentence { span: Span { start, end }, is_start_cut, is_end_cut }
}

fn sentence_gaps(text: Str, start: Size, end: Size) -> List<Span> {
  var gaps = List<Span>()
  for (offset, c) in unicode.char_indices(text[start..end]) {
    at = start + offset
    if is_line_break(c) or (c == ' ' and is_sentence_over(text[..at])) {
      gaps.push(Span { start: at, end: at + c.utf8_size() })
    }
  }

  gaps
}

// The dot of a number doesn't count, since "3. ev" means the third house.
fn is_sentence_over(text: Str) -> Bool {
  var before = unicode.split_suffix_where(text, c => sets_off_endings(c)).0
  last = before.next_back() else return false
  ends_sentence(last) and not (last == '.' and before.next_back() is some('0'..='9'))
}
