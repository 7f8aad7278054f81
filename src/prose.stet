// Where the words and sentences of a text are.
import unicode
import ./letters

// Some bytes of a text.
pub data Span { start: Size, end: Size } where start <= end

pub fn Span.text_in(self, text: Str) -> Str? { text.slice(@start, @end) }

pub fn is_apostrophe(c: Char) -> Bool { c is '\'' | '’' | '‘' | 'ʼ' | '´' | '`' }

// Endings can follow an apostrophe or a closing quote, as in Ankara'da and “ev”de.
pub fn sets_off_endings(c: Char) -> Bool { is_apostrophe(c) or c is '"' | '”' | '»' }

// Digits and accents count, so that no noun is found inside a longer word.
pub fn is_in_word(c: Char) -> Bool {
  if sets_off_endings(c) or unicode.is_default_ignorable(c) { return false }
  unicode.is_letter(c) or unicode.is_digit(c) or unicode.category(c) is :nonspacing_mark
}

// A character that can't be seen neither begins a word nor ends one.
pub fn words(text: Str) -> List<Span> {
  var spans = List<Span>(), follows_letter = false, continues_word = false
  for (at, c) in unicode.char_indices(text) {
    if unicode.is_default_ignorable(c) { continue }
    is_letter = is_in_word(c)
    if is_letter {
      start = if continues_word and spans.pop() is some(last) { last.start } else { at }
      spans.push(Span { start, end: at + c.utf8_size() })
    }

    continues_word = is_letter or (follows_letter and sets_off_endings(c))
    follows_letter = is_letter
  }

  spans
}

// The rules don't all count the same spaces and line breaks, and that shows in their answers. Most
// use `is_space` and `is_line_break`. One that counts only one of these two says so.
pub const ordinary_space: Char = ' '
pub const line_feed: Char = '\n'

// It's an ordinary or a no-break one, and not a tab.
pub fn is_space(c: Char) -> Bool {
  c is prose.ordinary_space | '\u{a0}' | '\u{2007}' | '\u{202f}'
}

// These include the breaks that word processors write, such as a vertical tab.
pub fn is_line_break(c: Char) -> Bool { c is '\n'..='\r' | '\u{85}' | '\u{2028}' | '\u{2029}' }

// Whether all that shows here is spaces.
pub fn is_only_spaces(gap: Str) -> Bool {
  gap.chars.all(c => is_space(c) or unicode.is_default_ignorable(c))
}

pub fn ends_sentence(c: Char) -> Bool { c is '.' | '!' | '?' | '…' or is_line_break(c) }

// Returns whether each of the text's words would have a capital even if it weren't a name. That's
// so at the start of a sentence, a line, a quotation or an item of a list, even after notes.
pub fn calls_for_capitals(text: Str, spans: [Span]) -> List<Bool> {
  var called_for = List<Bool>(), open_notes = List<Note>(), end: Size = 0
  for span in spans {
    var as_written = Gap { word_end: end, has_start: called_for.is_empty() }
    var without_notes = copy as_written
    for (offset, c) in unicode.char_indices(text[end..span.start]) {
      earlier = text[..end + offset]
      if is_line_break(c) { open_notes.clear() }
      if c is '(' | '[' { open_notes.push(Note(c, earlier, without_notes)) }
      as_written.add(c, earlier)
      without_notes.add(c, earlier)
      if open_notes.last()?.closer == c and open_notes.pop() is some(note) {
        if not note.is_label_or_box(earlier) { without_notes = copy note.gap_before }
      }
    }

    called_for.push(as_written.calls_for_capital() or without_notes.calls_for_capital())
    end = span.end
  }

  called_for
}

// What has come since the last word.
data Gap {
  // Where that word ends, so long as only spaces have followed it.
  word_end: Size?,
  // A sentence, a quotation or an item has started.
  has_start: Bool,
  ends_in_quote: Bool = false,
}

// Here and below, `earlier` is all of the text before the character that's being read.
fn Gap.add(edit self, c: Char, earlier: Str) {
  if @has_start or unicode.is_default_ignorable(c) { return }
  @ends_in_quote = is_quotation_mark(c)
  if c == ordinary_space { return }
  @has_start = ends_sentence(c)
    or c is ':' | '“' | '‘' | '«'
    or ends_item_sign(c, earlier)
    or (@word_end is some(end) and ends_label(earlier[..end], c))
  @word_end = none
}

fn Gap.calls_for_capital(self) -> Bool { @has_start or @ends_in_quote }

// A parenthesis or a square bracket that's still open. What's inside it begins at `start`.
data Note { closer: Char, start: Size, gap_before: Gap }

fn Note.new(opener: Char, earlier: Str, gap: Gap) -> Note {
  // A quotation may begin with a note, as "(Gülerek) Ali geldi" does. A mark that touches the word
  // before it closes one.
  var before_marks = unicode.split_suffix_where(earlier, c => is_quotation_mark(c)).0
  opens_quotation =
    gap.ends_in_quote and before_marks.next_back() is some(last) and not is_in_word(last)
  Note {
    closer: if opener == '(' { ')' } else { ']' },
    start: earlier.size + 1,
    gap_before: Gap { ..gap, has_start: gap.has_start or opens_quotation },
  }
}

// Whether it turns out to be no note, but the start of an item, as (a) and [ ] are.
fn Note.is_label_or_box(self, earlier: Str) -> Bool {
  inside = earlier[@start..]
  if inside == " " { return @closer == ']' }
  not inside.is_empty() and inside.chars.all(c => is_in_word(c)) and is_label(letters.of(inside))
}

fn is_quotation_mark(c: Char) -> Bool {
  sets_off_endings(c)
    or c is '«' | '‹' | '›' | '‘'..='\u{201f}' | '\u{275b}'..='\u{2760}' | '\u{2e42}'
    or c is '「'..='』' | '\u{301d}'..='\u{301f}' | '﹁'..='﹄'
    or c is '\u{ff02}' | '\u{ff07}' | '｢' | '｣'
}

// An arrow or a check box may be typed as several characters.
fn ends_item_sign(c: Char, earlier: Str) -> Bool {
  match c {
    '>' => earlier.ends_with("-") or earlier.ends_with("=")
    '-' => earlier.ends_with("<")
    ']' => earlier.ends_with("[ ")
    else => c == '•' or is_arrow(c) or is_check_box(c) or is_circled_number(c)
  }
}

fn is_arrow(c: Char) -> Bool {
  c is '←'..='⇿' | '▶'..='▻' | '➔' | '➘'..='➯' | '➱'..='➾' | '⟰'..='⟿' | '⤀'..='⥿'
    or c is '⬀'..='⬑' | '⬰'..='⭏' | '⭚'..='⮹' | '\u{1f800}'..='\u{1f8ff}'
}

fn is_check_box(c: Char) -> Bool {
  c is '☐'..='☒' | '■'..='▣' | '◻'..='◾' | '❏'..='❒' | '⬛' | '⬜' | '⮽'
    or c is '✅' | '❎' | '🔲' | '🔳' | '🗳' | '🗵' | '🗷' | '🗹' | '🞎'..='🞓'
}

fn is_circled_number(c: Char) -> Bool {
  c is '①'..='⑳' | '⓪'..='⓿' | '❶'..='➓' | '㉈'..='㉏' | '㉑'..='㉟' | '㊱'..='㊿' | '🄋' | '🄌'
}

// This makes an emoji of the digit before it.
const keycap = '\u{20e3}'

// Whether the mark makes the word before it an item's label, as in "a)", "(b)", "3-" or "[IV]".
fn ends_label(earlier: Str, mark: Char) -> Bool {
  if mark == ')' and not has_open_parenthesis(earlier) { return true }
  if mark is not ')' | ']' | '-' | '–' | '\t' and mark != keycap { return false }
  (_, word) = unicode.split_suffix_where(earlier, c => is_in_word(c) or sets_off_endings(c))
  is_label(letters.of(word))
}

fn is_label(word: [Char]) -> Bool {
  word.size == 1
    or (word.size <= 3 and word.all(c => c.is_digit()))  // A longer number is likely to be a year.
    or word.all(c => c is 'I' | 'V' | 'X' | 'i' | 'v' | 'x')
}

fn has_open_parenthesis(text: Str) -> Bool {
  unicode.split_suffix_where(text, c => c is not '(' | ')' | prose.line_feed).0.ends_with("(")
}
