// Finds the words that would have a capital even if they weren't names. Those are at the start of a
// sentence, a line, a quotation or an item of a list, even after notes such as "(10 puan)".
//
// It reads the gaps between words, a character at a time. Throughout, `earlier` is all of the text
// before the character that's being read.
import unicode
import ./list_items
import ./prose {
  Span, ends_sentence, is_in_word, is_line_break, line_feed, ordinary_space, sets_off_endings,
}

// Returns an answer for each of the text's words.
pub fn calls_for_capitals(text: Str, spans: [Span]) -> List<Bool> {
  var called_for = List<Bool>(), brackets = Brackets {}, end: Size = 0
  for span in spans {
    // A start may be inside a note or before it, so each gap is read in two ways. As it's written,
    // it finds the dot of "geldi (Çok yorgundu.) Ali". Without notes, it goes back at the end of
    // each to what came before, and so finds the dot of "1. (10 puan) Ali".
    last_word = LastWord { end, is_in_parentheses: brackets.is_in_parentheses }
    var as_written = Gap { last_word, has_start: called_for.is_empty() }
    var without_notes = copy as_written
    for (offset, c) in unicode.char_indices(text[end..span.start]) {
      if unicode.is_default_ignorable(c) { continue }
      earlier = text[..end + offset]
      closed = brackets.add(earlier, c, without_notes)
      as_written.add(earlier, c)
      without_notes.add(earlier, c)
      if closed is some(note) and not note.begins_item(earlier) {
        without_notes = copy note.gap_before
      }
    }

    called_for.push(as_written.calls_for_capital() or without_notes.calls_for_capital())
    end = span.end
  }

  called_for
}

// What has come since the last word.
data Gap {
  // That word, so long as it may still turn out to be an item's label.
  last_word: LastWord?,
  // A sentence, a quotation or an item has started.
  has_start: Bool,
  ends_in_quote: Bool = false,
}

fn Gap.add(edit self, earlier: Str, c: Char) {
  if @has_start { return }
  @ends_in_quote = is_quotation_mark(c)

  // Only an ordinary space is passed over, so a no-break one parts the 3 of "3 - " from its dash.
  if c == ordinary_space { return }
  @has_start = ends_sentence(c)
    or c is ':' | '“' | '‘' | '«'
    or list_items.ends_sign(earlier, c)
    or (@last_word is some(word) and word.is_made_label_by(earlier, c))
  @last_word = none
}

fn Gap.calls_for_capital(self) -> Bool { @has_start or @ends_in_quote }

data LastWord { end: Size, is_in_parentheses: Bool }

// A ) that closes nothing makes a label of any word, as in "Örnek) Ali".
fn LastWord.is_made_label_by(self, earlier: Str, c: Char) -> Bool {
  (c == ')' and not @is_in_parentheses) or list_items.ends_label(earlier[..@end], c)
}

// What's open, for notes and for labels. The two don't always agree, and that shows in answers.
data Brackets {
  // Notes nest, may be in square brackets, and are forgotten at any line break.
  open_notes: List<Note> = [],
  // For labels, only the latest parenthesis counts, and only a line feed ends its line. So a )
  // after "(bir (iki) üç" or a line feed closes nothing, but one after a vertical tab may.
  is_in_parentheses: Bool = false,
}

// Returns the note that `c` closes, if there is one. `gap` is what has come before `c`.
fn Brackets.add(edit self, earlier: Str, c: Char, gap: Gap) -> Note? {
  if c is '(' | ')' or c == line_feed { @is_in_parentheses = c == '(' }
  if is_line_break(c) { @open_notes.clear() }
  if c is '(' | '[' { @open_notes.push(Note(earlier, c, gap)) }
  if @open_notes.last()?.closer == c { @open_notes.pop() } else { none }
}

// Something in parentheses or square brackets. What's inside them begins at `start`.
data Note { closer: Char, start: Size, gap_before: Gap }

fn Note.new(earlier: Str, opener: Char, gap: Gap) -> Note {
  // A quotation may begin with a note, as "(Gülerek) Ali geldi" does.
  opens_quotation = gap.ends_in_quote and are_last_marks_opening(earlier)
  Note {
    closer: if opener == '(' { ')' } else { ']' },
    start: earlier.size + 1,
    gap_before: Gap { ..gap, has_start: gap.has_start or opens_quotation },
  }
}

// Whether it turns out, as it closes, to be no note but the start of an item, as (a) and [ ] are.
// "(saat 3)" only ends in a label, so it's still a note.
fn Note.begins_item(self, earlier: Str) -> Bool {
  list_items.is_only_label(earlier[@start..]) or list_items.ends_sign(earlier, @closer)
}

// Quotation marks that touch the word before them close a quotation.
fn are_last_marks_opening(text: Str) -> Bool {
  var before_marks = unicode.split_suffix_where(text, c => is_quotation_mark(c)).0
  before_marks.next_back() is some(last) and not is_in_word(last)
}

fn is_quotation_mark(c: Char) -> Bool {
  sets_off_endings(c)
    or c is '«' | '‹' | '›' | '‘'..='\u{201f}' | '\u{275b}'..='\u{2760}' | '\u{2e42}'
    or c is '「'..='』' | '\u{301d}'..='\u{301f}' | '﹁'..='﹄'
    or c is '\u{ff02}' | '\u{ff07}' | '｢' | '｣'
}
