// A match in its sentence.
import unicode
import ./prose { Span, ends_sentence, is_line_break, ordinary_space, sets_off_endings }
import ./review { Review }

// What stands on each side of the word.
pub data Context { before: Text, after: Text }

// Returns the sentence as it is now, up to `reach` bytes on each side.
pub fn as_written(review: Review, at: Size, reach: Size) -> Context {
  context(review, at, reach, other => review.original(other))
}

// Returns the sentence with the other changes that are approved in it.
pub fn as_approved(review: Review, at: Size, reach: Size) -> Context {
  context(review, at, reach, other => review.outcome(other))
}

fn context(review: Review, at: Size, reach: Size, word: fn(Size) -> Text) -> Context {
  span = review.matches.value[at].span
  sentence = sentence_around(review.text.value, span, reach)
  before = rewritten(review, Span { start: sentence.span.start, end: span.start }, word)
  after = rewritten(review, Span { start: span.end, end: sentence.span.end }, word)
  Context {
    before: if sentence.is_start_cut { "…{before}" } else { before.trim_start() },
    after: if sentence.is_end_cut { "{after}…" } else { after.trim_end() },
  }
}

// Returns a part of the text, with `word` for each match that's wholly inside it. A match that's
// cut by either end is left out, or an approved one would show as it was.
fn rewritten(review: Review, part: Span, word: fn(Size) -> Text) -> Text {
  matches = review.matches.value
  var result = "", copied = part.start
  for at in matches.partition_point(found => found.span.end <= part.start)..matches.size {
    span = matches[at].span
    if span.end > part.end {
      return result + review.text.value[copied..min(span.start, part.end)]
    }

    if span.start >= part.start { result.add(review.text.value[copied..span.start] + word(at)) }
    copied = span.end
  }

  result + review.text.value[copied..part.end]
}

pub data Sentence { span: Span, is_start_cut: Bool, is_end_cut: Bool }

// A long sentence is cut at an ordinary space, no more than `reach` bytes from the word.
pub fn sentence_around(text: Str, word: Span, reach: Size) -> Sentence {
  var start = word.start - text[..word.start].last_bytes(reach).size
  var end = word.end + text[word.end..].first_bytes(reach).size
  var is_start_cut = start > 0, is_end_cut = end < text.size
  gaps = sentence_gaps(text, start, end)
  if gaps.last_where(each => each.end <= word.start) is some(gap) {
    (start, is_start_cut) = (gap.end, false)
  } else if is_start_cut and text[start..word.start].bytes.find(' ') is some(space) {
    start += space + 1
  }

  if gaps.first_where(each => each.start >= word.end) is some(gap) {
    (end, is_end_cut) = (gap.start, false)
  } else if is_end_cut and text[word.end..end].bytes.find_last(' ') is some(space) {
    end = word.end + space
  }

  Sentence { span: Span { start, end }, is_start_cut, is_end_cut }
}

// Returns what parts sentences: any line break, or an ordinary space after a sentence's end.
fn sentence_gaps(text: Str, start: Size, end: Size) -> List<Span> {
  var gaps = List<Span>()
  for (offset, c) in unicode.char_indices(text[start..end]) {
    at = start + offset
    if is_line_break(c) or (c == ordinary_space and is_sentence_over(text[..at])) {
      gaps.push(Span { start: at, end: at + c.utf8_size() })
    }
  }

  gaps
}

// The dot of a number doesn't count, since "3. ev" means the third house.
fn is_sentence_over(text: Str) -> Bool {
  var before = unicode.split_suffix_where(text, c => sets_off_endings(c)).0
  last = before.next_back() else return false
  ends_sentence(last) and not (last == '.' and before.next_back() is some('0'..='9'))
}
