// A match in its sentence.
import ./prose { Span }
import ./review { Review }

// What stands on each side of the word.
pub data Context { before: Text, after: Text }

// Returns the sentence as it is now, up to `reach` bytes on each side.
pub fn as_written(review: Review, at: Size, reach: Size) -> Context {
  context(review, at, reach, other => review.original(other))
}

// Returns the sentence with the other changes that are approved in it.
pub fn as_approved(review: Review, at: Size, reach: Size) -> Context {
  context(review, at, reach, other => review.outcome(other))
}

fn context(review: Review, at: Size, reach: Size, word: fn(Size) -> Text) -> Context {
  span = review.matches.value[at].span
  sentence = prose.sentence_around(review.text.value, span, reach)
  before = rewritten(review, Span { start: sentence.span.start, end: span.start }, word)
  after = rewritten(review, Span { start: span.end, end: sentence.span.end }, word)
  Context {
    before: if sentence.is_start_cut { "…{before}" } else { before.trim_start() },
    after: if sentence.is_end_cut { "{after}…" } else { after.trim_end() },
  }
}

// Returns a part of the text, with `word` for each match that's wholly inside it. A match that's
// cut by either end is left out, or an approved one would show as it was.
fn rewritten(review: Review, part: Span, word: fn(Size) -> Text) -> Text {
  matches = review.matches.value
  var result = "", copied = part.start
  for at in matches.partition_point(found => found.span.end <= part.start)..matches.size {
    span = matches[at].span
    if span.end > part.end {
      return result + review.text.value[copied..min(span.start, part.end)]
    }

    if span.start >= part.start { result.add(review.text.value[copied..span.start] + word(at)) }
    copied = span.end
  }

  result + review.text.value[copied..part.end]
}
