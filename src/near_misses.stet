// The words that a review lists as "Not matched", since they may show a gap in the table.
import ./finder { Finder, spelling_of }
import ./grammar { Exception }
import ./letters
import ./noun { Noun }
import ./prose
import ./stems

// Returns each once. First come those that a likely row of exceptions would match, and then those
// that only begin like the noun.
pub fn in_text(text: Str, sought: Finder) -> List<Text> {
  var words = Set<Text>()
  for span in prose.words(text) { words.add(text[span.start..span.end]) }

  guesses = with_likely_rows(sought)
  var likely = List<Text>(), others = List<Text>()
  for word in words {
    spelling = spelling_of(letters.of(word))
    is_likely =
      guesses.any(guess => guess.noun.begins(spelling) and not guess.readings(spelling).is_empty())
    is_near = is_likely or sought.noun.begins(spelling)
    if not is_near or not sought.readings(spelling).is_empty() { continue }
    if is_likely { likely.push(word) } else { others.push(word) }
  }

  likely + others
}

// If the noun has no row of exceptions, returns what would find it with each likely row.
fn with_likely_rows(sought: Finder) -> List<Finder> {
  word = sought.noun.word
  if sought.grammar.exceptions.has(word) { return [] }
  stems.likely_bound_stems(word)
    .map(stem => Finder(Noun.with_row(word, Exception { bound_stem: stem }), sought.grammar))
}
