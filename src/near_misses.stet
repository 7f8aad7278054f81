// The words that a review lists as "Not matched", since they may show a gap in the table.
import ./finder { Finder, spelling_of }
import ./letters
import ./prose

// Returns each once. First come those that a likely row of exceptions would match, and then those
// that only begin like the noun.
pub fn in_text(text: Str, sought: Finder) -> List<Text> {
  var words = Set<Text>()
  for span in prose.words(text) { words.add(text[span.start..span.end]) }

  guesses = sought.noun.with_likely_rows(sought.grammar).map(guess => Finder(guess, sought.grammar))
  var likely = List<Text>(), others = List<Text>()
  for word in words {
    spelling = spelling_of(letters.of(word))
    is_likely =
      guesses.any(guess => guess.noun.begins(spelling) and not guess.readings(spelling).is_empty())
    is_near = is_likely or sought.noun.begins(spelling)
    if not is_near or not sought.readings(spelling).is_empty() { continue }
    if is_likely { likely.push(word) } else { others.push(word) }
  }

  likely + others
}
