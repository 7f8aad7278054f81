// Finds a noun throughout a text, and works out what each match could become.
import ./choices { Candidate, Choice }
import ./finder { Finder, Reading }
import ./grammar { Grammar }
import ./letters { casing_of, with_casing }
import ./noun { Noun, Word }
import ./prose { Span }

pub data Match { span: Span, line_number: Int, choices: Frozen<List<Choice>> }

pub type Search { finder: Finder, replacement: Noun }

pub fn Search.new(sought: Word, replacement: Word, grammar: Grammar) -> Search {
  Search { finder: Finder(Noun(sought, grammar), grammar), replacement: Noun(replacement, grammar) }
}

// Returns the matches in order.
pub fn Search.run(self, text: Str) -> List<Match> {
  var matches = List<Match>(), known = Map<Text, Frozen<List<Choice>>>()
  var line_number = 1, counted = 0
  for span in prose.words(text) {
    word = text[span.start..span.end]
    found = known.get_or_insert_by(word, () => Frozen.of(@choices_for(word)))
    if found.value.is_empty() { continue }

    line_number += text[counted..span.start].count("\n")
    counted = span.start
    matches.push(Match { span, line_number, choices: found })
  }

  matches
}

fn Search.choices_for(self, word: Str) -> List<Choice> {
  written = letters.of(word)
  choices.merge(@finder.readings(letters.lowercase(written)).map(reading => Candidate {
    text: @rebuild(written, reading),
    reason: reading.analysis.describe(),
  }))
}

// The stem and the endings each keep their own capitals, since a worksheet may have evDE.
fn Search.rebuild(self, written: [Char], reading: Reading) -> Text {
  old_stem = written[..reading.form.stem_size]
  old_endings = written[reading.form.stem_size..]
  has_capital_endings = if old_endings.is_empty() {
    casing_of(old_stem) is :capitals
  } else {
    old_endings.all(letter => letters.is_capital(letter))
  }

  form = @replacement.inflect(reading.analysis)
  stem = with_casing(form.spelling[..form.stem_size], casing_of(old_stem))
  endings = with_casing(
    form.spelling[form.stem_size..],
    if has_capital_endings { :capitals } else { :small },
  )
  Text.from_chars(stem + endings)
}
