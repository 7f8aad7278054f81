// Finds a noun throughout a text, and works out what each match could become.
import unicode
import ./choices { Candidate, Choice }
import ./finder { Finder, Reading }
import ./grammar { Grammar }
import ./letters { Casing, casing_of, with_casing }
import ./noun { Analysis, Noun, Word, apostrophe }
import ./prose { Span, sets_off_endings }

pub data Match { span: Span, line_number: Int, choices: Frozen<List<Choice>> }

// A noun as the teacher typed it.
pub data Term { word: Word, casing: Casing }

pub fn Term.new(typed: Str) -> Term {
  trimmed = unicode.trim(typed)
  Term { word: noun.parse_word(trimmed), casing: casing_of(letters.of(trimmed)) }
}

// A name has a capital wherever it stands, and an apostrophe before its endings.
type Renaming = same_kind | to_name | from_name

table renaming(sought: Casing, replacement: Casing) -> Renaming {
  :small       | :capitalized => :to_name
  :capitalized | :small       => :from_name
  _            | _            => :same_kind
}

pub type Search { finder: Finder, replacement: Noun, renaming: Renaming }

pub fn Search.new(sought: Term, replacement: Term, grammar: Grammar) -> Search {
  Search {
    finder: Finder(Noun(sought.word, grammar), grammar),
    replacement: Noun(replacement.word, grammar),
    renaming: renaming(sought.casing, replacement.casing),
  }
}

// Returns the matches in order.
pub fn Search.run(self, text: Str) -> List<Match> {
  var matches = List<Match>(), known = Map<(Text, Bool), Frozen<List<Choice>>>()
  var line_number = 1, counted = 0
  for span in prose.words(text) {
    word = text[span.start..span.end]
    loses_capital = @renaming is :from_name and not prose.calls_for_capital(text, span.start)
    found = known.get_or_insert_by(
      (word, loses_capital),
      () => Frozen.of(@choices_for(word, loses_capital)),
    )
    if found.value.is_empty() { continue }

    line_number += text[counted..span.start].count("\n")
    counted = span.start
    matches.push(Match { span, line_number, choices: found })
  }

  matches
}

// Returns the words that begin like the noun but don't match, once each. One of them may have an
// ending that the table lacks.
pub fn Search.near_misses(self, text: Str) -> List<Text> {
  var words = Set<Text>()
  for span in prose.words(text) { words.add(text[span.start..span.end]) }
  words.keys().filter(word => {
    spelling = spelling_of(letters.of(word))
    @finder.noun.begins(spelling) and @finder.readings(spelling).is_empty()
  })
}

// Returns the word as the finder spells its forms.
fn spelling_of(written: [Char]) -> letters.Letters {
  letters.lowercase(written).map(c => if sets_off_endings(c) { apostrophe } else { c })
}

fn Search.choices_for(self, word: Str, loses_capital: Bool) -> List<Choice> {
  written = letters.of(word)
  choices.merge(@finder.readings(spelling_of(written)).map(reading => Candidate {
    text: @rebuild(written, reading, loses_capital),
    reason: reading.analysis.describe(),
  }))
}

fn Search.rebuild(self, written: [Char], reading: Reading, loses_capital: Bool) -> Text {
  // This is the word's own kind of apostrophe or quote, if it has one.
  mark = written.first_where(c => sets_off_endings(c)) else apostrophe
  form = @replacement.inflect(match @renaming {
    :to_name => reading.analysis.for_name()
    :from_name if prose.is_apostrophe(mark) => Analysis {
      ..reading.analysis,
      apostrophe_before: none,
    }
    :from_name | :same_kind => reading.analysis
  })

  (old_casing, endings_casing) = casings(written, reading.form.stem_size)
  stem_casing: Casing = match old_casing {
    :small if @renaming is :to_name => :capitalized
    :capitalized if loses_capital => :small
    else => old_casing
  }

  stem = with_casing(form.spelling[..form.stem_size], stem_casing)
  endings = with_casing(form.spelling[form.stem_size..], endings_casing)
  Text.from_chars(stem + endings.map(c => if c == apostrophe { mark } else { c }))
}

// The stem and the endings each keep their own capitals, since a worksheet may have evDE.
fn casings(written: [Char], stem_size: Size) -> (Casing, Casing) {
  stem = casing_of(written[..stem_size])
  endings = written[stem_size..].filter(c => not sets_off_endings(c))
  has_capitals = if endings.is_empty() {
    stem is :capitals
  } else {
    endings.all(c => letters.is_capital(c))
  }

  (stem, if has_capitals { :capitals } else { :small })
}
