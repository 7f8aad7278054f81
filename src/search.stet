// Finds a noun throughout a text, and works out what each match could become.
import unicode
import ./choices { Candidate, Choice }
import ./finder { Finder, Reading }
import ./grammar { Grammar }
import ./letters { Casing, Letters, casing_of }
import ./noun { Analysis, Form, Noun, Word, apostrophe }
import ./prose { Span, sets_off_endings }

pub data Match { span: Span, line_number: Int, choices: Frozen<List<Choice>> }

// A noun as the teacher typed it.
pub data Term { word: Word, casing: Casing }

pub fn Term.new(typed: Str) -> Term {
  trimmed = unicode.trim(typed)
  Term { word: noun.parse_word(trimmed), casing: casing_of(letters.of(trimmed)) }
}

// A name has a capital wherever it stands, and an apostrophe before its endings.
type Renaming = same_kind | to_name | from_name

table renaming(sought: Casing, replacement: Casing) -> Renaming {
  :small or :capitals | :capitalized => :to_name
  :capitalized        | :small       => :from_name
  _                   | _            => :same_kind
}

pub type Search { finder: Finder, replacement: Noun, renaming: Renaming }

pub fn Search.new(sought: Term, replacement: Term, grammar: Grammar) -> Search {
  Search {
    finder: Finder(Noun(sought.word, grammar), grammar),
    replacement: Noun(replacement.word, grammar),
    renaming: renaming(sought.casing, replacement.casing),
  }
}

// Returns the matches in order.
pub fn Search.run(self, text: Str) -> List<Match> {
  var matches = List<Match>(), known = Map<(Text, Bool), Frozen<List<Choice>>>()
  var line_number = 1, counted = 0
  for span in prose.words(text) {
    word = text[span.start..span.end]
    loses_capital = @renaming is :from_name and not prose.calls_for_capital(text, span.start)
    found = known.get_or_insert_by(
      (word, loses_capital),
      () => Frozen.of(@choices_for(word, loses_capital)),
    )
    if found.value.is_empty() { continue }

    line_number += text[counted..span.start].count("\n")
    counted = span.start
    matches.push(Match { span, line_number, choices: found })
  }

  matches
}

// Returns the words that begin like the noun but don't match, once each. One of them may have an
// ending that the table lacks.
pub fn Search.near_misses(self, text: Str) -> List<Text> {
  var words = Set<Text>()
  for span in prose.words(text) { words.add(text[span.start..span.end]) }
  words.keys().filter(word => {
    spelling = spelling_of(letters.of(word))
    @finder.noun.begins(spelling) and @finder.readings(spelling).is_empty()
  })
}

// Returns the word as the finder spells its forms.
fn spelling_of(written: [Char]) -> Letters {
  letters.lowercase(written).map(c => if sets_off_endings(c) { apostrophe } else { c })
}

fn Search.choices_for(self, word: Str, loses_capital: Bool) -> List<Choice> {
  written = letters.of(word)
  choices.merge(@finder.readings(spelling_of(written)).map(reading => {
    rebuilt = @rebuild(written, reading, loses_capital)

    // A word whose letters don't change keeps its bytes too.
    Candidate {
      text: if rebuilt == written { word } else { Text.from_chars(rebuilt) },
      reason: reading.analysis.describe(),
    }
  }))
}

fn Search.rebuild(self, written: [Char], reading: Reading, loses_capital: Bool) -> Letters {
  // This is the word's own kind of apostrophe or quote, if it has one.
  mark = written.first_where(c => sets_off_endings(c)) else apostrophe
  form = @replacement.inflect(@place_mark(reading.analysis, not prose.is_apostrophe(mark)))

  var capitals = carry_capitals(written, reading.form, form)
  if @renaming is :to_name { capitals[0] = true }
  if loses_capital and casing_of(written[..reading.form.parts[0].size]) is not :capitals {
    capitals[0] = false
  }

  letters.with_capitals(form.spelling, capitals).map(c => if c == apostrophe { mark } else { c })
}

// A closing quote always stays, but an apostrophe comes and goes with a name.
fn Search.place_mark(self, analysis: Analysis, is_quote: Bool) -> Analysis {
  renamed = match @renaming {
    :to_name if not is_quote => analysis.for_name()
    :from_name if not is_quote => analysis.without_apostrophe()
    else => analysis
  }

  @replacement.keep_whole(renamed, is_quote)
}

// Returns which letters of the new form are capitals. The stem and each ending follow their own
// old part, since a worksheet may stress one, as in evlerDE.
fn carry_capitals(written: [Char], before: Form, after: Form) -> List<Bool> {
  var capitals = List.filled(after.spelling.size, false), is_all_capitals = false
  for index, part in after.parts {
    model = written[before.parts[index].start..][..before.parts[index].size]

    // A part that the old word lacked, such as a compound's possessive, follows the one before it.
    if index == 0 {
      is_all_capitals = casing_of(model) is :capitals
    } else if not model.is_empty() {
      is_all_capitals = model.all(letter => letters.is_capital(letter))
    }

    for at in 0..part.size {
      capitals[part.start + at] =
        is_all_capitals or (at < model.size and letters.is_capital(model[at]))
    }
  }

  capitals
}
