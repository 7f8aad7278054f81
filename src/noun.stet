// A noun, and how it's written with any choice of endings.
import ./grammar { Ending, Grammar }
import ./letters { Letters, Vowel, is_turkish, is_vowel, vowel }
import ./pattern { Sound }

// It's in small letters.
pub type Word = Letters where it.size > 0

pub type Noun {
  stem: Word,
  // The stem as it's written before a vowel, such as kitab for kitap.
  bound_stem: Word,
  // The vowel that the first ending has to match.
  harmony: Vowel,
}

pub table NotANoun | message: Str {
  empty            | "type a noun"
  not_one_word     | "type one word, in Turkish letters only"
  no_vowel         | "it has no vowel for the endings to match"
}

// The endings that a word has.
pub data Analysis { plural: Ending? = none, possessive: Ending? = none, case: Ending? = none }

// A noun with its endings, in small letters.
pub data Form { spelling: Letters, stem_size: Size } where stem_size <= spelling.size

pub fn Noun.new(typed: Str) -> Noun {
  stem = Word.of(letters.lowercase(letters.of(typed))) else fail NotANoun.empty
  if not stem.all(letter => is_turkish(letter)) { fail NotANoun.not_one_word }
  harmony = stem.filter_map(letter => vowel(letter)).last() else fail NotANoun.no_vowel
  Noun { stem, bound_stem: softened(stem), harmony }
}

// A final p, ç or k usually softens in a word of several syllables, and stays in a word of one. A
// final t usually stays in both.
fn softened(stem: Word) -> Word {
  is_long = stem.count(letter => is_vowel(letter)) > 1
  soft = match stem {
    [.., 'n', 'k'] => 'g'
    [.., before, 'k'] if is_long and is_vowel(before) => 'ğ'
    [.., 'o', 'g'] if is_long => 'ğ'
    [.., 'p'] if is_long => 'b'
    [.., 'ç'] if is_long => 'c'
    else => return stem
  }

  stem[..stem.size - 1] + [soft]
}

// Returns each choice of endings that the table allows, beginning with no endings.
pub fn analyses(grammar: Grammar) -> List<Analysis> {
  var all = List<Analysis>()
  for plural in none_or_one(grammar.plurals) {
    for possessive in none_or_one(grammar.possessives) {
      if plural is not none and possessive?.follows_plural == false { continue }
      for case in none_or_one(grammar.cases) { all.push(Analysis { plural, possessive, case }) }
    }
  }

  all
}

fn none_or_one(endings: [Ending]) -> List<Ending?> {
  var choices: List<Ending?> = [none]
  for ending in endings { choices.push(ending) }
  choices
}

pub fn Analysis.describe(self) -> Text {
  names = [@plural, @possessive, @case].filter_map(ending => ending?.name)
  if names.is_empty() { "no ending" } else { names.join(" + ") }
}

pub fn Noun.inflect(self, analysis: Analysis) -> Form {
  patterns = analysis.patterns()
  stem = if patterns.first() is some(first) and first.brings_vowel() { @bound_stem } else { @stem }
  var spelling: Letters = copy stem
  var sound = Sound { last_letter: stem[stem.size - 1], last_vowel: @harmony }
  for each in patterns { spelling.extend(each.spell(edit sound)) }
  Form { spelling, stem_size: stem.size }
}

fn Analysis.patterns(self) -> List<pattern.Pattern> {
  after_n = if @possessive?.takes_n == true { @case?.after_n } else { none }
  [@plural?.pattern, @possessive?.pattern, after_n else @case?.pattern].filter_map(each => each)
}
