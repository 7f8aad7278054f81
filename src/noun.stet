// A noun, and how it's written with any choice of endings.
import ./grammar { Ending, Exception, Grammar }
import ./letters { Letters, Vowel, is_turkish, is_vowel, vowel }
import ./pattern { Sound }

// It's in small letters.
pub type Word = Letters where it.size > 0 and it.any(letter => is_vowel(letter))

pub type Noun {
  stem: Word,
  // The stem as it's written before a vowel, such as kitab for kitap.
  bound_stem: Word,
  // The vowel that the first ending has to match.
  harmony: Vowel,
  // A compound has this unless it has another possessive: buzdolab-ı, but buzdolab-ım.
  own_possessive: Ending?,
}

pub table NotANoun | message: Str {
  empty            | "is empty"
  not_one_word     | "isn't one word in Turkish letters"
  no_vowel         | "has no vowel for endings to match"
}

// The endings that a word has.
pub data Analysis { plural: Ending? = none, possessive: Ending? = none, case: Ending? = none }

// A noun with its endings, in small letters.
pub data Form { spelling: Letters, stem_size: Size } where stem_size <= spelling.size

pub fn parse_word(typed: Str) -> Word {
  word = letters.lowercase(letters.of(typed))
  if word.is_empty() { fail NotANoun.empty }
  if not word.all(letter => is_turkish(letter)) { fail NotANoun.not_one_word }
  Word.of(word) else fail NotANoun.no_vowel
}

pub fn Noun.new(word: Word, grammar: Grammar) -> Noun {
  exception = grammar.exceptions.get(word) else Exception {}
  stem = exception.compound?.base else word
  last = stem.filter_map(letter => vowel(letter)).last() else panic("a Word has a vowel")
  Noun {
    stem,
    bound_stem: exception.bound_stem else softened(stem),
    harmony: Vowel { ..last, is_front: exception.is_front else last.is_front },
    own_possessive: exception.compound?.possessive,
  }
}

// A final p, ç or k usually softens in a word of several syllables, and stays in a word of one. A
// final t usually stays in both.
fn softened(stem: Word) -> Word {
  is_long = stem.count(letter => is_vowel(letter)) > 1
  soft = match stem {
    [.., 'n', 'k'] => 'g'
    [.., before, 'k'] if is_long and is_vowel(before) => 'ğ'
    [.., 'o', 'g'] if is_long => 'ğ'
    [.., 'p'] if is_long => 'b'
    [.., 'ç'] if is_long => 'c'
    else => return stem
  }

  stem[..stem.size - 1] + [soft]
}

// Returns each choice of endings that the table allows, beginning with no endings.
pub fn analyses(grammar: Grammar) -> List<Analysis> {
  var all = List<Analysis>()
  for plural in none_or_one(grammar.plurals) {
    for possessive in none_or_one(grammar.possessives) {
      if plural is not none and possessive?.follows_plural == false { continue }
      for case in none_or_one(grammar.cases) { all.push(Analysis { plural, possessive, case }) }
    }
  }

  all
}

fn none_or_one(endings: [Ending]) -> List<Ending?> {
  var choices: List<Ending?> = [none]
  for ending in endings { choices.push(ending) }
  choices
}

pub fn Analysis.describe(self) -> Text {
  names = [@plural, @possessive, @case].filter_map(ending => ending?.name)
  if names.is_empty() { "no ending" } else { names.join(" + ") }
}

pub fn Noun.inflect(self, analysis: Analysis) -> Form {
  patterns =
    Analysis { ..analysis, possessive: analysis.possessive else @own_possessive }.patterns()
  stem = if patterns.first() is some(first) and first.brings_vowel() { @bound_stem } else { @stem }
  var spelling: Letters = copy stem
  var sound = Sound { last_letter: stem[stem.size - 1], last_vowel: @harmony }
  for each in patterns { spelling.extend(each.spell(edit sound)) }
  Form { spelling, stem_size: stem.size }
}

fn Analysis.patterns(self) -> List<pattern.Pattern> {
  after_n = if @possessive?.takes_n == true { @case?.after_n } else { none }
  [@plural?.pattern, @possessive?.pattern, after_n else @case?.pattern].filter_map(each => each)
}
