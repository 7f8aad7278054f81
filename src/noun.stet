// A noun, and how it's written with any choice of endings.
import ./grammar { Ending, Exception, Grammar }
import ./letters { Letters, Vowel, is_turkish, is_vowel, vowel }
import ./pattern { Pattern, Sound }

// It's in small letters.
pub type Word = Letters where it.size > 0 and it.any(letter => is_vowel(letter))

pub type Noun {
  stem: Word,
  // The stem as it's written before a vowel, such as kitab for kitap.
  bound_stem: Word,
  // The vowel that the first ending has to match.
  harmony: Vowel,
  // A compound has this unless it has another possessive: buzdolab-ı, but buzdolab-ım.
  own_possessive: Ending?,
}

pub table NotANoun | message: Str {
  empty            | "is empty"
  not_one_word     | "isn't one word in Turkish letters"
  no_vowel         | "has no vowel for endings to match"
}

// The endings that a word has.
pub data Analysis {
  plural: Ending? = none,
  possessive: Ending? = none,
  case: Ending? = none,
  // As in Ankara'da or Atatürk Okulu'nda. It stands for a closing quote too, which may end the
  // word.
  apostrophe_before: Slot? = none,
}

// The places for endings, in order.
pub type Slot = plural | possessive | case

pub const apostrophe: Char = '\''

// A noun with its endings, in small letters.
pub data Form {
  spelling: Letters,
  // Where the stem is, and then the ending in each slot. An apostrophe is in none of them.
  parts: [Part; 4],
}

pub data Part { start: Size = 0, size: Size = 0 }

pub fn parse_word(typed: Str) -> Word {
  word = letters.lowercase(letters.of(typed))
  if word.is_empty() { fail NotANoun.empty }
  if not word.all(letter => is_turkish(letter)) { fail NotANoun.not_one_word }
  Word.of(word) else fail NotANoun.no_vowel
}

pub fn Noun.new(word: Word, grammar: Grammar) -> Noun {
  exception = grammar.exceptions.get(word) else Exception {}
  stem = exception.compound?.base else word
  last = stem.filter_map(letter => vowel(letter)).last() else panic("a Word has a vowel")
  Noun {
    stem,
    bound_stem: exception.bound_stem else softened(stem),
    harmony: Vowel { ..last, is_front: exception.is_front else last.is_front },
    own_possessive: exception.compound?.possessive,
  }
}

// A final p, ç or k usually softens in a word of several syllables, and stays in a word of one. A
// final t usually stays in both.
fn softened(stem: Word) -> Word {
  is_long = stem.count(letter => is_vowel(letter)) > 1
  soft = match stem {
    [.., 'n', 'k'] => 'g'
    [.., before, 'k'] if is_long and is_vowel(before) => 'ğ'
    [.., 'o', 'g'] if is_long => 'ğ'
    [.., 'p'] if is_long => 'b'
    [.., 'ç'] if is_long => 'c'
    else => return stem
  }

  stem[..stem.size - 1] + [soft]
}

// Returns each choice of endings that the table allows, with each place for an apostrophe.
pub fn analyses(grammar: Grammar) -> List<Analysis> {
  var all = List<Analysis>()
  for plural in none_or_one(grammar.plurals) {
    for possessive in none_or_one(grammar.possessives) {
      if plural is not none and possessive?.follows_plural == false { continue }
      for case in none_or_one(grammar.cases) {
        plain = Analysis { plural, possessive, case }
        all.push(plain)
        for slot in plain.filled_slots() { all.push(Analysis { ..plain, apostrophe_before: slot }) }
      }
    }
  }

  all
}

fn none_or_one(endings: [Ending]) -> List<Ending?> {
  var choices: List<Ending?> = [none]
  for ending in endings { choices.push(ending) }
  choices
}

fn Analysis.ending(self, slot: Slot) -> read Ending? {
  match slot {
    :plural => @plural
    :possessive => @possessive
    :case => @case
  }
}

fn Analysis.filled_slots(self) -> List<Slot> { Slot.all.filter(slot => @ending(slot) is not none) }

pub fn Analysis.describe(self) -> Text {
  names = Slot.all.filter_map(slot => @ending(slot)?.name)
  if names.is_empty() { "no ending" } else { names.join(" + ") }
}

// A name's endings follow an apostrophe, unless it's plural: Ahmet'e, but Ahmetlere.
pub fn Analysis.for_name(self) -> Analysis {
  if @plural is not none { return @without_apostrophe() }
  Analysis { ..self, apostrophe_before: @apostrophe_before else @filled_slots().first() }
}

pub fn Analysis.without_apostrophe(self) -> Analysis {
  Analysis { ..self, apostrophe_before: none }
}

// A compound runs to the end of its possessive, and no mark may split it. A closing quote moves
// there: “buzdolabım”da. An apostrophe only follows the name itself: Kocaeli'nde, but Kocaelimizde.
pub fn Noun.keep_whole(self, analysis: Analysis, is_quote: Bool) -> Analysis {
  if @own_possessive is none or analysis.apostrophe_before is none | some(:case) { return analysis }
  follows_name =
    analysis.plural is none and analysis.possessive == @own_possessive and analysis.case is not none
  Analysis { ..analysis, apostrophe_before: if is_quote or follows_name { :case } else { none } }
}

pub fn Noun.begins(self, word: [Char]) -> Bool {
  word.first_items(@stem.size) == @stem or word.first_items(@bound_stem.size) == @bound_stem
}

pub fn Noun.inflect(self, analysis: Analysis) -> Form {
  patterns =
    Analysis { ..analysis, possessive: analysis.possessive else @own_possessive }.patterns()

  // Before an apostrophe, a stem is written as it is: Zonguldak'a.
  is_bound = patterns.first() is some((slot, first))
    and first.brings_vowel()
    and analysis.apostrophe_before != slot
  stem = if is_bound { @bound_stem } else { @stem }
  var spelling: Letters = copy stem
  var sound = Sound { last_letter: stem[stem.size - 1], last_vowel: @harmony }
  var parts = [Part { size: stem.size }, Part {}, Part {}, Part {}]
  for (each_slot, each) in patterns {
    if analysis.apostrophe_before == each_slot { spelling.push(apostrophe) }
    ending = each.spell(edit sound)
    parts[1 + Int(each_slot)] = Part { start: spelling.size, size: ending.size }
    spelling.extend(ending)
  }

  if analysis.apostrophe_before == :case and analysis.case is none { spelling.push(apostrophe) }
  Form { spelling, parts }
}

fn Analysis.patterns(self) -> List<(Slot, Pattern)> {
  var patterns = List<(Slot, Pattern)>(), follows_n = false
  for slot in Slot.all {
    ending = @ending(slot) else continue
    patterns.push(
      (slot, if follows_n { ending.after_n else ending.pattern } else { ending.pattern })
    )
    follows_n = ending.takes_n
  }

  patterns
}
