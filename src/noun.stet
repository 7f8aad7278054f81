// A noun, and how it's written with any choice of endings.
import ./grammar { Ending, Exception, Grammar }
import ./letters { Letters, Vowel, is_turkish, is_vowel, vowel }
import ./pattern { Pattern, Sound }

// It's in small letters.
pub type Word = Letters where it.size > 0 and it.any(letter => is_vowel(letter))

pub type Noun {
  // The noun as a dictionary lists it. That's its stem, unless it's a compound.
  pub readonly word: Word,
  stem: Word,
  // The stem as it's written before a vowel, such as kitab for kitap.
  bound_stem: Word,
  // The vowel that the first ending has to match.
  harmony: Vowel,
  // A compound has this unless it has another possessive: buzdolab-ı, but buzdolab-ım.
  own_possessive: Ending?,
}

pub table NotANoun | message: Str {
  empty            | "is empty"
  not_one_word     | "isn't one word in Turkish letters"
  no_vowel         | "has no vowel for endings to match"
}

// The endings that a word has.
pub data Analysis {
  plural: Ending? = none,
  possessive: Ending? = none,
  case: Ending? = none,
  // As in Ankara'da or Atatürk Okulu'nda. It stands for a closing quote too, which may end the
  // word.
  apostrophe_before: Slot? = none,
}

// The places for endings, in order.
pub type Slot = plural | possessive | case

pub const apostrophe: Char = '\''

// A noun with its endings, in small letters.
pub data Form {
  spelling: Letters,
  // Where the stem is, and then the ending in each slot. An apostrophe is in none of them.
  parts: [Part; 4],
}

pub data Part { start: Size = 0, size: Size = 0 }

pub fn parse_word(typed: Str) -> Word {
  word = letters.lowercase(letters.of(typed))
  if word.is_empty() { fail NotANoun.empty }
  if not word.all(letter => is_turkish(letter)) { fail NotANoun.not_one_word }
  Word.of(word) else fail NotANoun.no_vowel
}

pub fn Noun.new(word: Word, grammar: Grammar) -> Noun {
  exception = grammar.exceptions.get(word) else Exception {}
  stem = exception.compound?.base else word
  last = stem.filter_map(letter => vowel(letter)).last() else panic("a Word has a vowel")
  Noun {
    word,
    stem,
    bound_stem: exception.bound_stem else softened(stem),
    harmony: Vowel { ..last, is_front: exception.is_front else last.is_front },
    own_possessive: exception.compound?.possessive,
  }
}

// A final p, ç or k usually softens in a word of several syllables, and stays in a word of one. A
// final t usually stays in both.
fn softened(stem: Word) -> Word {
  is_long = stem.count(letter => is_vowel(letter)) > 1
  soft = match stem {
    [.., 'n', 'k'] => 'g'
    [.., before, 'k'] if is_long and is_vowel(before) => 'ğ'
    [.., 'o', 'g'] if is_long => 'ğ'
    [.., 'p'] if is_long => 'b'
    [.., 'ç'] if is_long => 'c'
    else => return stem
  }

  stem[..stem.size - 1] + [soft]
}

// Returns each choice of endings that the table allows, with each place for an apostrophe.
pub fn analyses(grammar: Grammar) -> List<Analysis> {
  claim every analysis in result { analysis.is_allowed_by(grammar) }
  claim every analysis: Analysis {
    if analysis.is_allowed_by(grammar) { result.has(analysis) }
  }

  none_or_one(grammar.plurals).flat_map(plural => Analysis { plural }.with_each_possessive(grammar))
}

fn Analysis.with_each_possessive(self, grammar: Grammar) -> List<Analysis> {
  claim every each: Analysis {
    result.has(each)
      == (each.plural == @plural
        and is_listed(each.possessive, grammar.possessives)
        and is_listed(each.case, grammar.cases)
        and each.is_well_formed())
  }

  none_or_one(grammar.possessives)
    .filter(possessive => @plural is none or possessive?.follows_plural != false)
    .flat_map(possessive => Analysis { ..self, possessive }.with_each_case(grammar.cases))
}

fn Analysis.with_each_case(self, cases: [Ending]) -> List<Analysis> {
  claim every each: Analysis {
    result.has(each)
      == (each.plural == @plural
        and each.possessive == @possessive
        and is_listed(each.case, cases)
        and each.has_no_stray_apostrophe())
  }

  none_or_one(cases).flat_map(case => Analysis { ..self, case }.with_each_apostrophe())
}

fn Analysis.with_each_apostrophe(self) -> List<Analysis> {
  claim every each: Analysis {
    result.has(each) == (each.has_endings_of(self) and each.has_no_stray_apostrophe())
  }

  [@without_apostrophe()]
    + @filled_slots().map(slot => Analysis { ..self, apostrophe_before: slot })
}

pub spec fn Analysis.has_endings_of(self, other: Analysis) -> Bool {
  @plural == other.plural and @possessive == other.possessive and @case == other.case
}

spec fn Analysis.has_no_stray_apostrophe(self) -> Bool {
  if @apostrophe_before is some(slot) { @ending(slot) is not none } else { true }
}

// Each ending is listed for its slot, and an apostrophe has an ending after it.
pub spec fn Analysis.is_allowed_by(self, grammar: Grammar) -> Bool {
  is_listed(@plural, grammar.plurals)
    and is_listed(@possessive, grammar.possessives)
    and is_listed(@case, grammar.cases)
    and @is_well_formed()
}

spec fn Analysis.is_well_formed(self) -> Bool {
  (@plural is none or @possessive?.follows_plural != false) and @has_no_stray_apostrophe()
}

spec fn is_listed(chosen: Ending?, endings: [Ending]) -> Bool {
  if chosen is some(ending) { endings.has(ending) } else { true }
}

fn none_or_one(endings: [Ending]) -> List<Ending?> {
  claim every chosen: Ending? { result.has(chosen) == is_listed(chosen, endings) }

  var choices: List<Ending?> = [none]
  for ending in endings { choices.push(ending) }
  choices
}

fn Analysis.ending(self, slot: Slot) -> read Ending? {
  match slot {
    :plural => @plural
    :possessive => @possessive
    :case => @case
  }
}

fn Analysis.filled_slots(self) -> List<Slot> { Slot.all.filter(slot => @ending(slot) is not none) }

pub fn Analysis.describe(self) -> Text {
  names = Slot.all.filter_map(slot => @ending(slot)?.name)
  if names.is_empty() { "no ending" } else { names.join(" + ") }
}

// A name's endings follow an apostrophe, unless it's plural: Ahmet'e, but Ahmetlere.
pub fn Analysis.for_name(self) -> Analysis {
  if @plural is not none { return @without_apostrophe() }
  Analysis { ..self, apostrophe_before: @apostrophe_before else @filled_slots().first() }
}

pub fn Analysis.without_apostrophe(self) -> Analysis {
  Analysis { ..self, apostrophe_before: none }
}

// A compound runs to the end of its possessive, and no mark may split it. A closing quote moves
// there: “buzdolabım”da. An apostrophe only follows the name itself: Kocaeli'nde, but Kocaelimizde.
pub fn Noun.keep_whole(self, analysis: Analysis, is_quote: Bool) -> Analysis {
  if @own_possessive is none or analysis.apostrophe_before is none | some(:case) { return analysis }
  follows_name =
    analysis.plural is none and analysis.possessive == @own_possessive and analysis.case is not none
  Analysis { ..analysis, apostrophe_before: if is_quote or follows_name { :case } else { none } }
}

// Returns a compound as an ordinary noun, whose stem is the whole word.
pub fn Noun.taken_whole(self) -> Noun? {
  claim (result is none) == (@own_possessive is none)
  claim if result is some(whole) { whole.stem == @word and whole.own_possessive is none }

  if @own_possessive is none { none } else { Noun(@word, Grammar {}) }
}

pub fn Analysis.has_mark_after_stem(self) -> Bool {
  // The mark has an ending after it, and none before it.
  claim result == match @apostrophe_before {
    some(:plural) => @plural is not none
    some(:possessive) => @plural is none and @possessive is not none
    some(:case) => @plural is none and @possessive is none and @case is not none
    none => false
  }

  @apostrophe_before is not none and @apostrophe_before == @filled_slots().first()
}

// A compound has an ordinary noun's endings only after a mark, as in Kocaeli'de.
pub spec fn Noun.can_be_read_as(self, other: Noun, analysis: Analysis) -> Bool {
  other == self or (@taken_whole() == other and analysis.has_mark_after_stem())
}

pub fn Noun.begins(self, word: [Char]) -> Bool {
  word.first_items(@stem.size) == @stem or word.first_items(@bound_stem.size) == @bound_stem
}

pub fn Noun.inflect(self, analysis: Analysis) -> Form {
  claim result.spelling == @spelling_with(analysis)

  endings = Analysis { ..analysis, possessive: analysis.possessive else @own_possessive }
  stem = if endings.binds_stem() { @bound_stem } else { @stem }
  var sound = Sound { last_letter: stem[stem.size - 1], last_vowel: @harmony }
  var form = Form { spelling: stem, parts: [Part { size: stem.size }, Part {}, Part {}, Part {}] }
  form.attach(endings, :plural, edit sound)
  form.attach(endings, :possessive, edit sound)
  form.attach(endings, :case, edit sound)
  if stem.size > @stem.size and is_vowel(@stem[@stem.size - 1]) {
    give_link_to_ending(edit form.parts)
  }

  form
}

// The table lists the y of suyu with the stem, but it links the ending, as the y of odayı does.
fn give_link_to_ending(edit parts: [Part; 4]) {
  parts[0].size -= 1
  edit first =
    parts[1..].first_where(part => part.size > 0) else panic("a bound stem has an ending")
  first = Part { start: first.start - 1, size: first.size + 1 }
}

// Before an apostrophe, a stem is written as it is: Zonguldak'a.
fn Analysis.binds_stem(self) -> Bool {
  for slot in Slot.all {
    if @ending(slot) is some(first) {
      return first.pattern.brings_vowel() and @apostrophe_before != slot
    }
  }

  false
}

fn Form.attach(edit self, endings: Analysis, slot: Slot, edit sound: Sound) {
  spec added = endings.letters_in(slot, old sound)
  claim @spelling == old @spelling + endings.mark_before(slot) + added
  claim sound == (old sound).after(added)

  if endings.apostrophe_before == slot { @spelling.push(apostrophe) }
  ending = endings.ending(slot) else return
  follows_n = slot is :case and endings.possessive?.takes_n == true
  chosen = if follows_n { ending.after_n else ending.pattern } else { ending.pattern }
  spelled = chosen.spell(edit sound)
  @parts[1 + Int(slot)] = Part { start: @spelling.size, size: spelled.size }
  @spelling.extend(spelled)
}

// The stem, the plural, the possessive and the case, each spelled to suit what's before it.
pub spec fn Noun.spelling_with(self, analysis: Analysis) -> [Char] {
  opaque
  endings = Analysis { ..analysis, possessive: analysis.possessive else @own_possessive }
  stem = if endings.binds_stem() { @bound_stem } else { @stem }
  sound = Sound { last_letter: stem[stem.size - 1], last_vowel: @harmony }
  plural = endings.letters_in(:plural, sound)
  possessive = endings.letters_in(:possessive, sound.after(plural))
  case = endings.letters_in(:case, sound.after(plural).after(possessive))
  counted = stem + endings.mark_before(:plural) + plural
  owned = counted + endings.mark_before(:possessive) + possessive
  owned + endings.mark_before(:case) + case
}

spec fn Analysis.mark_before(self, slot: Slot) -> [Char] {
  if @apostrophe_before == slot { [apostrophe] } else { [] }
}

spec fn Analysis.letters_in(self, slot: Slot, sound: Sound) -> [Char] {
  match slot {
    :plural if @plural is some(plural) => plural.pattern.spelling_after(sound)
    :possessive if @possessive is some(possessive) => possessive.pattern.spelling_after(sound)
    :case if @possessive?.takes_n == true and @case?.after_n is some(with_n) =>
      with_n.spelling_after(sound)
    :case if @case is some(case) => case.pattern.spelling_after(sound)
    else => []
  }
}
