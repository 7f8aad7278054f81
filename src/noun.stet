// A noun, and how it's written with any choice of endings.
import ./grammar { Ending, Exception, Grammar }
import ./letters { Letters, Vowel, is_turkish, is_vowel, vowel }
import ./pattern { Pattern, Sound }
import ./stems

// It's in small letters.
pub type Word = Letters where it.size > 0 and it.any(letter => is_vowel(letter))

pub type Noun {
  // The noun as a dictionary lists it. That's its stem, unless it's a compound.
  pub readonly word: Word,
  pub readonly stem: Word,
  // The stem as it's written before a vowel, such as kitab for kitap.
  pub readonly bound_stem: Word,
  // The same before an ending for "to be", where no vowel drops: it's kaybı, but kayıbız.
  pub readonly to_be_stem: Word,
  // The vowel that the first ending has to match.
  harmony: Vowel,
  // A compound has this unless it has another possessive: buzdolab-ı, but buzdolab-ım.
  pub readonly own_possessive: Ending?,
}

pub table NotANoun | message: Str {
  empty            | "is empty"
  not_one_word     | "isn't one word in Turkish letters"
  no_vowel         | "has no vowel for endings to match"
}

// The endings that a word has.
pub data Analysis {
  plural: Ending? = none,
  possessive: Ending? = none,
  case: Ending? = none,
  // -ki makes a new noun, with a plural and a case of its own: ev-de-ki-ler-e.
  ki: Ending? = none,
  ki_plural: Ending? = none,
  ki_case: Ending? = none,
  to_be: Ending? = none,
  // A mark is an apostrophe or a closing quote, as in Ankara'da, Atatürk Okulu'nda and “ev”de. A
  // quote may end the word, and then its slot is empty.
  mark_before: Slot? = none,
}

// The places for endings, in order.
pub type Slot = plural | possessive | case | ki | ki_plural | ki_case | to_be

const part_count = 1 + Slot.all.size

// A form's spelling has this for either kind of mark.
pub const apostrophe: Char = '\''

// A noun with its endings, in small letters.
pub data Form {
  spelling: Letters,
  // Where the stem is, and then the ending in each slot. A mark is in none of them.
  parts: [Part; part_count],
  // What a particle after it has to suit.
  sound: Sound,
}

pub fn Form.stem(self) -> [Char] { @spelling[..@parts[0].size] }

pub data Part { start: Size = 0, size: Size = 0 }

// The end of what's written so far, which the next ending has to suit.
pub data Edge { sound: Sound, takes_n: Bool }

pub fn parse_word(typed: Str) -> Word {
  word = letters.lowercase(letters.of(typed))
  if word.is_empty() { fail NotANoun.empty }
  if not word.all(letter => is_turkish(letter)) { fail NotANoun.not_one_word }
  Word.of(word) else fail NotANoun.no_vowel
}

pub fn Noun.new(word: Word, grammar: Grammar) -> Noun {
  Noun.with_row(word, grammar.exceptions.get(word) else Exception {})
}

// An empty row gives a noun that follows the usual rules.
pub fn Noun.with_row(word: Word, exception: Exception) -> Noun {
  stem = exception.compound?.base else word
  last = stem.filter_map(letter => vowel(letter)).last() else panic("a Word has a vowel")
  bound_stem = exception.bound_stem else stems.usual_bound_stem(stem)
  Noun {
    word,
    stem,
    bound_stem,
    to_be_stem: stems.with_vowel_kept(stem, bound_stem),
    harmony: Vowel { ..last, is_front: exception.is_front else last.is_front },
    own_possessive: exception.compound?.possessive,
  }
}

pub spec fn Analysis.has_endings_of(self, other: Analysis) -> Bool {
  self == Analysis { ..other, mark_before: @mark_before }
}

// Each ending is listed for its slot and may follow the one before it, and a mark has an ending
// after it.
pub spec fn Analysis.is_allowed_by(self, grammar: Grammar) -> Bool {
  is_listed(@plural, grammar.plurals)
    and is_listed(@possessive, grammar.possessives)
    and is_listed(@case, grammar.cases)
    and is_listed(@ki, grammar.ki)
    and is_listed(@ki_plural, grammar.plurals)
    and is_listed(@ki_case, grammar.cases)
    and is_listed(@to_be, grammar.to_be)
    and @is_well_formed()
    and if @mark_before is some(slot) { @ending(slot) is not none } else { true }
}

spec fn is_listed(chosen: Ending?, endings: [Ending]) -> Bool {
  if chosen is some(ending) { endings.has(ending) } else { true }
}

spec fn Analysis.is_well_formed(self) -> Bool {
  if @plural is not none and @possessive?.follows_plural == false { return false }
  if @ki is not none and @case?.takes_ki != true { return false }
  if @ki is none and (@ki_plural is not none or @ki_case is not none) { return false }
  to_be = @to_be else return true
  match (@case, @ki, @ki_case) {
    (_, _, some(case)) | (some(case), none, _) =>
      not (case.ends_word or case.not_before.has(to_be.pattern))
    else => not to_be.needs_case
  }
}

// Whether each ending may follow the one before it. The rule is written out again above, apart from
// this code, so that the claim checks one against the other.
pub fn Analysis.has_endings_in_place(self) -> Bool {
  claim result == @is_well_formed()

  (@plural is none or @possessive?.follows_plural != false)
    and @has_ki_in_place()
    and @has_to_be_in_place()
}

fn Analysis.has_ki_in_place(self) -> Bool {
  if @ki is none { @ki_plural is none and @ki_case is none } else { @case?.takes_ki == true }
}

fn Analysis.has_to_be_in_place(self) -> Bool {
  to_be = @to_be else return true
  case = @ending(if @ki is none { :case } else { :ki_case }) else return not to_be.needs_case
  not case.ends_word and not case.not_before.has(to_be.pattern)
}

pub fn Slot.rows_in(self, grammar: Grammar) -> [Ending] {
  match self {
    :plural | :ki_plural => grammar.plurals
    :possessive => grammar.possessives
    :case | :ki_case => grammar.cases
    :ki => grammar.ki
    :to_be => grammar.to_be
  }
}

pub fn Analysis.ending(self, slot: Slot) -> read Ending? {
  match slot {
    :plural => @plural
    :possessive => @possessive
    :case => @case
    :ki => @ki
    :ki_plural => @ki_plural
    :ki_case => @ki_case
    :to_be => @to_be
  }
}

pub fn Analysis.with_ending(take self, slot: Slot, ending: Ending, is_marked: Bool) -> Analysis {
  var longer = self
  if is_marked { longer.mark_before = slot }
  match slot {
    :plural => longer.plural = ending
    :possessive => longer.possessive = ending
    :case => longer.case = ending
    :ki => longer.ki = ending
    :ki_plural => longer.ki_plural = ending
    :ki_case => longer.ki_case = ending
    :to_be => longer.to_be = ending
  }

  longer
}

// This undoes `with_ending`.
pub spec fn Analysis.without(self, slot: Slot) -> Analysis {
  unmarked = if @mark_before == slot { @without_mark() } else { self }
  match slot {
    :plural => Analysis { ..unmarked, plural: none }
    :possessive => Analysis { ..unmarked, possessive: none }
    :case => Analysis { ..unmarked, case: none }
    :ki => Analysis { ..unmarked, ki: none }
    :ki_plural => Analysis { ..unmarked, ki_plural: none }
    :ki_case => Analysis { ..unmarked, ki_case: none }
    :to_be => Analysis { ..unmarked, to_be: none }
  }
}

fn Analysis.filled_slots(self) -> List<Slot> { Slot.all.filter(slot => @ending(slot) is not none) }

pub fn Analysis.describe(self) -> Text {
  names = Slot.all.filter_map(slot => @ending(slot)?.name)
  if names.is_empty() { "no ending" } else { names.join(" + ") }
}

// A name's endings follow an apostrophe, unless it's plural: Ahmet'e, but Ahmetlere.
pub fn Analysis.for_name(self) -> Analysis {
  if @plural is not none { return @without_mark() }
  Analysis { ..self, mark_before: @mark_before else @filled_slots().first() }
}

pub fn Analysis.without_mark(self) -> Analysis { Analysis { ..self, mark_before: none } }

// A compound runs to the end of its possessive, and no mark may split it. A closing quote moves
// there: “buzdolabım”da. An apostrophe only follows the name itself: Kocaeli'nde, but Kocaelimizde.
pub fn Noun.move_mark_out_of_compound(self, analysis: Analysis, is_quote: Bool) -> Analysis {
  if @own_possessive is none or analysis.mark_before is not some(:plural | :possessive) {
    return analysis
  }

  follows_name = analysis.plural is none
    and analysis.possessive == @own_possessive
    and analysis.filled_slots().size > 1

  // The case's slot is the next after the possessive, whether or not it has an ending.
  Analysis { ..analysis, mark_before: if is_quote or follows_name { :case } else { none } }
}

// Returns a compound as an ordinary noun, whose stem is the whole word, as in Kocaeli'de.
pub fn Noun.as_ordinary_noun(self) -> Noun? {
  claim (result is none) == (@own_possessive is none)
  claim if result is some(ordinary) { ordinary.stem == @word and ordinary.own_possessive is none }

  if @own_possessive is none { none } else { Noun.with_row(@word, Exception {}) }
}

pub fn Analysis.has_mark_after_stem(self) -> Bool {
  // The mark has an ending after it, and none before it.
  claim result
    == (@mark_before is some(marked)
      and @ending(marked) is not none
      and every slot in Slot.all { Int(slot) >= Int(marked) or @ending(slot) is none })

  @mark_before is not none and @mark_before == @filled_slots().first()
}

// A compound has an ordinary noun's endings only after a mark, as in Kocaeli'de.
pub spec fn Noun.can_be_read_as(self, other: Noun, analysis: Analysis) -> Bool {
  other == self or (@as_ordinary_noun() == other and analysis.has_mark_after_stem())
}

pub fn Noun.begins(self, word: [Char]) -> Bool {
  word.first_items(@stem.size) == @stem
    or word.first_items(@bound_stem.size) == @bound_stem
    or word.first_items(@to_be_stem.size) == @to_be_stem
}

pub fn Noun.inflect(self, analysis: Analysis) -> Form {
  claim result.spelling == @spelling_with(analysis)

  endings = @with_own_possessive(analysis)
  stem = @stem_for(analysis)
  var edge = @edge_of(stem)
  var form = Form { spelling: stem, parts: [Part {}; part_count], sound: edge.sound }
  form.parts[0].size = stem.size
  for at, slot in Slot.all {
    invariant form.spelling + endings.spelling_from(at, edge) == @spelling_with(analysis)

    form.attach(endings, slot, edit edge)
  }

  form.sound = edge.sound

  // Only a linking letter lengthens a stem that ends in a vowel.
  if stem.size > @stem.size and is_vowel(@stem[@stem.size - 1]) {
    give_link_to_ending(edit form.parts)
  }

  form
}

// The table lists the y of suyu with the stem, but it links the ending, as the y of odayı does.
fn give_link_to_ending(edit parts: [Part; part_count]) {
  parts[0].size -= 1
  edit first =
    parts[1..].first_where(part => part.size > 0) else panic("a bound stem has an ending")
  first = Part { start: first.start - 1, size: first.size + 1 }
}

pub fn Noun.with_own_possessive(self, analysis: Analysis) -> Analysis {
  Analysis { ..analysis, possessive: analysis.possessive else @own_possessive }
}

// Before a mark, a stem is written as it is: Zonguldak'a.
pub fn Noun.stem_for(self, analysis: Analysis) -> Word {
  endings = @with_own_possessive(analysis)
  slot = Slot.all.first_where(each => endings.ending(each) is not none) else return @stem
  brings_vowel = endings.ending(slot) is some(first) and first.pattern.brings_vowel()
  if not brings_vowel or endings.mark_before == slot { return @stem }
  if slot is :to_be { @to_be_stem } else { @bound_stem }
}

pub fn Noun.edge_of(self, stem: Word) -> Edge {
  Edge { sound: Sound { last_letter: stem[stem.size - 1], last_vowel: @harmony }, takes_n: false }
}

// Returns the ending's letters, and moves the edge past them.
pub fn Edge.spell(edit self, ending: Ending) -> Letters {
  claim result == (old self).letters_of(ending) and self == (old self).after(ending)

  chosen = @pattern_of(ending)
  @takes_n = ending.takes_n
  chosen.spell(edit @sound)
}

pub fn Edge.pattern_of(self, ending: Ending) -> read Pattern {
  if @takes_n { ending.after_n else ending.pattern } else { ending.pattern }
}

fn Form.attach(edit self, endings: Analysis, slot: Slot, edit edge: Edge) {
  claim @spelling + endings.spelling_from(Int(slot) + 1, edge)
    == old @spelling + endings.spelling_from(Int(slot), old edge)

  if endings.mark_before == slot { @spelling.push(apostrophe) }
  spelled = edge.spell(endings.ending(slot) else return)
  @parts[1 + Int(slot)] = Part { start: @spelling.size, size: spelled.size }
  @spelling.extend(spelled)
}

// The stem and then the endings, in order, each spelled to suit what's before it.
pub spec fn Noun.spelling_with(self, analysis: Analysis) -> [Char] {
  opaque
  stem = @stem_for(analysis)
  stem + @with_own_possessive(analysis).spelling_from(0, @edge_of(stem))
}

pub spec fn Analysis.spelling_from(self, at: Int, edge: Edge) -> [Char] {
  decreases max(Slot.all.size - at, 0)

  slot = Slot.all.get(at) else return []
  mark = mark_if(@mark_before == slot)
  ending = @ending(slot) else return mark + @spelling_from(at + 1, edge)
  mark + edge.letters_of(ending) + @spelling_from(at + 1, edge.after(ending))
}

pub spec fn mark_if(is_marked: Bool) -> [Char] {
  if is_marked { [apostrophe] } else { [] }
}

pub spec fn Edge.letters_of(self, ending: Ending) -> [Char] {
  match ending.after_n {
    some(with_n) if @takes_n => with_n.spelling_after(@sound)
    else => ending.pattern.spelling_after(@sound)
  }
}

pub spec fn Edge.after(self, ending: Ending) -> Edge {
  Edge { sound: @sound.after(@letters_of(ending)), takes_n: ending.takes_n }
}
