// Recognizes a noun under its endings.
//
// It goes through a word from its stem, and follows each ending that's spelled as the word goes on.
// The endings are spelled by the code that rebuilds them, so the two can't disagree.
import ./grammar { Ending, Grammar }
import ./letters { Letters }
import ./noun { Analysis, Edge, Noun, Slot, Word, apostrophe, mark_if }
import ./prose { sets_off_endings }

// One way to read a word. Its noun is the one that's sought, or that compound as an ordinary noun.
pub data Reading { noun: Noun, analysis: Analysis }

pub type Finder { pub readonly noun: Noun, as_ordinary: Noun?, pub readonly grammar: Grammar }
  claim @as_ordinary == @noun.as_ordinary_noun()

pub fn Finder.new(sought: Noun, grammar: Grammar) -> Finder {
  claim result.noun == sought and identical(result.grammar, grammar)

  Finder { noun: sought, as_ordinary: sought.as_ordinary_noun(), grammar }
}

// This is a form of the noun that the table allows.
pub spec fn Finder.allows(self, reading: Reading) -> Bool {
  reading.analysis.is_allowed_by(@grammar) and @noun.can_be_read_as(reading.noun, reading.analysis)
}

// Returns the word as the finder spells its forms.
pub fn spelling_of(written: [Char]) -> Letters {
  claim result == written.map(c => plain(c))

  letters.lowercase(written).map(c => if sets_off_endings(c) { apostrophe } else { c })
}

// A letter without its capital, and any apostrophe or closing quote as the plain one.
pub spec fn plain(c: Char) -> Char {
  // So neither finding nor rebuilding takes one i for the other.
  claim (result == 'i') == (c is 'i' | 'İ') and (result == 'ı') == (c is 'ı' | 'I')

  if sets_off_endings(c) { apostrophe } else { letters.lower(c) }
}

// Returns every way to read a word, given in small letters, as the noun and its endings.
pub fn Finder.readings(self, word: [Char]) -> List<Reading> {
  // The stem and endings account for every letter, and no reading is missed.
  claim every reading: Reading {
    result.has(reading)
      == (@allows(reading) and reading.noun.spelling_with(reading.analysis) == word)
  }

  var found = @readings_as(@noun, word)
  if @as_ordinary is some(ordinary) {
    found += @readings_as(ordinary, word).filter(reading => reading.analysis.has_mark_after_stem())
  }

  found.sort_by(reading => @rank(reading))
  found
}

// Choices are numbered in this order. Readings with -ki or "to be" are last. Apart from that, a
// compound's own are first, and the rest goes by the table.
fn Finder.rank(self, reading: Reading) -> (Bool, Bool, List<Int>) {
  rows = Slot.all.map(slot => {
    slot.rows_in(@grammar).find_where(row => reading.analysis.ending(slot) == row) else -1
  })

  goes_past_case = reading.analysis.ki is not none or reading.analysis.to_be is not none
  (goes_past_case, reading.noun != @noun, rows)
}

fn Finder.readings_as(self, read_as: Noun, word: [Char]) -> List<Reading> {
  claim every reading: Reading {
    result.has(reading)
      == (reading.noun == read_as and @accounts_for(word, read_as, reading.analysis))
  }

  var found = @after_stem(read_as, read_as.stem, word)
  if read_as.bound_stem != read_as.stem { found += @after_stem(read_as, read_as.bound_stem, word) }
  if read_as.to_be_stem != read_as.stem and read_as.to_be_stem != read_as.bound_stem {
    found += @after_stem(read_as, read_as.to_be_stem, word)
  }

  found.map(analysis => Reading { noun: read_as, analysis })
}

fn Finder.after_stem(self, read_as: Noun, stem: Word, word: [Char]) -> List<Analysis> {
  claim every analysis: Analysis {
    result.has(analysis)
      == (read_as.stem_for(analysis) == stem and @accounts_for(word, read_as, analysis))
  }

  if word.first_items(stem.size) != stem { return [] }
  @endings_in(Rest { letters: word[stem.size..], edge: read_as.edge_of(stem) }, read_as, 0)
    .filter(analysis => analysis.has_endings_in_place() and read_as.stem_for(analysis) == stem)
}

// What's left of a word, and what it follows.
data Rest { letters: [Char], edge: Edge }

// Returns what's left after the ending, if that comes next.
fn Rest.after(self, ending: Ending) -> Rest? {
  spec added = @edge.letters_of(ending)
  claim match result {
    some(left) => @letters == added + left.letters and left.edge == @edge.after(ending)
    none => @letters.first_items(added.size) != added
  }

  if not @edge.pattern_of(ending).may_begin(@letters, @edge.sound) { return none }
  var edge = @edge
  spelled = edge.spell(ending)
  if @letters.first_items(spelled.size) != spelled { return none }
  Rest { letters: @letters[spelled.size..], edge }
}

// Returns each way to fill the slots from `at` on that spells the rest of the word.
fn Finder.endings_in(self, rest: Rest, read_as: Noun, at: Size) -> List<Analysis> {
  claim every analysis: Analysis { result.has(analysis) == @fills(rest, read_as, at, analysis) }

  slot = Slot.all.get(at) else return if rest.letters.is_empty() { [Analysis {}] } else { [] }

  // With no possessive, a compound still has its own.
  skipped: Rest? = if slot is :possessive and read_as.own_possessive is some(own) {
    rest.after(own)
  } else {
    rest
  }

  var found = List<Analysis>()
  if skipped is some(next) { found = @endings_in(next, read_as, at + 1) }

  found += @with_slot_filled(rest, read_as, slot, is_marked: false)
  if rest.letters.first() == apostrophe {
    found += @with_slot_filled(rest, read_as, slot, is_marked: true)
  }

  found
}

// Returns the ways that begin with an ending in this slot, after a mark or not.
fn Finder.with_slot_filled(
  self,
  rest: Rest,
  read_as: Noun,
  slot: Slot,
  is_marked: Bool,
) -> List<Analysis> {
  proved require not is_marked or rest.letters.first() == apostrophe

  claim every analysis: Analysis {
    result.has(analysis)
      == (analysis.ending(slot) is not none
        and @begins_at(rest, read_as, slot, is_marked, analysis))
  }

  var found = List<Analysis>()
  unmarked = if is_marked { Rest { ..rest, letters: rest.letters[1..] } } else { rest }
  rows = slot.rows_in(@grammar)
  for row, ending in rows {
    invariant every analysis: Analysis {
      found.has(analysis)
        == (analysis.ending(slot) is some(first)
          and rows[..row].has(first)
          and @begins_at(rest, read_as, slot, is_marked, analysis))
    }

    next = unmarked.after(ending) else continue
    longer = @endings_in(next, read_as, Int(slot) + 1)
      .filter(later => not is_marked or later.mark_before is none)
      .map(later => later.with_ending(slot, ending, is_marked))
    prove every analysis: Analysis {
      longer.has(analysis)
        == (analysis.ending(slot) == ending
          and @begins_at(rest, read_as, slot, is_marked, analysis))
    } by {
      @one_more_ending(rest, next, read_as, slot, ending, is_marked, analysis)
    }

    found += longer
  }

  found
}

spec fn Finder.accounts_for(self, word: [Char], read_as: Noun, analysis: Analysis) -> Bool {
  analysis.is_allowed_by(@grammar) and read_as.spelling_with(analysis) == word
}

// The analysis has listed endings from the slot at `at` on, and they spell the rest of the word.
spec fn Finder.fills(self, rest: Rest, read_as: Noun, at: Int, analysis: Analysis) -> Bool {
  @lists_from(at, analysis)
    and read_as.with_own_possessive(analysis).spelling_from(at, rest.edge) == rest.letters
}

spec fn Finder.lists_from(self, at: Int, analysis: Analysis) -> Bool {
  every slot in Slot.all {
    match analysis.ending(slot) {
      some(ending) => Int(slot) >= at and slot.rows_in(@grammar).has(ending)
      none => analysis.mark_before != slot
    }
  }
}

spec fn Finder.begins_at(
  self,
  rest: Rest,
  read_as: Noun,
  slot: Slot,
  is_marked: Bool,
  analysis: Analysis,
) -> Bool {
  (analysis.mark_before == slot) == is_marked and @fills(rest, read_as, Int(slot), analysis)
}

proof fn Finder.one_more_ending(
  self,
  rest: Rest,
  next: Rest,
  read_as: Noun,
  slot: Slot,
  ending: Ending,
  is_marked: Bool,
  analysis: Analysis,
) {
  require slot.rows_in(@grammar).has(ending)
  require rest.letters == mark_if(is_marked) + rest.edge.letters_of(ending) + next.letters
  require next.edge == rest.edge.after(ending)

  claim if analysis.ending(slot) == ending and (analysis.mark_before == slot) == is_marked {
    @fills(rest, read_as, Int(slot), analysis)
        == @fills(next, read_as, Int(slot) + 1, analysis.without(slot))
      and analysis.without(slot).with_ending(slot, ending, is_marked) == analysis
  }

  spelled_alike(
    read_as.with_own_possessive(analysis),
    read_as.with_own_possessive(analysis.without(slot)),
    Int(slot) + 1,
    next.edge,
  )
}

proof fn spelled_alike(a: Analysis, b: Analysis, at: Size, edge: Edge) {
  require every slot in Slot.all {
    Int(slot) < at
      or (a.ending(slot) == b.ending(slot) and (a.mark_before == slot) == (b.mark_before == slot))
  }

  decreases max(Slot.all.size - at, 0)

  claim a.spelling_from(at, edge) == b.spelling_from(at, edge)

  slot = Slot.all.get(at) else return
  spelled_alike(
    a,
    b,
    at + 1,
    if a.ending(slot) is some(ending) { edge.after(ending) } else { edge },
  )
}
