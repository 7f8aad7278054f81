// Recognizes a noun under its endings.
//
// It goes through a word from its stem, and follows each ending that's spelled as the word goes on.
// The endings are spelled by the code that rebuilds them, so the two can't disagree.
import ./grammar { Ending, Grammar }
import ./noun { Analysis, Edge, Noun, Slot, Word, apostrophe }

// One way to read a word. Its noun is the one that's sought, which may have been taken whole.
pub data Reading { noun: Noun, analysis: Analysis }

pub type Finder { pub readonly noun: Noun, whole: Noun?, pub readonly grammar: Grammar }
  claim @whole == @noun.taken_whole()

pub fn Finder.new(sought: Noun, grammar: Grammar) -> Finder {
  claim result.noun == sought and identical(result.grammar, grammar)

  Finder { noun: sought, whole: sought.taken_whole(), grammar }
}

// This is a form of the noun that the table allows.
pub spec fn Finder.allows(self, reading: Reading) -> Bool {
  reading.analysis.is_allowed_by(@grammar) and @noun.can_be_read_as(reading.noun, reading.analysis)
}

// Returns every way to read a word, given in small letters, as the noun and its endings.
pub fn Finder.readings(self, word: [Char]) -> List<Reading> {
  // The stem and endings account for every letter, and no reading is missed.
  claim every reading: Reading {
    result.has(reading)
      == (@allows(reading) and reading.noun.spelling_with(reading.analysis) == word)
  }

  var found = @readings_as(@noun, word)
  if @whole is some(whole) {
    found += @readings_as(whole, word).filter(reading => reading.analysis.has_mark_after_stem())
  }

  found.sort_by(reading => @rank(reading))
  found
}

// Choices are numbered in this order. Readings with -ki or "to be" are last. Apart from that, a
// compound's own are first, and the rest goes by the table.
fn Finder.rank(self, reading: Reading) -> (Bool, Bool, List<Int>) {
  rows = Slot.all.map(slot => {
    slot.rows_in(@grammar).find_where(row => reading.analysis.ending(slot) == row) else -1
  })

  goes_past_case = reading.analysis.ki is not none or reading.analysis.to_be is not none
  (goes_past_case, reading.noun != @noun, rows)
}

fn Finder.readings_as(self, read_as: Noun, word: [Char]) -> List<Reading> {
  var found = @after_stem(read_as, read_as.stem, word)
  if read_as.bound_stem != read_as.stem { found += @after_stem(read_as, read_as.bound_stem, word) }
  found.map(analysis => Reading { noun: read_as, analysis })
}

fn Finder.after_stem(self, read_as: Noun, stem: Word, word: [Char]) -> List<Analysis> {
  if word.first_items(stem.size) != stem { return [] }
  @endings_in(Rest { letters: word[stem.size..], edge: read_as.edge_of(stem) }, read_as, 0)
    .filter(analysis => analysis.is_well_formed() and read_as.stem_for(analysis) == stem)
}

// What's left of a word, and what it follows.
data Rest { letters: [Char], edge: Edge }

// Returns what's left after the ending, if that comes next.
fn Rest.after(self, ending: Ending) -> Rest? {
  if not @edge.pattern_of(ending).may_begin(@letters, @edge.sound) { return none }
  var edge = @edge
  spelled = edge.spell(ending)
  if @letters.first_items(spelled.size) != spelled { return none }
  Rest { letters: @letters[spelled.size..], edge }
}

// Returns each way to fill the slots from `at` on that spells the rest of the word.
fn Finder.endings_in(self, rest: Rest, read_as: Noun, at: Size) -> List<Analysis> {
  slot = Slot.all.get(at) else return if rest.letters.is_empty() { [Analysis {}] } else { [] }

  // With no possessive, a compound still has its own.
  skipped: Rest? = if slot is :possessive and read_as.own_possessive is some(own) {
    rest.after(own)
  } else {
    rest
  }

  var found = List<Analysis>()
  if skipped is some(next) { found = @endings_in(next, read_as, at + 1) }

  is_marked = rest.letters.first() == apostrophe
  unmarked = if is_marked { Rest { ..rest, letters: rest.letters[1..] } } else { rest }
  for ending in slot.rows_in(@grammar) {
    next = unmarked.after(ending) else continue
    for later in take @endings_in(next, read_as, at + 1) {
      if is_marked and later.apostrophe_before is not none { continue }
      found.push(later.with_ending(slot, ending, is_marked))
    }
  }

  found
}
