// The matches in a text, what the teacher has decided about each, and the text that results.
import ./search { Match }

// `approved` holds a position in the match's choices.
pub type Decision = open | skipped | approved(Size)

// The text and matches are Frozen because the screen's state is copied at each key.
pub type Review {
  pub readonly text: Frozen<Text>,
  pub readonly matches: Frozen<List<Match>>,
  pub readonly decisions: List<Decision>,
}
  claim @decisions.size == @matches.value.size
  claim every at, decision in @decisions {
    if decision is :approved(choice) { choice < @matches.value[at].choices.value.size }
  }

  claim every found in @matches.value { found.span.end <= @text.value.size }
  claim every at in 1..@matches.value.size {
    @matches.value[at - 1].span.end <= @matches.value[at].span.start
  }

pub fn Review.new(take text: Text, take matches: List<Match>) -> Review {
  require every found in matches { found.span.end <= text.size }
  require every at in 1..matches.size { matches[at - 1].span.end <= matches[at].span.start }

  claim result.text.value == text and result.matches.value == matches
  claim every decision in result.decisions { decision is :open }

  decisions = List.filled(matches.size, Decision.open)
  Review { text: Frozen.of(text), matches: Frozen.of(matches), decisions }
}

pub fn Review.size(self) -> Size { @decisions.size }

pub fn Review.approved_count(self) -> Int { @decisions.count(decision => decision is :approved(_)) }

pub fn Review.open_count(self) -> Int { @decisions.count(decision => decision is :open) }

pub fn Review.choice_count(self, at: Size) -> Size { @matches.value[at].choices.value.size }

// Records a decision about one match.
pub fn Review.decide(edit self, at: Size, decision: Decision) {
  require at < @decisions.size
  require if decision is :approved(choice) { choice < @choice_count(at) }

  claim @text == old @text and @matches == old @matches
  claim every each in 0..@decisions.size {
    @decisions[each] == if each == at { decision } else { (old @decisions)[each] }
  }

  @decisions[at] = decision
}

// Approves the match's replacement. If there are several, it does nothing and returns false.
pub fn Review.approve(edit self, at: Size) -> Bool {
  require at < @decisions.size

  claim @text == old @text and @matches == old @matches
  claim result == (@matches.value[at].choices.value.size == 1)
  claim every each in 0..@decisions.size {
    @decisions[each] == if each == at and result { :approved(0) } else { (old @decisions)[each] }
  }

  if @choice_count(at) != 1 { return false }
  @decide(at, :approved(0))
  true
}

// Approves each open match that has only one replacement, and isn't broken.
pub fn Review.approve_all(edit self) {
  claim @text == old @text and @matches == old @matches
  claim every at, found in @matches.value {
    if (old @decisions)[at] is :open and found.choices.value.size == 1 and not found.is_broken {
      @decisions[at] == :approved(0)
    } else {
      @decisions[at] == (old @decisions)[at]
    }
  }

  @decisions = List.filled_by(@size(), at => {
    is_sure = @choice_count(at) == 1 and not @matches.value[at].is_broken
    if @decisions[at] is :open and is_sure { :approved(0) } else { @decisions[at] }
  })
}

// Each word with several replacements stands as it did.
pub spec fn Review.guesses_nothing_since(self, earlier: Review) -> Bool {
  @matches == earlier.matches and every at, found in @matches.value {
    found.choices.value.size == 1 or @decisions[at] == earlier.decisions[at]
  }
}

pub fn Review.original(self, at: Size) -> Str {
  span = @matches.value[at].span
  @text.value[span.start..span.end]
}

// Returns the match's word as it will stand.
pub fn Review.outcome(self, at: Size) -> Str {
  :approved(choice) = @decisions[at] else return @original(at)
  @matches.value[at].choices.value[choice].text
}

// Returns the text with the approved changes.
pub fn Review.mended(self) -> Text {
  claim result.bytes
    == @mended_through(@decisions.size) + @text.value.bytes[@end_of(@decisions.size)..]

  // With no approval, not a byte changes.
  claim if every decision in @decisions { decision is not :approved(_) } {
    result.bytes == @text.value.bytes
  }

  var mended = "", copied: Size = 0
  for at, found in @matches.value {
    invariant copied == @end_of(at) and mended.bytes == @mended_through(at)

    mended.add(@text.value[copied..found.span.start])
    mended.add(@outcome(at))
    copied = found.span.end
  }

  mended.add(@text.value[copied..])
  mended
}

// Where the first `count` matches end.
spec fn Review.end_of(self, count: Int) -> Int {
  if 1 <= count <= @matches.value.size { @matches.value[count - 1].span.end } else { 0 }
}

// What the text up to there has to become: each approved word is its choice, and all else is kept.
spec fn Review.mended_through(self, count: Int) -> [u8] {
  if not (1 <= count <= @matches.value.size) { return [] }
  found = @matches.value[count - 1]
  from = @end_of(count - 1)
  @mended_through(count - 1) + match @decisions[count - 1] {
    :approved(choice) =>
      @text.value.bytes[from..found.span.start] + found.choices.value[choice].text.bytes
    :open | :skipped => @text.value.bytes[from..found.span.end]
  }
}
