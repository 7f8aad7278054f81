// Finds a noun throughout a text, and works out what each match could become.
import unicode
import ./choices { Candidate, Choice }
import ./finder { Finder, Reading, plain, spelling_of }
import ./grammar { Grammar }
import ./hyphens
import ./letters { Casing, Letters, casing_of, is_capital }
import ./noun { Analysis, Form, Noun, Word, apostrophe }
import ./particles { Particles }
import ./pattern { Sound }
import ./prose { Span, sets_off_endings }
import ./quotes
import ./sentence_starts

// A word together with its particles. The span and each choice cover them all.
pub data Match {
  span: Span,
  line_number: Int,
  choices: Frozen<List<Choice>>,
  // A hyphen breaks the word, so it may be only the start of another.
  is_broken: Bool,
}

// A noun as the teacher typed it.
pub data Term { word: Word, typed: Letters }

pub fn Term.new(typed: Str) -> Term {
  // The noun has just the letters that were typed, so each i is of the same kind.
  claim if succeeds {
    result.word == letters.in_word(unicode.trim(typed)).map(c => letters.lower(c))
  }

  trimmed = unicode.trim(typed)
  Term { word: noun.parse_word(trimmed), typed: letters.of(trimmed) }
}

// A name has a capital wherever it stands, and an apostrophe before its endings.
type Renaming = same_kind | to_name | from_name

table renaming(sought: Casing, replacement: Casing) -> Renaming {
  :small or :capitals | :capitalized => :to_name
  :capitalized        | :small       => :from_name
  _                   | _            => :same_kind
}

// Whether the replacement is a name like ODTÜ or TikTok, whose capitals are part of its spelling.
fn has_own_capitals(sought: Term, replacement: Term) -> Bool {
  is_caps_lock_on = (sought.typed + replacement.typed).all(letter => is_capital(letter))
  replacement.typed[1..].any(letter => is_capital(letter)) and not is_caps_lock_on
}

// What the text around a word means for its replacement.
data Place { loses_capital: Bool, closes_single_quote: Bool }

pub type Search {
  pub readonly finder: Finder,
  replacement: Noun,
  particles: Particles,
  renaming: Renaming,
  // The replacement as it was typed, if it has capitals of its own.
  typed_name: Letters?,
}

pub fn Search.new(sought: Term, replacement: Term, grammar: Grammar) -> Search {
  claim result.finder.noun == Noun(sought.word, grammar)
  claim result.replacement == Noun(replacement.word, grammar)
  claim identical(result.finder.grammar, grammar)

  keeps_capitals = has_own_capitals(sought, replacement)
  new_casing: Casing = if keeps_capitals { :capitalized } else { casing_of(replacement.typed) }
  Search {
    finder: Finder(Noun(sought.word, grammar), grammar),
    replacement: Noun(replacement.word, grammar),
    particles: Particles(grammar),
    renaming: renaming(casing_of(sought.typed), new_casing),
    typed_name: if keeps_capitals { replacement.typed } else { none },
  }
}

// Returns the matches in order.
pub fn Search.run(self, text: Str) -> List<Match> {
  // Each match begins with a word that's a form of the noun, and is offered just its replacements.
  claim every found in result {
    any span in prose.words(text) { @is_right(found, span, text) }
  }

  // Every such word begins a match, so none is taken for a particle.
  claim every span in prose.words(text) {
    if span.text_in(text) is some(word) and @is_form(word) {
      any found in result { @is_right(found, span, text) }
    }
  }

  var matches = List<Match>(), known = Map<(Text, Text, Place), Frozen<List<Choice>>>()
  var line_number = 1, counted = 0, seen = particles.Seen()
  spans = prose.words(text)
  sounds = @last_sounds(text, spans)
  keeps_capital = if @renaming is :from_name {
    sentence_starts.calls_for_capitals(text, spans)
  } else {
    List.filled(spans.size, true)
  }

  for at, span in spans {
    invariant every key, offered in known { @offers(offered.value, key.0, key.1) }
    invariant every each in matches {
      any done in spans { @is_right(each, done, text) }
    }

    invariant every done in spans[..at] {
      if done.text_in(text) is some(earlier) and @is_form(earlier) {
        any each in matches { @is_right(each, done, text) }
      }
    }

    sound = sounds[at] else continue

    // A word that's itself a match is never a particle.
    later = sounds[at + 1..]
    unmatched = later.find_where(each => each is not none) else later.size
    end = @particles.end_of_run(text, spans[at..][..1 + unmatched], sound, edit seen)

    (word, run) = (text[span.start..span.end], text[span.end..end])
    place = Place {
      loses_capital: not keeps_capital[at],
      closes_single_quote: quotes.closes_single_quote(text, span),
    }

    found = known.get_or_insert_by((word, run, place), () => {
      Frozen.of(@choices_for(word, run, sound, place))
    })

    line_number += text[counted..span.start].count("\n")
    counted = span.start
    matches.push(Match {
      span: Span { start: span.start, end },
      line_number,
      choices: found,
      is_broken: hyphens.is_broken(text, span),
    })
  }

  matches
}

// Returns the sound that each word ends in, or none if it isn't a form of the noun.
fn Search.last_sounds(self, text: Str, spans: [Span]) -> List<Sound?> {
  claim result.size == spans.size
  claim every at, span in spans {
    span.text_in(text) is some(word) and (result[at] is not none) == @is_form(word)
  }

  var sounds = List<Sound?>(), known = Map<Text, Sound?>()
  for span in spans {
    invariant every key, sound in known { (sound is not none) == @is_form(key) }

    word = text[span.start..span.end]
    sounds.push(known.get_or_insert_by(word, () => @last_sound(word)))
  }

  sounds
}

fn Search.last_sound(self, word: Str) -> Sound? {
  claim (result is not none) == @is_form(word)

  @readings(word).first().map(reading => reading.noun.inflect(reading.analysis).sound)
}

fn Search.readings(self, word: Str) -> List<Reading> {
  claim every reading: Reading { result.has(reading) == @reads_as(word, reading) }

  @finder.readings(spelling_of(letters.of(word)))
}

// `run` has the word's particles, which suit `sound`.
fn Search.choices_for(self, word: Str, run: Str, sound: Sound, place: Place) -> List<Choice> {
  claim @offers(result, word, run)

  readings = @readings(word)
  candidates = readings.flat_map(reading => @candidates(word, run, sound, reading, place))
  prove every reading in readings {
    any each in candidates { @keeps_endings(each.text, word, run, reading.analysis) }
  }

  merged = choices.merge(candidates)

  prove every choice in merged {
    any reading in readings { @keeps_endings(choice.text, word, run, reading.analysis) }
  }

  merged
}

fn Search.candidates(
  self,
  word: Str,
  run: Str,
  sound: Sound,
  reading: Reading,
  place: Place,
) -> List<Candidate> {
  claim not result.is_empty()
  claim every each in result { @keeps_endings(each.text, word, run, reading.analysis) }

  written = letters.of(word)
  (rebuilt, new_sound) = @rebuild(written, reading, place)

  // A word whose letters don't change keeps its bytes too.
  new_word: Text = if rebuilt == written { word } else { letters.to_text(rebuilt) }
  @particles.respell_run(run, sound, new_sound)
    .map(new_run => Candidate { text: new_word + new_run, reason: reading.analysis.describe() })
}

// Returns the new word, and the sound that it ends in.
fn Search.rebuild(self, written: [Char], reading: Reading, place: Place) -> (Letters, Sound) {
  claim @is_replacement_with(result.0, reading.analysis)

  // This is the word's own kind of apostrophe or quote, if it has one.
  mark = written.first_where(c => sets_off_endings(c)) else apostrophe
  is_quote = reading.analysis.apostrophe_before is not none
    and (place.closes_single_quote or not prose.is_apostrophe(mark))
  old_form = reading.noun.inflect(reading.analysis)
  form = @replacement.inflect(@place_mark(reading.analysis, is_quote))

  var capitals = carry_capitals(written, old_form, form)
  if @renaming is :to_name { capitals[0] = true }
  if place.loses_capital and not has_stem_in_capitals(written) { capitals[0] = false }
  if @typed_name is some(name) {
    is_all_capitals = @has_whole_stem_in_capitals(written, old_form)
    for at, was_typed in typed_capitals(name, form) { capitals[at] = was_typed or is_all_capitals }
  }

  cased = letters.with_capitals(form.spelling, capitals)
  (cased.map(c => if c == apostrophe { mark } else { c }), form.sound)
}

// A closing quote always stays, but an apostrophe comes and goes with a name.
fn Search.place_mark(self, analysis: Analysis, is_quote: Bool) -> Analysis {
  claim result.has_endings_of(analysis)

  renamed = match @renaming {
    :to_name if not is_quote => analysis.for_name()
    :from_name if not is_quote => analysis.without_apostrophe()
    else => analysis
  }

  @replacement.keep_whole(renamed, is_quote)
}

// Returns which letters of the new form are capitals. The stem and each ending follow their own
// old part, since a worksheet may stress one, as in evlerDE.
fn carry_capitals(written: [Char], before: Form, after: Form) -> List<Bool> {
  var capitals = List.filled(after.spelling.size, false)
  var is_all_capitals = has_stem_in_capitals(written)
  stem = after.spelling[..after.parts[0].size]
  is_same_stem = stem == before.spelling[..before.parts[0].size]
  for at in 0..stem.size {
    capitals[at] = if at == 0 or is_same_stem { is_capital(written[at]) } else { is_all_capitals }
  }

  for index in 1..after.parts.size {
    (old_part, part) = (before.parts[index], after.parts[index])
    model = written[old_part.start..][..old_part.size]

    // A part that the old word lacked, such as a compound's possessive, follows the one before it.
    if not model.is_empty() { is_all_capitals = model.all(letter => is_capital(letter)) }

    // A linking letter may come or go, so the two line up at their ends.
    for back in 1..=part.size {
      capitals[part.start + part.size - back] =
        is_all_capitals or (back <= model.size and is_capital(model[model.size - back]))
    }
  }

  capitals
}

// The first two letters decide, since a stem's last may be written with its ending, as in HAKkı.
fn has_stem_in_capitals(written: [Char]) -> Bool { casing_of(written.first_items(2)) is :capitals }

// A name gives up its own capitals only if the old stem has no small letter, as TRTspor has. The
// letter that doubles in HAKkı doesn't count.
fn Search.has_whole_stem_in_capitals(self, written: [Char], form: Form) -> Bool {
  stem = written[..min(form.parts[0].size, @finder.noun.word.size)]
  has_stem_in_capitals(written) and stem.all(letter => is_capital(letter))
}

// Returns which of the form's first letters were typed as capitals. They cover its stem, and a
// compound's own possessive wherever the form still spells that.
fn typed_capitals(name: [Char], form: Form) -> List<Bool> {
  is_whole = form.spelling.first_items(name.size) == letters.lowercase(name)
  size = if is_whole { max(form.parts[0].size, name.size) } else { form.parts[0].size }
  List.filled_by(size, at => {
    // A letter was typed later if a vowel has dropped, and as another if it has softened.
    rest = name[min(at, name.size - 1)..]
    is_capital(rest.first_where(letter => letters.lower(letter) == form.spelling[at]) else rest[0])
  })
}

// What a search has to return.

// The match is of the word at `first`, and the rest of it is that word's run of particles.
spec fn Search.is_right(self, found: Match, first: Span, text: Str) -> Bool {
  found.span.start == first.start
    and first.text_in(text) is some(word)
    and text.slice(first.end, found.span.end) is some(run)
    and @is_form(word)
    and @offers(found.choices.value, word, run)
    and found.is_broken == hyphens.is_broken(text, first)
}

spec fn Search.is_form(self, word: Str) -> Bool {
  any reading: Reading { @reads_as(word, reading) }
}

// The table allows the reading, and its stem and endings account for every letter.
spec fn Search.reads_as(self, word: Str, reading: Reading) -> Bool {
  opaque
  @finder.allows(reading)
    and letters.in_word(word).map(c => plain(c)) == reading.noun.spelling_with(reading.analysis)
}

// Each way to read the word has a choice, each choice comes from one, and no two are the same.
spec fn Search.offers(self, offered: [Choice], word: Str, run: Str) -> Bool {
  opaque
  has_each = every reading: Reading {
    if @reads_as(word, reading) {
      any choice in offered { @keeps_endings(choice.text, word, run, reading.analysis) }
    }
  }

  has_no_other = every choice in offered {
    any reading: Reading {
      @reads_as(word, reading) and @keeps_endings(choice.text, word, run, reading.analysis)
    }
  }

  has_each and has_no_other and every i in 0..offered.size {
    every j in 0..i { offered[i].text != offered[j].text }
  }
}

// It's the new word, and then anything more only if the old word had particles.
spec fn Search.keeps_endings(self, offered: Str, word: Str, run: Str, analysis: Analysis) -> Bool {
  opaque
  any new_word: Text {
    @is_new_word(new_word, word, analysis)
      and offered.starts_with(new_word)
      and (offered == new_word or not run.is_empty())
  }
}

// The second case is a word that's already right, and is left as it's stored.
spec fn Search.is_new_word(self, new_word: Str, word: Str, analysis: Analysis) -> Bool {
  opaque
  @is_replacement_with(new_word.chars.remaining(), analysis)
    or (new_word == word and @is_replacement_with(letters.in_word(word), analysis))
}

// These letters are the new noun with the same endings.
spec fn Search.is_replacement_with(self, written: [Char], analysis: Analysis) -> Bool {
  any marked: Analysis {
    marked.has_endings_of(analysis) and is_spelled_as(written, @replacement.spelling_with(marked))
  }
}

spec fn is_spelled_as(written: [Char], spelling: [Char]) -> Bool {
  written.size == spelling.size
    and every at in 0..written.size { plain(written[at]) == plain(spelling[at]) }
}
