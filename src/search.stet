// Finds a noun throughout a text, and works out what each match could become.
import unicode
import ./capitals { OldWord }
import ./choices { Candidate, Choice }
import ./finder { Finder, Reading, plain, spelling_of }
import ./grammar { Grammar }
import ./hyphens
import ./letters { Letters }
import ./noun { Analysis, Noun, Word, apostrophe }
import ./particles { Particles }
import ./pattern { Sound }
import ./prose { Span, sets_off_endings }
import ./quotes
import ./renaming { Renaming }
import ./sentence_starts

// A word together with its particles. The span and each choice cover them all.
pub data Match {
  span: Span,
  line_number: Int,
  choices: Frozen<List<Choice>>,
  // A hyphen breaks the word, so it may be only the start of another.
  is_broken: Bool,
}

// A noun as the teacher typed it.
pub data Term { word: Word, typed: Letters }

pub fn Term.new(typed: Str) -> Term {
  // The noun has just the letters that were typed, so each i is of the same kind.
  claim if succeeds {
    result.word == letters.in_word(unicode.trim(typed)).map(c => letters.lower(c))
  }

  trimmed = unicode.trim(typed)
  Term { word: noun.parse_word(trimmed), typed: letters.of(trimmed) }
}

// What the text around a word means for its replacement.
data Place {
  // This is none if the renaming doesn't need it, since finding it out takes a pass over the text.
  starts_sentence: Bool?,
  closes_single_quote: Bool,
}

// A form of the noun, where it stands in the text.
data Occurrence {
  word: Str,
  // The word's particles, with the spaces before them.
  particle_text: Str,
  // What the word ends in, which those particles suit.
  sound: Sound,
  place: Place,
}

pub type Search {
  pub readonly finder: Finder,
  replacement: Noun,
  particles: Particles,
  renaming: Renaming,
}

pub fn Search.new(sought: Term, replacement: Term, grammar: Grammar) -> Search {
  claim result.finder.noun == Noun(sought.word, grammar)
  claim result.replacement == Noun(replacement.word, grammar)
  claim identical(result.finder.grammar, grammar)

  Search {
    finder: Finder(Noun(sought.word, grammar), grammar),
    replacement: Noun(replacement.word, grammar),
    particles: Particles(grammar),
    renaming: Renaming(sought.typed, replacement.typed),
  }
}

// Returns the matches in order.
pub fn Search.run(self, text: Str) -> List<Match> {
  // Each match begins with a word that's a form of the noun, and is offered just its replacements.
  claim every found in result {
    any span in prose.words(text) { @is_right(found, span, text) }
  }

  // Every such word begins a match, so none is taken for a particle.
  claim every span in prose.words(text) {
    if span.text_in(text) is some(word) and @is_form(word) {
      any found in result { @is_right(found, span, text) }
    }
  }

  var matches = List<Match>(), known = Map<(Text, Text, Place), Frozen<List<Choice>>>()
  var line_number = 1, counted = 0, seen = particles.Seen()
  spans = prose.words(text)
  sounds = @last_sounds(text, spans)
  starts: List<Bool>? = if @renaming.needs_sentence_starts() {
    sentence_starts.calls_for_capitals(text, spans)
  } else {
    none
  }

  for at, span in spans {
    invariant every key, offered in known { @offers(offered.value, key.0, key.1) }
    invariant every each in matches {
      any done in spans { @is_right(each, done, text) }
    }

    invariant every done in spans[..at] {
      if done.text_in(text) is some(earlier) and @is_form(earlier) {
        any each in matches { @is_right(each, done, text) }
      }
    }

    sound = sounds[at] else continue

    // A word that's itself a match is never a particle.
    later = sounds[at + 1..]
    unmatched = later.find_where(each => each is not none) else later.size
    end = @particles.end_after(text, spans[at..][..1 + unmatched], sound, edit seen)

    (word, particle_text) = (text[span.start..span.end], text[span.end..end])
    place = Place {
      starts_sentence: if starts is some(answers) { answers[at] } else { none },
      closes_single_quote: quotes.closes_single_quote(text, span),
    }

    found = known.get_or_insert_by((word, particle_text, place), () => {
      Frozen.of(@choices_for(Occurrence { word, particle_text, sound, place }))
    })

    // As in the editor's title, only a line feed counts here.
    line_number += text[counted..span.start].count("\n")
    counted = span.start
    matches.push(Match {
      span: Span { start: span.start, end },
      line_number,
      choices: found,
      is_broken: hyphens.is_broken(text, span),
    })
  }

  matches
}

// Returns the sound that each word ends in, or none if it isn't a form of the noun.
fn Search.last_sounds(self, text: Str, spans: [Span]) -> List<Sound?> {
  claim result.size == spans.size
  claim every at, span in spans {
    span.text_in(text) is some(word) and (result[at] is not none) == @is_form(word)
  }

  var sounds = List<Sound?>(), known = Map<Text, Sound?>()
  for span in spans {
    invariant every key, sound in known { (sound is not none) == @is_form(key) }

    word = text[span.start..span.end]
    sounds.push(known.get_or_insert_by(word, () => @last_sound(word)))
  }

  sounds
}

fn Search.last_sound(self, word: Str) -> Sound? {
  claim (result is not none) == @is_form(word)

  @readings(word).first().map(reading => reading.noun.inflect(reading.analysis).sound)
}

fn Search.readings(self, word: Str) -> List<Reading> {
  claim every reading: Reading { result.has(reading) == @reads_as(word, reading) }

  @finder.readings(spelling_of(letters.of(word)))
}

fn Search.choices_for(self, found: Occurrence) -> List<Choice> {
  claim @offers(result, found.word, found.particle_text)

  readings = @readings(found.word)
  candidates = readings.flat_map(reading => @candidates(found, reading))
  prove every reading in readings {
    any each in candidates {
      @keeps_endings(each.text, found.word, found.particle_text, reading.analysis)
    }
  } by {
    prove candidates.has(@candidates(found, reading)[0])
  }

  merged = choices.merge(candidates)

  prove every choice in merged {
    any reading in readings {
      @keeps_endings(choice.text, found.word, found.particle_text, reading.analysis)
    }
  }

  merged
}

fn Search.candidates(self, found: Occurrence, reading: Reading) -> List<Candidate> {
  claim not result.is_empty()
  claim every each in result {
    @keeps_endings(each.text, found.word, found.particle_text, reading.analysis)
  }

  written = letters.of(found.word)
  (rebuilt, new_sound) = @rebuild(written, reading, found.place)

  // A word whose letters don't change keeps its bytes too.
  new_word: Text = if rebuilt == written { found.word } else { letters.to_text(rebuilt) }
  prove @is_new_word(new_word, found.word, reading.analysis)

  @particles.respell_all(found.particle_text, found.sound, new_sound)
    .map(respelled => Candidate { text: new_word + respelled, reason: reading.analysis.describe() })
}

// Returns the new word, and the sound that it ends in.
fn Search.rebuild(self, written: [Char], reading: Reading, place: Place) -> (Letters, Sound) {
  claim @is_replacement_with(result.0, reading.analysis)

  // This is the word's own kind of apostrophe or quote, if it has one.
  mark = written.first_where(c => sets_off_endings(c)) else apostrophe
  is_quote = reading.analysis.mark_before is not none
    and (place.closes_single_quote or not prose.is_apostrophe(mark))
  form = @replacement.inflect(@place_mark(reading.analysis, is_quote))
  was = OldWord(written, reading.noun, reading.analysis)
  cased = letters.with_capitals(form.spelling, @renaming.capitals(was, form, place.starts_sentence))
  (cased.map(c => if c == apostrophe { mark } else { c }), form.sound)
}

// A closing quote always stays, but an apostrophe comes and goes with a name.
fn Search.place_mark(self, analysis: Analysis, is_quote: Bool) -> Analysis {
  claim result.has_endings_of(analysis)

  renamed = if is_quote { analysis } else { @renaming.place_apostrophe(analysis) }
  @replacement.move_mark_out_of_compound(renamed, is_quote)
}

// What a search has to return.

// The match is of the word at `first`, and the rest of it is that word's particles.
spec fn Search.is_right(self, found: Match, first: Span, text: Str) -> Bool {
  found.span.start == first.start
    and first.text_in(text) is some(word)
    and text.slice(first.end, found.span.end) is some(particle_text)
    and @is_form(word)
    and @offers(found.choices.value, word, particle_text)
    and found.is_broken == hyphens.is_broken(text, first)
}

spec fn Search.is_form(self, word: Str) -> Bool {
  any reading: Reading { @reads_as(word, reading) }
}

// The table allows the reading, and its stem and endings account for every letter.
spec fn Search.reads_as(self, word: Str, reading: Reading) -> Bool {
  opaque
  @finder.allows(reading)
    and letters.in_word(word).map(c => plain(c)) == reading.noun.spelling_with(reading.analysis)
}

// Each way to read the word has a choice, each choice comes from one, and no two are the same.
spec fn Search.offers(self, offered: [Choice], word: Str, particle_text: Str) -> Bool {
  opaque
  has_each = every reading: Reading {
    if @reads_as(word, reading) {
      any choice in offered {
        @keeps_endings(choice.text, word, particle_text, reading.analysis)
      }
    }
  }

  has_no_other = every choice in offered {
    any reading: Reading {
      @reads_as(word, reading)
        and @keeps_endings(choice.text, word, particle_text, reading.analysis)
    }
  }

  has_each and has_no_other and every i in 0..offered.size {
    every j in 0..i { offered[i].text != offered[j].text }
  }
}

// It's the new word, and then anything more only if the old word had particles.
spec fn Search.keeps_endings(
  self,
  offered: Str,
  word: Str,
  particle_text: Str,
  analysis: Analysis,
) -> Bool {
  opaque
  any new_word: Text {
    @is_new_word(new_word, word, analysis)
      and offered.starts_with(new_word)
      and (offered == new_word or not particle_text.is_empty())
  }
}

// The second case is a word that's already right, and is left as it's stored.
spec fn Search.is_new_word(self, new_word: Str, word: Str, analysis: Analysis) -> Bool {
  opaque
  @is_replacement_with(new_word.chars.remaining(), analysis)
    or (new_word == word and @is_replacement_with(letters.in_word(word), analysis))
}

// These letters are the new noun with the same endings.
spec fn Search.is_replacement_with(self, written: [Char], analysis: Analysis) -> Bool {
  any marked: Analysis {
    marked.has_endings_of(analysis) and is_spelled_as(written, @replacement.spelling_with(marked))
  }
}

spec fn is_spelled_as(written: [Char], spelling: [Char]) -> Bool {
  written.size == spelling.size
    and every at in 0..written.size { plain(written[at]) == plain(spelling[at]) }
}
