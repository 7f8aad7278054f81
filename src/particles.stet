// The particles de and mi, which are separate words that echo the word before them.
import ./grammar { Grammar }
import ./hyphens
import ./letters { Letters, is_capital }
import ./pattern { Pattern, Sound }
import ./prose { Span }

// Its d is a small letter, since the particle is never te or ta.
const de = pattern.parse("dA") else panic("it's a pattern")
const mi = pattern.parse("mI") else panic("it's a pattern")

// mi may have an ending for "to be".
type Particle = de | mi(Pattern?)

fn Particle.base(self) -> read Pattern {
  if self is :de { de } else { mi }
}

// Returns the particle's letters, and updates `sound` for the next one.
fn Particle.spell(self, edit sound: Sound) -> Letters {
  claim result == @spelling_after(old sound) and sound == (old sound).after(result)

  // It never clashes with the word before it, as in "okul de", and it's never te or ta.
  claim result.size >= 2 and result[0] is 'd' | 'm'
  claim letters.vowel(result[1])?.is_front == (old sound).last_vowel.is_front

  var spelled = @base().spell(edit sound)
  if self is :mi(some(to_be)) { spelled.extend(to_be.spell(edit sound)) }
  spelled
}

fn Particle.is_spelled(self, word: [Char], sound: Sound) -> Bool {
  claim result == (@spelling_after(sound) == word)

  var next = sound
  @base().may_begin(word, sound) and @spell(edit next) == word
}

// Some words, and the sound that they end in.
data Phrase { text: Text, sound: Sound }

fn Phrase.add(edit self, gap: Str, next: Phrase) {
  @text.add(gap)
  @text.add(next.text)
  @sound = next.sound
}

pub type Particles { all: List<Particle> }

pub fn Particles.new(grammar: Grammar) -> Particles {
  // It has de, and mi alone or with any of the table's endings for "to be".
  claim every particle: Particle {
    result.all.has(particle)
      == if particle is :mi(some(to_be)) {
        grammar.to_be.any(row => row.pattern == to_be)
      } else {
        true
      }
  }

  Particles { all: [Particle.de, :mi(none)] + grammar.to_be.map(row => Particle.mi(row.pattern)) }
}

// If the word is a particle that suits `before`, returns the sound that it ends in.
fn Particles.sound_after(self, word: Str, before: Sound) -> Sound? {
  claim (result is not none) == any each in @all { each.is_written_as(word, before) }

  spelling = letters.lowercase(letters.of(word))
  particle = try @all.first_where(each => each.is_spelled(spelling, before))
  var sound = before
  _ = particle.spell(edit sound)
  sound
}

// What `sound_after` has answered so far in a search.
pub type Seen = Map<(Text, Sound), Sound?>

// Returns where the first word's particles end. That word ends in `sound`, and the rest are those
// that follow it.
pub fn Particles.end_after(self, text: Str, words: [Span], sound: Sound, edit seen: Seen) -> Size {
  var end = words[0].end, before = sound
  for span in words[1..] {
    if not prose.is_only_spaces(text[end..span.start]) or hyphens.is_broken(text, span) { break }
    word = text[span.start..span.end]
    before = seen.get_or_insert_by((word, before), () => @sound_after(word, before)) else break
    end = span.end
  }

  end
}

// `text` has the particles that followed the sound `was`, and the spaces before them. Returns them
// as they're written after `now`. There are several ways only if a table's rows are spelled alike.
pub fn Particles.respell_all(self, text: Str, was: Sound, now: Sound) -> List<Text> {
  claim not result.is_empty()
  claim if text.is_empty() { result == [""] }

  if text.is_empty() { return [""] }
  var ways: List<Phrase> = [Phrase { text: "", sound: now }], before = was, end = 0
  for span in prose.words(text) {
    (gap, word) = (text[end..span.start], text[span.start..span.end])
    for at in 0..ways.size {
      respelled = @respell(word, before, ways[at].sound)
      for other in respelled[1..] {
        var fork = ways[at]
        fork.add(gap, other)
        ways.push(fork)
      }

      ways[at].add(gap, respelled[0])
    }

    before = @sound_after(word, before) else panic("the text has only particles")
    end = span.end
  }

  ways.map(way => way.text)
}

// Returns what each particle that's written as this word after `was` becomes after `now`.
fn Particles.respell(self, word: Str, was: Sound, now: Sound) -> List<Phrase> {
  claim every way in result {
    any each in @all {
      each.is_written_as(word, was) and each.is_respelled_as(way.text, word, now)
    }
  }

  claim every each in @all {
    if each.is_written_as(word, was) {
      any way in result { each.is_respelled_as(way.text, word, now) }
    }
  }

  written = letters.of(word)
  spelling = letters.lowercase(written)
  var ways = List<Phrase>()
  for particle in @all {
    if not particle.is_spelled(spelling, was) { continue }

    // mI ends in a vowel, so no linking letter comes or goes, and each letter keeps its capital.
    var sound = now
    respelled = letters.with_capitals(particle.spell(edit sound), written.map(c => is_capital(c)))
    text: Text = if respelled == written { word } else { letters.to_text(respelled) }
    _ = ways.push_unique(Phrase { text, sound })
  }

  ways
}

spec fn Particle.spelling_after(self, sound: Sound) -> [Char] {
  last = sound.last_vowel
  :mi(to_be) = self else return ['d', if last.is_front { 'e' } else { 'a' }]
  alone: [Char] = match (last.is_front, last.is_rounded) {
    (false, false) => ['m', 'ı']
    (true, false) => ['m', 'i']
    (false, true) => ['m', 'u']
    (true, true) => ['m', 'ü']
  }

  if to_be is some(ending) { alone + ending.spelling_after(sound.after(alone)) } else { alone }
}

spec fn Particle.is_written_as(self, word: Str, sound: Sound) -> Bool {
  letters.in_word(word).map(c => letters.lower(c)) == @spelling_after(sound)
}

// The second case is a word that's already right, and is left as it's stored.
spec fn Particle.is_respelled_as(self, new_word: Str, word: Str, sound: Sound) -> Bool {
  has_letters(new_word.chars.remaining(), @spelling_after(sound))
    or (new_word == word and has_letters(letters.in_word(word), @spelling_after(sound)))
}

spec fn has_letters(written: [Char], spelling: [Char]) -> Bool {
  written.size == spelling.size
    and every at in 0..written.size { letters.lower(written[at]) == letters.lower(spelling[at]) }
}
