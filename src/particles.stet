// The particles de and mi, which are separate words that echo the word before them.
import ./grammar { Grammar }
import ./letters { Letters, is_capital }
import ./pattern { Pattern, Sound }
import ./prose { Span }

// Its d is a small letter, since the particle is never te or ta.
const de = pattern.parse("dA") else panic("it's a pattern")
const mi = pattern.parse("mI") else panic("it's a pattern")

data Particle { base: Pattern, to_be: Pattern? = none }

// Returns the particle's letters, and updates `sound` for the next one.
fn Particle.spell(self, edit sound: Sound) -> Letters {
  var spelled = @base.spell(edit sound)
  if @to_be is some(ending) { spelled.extend(ending.spell(edit sound)) }
  spelled
}

fn Particle.is_spelled(self, word: [Char], sound: Sound) -> Bool {
  var next = sound
  @base.may_begin(word, sound) and @spell(edit next) == word
}

// Some words, and the sound that they end in.
data Phrase { text: Text, sound: Sound }

fn Phrase.add(edit self, gap: Str, next: Phrase) {
  @text.add(gap)
  @text.add(next.text)
  @sound = next.sound
}

pub type Particles { all: List<Particle> }

pub fn Particles.new(grammar: Grammar) -> Particles {
  questions = grammar.to_be.map(ending => Particle { base: mi, to_be: ending.pattern })
  Particles { all: [Particle { base: de }, Particle { base: mi }] + questions }
}

// If the word is a particle that suits `before`, returns the sound that it ends in.
fn Particles.sound_after(self, word: Str, before: Sound) -> Sound? {
  spelling = letters.lowercase(letters.of(word))
  particle = try @all.first_where(each => each.is_spelled(spelling, before))
  var sound = before
  _ = particle.spell(edit sound)
  sound
}

// What `sound_after` has answered so far in a search.
pub type Seen = Map<(Text, Sound), Sound?>

// Returns where the first word's particles end. That word ends in `sound`, and the rest are those
// that follow it.
pub fn Particles.end_of_run(self, text: Str, words: [Span], sound: Sound, edit seen: Seen) -> Size {
  var end = words[0].end, before = sound
  for span in words[1..] {
    if not prose.is_only_spaces(text[end..span.start]) { break }
    word = text[span.start..span.end]
    before = seen.get_or_insert_by((word, before), () => @sound_after(word, before)) else break
    end = span.end
  }

  end
}

// `run` has the particles that followed the sound `was`, and the spaces before them. Returns them
// as they're written after `now`. There are several ways only if a table's rows are spelled alike.
pub fn Particles.respell_run(self, run: Str, was: Sound, now: Sound) -> List<Text> {
  claim not result.is_empty()
  claim if run.is_empty() { result == [""] }

  if run.is_empty() { return [""] }
  var ways: List<Phrase> = [Phrase { text: "", sound: now }], before = was, end = 0
  for span in prose.words(run) {
    (gap, word) = (run[end..span.start], run[span.start..span.end])
    for at in 0..ways.size {
      respelled = @respell(word, before, ways[at].sound)
      for other in respelled[1..] {
        var fork = ways[at]
        fork.add(gap, other)
        ways.push(fork)
      }

      ways[at].add(gap, respelled[0])
    }

    before = @sound_after(word, before) else panic("a run has only particles")
    end = span.end
  }

  ways.map(way => way.text)
}

// Returns what each particle that's written as this word after `was` becomes after `now`.
fn Particles.respell(self, word: Str, was: Sound, now: Sound) -> List<Phrase> {
  written = letters.of(word)
  spelling = letters.lowercase(written)
  var ways = List<Phrase>()
  for particle in @all {
    if not particle.is_spelled(spelling, was) { continue }

    // mI ends in a vowel, so no linking letter comes or goes, and each letter keeps its capital.
    var sound = now
    respelled = letters.with_capitals(particle.spell(edit sound), written.map(c => is_capital(c)))
    text: Text = if respelled == written { word } else { letters.to_text(respelled) }
    _ = ways.push_unique(Phrase { text, sound })
  }

  ways
}
