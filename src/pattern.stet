// An ending as grammars write it, such as lAr, DAn or (y)I, and how it's spelled after a word.
//
// A is a or e, and I is ı, i, u or ü, to match the last vowel. D is d or t, and C is c or ç, to
// match the last letter. In parentheses, a consonant comes only after a vowel, and a vowel only
// after a consonant.
import ./letters { Letters, Vowel, is_turkish, is_voiceless, is_vowel, vowel }

pub type Pattern { link: Char?, body: Letters } where body.size > 0

// What an ending has to suit in the word before it.
pub data Sound { last_letter: Char, last_vowel: Vowel }

pub fn parse(text: Str) -> Pattern? {
  symbols = letters.of(text)
  link: Char? = if symbols is ['(', optional, ')', ..] { optional } else { none }
  body = if link is none { symbols[..] } else { symbols[3..] }
  if body.is_empty() or not body.all(symbol => is_symbol(symbol)) { return none }
  if link is some(symbol) and not is_symbol(symbol) { return none }
  Pattern { link, body }
}

fn is_symbol(symbol: Char) -> Bool { is_turkish(symbol) or symbol is 'A' | 'I' | 'D' | 'C' }

fn stands_for_vowel(symbol: Char) -> Bool { is_vowel(symbol) or symbol is 'A' | 'I' }

// Whether the ending begins with a vowel when it follows a consonant.
pub fn Pattern.brings_vowel(self) -> Bool {
  stands_for_vowel(@body[0]) or (@link is some(link) and stands_for_vowel(link))
}

// Returns the ending's letters, and updates `sound` for the next ending.
pub fn Pattern.spell(self, edit sound: Sound) -> Letters {
  claim result == @spelling_after(old sound) and sound == (old sound).after(result)

  var spelled = Letters()
  if @link_for(sound) is some(link) { spelled.push(sound.next_letter(link)) }
  for symbol in @body { spelled.push(sound.next_letter(symbol)) }
  spelled
}

// A quick test, which rules out most of the endings that the letters don't begin with.
pub fn Pattern.may_begin(self, written: [Char], sound: Sound) -> Bool {
  spec spelled = @spelling_after(sound)
  claim result or written.first_items(spelled.size) != spelled

  var next = sound, at = 0
  if @link_for(sound) is some(link) {
    if written.first() != next.next_letter(link) { return false }
    at = 1
  }

  written.get(at) == next.next_letter(@body[0])
}

fn Pattern.link_for(self, sound: Sound) -> Char? {
  link = try @link
  if stands_for_vowel(link) != is_vowel(sound.last_letter) { link } else { none }
}

fn Sound.next_letter(edit self, symbol: Char) -> Char {
  // Front vowels follow front vowels, and back vowels follow back ones. I is also rounded to match.
  claim if symbol is 'A' | 'I' {
    vowel(result) is some(chosen)
      and chosen.is_front == old @last_vowel.is_front
      and chosen.is_rounded == (symbol == 'I' and old @last_vowel.is_rounded)
  }

  claim if symbol is 'D' | 'C' { is_voiceless(result) == is_voiceless(old @last_letter) }
  claim result == (old self).calls_for(symbol) and self == (old self).after([result])

  letter = letter_for(symbol, self)
  @last_letter = letter
  @last_vowel = vowel(letter) else @last_vowel
  letter
}

fn letter_for(symbol: Char, sound: Sound) -> Char {
  match symbol {
    'A' => if sound.last_vowel.is_front { 'e' } else { 'a' }
    'I' => high_vowel(sound.last_vowel.is_front, sound.last_vowel.is_rounded)
    'D' => if is_voiceless(sound.last_letter) { 't' } else { 'd' }
    'C' => if is_voiceless(sound.last_letter) { 'ç' } else { 'c' }
    else => symbol
  }
}

table high_vowel(is_front: Bool, is_rounded: Bool) -> Char {
  false | false => 'ı'
  true  | false => 'i'
  false | true  => 'u'
  true  | true  => 'ü'
}

// The rules of spelling, for claims. They name the letters themselves, so that a slip in one of
// the code's lists can't change them too.

pub spec fn Pattern.spelling_after(self, sound: Sound) -> [Char] {
  sound.spelling_of(@link_after(sound) + @body)
}

// A vowel links only after a consonant, and a consonant only after a vowel.
spec fn Pattern.link_after(self, sound: Sound) -> [Char] {
  link = @link else return []
  if (link is 'A' | 'I' or is_vowel(link)) == is_vowel(sound.last_letter) { [] } else { [link] }
}

// Each letter suits all that's written before it.
spec fn Sound.spelling_of(self, symbols: [Char]) -> [Char] {
  claim result.size == symbols.size

  last = symbols.last() else return []
  before = @spelling_of(symbols[..symbols.size - 1])
  before + [@after(before).calls_for(last)]
}

pub spec fn Sound.after(self, written: [Char]) -> Sound {
  last = written.last() else return self
  Sound {
    last_letter: last,
    last_vowel: vowel(last) else @after(written[..written.size - 1]).last_vowel,
  }
}

spec fn Sound.calls_for(self, symbol: Char) -> Char {
  // Schools teach these as the consonants of "fıstıkçı şahap". q and x end in the sounds k and s.
  is_hard = @last_letter is 'f' | 's' | 't' | 'k' | 'ç' | 'ş' | 'h' | 'p' | 'q' | 'x'
  match symbol {
    'A' => if @last_vowel.is_front { 'e' } else { 'a' }
    'I' if @last_vowel.is_front => if @last_vowel.is_rounded { 'ü' } else { 'i' }
    'I' => if @last_vowel.is_rounded { 'u' } else { 'ı' }
    'D' => if is_hard { 't' } else { 'd' }
    'C' => if is_hard { 'ç' } else { 'c' }
    else => symbol
  }
}
