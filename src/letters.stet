// The Turkish alphabet: its capitals, and the sounds that endings depend on.
//
// Unicode's usual rules pair I with i. Turkish pairs I with ı and İ with i, so every change of
// capitals in the program goes through this module.
import unicode

pub type Letters = List<Char>

pub fn lower(letter: Char) -> Char {
  claim is_dotted_i(result) == is_dotted_i(letter)
  claim is_dotless_i(result) == is_dotless_i(letter)
  claim result is not 'İ' | 'I'

  match letter {
    'I' => 'ı'
    'İ' => 'i'
    'Ç' => 'ç'
    'Ğ' => 'ğ'
    'Ö' => 'ö'
    'Ş' => 'ş'
    'Ü' => 'ü'
    'Â' => 'â'
    'Î' => 'î'
    'Û' => 'û'
    else => letter.lower_ascii()
  }
}

pub fn upper(letter: Char) -> Char {
  claim is_dotted_i(result) == is_dotted_i(letter)
  claim is_dotless_i(result) == is_dotless_i(letter)
  claim lower(result) == lower(letter)
  claim result is not 'i' | 'ı'

  match letter {
    'ı' => 'I'
    'i' => 'İ'
    'ç' => 'Ç'
    'ğ' => 'Ğ'
    'ö' => 'Ö'
    'ş' => 'Ş'
    'ü' => 'Ü'
    'â' => 'Â'
    'î' => 'Î'
    'û' => 'Û'
    else => letter.upper_ascii()
  }
}

spec fn is_dotted_i(letter: Char) -> Bool { letter is 'i' | 'İ' }
spec fn is_dotless_i(letter: Char) -> Bool { letter is 'ı' | 'I' }

// The two words have a dotted i in the same places, and likewise a dotless one.
spec fn has_same_dots(a: [Char], b: [Char]) -> Bool {
  a.size == b.size and every at in 0..a.size {
    is_dotted_i(a[at]) == is_dotted_i(b[at]) and is_dotless_i(a[at]) == is_dotless_i(b[at])
  }
}

// Returns one Char for each letter, even if its dot or cedilla was stored apart from it. What can't
// be seen, such as a soft hyphen, is left out.
pub fn of(word: Str) -> Letters {
  claim result == in_word(word)

  // A program that doesn't know Turkish makes İ small as an i and a dot, which NFC leaves apart.
  composed = unicode.nfc(word).replace("i\u{307}", "i")
  composed.char_list().filter(c => not unicode.is_default_ignorable(c))
}

pub spec fn in_word(word: Str) -> [Char] {
  opaque
  composed = unicode.nfc_spec(word).replace("i\u{307}", "i").utf8() else return []
  if composed.size > Size.max_items() { return [] }  // No real text is so long.
  composed.chars.remaining().filter(c => not unicode.is_default_ignorable(c))
}

pub fn to_text(word: [Char]) -> Text {
  claim result.chars.remaining() == word

  text = Text.from_chars(word)

  // from_chars only claims that the code points agree, so compare those one at a time.
  prove text.chars.remaining() == word by {
    codes = text.chars.remaining().map(c => Int(u32(c)))
    prove codes == word.map(c => Int(u32(c)))
    prove text.chars.remaining().size == word.size
    prove every at in 0..word.size { codes[at] == Int(u32(word[at])) }
  }

  text
}

pub fn lowercase(word: [Char]) -> Letters {
  claim has_same_dots(result, word)

  word.map(letter => lower(letter))
}

pub type Casing = small | capitalized | capitals

pub fn is_capital(letter: Char) -> Bool { lower(letter) != letter }

// One capital by itself counts as capitalized.
pub fn casing_of(word: [Char]) -> Casing {
  if word.is_empty() or not is_capital(word[0]) { return :small }
  if word.size > 1 and word.all(letter => is_capital(letter)) { :capitals } else { :capitalized }
}

// `capitals` says which of the letters are to be capitals.
pub fn with_capitals(word: [Char], capitals: [Bool]) -> Letters {
  require capitals.size == word.size

  claim has_same_dots(result, word)
  claim every at in 0..word.size { lower(result[at]) == lower(word[at]) }

  List.filled_by(word.size, at => if capitals[at] { upper(word[at]) } else { lower(word[at]) })
}

// Whether this is a small letter of the alphabet. That includes q, w and x, for foreign names.
pub fn is_turkish(letter: Char) -> Bool {
  letter is 'a'..='z' | 'ç' | 'ğ' | 'ı' | 'ö' | 'ş' | 'ü' | 'â' | 'î' | 'û'
}

pub data Vowel { is_front: Bool, is_rounded: Bool }

pub table vowel(letter: Char) -> Vowel? {
  'a' or 'â' or 'ı' => Vowel { is_front: false, is_rounded: false }
  'e' or 'i' or 'î' => Vowel { is_front: true, is_rounded: false }
  'o' or 'u' or 'û' => Vowel { is_front: false, is_rounded: true }
  'ö' or 'ü'        => Vowel { is_front: true, is_rounded: true }
  else              => none
}

pub proof fn vowels_are_as_grammars_group_them(letter: Char) {
  claim (vowel(letter) is not none)
    == (letter is 'a' | 'e' | 'ı' | 'i' | 'o' | 'ö' | 'u' | 'ü' | 'â' | 'î' | 'û')
  claim if vowel(letter) is some(sound) {
    sound.is_front == (letter is 'e' | 'i' | 'ö' | 'ü' | 'î')
      and sound.is_rounded == (letter is 'o' | 'ö' | 'u' | 'ü' | 'û')
  }
}

pub fn is_vowel(letter: Char) -> Bool { vowel(letter) is not none }

pub fn is_voiceless(letter: Char) -> Bool {
  letter is 'ç' | 'f' | 'h' | 'k' | 'p' | 'q' | 's' | 'ş' | 't' | 'x'
}
