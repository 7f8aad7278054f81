// How a stem changes before a vowel: its last letter may soften, and its last vowel may drop.
//
// Three functions ask about softening, and start from the same pairs of letters. They differ
// because one says what's usual, one guesses at what isn't, and one reads a row of exceptions.
import ./letters { is_vowel }
import ./noun { Word }

table soft_letter(hard: Char) -> Char? {
  'p'  => 'b'
  'ç'  => 'c'
  't'  => 'd'
  'k'  => 'ğ'
  else => none
}

// This is for a noun whose row gives no stem, so a letter softens only where it usually does. A t
// usually stays, and so does any letter in a word of one syllable, except the k of renk.
pub fn usual_bound_stem(stem: Word) -> Word {
  soft = match stem {
    [.., 'n', 'k'] => 'g'
    _ if vowel_count(stem) == 1 => return stem
    [.., 'o', 'g'] => 'ğ'
    [.., 't'] => return stem
    [.., before, 'k'] if not is_vowel(before) => return stem
    else => soft_letter(last_letter(stem)) else return stem
  }

  with_last_letter(stem, soft)
}

// Returns the stems that a missing row is likely to give, as in asrın, senedi and nakdi. These are
// guesses at exceptions, so any of the pairs may soften. The usual rules cover nk and og already.
pub fn likely_bound_stems(word: Word) -> List<Word> {
  var stems: List<Word> = [word]
  if without_last_vowel(word) is some(shorter) { stems.push(shorter) }
  stems += stems.filter_map(stem => with_last_letter(stem, try soft_letter(last_letter(stem))))
  stems.split_off(1)
}

// If the bound stem drops a vowel, returns the whole stem, softened just if the bound one is. A row
// has already said which letter it becomes, so this knows every pair, even those of nk and og.
pub fn with_vowel_kept(stem: Word, bound_stem: Word) -> Word {
  if vowel_count(bound_stem) >= vowel_count(stem) { return bound_stem }
  (hard, soft) = (last_letter(stem), last_letter(bound_stem))
  softens = soft_letter(hard) == soft or (hard, soft) is ('k', 'g') | ('g', 'ğ')
  if softens { with_last_letter(stem, soft) } else { stem }
}

fn without_last_vowel(word: Word) -> Word? {
  [.., 'ı' | 'i' | 'u' | 'ü', last] = word else return none
  Word.of(word[..word.size - 2] + [last])
}

fn last_letter(word: Word) -> Char { word[word.size - 1] }

fn with_last_letter(word: Word, letter: Char) -> Word { word[..word.size - 1] + [letter] }

fn vowel_count(word: Word) -> Int { word.count(letter => is_vowel(letter)) }
