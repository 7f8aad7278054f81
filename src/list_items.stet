// What begins an item of a list: a label such as "a)", or a sign such as a bullet or an arrow.
import unicode
import ./letters
import ./prose { is_in_word, sets_off_endings }

// This makes an emoji of the digit before it.
const keycap = '\u{20e3}'

// Whether `c` makes a label of the word that `text` ends with, as in "a)", "(b)", "3-" or "[IV]".
// It looks no further back than that word, so "(saat 3)" ends in a label too.
pub fn ends_label(text: Str, c: Char) -> Bool {
  (c is ')' | ']' | '-' | '–' | '\t' or c == keycap)
    and is_label(unicode.split_suffix_where(text, each => is_part_of_word(each)).1)
}

// Whether the text is a label and nothing else.
pub fn is_only_label(text: Str) -> Bool {
  not text.is_empty() and text.chars.all(c => is_in_word(c)) and is_label(text)
}

fn is_part_of_word(c: Char) -> Bool { is_in_word(c) or sets_off_endings(c) }

fn is_label(written: Str) -> Bool {
  word = letters.of(written)
  word.size == 1
    or (word.size <= 3 and word.all(c => c.is_digit()))  // A longer number is likely to be a year.
    or word.all(c => c is 'I' | 'V' | 'X' | 'i' | 'v' | 'x')
}

// An arrow or a check box may be typed as several characters, so this takes the text before `c`.
pub fn ends_sign(earlier: Str, c: Char) -> Bool {
  match c {
    '>' => earlier.ends_with("-") or earlier.ends_with("=")
    '-' => earlier.ends_with("<")
    ']' => earlier.ends_with("[ ")
    else => c == '•' or is_arrow(c) or is_check_box(c) or is_circled_number(c)
  }
}

fn is_arrow(c: Char) -> Bool {
  c is '←'..='⇿' | '▶'..='▻' | '➔' | '➘'..='➯' | '➱'..='➾' | '⟰'..='⟿' | '⤀'..='⥿'
    or c is '⬀'..='⬑' | '⬰'..='⭏' | '⭚'..='⮹' | '\u{1f800}'..='\u{1f8ff}'
}

fn is_check_box(c: Char) -> Bool {
  c is '☐'..='☒' | '■'..='▣' | '◻'..='◾' | '❏'..='❒' | '⬛' | '⬜' | '⮽'
    or c is '✅' | '❎' | '🔲' | '🔳' | '🗳' | '🗵' | '🗷' | '🗹' | '🞎'..='🞓'
}

fn is_circled_number(c: Char) -> Bool {
  c is '①'..='⑳' | '⓪'..='⓿' | '❶'..='➓' | '㉈'..='㉏' | '㉑'..='㉟' | '㊱'..='㊿' | '🄋' | '🄌'
}
