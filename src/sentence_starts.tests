import extra/tui
import ./fixtures { offered }
import ./preview
import ./prose { words }

fn is_capital_after(before: Str) -> Bool {
  text = "{before}Ali"
  calls_for_capitals(text, words(text)).last() else panic("it has a word")
}

// The screen decides what a line is, so these come from the code that wraps it.
fn line_breaks_on_screen() -> List<Text> {
  var breaks: List<Text> = ["\r\n"]
  for code in 0..0x2100 {
    c = Char.of(u32(code)) else panic("it's below the surrogates")
    if tui.wrap([tui.Run { text: "a{c}b" }], 80).size > 1 { breaks.push("{c}") }
  }

  breaks
}

const quotation_marks = "\"'“”„\u{201f}‘’‚‛«»‹›「」『』\u{301d}\u{301e}\u{ff02}＇\u{275d}\u{275e}`´"

// A # shows where notes may stand.
const starts = [
  "#",
  "Başlık\n#",
  "Geldi. #",
  "Geldi #. #",
  "Ayşe: #",
  "1. #— ",
  "elma b) #",
  "elma (b) #",
  "elma [IV] #",
  "Soru 1 #- ",
  "Soru 1 #\t#",
  "elma • #",
  "Örnek → #",
  "elma [ ] #",
  "Annem “#",
  "Annem \"#",
  "Annem „#",
]

const middles = [
  "Dün #", "Geldi. Dün #", "Dün, #", "Dün #- #", "Soru 1 #", "Bu \"küçük\" #", "Dün #(",
]

const notes = [
  "(10 puan) ",
  "[Kolay] ",
  "(bkz. sayfa 3 ve sonrası) ",
  "(Not: “zor” soru) ",
  "(zor (çok zor)) ",
  "[(a) şıkkı [zor]] ",
  "[a) şıkkı] ",
  "(*) ",
]

// Sentences, lines and quotations

test "where a capital is called for" {
  expect is_capital_after(each("", "— ", "Geldi. ", "Başlık\n", "a) ", "Dedi ki: ", "O, \"", "O “"))
  expect not is_capital_after(each("Dün ", "Dün, ", "Dün (salı) ", "\"Gel\" dedi "))
}

test "each way to end a sentence or open a quotation calls for a capital" {
  expect is_capital_after(each("Gel! ", "Geldi mi? ", "Geldi… ", "O «", "(bir)\nb) "))
}

test "whatever begins a line on the screen begins a sentence" {
  breaks = line_breaks_on_screen()
  expect breaks.has("\n") and breaks.has("\u{2028}")
  for gap in breaks {
    expect (gap, is_capital_after("bir{gap}")) == (gap, true)
    text = "bir{gap}bu ev iyi{gap}üç"
    expect preview.sentence_around(text, words(text)[2], 100).span.text_in(text) == "bu ev iyi"
  }
}

test "an opening quote calls for a capital, and a closing one doesn't" {
  for pair in ["“”", "‘’", "«»", "\"\"", "''"] {
    [opening, closing] = pair.char_list() else panic("it's a pair")
    expect is_capital_after("O, {opening}")
    expect not is_capital_after("O, {opening}gel{closing} ")
  }
}

test "any quotation mark that touches the word calls for a capital" {
  for mark in quotation_marks.chars {
    expect (mark, is_capital_after("Annem {mark}")) == (mark, true)
  }
}

test "what can't be seen makes no difference to a capital" {
  expect is_capital_after(each("✔\u{fe0f} ", "a\u{200b}) ", "O, \"\u{200e}", "Geldi. \u{ad}"))
}

// Items of a list

test "every style of list calls for a capital, wherever its item stands" {
  place = each("", "Başlık\n", "Başlık\n  ", "elma   ", "elma\t")
  for label in ["1", "12", "a", "Ç", "C\u{327}", "IV", "iii"] {
    for style in ["#. ", "#) ", "#)", "#- ", "#-", "# - ", "# – ", "#-) ", "(#) ", "[#] ", "#\t"] {
      before = place + style.replace("#", label)
      expect (before, is_capital_after(before)) == (before, true)
    }
  }

  for bullet in ["• ", "1\u{fe0f}\u{20e3} "] { expect is_capital_after(place + bullet) }
}

test "what only looks like a label doesn't call for a capital" {
  expect not is_capital_after(each("Dün 3 ", "Dün o ", "Dün o, ", "Ayşe-", "Ayşe - ", "Dün ("))
  expect not is_capital_after(each("Ahmet'e - ", "Okul (1923) "))
}

test "each kind of arrow, check box and circled number calls for a capital" {
  signs = "→←↓↳⇒⇨⟶⟹➔➜➡➢➤⮕⬅🡪▶►☐☑☒□■▢◻⬜❏❑✅🔲①⑳⓪⓫⓵❶❿➀➓㉑㊿".chars.map(c => "{c}")
  gap = each("", " ", "\t", " **")
  for sign in signs + ["➡\u{fe0f}", "->", "-->", "=>", "<-", "[ ]"] {
    before = "elma {sign}{gap}"
    expect (before, is_capital_after(before)) == (before, true)
  }
}

// Notes

test "notes make no difference to a capital" (picks: List<u8>) {
  drawn = picks.map(pick => notes[pick % notes.size]).join("")
  for place in starts[..] + middles[..] {
    before = place.replace("#", drawn)
    expect (before, is_capital_after(before)) == (before, starts.has(place))
  }
}

test "a note counts only if it's closed, and on the word's line" {
  expect not is_capital_after(
    each("1. [on\npuan] ", "1. (on puan ", "1. on puan] ", "1. (on puan] ")
  )
  expect not is_capital_after(
    each("Dün ( ) ", "Dün () ", "Bu \"küçük\"(sıfat) ", "Dün (saat 3) (sabah) ")
  )
}

// In a search

test "a name's capital stays at the start of an item, a quotation or a page" {
  expect offered("Ali", "çocuk", "1- Ali geldi") == "1- Çocuk geldi"
  expect offered("Ali", "çocuk", "(a) Ali (b) Ali") == "(a) Çocuk (b) Çocuk"
  expect offered("Ali", "çocuk", "O, ‘Ali geldi’ dedi") == "O, ‘Çocuk geldi’ dedi"
  expect offered("Ali", "çocuk", "Başlık\x0cAli") == "Başlık\x0cÇocuk"
}

test "a name's capital stays after a note, an item's sign or any opening quote" {
  text = each(
    "1. (10 puan) Ali okula gitti.",
    "Ayşe: (Gülerek) Ali geldi!",
    "[5 puan] (Kolay) Ali nerede?",
    "Örnek → Ali okula gitti.",
    "① Ali geldi   ② Ali gitti",
    "☐ Veli geldi   ☐ Ali geldi",
    "Annem ”Ali geldi” dedi.",
    "Annem „Ali geldi“ dedi.",
  )
  expect offered("Ali", "çocuk", text) == text.replace("Ali", "Çocuk")
}

test "a name's capital is lost in mid-sentence after a note, a closing quote or a bare number" {
  text = each(
    "Dün (saat üçte) Ali geldi.",
    "Bu “küçük” Ali geldi.",
    "Sınıfta 2 Ali var.",
    "Soru 1 Ali nereye gitti?",
  )
  expect offered("Ali", "çocuk", text) == text.replace("Ali", "çocuk")
}

test "only a line feed parts a closing parenthesis from its opening one" {
  expect offered("Ali", "çocuk", "Dün (bir\nüç iki) Ali geldi") == "Dün (bir\nüç iki) Çocuk geldi"
  expect offered("Ali", "çocuk", "Dün (bir\x0büç iki) Ali geldi")
    == "Dün (bir\x0büç iki) çocuk geldi"
}

test "only ordinary spaces may come between a label and its dash" {
  expect offered("Ali", "çocuk", "elma 3 - Ali") == "elma 3 - Çocuk"
  expect offered("Ali", "çocuk", "elma 3\u{a0}- Ali") == "elma 3\u{a0}- çocuk"
}
