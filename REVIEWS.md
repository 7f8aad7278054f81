# Reviews

## 2027-01-07, at f2b1fb1
I typed into the built program on a terminal, and tried:
- **Words:** irregular nouns, compounds, names, capitals, quotes, -ki, "to be" and particles, alone
  and together; blanks and quoted endings, as worksheets have them; and edited or broken tables.
- **Files:** "save as" to links, a pipe, devices, the table, odd names and the opened file; a file
  changed, moved or removed while it's open; mixed line breaks; undo across a "save as"; and SIGTERM
  or a closed terminal with work unsaved. No edit was lost. I ran as root, so I didn't try a file
  that the user may not write.
- **Size:** a 12 MB worksheet, a 1 MB line, a 2 MB paste and 30,000 particles in a row. The slowest
  step took about 2 s.
- **Random keys:** 1,200 sessions of 200 keys, with odd Unicode and resizing. None panicked.

### Bugs
**1. A closing single quote is deleted because of an unrelated later line.** Replace `Ali` with
`çocuk` here, and press `a` and Ctrl-S:

    Metinde ‘Ali’yi bulun.
    ‘-de’ ekini yazın.

- Right: `Metinde ‘Çocuk’u bulun.` NOTES.md says that the mark is a closing quote if nothing later
  closes the quote, and `‘-de’` is a pair of its own. That's also what the program gives if both
  sentences are on one line.
- It saves `Metinde ‘Çocuğu bulun.`, with the quote left open. That's the only choice offered, so
  "yes to all" takes it. Straight quotes do the same.
- It also happens if the next single mark, even in a later paragraph, is that of a blank
  (`Ankara’___ geldim.`, `Ankara'..... geldim.`) or of `Kesme işaretini (’) unutmayın.`
- Before that same second line, `ev` → `buzdolabı` makes `‘ev’imde` into `‘buzdolabımda` (right:
  `‘buzdolabım’da`), and `ev` → `Ali` makes `‘ev’lerde` into `‘Alilerde` (right: `‘Ali’lerde`).
- The reverse happens too. `Ali` → `çocuk` makes `‘Ali’yi ___’da gördüm’ dedi.` into
  `‘Çocuk’u ___’da gördüm’ dedi.` The quote closes after *gördüm*, so `‘Çocuğu` is right, as the
  program gives with `okulda` in place of the blank.

**2. README.md's example for iPhone doesn't work (minor).** Its Limits say that from `iPhone` to
`okul`, `iPhone'da` becomes `okul'da`. With the standard table, the editor says "No word is 'iPhone'
with endings from the table." It matches `iPhone'de`, and matches `iPhone'da` only once the row
`iphone | back` is added. Likewise NOTES.md shows a replacement as iPhone'da, but `ev` → `iPhone`
makes `Evde` into `iPhone'de`.

### For the owner to decide
README.md or NOTES.md allows each of these. I saw each, and each could hurt.
- **"Save as" can overwrite the original without a question.** Open `ev.txt`, replace ev → okul,
  and press Ctrl-R, `ev.txt` and Enter. The house version is overwritten, though `./ev.txt` would
  have been refused.
- **An ending or a particle that's set apart isn't mended, and nothing warns of it.** From `ev` to
  `okul`, the results are `“Okul” mi`, `okul-ler-de`, `**okul**de`, `“okul”'de`, `okulda miymişsin`
  (the table lacks that ending), and `okul` with `de` on the next line.
- **"Yes to all" approves these misspellings:**

  | Nouns | Text | Becomes |
  |-|-|-|
  | köy → okul | köy müdür (head teacher) | okul mudur |
  | Deniz → Irmak | denize | ırmağa |
  | ODTÜ → okul | ODTÜ'de | OKUL'da |
  | ev → ABD | eve, evde | ABD'a, ABD'da |
  | ev → şehit, which has no row | eve | şehite |
  | Ali → çocuk | Ali'yi, after a blank of dots in mid-sentence | Çocuğu |
  | Ali → çocuk | Ali'ye, where a sentence runs on to a new line | Çocuğa |

- **A name whose endings follow its sound is missed.** `YouTube` doesn't find `YouTube'da`, though
  a review lists it as not matched.
- **‘Ali’nin Evi’nde has no right choice** from `Ali` to `çocuk`: only Çocuk’un and Çocuk’unun.

## 2027-01-07, second review, at 34258cc
I looked where the review above didn't, again in the built program. Its bugs aren't repeated. I
tried:
- **Worksheet layouts:** points, stage directions, lists in one line, syllables, hyphenated lines,
  and quotes as people really type them.
- **Keys and screens:** finding without replacing, pastes, CR and word processors' line breaks, one
  review after another, and screens down to 30 by 10.
- **Tables:** README.md's update of an old table, pasted twice; 10,000 exceptions; the worksheet as
  its own table; and 250 reviews with odd added rows and random capitals. None panicked.
- **Being stopped** with both the worksheet and the table unsaved: 225 times, by two signals close
  together, or by closing the terminal, with or without a shell. Both copies were kept each time.
  The worksheet's was also kept when I closed the terminal while searching 47 MB.

I too ran as root, so a file that the user may not write is still untried.

### Bugs
**1. A sentence loses its first capital after a note in parentheses (minor).** Replace `Ali` with
`çocuk` here, and press `a` and Ctrl-S:

    1. (10 puan) Ali okula gitti.
    Ayşe: (Gülerek) Ali geldi!

- Right: `Çocuk okula gitti.` and `Çocuk geldi!` Each begins a sentence, where NOTES.md keeps the
  capital. The program does keep it in `1. Ali okula gitti.` and `1. (10) Ali okula gitti.`
- It saves `1. (10 puan) çocuk okula gitti.` and `Ayşe: (Gülerek) çocuk geldi!` That's the only
  choice offered, so "yes to all" takes it.
- The capital is also lost at the start of these items and quotations: `Soru 1 Ali nereye gitti?`,
  `1 Ali okula gitti.`, `Örnek → Ali okula gitti.`, the second item of `① Ali geldi   ② Ali gitti`
  and of `☐ Veli geldi   ☐ Ali geldi`, `Annem ”Ali geldi” dedi.` and `Annem „Ali geldi“ dedi.`

### For the owner to decide
README.md or NOTES.md allows each of these. I saw each, and each could hurt.
- **A single quote of several words loses its closing mark.** From `Ali` to `çocuk`,
  `‘Küçük Ali’yi okuyun.` becomes `‘Küçük çocuğu okuyun.` With double quotes, the mark stays.
- **Part of another word is changed if a hyphen follows it.** From `ev` to `okul`,
  `Ev de-ni-ze ya-kın.` becomes `Okul da-ni-ze ya-kın.` Where a word is broken across two lines,
  `ev mi-` / `safirlere` becomes `okul mu-` / `safirlere`, and `ev-` / `lenecekler` becomes `okul-`
  / `lenecekler`.
- **An irregular noun with no row is left half replaced, with no warning.** From `senet` to `belge`,
  `Senet nerede? Senedi getir.` becomes `Belge nerede? Senedi getir.` *Senedi* isn't even listed as
  not matched. The same goes for `asır` and *asrın*.
- **The list of words that weren't matched is one line, and doesn't scroll.** With 13 for `ev` on 80
  columns, it showed *Evet*, *evli* and six more. The only real miss, *Evdeymişsin*, was cut off.
- **Common slips in typing leave a wrong ending, or hide a match.** From `Ankara` to `İzmir`,
  `Ankara' da` becomes `İzmir' da`. From `ev` to `okul`, `''Ev''de` becomes `''Okul''de`, and
  `Annem"evde kal" dedi.` has neither a match nor a word listed as not matched.
- **Quitting doesn't ask if the saved text has since gone from the disk.** Edit and save, and let
  another program overwrite the file. Ctrl-S says so, but after Escape, Ctrl-Q quits with no
  question and no copy, so the text on the screen is lost. It quits likewise if the file is deleted.
