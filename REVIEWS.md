# Reviews

## 2027-01-07, at f2b1fb1
I typed into the built program on a terminal, and tried:
- **Words:** irregular nouns, compounds, names, capitals, quotes, -ki, "to be" and particles, alone
  and together; blanks and quoted endings, as worksheets have them; and edited or broken tables.
- **Files:** "save as" to links, a pipe, devices, the table, odd names and the opened file; a file
  changed, moved or removed while it's open; mixed line breaks; undo across a "save as"; and SIGTERM
  or a closed terminal with work unsaved. No edit was lost. I ran as root, so I didn't try a file
  that the user may not write.
- **Size:** a 12 MB worksheet, a 1 MB line, a 2 MB paste and 30,000 particles in a row. The slowest
  step took about 2 s.
- **Random keys:** 1,200 sessions of 200 keys, with odd Unicode and resizing. None panicked.

### Bugs
**1. A closing single quote is deleted because of an unrelated later line.** Replace `Ali` with
`çocuk` here, and press `a` and Ctrl-S:

    Metinde ‘Ali’yi bulun.
    ‘-de’ ekini yazın.

- Right: `Metinde ‘Çocuk’u bulun.` NOTES.md says that the mark is a closing quote if nothing later
  closes the quote, and `‘-de’` is a pair of its own. That's also what the program gives if both
  sentences are on one line.
- It saves `Metinde ‘Çocuğu bulun.`, with the quote left open. That's the only choice offered, so
  "yes to all" takes it. Straight quotes do the same.
- It also happens if the next single mark, even in a later paragraph, is that of a blank
  (`Ankara’___ geldim.`, `Ankara'..... geldim.`) or of `Kesme işaretini (’) unutmayın.`
- Before that same second line, `ev` → `buzdolabı` makes `‘ev’imde` into `‘buzdolabımda` (right:
  `‘buzdolabım’da`), and `ev` → `Ali` makes `‘ev’lerde` into `‘Alilerde` (right: `‘Ali’lerde`).
- The reverse happens too. `Ali` → `çocuk` makes `‘Ali’yi ___’da gördüm’ dedi.` into
  `‘Çocuk’u ___’da gördüm’ dedi.` The quote closes after *gördüm*, so `‘Çocuğu` is right, as the
  program gives with `okulda` in place of the blank.

**2. README.md's example for iPhone doesn't work (minor).** Its Limits say that from `iPhone` to
`okul`, `iPhone'da` becomes `okul'da`. With the standard table, the editor says "No word is 'iPhone'
with endings from the table." It matches `iPhone'de`, and matches `iPhone'da` only once the row
`iphone | back` is added. Likewise NOTES.md shows a replacement as iPhone'da, but `ev` → `iPhone`
makes `Evde` into `iPhone'de`.

### For the owner to decide
README.md or NOTES.md allows each of these. I saw each, and each could hurt.
- **"Save as" can overwrite the original without a question.** Open `ev.txt`, replace ev → okul,
  and press Ctrl-R, `ev.txt` and Enter. The house version is overwritten, though `./ev.txt` would
  have been refused.
- **An ending or a particle that's set apart isn't mended, and nothing warns of it.** From `ev` to
  `okul`, the results are `“Okul” mi`, `okul-ler-de`, `**okul**de`, `“okul”'de`, `okulda miymişsin`
  (the table lacks that ending), and `okul` with `de` on the next line.
- **"Yes to all" approves these misspellings:**

  | Nouns | Text | Becomes |
  |-|-|-|
  | köy → okul | köy müdür (head teacher) | okul mudur |
  | Deniz → Irmak | denize | ırmağa |
  | ODTÜ → okul | ODTÜ'de | OKUL'da |
  | ev → ABD | eve, evde | ABD'a, ABD'da |
  | ev → şehit, which has no row | eve | şehite |
  | Ali → çocuk | Ali'yi, after a blank of dots in mid-sentence | Çocuğu |
  | Ali → çocuk | Ali'ye, where a sentence runs on to a new line | Çocuğa |

- **A name whose endings follow its sound is missed.** `YouTube` doesn't find `YouTube'da`, though
  a review lists it as not matched.
- **‘Ali’nin Evi’nde has no right choice** from `Ali` to `çocuk`: only Çocuk’un and Çocuk’unun.
