# Notes

## Open questions
There are none.

## Rules that must always hold
1. **Only my noun is found.** A word matches only if the stem and listed endings account for every
   letter, and every such word matches.
2. **The new word has the endings that the old one had,** spelled to suit it: 'evlerde' becomes
   'okullarda'.
3. **Nothing is guessed.** When two analyses give different replacements, I choose.
4. **Dotted and dotless i are never mixed up,** in a search or in a change of capitals.
5. **Only what I approve changes.** The rest of the worksheet stays as it was, byte for byte.
6. **My work isn't lost.** A save is whole or doesn't happen. Text that I've edited or saved, and
   that's now only on the screen, is never thrown away unless I say so. A file counts as edited even
   once every edit is undone.
7. **A name comes out with the capitals that I typed,** if it has one after its first letter, as
   ODTÜ and TikTok do. Where the old word's stem is all capitals, the new one is too.
8. **Ctrl-Z never takes the editor off the screen.** Outside the worksheet and the table, it does
   nothing.
9. **A particle that suited the old word suits the new one,** and changes only if I approve that
   word: 'ev de mi' becomes 'okul da mı'. A word that's itself a match, or is broken, is never a
   particle.
10. **Saving under another name leaves the file that I opened as it was,** byte for byte.
11. **The title always names the file that Ctrl-S would write.**
12. **"Yes to all" never changes a broken word.** That's one with a hyphen directly after it, where
    the hyphen has a letter next or ends the line. A hyphen with only spaces after it ends its line.
13. **What a word becomes never depends on a later line.**

## Other rules
These are the ones that neither SPEC.md nor README.md gives.

### Words
- A word is letters and digits. A hyphen or an underscore ends it, so `ev___` matches and `ev2`
  doesn't. An apostrophe between letters doesn't end it.
- Unicode's hyphen and no-break hyphen break a word too, but a dash or a soft hyphen doesn't.
- A letter that's stored as two code points counts as one, and a character that can't be seen, such
  as a soft hyphen, is passed over. A word whose letters change has neither inside it afterward.
- Each noun that's typed is one word with a vowel, in Turkish letters or q, w and x. â, î and û are
  letters of their own, so 'kâğıt' doesn't find 'kağıt'.

### Capitals
- A search ignores capitals, even for a name: 'Deniz' finds 'denize' too. A sought noun that's typed
  all in capitals isn't a name, so 'ŞEHİR' to 'Ankara' gives Ankara'da.
- The stem and each ending keep their own capitals, so 'evlerDE' becomes 'okullarDA'. A new stem
  takes only a first capital or all capitals from the old one, so 'iPhone' becomes 'telefon'. Rule 7
  holds even at the start of a sentence (iPhone'de), and for as much of a compound as is still
  spelled: KOCAELİ'nde, but KOCAELlerinde.
- A common noun that replaces a name keeps the capital at the start of a sentence, a line, a
  quotation or an item of a list, and after notes if it would without them. Any dot ends a sentence,
  even the one in 'Dr. Ali'. Anything like '(12)' or 'a-' is an item's label, even inside a
  sentence, and so is any word before a `)` with no `(` on its line. A no-break space parts a label
  from its dash or bracket, but an ordinary one doesn't. `->`, `=>`, `<-` and ▶ count as arrows, and
  `[ ]` and □ as check boxes.

### Apostrophes and quotes
- The mark in ‘ev’de is a closing quote if a single quote opens just before the word, and nothing
  later on its line closes it. Otherwise it's an apostrophe. The marks beside a blank, as in
  `___’da` and `Ankara’___`, neither open nor close a quote, and … counts as three dots of a blank.
- A name that replaces a common noun takes no apostrophe in the plural: 'Ahmetlere'. The plural of
  -ki and the lAr of "to be" don't count, so it's Ankara'dakiler and Ankara'dalar.
- As a replacement, a compound has only its own endings, and no mark splits it. It's Kocaeli'nde but
  Kocaelimizde, and a closing quote moves past the possessive, so “ev”imde becomes “buzdolabım”da.
- After a mark, 'su' takes regular endings: Su'nun and “su”nun. So “su”yun isn't matched.

### Endings and particles
- Choices that need -ki or an ending for "to be" come after those that don't.
- A stem that would drop a vowel keeps it before any ending for "to be", even one that I add. Before
  a vowel, its last letter still softens if its row softens it: kayıbız, but vakitiz and ufukuz.
- A particle suits a noun's row of exceptions, so the de of 'saat de' is one, and the da of
  'saat da' isn't. A word with an apostrophe or a quote inside it, such as mi'dir, is never one.
- The no-break spaces before a particle include the narrow one and the figure space. A character
  that can't be seen is passed over there too, and kept.
- A match and its particles count as one word in "Changed 3 words".
- A noun has at most one row of exceptions. A table with a mistake can be saved, but there's no
  search until it's mended.

### Saving and quitting
- A file has to be UTF-8, and a missing file is created by the first save.
- "Save as" takes a name that's absolute or has `..` in it, and drops any kind of space from its
  ends. It refuses the table's file, even before that exists, and anything that isn't a plain file.
  It also refuses each name that leads to the file that I opened, such as `./ev.txt` or a link, and
  `ev.txt` itself once that's no longer in the title.
- A save asks first if another program has changed the file since it was opened or saved. No key for
  editing answers a question in a way that loses work: overwriting takes Ctrl-O, and discarding
  takes Ctrl-D, which discards only the work that the question named.
- The editor doesn't quit while approved changes are waiting to be applied or dropped. When it ends,
  a file that can't be read counts as gone.
- It exits with 0 after a quit, 1 if it can't open a file or the terminal, and 2 for a wrong option.

### The screen
- The screens are in English.
- A review's title names the worksheet too. A name that's too long for a title loses its start.
