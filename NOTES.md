# Notes

## Open questions
- Does a hyphen end its line if spaces follow it? They can't be seen, so it's taken to, and the word
  waits for a check.
- Is a file "edited" once every edit is undone? It's taken to be, so if another program then changes
  it, Ctrl-Q asks.

## Rules that must always hold
1. **Only my noun is found.** A word matches only if the stem and listed endings account for every
   letter, and every such word matches.
2. **The new word has the endings that the old one had,** spelled to suit it: 'evlerde' becomes
   'okullarda'.
3. **Nothing is guessed.** When two analyses give different replacements, I choose.
4. **Dotted and dotless i are never mixed up,** in a search or in a change of capitals.
5. **Only what I approve changes.** The rest of the worksheet stays as it was, byte for byte.
6. **My work isn't lost.** A save is whole or doesn't happen. Text that I've edited or saved, and
   that's now only on the screen, is never thrown away unless I say so.
7. **A name comes out with the capitals that I typed,** if it has one after its first letter, as
   ODTÜ and TikTok do. Where the old word's stem is all capitals, the new one is too.
8. **Ctrl-Z never takes the editor off the screen.** Outside the worksheet and the table, it does
   nothing.
9. **A particle that suited the old word suits the new one,** and changes only if I approve that
   word: 'ev de mi' becomes 'okul da mı'. A word that's itself a match, or is broken, is never a
   particle.
10. **Saving under another name leaves the file that I opened as it was,** byte for byte.
11. **The title always names the file that Ctrl-S would write.**
12. **"Yes to all" never changes a broken word.** That's one with a hyphen directly after it, where
    the hyphen has a letter next or ends the line.
13. **What a word becomes never depends on a later line.**

## Other rules
- A word is letters and digits. A hyphen or an underscore ends it, so `ev___` matches and `ev2`
  doesn't. An apostrophe or a closing quote between letters doesn't end it.
- Unicode's hyphen and no-break hyphen break a word too, but a dash or a soft hyphen doesn't.
- â, î and û are letters of their own, so 'kâğıt' doesn't find 'kağıt'.
- A letter that's stored as two code points counts as one, and a character that can't be seen, such
  as a soft hyphen, is passed over. A word whose letters change has neither inside it afterward.
- Each noun that's typed is one word with a vowel, in Turkish letters or q, w and x.
- A search ignores capitals, even for a name: 'Deniz' finds 'denize' too.
- A sought noun that's typed all in capitals isn't a name, so 'ŞEHİR' to 'Ankara' gives Ankara'da.
- The stem and each ending keep their own capitals, so 'evlerDE' becomes 'okullarDA'. A new stem
  takes only a first capital or all capitals from the old one, so 'iPhone' becomes 'telefon'.
- A name with a capital after its first letter is as it was typed even at the start of a sentence
  (iPhone'de), and a compound is as far as it's still spelled: KOCAELİ'nde, but KOCAELlerinde.
- A name that replaces a common noun takes no apostrophe in the plural: 'Ahmetlere'.
- After an apostrophe or a closing quote, a whole compound matches with an ordinary noun's endings
  as well as its own: Kocaeli'de and Kocaeli'nde, but not 'Kocaelide'.
- As a replacement, a compound has only its own endings, and no mark splits it. It's Kocaeli'nde but
  Kocaelimizde, and a closing quote moves past the possessive, so “ev”imde becomes “buzdolabım”da.
- After a mark, 'su' takes regular endings: Su'nun and “su”nun. So “su”yun isn't matched.
- The mark in ‘ev’de is a closing quote if a single quote opens just before the word, and nothing
  later on its line closes it. Otherwise it's an apostrophe.
- There a blank counts as letters, so the marks in `___’da` and `Ankara’___` neither open nor close
  a quote. A blank is any run of underscores, or four or more dots, and … counts as three.
- A common noun that replaces a name keeps the capital at the start of a sentence, a line, a
  quotation or an item of a list. Any dot counts as a sentence's end, even the one in 'Dr. Ali',
  and anything like '(12)' or 'a-' counts as an item's label, even inside a sentence. A bare
  number doesn't.
- It also keeps the capital after an arrow, a check box, a circled number or a quotation mark that
  touches it, and after notes in parentheses or square brackets on its line, if it would without
  them. `->`, `=>`, `<-` and ▶ count as arrows, and `[ ]` and □ as check boxes.
- Choices that need -ki or an ending for "to be" come after those that don't.
- The plural of -ki and the lAr of "to be" aren't a name's plural, so it keeps its apostrophe:
  Ankara'dakiler and Ankara'dalar.
- A stem that would drop a vowel keeps it before any ending for "to be", even one that I add. Before
  a vowel, its last letter still softens if its row softens it: kayıbız, but vakitiz and ufukuz.
- mI takes every ending for "to be", even lAr: 'evde miler' becomes 'okulda mılar'.
- A particle suits a noun's row of exceptions, so the de of 'saat de' is one, and the da of
  'saat da' isn't.
- The no-break spaces before a particle include the narrow one and the figure space. A character
  that can't be seen is passed over there too, and kept.
- A word with an apostrophe or a quote inside it, such as mi'dir, isn't a particle.
- A match and its particles count as one word in "Changed 3 words".
- A noun has at most one row of exceptions.
- A table with a mistake can be saved, but there's no search until it's mended.
- A file has to be UTF-8. Its byte-order mark and line breaks are kept, and a missing file is
  created by the first save.
- If another program has changed a file since it was opened or saved, a save asks first.
- At the end, a file that can't be read counts as gone.
- Ctrl-D discards only the work that the question named.
- "Save as" with the very name that's in the title is an ordinary save. Any other name that leads to
  the file that I opened, such as `./ev.txt` or a link, is refused. So is `ev.txt` itself, once I've
  saved under another name.
- "Save as" refuses the table's file, even before that exists, and anything that isn't a plain file.
- A name for "save as" may be absolute or have `..` in it. A `~` is an ordinary letter, and any kind
  of space is dropped from its ends.
- Ctrl-S saves from a review too, so a review's title names the worksheet. A name that's too long
  for a title loses its start.
- No key for editing answers a question in a way that loses work. Overwriting takes Ctrl-O, and
  discarding takes Ctrl-D.
- The editor doesn't quit while approved changes are waiting to be applied or dropped.
- The screens are in English.
- It exits with 0 after a quit, 1 if it can't open a file or the terminal, and 2 for a wrong option.
