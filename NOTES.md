# Notes

## Open questions
- The spec names plural, possessive and case endings. So 'evdeki' and 'evdir' aren't matches for
  'ev' until the teacher adds those endings to the table. Should they be there from the start?
- The spec doesn't say what language the screens are in. They're in English, as the spec is.

## Rules that must always hold
1. **Only my noun is found.** A word matches only if the stem and listed endings account for every
   letter, and every such word matches.
2. **The new word has the endings that the old one had,** spelled to suit it: 'evlerde' becomes
   'okullarda'.
3. **Nothing is guessed.** When two analyses give different replacements, I choose.
4. **Dotted and dotless i are never mixed up,** in a search or in a change of capitals.
5. **Only what I approve changes.** The rest of the worksheet stays as it was, byte for byte.
6. **My work isn't lost.** A save is whole or doesn't happen, and nothing unsaved is thrown away
   unless I say so.
