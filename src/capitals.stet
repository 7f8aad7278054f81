// How an old word's capitals carry over to a new form. Each answer says which letters are capitals.
// The stem and each ending follow their own old part, since a worksheet may stress one: evlerDE.
import ./letters { casing_of, is_capital }
import ./noun { Analysis, Form, Noun }

// A word as it's written, and the form of the noun that it was read as.
pub data OldWord { written: [Char], form: Form, noun_size: Size }

pub fn OldWord.new(written: [Char], read_as: Noun, analysis: Analysis) -> OldWord {
  OldWord { written, form: read_as.inflect(analysis), noun_size: read_as.word.size }
}

// This is taken for a stem in capitals, since its last may be written with its ending, as in HAKkı.
pub fn OldWord.begins_with_two_capitals(self) -> Bool {
  casing_of(@written.first_items(2)) is :capitals
}

// This also rules out TRTspor. The letter that doubles in HAKkı doesn't count.
fn OldWord.has_whole_stem_in_capitals(self) -> Bool {
  stem = @written[..min(@form.parts[0].size, @noun_size)]
  @begins_with_two_capitals() and stem.all(letter => is_capital(letter))
}

// After its first letter, a stem is all capitals or has none, unless it's the old stem again.
pub fn of_stem(was: OldWord, form: Form, has_first_capital: Bool) -> List<Bool> {
  is_same_stem = form.stem() == was.form.stem()
  is_all_capitals = was.begins_with_two_capitals()
  List.filled_by(form.stem().size, at => {
    if at == 0 { return has_first_capital }
    if is_same_stem { is_capital(was.written[at]) } else { is_all_capitals }
  })
}

// A name has the capitals that it was typed with, unless the old stem has no small letter. They
// cover its stem, and a compound's own possessive wherever the form still spells that.
pub fn of_typed_name(was: OldWord, form: Form, name: [Char]) -> List<Bool> {
  is_whole = form.spelling.first_items(name.size) == letters.lowercase(name)
  size = if is_whole { max(form.stem().size, name.size) } else { form.stem().size }
  if was.has_whole_stem_in_capitals() { return List.filled(size, true) }
  List.filled_by(size, at => {
    // A letter was typed later if a vowel has dropped, and as another if it has softened.
    rest = name[min(at, name.size - 1)..]
    is_capital(rest.first_where(letter => letters.lower(letter) == form.spelling[at]) else rest[0])
  })
}

// `start` covers at least the form's stem. Returns it together with the rest of the form.
pub fn with_endings(start: [Bool], was: OldWord, form: Form) -> List<Bool> {
  var capitals = List.filled_by(form.spelling.size, at => at < start.size and start[at])
  var is_all_capitals = was.begins_with_two_capitals()
  for index in 1..form.parts.size {
    (old_part, part) = (was.form.parts[index], form.parts[index])
    model = was.written[old_part.start..][..old_part.size]

    // A part that the old word lacked, such as a compound's possessive, follows the one before it.
    if not model.is_empty() { is_all_capitals = model.all(letter => is_capital(letter)) }

    // A linking letter may come or go, so the two line up at their ends.
    end = part.start + part.size
    for at in max(part.start, start.size)..end {
      back = end - at
      capitals[at] =
        is_all_capitals or (back <= model.size and is_capital(model[model.size - back]))
    }
  }

  capitals
}
