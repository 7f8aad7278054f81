// Which of a search's two nouns are names, and all that follows from that. A name has a capital
// wherever it stands, and an apostrophe before its endings.
import ./capitals { OldWord }
import ./letters { Casing, Letters, casing_of, is_capital }
import ./noun { Analysis, Form }

type Change = same_kind | to_name | from_name

pub type Renaming {
  change: Change,
  // The replacement, if it's a name like ODTÜ or TikTok, whose capitals are part of its spelling.
  typed_name: Letters?,
}

// The nouns are as they were typed.
pub fn Renaming.new(sought: [Char], replacement: [Char]) -> Renaming {
  if has_own_capitals(sought, replacement) {
    Renaming { change: change_between(casing_of(sought), :capitalized), typed_name: replacement }
  } else {
    Renaming { change: change_between(casing_of(sought), casing_of(replacement)), typed_name: none }
  }
}

table change_between(sought: Casing, replacement: Casing) -> Change {
  :small or :capitals | :capitalized => :to_name
  :capitalized        | :small       => :from_name
  _                   | _            => :same_kind
}

fn has_own_capitals(sought: [Char], replacement: [Char]) -> Bool {
  is_caps_lock_on = (sought + replacement).all(letter => is_capital(letter))
  replacement[1..].any(letter => is_capital(letter)) and not is_caps_lock_on
}

pub fn Renaming.place_apostrophe(self, analysis: Analysis) -> Analysis {
  match @change {
    :same_kind => analysis
    :to_name => analysis.for_name()
    :from_name => analysis.without_mark()
  }
}

// Only a name's capital is ever lost, so only then does it matter where sentences start.
pub fn Renaming.needs_sentence_starts(self) -> Bool { @change is :from_name }

// Returns which letters of the new form are capitals.
pub fn Renaming.capitals(self, was: OldWord, form: Form, starts_sentence: Bool?) -> List<Bool> {
  start = match @typed_name {
    some(name) => capitals.of_typed_name(was, form, name)
    none => capitals.of_stem(was, form, @has_first_capital(was, starts_sentence))
  }

  capitals.with_endings(start, was, form)
}

fn Renaming.has_first_capital(self, was: OldWord, starts_sentence: Bool?) -> Bool {
  match @change {
    :to_name => true
    :from_name if starts_sentence == false => was.begins_with_two_capitals()
    :from_name | :same_kind => is_capital(was.written[0])
  }
}
