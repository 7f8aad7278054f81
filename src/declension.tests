// A plain declension, which is written from a school grammar and shares nothing with the table or
// the code.

// `base` is what the plural is added to, and `his` is the form for "his". For a compound, such as
// buzdolabı, they're buzdolap and buzdolabı.
pub data Entry { word: Text, base: Text, his: Text }

pub type Person = nobody | my | your | his | our | yours_plural | their
pub type Case = nominative | accusative | dative | locative | ablative | genitive | instrumental
pub data Ki { is_plural: Bool, case: Case }

// Each has four spellings after a voiced consonant, and may have a y before them after a vowel.
pub table ToBe    | spellings: Str                | link: Str {
  i_am            | "ım im um üm"                 | "y"
  you_are         | "sın sin sun sün"             | ""
  we_are          | "ız iz uz üz"                 | "y"
  you_all_are     | "sınız siniz sunuz sünüz"     | ""
  they_are        | "lar ler lar ler"             | ""
  it_is           | "dır dir dur dür"             | ""
  they_surely_are | "dırlar dirler durlar dürler" | ""
  it_was          | "dı di du dü"                 | "y"
  i_was           | "dım dim dum düm"             | "y"
  you_were        | "dın din dun dün"             | "y"
  we_were         | "dık dik duk dük"             | "y"
  you_all_were    | "dınız diniz dunuz dünüz"     | "y"
  they_were       | "dılar diler dular düler"     | "y"
  reportedly      | "mış miş muş müş"             | "y"
  if_so           | "sa se sa se"                 | "y"
  while_so        | "ken ken ken ken"             | "y"
}

pub data Endings {
  is_plural: Bool,
  person: Person,
  case: Case,
  ki: Ki? = none,
  to_be: ToBe? = none,
}

// The stem, the plural, the possessive and the case, then -ki with its plural and its case, and
// then "to be". An ending that's missing is empty.
pub type Pieces = [Text; 8]

const vowels = "aıâeiîouûöü"

pub const all_endings = every_choice().filter(endings => endings == endings.made_possible())

// Tests that try many pairs of nouns use these. They have every plural, possessive and case, and a
// sample of what can follow. Endings that a regular noun spells alike are all in, or all out.
pub const common_endings = all_endings.filter(endings => {
  is_sampled = not endings.is_plural and endings.person is :my
  match (endings.ki, endings.to_be) {
    (none, none) => true
    (none, some(:i_am | :it_was)) => endings.case is :nominative | :genitive
    (none, some(:we_are)) => endings.case is :nominative
    (some(ki), none) => is_sampled and ki.case is :nominative | :dative
    (some(ki), some(:if_so)) => is_sampled and ki.case is :nominative
    else => false
  }
})

fn every_choice() -> List<Endings> {
  var all = List<Endings>(), kis: List<Ki?> = [none]
  for is_plural in [false, true] {
    for case in Case.all {
      kis.push(Ki { is_plural, case })
      for person in Person.all { all.push(Endings { is_plural, person, case }) }
    }
  }

  all = kis.flat_map(ki => all.map(endings => Endings { ..endings, ki }))
  all + ToBe.all.flat_map(to_be => all.map(endings => Endings { ..endings, to_be }))
}

// Leaves out an ending that can't follow the one before it.
pub fn Endings.made_possible(self) -> Endings {
  ki = if @case is :locative | :genitive { @ki } else { none }
  is_barred = (ki?.case else @case, @to_be) is (:accusative, _)
    | (:genitive, some(:we_are))
    | (:nominative, some(:they_are))
  Endings { ..self, ki, to_be: if is_barred { none } else { @to_be } }
}

pub fn Entry.is_compound(self) -> Bool { @word != @base }

// A compound that's taken as a whole is like any noun that ends in ı, i, u or ü.
pub fn Entry.taken_whole(self) -> Entry {
  Entry { word: @word, base: @word, his: "{@word}s{last_letter(@word)}" }
}

pub fn Entry.decline(self, endings: Endings) -> Text { @pieces(endings).join("") }

// A stem that's set off by an apostrophe or a quote doesn't change.
pub fn Entry.pieces(self, endings: Endings, is_set_off: Bool = false) -> Pieces {
  person: Person = if endings.person is :nobody and @is_compound() { :his } else { endings.person }

  // The endings follow the vowel that "his" has, and the last letter of the base.
  sound = last_letter(@his) + last_letter(@base)
  plural = if endings.is_plural { pick(sound, "lar ler lar ler") } else { "" }

  // Su is the one stem that gains a consonant, which it has before a possessive or the genitive.
  gains_y = @his == "{@base}yu"
    and not is_set_off
    and not endings.is_plural
    and person is not :their
    and (person is not :nobody or endings.case is :genitive)
  counted = sound + if gains_y { "y" } else { plural }
  possessive =
    possessive_after(counted, if person is :their and endings.is_plural { :his } else { person })
  case = case_after(counted + possessive, endings.case, person is :his | :their)
  (ki, ki_plural, ki_case) = ki_pieces(endings.ki)
  to_be = to_be_after("{counted}{possessive}{case}{ki}{ki_plural}{ki_case}", endings.to_be)

  declined = "{plural}{possessive}{case}"
  bound = @his.trim_suffix(last_letter(@his))

  // Straight before "to be", a stem keeps its vowel, but ends as it does before "his".
  keeps_vowel = declined.is_empty() and bound.char_count() < @base.char_count()
  changed: Text = if keeps_vowel {
    @base.trim_suffix(last_letter(@base)) + last_letter(bound)
  } else {
    bound
  }

  is_before_vowel = vowels.char_list().any(c => (declined + to_be).starts_with("{c}"))
  stem = if is_before_vowel and not is_set_off { changed } else { @base }
  [stem, plural, possessive, case, ki, ki_plural, ki_case, to_be]
}

pub type Particle = de | mi(ToBe?)

// Returns the particles as they're written after this form of the noun.
pub fn Entry.echoes(self, endings: Endings, particles: [Particle]) -> List<Text> {
  var before = @his + @pieces(endings)[1..].join(""), written = List<Text>()
  for particle in particles {
    before = match particle {
      :de => pick(before, "da de da de")
      :mi(to_be) => {
        mi = pick(before, "mı mi mu mü")
        mi + to_be_after(mi, to_be)
      }
    }

    written.push(before)
  }

  written
}

fn to_be_after(word: Str, chosen: ToBe?) -> Text {
  to_be = chosen else return ""
  spelled = pick(word, to_be.spellings)
  if ends_in(word, vowels) { return to_be.link + spelled }
  if ends_in(word, "fstkçşhp") and spelled.starts_with("d") { "t" + spelled[1..] } else { spelled }
}

fn ki_pieces(chosen: Ki?) -> (Text, Text, Text) {
  ki = chosen else return ("", "", "")
  plural = if ki.is_plural { "ler" } else { "" }
  ("ki", plural, case_after("ki{plural}", ki.case, not ki.is_plural))
}

fn possessive_after(word: Str, person: Person) -> Text {
  match person {
    :nobody => ""
    :my => ending(word, "ım im um üm", "m m m m")
    :your => ending(word, "ın in un ün", "n n n n")
    :his => ending(word, "ı i u ü", "sı si su sü")
    :our => ending(word, "ımız imiz umuz ümüz", "mız miz muz müz")
    :yours_plural => ending(word, "ınız iniz unuz ünüz", "nız niz nuz nüz")
    :their => pick(word, "ları leri ları leri")
  }
}

fn case_after(word: Str, case: Case, is_third_person: Bool) -> Text {
  n = if is_third_person { "n" } else { "" }
  locative =
    n + pick(word, if ends_in(word + n, "fstkçşhp") { "ta te ta te" } else { "da de da de" })
  match case {
    :nominative => ""
    :accusative => n + ending(word + n, "ı i u ü", "yı yi yu yü")
    :dative => n + ending(word + n, "a e a e", "ya ye ya ye")
    :locative => locative
    :ablative => locative + "n"
    :genitive => ending(word, "ın in un ün", "nın nin nun nün")
    :instrumental => ending(word, "la le la le", "yla yle yla yle")
  }
}

fn ending(word: Str, after_consonant: Str, after_vowel: Str) -> Text {
  pick(word, if ends_in(word, vowels) { after_vowel } else { after_consonant })
}

fn last_letter(word: Str) -> Text { Text.from_chars(word.char_list().last_items(1)) }

fn ends_in(word: Str, options: Str) -> Bool { options.contains(last_letter(word)) }

// Picks from four spellings, for a last vowel of a or ı, e or i, o or u, and ö or ü.
fn pick(word: Str, spellings: Str) -> Text {
  last = word.char_list().last_where(c => vowels.contains("{c}")) else panic("no vowel")
  group =
    ["aıâ", "eiî", "ouû", "öü"].find_where(same => same.contains("{last}")) else panic("no group")
  spellings.words().list()[group]
}
