// Compares the search with a plain declension of regular nouns, which is written from a school
// grammar and shares nothing with the table or the code.
import ./fixtures { standard }
import ./search { Search, Term }

type Person = nobody | my | your | his | our | yours_plural | their
type Case = nominative | accusative | dative | locative | ablative | genitive | instrumental
data Endings { is_plural: Bool, person: Person, case: Case }

// Each noun has its stem before a vowel. Together they have every vowel and kind of last letter.
const nouns = [
  ("ev", "ev"),
  ("okul", "okul"),
  ("kız", "kız"),
  ("göz", "göz"),
  ("diş", "diş"),
  ("top", "top"),
  ("oda", "oda"),
  ("kedi", "kedi"),
  ("kutu", "kutu"),
  ("ütü", "ütü"),
  ("kitap", "kitab"),
  ("ağaç", "ağac"),
  ("ışık", "ışığ"),
  ("renk", "reng"),
]

fn ends_in(word: Str, options: Str) -> Bool { options.char_list().any(c => word.ends_with("{c}")) }

// Picks from four spellings, for a last vowel of a or ı, e or i, o or u, and ö or ü.
fn pick(word: Str, spellings: Str) -> Str {
  last = word.char_list().last_where(c => "aıeiouöü".contains("{c}")) else panic("no vowel")
  group =
    ["aı", "ei", "ou", "öü"].find_where(pair => pair.contains("{last}")) else panic("no group")
  spellings.words().list()[group]
}

fn add(word: Str, after_consonant: Str, after_vowel: Str) -> Text {
  ending = pick(word, if ends_in(word, "aıeiouöü") { after_vowel } else { after_consonant })
  starts_with_vowel = "aıeiouöü".contains(ending.first_chars(1))
  bound = nouns.first_where(((bare, _)) => starts_with_vowel and bare == word)
  (if bound is some((_, stem)) { stem } else { word }) + ending
}

fn decline(noun: Str, endings: Endings) -> Text {
  is_plural = endings.is_plural or endings.person is :their
  counted: Text = if is_plural { noun + pick(noun, "lar ler lar ler") } else { noun }
  word: Text = match endings.person {
    :nobody => counted
    :my => add(counted, "ım im um üm", "m m m m")
    :your => add(counted, "ın in un ün", "n n n n")
    :his | :their => add(counted, "ı i u ü", "sı si su sü")
    :our => add(counted, "ımız imiz umuz ümüz", "mız miz muz müz")
    :yours_plural => add(counted, "ınız iniz unuz ünüz", "nız niz nuz nüz")
  }

  with_n = if endings.person is :his | :their { word + "n" } else { word }
  locative =
    with_n + pick(word, if ends_in(with_n, "fstkçşhp") { "ta te ta te" } else { "da de da de" })
  match endings.case {
    :nominative => word
    :accusative => add(with_n, "ı i u ü", "yı yi yu yü")
    :dative => add(with_n, "a e a e", "ya ye ya ye")
    :locative => locative
    :ablative => locative + "n"
    :genitive => add(word, "ın in un ün", "nın nin nun nün")
    :instrumental => add(word, "la le la le", "yla yle yla yle")
  }
}

fn all_endings() -> List<Endings> {
  var all = List<Endings>()
  for is_plural in [false, true] {
    for person in Person.all {
      for case in Case.all { all.push(Endings { is_plural, person, case }) }
    }
  }

  all
}

test "every form of a noun is offered exactly the matching forms of the other" {
  sought = nouns[each(0..nouns.size)].0
  replacement = nouns[each(0..nouns.size)].0
  pairs = all_endings().map(endings => (decline(sought, endings), decline(replacement, endings)))
  matches =
    Search(Term(sought), Term(replacement), standard).run(pairs.map(pair => pair.0).join(" "))
  expect matches.size == pairs.size
  for at, (word, _) in pairs {
    expected = Set.of(pairs.filter(pair => pair.0 == word).map(pair => pair.1))
    expect matches[at].choices.value.map(choice => choice.text).sorted() == expected.keys().sorted()
  }
}

test "a form with one letter changed, added or dropped matches only if it's a form too" {
  sought = nouns[each(0..nouns.size)].0
  forms = Set.of(all_endings().map(endings => decline(sought, endings)))
  var words = Set<Text>()
  for form in forms {
    chars = form.char_list()
    for at in 0..=chars.size {
      (before, after) =
        (Text.from_chars(chars[..at]), Text.from_chars(chars[min(at + 1, chars.size)..]))
      for letter in ["", "ı", "i", "e", "n", "t"] { words.add(before + letter + after) }
    }
  }

  text = words.keys().join(" ")
  matches = Search(Term(sought), Term("ev"), standard).run(text)
  expect matches.map(found => Text(text[found.span.start..found.span.end]))
    == words.keys().filter(word => forms.has(word))
}
