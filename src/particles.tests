import ./declension { Endings, Entry, ToBe }
import ./dictionary { compounds, irregular, look_up, regular }
import ./fixtures { offered, review_of, search_for }

const nouns = regular + irregular + compounds
const bare = Endings { is_plural: false, person: :nobody, case: :nominative }

fn every_particle() -> List<declension.Particle> {
  var all: List<declension.Particle> = [:de, :mi(none)]
  for to_be in ToBe.all { all.push(:mi(to_be)) }
  all
}

fn phrase(entry: Entry, endings: Endings, run: [declension.Particle]) -> Text {
  ([entry.decline(endings)] + entry.echoes(endings, run)).join(" ")
}

// Examples

test "de and mi are respelled to suit the new word, with their own capitals and spaces" {
  expect offered("okul", "saat", "okul da, okul mu") == "saat de, saat mi"
  expect offered("saat", "okul", "saat de, saat da, saat mı") == "okul da, okul da, okul mı"
  expect offered("Ayşe", "Burak", "Ben Ayşe'yim. Ayşe mi?") == "Ben Burak'ım. Burak mı?"
  expect offered("öğretmen", "aşçı", "öğretmen misin") == "aşçı mısın"
  expect offered("ev", "kız", "ev \u{a0}De\u{202f}mİYdi, EV miSİN")
    == "kız \u{a0}Da\u{202f}mIYdı, KIZ mıSIN"
}

test "mI takes lAr" { expect offered("ev", "okul", "evde miler") == "okulda mılar" }

test "each choice has particles that suit it" {
  expect offered("buzdolabı", "okul", "buzdolabıyla mı") == "okulla mı/okuluyla mı"
  expect offered("hat", "okul", "hattı mı") == "okulu mu/okuldu mu"
  expect offered("ev", "oda", "evi de") == "odayı da/odası da"
}

test "a particle that two rows account for is a choice where they differ" {
  listed = grammar.parse("[to be]\nwhile | (y)ken\nwhile, in a dialect | (y)kAn")
  expect offered("ev", "okul", "ev miyken de", listed) == "okul muyken de/okul muykan da"
}

test "a particle whose letters don't change keeps its bytes, and so do the spaces before one" {
  expect offered("göz", "gül", "göz mu\u{308}\u{ad}sün") == "gül mu\u{308}\u{ad}sün"
  expect offered("göz", "kız", "göz\u{200e} mu\u{308}\u{ad}sün") == "kız\u{200e} mısın"
}

test "a word that isn't a particle of the match stays as it is" {
  expect offered("okul", "oda", "okul de") == "oda de"
  rest = each(
    "\tde",
    "\nde",
    " \r\nde",
    "\u{2003}de",
    ", de",
    "” de",
    " te",
    " dede",
    " de2",
    " MI",
    " mi'dir",
    " da mi",
    " dedir",
  )
  expect offered("ev", "okul", "ev{rest}") == "okul{rest}"
}

test "a word that's itself a match is never a particle" {
  expect offered("müdür", "öğretmen", "müdür müdür") == "öğretmen öğretmen"
  expect offered("müdür", "aşçı", "müdür mü müdür mü") == "aşçı mı aşçı mı"
  expect offered("göz", "aşçı", "göz müdür") == "aşçı mıdır"
}

// Compared with the plain declension

test "after any form of any noun, any run of particles suits the new word" (
  picks: (u8, u8),
  any_endings: Endings,
  run: List<declension.Particle>,
) {
  (sought, replacement) = (nouns[picks.0 % nouns.size], nouns[picks.1 % nouns.size])
  endings = any_endings.made_possible()
  (text, expected) = (phrase(sought, endings, run), phrase(replacement, endings, run))
  matches = search_for(sought.word, replacement.word).run(text)
  expect matches.map(found => found.span) == [Span { start: 0, end: text.size }]
  expect matches[0].choices.value.any(choice => choice.text == expected)
}

test "of every spelling of every particle, just those that suited the old word change" {
  sought = nouns[each(0..nouns.size)]
  models = ["kız", "saat", "okul", "rol"].map(word => look_up(word))
  for replacement in models {
    var text = "", expected = ""
    for particle in every_particle() {
      for word in models.flat_map(model => model.echoes(bare, [particle])) {
        suits = sought.echoes(bare, [particle]).has(word)
        new_word = if suits { replacement.echoes(bare, [particle])[0] } else { word }
        text.add("{sought.word} {word}\n")
        expected.add("{replacement.word} {new_word}\n")
      }
    }

    var review = review_of(sought.word, replacement.word, text)
    for at in 0..review.size() { review.decide(at, :approved(0)) }
    expect review.mended() == expected
  }
}
