// Compares the particles that a search mends with those of the plain declension.
import ./declension { Endings, Entry, ToBe }
import ./dictionary { compounds, irregular, look_up, regular }
import ./fixtures { review_of, search_for }

const nouns = regular + irregular + compounds
const bare = Endings { is_plural: false, person: :nobody, case: :nominative }

fn every_particle() -> List<declension.Particle> {
  var all: List<declension.Particle> = [:de, :mi(none)]
  for to_be in ToBe.all { all.push(:mi(to_be)) }
  all
}

fn phrase(entry: Entry, endings: Endings, run: [declension.Particle]) -> Text {
  ([entry.decline(endings)] + entry.echoes(endings, run)).join(" ")
}

test "after any form of any noun, any run of particles suits the new word" (
  picks: (u8, u8),
  any_endings: Endings,
  run: List<declension.Particle>,
) {
  (sought, replacement) = (nouns[picks.0 % nouns.size], nouns[picks.1 % nouns.size])
  endings = any_endings.made_possible()
  (text, expected) = (phrase(sought, endings, run), phrase(replacement, endings, run))
  matches = search_for(sought.word, replacement.word).run(text)
  expect matches.map(found => found.span) == [Span { start: 0, end: text.size }]
  expect matches[0].choices.value.any(choice => choice.text == expected)
}

test "of every spelling of every particle, just those that suited the old word change" {
  sought = nouns[each(0..nouns.size)]
  models = ["kız", "saat", "okul", "rol"].map(word => look_up(word))
  for replacement in models {
    var text = "", expected = ""
    for particle in every_particle() {
      for word in models.flat_map(model => model.echoes(bare, [particle])) {
        suits = sought.echoes(bare, [particle]).has(word)
        new_word = if suits { replacement.echoes(bare, [particle])[0] } else { word }
        text.add("{sought.word} {word}\n")
        expected.add("{replacement.word} {new_word}\n")
      }
    }

    var review = review_of(sought.word, replacement.word, text)
    for at in 0..review.size() { review.decide(at, :approved(0)) }
    expect review.mended() == expected
  }
}
