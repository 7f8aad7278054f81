// Compares the search with the plain declension, in small letters.
import ./declension { Endings, Entry, all_endings, common_endings }
import ./dictionary { compounds, irregular, look_up, regular }
import ./fixtures { earlier_table, search_for, standard }
import ./grammar
import ./near_misses

// Some forms of a noun, each with every way to read it.
data Forms { sought: Entry, readings: Map<Text, List<Endings>> }

fn Forms.new(sought: Entry, tried: [Endings]) -> Forms {
  var readings = Map.of(tried, endings => (sought.decline(endings), List<Endings>()))
  for endings in all_endings {
    if edit readings.get(sought.decline(endings)) is some(ways) { ways.push(endings) }
  }

  Forms { sought, readings }
}

fn Forms.expect_rebuilt_as(self, replacement: Entry) {
  words = @readings.keys()
  matches = search_for(@sought.word, replacement.word).run(words.join(" "))
  expect (@sought.word, matches.size) == (@sought.word, words.size)
  for at, word in words {
    offered = matches[at].choices.value.map(choice => choice.text)
    expected = Set.of(@readings[word].map(endings => replacement.decline(endings)))
    expect (word, offered.sorted()) == (word, expected.keys().sorted())
  }
}

test "each kind of noun is found and rebuilt with every run of endings" {
  nouns = ["ev", "oda", "ışık", "ütü", "top", "su", "nesil", "kayıp", "his", "kalp", "buzdolabı"]
  at = each(0..nouns.size)
  Forms(look_up(nouns[at]), all_endings).expect_rebuilt_as(look_up(nouns[(at + 1) % nouns.size]))
}

test "every form of a noun is offered exactly the matching forms of the other" {
  forms = Forms(regular[each(0..regular.size)], common_endings)
  for replacement in regular { forms.expect_rebuilt_as(replacement) }
}

test "the table has a row for each exception in the dictionary, and no others" {
  expect standard.exceptions.keys().map(word => Text.from_chars(word)).sorted()
    == (irregular + compounds).map(entry => entry.word).sorted()
}

const others = ["oda", "kalp", "buzdolabı"].map(word => Forms(look_up(word), common_endings))

test "every exception is found and rebuilt as the dictionary declines it" {
  exceptions = irregular + compounds
  exception = Forms(exceptions[each(0..exceptions.size)], common_endings)
  for other in others {
    exception.expect_rebuilt_as(other.sought)
    other.expect_rebuilt_as(exception.sought)
  }
}

test "a form with one letter changed, added or dropped matches only if it's a form too" {
  nouns = regular + ["su", "burun", "hak", "harf", "buzdolabı"].map(word => look_up(word))
  sought = nouns[each(0..nouns.size)]
  forms = Set.of(all_endings.map(endings => sought.decline(endings)))
  var words = Set<Text>()
  for endings in common_endings {
    chars = sought.decline(endings).char_list()
    for at in 0..=chars.size {
      (before, after) =
        (Text.from_chars(chars[..at]), Text.from_chars(chars[min(at + 1, chars.size)..]))
      for letter in ["", "ı", "i", "e", "n", "t"] { words.add(before + letter + after) }
    }
  }

  text = words.keys().join(" ")
  matches = search_for(sought.word, "ev").run(text)
  expect matches.map(found => Text(text[found.span.start..found.span.end]))
    == words.keys().filter(word => forms.has(word))
}

test "a compound takes an ordinary noun's endings just after a mark, and no wrong ones" {
  sought = compounds[each(0..compounds.size)]
  own = Set.of(all_endings.map(endings => sought.decline(endings)))
  var after_mark = Set<Text>(), tails = Set<Text>()
  for endings in all_endings {
    after_mark.add(sought.taken_whole().pieces(endings)[1..].join(""))
    pieces = sought.pieces(endings)
    if pieces[..3].join("") == sought.word { after_mark.add(pieces[3..].join("")) }
  }

  for endings in common_endings {
    for other in regular {
      tails.extend([1, 3].map(from => other.pieces(endings)[from..].join("")))
    }
  }

  mark = each("", "'", "”")
  words = tails.filter_map(tail => if tail.is_empty() { none } else { sought.word + mark + tail })
  text = words.join(" ")
  matches = search_for(sought.word, "ev").run(text)
  expect matches.map(found => Text(text[found.span.start..found.span.end]))
    == words.filter(word => {
      if mark.is_empty() {
        own.has(word)
      } else {
        after_mark.has(word.trim_prefix(sought.word + mark))
      }
    })
}

test "a table without -ki and 'to be' matches just the other forms" {
  sought = look_up(each("ev", "oda", "nesil", "buzdolabı"))
  listed =
    grammar.parse("{earlier_table}\n[exceptions]\nnesil | nesl-\nbuzdolabı | compound of buzdolap")
  earlier = all_endings.filter(endings => endings.ki is none and endings.to_be is none)
  text = all_endings.map(endings => sought.decline(endings)).join(" ")
  matches = search_for(sought.word, "ev", listed).run(text)
  expect Set.of(matches.map(found => Text(text[found.span.start..found.span.end])))
    == Set.of(earlier.map(endings => sought.decline(endings)))
}

test "without its row, each form of a noun that softens or drops a vowel is matched or listed" {
  // The others keep their stem, gain a letter, or differ in their vowels.
  nouns = irregular.filter(entry => {
    not entry.his.starts_with(entry.word)
      and entry.his.char_count() <= entry.word.char_count() + 1
      and standard.exceptions[entry.word.char_list()].is_front is none
  })

  sought = nouns[each(0..nouns.size)]
  query = search_for(sought.word, "ev", grammar.Grammar { ..standard, exceptions: Map() })
  forms = Set.of(common_endings.map(endings => sought.decline(endings))).keys()
  other_word = "{sought.word}gil"
  expect near_misses.in_text("{other_word} {forms.join(" ")} {forms.join(" ")}", query.finder)
    == forms.filter(word => query.run(word).is_empty()) + [other_word]
}
