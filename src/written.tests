// Compares the search with the plain declension on words as they're really written: each kind of
// noun, as a name or not, with apostrophes, quotes and capitals, all at once.
import ./declension { Endings, Entry, Pieces, common_endings }
import ./dictionary { look_up }
import ./fixtures { search_for }
import ./search { Search }

// There's one of each kind of stem, and some begin with each kind of i.
const nouns =
  ["ışık", "isim", "ütü", "su", "hak", "kalp", "buzdolabı", "kocaeli"].map(word => look_up(word))

// `stressed` has capitals in just one piece, where the stem is 0 and the case is 3.
type Capitals = small | initial | all | stressed(Int)

// `mark_at` is the piece that the apostrophe or the quote comes before. With `is_whole`, the old
// word is a compound that has an ordinary noun's endings after that mark.
data Usage { endings: Endings, mark_at: Int?, is_whole: Bool = false }

data Trial {
  sought: Entry,
  replacement: Entry,
  was_name: Bool,
  is_name: Bool,
  mark: Text,
  capitals: Capitals,
}

fn in_capitals(word: Str) -> Text {
  (small, capitals) =
    ("abcçdefgğhıijklmnoöprsştuüvyz".char_list(), "ABCÇDEFGĞHIİJKLMNOÖPRSŞTUÜVYZ".char_list())
  Text.from_chars(word.char_list()
    .map(c => if small.find(c) is some(at) { capitals[at] } else { c }))
}

fn with_initial(word: Str, has_initial: Bool) -> Text {
  first = word.first_chars(1)
  if has_initial { in_capitals(first) + word[first.size..] } else { word }
}

fn filled_pieces(endings: Endings) -> List<Int> {
  is_filled = [
    endings.is_plural,
    endings.person is not :nobody,
    endings.case is not :nominative,
    endings.ki is not none,
    endings.ki?.is_plural == true,
    endings.ki is some(ki) and ki.case is not :nominative,
    endings.to_be is not none,
  ]
  [1, 2, 3, 4, 5, 6, 7].filter(piece => is_filled[piece - 1])
}

fn usages(entry: Entry) -> List<Usage> {
  var all = List<Usage>()
  for endings in common_endings {
    all.push(Usage { endings, mark_at: none })
    for piece in filled_pieces(endings) {
      if piece >= 3 or not entry.is_compound() { all.push(Usage { endings, mark_at: piece }) }
    }

    if entry.is_compound() and filled_pieces(endings).first() is some(first) {
      all.push(Usage { endings, mark_at: first, is_whole: true })
    }
  }

  all
}

fn Trial.old_entry(self, usage: Usage) -> Entry {
  if usage.is_whole { @sought.taken_whole() } else { @sought }
}

fn Trial.write(self, entry: Entry, usage: Usage, mark: Str) -> Text {
  is_set_off = usage.mark_at is not none
    and not entry.is_compound()
    and usage.mark_at == filled_pieces(usage.endings).first()
  old_pieces = @old_entry(usage).pieces(usage.endings)
  var word = "", is_stressed = false
  for at, piece in entry.pieces(usage.endings, is_set_off) {
    if usage.mark_at == at { word.add(mark) }

    // A piece that the old word lacked is written like the one before it.
    if not old_pieces[at].is_empty() { is_stressed = @capitals == :stressed(at) }
    word.add(if is_stressed or @capitals is :all { in_capitals(piece) } else { piece })
  }

  word
}

fn Trial.old_word(self, usage: Usage) -> Text {
  with_initial(@write(@old_entry(usage), usage, @mark), @capitals is :initial)
}

fn Trial.new_word(self, usage: Usage, starts_sentence: Bool) -> Text {
  mark: Str = if usage.mark_at is none { "'" } else { @mark }
  keeps_initial = starts_sentence or @is_name or not @was_name
  with_initial(
    @write(@replacement, Usage { ..usage, mark_at: @new_mark_at(usage) }, mark),
    (@is_name and not @was_name) or (@capitals is :initial and keeps_initial),
  )
}

fn Trial.new_mark_at(self, usage: Usage) -> Int? {
  endings = usage.endings
  if usage.mark_at is some(quoted) and @mark is "”" | "\"" | "»" {
    return if @replacement.is_compound() { max(quoted, 3) } else { quoted }
  }

  piece = try match (@was_name, @is_name) {
    (true, false) => none
    (false, true) if endings.is_plural => none
    (false, true) => usage.mark_at else filled_pieces(endings).first()
    else => usage.mark_at
  }

  if piece >= 3 or not @replacement.is_compound() { return piece }

  // It's Kocaeli'nde, but Kocaelimizde.
  if endings.person is :his and filled_pieces(endings) is [2, _, ..] { 3 } else { none }
}

fn Trial.search(self) -> Search {
  search_for(with_initial(@sought.word, @was_name), with_initial(@replacement.word, @is_name))
}

// Each word is tried at the start of a sentence, and then inside it.
fn Trial.check(self) {
  all = usages(@sought)
  words = all.map(usage => @old_word(usage))
  matches = @search().run(words.map(word => "{word} {word}.").join(" "))
  expect matches.size == 2 * words.size

  spellings = words.map(word => in_capitals(word))
  for place, starts_sentence in [true, false] {
    expected = all.map(usage => @new_word(usage, starts_sentence))
    var allowed = Map<Text, Set<Text>>()
    for at, spelling in spellings {
      allowed.get_or_insert(spelling, Set()).add(in_capitals(expected[at]))
    }

    for at, word in words {
      offered = matches[2 * at + place].choices.value.map(choice => choice.text)
      if @capitals is :stressed(_) {
        // Another reading divides the word differently, so its capitals may fall elsewhere.
        expect offered.has(expected[at])
        expect Set.of(offered.map(text => in_capitals(text))) == allowed[spellings[at]]
      } else {
        var same = Set<Text>()
        for other, text in expected {
          if words[other] == word { same.add(text) }
        }

        expect (word, offered.sorted()) == (word, same.keys().sorted())
      }
    }
  }
}

test "every kind of noun is rebuilt as a name or not, with its apostrophe or quote and capitals" {
  Trial {
    sought: nouns[each(0..nouns.size)],
    replacement: nouns[each(0..nouns.size)],
    was_name: each(false, true),
    is_name: each(false, true),
    mark: each("’", "”"),
    capitals: each(Capitals.small, :initial, :all),
  }.check()
}

test "the stem or an ending that's in capitals stays so" {
  Trial {
    sought: look_up(each("ışık", "isim", "kocaeli")),
    replacement: look_up(each("isim", "ütü", "buzdolabı")),
    was_name: each(false, true),
    is_name: each(false, true),
    mark: each("'", "”"),
    capitals: :stressed(each(0..8)),
  }.check()
}

test "every kind of apostrophe and closing quote is kept" {
  Trial {
    sought: look_up("isim"),
    replacement: look_up(each("kalp", "kocaeli")),
    was_name: each(false, true),
    is_name: each(false, true),
    mark: each("'", "’", "‘", "ʼ", "´", "`", "\"", "”", "»"),
    capitals: :initial,
  }.check()
}

// Returns the choices for each word, with the closing mark as a *.
fn choices_in(query: Search, text: Str, closing: Str) -> List<Text> {
  query.run(text)
    .map(found => found.choices.value.map(choice => choice.text.replace(closing, "*")).join("/"))
}

test "single quotes are treated as double ones are" {
  trial = Trial {
    sought: look_up(each("isim", "buzdolabı")),
    replacement: look_up(each("ışık", "kocaeli")),
    was_name: each(false, true),
    is_name: each(false, true),
    mark: "*",
    capitals: :initial,
  }

  query = trial.search()
  words = usages(trial.sought)
    .filter(usage => usage.mark_at is not none)
    .map(usage => trial.old_word(usage))
  (opening, closing) = each(("‘", "’"), ("'", "'"))

  // The quote closes before an ending. A mark on a later line doesn't count.
  named = words.map(word => "<{word} ve Ayşe*ye").join(each(" ", "\n", "\ngeldi.* "))
  expect choices_in(query, named.replace("<", opening).replace("*", closing), closing)
    == choices_in(query, named.replace("<", "“").replace("*", "”"), "”")

  // The quote closes later on the line, so the mark in the word is an apostrophe.
  rest = each("", " ve Ayşe*ye.")
  quoted = words.map(word => "<{word}{rest}>").join(" ").replace("*", closing)
  expect choices_in(query, quoted.replace("<", opening).replace(">", closing), closing)
    == choices_in(query, quoted.replace("<", "“").replace(">", "”"), closing)
}

fn capitals_in(word: Str) -> List<Bool> { word.chars.map(c => in_capitals("{c}") == "{c}") }

// Whether the stem's capitals are ordinary ones, and each ending's letters are capitals where they
// were. Two spellings of an ending differ at the start, so they're compared from the end.
fn has_no_stray_capital(was: Str, old_pieces: Pieces, word: Str, pieces: Pieces) -> Bool {
  var before = capitals_in(was), after = capitals_in(word)
  for at in reverse 1..pieces.size {
    old_ending = before.split_off(before.size - old_pieces[at].char_count())
    ending = after.split_off(after.size - pieces[at].char_count())
    if ending.last_items(old_ending.size) != old_ending.last_items(ending.size) { return false }
  }

  after[0] == before[0] and (not after.has(false) or not after[1..].has(true))
}

test "whichever letters are capitals, none strays to another letter" (
  any_endings: Endings,
  capitals: [Bool; 40],
) {
  endings = any_endings.made_possible()
  for sought in nouns {
    old_pieces = sought.pieces(endings)
    was = with_capitals(sought.decline(endings), capitals)
    for replacement in ["oda", "arkeolog"].map(word => look_up(word)) {
      matches = search_for(sought.word, replacement.word).run(was)
      expect matches[0].choices.value.any(choice => {
        in_capitals(choice.text) == in_capitals(replacement.decline(endings))
          and has_no_stray_capital(was, old_pieces, choice.text, replacement.pieces(endings))
      })
    }
  }
}

fn with_capitals(word: Str, capitals: [Bool]) -> Text {
  var written = ""
  for at, c in word.char_list() { written.add(with_initial("{c}", capitals[at])) }
  written
}

// Returns a word that begins with the name, with the name's own capitals. Only a compound's base
// is left before a plural.
fn with_name_as_typed(word: Str, name: Entry, typed: Str) -> Text {
  is_whole = in_capitals(word).starts_with(in_capitals(name.word))
  stem = if is_whole { name.word } else { name.base }
  with_capitals(stem, capitals_in(typed)) + word[word.first_chars(stem.char_count()).size..]
}

test "whichever capitals a name is typed with, it has them in every form" (
  any_endings: Endings,
  drawn: [Bool; 9],
  inner: u8,
) {
  endings = any_endings.made_possible()
  for replacement in nouns {
    var typed_capitals = drawn
    typed_capitals[1 + inner % (replacement.word.char_count() - 1)] = true
    typed = with_capitals(replacement.word, typed_capitals)
    for (word, was_name) in [("isim", false), ("ışık", true), ("buzdolabı", false)] {
      sought = look_up(word)
      query = search_for(with_initial(word, was_name), typed)
      usage = Usage {
        endings,
        mark_at: if was_name { filled_pieces(endings).first() } else { none },
      }

      for capitals in [Capitals.small, :initial, :all, :stressed(0), :stressed(2), :stressed(3)] {
        trial = Trial { sought, replacement, was_name, is_name: true, mark: "’", capitals }
        shown = if capitals is :all | :stressed(0) { in_capitals(typed) } else { typed }
        expected = with_name_as_typed(trial.new_word(usage, true), replacement, shown)
        offered = query.run(trial.old_word(usage))[0].choices.value.map(choice => choice.text)
        expect offered.has(expected)
        expect offered.all(text => text == with_name_as_typed(text, replacement, shown))
      }
    }
  }
}
