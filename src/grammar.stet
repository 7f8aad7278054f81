// The table of endings and exceptions, and how it's read from the text that the teacher edits.
// endings.txt is the table that she starts with, and explains the format.
import unicode
import ./noun { Analysis, Noun, Word }
import ./pattern { Pattern }

pub const standard_text: Str = embed "endings.txt"

pub data Ending {
  name: Text,
  pattern: Pattern,
  // For a possessive or -ki: a case that follows uses its `after_n`, as in ev-i-nde.
  takes_n: Bool = false,
  // For a possessive that has a plural in it already, so that there's no ev-ler-leri.
  follows_plural: Bool = true,
  // For the possessive that's part of a compound, such as the ı of buzdolabı.
  ends_compounds: Bool = false,
  after_n: Pattern? = none,
  // For a case that -ki can follow, as in ev-de-ki.
  takes_ki: Bool = false,
  // For a case that no ending for "to be" comes straight after, or that some don't.
  ends_word: Bool = false,
  not_before: List<Pattern> = [],
  // For an ending for "to be" that comes only straight after a case, as in ev-de-ler.
  needs_case: Bool = false,
}

// How a noun differs from the usual rules. For a compound, the rest describes its base.
pub data Exception { bound_stem: Word? = none, is_front: Bool? = none, compound: Compound? = none }

pub data Compound { base: Word, possessive: Ending }

pub data Grammar {
  plurals: List<Ending> = [],
  possessives: List<Ending> = [],
  cases: List<Ending> = [],
  ki: List<Ending> = [],
  to_be: List<Ending> = [],
  exceptions: Map<Word, Exception> = Map(),
}

pub fn Grammar.ending_count(self) -> Int {
  @plurals.size + @possessives.size + @cases.size + @ki.size + @to_be.size
}

pub data Mistake { line_number: Int, reason: Text }

pub fn Mistake.describe(self) -> Text { "Line {@line_number}: {@reason}" }

data BadRow { reason: Text }

type Section = plural | possessive | case | ki | to_be | exceptions

fn Section.heading(self) -> Text { "[{@name.replace("_", " ")}]" }

pub fn parse(text: Str) -> Grammar {
  var grammar = Grammar {}, section: Section? = none
  for index, line in text.lines() {
    row = unicode.trim(line.cut('#').0)
    if row.is_empty() { continue }
    {
      if row.starts_with("[") {
        section = parse_heading(row)
      } else {
        current = section else fail BadRow { reason: "begin with a heading, such as [plural]" }
        grammar.add_row(current, row)
      }
    } catch bad {
      fail Mistake { line_number: index + 1, reason: bad.reason }
    }
  }

  grammar
}

fn parse_heading(row: Str) -> Section {
  Section.all.first_where(section => row == section.heading()) else fail BadRow {
    reason: "the headings are {Section.all.map(section => section.heading()).join(", ")}",
  }
}

fn Grammar.add_row(edit self, section: Section, row: Str) {
  cells = row.split('|').map(cell => unicode.trim(cell))
  match section {
    :plural => @plurals.push(parse_ending(section, cells))
    :possessive => @possessives.push(parse_ending(section, cells))
    :case => @cases.push(parse_ending(section, cells))
    :ki => @ki.push(Ending { ..parse_ending(section, cells), takes_n: true })
    :to_be => @to_be.push(parse_ending(section, cells))
    :exceptions => @add_exception(cells)
  }
}

fn parse_ending(section: Section, cells: [Str]) -> Ending {
  if not (2 <= cells.size <= 3) or cells[0].is_empty() {
    fail BadRow { reason: "write name | ending, or name | ending | notes" }
  }

  var ending = Ending { name: cells[0], pattern: parse_pattern(cells[1]) }
  for note in notes_in(cells.get(2) else "") {
    match (section, note) {
      (:possessive, "takes n") => ending.takes_n = true
      (:possessive, "not after plural") => ending.follows_plural = false
      (:possessive, "ends compounds") => ending.ends_compounds = true
      (:case, "takes ki") => ending.takes_ki = true
      (:case, "ends the word") => ending.ends_word = true
      (:case, _) if note.strip_prefix("not before ") is some(barred) =>
        ending.not_before.push(parse_pattern(barred))
      (:case, _) if ending.after_n is none => ending.after_n = parse_pattern(note)
      (:to_be, "only after a case") => ending.needs_case = true
      else => fail BadRow { reason: "'{note}' can't be a note here" }
    }
  }

  ending
}

fn Grammar.add_exception(edit self, cells: [Str]) {
  [typed, notes] = cells else fail BadRow { reason: "write noun | notes" }
  word = parse_word(typed)
  if @exceptions.has(word) { fail BadRow { reason: "'{typed}' has a row already" } }

  var exception = Exception {}
  for note in notes_in(notes) {
    if note is "front" | "back" and exception.is_front is none {
      exception.is_front = note == "front"
    } else if note.strip_suffix("-") is some(stem) and exception.bound_stem is none {
      exception.bound_stem = parse_word(stem)
    } else if note.strip_prefix("compound of ") is some(base) and exception.compound is none {
      possessive = @possessives.first_where(ending => ending.ends_compounds)
        else fail BadRow { reason: "no possessive above has the note 'ends compounds'" }
      exception.compound = Compound { base: parse_word(base), possessive }
    } else {
      fail BadRow { reason: "'{note}' can't be a note here" }
    }
  }

  @exceptions[word] = exception

  // A compound is rebuilt from its base, so a wrong base would misspell every form of it.
  rebuilt = Noun(word, self).inflect(Analysis {}).spelling
  if rebuilt != word {
    fail BadRow { reason: "that makes '{Text.from_chars(rebuilt)}'" }
  }
}

fn parse_word(text: Str) -> Word {
  noun.parse_word(text) catch problem { fail BadRow { reason: "'{text}' {problem.message}" } }
}

fn notes_in(cell: Str) -> List<Str> {
  cell.split(',').map(note => unicode.trim(note)).filter(note => not note.is_empty())
}

fn parse_pattern(text: Str) -> Pattern {
  pattern.parse(text) else fail BadRow { reason: "'{text}' isn't an ending like lAr or (y)I" }
}
