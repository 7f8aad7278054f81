// The table of endings, and how it's read from the text that the teacher edits. endings.txt is the
// table that she starts with, and explains the format.
import unicode
import ./pattern { Pattern }

pub const standard_text: Str = embed "endings.txt"

pub data Ending {
  name: Text,
  pattern: Pattern,
  // For a possessive: a case that follows uses its `after_n`, as in ev-i-nde.
  takes_n: Bool = false,
  // For a possessive that has a plural in it already, so that there's no ev-ler-leri.
  follows_plural: Bool = true,
  after_n: Pattern? = none,
}

pub data Grammar {
  plurals: List<Ending> = [],
  possessives: List<Ending> = [],
  cases: List<Ending> = [],
}

pub data Mistake { line_number: Int, reason: Text }

data BadRow { reason: Text }

type Section = plural | possessive | case

pub fn parse(text: Str) -> Grammar {
  var grammar = Grammar {}, section: Section? = none
  for index, line in text.lines() {
    row = unicode.trim(line.cut('#').0)
    if row.is_empty() { continue }
    {
      if row.starts_with("[") {
        section = parse_heading(row)
      } else {
        current = section else fail BadRow { reason: "begin with a heading, such as [plural]" }
        grammar.add_row(current, row)
      }
    } catch bad {
      fail Mistake { line_number: index + 1, reason: bad.reason }
    }
  }

  grammar
}

fn parse_heading(row: Str) -> Section {
  Section.all.first_where(section => row == "[{section.name}]") else fail BadRow {
    reason: "the headings are {Section.all.map(section => "[{section.name}]").join(", ")}",
  }
}

fn Grammar.add_row(edit self, section: Section, row: Str) {
  cells = row.split('|').map(cell => unicode.trim(cell))
  match section {
    :plural => @plurals.push(parse_ending(section, cells))
    :possessive => @possessives.push(parse_ending(section, cells))
    :case => @cases.push(parse_ending(section, cells))
  }
}

fn parse_ending(section: Section, cells: [Str]) -> Ending {
  if not (2 <= cells.size <= 3) or cells[0].is_empty() {
    fail BadRow { reason: "write name | ending, or name | ending | notes" }
  }

  var ending = Ending { name: cells[0], pattern: parse_pattern(cells[1]) }
  for note in notes_in(cells.get(2) else "") {
    match (section, note) {
      (:possessive, "takes n") => ending.takes_n = true
      (:possessive, "not after plural") => ending.follows_plural = false
      (:case, _) if ending.after_n is none => ending.after_n = parse_pattern(note)
      else => fail BadRow { reason: "'{note}' can't be a note here" }
    }
  }

  ending
}

fn notes_in(cell: Str) -> List<Str> {
  cell.split(',').map(note => unicode.trim(note)).filter(note => not note.is_empty())
}

fn parse_pattern(text: Str) -> Pattern {
  pattern.parse(text) else fail BadRow { reason: "'{text}' isn't an ending like lAr or (y)I" }
}
