// The tables and searches that many tests share.
import ./grammar { Grammar }
import ./review { Review }
import ./search { Search, Term }

pub const standard = grammar.parse(grammar.standard_text) catch _ { panic("it has a mistake") }

// The standard table's endings before it had -ki and "to be".
pub const earlier_table = """
  [plural]
  plural         | lAr
  [possessive]
  my             | (I)m
  your           | (I)n
  his, her, its  | (s)I   | takes n, ends compounds
  our            | (I)mIz
  your (plural)  | (I)nIz
  their          | lArI   | takes n, not after plural
  [case]
  accusative     | (y)I   | nI
  dative         | (y)A   | nA
  locative       | DA     | nDA
  ablative       | DAn    | nDAn
  genitive       | (n)In
  instrumental   | (y)lA
  """

// Returns the standard table with more rows of exceptions.
pub fn with_rows(rows: Str) -> Grammar { grammar.parse(grammar.standard_text + rows) }

pub fn search_for(sought: Str, replacement: Str, listed: Grammar = standard) -> Search {
  Search(Term(sought), Term(replacement), listed)
}

pub fn review_of(sought: Str, replacement: Str, text: Str) -> Review {
  Review(text, search_for(sought, replacement).run(text))
}

// Returns the text with each match replaced by its choices, which have a / between them.
pub fn offered(sought: Str, replacement: Str, text: Str, listed: Grammar = standard) -> Text {
  var result: Text = text
  for found in reverse search_for(sought, replacement, listed).run(text) {
    result.replace_range(
      found.span.start,
      found.span.end,
      found.choices.value.map(choice => choice.text).join("/"),
    )
  }

  result
}
