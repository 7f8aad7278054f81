import ./grammar

pub const standard = grammar.parse(grammar.standard_text) catch _ { panic("it has a mistake") }

// The standard table's endings before it had -ki and "to be".
pub const earlier_table = """
  [plural]
  plural         | lAr
  [possessive]
  my             | (I)m
  your           | (I)n
  his, her, its  | (s)I   | takes n, ends compounds
  our            | (I)mIz
  your (plural)  | (I)nIz
  their          | lArI   | takes n, not after plural
  [case]
  accusative     | (y)I   | nI
  dative         | (y)A   | nA
  locative       | DA     | nDA
  ablative       | DAn    | nDAn
  genitive       | (n)In
  instrumental   | (y)lA
  """
