import ./grammar

pub const standard = grammar.parse(grammar.standard_text) catch _ { panic("it has a mistake") }
