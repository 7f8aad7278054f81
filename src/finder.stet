// Recognizes a noun under its endings.
//
// It doesn't strip endings from a word. It writes out every form that the table allows, and
// compares whole words with those, so finding and rebuilding can't disagree about the grammar.
import ./grammar { Grammar }
import ./noun { Analysis, Form, Noun }

// One way to read a word.
pub data Reading { analysis: Analysis, form: Form }

pub type Finder { pub readonly noun: Noun, pub readonly forms: List<Reading> }
  claim every reading in @forms { reading.form == @noun.inflect(reading.analysis) }
  claim every reading in @forms {
    reading.form.spelling == @noun.spelling_with(reading.analysis)
  }

pub fn Finder.new(sought: Noun, grammar: Grammar) -> Finder {
  claim result.noun == sought
  claim result.forms.map(reading => reading.analysis) == noun.analyses(grammar)

  forms =
    noun.analyses(grammar).map(analysis => Reading { analysis, form: sought.inflect(analysis) })
  Finder { noun: sought, forms }
}

// Returns every way to read a word, given in small letters, as the noun and its endings.
pub fn Finder.readings(self, word: [Char]) -> List<Reading> {
  // The stem and endings account for every letter.
  claim every reading in result {
    @forms.has(reading) and @noun.inflect(reading.analysis).spelling == word
  }

  // No reading is missed.
  claim every reading in @forms {
    if @noun.inflect(reading.analysis).spelling == word { result.has(reading) }
  }

  @forms.filter(reading => reading.form.spelling == word)
}
