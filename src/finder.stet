// Recognizes a noun under its endings.
//
// It doesn't strip endings from a word. It writes out every form that the table allows, and
// compares whole words with those, so finding and rebuilding can't disagree about the grammar.
import ./grammar { Grammar }
import ./noun { Analysis, Form, Noun }

// One way to read a word. Its noun is the one that's sought, which may have been taken whole.
pub data Reading { noun: Noun, analysis: Analysis, form: Form }

pub type Finder { pub readonly noun: Noun, pub readonly forms: List<Reading> }
  claim every reading in @forms { reading.form == reading.noun.inflect(reading.analysis) }
  claim every reading in @forms {
    reading.form.spelling == reading.noun.spelling_with(reading.analysis)
  }

pub fn Finder.new(sought: Noun, grammar: Grammar) -> Finder {
  claim result.noun == sought
  claim result.has_just_the_forms_in(grammar)

  analyses = noun.analyses(grammar)
  var forms = forms_of(sought, analyses)
  if sought.taken_whole() is some(whole) {
    forms += forms_of(whole, analyses.filter(analysis => analysis.has_mark_after_stem()))
  }

  Finder { noun: sought, forms }
}

fn forms_of(inflected: Noun, analyses: [Analysis]) -> List<Reading> {
  analyses.map(analysis => Reading { noun: inflected, analysis, form: inflected.inflect(analysis) })
}

// It has each form of its noun that the table allows, and no other.
pub spec fn Finder.has_just_the_forms_in(self, grammar: Grammar) -> Bool {
  has_no_other = every reading in @forms {
    reading.analysis.is_allowed_by(grammar) and @noun.can_be_read_as(reading.noun, reading.analysis)
  }

  has_no_other and every other: Noun {
    every analysis: Analysis {
      if analysis.is_allowed_by(grammar) and @noun.can_be_read_as(other, analysis) {
        any reading in @forms { reading.noun == other and reading.analysis == analysis }
      }
    }
  }
}

// Returns every way to read a word, given in small letters, as the noun and its endings.
pub fn Finder.readings(self, word: [Char]) -> List<Reading> {
  // The stem and endings account for every letter.
  claim every reading in result {
    @forms.has(reading) and reading.noun.inflect(reading.analysis).spelling == word
  }

  // No reading is missed.
  claim every reading in @forms {
    if reading.noun.inflect(reading.analysis).spelling == word { result.has(reading) }
  }

  @forms.filter(reading => reading.form.spelling == word)
}
