// What a matched word could become.

// One replacement, and the names of the analyses that give it.
pub data Choice { text: Text, reasons: List<Text> }

pub data Candidate { text: Text, reason: Text }

// Analyses that agree on the replacement become one choice, so they need no question.
pub fn merge(candidates: [Candidate]) -> List<Choice> {
  // Every replacement is offered, once, and nothing else is.
  claim every candidate in candidates {
    any choice in result { choice.text == candidate.text }
  }

  claim every choice in result {
    any candidate in candidates { choice.text == candidate.text }
  }

  claim every i in 0..result.size {
    every j in 0..i { result[i].text != result[j].text }
  }

  var merged = List<Choice>()
  for candidate in candidates {
    if merged.any(choice => choice.text == candidate.text) { continue }
    agreeing = candidates.filter(other => other.text == candidate.text)
    reasons = Set.of(agreeing.map(other => other.reason)).keys()
    merged.push(Choice { text: candidate.text, reasons })
  }

  merged
}
