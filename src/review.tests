import ./fixtures { review_of }

test "only approved words change" {
  var review = review_of("ev", "oda", "Evde  eve\r\n\tevden…")
  expect review.mended() == "Evde  eve\r\n\tevden…"
  expect review.approve(0) and review.approve(2)
  expect review.mended() == "Odada  eve\r\n\todadan…"
}

test "approving all leaves the skipped words, and those that need a choice" {
  var review = review_of("ev", "oda", "evde eve evi")
  review.decide(1, :skipped)
  review.approve_all()
  expect review.mended() == "odada eve evi"
}

test "a word with two replacements changes only when one is chosen" {
  var review = review_of("ev", "oda", "evi")
  expect not review.approve(0) and review.mended() == "evi"
  review.decide(0, :approved(1))
  review.approve_all()
  expect review.mended() == "odası"
}

test "replacing a noun by itself changes nothing" (pieces: List<(Text, u8)>) {
  words = ["ev", "Evler", "EVİNDE", "ev’de", "evet", "ev-aile"]
  text = pieces.map(((filler, pick)) => "{filler} {words[pick % words.size]} ").join("")
  var review = review_of("ev", "ev", text)
  review.approve_all()
  for at in 0..review.size() {
    if review.matches.value[at].is_broken { expect review.approve(at) }
  }

  expect review.mended() == text and review.decisions.all(decision => decision is :approved(0))
}

test "a broken word is approved only by itself" {
  var review = review_of("ev", "oda", "Ev-a")
  review.approve_all()
  expect review.decisions == [:open] and review.approve(0) and review.mended() == "Oda-a"
}

// What may come straight after a word, with a - for any hyphen, and whether that breaks the word.
const sequels = [
  ("-ni", true),
  ("-İz", true),
  ("-ş-", true),
  ("-\n", true),
  ("-\r\n", true),
  ("-\u{2028}", true),
  ("-\x0b", true),
  ("-  \n", true),
  ("\u{200b}-\u{ad}ni", true),
  (",", false),
  ("- ni", false),
  (" -ni", false),
  ("\n-ni", false),
  ("-2", false),
  ("-,", false),
  ("-___", false),
  ("-ʼ", false),
  ("--ni", false),
  ("–ni", false),
]

const phrases = [
  ("ev", "oda"),
  ("EVLERDE", "ODALARDA"),
  ("ev de", "oda da"),
  ("Evde misin", "Odada mısın"),
  ("ev de mi", "oda da mı"),
]

test "approving all changes every word but a broken one" (picks: List<(u8, u8)>) {
  hyphen = each("-", "\u{2010}", "\u{2011}")
  var text = "", expected = ""
  for at, pick in picks {
    (phrase, mended) = phrases[pick.0 % phrases.size]
    ends_text = at == picks.size - 1
    (sequel, breaks) = if ends_text { ("-", true) } else { sequels[pick.1 % sequels.size] }
    var words = mended.words().list()
    if breaks {
      words[words.size - 1] = phrase.words().list()[words.size - 1]
    }

    text.add(" {phrase}{sequel.replace("-", hyphen)}")
    expected.add(" {words.join(" ")}{sequel.replace("-", hyphen)}")
  }

  var review = review_of("ev", "oda", text)
  review.approve_all()
  expect review.mended() == expected and review.size() == picks.size
}
