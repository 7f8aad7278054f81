import ./fixtures { standard }
import ./search { Search, Term }

fn review_of(text: Str) -> Review {
  Review(text, Search(Term("ev"), Term("oda"), standard).run(text))
}

test "only approved words change" {
  var review = review_of("Evde  eve\r\n\tevden…")
  expect review.mended() == "Evde  eve\r\n\tevden…"
  expect review.approve(0) and review.approve(2)
  expect review.mended() == "Odada  eve\r\n\todadan…"
}

test "approving all leaves the skipped words, and those that need a choice" {
  var review = review_of("evde eve evi")
  review.decide(1, :skipped)
  review.approve_all()
  expect review.mended() == "odada eve evi"
}

test "a word with two replacements changes only when one is chosen" {
  var review = review_of("evi")
  expect not review.approve(0) and review.mended() == "evi"
  review.decide(0, :approved(1))
  review.approve_all()
  expect review.mended() == "odası"
}

test "replacing a noun by itself changes nothing" (pieces: List<(Text, u8)>) {
  words = ["ev", "Evler", "EVİNDE", "ev’de", "evet"]
  text = pieces.map(((filler, pick)) => "{filler} {words[pick % words.size]} ").join("")
  var review = Review(text, Search(Term("ev"), Term("ev"), standard).run(text))
  review.approve_all()
  expect review.mended() == text and review.decisions.all(decision => decision is :approved(0))
}
