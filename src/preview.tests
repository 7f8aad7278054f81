import ./fixtures { review_of }

const reach = 100

fn Context.shown(self) -> Text { "{@before}_{@after}" }

test "a match is shown in its own sentence" {
  review = review_of("ev", "okul", "Başlık\nGeldik. “Bu ev kimin?” dedi. Evde kal!.. Eve\r\ngit")
  expect as_written(review, 0, reach).shown() == "“Bu _ kimin?”"
  expect as_written(review, 1, reach).shown() == "_ kal!.."
  expect as_written(review, 2, reach).shown() == "_"
}

test "the dot of a number doesn't end a sentence" {
  expect as_written(review_of("ev", "okul", "Saat 8.30'da 3. eve git."), 0, reach).shown()
    == "Saat 8.30'da 3. _ git."
}

test "the new sentence has the other approved changes" {
  var review = review_of("ev", "okul", "Evden eve, evle evde.")
  review.approve_all()
  review.decide(2, :skipped)
  expect as_written(review, 1, reach).shown() == "Evden _, evle evde."
  expect as_approved(review, 1, reach).shown() == "Okuldan _, evle okulda."
}

test "a very long sentence is cut between words" {
  context =
    as_written(review_of("ev", "okul", "{"ışık ".repeat(100)}ev{" çiçek".repeat(100)}"), 0, reach)
  expect context.before.starts_with("…ışık ") and context.after.ends_with(" çiçek…")
  expect context.shown().size < 300
}

test "the context is always the text around the word" (before: Text, after: Text) {
  text = "{before} ev {after}"
  review = review_of("ev", "okul", text)
  for at in 0..review.size() {
    context = as_written(review, at, reach)
    expect text.contains(
      context.before.trim_prefix("…") + review.original(at) + context.after.trim_suffix("…")
    )
  }
}

test "a cut never parts another match from its particles" {
  var review = review_of("ev", "okul", "ev de mi, ".repeat(21))
  review.approve_all()
  context = as_approved(review, 10, each(0..40))
  expect context.shown().replace("okul da mı", "").chars.all(c => c is '_' | ',' | ' ' | '…')
}
