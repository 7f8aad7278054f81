import ./fixtures { search_for }

pub fn not_matched(sought: Str, text: Str) -> List<Text> {
  in_text(text, search_for(sought, sought).finder)
}

test "words that only begin like the noun are listed" {
  expect not_matched("kitap", "kitapçı kitabı kitapçı kit Kitabevi kıtapçı")
    == ["kitapçı", "Kitabevi"]
}

test "a stem is guessed only for a noun with no row, and only where a row's would be used" {
  (sought, text, listed) = each(
    ("vakit", "vakdi vakidi vakti", ""),
    ("saat", "saadi saadı", ""),
    ("senet", "sened senedde senedı sened'i senti senedli SENEDİ", "SENEDİ"),
    ("nakit", "nakitsiz nakti nakdiz nakidiz nakdi", "nakti nakidiz nakdi nakitsiz"),
    ("süt", "stü sdü südü", "südü"),
    ("kitap", "kitabı kitbı", ""),
  )
  expect not_matched(sought, text).join(" ") == listed
}
