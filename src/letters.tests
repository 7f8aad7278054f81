fn recased(word: Str, casing: Casing) -> Text {
  chars = of(word)
  capitals =
    List.filled_by(chars.size, at => casing is :capitals or (casing is :capitalized and at == 0))
  Text.from_chars(with_capitals(chars, capitals))
}

test "the whole alphabet goes to capitals and back" {
  small = "abcçdefgğhıijklmnoöprsştuüvyzâîûqwx"
  capitals = "ABCÇDEFGĞHIİJKLMNOÖPRSŞTUÜVYZÂÎÛQWX"
  expect recased(small, :capitals) == capitals and recased(capitals, :small) == small
  expect of(small).all(letter => is_turkish(letter))
}

test "a first letter keeps its dot, or its lack of one" {
  expect recased("ip", :capitalized) == "İp"
  expect recased("ILIK", :capitalized) == "Ilık"
}

test "an I with a separate dot above it is a dotted İ" {
  expect recased("I\u{307}S\u{327}", :small) == "iş"
}

test "a soft hyphen isn't a letter" { expect of("ev\u{ad}ler") == of("evler") }

test "a word's casing is recognized" {
  expect casing_of(of("ışık")) is :small
  expect casing_of(of("Işık")) is :capitalized
  expect casing_of(of("İP")) is :capitals
  expect casing_of(of("O")) is :capitalized
}
