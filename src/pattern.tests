fn attached(word: Str, patterns: [Str]) -> Text {
  var spelled = letters.of(word)
  last_vowel = spelled.filter_map(letter => vowel(letter)).last() else panic("it has no vowel")
  var sound = Sound { last_letter: spelled[spelled.size - 1], last_vowel }
  for text in patterns {
    spelled.extend((parse(text) else panic("bad pattern")).spell(edit sound))
  }

  Text.from_chars(spelled)
}

test "vowels follow the last vowel" {
  words = ["dal", "kız", "ev", "diş", "kol", "tuz", "göz", "gül"]
  expect words.map(word => attached(word, ["(y)I"])).join(" ")
    == "dalı kızı evi dişi kolu tuzu gözü gülü"
  expect words.map(word => attached(word, ["(y)A"])).join(" ")
    == "dala kıza eve dişe kola tuza göze güle"
}

test "each ending follows the one before it" {
  expect attached("göz", ["lAr", "(I)mIz", "DAn"]) == "gözlerimizden"
  expect attached("okul", ["DAki", "(y)I"]) == "okuldakiyi"
}

test "D and C harden after a voiceless consonant" {
  expect attached("sınıf", ["DA"]) == "sınıfta" and attached("okul", ["DA"]) == "okulda"
  expect attached("türk", ["CA"]) == "türkçe" and attached("alman", ["CA"]) == "almanca"
}

test "D suits every last letter of the alphabet" {
  hard = "saç sınıf sabah ok top iraq ders kuş at linux"
  soft = "oda web hac ad dede org dağ arı kedi garaj okul cam gün radyo banliyö yer kutu ütü ev "
    + "show köy göz imlâ millî sû"
  for word in hard.words() { expect attached(word, ["D"]) == "{word}t" }
  for word in soft.words() { expect attached(word, ["D"]) == "{word}d" }
}

test "a letter in parentheses keeps vowels, or consonants, apart" {
  expect attached("oda", ["(s)I"]) == "odası" and attached("ev", ["(s)I"]) == "evi"
  expect attached("oda", ["(I)m"]) == "odam" and attached("ev", ["(I)m"]) == "evim"
  expect attached("oda", ["(y)lA"]) == "odayla" and attached("ev", ["(y)lA"]) == "evle"
}

test "what isn't a pattern is refused" {
  expect parse(each("", "(y)", "(yA", "l(A)r", "LAR", "lİ", "-lAr", "(1)A", "lAr DA")) is none
}
