import ./fixtures { offered, search_for, with_rows }
import ./near_misses { not_matched }

// A soft hyphen, spaces and joiners of no width, marks of direction, and an emoji's selectors.
const unseen =
  "\u{ad}\u{200b}\u{200c}\u{200d}\u{2060}\u{feff}\u{200e}\u{202c}\u{2069}\u{fe0e}\u{fe0f}"

// Finding and rebuilding

test "the spec's example" { expect offered("ev", "okul", "evlerde") == "okullarda" }

test "only whole words that the endings account for are matched" {
  expect offered("ev", "okul", "Evet, dev evlat eve gitti; evren evden büyük.")
    == "Evet, dev evlat okula gitti; evren okuldan büyük."
}

test "vowels and consonants change in both the stem and the endings" {
  expect offered("ev", "kitap", "eve evde evim evle") == "kitaba kitapta kitabım kitapla"
  expect offered("ağız", "köprü", "ağza ağızdan ağzımız") == "köprüye köprüden köprümüz"
  expect offered("okul", "saat", "okullarınızdan") == "saatlerinizden"
}

test "analyses that agree make one choice" {
  expect offered("ev", "okul", "evi evin evleri evinde") == "okulu okulun okulları okulunda"
  expect search_for("ev", "okul").run("evi")[0].choices.value[0].reasons
    == ["accusative", "his, her, its"]
}

test "analyses that differ are all offered" {
  expect offered("ev", "oda", "evi evin evinde") == "odayı/odası odanın/odan odanda/odasında"
  expect offered("anaokulu", "ev", "anaokulunda") == "evde/evinde"
  expect offered("ev", "buzdolabı", "ev evde evlerde") == "buzdolabı buzdolabında buzdolaplarında"
}

test "each match knows its line" {
  expect search_for("ev", "okul").run("ev\n\nev evde\r\nyok\neve").map(found => found.line_number)
    == [1, 3, 3, 5]
}

test "each kind of row that a teacher adds is used" {
  rows = """
    şerit | şerid-
    kristal | front
    huzurevi | compound of huzurev
    madensuyu | compound of madensu, madensuy-
    twitter | back
    """
  (word, expected) = each(
    ("şerit", "şeridim şeritlerde"),
    ("kristal", "kristalim kristallerde"),
    ("huzurevi", "huzurevim/huzureviyim huzurevlerinde"),
    ("madensuyu", "madensuyum/madensuyuyum madensularında"),
    ("Twitter", "Twitter'ım Twitterlarda"),
  )
  expect offered("ev", word, "evim evlerde", with_rows(rows)) == expected
}

// Letters, and characters that can't be seen

test "a circumflex makes another letter, and q, w and x are letters" {
  expect offered("kâğıt", "ev", "kâğıda kağıda KÂĞIT") == "eve kağıda EV"
  expect offered("kağıt", "ev", "kâğıda kağıda") == "kâğıda eve"
  expect offered("Qwerty", "Linux", "Qwerty'de") == "Linux'ta"
}

test "a letter that's stored in two pieces is matched" {
  expect offered("iş", "okul", "I\u{307}s\u{327}te is\u{327}\u{301}") == "Okulda is\u{327}\u{301}"
}

test "an i with a separate dot is a dotted i" {
  expect offered("iş", "okul", "i\u{307}şte") == "okulda"
}

test "a character that can't be seen neither hides a word nor splits one" {
  expect offered("ev", "okul", "✔\u{fe0f}Evde") == "✔\u{fe0f}Okulda"
  expect offered("ev", "okul", "ev\u{200b}lat ev\u{200e}lerde") == "ev\u{200b}lat okullarda"
}

test "what can't be seen beside a word is kept" {
  for extra in unseen.chars {
    expect offered("ev", "okul", "{extra}eve{extra}") == "{extra}okula{extra}"
  }
}

test "a changed word has no soft hyphen, and no letter in two pieces" {
  expect offered("göz", "gül", "go\u{308}\u{ad}zu\u{308}m") == "gülüm"
}

test "texts that look the same are mended the same" {
  text = "İşte ✔işlerde, işçi “iş”i iş'e giriş iş2 ış."
  expected = "Okulda ✔okullarda, işçi “okul”u okul'a giriş iş2 ış."
  decomposed = unicode.nfd(text)
  chars = each(Text(text), decomposed, decomposed.replace("i", "i\u{307}")).char_list()
  for extra in unseen.chars {
    for at in 0..=chars.size {
      if chars.get(at) is some('\u{300}'..='\u{36f}') { continue }  // That's inside a letter.
      mended = offered("iş", "okul", Text.from_chars(chars[..at] + [extra] + chars[at..]))
      expect unicode.nfc(mended.replace("{extra}", "").replace("i\u{307}", "i")) == expected
    }
  }
}

// Apostrophes and quotes

test "endings after an apostrophe or a quote are rebuilt, and the stem stays as written" {
  expect offered("Ankara", "İzmir", "Ankara'da Ankara’ya ANKARA'dan")
    == "İzmir'de İzmir’e İZMİR'den"
  expect offered("Ali", "Burak", "Ali'ye Aliler") == "Burak'a Buraklar"
  expect offered("Ayşe", "Kemal", "Ayşe'yle") == "Kemal'le"
  expect offered("okul", "ev", "Atatürk Okulu'nda “okul”da") == "Atatürk Evi'nde “ev”de"
}

test "an apostrophe doesn't hide letters that no ending accounts for" {
  text = "Ankara'dakı Ankara'lı Ankara'de Ank'ara Ankara'm'da"
  expect offered("Ankara", "İzmir", text) == text
}

test "what's set apart from a word isn't mended, and a quote between letters joins two words" {
  expect offered("ev", "okul", "“Ev” mi? **ev**de, öd-ev, Annem\"evde kal\" dedi.")
    == "“Okul” mi? **okul**de, öd-okul, Annem\"evde kal\" dedi."
  expect offered("Ankara", "İzmir", "Ankara' da") == "İzmir' da"
}

// Compounds

test "after a mark, a whole compound is found with an ordinary noun's endings too" {
  text = "Kocaeli'de, Kocaeli'ye, Kocaeli'den, Kocaeli'miz, Kocaeli'da, Kocaelide"
  expect offered("Kocaeli", "İzmir", text)
    == "İzmir'de, İzmir'e, İzmir'den, İzmir'imiz, Kocaeli'da, Kocaelide"
  expect not_matched("Kocaeli", text) == ["Kocaeli'da", "Kocaelide"]
  expect offered("Kocaeli", "İzmir", "Kocaeli'nde") == "İzmir'de/İzmiri'nde/İzmir'inde"
  expect offered("buzdolabı", "ev", "“buzdolabı”da buzdolabıda") == "“ev”de buzdolabıda"
}

test "endings that suit both a compound and an ordinary noun are named once" {
  expect search_for("Kocaeli", "İzmir").run("Kocaeli'yle")[0].choices.value == [
    Choice { text: "İzmir'le", reasons: ["instrumental"] },
    Choice { text: "İzmiri'yle", reasons: ["his, her, its + instrumental"] },
  ]
}

test "as a replacement, a compound keeps its own endings" {
  expect offered("İzmir", "Kocaeli", "İzmir'de") == "Kocaeli'nde"
  expect offered("Kocaeli", "Kocaeli", "Kocaeli'de") == "Kocaeli'nde"
}

test "an apostrophe or a quote doesn't split a compound" {
  expect offered("şehir", "Kocaeli", "şehri şehrimizde şehrinde")
    == "Kocaeli'ni/Kocaeli Kocaelimizde Kocaelinde/Kocaeli'nde"
  expect offered("Ankara", "Kocaeli", "Ankara'mız Ankara'sında") == "Kocaelimiz Kocaeli'nde"
  expect offered("ev", "buzdolabı", "“ev”ler “ev”imde “ev”de")
    == "“buzdolapları” “buzdolabım”da “buzdolabı”nda"
}

// -ki and "to be"

test "-ki and 'to be' are rebuilt to suit the new noun" {
  expect offered("ev", "okul", "Bu bir evdir. Evdeki kedi, evimizdekiler, evdekine, evinki.")
    == "Bu bir okuldur. Okuldaki kedi, okulumuzdakiler, okuldakine, okulunki."
  expect offered("ev", "okul", "Evdeyim, evdeler, evdeydik, evdeyken, evse.")
    == "Okuldayım, okuldalar, okuldaydık, okuldayken, okulsa."
  expect offered("oda", "çocuk", "odadır, odaydı, odayken, odaymış, odayız, odadakilerden")
    == "çocuktur, çocuktu, çocukken, çocukmuş, çocuğuz, çocuktakilerden"
}

test "-ki is rebuilt on a name or a compound, and after a quote" {
  expect offered("ev", "Ankara", "evdeki evdekiler EVİNKİ")
    == "Ankara'daki Ankara'dakiler ANKARA'NINKİ"
  expect offered("ev", "Kocaeli", "evdeki evimdeki “ev”imdeki “evde”Kİ")
    == "Kocaeli'ndeki Kocaelimdeki “Kocaelim”deki “Kocaelinde”Kİ"
  expect offered("Kocaeli", "Sinop", "Kocaeli'dekine") == "Sinop'takine"
}

test "'to be' is rebuilt on a name or a compound, and after a quote" {
  expect offered("şehir", "Ankara", "Bu şehirdir, ŞEHİRDEKİ, şehirdeyiz, şehirdeler, şehirlerdi")
    == "Bu Ankara'dır, ANKARA'DAKİ, Ankara'dayız, Ankara'dalar, Ankaralardı"
  expect offered("Ayşe", "Burak", "Ben Ayşe'yim.") == "Ben Burak'ım."
  expect offered("Ayşe", "çocuk", "Ben Ayşe'yim.") == "Ben çocuğum."
  expect offered("ev", "buzdolabı", "evdeki, evdir, “ev”imdir")
    == "buzdolabındaki, buzdolabıdır, “buzdolabım”dır"
  expect offered("şehir", "Kocaeli", "şehirdir şehridir") == "Kocaeli'dir Kocaeli'dir"
}

test "a choice with 'to be' comes after those without" {
  expect offered("ev", "oda", "evim, eviniz, evidir, evindeki, evki, evdenki, evdekim, evdır")
    == "odam/odayım, odanız, odasıdır, odandaki/odasındaki, evki, evdenki, evdekim, evdır"
  expect offered("öğretmen", "aşçı", "Ben öğretmenim") == "Ben aşçım/aşçıyım"
}

test "before 'to be', a stem changes but doesn't drop a vowel" {
  (word, form) = each(
    ("nesil", "nesiliz"),
    ("kayıp", "kayıbız"),
    ("kutup", "kutubuz"),
    ("ufuk", "ufukuz"),
    ("genç", "genciz"),
    ("sır", "sırrız"),
    ("su", "suyuz"),
  )
  expect offered("oda", word, "odayız") == form and offered(word, "oda", form) == "odayız"
  expect offered("nesil", "oda", "neslim nesilim nesliz") == "odam odayım nesliz"
}

test "a stem that keeps its vowel softens as its row does" {
  expect offered("oda", "kayıp", "odayız, odayım, odaya") == "kayıbız, kayıbım, kayba"
  expect offered("oda", "kayıt", "odayız, odayım, odaya") == "kayıdız, kayıdım, kayda"
  expect offered("oda", "vakit", "odayız, odayım, odaya") == "vakitiz, vakitim, vakte"
  expect offered("kayıp", "oda", "kayıbız, kayıpız") == "odayız, kayıpız"
  expect search_for("kayıp", "oda").run("kayıbız, kayıpız").size == 1
}

test "a stem that keeps its vowel softens only straight before the vowel of 'to be'" {
  expect offered("oda", "kayıp", "odadır, odaydı, “oda”yız, ODAYIZ")
    == "kayıptır, kayıptı, “kayıp”ız, KAYIBIZ"
  expect not_matched("kayıp", "kayıbız kayıpız kayıba kayıbdır kayıb'ız")
    == ["kayıpız", "kayıba", "kayıbdır", "kayıb'ız"]
}

test "a row that's added decides whether its stem softens before 'to be'" {
  (word, stem, form) =
    each(("nakit", "nakd", "nakidiz"), ("zabıt", "zapt", "zabıtız"), ("içeri", "içer", "içeriyiz"))
  listed = with_rows("{word} | {stem}-")
  expect offered("oda", word, "odayız", listed) == form
  expect search_for(word, "oda", listed).run(form).size == 1
}
