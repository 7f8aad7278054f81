import ./fixtures { offered, search_for, with_rows }
import ./near_misses

fn not_matched(sought: Str, text: Str) -> List<Text> {
  near_misses.in_text(text, search_for(sought, sought).finder)
}

test "the spec's example" { expect offered("ev", "okul", "evlerde") == "okullarda" }

test "only whole words that the endings account for are matched" {
  expect offered("ev", "okul", "Evet, dev evlat eve gitti; evren evden büyük.")
    == "Evet, dev evlat okula gitti; evren okuldan büyük."
}

test "vowels and consonants change in both the stem and the endings" {
  expect offered("ev", "kitap", "eve evde evim evle") == "kitaba kitapta kitabım kitapla"
  expect offered("ağız", "köprü", "ağza ağızdan ağzımız") == "köprüye köprüden köprümüz"
  expect offered("okul", "saat", "okullarınızdan") == "saatlerinizden"
}

test "analyses that agree make one choice" {
  expect offered("ev", "okul", "evi evin evleri evinde") == "okulu okulun okulları okulunda"
  expect search_for("ev", "okul").run("evi")[0].choices.value[0].reasons
    == ["accusative", "his, her, its"]
}

test "analyses that differ are all offered" {
  expect offered("ev", "oda", "evi evin evinde") == "odayı/odası odanın/odan odanda/odasında"
  expect offered("anaokulu", "ev", "anaokulunda") == "evde/evinde"
  expect offered("ev", "buzdolabı", "ev evde evlerde") == "buzdolabı buzdolabında buzdolaplarında"
}

test "capitals carry over, with the right dots" {
  expect offered("ev", "ip", "Evim EVİM evİM EVim EV") == "İpim İPİM ipİM İPim İP"
  expect offered("ip", "ışık", "İpte İPİM Ip IP ıp") == "Işıkta IŞIĞIM Ip IP ıp"
  expect offered("ev", "soyadı", "EV Ev") == "SOYADI Soyadı"
}

test "each ending keeps its own capitals" {
  expect offered("ev", "oda", "evlerDE evLERde evE evimizDEN")
    == "odalarDA odaLARda odaYA odamızDAN"
  expect offered("ev", "ev", "EvlE eV e\u{ad}v") == "EvlE eV e\u{ad}v"
}

test "a letter that's stored in two pieces is matched" {
  expect offered("iş", "okul", "I\u{307}s\u{327}te is\u{327}\u{301}") == "Okulda is\u{327}\u{301}"
}

test "each match knows its line" {
  expect search_for("ev", "okul").run("ev\n\nev evde\r\nyok\neve").map(found => found.line_number)
    == [1, 3, 3, 5]
}

test "endings after an apostrophe or a quote are rebuilt, and the stem stays as written" {
  expect offered("Ankara", "İzmir", "Ankara'da Ankara’ya ANKARA'dan")
    == "İzmir'de İzmir’e İZMİR'den"
  expect offered("Ali", "Burak", "Ali'ye Aliler") == "Burak'a Buraklar"
  expect offered("Ayşe", "Kemal", "Ayşe'yle") == "Kemal'le"
  expect offered("okul", "ev", "Atatürk Okulu'nda “okul”da") == "Atatürk Evi'nde “ev”de"
}

test "an apostrophe doesn't hide letters that no ending accounts for" {
  text = "Ankara'dakı Ankara'lı Ankara'de Ank'ara Ankara'm'da"
  expect offered("Ankara", "İzmir", text) == text
}

test "what's set apart from a word isn't mended, and a quote between letters joins two words" {
  expect offered("ev", "okul", "“Ev” mi? **ev**de, öd-ev, Annem\"evde kal\" dedi.")
    == "“Okul” mi? **okul**de, öd-okul, Annem\"evde kal\" dedi."
  expect offered("Ankara", "İzmir", "Ankara' da") == "İzmir' da"
}

test "a name that replaces a common noun gets a capital and an apostrophe" {
  expect offered("şehir", "Zonguldak", "şehir şehre şehirlerde ŞEHİRDE")
    == "Zonguldak Zonguldak'a Zonguldaklarda ZONGULDAK'TA"
  expect offered("şehir", "Kocaeli", "şehre") == "Kocaeli'ne"
}

test "a common noun that replaces a name loses them" {
  expect offered("Ali", "çocuk", "Ali'ye sor. Dün Ali'ye, “Ali”ye sordum.")
    == "Çocuğa sor. Dün çocuğa, “Çocuk”a sordum."
}

test "an apostrophe or a quote doesn't split a compound" {
  expect offered("şehir", "Kocaeli", "şehri şehrimizde şehrinde")
    == "Kocaeli'ni/Kocaeli Kocaelimizde Kocaelinde/Kocaeli'nde"
  expect offered("Ankara", "Kocaeli", "Ankara'mız Ankara'sında") == "Kocaelimiz Kocaeli'nde"
  expect offered("ev", "buzdolabı", "“ev”ler “ev”imde “ev”de")
    == "“buzdolapları” “buzdolabım”da “buzdolabı”nda"
}

test "a name's plural loses a common noun's apostrophe, but not its quote" {
  expect offered("ev", "Ahmet", "ev'ler evler'de “ev”ler") == "Ahmetler Ahmetlerde “Ahmet”ler"
}

test "a noun of one letter loses a name's capital too" {
  expect offered("Ali", "o", "Dün Ali ve ALİ") == "Dün o ve O"
}

test "a search ignores the capitals that the noun is typed in" {
  expect offered("Deniz", "Irmak", "Deniz'e denize") == "Irmak'a ırmağa"
  expect offered("EV", each("okul", "OKUL"), "Dün Evde evde") == "Dün Okulda okulda"
  expect offered(each("şehir", "ŞEHİR"), "Ankara", "şehirde") == "Ankara'da"
}

test "a circumflex makes another letter, and q, w and x are letters" {
  expect offered("kâğıt", "ev", "kâğıda kağıda KÂĞIT") == "eve kağıda EV"
  expect offered("kağıt", "ev", "kâğıda kağıda") == "kâğıda eve"
  expect offered("Qwerty", "Linux", "Qwerty'de") == "Linux'ta"
}

test "a changed word has no soft hyphen, and no letter in two pieces" {
  expect offered("göz", "gül", "go\u{308}\u{ad}zu\u{308}m") == "gülüm"
}

test "words that only begin like the noun are listed" {
  expect not_matched("kitap", "kitapçı kitabı kitapçı kit Kitabevi kıtapçı")
    == ["kitapçı", "Kitabevi"]
}

test "each kind of row that a teacher adds is used" {
  rows = """
    şerit | şerid-
    kristal | front
    huzurevi | compound of huzurev
    madensuyu | compound of madensu, madensuy-
    twitter | back
    """
  (word, expected) = each(
    ("şerit", "şeridim şeritlerde"),
    ("kristal", "kristalim kristallerde"),
    ("huzurevi", "huzurevim/huzureviyim huzurevlerinde"),
    ("madensuyu", "madensuyum/madensuyuyum madensularında"),
    ("Twitter", "Twitter'ım Twitterlarda"),
  )
  expect offered("ev", word, "evim evlerde", with_rows(rows)) == expected
}

test "a character that can't be seen neither hides a word nor splits one" {
  expect offered("ev", "okul", "✔\u{fe0f}Evde") == "✔\u{fe0f}Okulda"
  expect offered("ev", "okul", "ev\u{200b}lat ev\u{200e}lerde") == "ev\u{200b}lat okullarda"
}

test "an i with a separate dot is a dotted i" {
  expect offered("iş", "okul", "i\u{307}şte") == "okulda"
}

// A soft hyphen, spaces and joiners of no width, marks of direction, and an emoji's selectors.
const unseen =
  "\u{ad}\u{200b}\u{200c}\u{200d}\u{2060}\u{feff}\u{200e}\u{202c}\u{2069}\u{fe0e}\u{fe0f}"

test "texts that look the same are mended the same" {
  text = "İşte ✔işlerde, işçi “iş”i iş'e giriş iş2 ış."
  expected = "Okulda ✔okullarda, işçi “okul”u okul'a giriş iş2 ış."
  decomposed = unicode.nfd(text)
  chars = each(Text(text), decomposed, decomposed.replace("i", "i\u{307}")).char_list()
  for extra in unseen.chars {
    for at in 0..=chars.size {
      if chars.get(at) is some('\u{300}'..='\u{36f}') { continue }  // That's inside a letter.
      mended = offered("iş", "okul", Text.from_chars(chars[..at] + [extra] + chars[at..]))
      expect unicode.nfc(mended.replace("{extra}", "").replace("i\u{307}", "i")) == expected
    }
  }
}

test "what can't be seen beside a word is kept" {
  for extra in unseen.chars {
    expect offered("ev", "okul", "{extra}eve{extra}") == "{extra}okula{extra}"
  }
}

test "a name's capital stays at the start of an item, a quotation or a page" {
  expect offered("Ali", "çocuk", "1- Ali geldi") == "1- Çocuk geldi"
  expect offered("Ali", "çocuk", "(a) Ali (b) Ali") == "(a) Çocuk (b) Çocuk"
  expect offered("Ali", "çocuk", "O, ‘Ali geldi’ dedi") == "O, ‘Çocuk geldi’ dedi"
  expect offered("Ali", "çocuk", "Başlık\x0cAli") == "Başlık\x0cÇocuk"
}

test "a closing single quote isn't dropped as a name's apostrophe" {
  expect offered("Ali", "çocuk", "‘Ali’ye bir ek getir.") == "‘Çocuk’a bir ek getir."
  expect offered("ev", "buzdolabı", "'ev'imde") == "'buzdolabım'da"
}

test "a stressed letter doesn't put a capital in the middle of the new word" {
  expect offered("su", "okul", "suYU suYA SUyu") == "okulU okulA OKULu"
  expect offered("kitap", "bilgisayar", "kitaBI") == "bilgisayarI"
  expect offered("iPhone", "telefon", "iPhone") == "telefon"
  expect offered("oda", "ev", "odamIz odayA") == "evimİz evE"
}

test "the y of su is stressed with its ending" {
  expect offered("su", "oda", "suYa") == "odaYa"
  expect offered("oda", "su", "odaYa odaYA ODAya") == "suYa suYA SUya"
}

test "a name keeps the capitals that it's typed with" {
  expect offered("okul", "ODTÜ", "Okula gitti, okulda okudu. OKULDA")
    == "ODTÜ'ye gitti, ODTÜ'de okudu. ODTÜ'DE"
  expect offered("Ankara", "ODTÜ", "Ankara'da") == "ODTÜ'de"
  expect offered("site", "TikTok", "Siteye gir, sitede ara. SİTEDE")
    == "TikTok'a gir, TikTok'ta ara. TİKTOK'TA"
}

test "two nouns that are typed with Caps Lock on aren't names" {
  expect offered("EV", "OKUL", "Evde, evde, EVDE") == "Okulda, okulda, OKULDA"
  expect offered("O", "OKUL", "Oda, oda, ODA") == "Okulda, okulda, OKULDA"
}

test "a name's own capitals are kept at the start of a sentence, and with the right dots" {
  expect offered(each("ev", "EV"), "iPhone", "Evde, evde, evDE, EVde")
    == "iPhone'de, iPhone'de, iPhone'DE, İPHONE'de"
  expect offered("Ali", "iPad", "Dün Ali'ye") == "Dün iPad'a"
  expect offered("ev", each("İSKI", " I\u{307}SKI "), "evim EVİM")
    == "İSKI'm/İSKI'yım İSKI'M/İSKI'YIM"
}

test "a name's own capitals give way only to a stem that's all capitals" {
  expect offered("TRTspor", "TikTok", "TRTspor'da TRTSPOR'da") == "TikTok'ta TİKTOK'ta"
  expect offered("hak", "TikTok", "HAKkım") == "TİKTOK'um"
  expect offered("o", "TikTok", "O") == "TikTok"
  expect offered("Tiktok", "TikTok", "Tiktok'ta") == "TikTok'ta"
}

test "a name's own capitals are kept where its stem changes" {
  (typed, expected) =
    each(("TikTok", "TikToğa"), ("HAK", "HAKKa"), ("ŞehiR", "ŞehRe"), ("Şehİr", "Şehre"))
  expect offered("Deniz", typed, "denize") == expected
  expect offered("şehir", "KOCAELİ", "şehirde şehrimiz şehirlerde")
    == "KOCAELİ'nde KOCAELİmiz KOCAELlerinde"
}

test "after a mark, a whole compound is found with an ordinary noun's endings too" {
  text = "Kocaeli'de, Kocaeli'ye, Kocaeli'den, Kocaeli'miz, Kocaeli'da, Kocaelide"
  expect offered("Kocaeli", "İzmir", text)
    == "İzmir'de, İzmir'e, İzmir'den, İzmir'imiz, Kocaeli'da, Kocaelide"
  expect not_matched("Kocaeli", text) == ["Kocaeli'da", "Kocaelide"]
  expect offered("Kocaeli", "İzmir", "Kocaeli'nde") == "İzmir'de/İzmiri'nde/İzmir'inde"
  expect offered("buzdolabı", "ev", "“buzdolabı”da buzdolabıda") == "“ev”de buzdolabıda"
}

test "as a replacement, a compound keeps its own endings" {
  expect offered("İzmir", "Kocaeli", "İzmir'de") == "Kocaeli'nde"
  expect offered("Kocaeli", "Kocaeli", "Kocaeli'de") == "Kocaeli'nde"
}

test "endings that suit both a compound and an ordinary noun are named once" {
  expect search_for("Kocaeli", "İzmir").run("Kocaeli'yle")[0].choices.value == [
    Choice { text: "İzmir'le", reasons: ["instrumental"] },
    Choice { text: "İzmiri'yle", reasons: ["his, her, its + instrumental"] },
  ]
}

test "-ki is rebuilt on a name or a compound, and after a quote" {
  expect offered("ev", "Ankara", "evdeki evdekiler EVİNKİ")
    == "Ankara'daki Ankara'dakiler ANKARA'NINKİ"
  expect offered("ev", "Kocaeli", "evdeki evimdeki “ev”imdeki “evde”Kİ")
    == "Kocaeli'ndeki Kocaelimdeki “Kocaelim”deki “Kocaelinde”Kİ"
  expect offered("Kocaeli", "Sinop", "Kocaeli'dekine") == "Sinop'takine"
}

test "-ki and 'to be' are rebuilt to suit the new noun" {
  expect offered("ev", "okul", "Bu bir evdir. Evdeki kedi, evimizdekiler, evdekine, evinki.")
    == "Bu bir okuldur. Okuldaki kedi, okulumuzdakiler, okuldakine, okulunki."
  expect offered("ev", "okul", "Evdeyim, evdeler, evdeydik, evdeyken, evse.")
    == "Okuldayım, okuldalar, okuldaydık, okuldayken, okulsa."
  expect offered("oda", "çocuk", "odadır, odaydı, odayken, odaymış, odayız, odadakilerden")
    == "çocuktur, çocuktu, çocukken, çocukmuş, çocuğuz, çocuktakilerden"
}

test "before 'to be', a stem changes but doesn't drop a vowel" {
  (word, form) = each(
    ("nesil", "nesiliz"),
    ("kayıp", "kayıbız"),
    ("kutup", "kutubuz"),
    ("ufuk", "ufukuz"),
    ("genç", "genciz"),
    ("sır", "sırrız"),
    ("su", "suyuz"),
  )
  expect offered("oda", word, "odayız") == form and offered(word, "oda", form) == "odayız"
  expect offered("nesil", "oda", "neslim nesilim nesliz") == "odam odayım nesliz"
}

test "a stem that keeps its vowel softens as its row does" {
  expect offered("oda", "kayıp", "odayız, odayım, odaya") == "kayıbız, kayıbım, kayba"
  expect offered("oda", "kayıt", "odayız, odayım, odaya") == "kayıdız, kayıdım, kayda"
  expect offered("oda", "vakit", "odayız, odayım, odaya") == "vakitiz, vakitim, vakte"
  expect offered("kayıp", "oda", "kayıbız, kayıpız") == "odayız, kayıpız"
  expect search_for("kayıp", "oda").run("kayıbız, kayıpız").size == 1
}

test "it softens only straight before the vowel of 'to be'" {
  expect offered("oda", "kayıp", "odadır, odaydı, “oda”yız, ODAYIZ")
    == "kayıptır, kayıptı, “kayıp”ız, KAYIBIZ"
  expect not_matched("kayıp", "kayıbız kayıpız kayıba kayıbdır kayıb'ız")
    == ["kayıpız", "kayıba", "kayıbdır", "kayıb'ız"]
}

test "a row that's added decides whether its stem softens before 'to be'" {
  (word, stem, form) =
    each(("nakit", "nakd", "nakidiz"), ("zabıt", "zapt", "zabıtız"), ("içeri", "içer", "içeriyiz"))
  listed = with_rows("{word} | {stem}-")
  expect offered("oda", word, "odayız", listed) == form
  expect search_for(word, "oda", listed).run(form).size == 1
}

test "mI takes lAr" { expect offered("ev", "okul", "evde miler") == "okulda mılar" }

test "a choice with 'to be' comes after those without" {
  expect offered("ev", "oda", "evim, eviniz, evidir, evindeki, evki, evdenki, evdekim, evdır")
    == "odam/odayım, odanız, odasıdır, odandaki/odasındaki, evki, evdenki, evdekim, evdır"
  expect offered("öğretmen", "aşçı", "Ben öğretmenim") == "Ben aşçım/aşçıyım"
}

test "'to be' is rebuilt on a name or a compound, and after a quote" {
  expect offered("şehir", "Ankara", "Bu şehirdir, ŞEHİRDEKİ, şehirdeyiz, şehirdeler, şehirlerdi")
    == "Bu Ankara'dır, ANKARA'DAKİ, Ankara'dayız, Ankara'dalar, Ankaralardı"
  expect offered("Ayşe", "Burak", "Ben Ayşe'yim.") == "Ben Burak'ım."
  expect offered("Ayşe", "çocuk", "Ben Ayşe'yim.") == "Ben çocuğum."
  expect offered("ev", "buzdolabı", "evdeki, evdir, “ev”imdir")
    == "buzdolabındaki, buzdolabıdır, “buzdolabım”dır"
  expect offered("şehir", "Kocaeli", "şehirdir şehridir") == "Kocaeli'dir Kocaeli'dir"
}

test "de and mi are respelled to suit the new word, with their own capitals and spaces" {
  expect offered("okul", "saat", "okul da, okul mu") == "saat de, saat mi"
  expect offered("saat", "okul", "saat de, saat da, saat mı") == "okul da, okul da, okul mı"
  expect offered("Ayşe", "Burak", "Ben Ayşe'yim. Ayşe mi?") == "Ben Burak'ım. Burak mı?"
  expect offered("öğretmen", "aşçı", "öğretmen misin") == "aşçı mısın"
  expect offered("ev", "kız", "ev \u{a0}De\u{202f}mİYdi, EV miSİN")
    == "kız \u{a0}Da\u{202f}mIYdı, KIZ mıSIN"
}

test "each choice has particles that suit it" {
  expect offered("buzdolabı", "okul", "buzdolabıyla mı") == "okulla mı/okuluyla mı"
  expect offered("hat", "okul", "hattı mı") == "okulu mu/okuldu mu"
  expect offered("ev", "oda", "evi de") == "odayı da/odası da"
}

test "a word that isn't a particle of the match stays as it is" {
  expect offered("okul", "oda", "okul de") == "oda de"
  rest = each(
    "\tde",
    "\nde",
    " \r\nde",
    "\u{2003}de",
    ", de",
    "” de",
    " te",
    " dede",
    " de2",
    " MI",
    " mi'dir",
    " da mi",
    " dedir",
  )
  expect offered("ev", "okul", "ev{rest}") == "okul{rest}"
}

test "a word that's itself a match is never a particle" {
  expect offered("müdür", "öğretmen", "müdür müdür") == "öğretmen öğretmen"
  expect offered("müdür", "aşçı", "müdür mü müdür mü") == "aşçı mı aşçı mı"
  expect offered("göz", "aşçı", "göz müdür") == "aşçı mıdır"
}

test "a particle whose letters don't change keeps its bytes, and so do the spaces before one" {
  expect offered("göz", "gül", "göz mu\u{308}\u{ad}sün") == "gül mu\u{308}\u{ad}sün"
  expect offered("göz", "kız", "göz\u{200e} mu\u{308}\u{ad}sün") == "kız\u{200e} mısın"
}

test "a particle that two rows account for is a choice where they differ" {
  listed = grammar.parse("[to be]\nwhile | (y)ken\nwhile, in a dialect | (y)kAn")
  expect offered("ev", "okul", "ev miyken de", listed) == "okul muyken de/okul muykan da"
}

test "a closing single quote stays, whatever the next line has" {
  next = each("‘-de’ ekini yazın.", "Ankara’___ geldim.", "Kesme işaretini (’) unutmayın.")
  expect offered("Ali", "çocuk", "Metinde ‘Ali’yi bulun.\n{next}")
    == "Metinde ‘Çocuk’u bulun.\n{next}"
  expect offered("ev", "buzdolabı", "‘ev’imde\n{next}") == "‘buzdolabım’da\n{next}"
}

test "a single quote of several words loses the mark that closes it before an ending" {
  expect offered("Ali", "çocuk", "‘Küçük Ali’yi okuyun.") == "‘Küçük çocuğu okuyun."
}

test "a later mark with no letter after it opens another quote only after an ordinary space" {
  expect offered("Ali", "çocuk", "‘Ali’yi bulun ‘-de’ yazın.") == "‘Çocuk’u bulun ‘-de’ yazın."
  expect offered("Ali", "çocuk", "‘Ali’yi bulun\t‘-de’ yazın.") == "‘Çocuğu bulun\t‘-de’ yazın."
}

test "the apostrophe of a blank neither closes a quote nor opens one" {
  (text, expected) = each(
    ("Metinde ‘Ali’yi bulun. Ankara'..... geldim.", "Metinde ‘Çocuk’u bulun. Ankara'..... geldim."),
    ("‘Ali’yi ___’da gördüm’ dedi.", "‘Çocuğu ___’da gördüm’ dedi."),
    ("___'Ali'yi", "___'Çocuğu"),
  )
  expect offered("Ali", "çocuk", text) == expected
}

test "three dots aren't a blank" {
  dots = each("...", "…")
  expect offered("Ali", "çocuk", "‘Ali’yi gördüm’{dots}") == "‘Çocuğu gördüm’{dots}"
}

// Worksheets are made of such pieces.
const pieces = [
  " ‘Ali’yi",
  " 'Ali'ye",
  " Ali",
  " de",
  "mi",
  " ",
  "-",
  "‘",
  "’",
  "'",
  "”",
  "(",
  ")",
  ", ",
  " ‘-de’",
]

fn drawn_text(picks: [u8]) -> Text { picks.map(pick => pieces[pick % pieces.size]).join("") }

test "what a word becomes never depends on a later line" (first: List<u8>, later: List<u8>) {
  query = search_for("Ali", "çocuk")
  alone = query.run(drawn_text(first))
  for line_break in ["\n", "\r\n", "\r", "\x0b", "\x0c", "\u{85}", "\u{2028}", "\u{2029}"] {
    expect query.run(drawn_text(first) + line_break + drawn_text(later)).first_items(alone.size)
      == alone
  }
}

test "in telling a quote from an apostrophe, a blank is as good as letters" (runs: List<List<u8>>) {
  query = search_for("Ali", "çocuk")
  text = "{each("‘Ali’yi", "'Ali'yi")} {runs.map(run => drawn_text(run.first_items(2))).join("#")}"
  expected = query.run(text.replace("#", "kır"))[0].choices.value[0].text.words().first()
  for blank in ["_", "___", "....", ".........", "……", "…."] {
    expect query.run(text.replace("#", blank))[0].choices.value[0].text.words().first() == expected
  }
}

test "a stem is guessed only for a noun with no row, and only where a row's would be used" {
  (sought, text, listed) = each(
    ("vakit", "vakdi vakidi vakti", ""),
    ("saat", "saadi saadı", ""),
    ("senet", "sened senedde senedı sened'i senti senedli SENEDİ", "SENEDİ"),
    ("nakit", "nakitsiz nakti nakdiz nakidiz nakdi", "nakti nakidiz nakdi nakitsiz"),
    ("süt", "stü sdü südü", "südü"),
    ("kitap", "kitabı kitbı", ""),
  )
  expect not_matched(sought, text).join(" ") == listed
}

test "a name's capital stays after a note, an item's sign or any opening quote" {
  text = each(
    "1. (10 puan) Ali okula gitti.",
    "Ayşe: (Gülerek) Ali geldi!",
    "[5 puan] (Kolay) Ali nerede?",
    "Örnek → Ali okula gitti.",
    "① Ali geldi   ② Ali gitti",
    "☐ Veli geldi   ☐ Ali geldi",
    "Annem ”Ali geldi” dedi.",
    "Annem „Ali geldi“ dedi.",
  )
  expect offered("Ali", "çocuk", text) == text.replace("Ali", "Çocuk")
}

test "it doesn't stay in mid-sentence after a note, a closing quote or a bare number" {
  text = each(
    "Dün (saat üçte) Ali geldi.",
    "Bu “küçük” Ali geldi.",
    "Sınıfta 2 Ali var.",
    "Soru 1 Ali nereye gitti?",
  )
  expect offered("Ali", "çocuk", text) == text.replace("Ali", "çocuk")
}

test "only a line feed parts a closing parenthesis from its opening one" {
  expect offered("Ali", "çocuk", "Dün (bir\nüç iki) Ali geldi") == "Dün (bir\nüç iki) Çocuk geldi"
  expect offered("Ali", "çocuk", "Dün (bir\x0büç iki) Ali geldi")
    == "Dün (bir\x0büç iki) çocuk geldi"
}

test "only ordinary spaces may come between a label and its dash" {
  expect offered("Ali", "çocuk", "elma 3 - Ali") == "elma 3 - Çocuk"
  expect offered("Ali", "çocuk", "elma 3\u{a0}- Ali") == "elma 3\u{a0}- çocuk"
}
