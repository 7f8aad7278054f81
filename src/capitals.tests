import ./fixtures { offered }

// A common noun's capitals

test "capitals carry over, with the right dots" {
  expect offered("ev", "ip", "Evim EVİM evİM EVim EV") == "İpim İPİM ipİM İPim İP"
  expect offered("ip", "ışık", "İpte İPİM Ip IP ıp") == "Işıkta IŞIĞIM Ip IP ıp"
  expect offered("ev", "soyadı", "EV Ev") == "SOYADI Soyadı"
}

test "each ending keeps its own capitals" {
  expect offered("ev", "oda", "evlerDE evLERde evE evimizDEN")
    == "odalarDA odaLARda odaYA odamızDAN"
  expect offered("ev", "ev", "EvlE eV e\u{ad}v") == "EvlE eV e\u{ad}v"
}

test "a stressed letter doesn't put a capital in the middle of the new word" {
  expect offered("su", "okul", "suYU suYA SUyu") == "okulU okulA OKULu"
  expect offered("kitap", "bilgisayar", "kitaBI") == "bilgisayarI"
  expect offered("iPhone", "telefon", "iPhone") == "telefon"
  expect offered("oda", "ev", "odamIz odayA") == "evimİz evE"
}

test "the y of su is stressed with its ending" {
  expect offered("su", "oda", "suYa") == "odaYa"
  expect offered("oda", "su", "odaYa odaYA ODAya") == "suYa suYA SUya"
}

// A name with capitals of its own

test "a name keeps the capitals that it's typed with" {
  expect offered("okul", "ODTÜ", "Okula gitti, okulda okudu. OKULDA")
    == "ODTÜ'ye gitti, ODTÜ'de okudu. ODTÜ'DE"
  expect offered("Ankara", "ODTÜ", "Ankara'da") == "ODTÜ'de"
  expect offered("site", "TikTok", "Siteye gir, sitede ara. SİTEDE")
    == "TikTok'a gir, TikTok'ta ara. TİKTOK'TA"
}

test "two nouns that are typed with Caps Lock on aren't names" {
  expect offered("EV", "OKUL", "Evde, evde, EVDE") == "Okulda, okulda, OKULDA"
  expect offered("O", "OKUL", "Oda, oda, ODA") == "Okulda, okulda, OKULDA"
}

test "a name's own capitals are kept at the start of a sentence, and with the right dots" {
  expect offered(each("ev", "EV"), "iPhone", "Evde, evde, evDE, EVde")
    == "iPhone'de, iPhone'de, iPhone'DE, İPHONE'de"
  expect offered("Ali", "iPad", "Dün Ali'ye") == "Dün iPad'a"
  expect offered("ev", each("İSKI", " I\u{307}SKI "), "evim EVİM")
    == "İSKI'm/İSKI'yım İSKI'M/İSKI'YIM"
}

test "a name's own capitals give way only to a stem that's all capitals" {
  expect offered("TRTspor", "TikTok", "TRTspor'da TRTSPOR'da") == "TikTok'ta TİKTOK'ta"
  expect offered("hak", "TikTok", "HAKkım") == "TİKTOK'um"
  expect offered("o", "TikTok", "O") == "TikTok"
  expect offered("Tiktok", "TikTok", "Tiktok'ta") == "TikTok'ta"
}

test "a name's own capitals are kept where its stem changes" {
  (typed, expected) =
    each(("TikTok", "TikToğa"), ("HAK", "HAKKa"), ("ŞehiR", "ŞehRe"), ("Şehİr", "Şehre"))
  expect offered("Deniz", typed, "denize") == expected
  expect offered("şehir", "KOCAELİ", "şehirde şehrimiz şehirlerde")
    == "KOCAELİ'nde KOCAELİmiz KOCAELlerinde"
}
