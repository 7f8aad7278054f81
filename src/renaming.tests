import ./fixtures { offered }

test "a search ignores the capitals that the noun is typed in" {
  expect offered("Deniz", "Irmak", "Deniz'e denize") == "Irmak'a ırmağa"
  expect offered("EV", each("okul", "OKUL"), "Dün Evde evde") == "Dün Okulda okulda"
  expect offered(each("şehir", "ŞEHİR"), "Ankara", "şehirde") == "Ankara'da"
}

test "a name that replaces a common noun gets a capital and an apostrophe" {
  expect offered("şehir", "Zonguldak", "şehir şehre şehirlerde ŞEHİRDE")
    == "Zonguldak Zonguldak'a Zonguldaklarda ZONGULDAK'TA"
  expect offered("şehir", "Kocaeli", "şehre") == "Kocaeli'ne"
}

test "a name's plural loses a common noun's apostrophe, but not its quote" {
  expect offered("ev", "Ahmet", "ev'ler evler'de “ev”ler") == "Ahmetler Ahmetlerde “Ahmet”ler"
}

test "a common noun that replaces a name loses its capital and its apostrophe" {
  expect offered("Ali", "çocuk", "Ali'ye sor. Dün Ali'ye, “Ali”ye sordum.")
    == "Çocuğa sor. Dün çocuğa, “Çocuk”a sordum."
}

test "a noun of one letter loses a name's capital" {
  expect offered("Ali", "o", "Dün Ali ve ALİ") == "Dün o ve O"
}
