// The expected forms are as a Turkish grammar gives them.
import ./fixtures { standard }

// Returns each choice of a plural, a possessive and a case that the table allows.
fn analyses(grammar: Grammar) -> List<Analysis> {
  var all: List<Analysis> = [Analysis {}]
  for slot in [Slot.plural, :possessive, :case] {
    all += all.flat_map(
      each => slot.rows_in(grammar).map(row => each.with_ending(slot, row, false))
    )
  }

  all.filter(each => each.has_endings_in_place())
}

fn form(word: Str, endings: Str) -> Text {
  analysis = analyses(standard).first_where(each => each.describe() == endings)
    else panic("there's no {endings}")
  Text.from_chars(Noun(parse_word(word), standard).inflect(analysis).spelling)
}

// Returns the word in each case, after the endings that `before` names.
fn cases(word: Str, before: Str = "") -> Text {
  standard.cases.map(case => form(word, "{before}{case.name}")).join(" ")
}

fn possessives(word: Str) -> Text {
  standard.possessives.map(possessive => form(word, possessive.name)).join(" ")
}

fn accusatives(words: Str) -> Text {
  words.words().map(word => form(word, "accusative")).join(" ")
}

test "the cases" {
  expect cases("ev") == "evi eve evde evden evin evle"
  expect cases("okul") == "okulu okula okulda okuldan okulun okulla"
  expect cases("köprü") == "köprüyü köprüye köprüde köprüden köprünün köprüyle"
  expect cases("kitap") == "kitabı kitaba kitapta kitaptan kitabın kitapla"
  expect cases("okul", "plural + ") == "okulları okullara okullarda okullardan okulların okullarla"
}

test "the possessives" {
  expect possessives("göz") == "gözüm gözün gözü gözümüz gözünüz gözleri"
  expect possessives("araba") == "arabam araban arabası arabamız arabanız arabaları"
  expect possessives("çocuk") == "çocuğum çocuğun çocuğu çocuğumuz çocuğunuz çocukları"
}

test "a case takes an n after the third person" {
  expect cases("oda", "his, her, its + ") == "odasını odasına odasında odasından odasının odasıyla"
  expect cases("ev", "their + ") == "evlerini evlerine evlerinde evlerinden evlerinin evleriyle"
  expect cases("ev", "my + ") == "evimi evime evimde evimden evimin evimle"
}

test "'their' doesn't double the plural" {
  expect not analyses(standard).any(each => each.describe().starts_with("plural + their"))
  expect analyses(standard).count(each => each.mark_before is none) == (7 + 6) * 7
}

test "a last consonant softens by the usual rules" {
  expect accusatives("ağaç dolap köpek renk çelenk psikolog")
    == "ağacı dolabı köpeği rengi çelengi psikoloğu"
  expect accusatives("saç top ok at park sepet") == "saçı topu oku atı parkı sepeti"
}

test "exceptions change the stem before a vowel, and only there" {
  expect cases("ağız") == "ağzı ağza ağızda ağızdan ağzın ağızla"
  expect cases("su") == "suyu suya suda sudan suyun suyla"
  expect possessives("su") == "suyum suyun suyu suyumuz suyunuz suları"
  expect accusatives("hak kanat cep hukuk vakit kayıp") == "hakkı kanadı cebi hukuku vakti kaybı"
}

test "exceptions take front vowels" {
  expect cases("saat") == "saati saate saatte saatten saatin saatle"
  expect possessives("kalp") == "kalbim kalbin kalbi kalbimiz kalbiniz kalpleri"
  expect accusatives("rol") == "rolü"
}

test "a compound's own possessive gives way to another" {
  expect cases("anaokulu")
    == "anaokulunu anaokuluna anaokulunda anaokulundan anaokulunun anaokuluyla"
  expect form("buzdolabı", "plural + locative") == "buzdolaplarında"
  expect form("buzdolabı", "my + locative") == "buzdolabımda"
}

test "what isn't a noun is refused" {
  expect parse_word("") fails :empty
  expect parse_word(each("büyük ev", "ev2", "ev'", "café")) fails :not_one_word
  expect parse_word("tv") fails :no_vowel
}
