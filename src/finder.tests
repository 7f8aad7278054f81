import ./fixtures { standard }

fn readings_of(sought: Str, word: Str) -> List<Text> {
  Finder(Noun(noun.parse_word(sought), standard), standard)
    .readings(noun.parse_word(word))
    .map(reading => reading.analysis.describe())
}

test "a word is read as its endings" {
  expect readings_of("ev", "ev") == ["no ending"]
  expect readings_of("ev", "evlerde") == ["plural + locative"]
  expect readings_of("kitap", "kitabımızdan") == ["our + ablative"]
}

test "every reading is found" {
  expect readings_of("ev", "evi") == ["accusative", "his, her, its"]
  expect readings_of("ev", "evleri") == ["their", "plural + accusative", "plural + his, her, its"]
}

test "readings are in the table's order, whichever stem they have" {
  expect readings_of("hat", "hatta") == ["dative", "locative"]
}

test "a word with a letter left over, or a misspelled ending, isn't the noun" {
  expect readings_of("ev", each("evet", "evlat", "evren", "dev", "evlar", "evte")) == []
  expect readings_of("kitap", each("kitab", "kitapı", "kitabda", "kitapçı")) == []
}

test "dotted and dotless i are different letters" {
  expect readings_of("kır", each("kir", "KİR", "kıri")) == []
  expect readings_of("kir", each("kır", "KIR", "KİRI")) == []
  expect readings_of("kır", "KIR") == ["no ending"] and readings_of("kir", "KİR") == ["no ending"]
}

test "-ki follows the locative or the genitive, once, and can take a plural and a case" {
  expect readings_of("ev", "evdeki") == ["locative + relative -ki"]
  expect readings_of("oda", "odasınınkilere")
    == ["his, her, its + genitive + relative -ki + plural + dative"]
  expect readings_of("ev", each("evki", "evdenki", "evdekim", "evdekiye", "evdekindeki")) == []
  expect readings_of("okul", each("okuldakı", "okulunku", "okuldakilar", "okuldakilerne")) == []
}

test "'to be' isn't read after an ending that it can't follow" {
  expect readings_of("ev", "evidir") == ["his, her, its + it is"]
  expect readings_of("ev", "evler") == ["plural"]
  expect readings_of("ev", "evdeler") == ["locative + they are"]
  expect readings_of("ev", "evdekiler") == ["locative + relative -ki + plural"]
  expect readings_of("ev", "evinkiyiz") == ["genitive + relative -ki + we are"]
  expect readings_of("oda", each("odayıdır", "odanınız", "odamlar", "odadırdı")) == []
  expect readings_of("ev", each("evdekinidir", "evdekininiz", "evdır")) == []
}

test "what can follow a case doesn't depend on its name, and -ki can be changed" {
  text = grammar.standard_text
    .replace("locative", "bulunma")
    .replace("accusative", "belirtme")
    .replace("genitive", "ilgi")
    .replace("| ki\n", "| kI\n")
  listed = grammar.parse(text)
  edited = Finder(Noun(noun.parse_word("oda"), listed), listed)
  words = ["odadakı", "odadakına", "odadaki", "odadalar", "odayıdır", "odanınız"]
  expect words.filter(word => not edited.readings(noun.parse_word(word)).is_empty())
    == ["odadakı", "odadakına", "odadalar"]
}
