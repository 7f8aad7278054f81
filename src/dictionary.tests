// Nouns as a dictionary lists them, each with the form that shows how it's declined. These are
// whole Turkish words, so they don't share the table's notation, or a slip in one of its rows.
import ./declension { Entry }

// Each is followed by its form for "his". Together they have every vowel, every consonant that a
// Turkish noun ends in, and each case of the usual rule for softening.
pub const regular = entries("""
  ev evi, okul okulu, kız kızı, göz gözü, diş dişi, top topu, oda odası, kedi kedisi, kutu kutusu,
  ütü ütüsü, kitap kitabı, ağaç ağacı, ışık ışığı, renk rengi, sabah sabahı, sınıf sınıfı,
  ders dersi, sepet sepeti, saç saçı, ok oku, park parkı, otopark otoparkı, ad adı, sac sacı,
  arkeolog arkeoloğu, blog blogu, miting mitingi, dağ dağı, garaj garajı, kalem kalemi, gün günü,
  yer yeri, köy köyü, web webi, dede dedesi, arı arısı, radyo radyosu, banliyö banliyösü,
  rüzgâr rüzgârı, mahkûm mahkûmu, imlâ imlâsı, dinî dinîsi
  """)

pub const irregular = entries("""
  akarsu akarsuyu, su suyu,

  ağız ağzı, akıl aklı, alın alnı, beyin beyni, boyun boynu, burun burnu, cisim cismi, fikir fikri,
  göğüs göğsü, gönül gönlü, isim ismi, izin izni, karın karnı, kayıp kaybı, kayıt kaydı,
  keşif keşfi, kısım kısmı, kutup kutbu, metin metni, nehir nehri, nesil nesli, oğul oğlu,
  omuz omzu, ömür ömrü, resim resmi, sabır sabrı, şehir şehri, şekil şekli, ufuk ufku, vakit vakti,
  zihin zihni,

  armut armudu, borç borcu, cep cebi, cilt cildi, çeşit çeşidi, dert derdi, dip dibi, evlat evladı,
  geçit geçidi, genç genci, gök göğü, grup grubu, güç gücü, kâğıt kâğıdı, kağıt kağıdı,
  kanat kanadı, kap kabı, kilit kilidi, kurt kurdu, öğüt öğüdü, simit simidi, söğüt söğüdü,
  taç tacı, tat tadı, uç ucu, umut umudu, vücut vücudu, yoğurt yoğurdu, yurt yurdu,

  ahlak ahlakı, bank bankı, evrak evrakı, hukuk hukuku, merak merakı, tank tankı,

  af affı, hak hakkı, hat hattı, his hissi, sır sırrı, tıp tıbbı, zam zammı,

  alkol alkolü, ampul ampulü, dikkat dikkati, festival festivali, gol golü, hal hali, hâl hâli,
  harf harfi, harp harbi, hayal hayali, hilal hilali, ihtimal ihtimali, kalp kalbi, kemal kemali,
  kontrol kontrolü, metal metali, petrol petrolü, rol rolü, saat saati, sembol sembolü,
  seyahat seyahati, sinyal sinyali, terminal terminali
  """)

// Each is followed by its plural.
pub const compounds = pairs("""
  anaokulu anaokulları, atasözü atasözleri, ayçiçeği ayçiçekleri, buzdolabı buzdolapları,
  gökkuşağı gökkuşakları, gökyüzü gökyüzleri, gözyaşı gözyaşları, havaalanı havaalanları,
  havalimanı havalimanları, kitabevi kitabevleri, kocaeli kocaelleri, soyadı soyadları,
  yeryüzü yeryüzleri, yılbaşı yılbaşları, zeytinyağı zeytinyağları
  """)
  .map(((word, plural)) => Entry {
    word,
    base: plural.trim_suffix("ları").trim_suffix("leri"),
    his: word,
  })

pub fn look_up(word: Str) -> Entry {
  (regular + irregular + compounds).first_where(entry => entry.word == word)
    else panic("{word} isn't listed")
}

fn entries(listed: Str) -> List<Entry> {
  pairs(listed).map(((word, his)) => Entry { word, base: word, his })
}

fn pairs(listed: Str) -> List<(Text, Text)> {
  listed.split(',').map(pair => {
    [word, form] = pair.words().list() else panic("{pair} isn't two words")
    (Text(word), Text(form))
  })
}
