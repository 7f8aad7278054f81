# A noun's endings, in order: a plural, a possessive, a case, -ki and "to be".
# Each row is  name | ending | notes.  A # begins a comment.
#
# In an ending, A is a or e, I is ı, i, u or ü, D is d or t, and C is c or ç.
# In parentheses, a consonant comes only after a vowel, and a vowel only after a
# consonant.

[plural]
plural         | lAr

[possessive]
my             | (I)m
your           | (I)n
his, her, its  | (s)I   | takes n, ends compounds
our            | (I)mIz
your (plural)  | (I)nIz
their          | lArI   | takes n, not after plural

[case]
# The notes can be:
#   nDA                    its form after -ki, or a possessive that takes n
#   takes ki               -ki can follow it
#   ends the word          no ending for "to be" comes straight after it
#   not before ...         that one ending doesn't come straight after it
accusative     | (y)I   | nI, ends the word
dative         | (y)A   | nA
locative       | DA     | nDA, takes ki
ablative       | DAn    | nDAn
genitive       | (n)In  | takes ki, not before (y)Iz
instrumental   | (y)lA

[ki]
# It comes once, after a case that takes ki: okuldaki, okulunki. A plural and
# then a case can follow it: okuldakine, okuldakilere. Its i is a small letter,
# so it never changes.
relative -ki   | ki

[to be]
# One of these can end a word, after its stem or any other ending: okuldur,
# okuldayım. A stem changes before its vowel (çocuğuz), but never drops a
# vowel of its own (nesiliz, kayıbız). The note can be:
#   only after a case      it comes straight after a case, or not at all
I am              | (y)Im
you are           | sIn
we are            | (y)Iz
you all are       | sInIz
they are          | lAr    | only after a case
it is             | DIr
they are (formal) | DIrlAr
it was            | (y)DI
I was             | (y)DIm
you were          | (y)DIn
we were           | (y)DIk
you all were      | (y)DInIz
they were         | (y)DIlAr
it's said to be   | (y)mIş
if it is          | (y)sA
while it is       | (y)ken

[exceptions]
# Each row is  noun | notes, and the notes can be:
#   ağz-                   its stem before a vowel
#   front, or back         the vowels that its endings take
#   compound of buzdolap   what's left of it without its own possessive
# Without a row, a last p, ç or k softens in a word of several syllables, nk
# becomes ng, and t stays.

# A y comes before a vowel.
akarsu         | akarsuy-
su             | suy-

# The last vowel drops.
ağız           | ağz-
akıl           | akl-
alın           | aln-
beyin          | beyn-
boyun          | boyn-
burun          | burn-
cisim          | cism-
fikir          | fikr-
göğüs          | göğs-
gönül          | gönl-
isim           | ism-
izin           | izn-
karın          | karn-
kayıp          | kayb-
kayıt          | kayd-
keşif          | keşf-
kısım          | kısm-
kutup          | kutb-
metin          | metn-
nehir          | nehr-
nesil          | nesl-
oğul           | oğl-
omuz           | omz-
ömür           | ömr-
resim          | resm-
sabır          | sabr-
şehir          | şehr-
şekil          | şekl-
ufuk           | ufk-
vakit          | vakt-
zihin          | zihn-

# The last consonant softens.
armut          | armud-
borç           | borc-
cep            | ceb-
cilt           | cild-
çeşit          | çeşid-
dert           | derd-
dip            | dib-
evlat          | evlad-
geçit          | geçid-
genç           | genc-
gök            | göğ-
grup           | grub-
güç            | güc-
kâğıt          | kâğıd-
kağıt          | kağıd-
kanat          | kanad-
kap            | kab-
kilit          | kilid-
kurt           | kurd-
öğüt           | öğüd-
simit          | simid-
söğüt          | söğüd-
taç            | tac-
tat            | tad-
uç             | uc-
umut           | umud-
vücut          | vücud-
yoğurt         | yoğurd-
yurt           | yurd-

# The last consonant stays.
ahlak          | ahlak-
bank           | bank-
evrak          | evrak-
hukuk          | hukuk-
merak          | merak-
tank           | tank-

# The last consonant doubles.
af             | aff-
hak            | hakk-
hat            | hatt-
his            | hiss-
sır            | sırr-
tıp            | tıbb-
zam            | zamm-

# Front vowels follow a back one.
alkol          | front
ampul          | front
dikkat         | front
festival       | front
gol            | front
hal            | front
hâl            | front
harf           | front
harp           | front, harb-
hayal          | front
hilal          | front
ihtimal        | front
kalp           | front, kalb-
kemal          | front
kontrol        | front
metal          | front
petrol         | front
rol            | front
saat           | front
sembol         | front
seyahat        | front
sinyal         | front
terminal       | front

# The noun ends in a possessive of its own.
anaokulu       | compound of anaokul
atasözü        | compound of atasöz
ayçiçeği       | compound of ayçiçek
buzdolabı      | compound of buzdolap
gökkuşağı      | compound of gökkuşak
gökyüzü        | compound of gökyüz
gözyaşı        | compound of gözyaş
havaalanı      | compound of havaalan
havalimanı     | compound of havaliman
kitabevi       | compound of kitabev
kocaeli        | compound of kocael
soyadı         | compound of soyad
yeryüzü        | compound of yeryüz
yılbaşı        | compound of yılbaş
zeytinyağı     | compound of zeytinyağ
