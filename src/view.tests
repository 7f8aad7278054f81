// A Session runs the view with no terminal.
import file_details
import io
import system { FakeDisk }
import ./keys {
  backspace, ctrl, ctrl_end, down, enter, escape, find_and_replace, left, right, save_as, some_keys,
  up,
}

with Fs, Disk, FileInfo, FileControl = FakeDisk.new()

type Teacher { app: App, session: ui.Session }

fn Teacher.new(text: Str) -> Teacher {
  app = App.new(
    Document.open("sheet.txt", text),
    Document.open("endings.txt", grammar.standard_text),
  )
  Teacher { app, session: ui.Session.new((80, 24)) }
}

// Returns the screen that follows, with each run of spaces as one.
fn Teacher.press(edit self, typed: Str) -> Text {
  @session.send_keys(typed)
  frame = @session.render((edit provider) => with ui.View = edit provider { show(edit @app) })
  frame.text().lines().map(line => line.words().list().join(" ")).join("\n")
}

fn Teacher.replace(edit self, sought: Str, replacement: Str) -> Text {
  @press(find_and_replace(sought, replacement))
}

fn Teacher.save_as(edit self, name: Str) -> Text { @press(save_as(name)) }

fn Teacher.text(self) -> Text { @app.worksheet.area.text() }

// She has opened sheet.txt, which holds "ev", and made it "bu ev".
fn teacher_with_an_edit() -> Teacher {
  Fs.write_file("sheet.txt", "ev")
  var teacher = Teacher("")
  _ = teacher.press("bu ")
  teacher
}

// Finding

test "a search that can't be run says why" {
  var teacher = Teacher("kir")
  expect teacher.replace("", "okul").contains("Type a noun to find.")
  _ = teacher.press(escape)
  expect teacher.replace("iki ev", "okul").contains("'iki ev' isn't one word in Turkish letters.")
  _ = teacher.press(escape)
  expect teacher.replace("kır", "okul").contains("No word is 'kır' with endings from the table.")
}

test "Up brings back an earlier search" {
  var teacher = Teacher("evde")
  _ = teacher.replace("ev", "okul")
  _ = teacher.press(escape)
  expect teacher.press("{ctrl('f')}{up}{enter}{up}{enter}").contains("evde okulda")
}

test "with no replacement, a search goes from match to match" {
  var teacher = Teacher("Kırda\nkirde\nKIRLAR")
  expect teacher.replace("kır", "").contains("Match 1 of 2.")
  expect teacher.press(ctrl('n')).contains("Match 2 of 2.")
  expect teacher.app.worksheet.area.line_number() == 3
  expect teacher.press(ctrl('n')).contains("Match 1 of 2.")
}

test "before any search, Ctrl-N opens the dialog for finding" {
  var teacher = Teacher("Bir\nev\nve\neve")
  expect teacher.press(ctrl('n')).contains("Find and replace a noun")
}

// Reviewing

type ReviewKey = yes | no | yes_to_all | first | second | third | previous | next

table typed_for(key: ReviewKey) -> Str {
  :yes        => "y"
  :no         => "n"
  :yes_to_all => "a"
  :first      => "1"
  :second     => "2"
  :third      => "3"
  :previous   => up
  :next       => down
}

test "changes are listed, and made only once they're approved and applied" {
  var teacher = Teacher("Evlerde ışık var.\nEvet, eve gel. Ev güzel.")
  screen = teacher.replace("ev", "okul")
  expect screen.contains("1 Evlerde Okullarda\n2 eve okula\n2 Ev Okul\n")
  expect screen.contains("Not matched (1): Evet")
  expect teacher.press("yn").contains("1 of 3 approved, 1 to decide")
  expect teacher.text().starts_with("Evlerde")
  expect teacher.press(enter).contains("Changed 1 word, and left 1 undecided.")
  expect teacher.text() == "Okullarda ışık var.\nEvet, eve gel. Ev güzel."
}

test "a word with two replacements waits for a choice" {
  var teacher = Teacher("evi evi eve")
  expect teacher.replace("ev", "oda").contains("evi odayı / odası ? choose")
  expect teacher.press("y").contains("Choose one by its number.")
  expect teacher.press("a3").contains("1 of 3 approved")
  _ = teacher.press("21{enter}")
  expect teacher.text() == "odası odayı odaya"
}

test "Left and Right go through the choices" {
  var teacher = Teacher("evi evi")
  _ = teacher.replace("ev", "oda")
  _ = teacher.press("{right}{right}{right}{down}{left}{enter}")
  expect teacher.text() == "odayı odası"
}

test "Escape changes nothing, and one undo takes back a whole replacement" {
  var teacher = Teacher("ev eve")
  _ = teacher.press("bu ")
  _ = teacher.replace("ev", "okul")
  expect teacher.press("a{escape}").contains("Nothing was changed.")
    and teacher.text() == "bu ev eve"
  _ = teacher.replace("ev", "okul")
  _ = teacher.press("a{enter}")
  expect teacher.text() == "bu okul okula"
  _ = teacher.press(ctrl('z'))
  expect teacher.text() == "bu ev eve"
}

test "Escape leaves the cursor at the selected match, and Enter at the first change" {
  (keys, expected) =
    each((down + escape, "Bir\nev\nve\n#eve"), ("a{down}{enter}", "Bir\n#oda\nve\nodaya"))
  var teacher = Teacher("Bir\nev\nve\neve")
  _ = teacher.replace("ev", "oda")
  _ = teacher.press(keys)
  _ = teacher.press("#")
  expect teacher.text() == expected
}

test "a second Enter or a Ctrl-C doesn't lose the review" {
  var teacher = Teacher("ev")
  _ = teacher.replace("ev", "okul")
  expect teacher.press(enter).contains("Nothing is approved yet.")
  expect teacher.press("y{ctrl('c')}").contains("Enter applies") and not teacher.session.has_quit()
  expect teacher.press(ctrl('s')).contains("Saved sheet.txt.")
  expect Fs.files.get("sheet.txt") == "okul".bytes
}

test "after any keys in a review, just the approved words change" (
  keys: List<ReviewKey>,
  applies: Bool,
) {
  words = ["Evi", "eve", "evin", "EVDE"]
  offered: List<List<Text>> = [["Odayı", "Odası"], ["odaya"], ["odanın", "odan"], ["ODADA"]]
  gap = ",\tevet…\n"
  var teacher = Teacher(words.join(gap)), at = 0

  // What each word is to become, or none until that's decided.
  var decided: List<Text?> = [none, none, none, none]
  _ = teacher.replace("ev", "oda")
  for key in keys {
    _ = teacher.press(typed_for(key))
    answer: Text? = match key {
      :yes if offered[at].size == 1 => offered[at][0]
      :no => words[at]
      :first => offered[at].get(0)
      :second => offered[at].get(1)
      else => none
    }

    if answer is not none { decided[at] = answer }
    if answer is not none or key is :next { at = min(at + 1, words.size - 1) }
    if key is :previous { at = max(at - 1, 0) }
    for index, texts in offered {
      if key is :yes_to_all and texts.size == 1 { decided[index] = decided[index] else texts[0] }
    }

    if key is :yes_to_all { at = decided.find_where(word => word is none) else at }
  }

  _ = teacher.press(if applies { enter } else { escape })
  approved = List.filled_by(words.size, index => decided[index] else Text(words[index]))
  expect teacher.text() == if applies { approved.join(gap) } else { words.join(gap) }
}

test "no keys break the screen, or edit the text under a review" (
  picks: List<u8>,
  columns: u8,
  rows: u8,
) {
  var teacher = Teacher("Evi eve.\n\nEvin evet")
  teacher.session.resize((columns % 90, rows % 30))
  for pick in picks.first_items(30) {
    _ = teacher.press(some_keys[pick % some_keys.size])
    if teacher.app.reviewing is some(current) { expect current.review.text.value == teacher.text() }
  }
}

// The preview

test "each choice is previewed in the sentence" {
  var teacher = Teacher("Geldik. Evde evi gördüm. Çıktık.")
  expect teacher.replace("ev", "oda")
    .contains("Now Evde evi gördüm. │\n│ New Odada evi gördüm. │\n│ locative")
  screen = teacher.press("y")
  expect screen.contains("1 Odada odayı gördüm. │\n│ accusative")
  expect screen.contains("2 Odada odası gördüm. │\n│ his, her, its")
}

test "the preview names -ki and 'to be', and a search with no replacement finds them" {
  var teacher = Teacher("evdekilerdi evdir")
  expect teacher.replace("ev", "oda").contains("locative + relative -ki + plural + it was")
  _ = teacher.press(escape)
  expect teacher.replace("ev", "").contains("Match 1 of 2.")
}

test "every choice is in view, however long the sentence is" {
  var teacher = Teacher("{"çok ".repeat(200)}evi{" güzel".repeat(200)}")
  teacher.session.resize(each((80, 24), (50, 16), (120, 40)))
  screen = teacher.replace("ev", "oda")
  expect screen.count("odayı") == 2
    and screen.count("odası") == 2
    and screen.contains("his, her, its")
}

test "a poem from a word processor doesn't push a choice off the screen" {
  var teacher = Teacher("{"çok\x0b".repeat(20)}evi")
  expect teacher.replace("ev", "oda").contains("2 odası")
}

test "every choice is in view, however many particles it has" {
  run = " de miydiniz".repeat(each(0..6))
  var teacher = Teacher("{"çok ".repeat(200)}evindekiler{run}{" güzel".repeat(200)}")
  teacher.session.resize(each((80, 24), (50, 16), (50, 24), (120, 40)))
  screen = teacher.replace("ev", "oda")
  expect screen.contains("your + locative") and screen.contains("his, her, its + locative")
}

test "a long match with long analyses doesn't crowd out the list" {
  found = "evlerindekilerden de miydiniz"
  var teacher = Teacher("{"bir ".repeat(200)}{found}{" var".repeat(200)}{"\nev de".repeat(5)}")
  expect teacher.replace("ev", "oda").contains("4 ev de oda da")
}

// Particles

test "a match and its particles are one row, and are approved and undone together" {
  text = "Ev de güzel. Evde misin? EV Mİ? Ev  de mi? Evdeki de. Ev miydi?"
  var teacher = Teacher(text)
  screen = teacher.replace("ev", "çocuk")
  expect screen.contains("1 Ev de Çocuk da\n1 Evde misin Çocukta mısın\n")
  expect screen.contains("Now Ev de güzel. │\n│ New Çocuk da güzel.")
  expect teacher.press("a").contains("6 of 6 approved")
  _ = teacher.press(ctrl('s'))
  expect Fs.files.get("sheet.txt")
    == "Çocuk da güzel. Çocukta mısın? ÇOCUK MU? Çocuk  da mı? Çocuktaki de. Çocuk muydu?".bytes
  _ = teacher.press(ctrl('z'))
  expect teacher.text() == text
}

test "a skipped word keeps its particles as they were" {
  var teacher = Teacher("ev mi, ev da, ev, de, ev dede, ev de")
  _ = teacher.replace("ev", "okul")
  _ = teacher.press("na{enter}")
  expect teacher.text() == "ev mi, okul da, okul, de, okul dede, okul da"
}

// Broken words

test "'yes to all' doesn't take the start of a broken word for a particle" {
  (text, expected) = each(
    ("Ev de-ni-ze ya-kın.", "Okul de-ni-ze ya-kın."),
    ("ev mi-\nsafirlere", "okul mi-\nsafirlere"),
    ("Hepsi -ev de- boyandı.", "Hepsi -okul da- boyandı."),
  )
  var teacher = Teacher(text)
  _ = teacher.replace("ev", "okul")
  _ = teacher.press("a{ctrl('s')}")
  expect io.read_text("sheet.txt") == expected
}

test "a match that's a broken word waits for its own 'yes'" {
  line_break = each("\n", "\r\n")
  var teacher = Teacher("Evde ev-ler-de yaz, ev-aile oku, ev-{line_break}lenecekler")
  before = teacher.replace("ev", "okul")
  screen = teacher.press("a")
  expect screen.contains("1 of 4 approved, 3 to decide") and before.count("? check") == 3
  expect screen.contains("1 Evde Okulda ✓ approved\n{"1 ev okul ? check\n".repeat(3)}")
  expect teacher.press("{down}y").count("? check") == 2
  _ = teacher.press(ctrl('s'))
  expect io.read_text("sheet.txt")
    == "Okulda ev-ler-de yaz, okul-aile oku, ev-{line_break}lenecekler"
}

test "a broken word with several replacements waits for a choice, and one with one for a check" {
  var teacher = Teacher("evi-miz ev-aile")
  _ = teacher.replace("ev", "oda")
  screen = teacher.press("a")
  expect screen.contains("0 of 2 approved")
  expect screen.contains("1 evi odayı / odası ? choose\n1 ev oda ? check\n")
  _ = teacher.press("2y{ctrl('s')}")
  expect io.read_text("sheet.txt") == "odası-miz oda-aile"
}

// "Not matched"

test "the forms that a missing row would match are the first under 'Not matched'" {
  (sought, text, listed) = each(
    (
      "senet",
      "Senet nerede? Senetsiz olmaz. Senedi getir, senelerce sakla.",
      "(2): Senedi, Senetsiz",
    ),
    ("asır", "Asır, asrın, asri", "(1): asrın"),
    ("nakit", "nakit, nakdi", "(1): nakdi"),
  )
  var teacher = Teacher(text)
  screen = teacher.replace(sought, each("belge", "yıl", "para"))
  expect screen.contains("0 of 1 approved") and screen.contains("\nNot matched {listed}\n")
}

test "with no near miss, there's no 'Not matched'" {
  var teacher = Teacher("ev ve bahçe")
  screen = teacher.replace("ev", "okul")
  expect screen.contains("0 of 1 approved") and not screen.contains("Not matched")
}

// The table of endings

test "an ending that's added to the table is found and rebuilt" {
  var teacher = Teacher("evce evince")
  _ = teacher.press("{ctrl('t')}{ctrl_end}[case]{enter}as | CA | nCA{ctrl('t')}")
  _ = teacher.replace("ev", "sınıf")
  _ = teacher.press("a{enter}")
  expect teacher.text() == "sınıfça sınıfınca"
}

test "rows for 'to be' can be added and removed, and mI follows them" {
  var teacher = Teacher("evdeymişim, evde miymişim, evim, evdeyim")
  row = grammar.standard_text.lines().find_where(line => line.ends_with("(y)Im"))
    else panic("it has no such row")
  teacher.app.endings.area.move_to_line(row + 1)
  _ = teacher.press("{ctrl('t')}I'm said to be | (y)mIşIm{enter}#{ctrl('t')}")
  _ = teacher.replace("ev", "oda")
  expect teacher.press("a").contains("3 of 3 approved")
  _ = teacher.press(enter)
  expect teacher.text() == "odadaymışım, odada mıymışım, odam, evdeyim"
}

test "a search goes to a mistake in the table" {
  var teacher = Teacher("ev")
  _ = teacher.press("{ctrl('t')}{down}{down}?{ctrl_end}{ctrl('t')}")
  expect teacher.press(ctrl('f')).contains("Line 3: begin with a heading")
  expect teacher.app.page is :endings and teacher.app.endings.area.line_number() == 3
}

// Saving under another name

test "the line of keys has 'save as' just on the worksheet, and room for the rest" {
  var teacher = Teacher("ev")
  screen = teacher.press("")
  expect screen.contains("save as") and screen.ends_with("quit")
  expect not teacher.press(ctrl('t')).contains("save as")
}

test "Ctrl-R does nothing in the table, a review or a dialog" {
  var teacher = Teacher("Evde misin?")
  Fs.files["sheet.txt"] = copy "okul".bytes
  (keys, shown) = each(
    (ctrl('t'), "endings.txt"),
    ("{ctrl('f')}ev", "Find ev"),
    (find_and_replace("kır", ""), "No word is"),
    ("{find_and_replace("ev", "okul")}y", "1 of 1 approved"),
    (ctrl('q'), "Save your changes"),
    (ctrl('s'), "has changed"),
    ("{ctrl('r')}okul", "File name okul"),
    (save_as(""), "Type a name."),
  )
  before = teacher.press("bu {keys}")
  expect before.contains(shown) and teacher.press(ctrl('r')) == before
  expect Fs.files.size == 1 and Fs.files.get("sheet.txt") == "okul".bytes
}

test "the cursor, undo and redo carry on as if there had been no 'save as'" (
  before: List<u8>,
  after: List<u8>,
) {
  keys: List<Text> = ["ı", " ", enter, backspace, up, down, left, right, ctrl('z'), ctrl('y')]
  var teacher = Teacher("Evde misin?\nev\nEvet."), other = Teacher("Evde misin?\nev\nEvet.")
  (first, second) = (
    before.map(pick => keys[pick % keys.size]).join(""),
    after.map(pick => keys[pick % keys.size]).join(""),
  )
  expect teacher.press("{first}{save_as("okul.txt")}").contains("Saved okul.txt.")
  _ = teacher.press("{second}|")
  _ = other.press("{first}{second}|")
  expect teacher.text() == other.text()
}

test "'save as' with the name in the title is an ordinary save" {
  var teacher = teacher_with_an_edit()
  Fs.free_bytes = 0
  screen = teacher.save_as("sheet.txt")
  expect screen.contains("Not saved: ") and screen.contains("File name sheet.txt")
  Fs.free_bytes = 1_000_000
  expect teacher.press(enter).contains("Saved sheet.txt.")
  expect Fs.files.get("sheet.txt") == "bu ev".bytes
  Fs.write_file("sheet.txt", "okul")
  expect teacher.save_as("sheet.txt").contains("has changed")
  expect Fs.files.get("sheet.txt") == "okul".bytes
}

test "a file that has the name already is overwritten only at Ctrl-O" {
  var teacher = teacher_with_an_edit()
  had = each("okul", "", "ev", "bu ev")
  Fs.write_file("okul.txt", had)
  expect teacher.save_as("okul.txt").contains("Saving would replace what's in okul.txt.")
  screen = teacher.press(escape)
  expect screen.starts_with("sheet.txt not saved") and screen.contains("File name okul.txt")
  expect Fs.files.get("okul.txt") == had.bytes
  expect teacher.press(enter + ctrl('o')).contains("Saved okul.txt.")
  expect Fs.files.get("okul.txt") == "bu ev".bytes and Fs.files.get("sheet.txt") == "ev".bytes
}

test "if overwriting a file fails, the name can be corrected, and the next is asked about" {
  var teacher = teacher_with_an_edit()
  for name in ["okul", "okul2"] { Fs.write_file(name, "okul") }
  Fs.free_bytes = 0
  _ = teacher.save_as("okul")
  screen = teacher.press(ctrl('o'))
  expect screen.starts_with("sheet.txt not saved") and screen.contains("Not saved: okul: ")
  expect teacher.press("2{enter}").contains("Saving would replace what's in okul2.")
}

test "no other name reaches the file that was opened, even after a 'save as'" {
  var teacher = teacher_with_an_edit()
  Fs.write_file("5A/other.txt", "")
  Fs.ignores_case = true
  file_details.make_symlink("sheet.txt", "link.txt")
  file_details.make_hard_link("sheet.txt", "twin.txt")
  name = each(
    "sheet.txt",
    "./sheet.txt",
    "/here/sheet.txt",
    "5A/../sheet.txt",
    "Sheet.txt",
    "link.txt",
    "twin.txt",
  )
  if name == "sheet.txt" or each(false, true) {
    expect teacher.save_as("okul.txt").contains("Saved okul.txt.")
  }

  expect teacher.save_as(name).contains("Not saved: {name} is the file that you opened.")
  expect teacher.press(ctrl('o')).contains("File name {name}")
  expect io.read("sheet.txt") == "ev".bytes
}

test "the worksheet isn't saved in the table's file, whether or not that exists yet" {
  if each(true, false) { Fs.write_file("endings.txt", "[plural]") }
  var teacher = teacher_with_an_edit()
  file_details.make_symlink("endings.txt", "link.txt")
  before = Fs.files
  name = each("endings.txt", "./endings.txt", "/here/endings.txt", "link.txt")
  expect teacher.save_as(name).contains("Not saved: {name} is the table of endings.")
  _ = teacher.press(ctrl('o'))
  expect Fs.files == before
}

test "a name that can't be a file's is refused" {
  var teacher = teacher_with_an_edit()
  Fs.write_file("5A/other.txt", "")
  before = Fs.files
  name = each(
    "5A",
    "5A/",
    ".",
    "/",
    "yok/",
    "yok/../sheet.txt",
    "sheet.txt/",
    "sheet.txt/.",
    "sheet.txt/okul.txt",
    "/dev/null",
  )
  screen = teacher.save_as(name)
  expect screen.starts_with("sheet.txt not saved") and screen.contains("Not saved: ")
  expect screen.contains("File name {name}") and Fs.files == before
}

test "work can be saved elsewhere when its own file or the table's is out of reach" {
  var teacher = teacher_with_an_edit()
  Fs.denied = [each("sheet.txt", "endings.txt")]
  expect teacher.save_as("okul.txt").contains("Saved okul.txt.")
}

test "after a 'save as', it's another program's changes to the new file that count" {
  var teacher = teacher_with_an_edit()
  Fs.write_file("sheet.txt", "oda")
  expect teacher.save_as("okul.txt").contains("Saved okul.txt.")
  expect teacher.press("bir {ctrl('s')}").contains("Saved okul.txt.")
  Fs.write_file("okul.txt", "okul")
  expect teacher.press(ctrl('s')).contains("Another program has written okul.txt.")
  expect Fs.files.get("okul.txt") == "okul".bytes and Fs.files.get("sheet.txt") == "oda".bytes
}

test "the title shows the file of a name that's too long for it" {
  var teacher = teacher_with_an_edit()
  folder = "çalışma kâğıtları/".repeat(6)
  Fs.write_file("{folder}other.txt", "")
  expect teacher.save_as("{folder}okul.txt").lines()[0].ends_with("/okul.txt line 1")
  expect teacher.press("bir ").lines()[0].ends_with("/okul.txt not saved line 1")
  expect teacher.replace("ev", "buzdolabı").lines()[0].contains("/okul.txt ev → buzdolabı 0 of 1")
  teacher.session.resize((50, 16))
  title = teacher.press("").lines()[0]
  expect title.contains("/okul.txt ") and title.ends_with("0 of 1 approved, 1 to decide")
}

test "after any keys, Ctrl-S writes just the file in the title, and no other key the original" (
  picks: List<u8>,
) {
  var teacher = teacher_with_an_edit()
  Fs.write_file("oda.txt", "oda")
  var keys =
    ["okul.txt", "oda.txt", "yok/okul.txt", "./sheet.txt", "endings.txt"].map(name => save_as(name))
  keys += [
    "{find_and_replace("ev", "oda")}a",
    "bu ",
    ctrl('t'),
    ctrl('z'),
    ctrl('o'),
    ctrl('s'),
    escape,
  ]
  for pick in picks.first_items(30) {
    key = keys[pick % keys.size]
    (before, title) = (Fs.files, Text(teacher.press("").lines()[0]))
    _ = teacher.press(key)
    for name, contents in Fs.files {
      if before.get(name) == contents { continue }
      expect if key == ctrl('s') { title.words().has(name) } else { name != "sheet.txt" }
    }
  }
}

// Quitting, and questions

// Every key that she may press while she thinks that she's still editing.
fn editing_keys() -> List<Text> {
  var keys: List<Text> = [enter, "\t", backspace, up, down, left, right]
  for code in 32..127 { keys.push("{Char(u8(code))}") }
  for letter in "çğıöşüÇĞİÖŞÜ".chars { keys.push("{letter}") }
  for letter in "acfnqrstvxyz".bytes { keys.push(ctrl(letter)) }
  keys
}

test "a quit asks if the file that was saved can't be read back" {
  var teacher = teacher_with_an_edit()
  expect teacher.press(ctrl('s')).contains("Saved sheet.txt.")
  if each(true, false) {
    Fs.denied = ["sheet.txt"]
  } else {
    io.remove("sheet.txt")
    io.make_folders("sheet.txt")
  }

  expect teacher.press(ctrl('q')).contains("Save your changes") and not teacher.session.has_quit()
}

test "after an edit is undone, a quit asks only if the file has lost the text" {
  (had_file, is_removed) = each((false, false), (true, false), (true, true))
  if had_file { Fs.write_file("sheet.txt", "\u{feff}ev\r\n") }
  var teacher = Teacher("")
  _ = teacher.press("#{ctrl('z')}")
  if is_removed { io.remove("sheet.txt") }
  _ = teacher.press(ctrl('q'))
  expect teacher.session.has_quit() != is_removed
}

test "the keys of a review do nothing behind the question about quitting" {
  var teacher = Teacher("ev")
  _ = teacher.press("bu ")
  _ = teacher.replace("ev", "okul")
  expect teacher.press("{ctrl('c')}ya1{enter}").contains("Save your changes")
  expect teacher.press(escape).contains("0 of 1 approved") and teacher.text() == "bu ev"
}

test "no key for editing answers a question in a way that loses work" {
  var teacher = Teacher("ev")
  Fs.files["sheet.txt"] = copy "okul".bytes
  Fs.files["oda.txt"] = copy "oda".bytes
  (asking, question) = each(
    (ctrl('s'), "has changed"),
    (ctrl('q'), "Save your"),
    (ctrl('c'), "Save your"),
    (save_as("oda.txt"), "exists already"),
  )
  expect teacher.press("bu {asking}").contains(question)
  keys = editing_keys()
  _ = teacher.press(keys[each(0..keys.size)] + enter)
  expect Fs.files.get("sheet.txt") == "okul".bytes and teacher.app.discarded == []
  expect Fs.files.get("oda.txt") == "oda".bytes
}
