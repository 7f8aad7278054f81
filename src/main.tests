// These tests run the real main on a simulated machine.
import extra/tui
import server/scenarios {
  HostProcess, becomes_true, read_file, read_file_bytes, remove_file, run_command, set_disk_fault,
  start_command, write_file,
}
import ./fixtures { earlier_table }
import ./keys {
  backspace, ctrl, ctrl_end, down, end, enter, escape, find_and_replace, save_as, some_keys,
}

const home = "HOME=home"
const example_worksheet: Str = embed "../examples/worksheet.txt"
const house = "Evde misin?"
const no_table = "nope.txt wasn't found, so the standard table is in use."
const quit_question = "Save your changes before quitting?"

fn screen(program: HostProcess) -> Text {
  var pane = tui.Pane.new(80, 24, 0)
  _ = pane.push(program.terminal_output().bytes)
  pane.frame(0).text()
}

fn title(program: HostProcess) -> Text { screen(program).lines()[0].words().list().join(" ") }

// Types the keys, and waits for the screen to show the text.
fn press(program: HostProcess, typed: Str, expected: Str) {
  program.type_text(typed)
  expect becomes_true(2s, () => screen(program).contains(expected))
}

fn open_worksheet(contents: Str, name: Str = "sheet.txt") -> HostProcess {
  write_file(name, contents)
  program = start_command(name, has_terminal: true)
  press(program, "", name)
  program
}

fn edit_and_save() -> HostProcess {
  program = open_worksheet(house, "ev.txt")
  press(program, "A{ctrl('s')}", "Saved ev.txt.")
  program
}

fn replace_ev(word: Str) -> Text { "{find_and_replace("ev", word)}a{enter}" }

fn file_names() -> List<Text> {
  scenarios.main_host().edit_disk(disk => disk.files.keys()).sorted()
}

// Returns what's in each copy of unsaved work.
fn copies() -> List<Text> {
  kept = scenarios.main_host().edit_disk(disk => disk.files.filter_map((path, contents) => {
    if path.contains("mend/unsaved/") { contents.utf8_lossy() } else { none }
  }))

  kept.sorted()
}

// Starting

test "a worksheet is shown until the teacher quits" with scenarios {
  scenarios.run(main, autostart: false, settings: [home], () => {
    program = open_worksheet("Evlerde ışık var.\n")
    press(program, "", "Evlerde ışık var.")
    program.type_text(ctrl('q'))
    expect program.wait_for_exit(1s) == 0
  })
}

test "the example in README.md gives the worksheet that it shows" with scenarios {
  scenarios.run(main, autostart: false, settings: [home], () => {
    program = open_worksheet(example_worksheet)
    press(program, "{find_and_replace("ev", "oda")}a2{down}1{enter}", "Changed 7 words.")
    press(program, ctrl('s'), "Saved sheet.txt.")
    program.type_text(ctrl('q'))
    expect program.wait_for_exit(1s) == 0
    expect read_file("sheet.txt") == """
      ODAMIZ

      1. Odalarda ışıklar yanıyor. Evet, Ali odaya geç geldi.
      2. Ali'nin odası çok büyük. Odadaki kediler bahçede uyuyor.
      3. Odanın kapısı açık mı?
      4. Boşluğu doldur: Sabah oda___ çıktım.

      """
  })
}

test "a wrong option exits with 2" with scenarios {
  scenarios.run(main, autostart: false, settings: [home], () => {
    expect run_command(each("", "sheet.txt --table easy.txt")).exit_code == 2
  })
}

test "the editor says so if there's no terminal" with scenarios {
  scenarios.run(main, autostart: false, settings: [home], () => {
    write_file("sheet.txt", "ev")
    result = run_command("sheet.txt")
    expect result.exit_code == 1 and result.stderr.contains("can't use the terminal")
  })
}

test "a file that isn't UTF-8 is refused" with scenarios {
  scenarios.run(main, autostart: false, settings: [home], () => {
    write_file("sheet.txt", [0xfd, 0xfe, 0xfd, 'k'])  // This is ışık in Windows-1254.
    result = run_command("sheet.txt", has_terminal: true)
    expect result.exit_code == 1 and (result.stdout + result.stderr).contains("UTF-8")
  })
}

test "a file that can't be read isn't taken for a new one" with scenarios {
  scenarios.run(main, autostart: false, settings: [home], () => {
    write_file("sheets/first.txt", "ev")
    program = start_command(each("sheets", "new.txt --endings sheets"), has_terminal: true)
    expect program.wait_for_exit(1s) == 1
  })
}

test "the first screen has each warning that's due, whole, and no other" with scenarios {
  scenarios.run(main, autostart: false, settings: [home], () => {
    (has_sheet, has_copy) = (each(true, false), each(false, true))
    (is_named, has_table) = (each(true, false), each(false, true))
    named = each(Text("nope.txt"), "{"çalışma-kâğıtları/".repeat(8)}ekler.txt")
    if has_sheet { write_file("sheet.txt", "ev\n".repeat(50)) }
    if has_copy {
      write_file("home/.local/state/mend/unsaved/earlier.txt", "ev")
    }

    if has_table {
      write_file(if is_named { named } else { "home/.config/mend/endings.txt" }, "")
    }

    option = if is_named { " --endings {named}" } else { "" }
    program = start_command("sheet.txt{option}", has_terminal: true)
    press(program, "", "sheet.txt")

    unwrapped = screen(program).words().list().join("")
    for (message, is_due) in [
      ("{named} wasn't found", is_named and not has_table),
      ("the standard table is in use.", is_named and not has_table),
      ("Unsaved work from earlier is in home/.local/state/mend/unsaved.", has_copy),
      ("This is a new file.", not has_sheet and not has_copy),
    ] {
      expect (message, unwrapped.contains(message.replace(" ", ""))) == (message, is_due)
    }
  })
}

// The table of endings

test "the table is checked as it's typed, and kept for the next run" with scenarios {
  scenarios.run(main, autostart: false, settings: [home], () => {
    program = open_worksheet("ev")
    press(program, ctrl('t'), "30 endings and ")
    press(program, "{ctrl_end}idrak | fro", "'fro' can't be a note here")
    press(program, "nt", "30 endings and ")
    press(program, ctrl('q'), "Save your changes")
    program.type_text("s")
    expect program.wait_for_exit(1s) == 0
    expect read_file("home/.config/mend/endings.txt") == "{grammar.standard_text}idrak | front"
    press(open_worksheet("ev"), ctrl('t') + ctrl_end, "idrak | front")
  })
}

test "--endings names another table" with scenarios {
  scenarios.run(main, autostart: false, () => {
    write_file("easy.txt", "[plural]\nçoğul | lAr\n")
    program = start_command("new.txt --endings easy.txt", has_terminal: true)
    press(program, "", "new.txt")
    press(program, ctrl('t'), "1 ending and 0 exceptions")
    press(program, "# kolay{enter}{ctrl('s')}", "Saved easy.txt.")
    expect read_file("easy.txt") == "# kolay\n[plural]\nçoğul | lAr\n"
  })
}

test "the first screen warns of a missing table, until it has been saved" with scenarios {
  scenarios.run(main, autostart: false, settings: [home], () => {
    write_file("sheet.txt", "evde")
    program = start_command("sheet.txt --endings nope.txt", has_terminal: true)
    press(program, "", no_table)
    press(program, "{find_and_replace("ev", "okul")}a{ctrl('s')}", "Saved sheet.txt.")
    expect read_file("sheet.txt") == "okulda" and read_file("nope.txt") is none
    press(program, ctrl('t') + ctrl('s'), "Saved nope.txt.")
    expect read_file("nope.txt") == grammar.standard_text

    next = start_command("sheet.txt --endings nope.txt", has_terminal: true)
    press(next, "", "okulda")
    expect not screen(next).contains("nope.txt")
  })
}

test "XDG_CONFIG_HOME and XDG_STATE_HOME move the table and the copies" with scenarios {
  settings = [home, "XDG_CONFIG_HOME=config", "XDG_STATE_HOME=state"]
  scenarios.run(main, autostart: false, settings: settings, () => {
    program = open_worksheet("ev")
    program.type_text("A{ctrl('t')}{ctrl('s')}{ctrl('q')}k")
    expect program.wait_for_exit(1s) == 0
    expect read_file("config/mend/endings.txt") == grammar.standard_text
    expect copies() == ["Aev"] and file_names().any(name => name.starts_with("state/mend/unsaved/"))
    for folder in ["home/.config", "home/.local"] {
      expect not scenarios.main_host().edit_disk(disk => disk.is_folder(folder))
    }
  })
}

test "a table that was saved earlier matches what it did, and particles are mended" with scenarios {
  scenarios.run(main, autostart: false, settings: [home], () => {
    write_file("mine.txt", "{earlier_table}\nthe one in | DAki | nDAki")
    write_file("sheet.txt", "evdeki, evim, evdir, evdekiler, ev de, ev mi, ev misin")
    program = start_command("sheet.txt --endings mine.txt", has_terminal: true)
    press(program, "", "sheet.txt")
    press(program, "{find_and_replace("ev", "oda")}a{ctrl('s')}", "Saved sheet.txt.")
    expect read_file("sheet.txt") == "odadaki, odam, evdir, evdekiler, oda da, oda mı, oda misin"
  })
}

// Saving

test "a new file is created by its first save" with scenarios {
  scenarios.run(main, autostart: false, settings: [home], () => {
    program = start_command("new.txt", has_terminal: true)
    press(program, "", "This is a new file.")
    press(program, "ağaç{enter}", "not saved")
    expect read_file("new.txt") is none
    press(program, ctrl('s'), "Saved new.txt.")
    expect read_file("new.txt") == "ağaç\n" and not screen(program).contains("not saved")
  })
}

test "a save and a copy both keep the byte-order mark and the line breaks" with scenarios {
  scenarios.run(main, autostart: false, settings: [home], () => {
    mark = each("", "\u{feff}")
    (first, second, typed) =
      each(("\n", "\n", "\n"), ("\r\n", "\r\n", "\r\n"), ("\r\n", "\n", "\n"))
    original = "{mark}Eve{first}\tgel\x0c\r evde{second}"
    expected = "{mark}1{typed}Okula{first}\tgel\x0c\r okulda{second}"
    program = open_worksheet(original)
    press(program, "1{enter}{replace_ev("okul")}", "Changed 2 words.")
    key = each("s", "k")
    program.type_text(ctrl('q') + key)
    expect program.wait_for_exit(1s) == 0
    if key == "s" {
      expect read_file("sheet.txt") == expected and copies() == []
    } else {
      expect read_file("sheet.txt") == original and copies() == [expected]
    }
  })
}

test "a save that fails says so, and doesn't quit" with scenarios {
  scenarios.run(main, autostart: false, settings: [home], () => {
    program = open_worksheet("ev")
    set_disk_fault(:full)
    press(program, "bu {ctrl('q')}s", "Not saved: ")
    expect read_file("sheet.txt") == "ev" and screen(program).contains("not saved")
    set_disk_fault(:ok)
    press(program, ctrl('s'), "Saved sheet.txt.")
    expect read_file("sheet.txt") == "bu ev"
  })
}

test "whatever fails during a save, the file is the old one or the new one" with scenarios {
  scenarios.run(main, autostart: false, settings: [home], () => {
    program = open_worksheet("ev")
    press(program, "bu ", "bu ev")
    simulate(() => {
      program.type_text(ctrl('s'))
      scenarios.wait(1s)
    })

    was_confirmed = screen(program).contains("Saved sheet.txt.")
    scenarios.power_loss()
    expect read_file("sheet.txt") == "bu ev"
      or (not was_confirmed and read_file("sheet.txt") == "ev")
  })
}

test "of two editors that save at once, the second asks before it overwrites" with scenarios {
  scenarios.run(main, autostart: false, settings: [home], () => {
    editors = [open_worksheet("ev"), open_worksheet("ev")]
    for number, editor in editors { editor.type_text("{number}{ctrl('s')}") }
    expect becomes_true(2s, () => editors.any(editor => screen(editor).contains("has changed")))
    late = if screen(editors[0]).contains("has changed") { 0 } else { 1 }
    press(editors[1 - late], "", "Saved sheet.txt.")
    expect read_file("sheet.txt") == "{1 - late}ev"
    press(editors[late], ctrl('o'), "Saved sheet.txt.")
    expect read_file("sheet.txt") == "{late}ev"
  })
}

test "typing on after a save doesn't overwrite another program's work" with scenarios {
  scenarios.run(main, autostart: false, settings: [home], () => {
    program = open_worksheet("ev")
    write_file("sheet.txt", "okul")
    program.type_text("bu{ctrl('s')} sonra")
    scenarios.wait(1s)
    expect read_file("sheet.txt") == "okul" and screen(program).contains("has changed")
  })
}

// Saving under another name

test "one worksheet is saved as two others, and stays as it was" with scenarios {
  scenarios.run(main, autostart: false, settings: [home], () => {
    program = open_worksheet(house, "ev.txt")
    press(program, replace_ev("okul") + save_as("okul.txt"), "Saved okul.txt.")
    expect title(program) == "okul.txt line 1"
    if each(false, true) {
      press(program, ctrl('z'), house)
      expect title(program) == "okul.txt not saved line 1"
      press(program, replace_ev("oda") + save_as("oda.txt"), "Saved oda.txt.")
      press(program, "{end}!", "mısın?!")
      press(program, ctrl('s'), "Saved oda.txt.")
      expect read_file("oda.txt") == "Odada mısın?!"
    }

    program.type_text(ctrl('q'))
    expect program.wait_for_exit(1s) == 0 and copies() == []
    expect read_file("okul.txt") == "Okulda mısın?" and read_file("ev.txt") == house
  })
}

test "with no edit, the new file has the same bytes, wherever it goes" with scenarios {
  scenarios.run(main, autostart: false, settings: [home], () => {
    original = "\u{feff}{house}\r\n"
    write_file("5 A/other.txt", "")
    program = open_worksheet(original, each("ev.txt", "sheets/ev.txt"))
    name = each("Işık çalışması.txt", "5 A/okul.txt", "/tmp/okul.txt")
    press(program, save_as(" {name} "), "Saved {name}.")
    expect read_file(name) == original
  })
}

test "a name that can't be saved under can be corrected" with scenarios {
  scenarios.run(main, autostart: false, settings: [home], () => {
    program = open_worksheet(house, "ev.txt")
    press(program, "A" + save_as("yok/okul.txt"), "no such file or folder")
    expect screen(program).contains("File name     yok/okul.txt")
    expect title(program) == "ev.txt not saved line 1"
    expect not scenarios.main_host().edit_disk(disk => disk.is_folder("yok"))
    press(program, "{backspace.repeat(12)}okul.txt{enter}", "Saved okul.txt.")
    program.type_text("B{ctrl('q')}s")
    expect program.wait_for_exit(1s) == 0
    expect read_file("okul.txt") == "AB{house}" and read_file("ev.txt") == house
  })
}

test "'save as' takes ~ as an ordinary letter" with scenarios {
  scenarios.run(main, autostart: false, settings: [home], () => {
    write_file("home/other.txt", "")
    program = open_worksheet(house, "ev.txt")
    press(program, save_as("~/okul.txt"), "Not saved: ~/okul.txt: no such file or folder")
    write_file("~/other.txt", "")
    press(program, enter, "Saved ~/okul.txt.")
    expect read_file("~/okul.txt") == house and read_file("home/okul.txt") is none
  })
}

test "a blank name waits, and Escape goes back without saving" with scenarios {
  scenarios.run(main, autostart: false, settings: [home], () => {
    program = open_worksheet(house, "ev.txt")
    press(program, "A" + save_as(each("", " \u{a0} ")), "Type a name.")
    press(program, "okul.txt", "okul.txt")
    program.type_text(escape)
    expect becomes_true(2s, () => not screen(program).contains("File name"))
    expect file_names() == ["ev.txt"] and screen(program).contains("A{house}")
    expect title(program) == "ev.txt not saved line 1"
    press(program, ctrl('r'), "File name")
    expect not screen(program).contains("okul.txt")
  })
}

test "whatever fails during 'save as', the title changes only with a whole file" with scenarios {
  scenarios.run(main, autostart: false, settings: [home], () => {
    program = open_worksheet("ev")
    press(program, "bu {ctrl('r')}okul.txt", "okul.txt")
    simulate(() => {
      program.type_text(enter)
      scenarios.wait(1s)
    })

    // Some of the faults stop the editor, and then it has no title.
    is_running = program.wait_for_exit(5s) is none
    was_confirmed = screen(program).contains("Saved okul.txt.")
    expected = if was_confirmed { "okul.txt line 1" } else { "sheet.txt not saved line 1" }
    if is_running { expect title(program) == expected }
    scenarios.power_loss()
    expect read_file("sheet.txt") == "ev"
    expect read_file("okul.txt") == "bu ev" or (not was_confirmed and read_file("okul.txt") is none)
  })
}

test "of two editors that save under one name at once, the second asks" with scenarios {
  scenarios.run(main, autostart: false, settings: [home], () => {
    editors = [open_worksheet("ev"), open_worksheet("ev")]

    // On a slow disk, both find the name free.
    if each(false, true) { set_disk_fault(:slow(100ms)) }
    for number, editor in editors { editor.type_text("{number}{save_as("okul.txt")}") }
    expect becomes_true(2s, () => editors.any(editor => screen(editor).contains("exists already")))
    late = if screen(editors[0]).contains("exists already") { 0 } else { 1 }
    press(editors[1 - late], "", "Saved okul.txt.")
    expect read_file("okul.txt") == "{1 - late}ev"
    press(editors[late], ctrl('o'), "Saved okul.txt.")
    expect read_file("okul.txt") == "{late}ev" and read_file("sheet.txt") == "ev"
  })
}

// Quitting

test "quitting asks about unsaved work" with scenarios {
  scenarios.run(main, autostart: false, settings: [home], () => {
    program = open_worksheet("ev")
    press(program, "bu {ctrl(each('q', 'c'))}", "Save your changes")
    program.type_text(escape)
    expect becomes_true(2s, () => not screen(program).contains("Save your changes"))
    press(program, ctrl('q'), "Save your changes")
    (key, kept) = each(("s", "bu ev"), (ctrl('d'), "ev"))
    program.type_text(key)
    expect program.wait_for_exit(1s) == 0 and read_file("sheet.txt") == kept
  })
}

test "quitting keeps a copy unless the work is discarded" with scenarios {
  scenarios.run(main, autostart: false, settings: [home], () => {
    program = open_worksheet("ev")
    (key, copies) = each(("k", 1), (ctrl('d'), 0))
    program.type_text("bu {ctrl('q')}{key}")
    expect program.wait_for_exit(1s) == 0 and read_file("sheet.txt") == "ev"
    expect scenarios.count_files_containing("bu ev") == copies
  })
}

test "typing on after Ctrl-C doesn't throw the work away" with scenarios {
  scenarios.run(main, autostart: false, settings: [home], () => {
    program = open_worksheet("ev")
    program.type_text("bu {ctrl('c')}evde")
    expect program.wait_for_exit(1s) is none and screen(program).contains("Save your changes")
  })
}

test "saving at a quit doesn't overwrite another program's work without asking" with scenarios {
  scenarios.run(main, autostart: false, settings: [home], () => {
    if each(true, false) { write_file("sheet.txt", "ev") }
    program = start_command("sheet.txt", has_terminal: true)
    press(program, "", "sheet.txt")
    write_file("sheet.txt", "okul")
    press(program, "bu {ctrl('q')}s", "has changed")
    program.type_text(escape)
    expect program.wait_for_exit(2s) is none and read_file("sheet.txt") == "okul"
    expect screen(program).contains("not saved") and not screen(program).contains("has changed")
  })
}

test "a table with a mistake is saved together with the worksheet" with scenarios {
  scenarios.run(main, autostart: false, settings: [home], () => {
    program = open_worksheet("ev")
    press(program, "bu {ctrl('t')}?", "Line 1: ")
    program.type_text("{ctrl('q')}s")
    expect program.wait_for_exit(1s) == 0 and read_file("sheet.txt") == "bu ev"
    expect read_file("home/.config/mend/endings.txt") == "?{grammar.standard_text}"
  })
}

// Being stopped

test "if the editor is stopped, unsaved work is kept in a copy" with scenarios {
  scenarios.run(main, autostart: false, settings: [home], () => {
    program = open_worksheet("eve")
    press(program, "bu {find_and_replace("ev", "okul")}y", "1 of 1 approved")
    program.signal(each(:hup, :term))
    expect program.wait_for_exit(5s) is not none and read_file("sheet.txt") == "eve"
    expect scenarios.count_files_containing("bu okula") == 1
    press(open_worksheet("eve"), "", "Unsaved work from earlier is in home/.local/state/mend")
  })
}

test "editors that are stopped at once each keep their worksheet and table" with scenarios {
  scenarios.run(main, autostart: false, settings: [home], () => {
    editors = [open_worksheet("ev"), open_worksheet("ev")]
    for number, editor in editors { press(editor, "{number}{ctrl('t')}#{number}", "#{number}#") }
    for editor in editors { editor.signal(:hup) }
    for editor in editors { expect editor.wait_for_exit(5s) is not none }
    expect copies() == ["#0{grammar.standard_text}", "#1{grammar.standard_text}", "0ev", "1ev"]
  })
}

test "work that can't be kept is printed" with scenarios {
  scenarios.run(main, autostart: false, settings: [home], () => {
    program = open_worksheet("iki\nüç")
    press(program, "bir ", "bir iki")
    set_disk_fault(:full)
    program.signal(:term)
    expect program.wait_for_exit(5s) is not none
    press(program, "", "bir iki\nüç")
  })
}

test "printed work keeps its tabs, and can't clear the screen" {
  expect printable("bir\tiki") == "bir\tiki" and not printable("\x1b[2J").contains("\x1b")
}

// Saved work that its file no longer holds

// What the teacher, or another program, does to the page that's showing.
type Step = typed | erased | saved | saved_as | turned | overwritten(Overwrite) | deleted

type Overwrite = same_text | first_text | same_size | longer | other_line_breaks | not_utf8

// All that the teacher knows of a page.
data Known { file: Text, text: Text, last_saved: Text, is_her_work: Bool = false }

const first_texts = ["ev\n", "[ki]\n"]

fn overwritten_with(kind: Overwrite, text: Str, first: Str) -> List<u8> {
  match kind {
    :same_text => concat([text])
    :first_text => concat([first])
    :same_size => concat(["?".repeat(text.size)])
    :longer => concat([text, "?"])
    :other_line_breaks => concat([text.replace("\n", "\r\n")])
    :not_utf8 => [0xfd]
  }
}

test "saved work is copied at the end if another program has overwritten it" with scenarios {
  scenarios.run(main, autostart: false, settings: [home], () => {
    program = edit_and_save()
    write_file("ev.txt", "other")
    if each(true, false) {
      press(program, ctrl('q'), quit_question)
      program.type_text("k")
    } else {
      program.signal(:hup)
    }

    expect program.wait_for_exit(5s) is not none
    expect copies() == ["A{house}"] and read_file("ev.txt") == "other"
  })
}

test "saved work whose file was deleted can be saved again at a quit" with scenarios {
  scenarios.run(main, autostart: false, settings: [home], () => {
    program = edit_and_save()
    remove_file("ev.txt")
    press(program, ctrl('q'), quit_question)
    program.type_text("s")
    expect program.wait_for_exit(1s) == 0 and read_file("ev.txt") == "A{house}" and copies() == []
  })
}

test "a quit doesn't ask if another program has cost none of the teacher's work" with scenarios {
  scenarios.run(main, autostart: false, settings: [home], () => {
    case = each("only opened", "same bytes", "earlier name")
    program = if case == "only opened" { open_worksheet(house, "ev.txt") } else { edit_and_save() }
    if case == "earlier name" {
      press(program, save_as("okul.txt"), "Saved okul.txt.")
      remove_file("ev.txt")
    } else {
      write_file("ev.txt", if case == "same bytes" { "A{house}" } else { "other" })
    }

    program.type_text(ctrl('q'))
    expect program.wait_for_exit(1s) == 0 and copies() == []
  })
}

test "no answer loses saved work whose file goes while the question is showing" with scenarios {
  scenarios.run(main, autostart: false, settings: [home], () => {
    program = edit_and_save()
    press(program, "{ctrl('t')}#{ctrl('q')}", quit_question)
    remove_file("ev.txt")
    key = each("s", "k", ctrl('d'))
    program.type_text(key)
    expect program.wait_for_exit(1s) == 0
    expect (read_file("ev.txt") == "A{house}") == (key == "s")
    expect copies().has("A{house}") == (key != "s")
    expect copies().has("#{grammar.standard_text}") == (key == "k")
  })
}

test "whatever was done to the files, the end keeps just the work that they lack" (
  steps: List<Step>,
  is_stopped: Bool,
) with scenarios {
  scenarios.run(main, autostart: false, settings: [home], () => {
    var pages = List.filled_by(2, page => {
      Known { file: "{page}.txt", text: first_texts[page], last_saved: first_texts[page] }
    })

    for page in pages { write_file(page.file, page.text) }
    program = start_command("0.txt --endings 1.txt", has_terminal: true)
    press(program, "", "0.txt")
    var shown = 0
    for number, step in steps.first_items(12) {
      edit page = pages[shown]
      match step {
        :typed => {
          program.type_text("#")
          page = Known { ..page, text: "#{page.text}", is_her_work: true }
        }
        :erased => {
          program.type_text(backspace)
          page.text = Text(page.text.trim_prefix("#"))
        }
        :saved | :saved_as => {
          is_renamed = step is :saved_as and shown == 0
          if is_renamed { page.file = "new{number}.txt" }
          program.type_text(if is_renamed { save_as(page.file) } else { ctrl('s') + ctrl('o') })
          page = Known { ..page, last_saved: page.text, is_her_work: true }
        }
        :turned => {
          program.type_text(ctrl('t'))
          shown = 1 - shown
        }
        :overwritten(kind) =>
          write_file(page.file, overwritten_with(kind, page.text, first_texts[shown]))
        :deleted => if read_file_bytes(page.file) is not none { remove_file(page.file) }
      }

      scenarios.wait(100ms)
    }

    files = pages.map(page => read_file_bytes(page.file))
    at_risk = pages.filter(page => {
      page.text != page.last_saved
        or (page.is_her_work and read_file_bytes(page.file) != page.text.bytes)
    })

    if is_stopped {
      program.signal(:hup)
    } else if at_risk.is_empty() {
      program.type_text(ctrl('q'))
    } else {
      press(program, ctrl('q'), quit_question)
      program.type_text("k")
    }

    expect program.wait_for_exit(5s) is not none
    expect copies() == at_risk.map(page => page.text).sorted()
    expect pages.map(page => read_file_bytes(page.file)) == files
  })
}

// Ctrl-Z

// Whether it has ever given the screen back to the shell.
fn has_left_screen(program: HostProcess) -> Bool {
  program.terminal_output().contains("\x1b[?1049l")
}

fn expect_ctrl_z_does_nothing(program: HostProcess) {
  before = screen(program)
  program.type_text(ctrl('z'))
  scenarios.wait(1s)
  expect not has_left_screen(program) and screen(program) == before
}

test "in the worksheet and the table, Ctrl-Z is undo" with scenarios {
  scenarios.run(main, autostart: false, settings: [home], () => {
    program = open_worksheet("ev")
    press(program, "{each(Text(), ctrl('t'))}#", "not saved")
    program.type_text(ctrl('z'))
    expect becomes_true(2s, () => not screen(program).contains("not saved"))
    expect not has_left_screen(program)
  })
}

test "Ctrl-Z does nothing in the find dialog, a review or the question on quitting" with scenarios {
  scenarios.run(main, autostart: false, settings: [home], () => {
    program = open_worksheet("evde evi")
    press(program, "{ctrl('f')}ev", "Find          ev")
    expect_ctrl_z_does_nothing(program)
    press(program, "{enter}oda{enter}y", "1 of 2 approved")
    expect_ctrl_z_does_nothing(program)
    press(program, "2{ctrl('s')}", "Saved sheet.txt.")
    expect read_file("sheet.txt") == "odada odası"
    press(program, "bu {ctrl('q')}", "Save your changes")
    expect_ctrl_z_does_nothing(program)
    program.type_text("s")
    expect program.wait_for_exit(1s) == 0 and has_left_screen(program)
    expect read_file("sheet.txt") == "bu odada odası"
  })
}

test "outside the worksheet and the table, Ctrl-Z leaves even a message there" with scenarios {
  scenarios.run(main, autostart: false, settings: [home], () => {
    program = open_worksheet("evi eve")
    write_file("sheet.txt", "okul")
    write_file("oda.txt", "oda")
    review = find_and_replace("ev", "oda")
    (keys, shown) = each(
      (ctrl('f'), "Find and replace"),
      ("{ctrl('f')}ev{enter}oda", "Replace with  oda"),
      (find_and_replace("kır", ""), "No word is"),
      ("{review}y", "Choose one by its number."),
      ("{review}2", "1 of 2 approved"),
      (review + ctrl('c'), "Save your changes"),
      (ctrl('q'), "Save your changes"),
      ("{ctrl('t')}#{ctrl('q')}", "Save your changes"),
      (ctrl('s'), "has changed"),
      (save_as(""), "Type a name."),
      (save_as("oda.txt"), "exists already"),
    )
    press(program, "bu {keys}", shown)
    expect_ctrl_z_does_nothing(program)

    // Nothing was undone out of sight.
    program.signal(:term)
    expect program.wait_for_exit(5s) is not none and copies().any(kept => kept.starts_with("bu "))
  })
}

test "Ctrl-Z doesn't suspend the editor when there's no room for the text" with scenarios {
  scenarios.run(main, autostart: false, settings: [home], () => {
    program = open_worksheet("ev")
    program.resize(each(0, 1, 80), each(0..5))
    scenarios.wait(1s)
    program.type_text(ctrl('z'))
    scenarios.wait(1s)
    expect not has_left_screen(program)
  })
}

test "Ctrl-Z doesn't suspend the editor when it comes together with other keys" with scenarios {
  scenarios.run(main, autostart: false, settings: [home], () => {
    write_file("sheet.txt", "eve")
    program = start_command("sheet.txt", has_terminal: true)
    keys: List<Text> = [ctrl('t'), ctrl('f'), "ev", enter, "oda", enter, "y", ctrl('s')]
    program.type_text(ctrl('z') + keys.join(ctrl('z')) + ctrl('z'))
    scenarios.wait(1s)
    expect not has_left_screen(program) and read_file("sheet.txt") == "odaya"
  })
}

test "after any keys, on a screen of any size, Ctrl-Z doesn't suspend the editor" (
  picks: List<u8>,
  columns: u8,
  rows: u8,
) with scenarios {
  scenarios.run(main, autostart: false, settings: [home], () => {
    program = open_worksheet("Evi eve.")

    // This isn't undone before the end, so a Ctrl-C asks and doesn't quit.
    press(program, "bu ", "bu Evi")
    program.resize(1 + columns % 90, 1 + rows % 30)
    for pick in picks.first_items(30) {
      key = some_keys[pick % some_keys.size]
      if key != ctrl('z') { program.type_text(key) }
      scenarios.wait(100ms)
    }

    // The second comes so soon after an Escape that it's read with Alt.
    program.type_text(ctrl('z') + escape + ctrl('z'))
    scenarios.wait(1s)
    expect not has_left_screen(program)
  })
}
