// Types into the built program, PROGRAM, on a terminal of its own, and checks what it saves.
import exec
import io
import net
import settings
import tasks
import extra/tui

// That's about 12 MB, far more than any worksheet.
const line_count = 200_000

// Plays the program's output on `screen`, which is a terminal emulator, until that shows `text`.
fn wait_for(terminal: net.Conn, edit screen: tui.Pane, text: Str) {
  while not screen.frame(0).text().contains(text) {
    output = tasks.limit_waits(60s, () => terminal.next()) catch _ { none }
    _ = screen.push(output else panic("it didn't show {text}, but {screen.frame(0).text()}"))
  }
}

fn main() {
  program = settings.program("PROGRAM") else panic("PROGRAM isn't set")
  options = exec.Start {
    input: :terminal,
    output: :terminal,
    rows: 24,
    columns: 80,
    // This keeps it away from the table and the copies of whoever runs the test.
    settings: [
      exec.EnvVar { name: "XDG_CONFIG_HOME", value: "config" },
      exec.EnvVar { name: "XDG_STATE_HOME", value: "state" },
    ],
    input_permit: exec.any_input(),
  }

  original = "Evlerde ışık var. Evet, evi de büyük; evdeki, eve mi?\r\n".repeat(line_count)
  io.save("sheet.txt", original)
  :started(child) = exec.start("{program} sheet.txt", options) else panic("it didn't start")
  terminal = Exec.stream(child, :input) else panic("it has no terminal")
  var screen = tui.Pane.new(80, 24, 0)
  wait_for(terminal, edit screen, "Evlerde ışık var.")
  terminal.add("\x06ev\roda\r".bytes)
  wait_for(terminal, edit screen, "Odalarda ışık var.")
  terminal.add("a2\r".bytes)
  wait_for(terminal, edit screen, "Changed 600,001 words, and left 199,999 undecided.")
  terminal.add("\x13".bytes)
  wait_for(terminal, edit screen, "Saved sheet.txt.")
  terminal.add("\x1a\x12Işık çalışması.txt\r".bytes)  // Undo, and save that under another name.
  wait_for(terminal, edit screen, "Saved Işık çalışması.txt.")
  if io.read_text("Işık çalışması.txt") != original { panic("'save as' wrote the wrong text") }

  // Another program changes only the last byte, so a quit has to read it all.
  io.save("Işık çalışması.txt", original.trim_suffix("\n") + "?")
  terminal.add("\x11".bytes)
  wait_for(terminal, edit screen, "Save your changes before quitting?")
  io.remove("Işık çalışması.txt")
  terminal.add("s".bytes)

  // Read to the end, since it can't end while the terminal's buffer is full.
  while tasks.limit_waits(60s, () => terminal.next()) is not none {}
  if not exec.wait_for_end(child) is :exited(0) { panic("it didn't end cleanly") }

  expected = "Odalarda ışık var. Evet, odası da büyük; odadaki, odaya mı?\r\n"
    + "Odalarda ışık var. Evet, evi de büyük; odadaki, odaya mı?\r\n".repeat(line_count - 1)
  if io.read_text("sheet.txt") != expected { panic("it saved the wrong text") }
  if io.read_text("Işık çalışması.txt") != original { panic("the quit didn't save it again") }
}
