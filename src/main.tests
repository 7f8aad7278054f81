// These tests run the real main on a simulated machine.
import extra/tui
import server/scenarios { HostProcess, becomes_true, run_command, start_command, write_file }
import ./keys { ctrl }

fn screen(program: HostProcess) -> Text {
  var pane = tui.Pane.new(80, 24, 0)
  _ = pane.push(program.terminal_output().bytes)
  pane.frame(0).text()
}

// Types the keys, and waits for the screen to show the text.
fn press(program: HostProcess, typed: Str, expected: Str) {
  program.type_text(typed)
  expect becomes_true(2s, () => screen(program).contains(expected))
}

fn open_worksheet(contents: Str) -> HostProcess {
  write_file("sheet.txt", contents)
  program = start_command("sheet.txt", has_terminal: true)
  press(program, "", "sheet.txt")
  program
}

test "a worksheet is shown until the teacher quits" with scenarios {
  scenarios.run(main, autostart: false, () => {
    program = open_worksheet("Evlerde ışık var.\n")
    press(program, "", "Evlerde ışık var.")
    program.type_text(ctrl('q'))
    expect program.wait_for_exit(1s) == 0
  })
}

test "it says so if there's no terminal" with scenarios {
  scenarios.run(main, autostart: false, () => {
    write_file("sheet.txt", "ev")
    result = run_command("sheet.txt")
    expect result.exit_code == 1 and result.stderr.contains("can't use the terminal")
  })
}
