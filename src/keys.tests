// What a terminal sends for the keys that tests press.
pub const up = "\x1b[A"
pub const down = "\x1b[B"
pub const right = "\x1b[C"
pub const left = "\x1b[D"
pub const page_up = "\x1b[5~"
pub const page_down = "\x1b[6~"
pub const end = "\x1b[F"
pub const ctrl_end = "\x1b[1;5F"
pub const escape = "\x1b"
pub const enter = "\r"
pub const backspace = "\x7f"

pub fn ctrl(letter: u8) -> Text { "{Char(letter & 0x1f)}" }

// This begins a review, or only finds if the replacement is empty.
pub fn find_and_replace(sought: Str, replacement: Str) -> Text {
  "{ctrl('f')}{sought}{enter}{replacement}{enter}"
}

pub fn save_as(name: Str) -> Text { "{ctrl('r')}{name}{enter}" }

// Generated tests pick from these.
pub const some_keys = [
  ctrl('f'),
  ctrl('n'),
  ctrl('r'),
  ctrl('t'),
  ctrl('z'),
  ctrl('c'),
  enter,
  escape,
  up,
  down,
  left,
  right,
  "ev{enter}oda{enter}",
  find_and_replace("ev", "oda"),
  "y",
  "n",
  "a",
  "1",
  "2",
]
