// Keeps work that's still unsaved when the editor ends, as it does if its terminal is closed. The
// copies go in a folder of their own, because the teacher didn't ask to change her files.
import io
import settings
import time
import ./document { Document }

fn folder() -> Path {
  settings.path("XDG_STATE_HOME/mend/unsaved")
    else settings.path("HOME/.local/state/mend/unsaved")
    else fail settings.invalid("HOME", "it isn't set")
}

// Returns where the copy is.
pub fn keep(unsaved: Document) -> Path {
  // The copy has just what a save would have written, and never overwrites another file.
  claim if succeeds { io.save_new returned _ }
  claim before io.save_new(_, written, _) { written == unsaved.screen_as_file() }
  claim never uses files except [io.make_private_folders, io.save_new]

  place = folder()
  io.make_private_folders(place)

  // A shutdown stops several editors in the same instant, so the time wouldn't be enough.
  name = "{time.date(Clock.now())}-{Random.below(1 << 32).hex(8)}.txt"
  path: Path = "{place}/{name}"
  io.save_new(path, unsaved.contents())
  path
}

// Returns something to tell the teacher, if copies are waiting for her.
pub fn reminder() -> Text? {
  place = folder() catch _ { return none }  // With no folder, nothing can have been kept.
  names = io.list_names(place) catch e {
    if e.reason is :missing { return none }
    return "Can't look for unsaved work from earlier: {e.unquoted()}"
  }

  if names.is_empty() { none } else { "Unsaved work from earlier is in {place.display()}." }
}
