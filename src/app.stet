// The state of the editor, and what the teacher can do to it.
import io
import ./document { ChangedOnDisk, Document }

pub type Dialog = confirm_quit | confirm_overwrite

// A message that stays until the next key.
pub data Notice { text: Text, is_problem: Bool }

pub data App { worksheet: Document, dialog: Dialog? = none, notice: Notice? = none }

pub fn App.new(take worksheet: Document) -> App {
  var app = App { worksheet }
  if not app.worksheet.has_file { app.tell("This is a new file.") }
  app
}

pub fn App.tell(edit self, text: Str) { @notice = Notice { text, is_problem: false } }

pub fn App.warn(edit self, text: Str) { @notice = Notice { text, is_problem: true } }

pub fn App.has_unsaved_work(self) -> Bool { @worksheet.is_modified() }

// Returns whether it was saved. If it wasn't, the screen says why.
pub fn App.save(edit self, overwrites_changes: Bool = false) -> Bool {
  @dialog = none
  @worksheet.save(overwrites_changes) catch e {
    match e {
      ChangedOnDisk(_) => @dialog = :confirm_overwrite
      io.Error(problem) => @warn("Not saved: {problem.unquoted()}")
    }

    return false
  }

  @tell("Saved {@worksheet.name()}.")
  true
}
