// The state of the editor, and what the teacher can do to it.
import io
import ./document { ChangedOnDisk, Document }
import ./grammar { Grammar }

pub type Page = worksheet | endings

pub type Dialog = confirm_quit | confirm_overwrite(Page)

// A message that stays until the next key.
pub data Notice { text: Text, is_problem: Bool }

pub data App {
  worksheet: Document,
  // The table of endings and exceptions.
  endings: Document,
  page: Page = :worksheet,
  dialog: Dialog? = none,
  notice: Notice? = none,
}

pub fn App.new(take worksheet: Document, take endings: Document) -> App {
  var app = App { worksheet, endings }
  if not app.worksheet.has_file { app.tell("This is a new file.") }
  app
}

pub fn App.tell(edit self, text: Str) { @notice = Notice { text, is_problem: false } }

pub fn App.warn(edit self, text: Str) { @notice = Notice { text, is_problem: true } }

pub fn App.document(self, page: Page) -> edit Document {
  match page {
    :worksheet => @worksheet
    :endings => @endings
  }
}

pub fn App.unsaved_pages(self) -> List<Page> {
  Page.all.filter(page => @document(page).is_modified())
}

// Returns whether it was saved. If it wasn't, the screen says why.
pub fn App.save(edit self, page: Page, overwrites_changes: Bool = false) -> Bool {
  @dialog = none
  @document(page).save(overwrites_changes) catch e {
    match e {
      ChangedOnDisk(_) => @dialog = :confirm_overwrite(page)
      io.Error(problem) => @warn("Not saved: {problem.unquoted()}")
    }

    return false
  }

  @tell("Saved {@document(page).name()}.")
  true
}

// Stops at the first that can't be saved, and returns false.
pub fn App.save_all(edit self) -> Bool {
  for page in @unsaved_pages() {
    if not @save(page) { return false }
  }

  true
}

// The table counts as it stands on the screen, whether or not it has been saved.
pub fn App.grammar(self) -> Grammar { grammar.parse(@endings.area.text()) }
