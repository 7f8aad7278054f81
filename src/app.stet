// The state of the editor, and what the teacher can do to it.
import io
import system
import unicode
import ./document { ChangedOnDisk, Document, NameTaken, Refusal }
import ./grammar { Grammar }
import ./near_misses
import ./review { Decision, Review }
import ./search { Search, Term }

pub type Page = worksheet | endings

// `search` has the table, and `confirm_quit` the unsaved pages, as they were when the dialog
// opened.
pub type Dialog =
  | search(Frozen<Grammar>)
  | save_as
  | confirm_quit(List<Page>)
  | confirm_overwrite(Conflict)

// Why a save has to ask before it overwrites a file.
pub type Conflict = changed_on_disk(Page) | name_taken

// A message that stays until the next key.
pub data Notice { text: Text, is_problem: Bool }

// What's typed in one field of a dialog, and what was typed there before.
pub data Field { text: Text = "", history: List<Text> = [] }

fn Field.start_again(edit self) {
  if not @text.is_empty() { @history.push(replace(edit @text, "")) }
}

pub data Reviewing { review: Review, near_misses: Frozen<List<Text>>, selected: Size = 0 }

pub data App {
  worksheet: Document,
  // The table of endings and exceptions.
  endings: Document,
  page: Page = :worksheet,
  sought: Field = Field {},
  replacement: Field = Field {},
  new_name: Field = Field {},
  // A review covers the page, so the worksheet can't be edited while there is one.
  reviewing: Reviewing? = none,
  dialog: Dialog? = none,
  notice: Notice? = none,
  // Only the teacher's own answer sets this. Any other unsaved work is copied at the end.
  discarded: List<Page> = [],
}

pub fn App.new(take worksheet: Document, take endings: Document) -> App {
  var app = App { worksheet, endings }
  if not app.worksheet.has_file() { app.tell("This is a new file.") }
  app
}

pub fn App.tell(edit self, text: Str) { @notice = Notice { text, is_problem: false } }

pub fn App.warn(edit self, text: Str) { @notice = Notice { text, is_problem: true } }

// Puts the warning below any message that's there already.
pub fn App.also_warn(edit self, text: Str) {
  @warn(if @notice is some(earlier) { "{earlier.text}\n{text}" } else { text })
}

pub fn App.document(self, page: Page) -> edit Document {
  match page {
    :worksheet => @worksheet
    :endings => @endings
  }
}

// This reads their files.
pub fn App.unsaved_pages(self) -> List<Page> {
  claim if @worksheet.is_modified() { result.has(:worksheet) }
  claim if @endings.is_modified() { result.has(:endings) }

  Page.all.filter(page => @document(page).has_unsaved_work())
}

// Returns whether it was saved, which closes any dialog. If it wasn't, the screen says why.
pub fn App.save(edit self, page: Page, overwrites: Bool = false) -> Bool {
  claim if result {
    Document.save returned _ and not @document(page).is_modified()
  }

  claim before Document.save(_, passed) { passed == overwrites }
  claim page is :worksheet or identical(@worksheet, old @worksheet)
  claim page is :endings or identical(@endings, old @endings)

  @document(page).save(overwrites) catch e {
    match e {
      ChangedOnDisk(_) => @dialog = :confirm_overwrite(:changed_on_disk(page))
      io.Error(problem) => @warn("Not saved: {problem.unquoted()}")
    }

    return false
  }

  @finish_save(page)
  true
}

fn App.finish_save(edit self, page: Page) {
  @dialog = none
  @tell("Saved {@document(page).name()}.")
}

// Stops at the first that can't be saved, and returns false.
pub fn App.save_all(edit self) -> Bool {
  claim if result { not @worksheet.is_modified() and not @endings.is_modified() }
  claim before Document.save(_, overwrites) { not overwrites }

  pages = @unsaved_pages()
  for at, page in pages {
    // Whatever is unsaved is still to come. The proof needs a long search without this.
    invariant not @worksheet.is_modified() or pages[at..].has(:worksheet)
    invariant not @endings.is_modified() or pages[at..].has(:endings)

    if not @save(page) { return false }
  }

  true
}

pub fn App.open_save_as(edit self) {
  @new_name = Field {}
  @dialog = :save_as
}

// Saves the worksheet under the name that's typed. If it can't, the dialog stays and says why, or
// gives way to a question.
pub fn App.save_as(edit self, overwrites: Bool = false) {
  name = unicode.trim(@new_name.text)
  if name.is_empty() { return @warn("Type a name.") }
  if name == @worksheet.name() {
    _ = @save(:worksheet)
    return
  }

  // The teacher typed it herself, so it may lead anywhere.
  path = system.any_path(name)

  // A table that's out of reach mustn't stop the save. If the path is at fault, the save says so.
  is_table = @endings.is_at(path) catch _ { false }
  if is_table { return @warn("Not saved: {name} is the table of endings.") }
  @worksheet.save_as(path, overwrites) catch e {
    match e {
      NameTaken(_) => @dialog = :confirm_overwrite(:name_taken)
      Refusal(refusal) => @warn("Not saved: {name} {refusal.message}.")
      io.Error(problem) => @warn("Not saved: {problem.unquoted()}")
    }

    return
  }

  @finish_save(:worksheet)
}

// A taken name goes back to be corrected. Otherwise it's back to the page, whatever asked to save.
pub fn App.leave_conflict(edit self, conflict: Conflict) {
  @dialog = if conflict is :name_taken { :save_as } else { none }
}

// Answers the question by trying the save again, with the teacher's word.
pub fn App.overwrite(edit self, conflict: Conflict) {
  @leave_conflict(conflict)
  match conflict {
    :changed_on_disk(page) => _ = @save(page, overwrites: true)
    :name_taken => @save_as(overwrites: true)
  }
}

// The table counts as it stands on the screen, whether or not it has been saved.
pub fn App.grammar(self) -> Grammar { grammar.parse(@endings.area.text()) }

// Turns to the worksheet and returns the table, or else turns to the table's mistake.
fn App.prepare_search(edit self) -> Grammar? {
  listed = @grammar() catch mistake {
    @page = :endings
    @endings.area.move_to_line(mistake.line_number)
    @warn("Mend the table before searching. {mistake.describe()}")
    return none
  }

  @page = :worksheet
  listed
}

pub fn App.open_search(edit self) {
  listed = @prepare_search() else return
  @sought.start_again()
  @replacement.start_again()
  @dialog = :search(Frozen.of(listed))
}

pub fn App.submit_search(edit self, listed: Grammar) {
  if @replacement.text.is_blank() {
    @find_from(@worksheet.area.cursor(), listed)
  } else {
    @start_review(listed)
  }
}

pub fn App.find_next(edit self) {
  if @sought.text.is_empty() { return @open_search() }
  listed = @prepare_search() else return
  @find_from(@worksheet.area.cursor() + 1, listed)
}

// Moves the cursor to the first match at or after the offset, or else to the first of all.
fn App.find_from(edit self, offset: Size, listed: Grammar) {
  sought = @read_term(@sought.text) else return
  matches = Search(sought, sought, listed).run(@worksheet.area.text())
  if matches.is_empty() { return @warn_of_no_match() }
  at = matches.find_where(found => found.span.start >= offset) else 0
  @dialog = none
  @worksheet.area.move_to(matches[at].span.start)
  @tell("Match {at + 1} of {matches.size}. Ctrl-N goes to the next.")
}

fn App.warn_of_no_match(edit self) {
  @warn("No word is '{@sought.text}' with endings from the table.")
}

// Begins a review of the matches, or says why it can't.
fn App.start_review(edit self, listed: Grammar) {
  // It searches the worksheet for the nouns as they were typed, and reviews all that's found.
  claim before Search.new(from, to, table) {
    from == Term(old @sought.text)
      and to == Term(old @replacement.text)
      and identical(table, listed)
  }

  claim every Search.run(_, searched) returned found {
    searched == @worksheet.area.text()
      and (found.is_empty()
        or (@reviewing is some(current)
          and current.review.text.value == searched
          and current.review.matches.value == found
          and every decision in current.review.decisions { decision is :open }))
  }

  claim identical(@worksheet, old @worksheet)

  sought = @read_term(@sought.text) else return
  replacement = @read_term(@replacement.text) else return
  text = @worksheet.area.text()
  query = Search(sought, replacement, listed)
  matches = query.run(text)
  if matches.is_empty() { return @warn_of_no_match() }

  @dialog = none
  @reviewing = Reviewing {
    near_misses: Frozen.of(near_misses.in_text(text, query.finder)),
    review: Review(text, matches),
  }
}

fn App.read_term(edit self, typed: Str) -> Term? {
  Term(typed) catch problem {
    @warn(if problem is :empty { "Type a noun to find." } else { "'{typed}' {problem.message}." })
    none
  }
}

pub fn Reviewing.decide(edit self, decision: Decision) {
  @review.decide(@selected, decision)
  @select_next()
}

// Goes on to the first match that's still undecided.
pub fn Reviewing.approve_all(edit self) {
  claim @review.guesses_nothing_since(old @review)
  claim every at, found in @review.matches.value {
    if found.is_broken { @review.decisions[at] == (old @review).decisions[at] }
  }

  @review.approve_all()
  @selected = @review.decisions.find(:open) else @selected
}

fn Reviewing.select_next(edit self) {
  if @selected + 1 < @review.size() { @selected += 1 }
}

// Approves the next or the previous choice. This reaches those that have no digit key.
pub fn Reviewing.cycle_choice(edit self, step: Int) {
  next = if @review.decisions[@selected] is :approved(choice) {
    choice + step
  } else {
    min(step, 0)
  }

  @review.decide(@selected, :approved(next.floor_mod(@review.choice_count(@selected))))
}

pub fn App.approve_selected(edit self) {
  claim if old @reviewing is some(was) {
    @reviewing is some(now) and now.review.guesses_nothing_since(was.review)
  }

  edit current = @reviewing else return
  if current.review.approve(current.selected) { return current.select_next() }
  @warn("This word can be read in more than one way. Choose one by its number.")
}

// Makes the approved changes and ends the review. Returns false if there are none.
pub fn App.apply_review(edit self) -> Bool {
  claim result
    == (old @reviewing is some(was)
      and any decision in was.review.decisions { decision is :approved(_) })
  claim if result {
    old @reviewing is some(was)
      and @worksheet.area.text() == was.review.mended()
      and @reviewing is none
  } else {
    identical(@worksheet, old @worksheet)
  }

  current = @reviewing else return false
  review = current.review
  first = review.decisions.find_where(decision => decision is :approved(_)) else {
    @warn("Nothing is approved yet. Escape leaves without a change.")
    return false
  }

  @worksheet.area.set_text(review.mended(), cursor: review.matches.value[first].span.start)
  undecided = if review.open_count() > 0 {
    ", and left {review.open_count().with_commas()} undecided"
  } else {
    ""
  }

  @tell("Changed {review.approved_count().with_noun("word", "words")}{undecided}.")
  @reviewing = none
  true
}

pub fn App.cancel_review(edit self) {
  claim @worksheet.area.text() == (old @worksheet).area.text() and @reviewing is none

  edit area = @worksheet.area
  current = @reviewing.take() else return
  area.move_to(current.review.matches.value[current.selected].span.start)
  @tell("Nothing was changed.")
}
