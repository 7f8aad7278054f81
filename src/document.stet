// A text that's being edited, and the file that it's saved in.
import file_details
import io
import ./line_breaks
import ./text_area { TextArea }

pub type Document {
  path: Path,
  // The path that it began with. Saving under another name never writes there.
  opened: Path,
  // A folder to create before saving.
  folder: Path?,
  pub area: TextArea,
  layout: Layout,
  // The text as it was last read or saved.
  saved: Frozen<Text>,
  file: FileHistory,
}

// Whether there was a file to open, until the first save.
type FileHistory = missing | opened | saved

// What Windows programs add to a text file. It's hidden while editing, and put back by a save.
data Layout { has_byte_order_mark: Bool, uses_crlf: Bool }

const byte_order_mark = "\u{feff}"

// Another program has written the file since it was read or saved here.
pub data ChangedOnDisk {}

// A file has the name that a document is to be saved under.
pub data NameTaken {}

// Why a document can't be saved under another name, even by overwriting.
pub table Refusal | message: Str {
  opened          | "is the file that you opened"
  not_a_file      | "is a folder or a device"
}

// If the file is missing, the document holds `initial`, and the first save creates it.
pub fn Document.open(path: Path, initial: Str, folder: Path? = none) -> Document {
  // Until it's edited, a save would write back the bytes that were read.
  claim if succeeds {
    every io.read_text(_, _) returned read { result.screen_as_file() == read.bytes }
  }

  claim if succeeds { result.path == path and result.opened == path }

  contents: Text? = io.read_text(path) catch io.Error { reason: :missing, .. } { none }
  (text, layout) = decode(contents else initial)
  Document {
    path,
    opened: path,
    folder,
    area: TextArea.new(text),
    layout,
    saved: Frozen.of(text),
    file: if contents is none { :missing } else { :opened },
  }
}

pub fn Document.name(self) -> Text { @path.display() }

pub fn Document.has_file(self) -> Bool { @file is not :missing }

pub fn Document.is_modified(self) -> Bool {
  // Otherwise the screen has just what was last read or saved.
  claim result or @screen_as_file() == @layout.file_of(@saved.value)

  @area.text() != @saved.value
}

// What the teacher stands to lose if the editor ends.
type Stake = nothing | text_unless_in_file | text

// A text that she has saved or edited is her work, even once every edit is undone, and another
// program may have changed its file since. One that she has only opened isn't hers to lose, and nor
// is what a new document begins with.
table stake(is_modified: Bool, file: FileHistory, was_edited: Bool) -> Stake {
  true  | _        | _     => :text
  false | :saved   | _     => :text_unless_in_file
  false | :opened  | true  => :text_unless_in_file
  false | :opened  | false => :nothing
  false | :missing | _     => :nothing
}

// Whether ending the editor now would lose any of the teacher's work.
pub fn Document.has_unsaved_work(self) -> Bool {
  claim if @is_modified() { result }

  // What she has saved or edited counts as safe only if it has just been read back from its file.
  claim if not result and (@file is :saved or (@has_file() and @area.was_edited)) {
    any io.read(path, _) returned found { path == @path and found == @screen_as_file() }
  }

  claim if result { @is_modified() or @file is :saved or @area.was_edited }

  match stake(@is_modified(), @file, @area.was_edited) {
    :nothing => false
    :text_unless_in_file => not @is_in_file()
    :text => true
  }
}

// A file that can't be read may not hold the text, so it doesn't count.
fn Document.is_in_file(self) -> Bool {
  contents = @contents()
  {
    // Reading a pipe would wait forever.
    io.stat(@path)?.kind == :file and io.read(@path, max_bytes: contents.size) == contents.bytes
  } catch _ {
    false
  }
}

pub fn Document.contents(self) -> Text { @layout.encode(@area.text()) }

// The text on the screen, with the file's own byte-order mark and line breaks.
pub spec fn Document.screen_as_file(self) -> [u8] { @layout.file_of(@area.text()) }

pub fn Document.save(edit self, overwrites: Bool) {
  // Work counts as saved only once it has been written.
  claim if succeeds { io.update returned _ } else { @saved == old @saved }
  claim if succeeds { not @is_modified() and @file is :saved }
  claim identical(@area, old @area) and @layout == old @layout
  claim @path == old @path and @opened == old @opened
  claim before io.update(path, _, _, _) { path == old @path }
  claim never uses files except [io.make_folders, io.update]

  if @folder is some(folder) { io.make_folders(folder) }
  io.update(@path, had => {
    claim if succeeds { result == @screen_as_file() }

    // It refuses just when another program's work would be lost without the teacher's word.
    claim fails
      == (not overwrites
        and had is some(found)
        and found != @layout.file_of(@saved.value)
        and found != @screen_as_file())

    @bytes_to_save(had, overwrites)
  })

  @saved = Frozen.of(@area.text())
  @file = :saved
}

// Saves the text in another file, which is the document's own from then on.
pub fn Document.save_as(edit self, path: Path, overwrites: Bool) {
  // It saves the same screen at that path, and makes no folder.
  claim before Document.save(saving, passed) {
    saving.path == path
      and saving.screen_as_file() == (old self).screen_as_file()
      and passed == overwrites
  }

  claim io.make_folders never called
  claim never uses files except [files.read, Document.save]

  // The name changes just when the file has been written.
  claim if succeeds {
    Document.save returned _ and @path == path and not @is_modified() and @file is :saved
  } else {
    identical(self, old self)
  }

  claim identical(@area, old @area) and @layout == old @layout and @opened == old @opened

  // A file that's found there is overwritten only at her word, and never the one that she opened.
  claim before Document.save(_, _) {
    io.stat(path) returned none
      or (overwrites and io.is_same_file(path, old @opened) returned false)
  }

  if io.stat(path) is some(found) {
    if found.kind is not :file { fail Refusal.not_a_file }
    if io.is_same_file(path, @opened) { fail Refusal.opened }
    if not overwrites { fail NameTaken {} }
  }

  // Another program may have just made the file. Then `save` refuses, unless it has this very text.
  var renamed = Document { ..self, path, folder: none, saved: Frozen.of(@area.text()) }
  renamed.save(overwrites) catch ChangedOnDisk(_) { fail NameTaken {} }
  self = renamed
}

// Whether the path leads to this document's file, or to where its first save will put that.
pub fn Document.is_at(self, path: Path) -> Bool {
  if io.is_same_file(path, @path) { return true }
  (other, own) = (file_details.resolve_link(path), file_details.resolve_link(@path))
  io.is_within(other, own) and io.is_within(own, other)
}

// Returns what's to take the place of what the file has now.
fn Document.bytes_to_save(self, had: [u8]?, overwrites: Bool) -> List<u8> {
  contents = @contents()
  expected = @layout.encode(@saved.value)
  if had is some(found) and found != expected.bytes and found != contents.bytes {
    if not overwrites { fail ChangedOnDisk {} }
  }

  contents.into_bytes()
}

// A file that mixes the two kinds of line break keeps each as it is.
fn decode(contents: Str) -> (Text, Layout) {
  claim result.1.file_of(result.0) == contents.bytes

  body = contents.trim_prefix(byte_order_mark)
  breaks = body.count("\n")
  layout = Layout {
    has_byte_order_mark: body.size < contents.size,
    uses_crlf: breaks > 0 and body.count("\r\n") == breaks,
  }

  proof line_breaks.crlf_is_restored(body.bytes)
  (if layout.uses_crlf { body.replace("\r\n", "\n") } else { body }, layout)
}

fn Layout.encode(self, text: Str) -> Text {
  start = if @has_byte_order_mark { byte_order_mark } else { "" }
  start + if @uses_crlf { text.replace("\n", "\r\n") } else { text }
}

spec fn Layout.file_of(self, text: Str) -> [u8] {
  body: [u8] = if @uses_crlf { text.bytes.replace("\n", "\r\n") } else { text.bytes }
  if @has_byte_order_mark { [0xef, 0xbb, 0xbf] + body } else { body }
}
