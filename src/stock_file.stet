// Keeps the stock in a file. Until that exists, the built-in stock stands in for it.
import io
import unicode
import ./stock { Stock }
import ./stock_text { Invalid, built_in, decode, parse }

pub data Failure { message: Text }

// The program makes its config folder when it first saves, but never a named file's folder.
pub type Location = named(Path) | config_folder(Path)

pub fn Location.path(self) -> Path {
  match self {
    :named(file) => file
    :config_folder(folder) => "{folder}/stock.txt"
  }
}

pub type StockFile {
  pub readonly location: Location,
  pub readonly text: Text,
  pub readonly stock: Frozen<Stock>,
  // This is true until the file has been found or saved.
  is_unseen: Bool = false,
}
  // The stock that's in use is the one that the text loads as.
  claim identical(parse(@text), @stock)

pub fn StockFile.open(location: Location) -> StockFile {
  claim never uses files except [io.read]

  if read_saved(location.path()) is some(saved) { return load(location, saved) }
  StockFile { ..load(location, built_in()), is_unseen: true }
}

// A name that isn't a file's may have been mistyped, so the learner is told.
pub fn StockFile.warning(self) -> Text? {
  if not @is_unseen or @location is not :named(_) { return none }
  "{@location.path().display()} doesn't exist yet, so this is the built-in stock. "
    + "Your first edit creates it{@location.proviso()}."
}

// Qualifies a promise to write the file.
fn Location.proviso(self) -> Text {
  if self is :named(_) { ", if its folder exists" } else { "" }
}

// Returns the folder that a file is in, spelled as it is in the file's path.
fn parent_of(path: Str) -> Text {
  (folder, name) = path.cut_last('/')
  if name is none { return "." }
  (trimmed, _slashes) = unicode.split_suffix_where(folder, letter => letter == '/')
  trimmed
}

// If the file is gone, the stock in use may be the only copy, so the built-in one doesn't stand in.
pub fn StockFile.reload(edit self) {
  claim never uses files except [io.read]

  saved = read_saved(@location.path()) else fail Failure {
    message: "there's no file, and your next edit will write it{@location.proviso()}",
  }

  @is_unseen = false  // The file is there, even if it won't load.
  self = load(@location, saved)
}

// Returns none if there's no file.
fn read_saved(path: Path) -> List<u8>? {
  io.read(path) catch e {
    if e.reason is :missing { return none }
    fail Failure { message: "can't read the stock: {e}" }
  }
}

fn load(location: Location, saved: [u8]) -> StockFile {
  text = decode(saved) catch e { fail location.refusal(e) }
  stock = parse(text) catch e { fail location.refusal(e) }
  StockFile { location, text, stock: Frozen.of(stock) }
}

fn Location.refusal(self, invalid: Invalid) -> Failure {
  Failure { message: "{@path().display()}: {invalid.message()}" }
}

type ChangedElsewhere {}

// Saves `text` only if it loads, and the file still holds what this last read or saved.
pub fn StockFile.save(edit self, text: Str) {
  claim before replace_file(_, _, written) { parse(written) returned _ }
  claim before replace_file(_, expected, _) { expected == old @text }
  claim never uses files except [replace_file]
  claim if succeeds { @text == text and replace_file(text: text) returned _ }
  claim if fails { @text == old @text and identical(@stock, old @stock) }

  stock = parse(text) catch e { fail Failure { message: e.message() } }
  replace_file(@location, @text, text) catch e {
    fail match e {
      ChangedElsewhere(_) => Failure {
        message: "the file was changed elsewhere, so reload it first",
      }
      // A missing file is simply written, so what's missing is its folder.
      io.Error(problem) if problem.reason is :missing => Failure {
        message: "the folder {parent_of(@location.path().display())} doesn't exist",
      }
      io.Error(problem) => Failure { message: "{problem}" }
    }
  }

  @text = text
  @stock = Frozen.of(stock)
  @is_unseen = false
}

fn replace_file(location: Location, expected: Str, text: Str) {
  claim never uses files except [io.make_folders, io.update]
  claim before io.update(path) { path.display() == location.path().display() }
  claim if succeeds { replacement(expected: expected, text: text) returned _ }

  if location is :config_folder(folder) { io.make_folders(folder) }

  // The screen is frozen meanwhile, so this doesn't wait long for another run's turn.
  io.update(location.path(), wait: 2s, had => replacement(had, expected, text))
}

// Returns what to write over `had`, which is none if there's no file.
fn replacement(had: [u8]?, expected: Str, text: Str) -> List<u8> {
  claim if had is some(bytes) and bytes != expected.bytes and bytes != text.bytes {
    fails ChangedElsewhere
  } else {
    succeeds and result == text.bytes
  }

  if had is some(bytes) and bytes != expected.bytes and bytes != text.bytes {
    fail ChangedElsewhere {}
  }

  copy text.bytes
}
