import file_details
import sim
import system { FakeDisk }
import tasks

with Fs, Disk, FileInfo, FileControl = FakeDisk.new()

fn open() -> StockFile { StockFile.open(:config_folder("config")) }

fn with_noun(word: Str) -> Text { "{built_in()}noun {word} | thing\n" }

test "nothing is written until the first edit, which the next run loads" {
  var file = open()
  expect file.text == built_in() and Fs.files.is_empty()
  file.save(with_noun("lasi"))
  expect open().text == with_noun("lasi") and open().stock == file.stock
  expect file.stock.nouns.last()?.word == "lasi"
}

test "a stock that wouldn't load isn't saved" {
  var file = open()
  expect file.save(with_noun("talo")) fails Failure { .. }
  expect file.text == built_in() and Fs.files.is_empty()
}

test "a change made elsewhere isn't overwritten" {
  var file = open(), other = open()
  other.save(with_noun("lasi"))
  expect file.save(with_noun("kala")) fails Failure {
    message: "the file was changed elsewhere, so reload it first",
  }

  expect open().text == with_noun("lasi")
}

test "of two runs that save at once, the one that's told it succeeded is kept" {
  words = ["lasi", "kala"]
  saved = tasks.map(words, word => {
    var file = open()
    _ = tasks.sleep(1s)
    file.save(with_noun(word)) catch _ { return false }
    true
  })

  expect saved.count(is_saved => is_saved) == 1
  expect open().text == with_noun(if saved[0] { words[0] } else { words[1] })
}

test "a failing disk or a power cut leaves the old stock or the new one" {
  var file = open()
  file.save(with_noun("lasi"))
  is_saved = simulate(() => {
    file.save(with_noun("kala")) catch _ { return false }
    true
  })

  Disk.restart(Sim.below(9))
  expect file.text == with_noun(if is_saved { "kala" } else { "lasi" })
  expect open().text == with_noun("kala") or (not is_saved and open().text == with_noun("lasi"))
}

test "a file from another editor can be saved over" {
  Fs.files["config/stock.txt"] = copy "\u{feff}{built_in().replace("\n", "\r\n")}".bytes
  var file = open()
  file.save(with_noun("lasi"))
  expect open().text == with_noun("lasi")
}

test "a file that was deleted elsewhere is written again" {
  var file = open()
  file.save(with_noun("lasi"))
  io.remove("config/stock.txt")
  file.save(with_noun("kala"))
  expect open().text == with_noun("kala")
}

test "a named file's folder is blamed just when it's missing, and is never made" {
  (path, folder): (Path, Path) = each(
    ("no/s.txt", "no"),
    ("no/such/s.txt", "no/such"),
    ("no/such//s.txt", "no/such"),
    ("./no/työ kirja/s.txt", "./no/työ kirja"),
    ("/tmp/no/s.txt", "/tmp/no"),
  )

  // The folder may never have been there, or may go while the file is in use.
  was_there = each(false, true)
  if was_there {
    io.make_folders(folder)
    io.save(path, built_in())
  }

  var file = StockFile.open(:named(path))
  io.remove_tree(folder)
  expect file.save(with_noun("lasi")) fails Failure { message }
    and message == "the folder {folder.display()} doesn't exist"
  expect not io.exists(folder) and file.text == built_in()

  io.make_folders(folder)
  file.save(with_noun("lasi"))
  expect io.read_text(path) == with_noun("lasi")
}

test "a link into a missing folder isn't blamed on the link's own folder" {
  io.make_folders("mine")
  file_details.make_symlink("gone/s.txt", "mine/s.txt")
  var file = StockFile.open(:named("mine/s.txt"))
  expect file.save(with_noun("lasi")) fails Failure { message }
    and message == "\"mine/s.txt\": access is denied"
}

test "a reload promises a file outright only if the next edit does write it" {
  location = each(Location.named("config/stock.txt"), Location.config_folder("config"))
  var file = StockFile.open(location)
  promise = "there's no file, and your next edit will write it"
  wanted = if location is :named(_) { "{promise}, if its folder exists" } else { promise }
  expect file.reload() fails Failure { message } and message == wanted

  _ = file.save(with_noun("lasi")) catch _ {}
  expect Fs.files.has("config/stock.txt") == (wanted == promise)
}

test "a comment of any bytes loads if it's UTF-8, and is otherwise named by its line" (
  junk: List<u8>,
  place: u8,
) {
  var lines = built_in().lines().map(line => copy line.bytes)
  at = Int(place) % lines.size
  comment = concat(["#", junk.filter(byte => byte != '\n')])
  lines.insert(at, comment)
  Fs.files["config/stock.txt"] = lines.join(['\n'])
  if comment.utf8() is none {
    message = "config/stock.txt: line {at + 1}: it isn't UTF-8 text"
    expect open() fails Failure { message: refusal } and refusal == message
  } else {
    expect open().stock == Frozen.of(parse(built_in()))
  }
}
