// Types into the built program, PROGRAM, on a terminal of its own, and checks what it draws.
// The stock is far larger than anyone would write by hand, and an edit to it has to reach the disk.
import exec
import io
import net
import settings
import tasks
import extra/tui

// Plays the program's output on `screen`, which is a terminal emulator, until that shows `text`.
fn wait_for(terminal: net.Conn, edit screen: tui.Pane, text: Str) {
  while not screen.frame(0).text().contains(text) {
    output = tasks.limit_waits(10s, () => terminal.next()) catch _ { none }
    _ = screen.push(output else panic("it didn't show {text}, but {screen.frame(0).text()}"))
  }
}

// Returns a stock of 4,913 made-up nouns, and two endings with 289 shape lines that each fit 17.
fn large_stock() -> Text {
  var stock = Text("vowels A | a | ä\nneutral u\nchange t | d\n")
  stock.add("ending inessive | ssA | weak | in the _\n")
  stock.add("ending elative | stA | weak | from inside the _\n")
  letters = "bcdfghjlmnpqrsvxz".char_list()
  for a in letters {
    for b in letters {
      stems = letters.map(c => "{a}a{b}a{c}a").join(" ")
      for name in ["inessive", "elative"] { stock.add("shape {name} | {a}{b}A | ends {stems}\n") }
      for c in letters { stock.add("noun {a}a{b}a{c}a | thing\n") }
    }
  }

  stock
}

fn on_terminal() -> exec.Start {
  exec.Start {
    input: :terminal,
    output: :terminal,
    rows: 24,
    columns: 80,
    input_permit: exec.any_input(),
  }
}

// Reads to the end, since the program can't end while the terminal's buffer is full.
fn quit(terminal: net.Conn) {
  terminal.add("\x1b".bytes)
  while tasks.limit_waits(10s, () => terminal.next()) is not none {}
}

// `first_words` are some that the first screen has to show.
fn drill_and_edit(command: Command, first_words: [Str]) {
  io.save("stock.txt", large_stock())
  :started(child) = exec.start(command, on_terminal()) else panic("it didn't start")
  terminal = Exec.stream(child, :input) else panic("it has no terminal")
  var screen = tui.Pane.new(80, 24, 0)
  wait_for(terminal, edit screen, "0 of 0 right")
  for words in first_words { wait_for(terminal, edit screen, words) }
  terminal.add("x\r".bytes)
  wait_for(terminal, edit screen, "0 of 1 right")
  wait_for(terminal, edit screen, "because the stem ends in")
  wait_for(terminal, edit screen, "a is a back vowel")
  terminal.add("\tanoun ha;ta; | emergency\r".bytes)
  wait_for(terminal, edit screen, "hädässä")
  terminal.add("\t".bytes)
  wait_for(terminal, edit screen, "Say it in one word")
  quit(terminal)
  if not exec.wait_for_end(child) is :exited(0) { panic("it didn't end cleanly") }
  if not io.read_text("stock.txt").contains("\nnoun hätä | emergency\n") {
    panic("the edit wasn't saved")
  }
}

// The program's limits have to let it save in a folder that wasn't there when it started.
fn save_in_new_folder(command: Command) {
  :started(child) = exec.start(command, on_terminal()) else panic("it didn't start")
  terminal = Exec.stream(child, :input) else panic("it has no terminal")
  var screen = tui.Pane.new(80, 24, 0)
  wait_for(terminal, edit screen, "if its folder exists")
  terminal.add("\tanoun maantie | highway | front\r".bytes)
  wait_for(terminal, edit screen, "Not saved: the folder no/such doesn't exist")
  if io.exists("no") { panic("it made a folder") }

  io.make_folders("no/such")
  terminal.add("\r".bytes)
  wait_for(terminal, edit screen, "maantiellä")
  terminal.add("\t".bytes)
  wait_for(terminal, edit screen, "Say it in one word")
  quit(terminal)
  if not exec.wait_for_end(child) is :exited(0) { panic("it didn't end cleanly") }
  if not io.read_text("no/such/s.txt").contains("\nnoun maantie | highway | front\n") {
    panic("the edit wasn't saved")
  }
}

fn main() {
  program = settings.program("PROGRAM") else panic("PROGRAM isn't set")
  drill_and_edit("{program} stock.txt", [])
  save_in_new_folder("{program} no/such/s.txt")

  // The option comes before the file, which the program's limits still have to let it edit.
  io.save("only.sh", `exec "$PROGRAM" --only elative stock.txt`)
  drill_and_edit("sh only.sh", ["Only: elative", "from inside the thing"])
}
