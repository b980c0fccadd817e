// Types into the built program, PROGRAM, on a terminal of its own, and checks what it draws.
// The stock is far larger than anyone would write by hand, and an edit to it has to reach the disk.
import exec
import io
import net
import settings
import tasks
import extra/tui

// The running program's terminal, and an emulator that its output is played on.
type Sitting { child: exec.Child, terminal: net.ConnId, screen: tui.Pane }

fn start(command: Command) -> Sitting {
  on_terminal = exec.Start {
    input: :terminal,
    output: :terminal,
    rows: 24,
    columns: 80,
    input_permit: exec.any_input(),
  }

  :started(child) = exec.start(command, on_terminal) else panic("it didn't start")
  terminal = Exec.stream(child, :input) else panic("it has no terminal")
  Sitting { child, terminal, screen: tui.Pane.new(80, 24, 0) }
}

fn Sitting.press(self, keys: Str) { @terminal.add(keys.bytes) }

fn Sitting.wait_for(edit self, text: Str) {
  while not @screen.frame(0).text().contains(text) {
    output = tasks.limit_waits(10s, () => @terminal.next()) catch _ { none }
    _ = @screen.push(output else panic("it didn't show {text}, but {@screen.frame(0).text()}"))
  }
}

// Goes back from the editor, quits, and checks that `line` has reached the file.
fn Sitting.quit_with_saved(edit self, path: Path, line: Str) {
  @press("\t")
  @wait_for("Say it in one word")
  @press("\x1b")

  // The program can't end while the terminal's buffer is full.
  while tasks.limit_waits(10s, () => @terminal.next()) is not none {}
  if not exec.wait_for_end(@child) is :exited(0) { panic("it didn't end cleanly") }
  if not io.read_text(path).contains("\n{line}\n") { panic("the edit wasn't saved") }
}

// Returns a stock of 4,913 made-up nouns, and two endings with 289 shape lines that each fit 17.
fn large_stock() -> Text {
  var stock = Text("vowels A | a | ä\nneutral u\nchange t | d\n")
  stock.add("ending inessive | ssA | weak | in the _\n")
  stock.add("ending elative | stA | weak | from inside the _\n")
  letters = "bcdfghjlmnpqrsvxz".char_list()
  for a in letters {
    for b in letters {
      stems = letters.map(c => "{a}a{b}a{c}a").join(" ")
      for name in ["inessive", "elative"] { stock.add("shape {name} | {a}{b}A | ends {stems}\n") }
      for c in letters { stock.add("noun {a}a{b}a{c}a | thing\n") }
    }
  }

  stock
}

// `first_words` are some that the first screen has to show.
fn drill_and_edit(command: Command, first_words: [Str]) {
  io.save("stock.txt", large_stock())
  var sitting = start(command)
  sitting.wait_for("0 of 0 right")
  for words in first_words { sitting.wait_for(words) }
  sitting.press("x\r")
  sitting.wait_for("0 of 1 right")
  sitting.wait_for("because the stem ends in")
  sitting.wait_for("a is a back vowel")
  sitting.press("\tanoun ha;ta; | emergency\r")
  sitting.wait_for("hädässä")
  sitting.quit_with_saved("stock.txt", "noun hätä | emergency")
}

// The program's limits have to let it save in a folder that wasn't there when it started.
fn save_in_new_folder(command: Command) {
  var sitting = start(command)
  sitting.wait_for("if its folder exists")
  sitting.press("\tanoun maantie | highway | front\r")
  sitting.wait_for("Not saved: the folder no/such doesn't exist")
  if io.exists("no") { panic("it made a folder") }

  io.make_folders("no/such")
  sitting.press("\r")
  sitting.wait_for("maantiellä")
  sitting.quit_with_saved("no/such/s.txt", "noun maantie | highway | front")
}

fn main() {
  program = settings.program("PROGRAM") else panic("PROGRAM isn't set")
  drill_and_edit("{program} stock.txt", [])
  save_in_new_folder("{program} no/such/s.txt")

  // The option comes before the file, which the program's limits still have to let it edit.
  io.save("only.sh", `exec "$PROGRAM" --only elative stock.txt`)
  drill_and_edit("sh only.sh", ["Only: elative", "from inside the thing"])
}
