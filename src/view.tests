import system { FakeDisk }
import ./samples { older_text }
import ./screens {
  backspace, down, end, erase_line, escape, open_app, paste, press, render, up, words_after,
}
import ./stock_text { built_in }

with Fs, Disk, FileInfo, FileControl = FakeDisk.new()

const one_noun =
  "vowels A | a | ä\nchange t | d\nending inessive | ssA | weak | in the _\nnoun pata | pot\n"

test "an exception that's added takes over from the rules at once" {
  (typed, verdict) = each(("patas", "Right! patas"), ("padassa", "✗ exception"))
  var app = open_app(one_noun)
  expect press(edit app, "\t{end}\r | inessive patas\r\t{typed}\r").contains(verdict)
}

test "a rule that's changed is used for the next answer" {
  var app = open_app(one_noun)
  expect press(edit app, "\t{down}\r{backspace}r\r\tparassa\r").contains("Right! parassa")
}

test "a stock that was saved before there were shapes is used as it is" {
  var app = open_app(older_text)
  expect not words_after(edit app, "?").contains("partitive")
  while app.drill_screen.drill.question.meaning() != "into the land" {
    app.drill_screen.drill.advance()
  }

  shown = words_after(edit app, "maaan\r")
  expect shown.contains("✗ exception") and not shown.contains("shape")
  expect Fs.files["stock.txt"] == older_text
}

test "looking at the stock doesn't disturb an answer" {
  var app = open_app(one_noun)
  expect press(edit app, "pada\t{each("\t", escape)}ssa\r").contains("Right! padassa")
}

test "an edit replaces the question and what was typed only if it changes the stock" {
  rules = built_in().lines().filter(line => not line.starts_with("noun ")).join("\n")
  var app = open_app("{rules}\nnoun katu | street\n", only: ["inessive"])
  shown = words_after(edit app, "kadu\ta# note\r\t")
  expect shown.contains("in the street > kadu ") and Fs.files["stock.txt"].contains("\n# note\n")

  expect words_after(edit app, "\tanoun työ | work\r\t").contains("in the work")
  expect app.drill_screen.editor.text() == ""
}

const some_keys: List<Text> = [
  "\r",
  "\t",
  escape,
  "?",
  ";",
  "a",
  "d",
  "y",
  "r",
  backspace,
  erase_line,
  up,
  down,
  end,
  "padassa",
  "patassä",
  "noun kala | fish",
  "change t | -",
  "ending genitive | n | weak | of _",
  paste("# two\rlines"),
]

// Each key redraws the screen and reloads the file, so thousands would take minutes.
type Choices = List<u8> where it.size <= 150

test "whatever is pressed, the file holds the stock that's in use" (
  choices: Choices,
  columns: u8,
  rows: u8,
) {
  var app = open_app(one_noun), session = ui.Session.new((Int(columns) + 1, Int(rows) % 40 + 1))
  for choice in choices {
    session.send_keys(some_keys[choice % some_keys.size], uses_alt: false)
    _ = render(edit session, edit app)
    if session.has_quit() { break }
    saved = StockFile.open(:named("stock.txt"))
    expect saved.stock
      == if app.is_editing { app.stock_screen.file.stock } else { app.drill_screen.drill.stock }
  }
}

test "a very long answer is marked like any other" {
  var app = open_app(one_noun)
  expect press(edit app, "{paste("a".repeat(5000))}\r").contains("No rule explains that")
}
