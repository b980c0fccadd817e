// The drill and the editor as they're seen with --only.
import io
import random
import system { FakeDisk }
import ./inflection { Question }
import ./made_up { made_up_stock, pick, written }
import ./model
import ./samples { ask, older_text, sample }
import ./screens { end, lesson_rows, open_app, press, words_after }
import ./stock_text { built_in }
import ./view { App }

with Fs, Disk, FileInfo, FileControl = FakeDisk.new()

fn only_line(edit app: App) -> Text? {
  press(edit app, "").lines().first_where(row => row.contains("Only:")).map(row => Text(row.trim()))
}

fn skip_to(edit app: App, question: Question) {
  while app.drill_screen.drill.question != question { app.drill_screen.drill.advance() }
}

// Returns the names of the endings in the next hundred questions, sorted.
fn endings_asked(edit app: App) -> List<Text> {
  var names = Set<Text>()
  for _ in 0..100 {
    names.add(app.drill_screen.drill.question.ending.name)
    app.drill_screen.drill.advance()
  }

  names.keys().sorted()
}

test "the drill names the chosen endings, in the stock's order" {
  var one = open_app(only: ["partitive"])
  var two = open_app(only: ["illative", "inessive", "illative"])
  var all = open_app()
  expect only_line(edit one) == "Only: partitive"
  expect only_line(edit two) == "Only: inessive, illative"
  expect only_line(edit all) is none
}

test "a list of chosen endings that's wider than the screen is shown whole" {
  names = sample.grammar.endings.map(ending => ending.name)
  var app = open_app(only: names.reversed())
  expect words_after(edit app, "").contains("Only: {names.join(", ")}")
}

test "an ending that wasn't chosen is still recognized in an answer" {
  var app = open_app(only: ["inessive"])
  skip_to(edit app, ask("katu", "inessive"))
  var again = copy app
  expect words_after(edit again, "kadussa\r").contains("Right! kadussa")
  shown = words_after(edit app, "kadulla\r")
  expect shown.count("✗") == 1 and shown.contains("✗ ending You used -llA, “on the street”")
}

test "a question says why it's asked, only if its ending wasn't chosen" {
  var app = open_app(only: ["genitive"])
  skip_to(edit app, ask("katu", "genitive"))
  _ = press(edit app, "kadullä\r")
  for is_other in [false, false, true, true, false] {
    shown = words_after(edit app, "\r")
    expect shown.contains("Only: genitive") and shown.contains("has another ending") == is_other
    app.drill_screen.drill.submit(model.right_word(sample.grammar, app.drill_screen.drill.question))
  }
}

// The screen is tall enough that none of the lesson is scrolled out of view.
fn whole_lesson(edit app: App, typed: Str) -> List<Text> {
  lesson_rows(press(edit app, "{typed}\r", (80, 60)))
}

test "an answer gets the same lesson with a choice as without, on any stock" (seed: Int) {
  stock = made_up_stock(seed)
  var rng = random.new(seed)
  var narrowed = open_app(written(stock), only: [pick(edit rng, stock.grammar.endings).name])
  var whole = open_app(written(stock))
  question = narrowed.drill_screen.drill.question
  skip_to(edit whole, question)
  right = model.right_word(stock.grammar, question)
  typed = pick(edit rng, [right, "xyz"] + model.mistaken_words(stock.grammar, question))
  expect whole_lesson(edit narrowed, typed)
    == ["Only:{question.ending.name}"] + whole_lesson(edit whole, typed)
}

test "the rules, the preview and the saved file have every ending, whatever is chosen" {
  var app = open_app(only: ["essive"]), plain = open_app(path: "plain.txt")
  rules = words_after(edit app, "?")
  for ending in sample.grammar.endings { expect rules.contains("… {ending.name}, ") }

  adding = "\t{end}anoun työ | work\r"
  forms = "työssä työstä työhön työllä työltä työlle työn työnä työksi työtä"
  expect words_after(edit app, adding).contains(forms)
  _ = press(edit plain, adding)
  expect Fs.files["stock.txt"] == Fs.files["plain.txt"]
  expect Fs.files["stock.txt"] == "{built_in()}noun työ | work\n"
}

fn delete_ending(edit app: App, name: Str) {
  lines = app.stock_screen.file.text.lines()
  app.stock_screen.selected =
    lines.find_where(line => line.starts_with("ending {name} ")) else panic("no ending {name}")
  _ = press(edit app, "\tdy\t")
}

test "the drill goes on as chosen endings are deleted and put back" {
  var app = open_app(only: ["essive", "genitive"])
  delete_ending(edit app, "essive")
  expect only_line(edit app) == "Only: genitive" and endings_asked(edit app) == ["genitive"]

  delete_ending(edit app, "genitive")
  expect only_line(edit app) is none and endings_asked(edit app).size == 8
  expect not words_after(edit app, "").contains("has another ending")

  _ = press(edit app, "\taending essive | nA | strong | as the _\r\t")
  expect only_line(edit app) == "Only: essive" and endings_asked(edit app) == ["essive"]
}

test "a reload can remove a chosen ending, and put it back" {
  var app = open_app(only: ["partitive", "genitive"])
  io.save("stock.txt", older_text)
  _ = press(edit app, "\tr\t")
  expect only_line(edit app) == "Only: genitive" and endings_asked(edit app) == ["genitive"]

  io.save("stock.txt", built_in())
  _ = press(edit app, "\tr\t")
  expect only_line(edit app) == "Only: genitive, partitive"
  expect endings_asked(edit app) == ["genitive", "partitive"]
}
