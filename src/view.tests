import io
import random
import system { FakeDisk }
import unicode
import ./inflection { Question }
import ./made_up { ending_names, made_up_stock, pick, written }
import ./model
import ./samples { ask, older_text, sample, sample_with }
import ./screens {
  backspace, down, drill_of, end, erase_line, escape, paste, press, render, unframed, up,
  words_after,
}
import ./stock { Stock }
import ./stock_file { Location }
import ./stock_text { built_in }

with Fs, Disk, FileInfo, FileControl = FakeDisk.new()

fn open() -> App {
  text =
    "vowels A | a | ä\nchange t | d\nending inessive | ssA | weak | in the _\nnoun pata | pot\n"
  Fs.files["stock.txt"] = copy text.bytes
  App.new(StockFile.open(Location { path: "stock.txt" }), 1)
}

test "an exception that's added takes over from the rules at once" {
  (typed, verdict) = each(("patas", "Right! patas"), ("padassa", "✗ exception"))
  var app = open()
  expect press(edit app, "\t{end}\r | inessive patas\r\t{typed}\r").contains(verdict)
}

test "a rule that's changed is used for the next answer" {
  var app = open()
  expect press(edit app, "\t{down}\r{backspace}r\r\tparassa\r").contains("Right! parassa")
}

test "a stock that was saved before there were shapes is used as it is" {
  Fs.files["stock.txt"] = copy older_text.bytes
  var app = App.new(StockFile.open(Location { path: "stock.txt" }), 1)
  expect not words_after(edit app, "?").contains("partitive")
  while app.drill_screen.drill.question.meaning() != "into the land" {
    app.drill_screen.drill.advance()
  }

  shown = words_after(edit app, "maaan\r")
  expect shown.contains("✗ exception") and not shown.contains("shape")
  expect Fs.files["stock.txt"] == older_text
}

test "looking at the stock doesn't disturb an answer" {
  var app = open()
  expect press(edit app, "pada\t{each("\t", escape)}ssa\r").contains("Right! padassa")
}

const some_keys: List<Text> = [
  "\r",
  "\t",
  escape,
  "?",
  ";",
  "a",
  "d",
  "y",
  "r",
  backspace,
  erase_line,
  up,
  down,
  end,
  "padassa",
  "patassä",
  "noun kala | fish",
  "change t | -",
  "ending genitive | n | weak | of _",
  paste("# two\rlines"),
]

// Each key redraws the screen and reloads the file, so thousands would take minutes.
type Choices = List<u8> where it.size <= 150

test "whatever is pressed, the file holds the stock that's in use" (
  choices: Choices,
  columns: u8,
  rows: u8,
) {
  var app = open(), session = ui.Session.new((Int(columns) + 1, Int(rows) % 40 + 1))
  for choice in choices {
    session.send_keys(some_keys[choice % some_keys.size], uses_alt: false)
    _ = render(edit session, edit app)
    if session.has_quit() { break }
    saved = StockFile.open(Location { path: "stock.txt" })
    expect saved.stock
      == if app.is_editing { app.stock_screen.file.stock } else { app.drill_screen.drill.stock }
  }
}

test "a very long answer is marked like any other" {
  var app = open()
  expect press(edit app, "{paste("a".repeat(5000))}\r").contains("No rule explains that")
}

const notice = "doesn't exist yet, so this is the built-in stock. "
  + "Your first edit creates it, if its folder exists."

const missing_notice = "wrods.txt {notice}"

test "both screens say that a named file doesn't exist, until an edit is saved" {
  location = Location { path: "wrods.txt" }
  var app = App.new(StockFile.open(location), 1)
  expect words_after(edit app, "").contains(missing_notice)
  expect words_after(edit app, "\t").contains(missing_notice)
  refused = words_after(edit app, "anoun kala\r")
  expect refused.contains("Not saved") and refused.contains(missing_notice)

  expect not words_after(edit app, " | fish\r").contains("exist") and Fs.files.has("wrods.txt")
  expect not words_after(edit app, "\t").contains("exist") and not app.is_editing
  app = App.new(StockFile.open(location), 1)
  expect not words_after(edit app, "").contains("exist")
}

test "a save says that its folder is missing, and works once that's made" {
  var app = App.new(StockFile.open(Location { path: "no/such/s.txt" }), 1)
  for keys in ["", "\t"] {
    expect words_after(edit app, keys).contains("no/such/s.txt {notice}")
  }

  refused = words_after(edit app, "anoun työ | work\r")
  expect refused.contains("Not saved: the folder no/such doesn't exist")
  expect refused.contains("> noun työ | work") and not io.exists("no")

  io.make_folders("no/such")
  expect not words_after(edit app, "\r").contains("exist")
  expect Fs.files["no/such/s.txt"].contains("\nnoun työ | work\n")
  expect not words_after(edit app, "\t").contains("exist") and not app.is_editing
}

type Happening = answer | toggle_rules | good_edit | bad_edit | reload | written | garbled | deleted
type Happenings = List<Happening> where it.size <= 12

test "whatever happens, the notice stays until the file has been saved or found" (all: Happenings) {
  var app = App.new(StockFile.open(Location { path: "wrods.txt" }), 1), is_due = true
  for happening in all {
    exists = Fs.files.has("wrods.txt")
    match happening {
      :answer => _ = press(edit app, "x\r")
      :toggle_rules => _ = press(edit app, "?")
      :good_edit => _ = press(edit app, "\ta# note\r")
      :bad_edit => _ = press(edit app, "\tanonsense\r")
      :reload => _ = press(edit app, "\tr")
      :written => io.save("wrods.txt", "neutral e\nending genitive | n | weak | _'s\nnoun te | you")
      :garbled => io.save("wrods.txt", "nonsense")
      :deleted => io.remove("wrods.txt")
    }

    // An edit is refused if the file has appeared since the start.
    if (happening is :good_edit and not exists) or (happening is :reload and exists) {
      is_due = false
    }

    while app.is_editing { _ = press(edit app, escape) }
    for _screen in ["stock", "drill"] {
      expect words_after(edit app, "\t").contains(missing_notice) == is_due
    }
  }
}

// Returns the rows below the question, without their spaces, borders and scroll bar.
fn lesson_rows(shown: Str) -> List<Text> {
  rows = shown.lines()
  bottom = rows.find_where(row => row.trim().starts_with("╰")) else return []
  rows[bottom + 1..].map(row => unframed(row).replace(" ", "")).filter(row => row != "")
}

// Returns a drill whose noun has this many more syllables, and those syllables.
fn long_pot(syllables: Size) -> (DrillScreen, Text) {
  start = "la".repeat(syllables)
  edited = sample_with("noun {start}pata | {"big ".repeat(syllables)}pot")
  (drill_of(["{start}pata"], "inessive", edited), start)
}

test "the right word can be read whole after any verdict, at 24 columns or more" (
  syllables: u8,
  extra_columns: u8,
  extra_rows: u8,
) {
  (screen, start) = long_pot(syllables % 20)
  var app = explaining(screen, start + each("padassa", "patassa", "xadassa"))
  columns = Size(24 + Int(extra_columns) % 40)
  all = lesson_rows(press(edit app, "", (columns, 100)))
  count = all.find_where(row => ["✓", "✗", "Howit'sbuilt"].any(mark => row.starts_with(mark)))
  verdict = all[..count else panic("nothing follows the verdict")]
  said = verdict.filter(row => not row.starts_with("Youtyped")).map(row => row.trim_prefix("It's"))
  expect said.join("").ends_with("{start}padassa")

  // On a short screen, scrolling brings each of those rows into view.
  var short = ui.Session.new((columns, 10 + Int(extra_rows) % 15)), seen = Set<Text>()
  for _ in 0..=verdict.size {
    seen.extend(lesson_rows(render(edit short, edit app)))
    short.send_keys(down)
  }

  expect verdict.filter(row => not seen.has(row)) == []
}

test "the word that's built is shown whole, at 24 columns or more" (syllables: u8, extra: u8) {
  (screen, start) = long_pot(syllables % 20)
  var app = explaining(screen, "{start}patassa")
  shown = press(edit app, "", (24 + Int(extra) % 60, 300))
  expect lesson_rows(shown).join("").contains("vowels{start}padassa")
}

// `path` is given this text first.
fn open_with(names: List<Text>, text: Str = built_in(), path: Path = "stock.txt") -> App {
  io.save(path, text)
  App.new(StockFile.open(Location { path }), 1, Choice { names })
}

fn only_line(edit app: App) -> Text? {
  press(edit app, "").lines().first_where(row => row.contains("Only:")).map(row => Text(row.trim()))
}

fn skip_to(edit app: App, question: Question) {
  while app.drill_screen.drill.question != question { app.drill_screen.drill.advance() }
}

// Returns the names of the endings in the next hundred questions, sorted.
fn endings_asked(edit app: App) -> List<Text> {
  var names = Set<Text>()
  for _ in 0..100 {
    names.add(app.drill_screen.drill.question.ending.name)
    app.drill_screen.drill.advance()
  }

  names.keys().sorted()
}

test "the drill names the chosen endings, in the stock's order" {
  var one = open_with(["partitive"]), two = open_with(["illative", "inessive", "illative"])
  var all = open_with([])
  expect only_line(edit one) == "Only: partitive"
  expect only_line(edit two) == "Only: inessive, illative"
  expect only_line(edit all) is none
}

test "a list of chosen endings that's wider than the screen is shown whole" {
  names = sample.grammar.endings.map(ending => ending.name)
  var app = open_with(names.reversed())
  expect words_after(edit app, "").contains("Only: {names.join(", ")}")
}

test "an ending that wasn't chosen is still recognized in an answer" {
  var app = open_with(["inessive"])
  skip_to(edit app, ask("katu", "inessive"))
  var again = copy app
  expect words_after(edit again, "kadussa\r").contains("Right! kadussa")
  shown = words_after(edit app, "kadulla\r")
  expect shown.count("✗") == 1 and shown.contains("✗ ending You used -llA, “on the street”")
}

test "a question says why it's asked, only if its ending wasn't chosen" {
  var app = open_with(["genitive"])
  skip_to(edit app, ask("katu", "genitive"))
  _ = press(edit app, "kadullä\r")
  for is_other in [false, false, true, true, false] {
    shown = words_after(edit app, "\r")
    expect shown.contains("Only: genitive") and shown.contains("has another ending") == is_other
    app.drill_screen.drill.submit(model.right_word(sample.grammar, app.drill_screen.drill.question))
  }
}

// The screen is tall enough that none of the lesson is scrolled out of view.
fn whole_lesson(edit app: App, typed: Str) -> List<Text> {
  lesson_rows(press(edit app, "{typed}\r", (80, 60)))
}

test "an answer gets the same lesson with a choice as without, on any stock" (seed: Int) {
  stock = made_up_stock(seed)
  var rng = random.new(seed)
  var narrowed = open_with([pick(edit rng, stock.grammar.endings).name], written(stock))
  var whole = open_with([], written(stock))
  question = narrowed.drill_screen.drill.question
  skip_to(edit whole, question)
  right = model.right_word(stock.grammar, question)
  typed = pick(edit rng, [right, "xyz"] + model.mistaken_words(stock.grammar, question))
  expect whole_lesson(edit narrowed, typed)
    == ["Only:{question.ending.name}"] + whole_lesson(edit whole, typed)
}

test "the rules, the preview and the saved file have every ending, whatever is chosen" {
  var app = open_with(["essive"]), plain = open_with([], path: "plain.txt")
  rules = words_after(edit app, "?")
  for ending in sample.grammar.endings { expect rules.contains("… {ending.name}, ") }

  adding = "\t{end}anoun työ | work\r"
  forms = "työssä työstä työhön työllä työltä työlle työn työnä työksi työtä"
  expect words_after(edit app, adding).contains(forms)
  _ = press(edit plain, adding)
  expect Fs.files["stock.txt"] == Fs.files["plain.txt"]
  expect Fs.files["stock.txt"] == "{built_in()}noun työ | work\n"
}

fn delete_ending(edit app: App, name: Str) {
  lines = app.stock_screen.file.text.lines()
  app.stock_screen.selected =
    lines.find_where(line => line.starts_with("ending {name} ")) else panic("no ending {name}")
  _ = press(edit app, "\tdy\t")
}

test "the drill goes on as chosen endings are deleted and put back" {
  var app = open_with(["essive", "genitive"])
  delete_ending(edit app, "essive")
  expect only_line(edit app) == "Only: genitive" and endings_asked(edit app) == ["genitive"]

  delete_ending(edit app, "genitive")
  expect only_line(edit app) is none and endings_asked(edit app).size == 8
  expect not words_after(edit app, "").contains("has another ending")

  _ = press(edit app, "\taending essive | nA | strong | as the _\r\t")
  expect only_line(edit app) == "Only: essive" and endings_asked(edit app) == ["essive"]
}

test "a reload can remove a chosen ending, and put it back" {
  var app = open_with(["partitive", "genitive"])
  io.save("stock.txt", older_text)
  _ = press(edit app, "\tr\t")
  expect only_line(edit app) == "Only: genitive" and endings_asked(edit app) == ["genitive"]

  io.save("stock.txt", built_in())
  _ = press(edit app, "\tr\t")
  expect only_line(edit app) == "Only: genitive, partitive"
  expect endings_asked(edit app) == ["genitive", "partitive"]
}

// Returns an app that shows the whole lesson for this answer. With none, it shows the rules.
fn explaining(screen: DrillScreen, typed: Str) -> App {
  var drill = screen.drill
  drill.submit(typed)
  App { ..open(), drill_screen: DrillScreen { drill, steps_shown: 9, shows_rules: typed == "" } }
}

// Returns the rows of the checks and the steps, or of the rules, on a screen that's tall enough.
fn explanation(edit app: App, columns: Size) -> List<Text> {
  rows = press(edit app, "", (columns, 200)).lines()
  first = rows.find_where(row => ["✓", "✗", "╭ Rules"].any(start => row.trim().starts_with(start)))
    else panic("nothing is explained")
  last = rows.find_last_where(row => row.contains("╰")) else panic("there's no panel")
  rows[first..last].map(row => unframed(row))
}

fn sorted_words(rows: [Text]) -> List<Text> {
  rows.join(" ").words().map(word => Text(word)).sorted()
}

test "a narrow screen shows every word of a lesson or the rules whole, by scrolling" {
  (word, ending, typed) = each(
    ("katu", "inessive", "katussa"),
    ("kahvipöytä", "translative", "kahvipöytäksi"),
    ("katu", "inessive", ""),
  )
  var app = explaining(drill_of([word], ending, keeps_endings: true), typed)
  wanted = sorted_words(explanation(edit app, 80))
  columns = Size(each(24..80))
  rows = explanation(edit app, columns)
  expect sorted_words(rows) == wanted

  var session = ui.Session.new((columns, 24)), seen = Set<Text>()
  for _ in 0..=rows.size / 8 {
    seen.extend(render(edit session, edit app).lines().map(row => unframed(row)))
    session.send_keys(down.repeat(8))
  }

  expect rows.filter(row => not seen.has(row)) == []
}

test "at 80 columns, the parts of a check, a step or a rule are side by side" {
  (typed, row) = each(
    ("katussa", "✗ consonants  You kept t, but a weak ending needs t → d."),
    ("katussa", "ending        kadu + ssA   the inessive: in the …"),
    ("", "-ksi        turning into the …             translative, weak"),
    ("", "-seen     if the stem ends in a long vowel"),
  )
  var app = explaining(drill_of(["katu"], "inessive", keeps_endings: true), typed)
  expect explanation(edit app, 80).has(row)
}

// Returns a word of at most `most` letters, which is often that long, and may have one of `marks`.
fn long_word(edit rng: random.Rng, most: Size, marks: [Str]) -> Text {
  size = pick(edit rng, [most, 3 + rng.below(most - 2)])
  var letters = List.filled_by(size, _ => Text(pick(edit rng, ["b", "h", "m", "ä"])))
  letters[1 + rng.below(size - 2)] = pick(edit rng, marks)
  letters.join("")
}

// Returns a made-up stock with long words in every place that a learner can put them.
fn wordy_stock(seed: Int) -> Stock {
  var rng = random.new(seed), text = written(made_up_stock(seed))
  stem = long_word(edit rng, 13, ["-", "'", "m"])
  text.add("noun {stem}ti | thing | stem {stem}te\nshape first | lle | ends e\n")
  text = text
    .replace("first _", "_")
    .replace("| thing", "| {long_word(edit rng, 15, ["-", "/", " ", "\t", "語"])}")
    .replace("| lle |", "| {long_word(edit rng, 15, ["V", "m"])} |")
  for name in ending_names {
    text = text.replace(name, name[..2] + long_word(edit rng, 13, ["-", "m"]))
  }

  stock_text.parse(text)
}

fn without_punctuation(words: [Text]) -> List<Text> {
  words.map(word => Text(unicode.trim_where(word, letter => "“”,.:-".chars.has(letter))))
}

test "no word of up to 15 characters is split and no text is lost, at 24 columns or more" (
  seed: Int,
  extra_columns: u8,
) {
  stock = wordy_stock(seed)
  var rng = random.new(seed)
  noun = pick(edit rng, [stock.nouns[0], stock.nouns[stock.nouns.size - 1]])
  ending = pick(edit rng, stock.grammar.endings)
  question = Question { noun, ending }
  answers =
    model.mistaken_words(stock.grammar, question) + [model.right_word(stock.grammar, question)]
  screen = drill_of([noun.word], ending.name, stock, keeps_endings: true)
  var app = explaining(screen, each(pick(edit rng, answers), ""))
  wide = sorted_words(explanation(edit app, 250))
  for columns in [24, 24 + Int(extra_columns) % 70] {
    narrow = sorted_words(explanation(edit app, columns))
    expect narrow.join("").char_list().sorted() == wide.join("").char_list().sorted()

    (wanted, shown) = (without_punctuation(wide), without_punctuation(narrow))
    for word in wanted.filter(word => 1 <= word.char_count() <= 15) {
      expect shown.filter(each => each == word).size >= wanted.filter(each => each == word).size
    }
  }
}
