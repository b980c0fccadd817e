// What can still be read of a lesson or the rules when the screen has few columns.
import random
import system { FakeDisk }
import unicode
import extra/term_ui as ui
import ./drill_view { DrillScreen }
import ./inflection { Question }
import ./made_up { ending_names, made_up_stock, pick, written }
import ./model
import ./samples { sample_with }
import ./screens { down, drill_of, lesson_rows, open_app, press, render, unframed }
import ./stock { Stock }
import ./stock_text
import ./view { App }

with Fs, Disk, FileInfo, FileControl = FakeDisk.new()

// Returns an app that shows the whole lesson for this answer. With none, it shows the rules.
fn explaining(screen: DrillScreen, typed: Str) -> App {
  var drill = screen.drill
  drill.submit(typed)
  App {
    ..open_app(),
    drill_screen: DrillScreen { drill, steps_shown: 9, shows_rules: typed == "" },
  }
}

// Returns a drill whose noun has this many more syllables, and those syllables.
fn long_pot(syllables: Size) -> (DrillScreen, Text) {
  start = "la".repeat(syllables)
  edited = sample_with("noun {start}pata | {"big ".repeat(syllables)}pot")
  (drill_of(["{start}pata"], "inessive", edited), start)
}

test "the right word can be read whole after any verdict, at 24 columns or more" (
  syllables: u8,
  extra_columns: u8,
  extra_rows: u8,
) {
  (screen, start) = long_pot(syllables % 20)
  var app = explaining(screen, start + each("padassa", "patassa", "xadassa"))
  columns = Size(24 + Int(extra_columns) % 40)
  all = lesson_rows(press(edit app, "", (columns, 100)))
  count = all.find_where(row => ["✓", "✗", "Howit'sbuilt"].any(mark => row.starts_with(mark)))
  verdict = all[..count else panic("nothing follows the verdict")]
  said = verdict.filter(row => not row.starts_with("Youtyped")).map(row => row.trim_prefix("It's"))
  expect said.join("").ends_with("{start}padassa")

  // On a short screen, scrolling brings each of those rows into view.
  var short = ui.Session.new((columns, 10 + Int(extra_rows) % 15)), seen = Set<Text>()
  for _ in 0..=verdict.size {
    seen.extend(lesson_rows(render(edit short, edit app)))
    short.send_keys(down)
  }

  expect verdict.filter(row => not seen.has(row)) == []
}

test "the word that's built is shown whole, at 24 columns or more" (syllables: u8, extra: u8) {
  (screen, start) = long_pot(syllables % 20)
  var app = explaining(screen, "{start}patassa")
  shown = press(edit app, "", (24 + Int(extra) % 60, 300))
  expect lesson_rows(shown).join("").contains("vowels{start}padassa")
}

// Returns the rows of the checks and the steps, or of the rules, on a screen that's tall enough.
fn explanation(edit app: App, columns: Size) -> List<Text> {
  rows = press(edit app, "", (columns, 200)).lines()
  first = rows.find_where(row => ["✓", "✗", "╭ Rules"].any(start => row.trim().starts_with(start)))
    else panic("nothing is explained")
  last = rows.find_last_where(row => row.contains("╰")) else panic("there's no panel")
  rows[first..last].map(row => unframed(row))
}

fn sorted_words(rows: [Text]) -> List<Text> {
  rows.join(" ").words().map(word => Text(word)).sorted()
}

test "a narrow screen shows every word of a lesson or the rules whole, by scrolling" {
  (word, ending, typed) = each(
    ("katu", "inessive", "katussa"),
    ("kahvipöytä", "translative", "kahvipöytäksi"),
    ("katu", "inessive", ""),
  )
  var app = explaining(drill_of([word], ending, keeps_endings: true), typed)
  wanted = sorted_words(explanation(edit app, 80))
  columns = Size(each(24..80))
  rows = explanation(edit app, columns)
  expect sorted_words(rows) == wanted

  var session = ui.Session.new((columns, 24)), seen = Set<Text>()
  for _ in 0..=rows.size / 8 {
    seen.extend(render(edit session, edit app).lines().map(row => unframed(row)))
    session.send_keys(down.repeat(8))
  }

  expect rows.filter(row => not seen.has(row)) == []
}

test "at 80 columns, the parts of a check, a step or a rule are side by side" {
  (typed, row) = each(
    ("katussa", "✗ consonants  You kept t, but a weak ending needs t → d."),
    ("katussa", "ending        kadu + ssA   the inessive: in the …"),
    ("", "-ksi        turning into the …             translative, weak"),
    ("", "-seen     if the stem ends in a long vowel"),
  )
  var app = explaining(drill_of(["katu"], "inessive", keeps_endings: true), typed)
  expect explanation(edit app, 80).has(row)
}

test "parts are side by side as soon as there's room, and stacked with one column less" {
  (typed, columns, first, second) = each(
    ("katussa", 38, "✗ consonants", "You kept t,"),
    ("katussa", 51, "noun", "katu"),
    ("", 36, "-ssA", "in the …"),
    ("", 55, "-ssA in the …", "inessive, weak"),
  )
  var app = explaining(drill_of(["katu"], "inessive", keeps_endings: true), typed)
  wide = explanation(edit app, Size(columns)).map(row => row.words().list().join(" "))
  expect wide.any(row => row.starts_with("{first} {second}"))

  narrow = explanation(edit app, Size(columns - 1)).map(row => row.words().list().join(" "))
  expect narrow.find(first) is some(at) and narrow[at + 1].starts_with(second)
}

test "the preview is cut off after three rows" {
  var app = open_app()
  app.stock_screen.selected = app.stock_screen.file.text.lines()
      .find("noun kahvipöytä | coffee table")
    else panic("it's built in")
  rows = press(edit app, "\t", (40, 24)).lines().filter(row => row.contains("kahvipöyd"))
  expect rows.map(row => row.words().list().join(" ")) == [
    "kahvipöydässä kahvipöydästä",
    "kahvipöytään kahvipöydällä",
    "kahvipöydältä kahvipöydälle …",
  ]
}

// Returns a word of at most `most` letters, which is often that long, and may have one of `marks`.
fn long_word(edit rng: random.Rng, most: Size, marks: [Str]) -> Text {
  size = pick(edit rng, [most, 3 + rng.below(most - 2)])
  var letters = List.filled_by(size, _ => Text(pick(edit rng, ["b", "h", "m", "ä"])))
  letters[1 + rng.below(size - 2)] = pick(edit rng, marks)
  letters.join("")
}

// Returns a made-up stock with long words in every place that a learner can put them.
fn wordy_stock(seed: Int) -> Stock {
  var rng = random.new(seed), text = written(made_up_stock(seed))
  stem = long_word(edit rng, 13, ["-", "'", "m"])
  text.add("noun {stem}ti | thing | stem {stem}te\nshape first | lle | ends e\n")
  text = text
    .replace("first _", "_")
    .replace("| thing", "| {long_word(edit rng, 15, ["-", "/", " ", "\t", "語"])}")
    .replace("| lle |", "| {long_word(edit rng, 15, ["V", "m"])} |")
  for name in ending_names {
    text = text.replace(name, name[..2] + long_word(edit rng, 13, ["-", "m"]))
  }

  stock_text.parse(text)
}

fn without_punctuation(words: [Text]) -> List<Text> {
  words.map(word => Text(unicode.trim_where(word, letter => "“”,.:-".chars.has(letter))))
}

test "no word of up to 15 characters is split and no text is lost, at 24 columns or more" (
  seed: Int,
  extra_columns: u8,
) {
  stock = wordy_stock(seed)
  var rng = random.new(seed)
  noun = pick(edit rng, [stock.nouns[0], stock.nouns[stock.nouns.size - 1]])
  ending = pick(edit rng, stock.grammar.endings)
  question = Question { noun, ending }
  answers =
    model.mistaken_words(stock.grammar, question) + [model.right_word(stock.grammar, question)]
  screen = drill_of([noun.word], ending.name, stock, keeps_endings: true)
  var app = explaining(screen, each(pick(edit rng, answers), ""))
  wide = sorted_words(explanation(edit app, 250))
  for columns in [24, 24 + Int(extra_columns) % 70] {
    narrow = sorted_words(explanation(edit app, columns))
    expect narrow.join("").char_list().sorted() == wide.join("").char_list().sorted()

    (wanted, shown) = (without_punctuation(wide), without_punctuation(narrow))
    for word in wanted.filter(word => 1 <= word.char_count() <= 15) {
      expect shown.filter(each => each == word).size >= wanted.filter(each => each == word).size
    }
  }
}
