import random
import unicode
import extra/tui { Color, Frame }
import ./made_up { made_up_stock, pick }
import ./model
import ./samples { sample, sample_with }
import ./screens {
  Screen, backspace, delete, down, drill_of, escape, left, paste, press, render, undo, unframed,
  words_after,
}
import ./slips { Slips }

test "a question gives the noun and a meaning, and not the answer" {
  var screen = drill_of(["pöytä"], "inessive")
  shown = press(edit screen, "")
  expect shown.contains("pöytä (table)  →  in the table") and not shown.contains("pöyd")
}

test "answers are marked and counted" {
  var screen = drill_of(["katu"], "inessive")
  expect press(edit screen, "Kadussa\r").contains("Right! kadussa")
  shown = press(edit screen, "\rkatussa\r")
  expect shown.contains("Not quite. It's kadussa") and shown.contains("1 of 2 right")
}

test "Enter moves on to another noun, and a blank answer isn't counted" {
  var screen = drill_of(["katu", "talo"], "inessive")
  first = screen.drill.question.noun.word
  expect press(edit screen, "x\r\r\r \r").contains("0 of 1 right")
  expect screen.drill.question.noun.word != first and screen.drill.outcome is none
}

test "a semicolon puts dots on the letter before the cursor, or takes them off" {
  var screen = drill_of(["pöytä"], "inessive")
  _ = press(edit screen, "pya;;{left}{left}o;")
  expect screen.editor.text() == "pöya" and screen.editor.before_cursor == "pö"
}

test "an answer can be typed in either case, dots and all" {
  var screen = drill_of(["pöytä"], "inessive")
  expect press(edit screen, each("po;yda;ssa;\r", "PO;YDA;SSA;\r")).contains("Right! pöydässä")
}

test "a right answer is right with a character in it that shows nothing" {
  typed = each(
    "talossa\u{200e}",
    "\u{200b}talossa",
    "\u{feff}talossa",
    "talos\u{2060}sa",
    "talos\u{ad}sa",
  )
  var screen = drill_of(["talo"], "inessive")
  expect press(edit screen, "{paste(typed)}\r").contains("Right! talossa")
}

test "an answer that shows nothing is blank" {
  var screen = drill_of(["talo"], "inessive")
  typed = each("\u{200b}", " \u{200b} \u{ad}")
  expect press(edit screen, "{paste(typed)}\r").contains("0 of 0 right")
}

test "a slip gets the same marks and advice with a character that shows nothing" {
  var screen = drill_of(["katu"], "inessive"), plain = drill_of(["katu"], "inessive")
  expect press(edit screen, "{paste("katussa\u{200e}")}\r") == press(edit plain, "katussa\r")
}

test "a character that shows nothing doesn't move the cursor past a stray pair of dots" {
  var screen = drill_of(["talo"], "inessive")
  hidden = each("\u{200e}", paste("\u{200e}"))
  expect press(edit screen, "\u{308}{left}t{hidden}alossa\r").contains("> talossä")
}

test "a paste is the same with a character that shows nothing, whatever its line breaks" {
  text = each("talo", "ta\rlo", "\rtalo", "") + each("", "\r", "\n", "\r\n", "\r\r")
  at = each(0..=text.size)
  after = each("", undo)
  var plain = drill_of(["talo"], "inessive"), mixed = drill_of(["talo"], "inessive")
  _ = press(edit plain, "{paste(text)}{after}ssa")
  _ = press(edit mixed, "{paste("{text[..at]}\u{200e}{text[at..]}")}{after}ssa")
  expect mixed.editor.text() == plain.editor.text()
}

// Letters of right and wrong answers, and keys that act on whatever is beside the cursor.
const answer_keys = [
  "pöydäss",
  "pöytäss",
  "pöydässä",
  "a",
  "ä",
  "\u{308}",
  " ",
  ";",
  backspace,
  left,
  delete,
  "\r",
]

type Keys = List<u8> where it.size <= 12

// Returns any of Unicode's default-ignorable characters, with each block of them as likely.
fn invisible(edit rng: random.Rng) -> Char {
  bounds = unicode.property_ranges("Default_Ignorable_Code_Point") else panic("it's a property")
  block = 2 * rng.below(bounds.size / 2)
  code = bounds[block] + rng.below(bounds[block + 1] - bounds[block] + 1)
  Char.of(u32(code)) else panic("it's a character")
}

test "characters that show nothing change nothing, among any keys" (keys: Keys, seed: Int) {
  var rng = random.new(seed), plain_keys = "", mixed_keys = ""
  for choice in keys {
    key = answer_keys[choice % answer_keys.size]
    hidden = "{invisible(edit rng)}"
    plain_keys.add(key)
    mixed_keys.add(pick(edit rng, [hidden, paste(hidden)]) + key)
  }

  var plain = drill_of(["pöytä"], "inessive"), mixed = drill_of(["pöytä"], "inessive")
  expect press(edit mixed, "{mixed_keys}\r") == press(edit plain, "{plain_keys}\r")
  expect mixed.drill.outcome == plain.drill.outcome
  expect mixed.drill.practice.weaknesses == plain.drill.practice.weaknesses
}

test "a slip is blamed on its rule, which is then practiced" {
  var screen = drill_of(["katu"], "inessive")
  shown = press(edit screen, "katussa\r")
  expect shown.contains("✓ ending") and shown.contains("✓ vowels")
  expect shown.contains("✗ consonants  You kept t") and shown.contains("Practicing  t → d ○○")
  expect press(edit screen, "\rkadussa\r").contains("Practicing  t → d ●○")
  expect not press(edit screen, "\rkadussa\r").contains("Practicing")
}

test "a missed shape is named, practiced and cleared" {
  var screen = drill_of(["maa"], "illative")
  shown = press(edit screen, "maaan\r")
  expect shown.contains("✗ shape       You used -Vn. This needs -hVn, because")
  expect shown.contains("Practicing  illative -hVn (one syllable) ○○")
  again = press(edit screen, "\rmaahan\r")
  expect again.contains("✓ shape")
    and again.contains("(one syllable) ●○")
    and not again.contains("exception")
  expect not press(edit screen, "\rmaahan\r").contains("Practicing")
}

test "each kind of rule has its title on the list to practice" {
  (word, ending, typed, title) = each(
    ("katu", "essive", "kaduna", "strong endings"),
    ("kylä", "illative", "kyläan", "repeated vowels"),
    ("auto", "inessive", "audossa", "exceptions"),
    ("ovi", "genitive", "ovin", "stems"),
    ("talo", "inessive", "talolla", "the inessive"),
    ("jalka", "genitive", "jalkan", "k → nothing"),
    ("posti", "genitive", "posdin", "st stays"),
    ("kesäyö", "illative", "kesäyöön", "illative -hVn (ends ai ie uo yö)"),
    ("huone", "illative", "huoneehen", "illative -seen (long vowel)"),
    ("tie", "partitive", "tieä", "partitive -tA (two vowels)"),
    ("talo", "partitive", "talota", "partitive -A (otherwise)"),
  )
  var screen = drill_of([word], ending, keeps_endings: true)
  expect press(edit screen, "{typed}\r").lines().any(row => row.trim() == "Practicing  {title} ○○")
}

test "any other mistake shows just the difference" {
  var screen = drill_of(["katu"], "inessive")
  shown = press(edit screen, "katusa\r")
  expect shown.contains("You typed  katus a") and shown.contains("It's       kadussa")
  expect not shown.contains("✗") and not shown.contains("✓") and not shown.contains("Practicing")
}

test "the word is built one step after another" {
  var screen = drill_of(["katu"], "inessive"), session = ui.Session.new((80, 24))
  session.send_keys("x\r")
  notes = ["t weakens to d", "kadu + ssA", "u is a back vowel"]
  for beat in 0..5 {
    shown = render(edit session, edit screen)
    for index, note in notes { expect shown.contains(note) == (index < beat) }
    session.advance(step_time)
  }
}

// Returns the letters that have this color, in the last row that starts with `start`.
fn colored(frame: Frame, start: Str, color: Color) -> Text {
  row = frame.runs().last_where(runs => runs.map(each => each.text).join("").starts_with(start))
    else panic("no row starts with {start}")
  row.filter(each => each.style.color == color).map(each => each.text).join("").trim()
}

test "the answer and the word that's built reach the screen in color" {
  (typed, verdict_color) = each(("kadussa", Color.green), ("katussa", Color.red))
  var screen = drill_of(["katu"], "inessive"), session = ui.Session.new((80, 24))
  session.send_keys("{typed}\r")
  _ = finished_rows(edit session, edit screen)
  frame = screen.draw(edit session)
  expect colored(frame, "│ >", verdict_color) == typed
  expect [Color.magenta, :cyan, :yellow].map(color => colored(frame, "│ vowels", color))
    == ["d", "ss", "a"]
}

test "a question mark shows the rules, without disturbing the answer" {
  var screen = drill_of(["katu"], "inessive")
  shown = press(edit screen, "ka?du")
  expect shown.contains("-ssA") and shown.contains("kk → k") and shown.contains("A is a or ä")
  expect not press(edit screen, each("?", escape)).contains("-ssA")
  expect press(edit screen, "?ssa\r").contains("Right!")
}

test "the rules list every shape with its condition, in the order that they're tried" {
  var screen = DrillScreen { drill: Drill.new(Frozen.of(sample), 1) }
  shown = words_after(edit screen, "?")
  illative = [
    "first of into the … illative, strong",
    "-hVn if the stem has one syllable",
    "-hVn if the stem ends in ai or ie or uo or yö",
    "-seen if the stem ends in a long vowel",
    "-Vn if no other shape fits the stem",
    "-llA on the …",
  ]
  partitive = [
    "first of some of the … partitive, strong",
    "-tA if the stem ends in two vowels",
    "-A if no other shape fits the stem",
  ]
  expect shown.contains(illative.join(" ")) and shown.contains(partitive.join(" "))
}

test "the shape and its reason reach the screen" {
  var screen = drill_of(["maa"], "illative"), session = ui.Session.new((80, 24))
  session.send_keys("maahan\r")
  said = finished_rows(edit session, edit screen).map(row => row.join(" "))
  expect said.has("shape maa takes -hVn, because the stem has one syllable")
  expect said.has("ending maa + hVn the illative: into the …")
  expect not said.any(row => row.contains("-Vn") or row.contains("exception"))
}

test "the first question comes with an introduction" {
  var screen = drill_of(["katu"], "inessive")
  expect press(edit screen, "").contains("Finnish adds an ending")
  expect not press(edit screen, "kadussa\r\r").contains("Finnish adds an ending")
}

test "on a small screen, the arrows reach the rest of the lesson" {
  var screen = drill_of(["katu"], "inessive"), session = ui.Session.new((60, 12))
  session.send_keys("katussa\r")
  expect render(edit session, edit screen).contains("Not quite")
  session.send_keys(down.repeat(20))
  shown = render(edit session, edit screen)
  expect shown.contains("│ vowels") and not shown.contains("Not quite")
}

test "the verdict is in view, though the rules were scrolled before answering" {
  var screen = drill_of(["katu"], "inessive"), session = ui.Session.new((60, 12))
  for keys in ["?", down.repeat(20)] {
    session.send_keys(keys)
    _ = render(edit session, edit screen)
  }

  session.send_keys("katussa\r")
  expect render(edit session, edit screen).contains("Not quite")
}

type Move = answer | go_on | toggle_rules | scroll_down
type Moves = List<Move> where it.size <= 30

test "whatever comes into view starts at its top" (moves: Moves, rows: u8) {
  size = (60, Size(10 + Int(rows) % 12))
  var screen = drill_of(["katu"], "inessive"), session = ui.Session.new(size)
  _ = render(edit session, edit screen)
  for move in moves {
    before = (screen.shows_rules, screen.drill.answered)
    session.send_keys(match move {
      :answer => "katussa\r"
      :go_on => "\r"
      :toggle_rules => "?"
      :scroll_down => down.repeat(3)
    })

    shown = render(edit session, edit screen)
    if before != (screen.shows_rules, screen.drill.answered) {
      expect shown == press(edit screen, "", size)
    }
  }
}

test "a listed word is the advice, as well as the word that's built" {
  var screen = drill_of(["huone"], "partitive")
  shown = press(edit screen, "huonee\r")
  expect shown.contains("✗ ending      You left off the ending. This needs the listed word,")
  expect not shown.contains("-tA") and not shown.contains("-A")
}

// Returns the words of each row, once the word has been built all the way.
fn finished_rows(edit session: ui.Session, edit screen: DrillScreen) -> List<List<Text>> {
  for _ in 0..5 {
    _ = render(edit session, edit screen)
    session.advance(step_time)
  }

  render(edit session, edit screen)
    .lines()
    .map(row => unframed(row).words().map(word => Text(word)))
}

test "the screen agrees with a plain model, on any stock" (seed: Int) {
  stock = made_up_stock(seed)
  grammar = stock.grammar
  var screen = DrillScreen { drill: Drill.new(Frozen.of(stock), seed) }
  var session = ui.Session.new((140, 24)), rng = random.new(seed)
  for _ in 0..4 {
    question = screen.drill.question
    right = model.right_word(grammar, question)
    typed = pick(edit rng, [right, "xyz"] + model.mistaken_words(grammar, question))
    session.send_keys("{typed}\r")
    rows = finished_rows(edit session, edit screen)
    said = rows.map(row => row.join(" "))
    expect said.has("{question.noun.word} (thing) → {question.ending.name} thing")

    marks = rows.filter(row => row.first() is some("✓" | "✗")).map(row => row[..2].join(" "))
    if typed == right {
      expect said.has("Right! {right}") and marks == model.marks(grammar, question, Slips {})
    } else if typed == "xyz" {
      expect said.has("It's {right}") and marks == []
    } else {
      expect said.has("Not quite. It's {right}")
      expect model.explanations(grammar, question, typed)
        .any(slips => marks == model.marks(grammar, question, slips))
    }

    last_step = rows.last_where(row => row.first() is some("vowels" | "exception"))
    expect last_step?.get(1) == right
    session.send_keys("\r")
    _ = render(edit session, edit screen)
    expect (screen.drill.question.noun.word == question.noun.word) == (stock.nouns.size == 1)
  }
}

data Letter { text: Text, column: Int, is_marked: Bool }

// Returns the letters after `label`, in each row that starts with it. Gaps are left out.
fn letters_after(label: Str, edit screen: DrillScreen, size: (Size, Size)) -> List<List<Letter>> {
  var session = ui.Session.new(size), rows = List<List<Letter>>()
  frame = screen.draw(edit session)
  for runs in frame.runs() {
    start = runs.find_where(each => each.style.dim and each.text.trim() == label) else continue
    var letters = List<Letter>(), column = tui.row_width(runs[..start + 1])
    for each in runs[start + 1..] {
      for text in unicode.graphemes(each.text) {
        is_marked = each.style.reverse
        if is_marked or text is not " " | "┃" { letters.push(Letter { text, column, is_marked }) }
        column += tui.display_width(text)
      }
    }

    rows.push(letters)
  }

  rows
}

fn spelling(rows: [List<Letter>]) -> Text {
  rows.flat_map(row => row.map(letter => letter.text)).join("")
}

test "a space inside a word is marked as a difference" {
  var screen = drill_of(["talo"], "inessive")
  expect press(edit screen, "talo ssa\r").contains("0 of 1 right")
  typed = letters_after("You typed", edit screen, (80, 24))
  expect spelling(typed) == "talo ssa"
  expect typed[0].filter(letter => letter.is_marked).map(letter => letter.text) == [" "]
}

test "a difference that's too wide carries on in further rows" {
  var screen = drill_of(["kahvipöytä"], "translative")
  _ = press(edit screen, "kahvipöydäksy\r")
  columns = Size(each(24, 80))
  typed = letters_after("You typed", edit screen, (columns, 40))
  right = letters_after("It's", edit screen, (columns, 40))
  expect spelling(typed) == "kahvipöydäksy" and spelling(right) == "kahvipöydäksi"
  expect typed.size == right.size and (typed.size == 1) == (columns == 80)
  expect typed.last()?.last() is some(above)
    and above.is_marked
    and right.last()?.last() == Letter { ..above, text: "i" }
}

test "the difference in a long word is shown whole at 40 columns" {
  word = "elintarviketeollisuusliitto"
  var screen = drill_of([word], "translative", sample_with("noun {word} | union"))
  _ = press(edit screen, "elintarviketeollisuusliitoksy\r")
  (label, last) = each(("You typed", "y"), ("It's", "i"))
  expect spelling(letters_after(label, edit screen, (40, 24)))
    == "elintarviketeollisuusliitoks{last}"
}

// The last three have a letter that takes two columns, a mark that takes none, and a tab.
const odd_letters = ["k", "a", "ö", "d", "si", "q q", "語", "q\u{308}", "q\tq"]

type Choices = List<u8> where it.size <= 40

test "every letter of a difference is shown and lined up, at any width" (
  choices: Choices,
  extra: u8,
) {
  answer = "z" + choices.map(choice => odd_letters[choice % odd_letters.size]).join("")
  var screen = drill_of(["kahvipöytä"], "translative")
  screen.drill.submit(answer)
  size = (Size(22 + Int(extra) % 60), Size(100))
  typed = letters_after("You typed", edit screen, size)
  right = letters_after("It's", edit screen, size)
  expect spelling(typed) == answer.replace("\t", " ") and spelling(right) == "kahvipöydäksi"

  // Each letter that isn't marked has its twin in the same column of the other word's row.
  expect typed.map(row => row.filter(letter => not letter.is_marked))
    == right.map(row => row.filter(letter => not letter.is_marked))
}
