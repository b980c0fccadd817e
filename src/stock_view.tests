import io
import system { FakeDisk }
import ./made_up { made_up_stock, written }
import ./model
import ./samples { newspaper }
import ./screens { backspace, down, end, erase_line, escape, left, paste, press, words_after }

const rules = "neutral u\nvowels A | a | ä\nchange t | d\nending inessive | ssA | weak | in the _\n"
const original = rules + "noun katu | street\n"

with Fs, Disk, FileInfo, FileControl = FakeDisk.new()

fn open(text: Str) -> StockScreen {
  Fs.files["stock.txt"] = copy text.bytes
  StockScreen { file: StockFile.open(:named("stock.txt")) }
}

test "a noun is added, saved and previewed" {
  var screen = open(original)
  shown = press(edit screen, "{end}anoun ha;ta; | emergency\r")
  expect shown.contains("Saved.") and shown.contains("hädässä")
  expect Fs.files["stock.txt"] == "{original}noun hätä | emergency\n"
}

test "a new noun is previewed in the shapes that it takes" {
  (line, illative, partitive) = each(
    ("noun työ | work", "työhön", "työtä"),
    ("noun tiistai | Tuesday", "tiistaihin", "tiistaita"),
    ("noun vapaa | day off", "vapaaseen", "vapaata"),
    ("noun radio | radio", "radioon", "radiota"),
  )
  var screen = open(stock_text.built_in())
  shown = press(edit screen, "{end}a{line}\r")
  expect shown.words().has(illative) and shown.words().has(partitive)
}

test "a compound that's listed as front is previewed as real Finnish" {
  var screen = open(stock_text.built_in())
  shown = words_after(edit screen, "{end}a{newspaper}\r")
  expect shown.contains(
    "sanomalehdessä sanomalehdestä sanomalehteen sanomalehdellä sanomalehdeltä sanomalehdelle "
      + "sanomalehden sanomalehtenä sanomalehdeksi sanomalehteä"
  )
}

test "a bad shape line is refused with its number and a reason" {
  (line, reason) = each(
    ("shape dative | lle | two vowels", "dative isn't the name of an ending"),
    ("shape illative | hVn | short", "short isn't one syllable"),
    ("shape illative | hVn | ends", "ends needs some letters"),
    ("shape illative | hXn | long vowel", "\"X\" isn't a lower-case letter"),
  )
  var screen = open(stock_text.built_in())
  expect press(edit screen, "a{line}\r").contains("Not saved: line 2: {reason}")
  expect Fs.files["stock.txt"] == stock_text.built_in()
}

test "a semicolon in a meaning is saved as it was typed" {
  var screen = open("{original}ending illative | Vn | strong | into the _\n")
  _ = press(edit screen, "{end}anoun ja;a; | ice; frozen sea; frost | illative ja;a;ha;n\r")
  expect screen.selected_line() == "noun jää | ice; frozen sea; frost | illative jäähän"
  expect Fs.files["stock.txt"].ends_with("\n{screen.selected_line()}\n")
}

test "a semicolon in a comment is saved as it was typed" {
  comment = "{each("", "  ")}# to do; add a; b"
  var screen = open(original)
  _ = press(edit screen, "{end}a{comment}\ranoun ja;a; | ice; frost\r")
  expect Fs.files["stock.txt"] == "{original}{comment}\nnoun jää | ice; frost\n"
}

test "at any place in any kind of line, ; is plain in English, and otherwise makes dots" {
  // The middle part is a meaning or a comment.
  (start, english, rest) = each(
    ("noun pata |", " a pot; CAFÉ ö ", "| stem pata | inessive patassa"),
    ("noun pata |", " potato", ""),
    ("ending ablative | ltA | weak |", " away from a _ too", ""),
    ("vowels A | a | ä", "", ""),
    ("neutral o", "", ""),
    ("change ak | aj", "", ""),
    ("shape inessive | tA | ends ai yö", "", ""),
    ("#", " noun pata | a pot | a | a", ""),
    ("#", "a TO DO: ä # ö", ""),
    ("noun pata #a |", " a # pot ", "| stem # pata"),
    ("a # a", "", ""),
    ("nouns pata | a pot", "", ""),
  )
  indent = each("", " ")
  space = each(" ", "\u{a0}")
  letters = "{indent}{start}{english}{rest}".replace(" ", space).chars.map(letter => "{letter}")
  english_start = indent.size + start.char_count()
  toggled = Map.of_pairs([("a", "ä"), ("ä", "a"), ("o", "ö"), ("ö", "o"), ("A", "Ä")])
  for at, letter in letters {
    is_english = english_start <= at < english_start + english.char_count()
    var screen = open(original), expected = copy letters
    expected[at] = if not is_english and toggled.get(letter) is some(other) {
      other
    } else {
      "{letter};"
    }

    screen.begin(:adding, letters.join(""))
    _ = press(edit screen, left.repeat(letters.size - 1 - at) + ";")
    expect screen.editor.text() == expected.join("")
  }
}

test "of several lines that were pasted, the cursor's decides what ; does" {
  first = each("noun kala | fish", "# fish")
  (line, typed) =
    each(("noun pata | sea", "noun pata | sea;"), ("# sea", "# sea;"), ("noun sea", "noun seä"))
  var screen = open(original)
  _ = press(edit screen, "a{paste("{first}\r{line}")};")
  expect screen.editor.text() == "{first}\n{typed}"
}

test "a noun is previewed though its dots were saved as separate marks" {
  var screen = open("{rules}noun ha\u{308}ta\u{308} | emergency\n")
  expect press(edit screen, end).contains("hädässä")
}

test "every noun that loads is previewed with every ending, however it's saved" (seed: Int) {
  stock = made_up_stock(seed)
  (from, to) = each(("ä", "a\u{308}"), (" ", "\u{a0}"), (" ", "\t"), ("\n", "\r\n"), (" | ", "|"))
  var screen = open(written(stock).replace(from, to))
  first_noun = screen.file.text.lines().size - stock.nouns.size
  for at, noun in stock.nouns {
    screen.selected = first_noun + at
    forms = stock.grammar.endings.map(ending => model.right_word(stock.grammar, Question {
      noun,
      ending,
    }))

    expect press(edit screen, "").lines().any(row => row.trim() == forms.join("  "))
  }
}

test "changing a rule changes the words" {
  var screen = open(original)
  expect press(edit screen, "{down}{down}\r{backspace}r\r{end}").contains("karussa")
}

test "a line that's refused says why, and can be corrected" {
  var screen = open(original)
  expect press(edit screen, "{end}anoun kala\r").contains("Not saved: line 6: write it like this")
  expect Fs.files["stock.txt"] == original
  expect press(edit screen, " | fish\r").contains("kalassa")
}

test "Esc abandons a change" {
  var screen = open(original)
  _ = press(edit screen, "{end}\r{erase_line}noun kala | fish{escape}")
  expect screen.mode == :browsing and Fs.files["stock.txt"] == original
}

test "the line that's replaced is the one that was opened" {
  var screen = open(original)
  _ = press(edit screen, "{down}{down}\r\t{down}{down}{backspace}r\r")
  expect Fs.files["stock.txt"] == original.replace("t | d", "t | r")
}

test "a line is deleted only after y, and only if the stock can do without it" {
  var screen = open("{original}noun kala | fish")
  expect press(edit screen, "{end}dn").contains("noun kala")
  expect not press(edit screen, "dy").contains("noun kala")
  expect press(edit screen, "dy").contains("Not saved: a stock needs at least one noun")
  expect Fs.files["stock.txt"] == original
}

test "after a change made elsewhere, editing resumes once it's reloaded" {
  var screen = open(original)
  Fs.files["stock.txt"] = copy "{rules}noun kala | fish\n".bytes
  expect press(edit screen, "{end}a# note\r").contains("changed elsewhere")
  expect press(edit screen, "{escape}r").contains("kalassa")
  expect press(edit screen, "a# note\r").contains("Saved.")

  Fs.files["stock.txt"] = copy "nonsense".bytes
  expect press(edit screen, "r").contains("Not reloaded: ")
}

test "reloading a file that was deleted keeps the stock, and the next edit writes it again" {
  var screen = open(original)
  io.remove("stock.txt")
  expect press(edit screen, "r").contains("Not reloaded: ")
  _ = press(edit screen, "{end}a# note\r")
  expect Fs.files["stock.txt"] == "{original}# note\n"
}
