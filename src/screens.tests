// Helpers for tests that press keys on a screen, and read what it shows.
import io
import unicode
import extra/term_ui as ui
import extra/tui { Frame }
import ./choice { Choice }
import ./drill { Drill }
import ./drill_view { DrillScreen }
import ./samples { sample }
import ./stock { Stock }
import ./stock_file { StockFile }
import ./stock_text { built_in }
import ./stock_view { StockScreen }
import ./view { App }

pub const up = "\x1b[A"
pub const down = "\x1b[B"
pub const left = "\x1b[D"
pub const end = "\x1b[F"
pub const escape = "\x1b"
pub const backspace = "\x7f"
pub const delete = "\x1b[3~"
pub const erase_line = "\x15"
pub const undo = "\x1f"

pub fn paste(text: Str) -> Text { "\x1b[200~{text}\x1b[201~" }

// Returns a drill that only asks for these nouns with this ending. With `keeps_endings`, the others
// stay in the stock, to be recognized in answers and listed in the rules.
pub fn drill_of(
  words: [Str],
  ending_name: Str,
  from: Stock = sample,
  keeps_endings: Bool = false,
) -> DrillScreen {
  var grammar = from.grammar, choice = Choice {}
  if keeps_endings {
    choice.names.push(ending_name)
  } else {
    grammar.endings.retain(ending => ending.name == ending_name)
  }

  nouns = from.nouns.filter(noun => words.has(noun.word))
  DrillScreen { drill: Drill.new(Frozen.of(Stock { grammar, nouns }), 1, choice) }
}

// Saves `text` at `path`, and starts on that file with the endings in `only` chosen.
pub fn open_app(text: Str = built_in(), only: List<Text> = [], path: Path = "stock.txt") -> App {
  io.save(path, text)
  App.new(StockFile.open(:named(path)), 1, Choice { names: only })
}

pub trait Screen { draw(edit self, edit session: ui.Session) -> Frame }

App is Screen {
  fn draw(edit self, edit session: ui.Session) -> Frame {
    session.render((edit provider) => with ui.View = edit provider { view.show(edit self) })
  }
}

DrillScreen is Screen {
  fn draw(edit self, edit session: ui.Session) -> Frame {
    session.render((edit provider) => with ui.View = edit provider { drill_view.show(edit self) })
  }
}

StockScreen is Screen {
  fn draw(edit self, edit session: ui.Session) -> Frame {
    session.render((edit provider) => with ui.View = edit provider {
      _ = stock_view.show(edit self)
    })
  }
}

// Returns the text on the screen, once it has handled the keys that the session was sent.
pub fn render(edit session: ui.Session, edit screen: any Screen) -> Text {
  screen.draw(edit session).text()
}

// Returns the text on the screen after these keys are typed. Esc is a key of its own, whatever
// follows it. Each call has a new session, so nothing stays scrolled and no time passes.
pub fn press(edit screen: any Screen, keys: Str, size: (Int, Int) = (80, 24)) -> Text {
  var session = ui.Session.new(size)
  session.send_keys(keys, uses_alt: false)
  render(edit session, edit screen)
}

// Returns the row without its borders, its scroll bar or the spaces around it.
pub fn unframed(row: Str) -> Text {
  unicode.trim(Text.from_chars(row.chars.filter(letter => not "│┃─╭╮╰╯".chars.has(letter))))
}

// Returns the words on the screen after these keys, however they're wrapped and framed.
pub fn words_after(edit screen: any Screen, keys: Str) -> Text {
  unframed(press(edit screen, keys)).words().list().join(" ")
}

// Returns the drill's rows below the question, without their spaces, borders and scroll bar.
pub fn lesson_rows(shown: Str) -> List<Text> {
  rows = shown.lines()
  bottom = rows.find_where(row => row.trim().starts_with("╰")) else return []
  rows[bottom + 1..].map(row => unframed(row).replace(" ", "")).filter(row => row != "")
}
