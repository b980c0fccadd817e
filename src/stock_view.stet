// The screen for editing the stock a line at a time, and its keys.
import io
import unicode
import extra/term_ui as ui
import extra/tui { Editor, Run }
import ./inflection { Question, inflect }
import ./palette { bad, caution, good, muted, paint, run, strong }
import ./stock_file { StockFile }
import ./stock_text
import ./word_input

pub type Mode = browsing | changing | adding | confirming_removal

pub type Notice = done(Text) | failed(Text)

pub data StockScreen {
  file: StockFile,
  selected: Size = 0,
  mode: Mode = :browsing,
  editor: Editor = Editor.new([]),
  notice: Notice? = none,
}

// Returns true when the user asks to go back to the drill.
pub fn show(edit screen: StockScreen) -> Bool {
  ui.label("Stock: {screen.file.location.path().display()}", style: strong)
  if screen.file.warning() is some(warning) { ui.text(warning, style: caution) }
  line_list(edit screen)
  preview(screen)
  match screen.notice {
    some(:done(message)) => ui.text(message, style: good)
    some(:failed(message)) => ui.text(message, style: bad)
    none => {}
  }

  match screen.mode {
    :browsing => return browsing_keys(edit screen)
    :changing | :adding => line_input(edit screen)
    :confirming_removal => removal_keys(edit screen)
  }

  false
}

fn line_list(edit screen: StockScreen) {
  lines = screen.file.text.lines()
  var chosen = screen.selected
  ui.panel("", height: :fill, () => {
    chosen = ui.list("lines", lines.size, screen.selected, index => {
      line = lines[index]
      number = run("{index + 1} ".pad_start(5), muted)
      content = if line.starts_with("#") { run(line, muted) } else { run(line) }
      ui.styled_text([number, content], wraps: false)
    })
  })

  // The line that's being changed mustn't move from under the change.
  if screen.mode is :browsing { screen.selected = chosen }
}

// Shows every form of the selected noun, so that an edit can be checked at a glance.
fn preview(screen: StockScreen) {
  stock = screen.file.stock
  word = stock_text.noun_on(screen.selected_line()) else return
  noun = stock.nouns.first_where(each => each.word == word) else return
  var runs = List<Run>()
  for ending in stock.grammar.endings {
    runs += paint(inflect(stock.grammar, Question { noun: copy noun, ending })) + [run("  ")]
  }

  ui.column(height: :at_most(3), () => ui.styled_text(runs))
}

fn StockScreen.selected_line(self) -> Text { @file.text.lines()[@selected] }

fn browsing_keys(edit screen: StockScreen) -> Bool {
  if ui.is_pressed(:enter) { screen.begin(:changing, screen.selected_line()) }
  if ui.is_pressed(:char('a')) { screen.begin(:adding, "") }
  if ui.is_pressed(:char('d')) { screen.begin(:confirming_removal, "") }
  if ui.is_pressed(:char('r')) { screen.reload() }
  ui.text("↑↓ choose · Enter change · a add below · d delete · r reload · Esc back", style: muted)
  ui.is_pressed(:escape)
}

fn line_input(edit screen: StockScreen) {
  ui.row(() => {
    title = if screen.mode is :adding { "Add below" } else { "Change" }
    ui.label("{title} line {screen.selected + 1}> ", style: strong)
    if word_input.show("line", edit screen.editor, is_english: screen.is_in_english()) {
      screen.commit()
    }
  })

  if not ui.has_focus("line") { ui.focus("line") }
  if ui.is_pressed(:escape) { screen.begin(:browsing, "") }
  ui.text("Enter save · {word_input.dots_help} · Esc cancel", style: muted)
}

// A paste may have put other lines before the cursor's.
fn StockScreen.is_in_english(self) -> Bool {
  (_, line) = unicode.split_suffix_where(@editor.before_cursor, letter => letter != '\n')
  stock_text.stops_in_english(line)
}

fn removal_keys(edit screen: StockScreen) {
  ui.text("Delete line {screen.selected + 1}, “{screen.selected_line()}”?", style: strong)
  ui.text("y delete · n keep", style: muted)
  if ui.is_pressed(:char('y')) { screen.commit() }
  if ui.is_pressed(:char('n')) or ui.is_pressed(:escape) { screen.begin(:browsing, "") }
}

fn StockScreen.begin(edit self, mode: Mode, text: Str) {
  @mode = mode
  @editor = Editor.with_text(text, [])
  @notice = none
}

// A line that's refused stays in the input, to be corrected.
fn StockScreen.commit(edit self) {
  var lines = @file.text.lines().map(line => Text(line)), target = @selected
  match @mode {
    :browsing => return
    :changing => lines[target] = @editor.text()
    :adding => {
      target += 1
      lines.insert(target, @editor.text())
    }
    :confirming_removal => _ = lines.remove(target)
  }

  @file.save(lines.join("\n") + "\n") catch e {
    if @mode is :confirming_removal { @mode = :browsing }
    @notice = :failed("Not saved: {e.message}")
    return
  }

  @finish(target, "Saved.")
}

fn StockScreen.reload(edit self) {
  // The stock in use is only ever given up for a text that was read from the file.
  claim @file.text == old @file.text
    or any io.read(_, _) returned contents { @file.text.bytes == contents }

  @file.reload() catch e {
    @notice = :failed("Not reloaded: {e.message}")
    return
  }

  @finish(@selected, "Reloaded.")
}

// Selects the nearest line that's left. There always is one, since a stock has a noun.
fn StockScreen.finish(edit self, line: Size, message: Str) {
  @selected = min(line, @file.text.lines().size - 1)
  @mode = :browsing
  @notice = :done(message)
}
