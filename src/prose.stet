// Lays out explanations so that their words stay whole on a narrow screen.
import unicode
import extra/term_ui as ui
import extra/tui { Run, Style }
import unicode/wrapping

// Text is never squeezed into less than this, which holds a word of 15 characters and two
// punctuation marks. It's what a screen of 24 columns leaves inside a panel.
pub const min_columns = 17

// A plain `ui.text` would also break a word at a hyphen or a slash.
pub fn show(text: Str, columns: Int, style: Style = Style {}) {
  rows = wrapping.at_spaces(text, F64(columns), word => F64(tui.display_width(word)))
  ui.text(rows.map(row => cut_to_fit(row, columns)).join("\n"), style: style, width: :fill)
}

// Only a row of one long word is too wide. It's cut as late as it can be, since what's left over
// may be just its punctuation.
fn cut_to_fit(row: Str, columns: Int) -> Text {
  if tui.display_width(row) <= columns { return row }

  var cut = "", used = 0
  for letter in unicode.graphemes(row) {
    width = tui.display_width(letter)
    if used > 0 and used + width > columns {
      cut.push('\n')
      used = 0
    }

    cut.add(letter)
    used += width
  }

  cut
}

// Puts `body` beside the heading, or under it if that would leave too few of the `columns`. It's
// told how many it has.
pub fn headed(heading: [Run], heading_width: Size, columns: Size, body: fn(Int)) {
  if columns - heading_width < min_columns {
    ui.styled_text(heading)
    body(columns)
    return
  }

  ui.row(() => {
    ui.styled_text(heading, width: :fixed(heading_width))
    ui.column(width: :fill, () => body(columns - heading_width))
  })
}
