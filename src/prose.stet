// Lays out explanations so that their words stay whole on a narrow screen.
import unicode
import extra/term_ui as ui
import extra/tui { Run, Style }
import unicode/wrapping

// Text is never squeezed into less than this, which holds a word of 15 characters and two
// punctuation marks. It's what a screen of 24 columns leaves inside a panel.
const min_columns = 17

// A plain `ui.text` would also break a word at a hyphen or a slash.
pub fn show(text: Str, columns: Int, style: Style = Style {}) {
  rows = wrapping.at_spaces(text, F64(columns), word => F64(tui.display_width(word)))
  ui.text(rows.map(row => cut_to_fit(row, columns)).join("\n"), style: style, width: :fill)
}

// Only a row of one long word is too wide. It's cut as late as it can be, since what's left over
// may be just its punctuation.
fn cut_to_fit(row: Str, columns: Int) -> Text {
  if tui.display_width(row) <= columns { return row }

  var cut = "", used = 0
  for letter in unicode.graphemes(row) {
    width = tui.display_width(letter)
    if used > 0 and used + width > columns {
      cut.push('\n')
      used = 0
    }

    cut.add(letter)
    used += width
  }

  cut
}

// A part of a row either has a width of its own, or is text that takes an equal share of the rest.
pub type Part = fixed(Size) | text

// Puts the parts side by side, or stacks them if that would leave a text too few of the `columns`.
// `draw` shows each in turn, and is told how many columns each has.
pub fn side_by_side<n>(parts: [Part; n], gap: Size, columns: Size, draw: fn([Size; n])) {
  taken = parts.sum(part => if part is :fixed(width) { width } else { 0 }) + gap * (n - 1)
  share = (columns - taken) / parts.count(part => part is :text)
  if share < min_columns {
    draw([columns; n])
    return
  }

  var widths: [Size; n] = [share; n]
  for at, part in parts {
    if part is :fixed(width) { widths[at] = width }
  }

  ui.row(gap: gap, () => draw(widths))
}

// The columns between a heading and what's beside it.
pub const heading_gap = 2

// Puts what `body` shows, which is one element at most, beside the heading or under it. It's told
// how many columns it has.
pub fn headed(heading: [Run], heading_width: Size, columns: Size, body: fn(Size)) {
  side_by_side([Part.fixed(heading_width), :text], heading_gap, columns, ([width, room]) => {
    ui.styled_text(heading, width: :fixed(width))
    body(room)
  })
}
