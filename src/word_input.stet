// A line to type Finnish in, on a keyboard that may have no ä or ö.
import extra/term_ui as ui
import extra/tui { Editor }

pub const dots_help = "a; o; type ä ö"

const dot_toggles = [("a", "ä"), ("ä", "a"), ("o", "ö"), ("ö", "o")]

// Returns true when Enter is pressed.
pub fn show(name: Str, edit editor: Editor) -> Bool {
  ui.intercept_keys(event => event is :key(:char(';'), :plain) and toggle_dots(edit editor))
  ui.command_input(name, edit editor, max_rows: 1)
}

// Returns false if the letter before the cursor can't have dots.
fn toggle_dots(edit editor: Editor) -> Bool {
  for (from, to) in dot_toggles {
    if editor.before_cursor.ends_with(from) {
      cursor = editor.before_cursor.size
      _ = editor.replace(cursor - from.size, cursor, to)
      return true
    }
  }

  false
}
