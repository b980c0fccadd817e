// A line to type Finnish in, on a keyboard that may have no ä or ö.
import extra/term_ui as ui
import extra/tui { Editor }

pub const dots_help = "a; o; type ä ö"

// Each letter is plain, dotted, and dotted by a separate mark, as pasted text may be.
const spellings = [
  ("a", "ä", "a\u{308}"),
  ("o", "ö", "o\u{308}"),
  ("A", "Ä", "A\u{308}"),
  ("O", "Ö", "O\u{308}"),
]

// Returns true when Enter is pressed. While the cursor is in English, ; is just a semicolon.
pub fn show(name: Str, edit editor: Editor, is_english: Bool = false) -> Bool {
  ui.intercept_keys(
    event => event is :key(:char(';'), :plain) and not is_english and toggle_dots(edit editor)
  )
  ui.command_input(name, edit editor, max_rows: 1)
}

// Returns false if the letter before the cursor can't have dots.
fn toggle_dots(edit editor: Editor) -> Bool {
  for (plain, dotted, marked) in spellings {
    for (from, to) in [(plain, dotted), (dotted, plain), (marked, plain)] {
      if editor.before_cursor.ends_with(from) {
        cursor = editor.before_cursor.size
        _ = editor.replace(cursor - from.size, cursor, to)
        return true
      }
    }
  }

  false
}
