// A line to type Finnish in, on a keyboard that may have no ä or ö.
import unicode
import extra/term_ui as ui
import extra/tui { Editor }
import ./diagnosis { visible }

pub const dots_help = "a; o; type ä ö"

// Each letter is plain, dotted, and dotted by a separate mark, as pasted text may be.
const spellings = [
  ("a", "ä", "a\u{308}"),
  ("o", "ö", "o\u{308}"),
  ("A", "Ä", "A\u{308}"),
  ("O", "Ö", "O\u{308}"),
]

// Returns true when Enter is pressed. While the cursor is in English, ; is just a semicolon.
pub fn show(name: Str, edit editor: Editor, is_english: Bool = false) -> Bool {
  ui.intercept_keys(
    event => event is :key(:char(';'), :plain) and not is_english and toggle_dots(edit editor)
  )
  ui.command_input(name, edit editor, max_rows: 1)
}

// The same input, for an answer. Characters that show nothing are kept out of it, or ; and
// Backspace could act on one of those and not on the letter.
pub fn show_answer(edit editor: Editor) -> Bool {
  ui.intercept_keys(event => match event {
    :key(:char(letter), :plain) => visible("{letter}").is_empty()
    :paste(text) if visible(text) != text => {
      pasted = as_pasted(visible(text))
      if not pasted.is_empty() { _ = editor.handle_event(:paste(pasted)) }
      true
    }
    else => false
  })

  show("answer", edit editor)
}

// A paste of one line loses the line breaks after it, as it does when the input takes it.
fn as_pasted(text: Str) -> Text {
  (line, _breaks) = unicode.split_suffix_where(text, letter => letter is '\r' | '\n')
  if line.has('\n') or line.has('\r') { text } else { line }
}

// Returns false if the letter before the cursor can't have dots.
fn toggle_dots(edit editor: Editor) -> Bool {
  for (plain, dotted, marked) in spellings {
    for (from, to) in [(plain, dotted), (dotted, plain), (marked, plain)] {
      if editor.before_cursor.ends_with(from) {
        cursor = editor.before_cursor.size
        _ = editor.replace(cursor - from.size, cursor, to)
        return true
      }
    }
  }

  false
}
