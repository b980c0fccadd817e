import unicode
import ./diagnosis { normalize }

test "the dots go on or off whatever an answer would count as a, o, ä or ö" {
  // These are all the Latin letters, by themselves and before a combining diaeresis.
  letter = Char.of(u32(each(0x41..0x250))) else panic("it's a character")
  typed = "k{letter}{each("", "\u{308}")}"
  wanted: Str? = match normalize(typed) {
    "ka" => "kä"
    "kä" => "ka"
    "ko" => "kö"
    "kö" => "ko"
    else => none
  }

  var editor = Editor.with_text(typed, [])
  expect toggle_dots(edit editor) == (wanted is not none)
  expect normalize(editor.text()) == (wanted else normalize(typed))
  expect editor.text().chars.any(c => unicode.is_upper(c)) == unicode.is_upper(letter)
}
