// Lines up the letters of an answer that no rule explains with those of the right word.
import diff
import unicode
import extra/tui { Run, Style }
import ./palette { bad, good, run }

// Returns the two words lined up, with a gap in each where only the other has a letter.
fn lined_up(typed: Str, expected: Str) -> (List<Run>, List<Run>) {
  typed_letters = unicode.graphemes(typed).map(letter => Text(letter))
  expected_letters = unicode.graphemes(expected).map(letter => Text(letter))
  var top = List<Run>(), bottom = List<Run>()
  for change in diff.items(typed_letters, expected_letters) {
    match change {
      :removed(at) => top.push(run(typed_letters[at], Style { ..bad, reverse: true }))
      :added(at) => bottom.push(run(expected_letters[at], Style { ..good, reverse: true }))
      :same(at, _) => {
        while top.size < bottom.size { top.push(run(" ")) }
        while bottom.size < top.size { bottom.push(run(" ")) }
        top.push(run(typed_letters[at]))
        bottom.push(run(typed_letters[at]))
      }
    }
  }

  (top, bottom)
}

// Returns the difference in pairs of rows that fit in `columns`, with both words cut at the same
// place.
pub fn rows(typed: Str, expected: Str, columns: Int) -> List<(List<Run>, List<Run>)> {
  // A pasted tab is shown as a space, since its width would depend on where it falls.
  (top, bottom) = lined_up(typed.replace("\t", " "), expected)
  var pairs = List<(List<Run>, List<Run>)>(), used = 0
  for at in 0..max(top.size, bottom.size) {
    above = top.get(at) else run("")
    below = bottom.get(at) else run("")
    width = max(tui.display_width(above.text), tui.display_width(below.text))
    if pairs.is_empty() or used + width > columns {
      pairs.push(([], []))
      used = 0
    }

    edit pair = pairs[pairs.size - 1]
    pair.0 += padded(above, width)
    pair.1 += padded(below, width)
    used += width
  }

  pairs
}

// Some letters take two columns, and the other word has to keep up.
fn padded(letter: Run, width: Size) -> List<Run> {
  [letter, run(" ".repeat(width - tui.display_width(letter.text)))]
}
