// A summary of the stock's rules, for a learner who is stuck.
import extra/term_ui as ui
import extra/tui { Run }
import ./palette { muted, paint_letters, run, style_of }
import ./prose
import ./stock { Ending, Grammar, Shape, echo_letter }
import ./titles { change_title, condition_in_words }

pub fn show(grammar: Grammar) {
  ui.panel("Rules", height: :fit, padding: (1, 0), () => {
    ui.with_size(height: :fit, (columns, _) => endings(grammar, columns))
    ui.separator()
    changes = grammar.changes.map(change => change_title(change))
    ui.styled_text([run("Before a weak ending: ", style_of(:consonants)), run(changes.join(", "))])

    pairs = grammar.vowels.pairs.map(pair => "{pair.letter} is {pair.back} or {pair.front}")
    vowels = pairs + ["{echo_letter} repeats the last vowel"]
    ui.styled_text([run("Back or front: ", style_of(:vowels)), run(vowels.join(", "))])
  })
}

const gap = 2

fn endings(grammar: Grammar, columns: Size) {
  width = letters_width(grammar) + gap
  for ending in grammar.endings {
    if not grammar.has_shape_lines(ending) {
      letters = [run("-", muted)] + paint_letters(ending.own_shape())
      prose.headed(letters, width, columns, room => meaning_and_name(ending, room))
      continue
    }

    prose.headed([run("first of", muted)], width, columns, room => meaning_and_name(ending, room))
    for shape in grammar.shapes_of(ending) {
      prose.headed([run(shape_indent, muted)] + paint_letters(shape), width, columns, room => {
        prose.show("if {condition_in_words(shape.condition)}", room, muted)
      })
    }
  }
}

const shape_indent = "  -"

fn letters_width(grammar: Grammar) -> Size {
  shapes = grammar.shapes + grammar.endings.map(ending => ending.own_shape())
  widest = shapes.map(shape => tui.display_width(shape.letters)).max() else 0
  max(shape_indent.size + widest, 10)
}

fn meaning_and_name(ending: Ending, columns: Int) {
  meaning = ending.meaning.replace("_", "…")
  name = "{ending.name}, {ending.grade.name}"
  half = (columns - gap) / 2
  if half < prose.min_columns {
    prose.show(meaning, columns)
    prose.show(name, columns, muted)
    return
  }

  ui.row(gap: gap, () => {
    prose.show(meaning, half)
    prose.show(name, half, muted)
  })
}
