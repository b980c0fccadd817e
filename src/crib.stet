// A summary of the stock's rules, for a learner who is stuck.
import extra/term_ui as ui
import extra/tui { Run }
import ./palette { muted, paint_letters, run, style_of }
import ./prose { Part }
import ./stock { Ending, Grammar, Shape, echo_letter }
import ./titles { change_title, condition_in_words }

pub fn show(grammar: Grammar) {
  ui.panel("Rules", height: :fit, padding: (1, 0), () => {
    ui.with_size(height: :fit, (columns, _) => endings(grammar, columns))
    ui.separator()
    changes = grammar.changes.map(change => change_title(change))
    ui.styled_text([run("Before a weak ending: ", style_of(:consonants)), run(changes.join(", "))])

    pairs = grammar.vowels.pairs.map(pair => "{pair.letter} is {pair.back} or {pair.front}")
    vowels = pairs + ["{echo_letter} repeats the last vowel"]
    ui.styled_text([run("Back or front: ", style_of(:vowels)), run(vowels.join(", "))])
  })
}

fn endings(grammar: Grammar, columns: Size) {
  width = letters_width(grammar)
  for ending in grammar.endings {
    if not grammar.has_shape_lines(ending) {
      ending_row([run("-", muted)] + paint_letters(ending.own_shape()), ending, width, columns)
      continue
    }

    ending_row([run("first of", muted)], ending, width, columns)
    for shape in grammar.shapes_of(ending) {
      prose.headed([run(shape_indent, muted)] + paint_letters(shape), width, columns, room => {
        prose.show("if {condition_in_words(shape.condition)}", room, muted)
      })
    }
  }
}

const shape_indent = "  -"

// This holds "first of", or an indented shape of up to seven letters. So the meanings stay where
// they are as the stock is edited, unless a shape is longer still.
const min_letters_width = 10

fn letters_width(grammar: Grammar) -> Size {
  shapes = grammar.shapes + grammar.endings.map(ending => ending.own_shape())
  widest = shapes.map(shape => tui.display_width(shape.letters)).max() else 0
  max(shape_indent.size + widest, min_letters_width)
}

fn ending_row(heading: [Run], ending: Ending, heading_width: Size, columns: Size) {
  prose.headed(heading, heading_width, columns, room => {
    ui.column(width: :fill, () => meaning_and_name(ending, room))
  })
}

fn meaning_and_name(ending: Ending, columns: Size) {
  parts = [Part.text, :text]
  prose.side_by_side(parts, prose.heading_gap, columns, ([meaning_room, name_room]) => {
    prose.show(ending.meaning.replace("_", "…"), meaning_room)
    prose.show("{ending.name}, {ending.grade.name}", name_room, muted)
  })
}
