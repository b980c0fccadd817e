// A summary of the stock's rules, for a learner who is stuck.
import extra/term_ui as ui
import extra/tui { Run }
import ./feedback { change_title, condition_in_words }
import ./palette { muted, run, style_of }
import ./stock { Ending, Grammar, Shape, echo_letter }
import ./walkthrough { paint_letters }

pub fn show(grammar: Grammar) {
  ui.panel("Rules", height: :fit, padding: (1, 0), () => {
    for ending in grammar.endings {
      if grammar.has_shape_lines(ending) {
        ending_row([run("first of", muted)], ending)
        for shape in grammar.shapes_of(ending) { shape_row(shape) }
      } else {
        ending_row([run("-", muted)] + paint_letters(ending.own_shape()), ending)
      }
    }

    ui.separator()
    changes = grammar.changes.map(change => change_title(change))
    ui.styled_text([run("Before a weak ending: ", style_of(:consonants)), run(changes.join(", "))])

    pairs = grammar.vowels.pairs.map(pair => "{pair.letter} is {pair.back} or {pair.front}")
    vowels = pairs + ["{echo_letter} repeats the last vowel"]
    ui.styled_text([run("Back or front: ", style_of(:vowels)), run(vowels.join(", "))])
  })
}

const letters_width = 10

fn ending_row(letters: [Run], ending: Ending) {
  ui.row(gap: 2, () => {
    ui.styled_text(letters, width: :fixed(letters_width))
    ui.text(ending.meaning.replace("_", "…"), width: :fill)
    ui.text("{ending.name}, {ending.grade.name}", style: muted, width: :fill)
  })
}

fn shape_row(shape: Shape) {
  ui.row(gap: 2, () => {
    ui.styled_text([run("  -", muted)] + paint_letters(shape), width: :fixed(letters_width))
    ui.text("if {condition_in_words(shape.condition)}", style: muted, width: :fill)
  })
}
