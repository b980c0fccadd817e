// A summary of the stock's rules, for a learner who is stuck.
import extra/term_ui as ui
import ./feedback { change_title }
import ./palette { muted, run, style_of }
import ./stock { Grammar, echo_letter }
import ./walkthrough { paint_letters }

pub fn show(grammar: Grammar) {
  ui.panel("Rules", height: :fit, padding: (1, 0), () => {
    for ending in grammar.endings {
      ui.row(gap: 2, () => {
        ui.styled_text([run("-", muted)] + paint_letters(ending.own_shape()), width: :fixed(10))
        ui.text(ending.meaning.replace("_", "…"), width: :fill)
        ui.text("{ending.name}, {ending.grade.name}", style: muted, width: :fill)
      })
    }

    ui.separator()
    changes = grammar.changes.map(change => change_title(change))
    ui.styled_text([run("Before a weak ending: ", style_of(:consonants)), run(changes.join(", "))])

    pairs = grammar.vowels.pairs.map(pair => "{pair.letter} is {pair.back} or {pair.front}")
    vowels = pairs + ["{echo_letter} repeats the last vowel"]
    ui.styled_text([run("Back or front: ", style_of(:vowels)), run(vowels.join(", "))])
  })
}
