// The drill's screen and its keys.
import extra/term_ui as ui
import extra/tui { Editor }
import ./drill { Drill, Outcome }
import ./inflection { inflect }
import ./palette { bad, good, muted, paint, run, strong }
import ./word_input

pub data DrillScreen { drill: Drill, editor: Editor = Editor.new([]) }

pub fn show(edit screen: DrillScreen) {
  ui.row(() => {
    ui.label("Finnish Endings Workshop", style: strong)
    ui.spacer()
    ui.label("{screen.drill.right} of {screen.drill.answered} right", style: muted)
  })

  question_panel(edit screen)
  ui.scroll("lesson", takes_focus: false, () => {
    if screen.drill.outcome is some(outcome) { lesson(screen.drill, outcome) }
  })

  keys(edit screen)
}

fn question_panel(edit screen: DrillScreen) {
  ui.panel("Say it in one word", height: :fit, padding: (1, 0), () => {
    question = screen.drill.question
    ui.styled_text([
      run(question.noun.word, strong),
      run(" ({question.noun.meaning})  →  ", muted),
      run(question.meaning(), strong),
    ])
    ui.row(() => {
      ui.label("> ", style: muted)
      if screen.drill.outcome is some(outcome) {
        ui.label(outcome.answer, style: if outcome.verdict is :right { good } else { bad })
      } else if word_input.show("answer", edit screen.editor) {
        screen.drill.submit(screen.editor.text())
        screen.editor = Editor.new([])
      }
    })
  })
}

fn lesson(drill: Drill, outcome: Outcome) {
  heading = if outcome.verdict is :right {
    run("Right! ", good)
  } else {
    run("Not quite. It's ", bad)
  }

  ui.styled_text([heading] + paint(inflect(drill.stock.grammar, drill.question)))
}

fn keys(edit screen: DrillScreen) {
  is_answered = screen.drill.outcome is not none
  if is_answered and ui.is_pressed(:enter) { screen.drill.advance() }
  if ui.is_pressed(:escape) { ui.quit() }

  first = if is_answered { "Enter next" } else { "Enter check · {word_input.dots_help}" }
  ui.text("{first} · Esc quit", style: muted)
}
