// The drill's screen and its keys.
import extra/term_ui as ui
import extra/tui { Editor, Run }
import ./crib
import ./difference
import ./drill { Drill, Outcome }
import ./feedback
import ./lesson
import ./palette { bad, caution, good, muted, run, strong, style_of }
import ./practice { answers_to_clear }
import ./prose { Part }
import ./titles { rule_title }
import ./walkthrough { Step }
import ./word_input

const step_time = 350ms

pub data DrillScreen {
  drill: Drill,
  editor: Editor = Editor.new([]),
  // How far the word has been built on the screen, once the question is answered.
  steps_shown: Size = 1,
  shows_rules: Bool = false,
}

pub fn show(edit screen: DrillScreen, warning: Text? = none) {
  ui.row(() => {
    ui.label("Finnish Endings Workshop", style: strong)
    ui.spacer()
    ui.label("{screen.drill.right} of {screen.drill.answered} right", style: muted)
  })

  // The scroll below keeps its last column for a bar, and the panels should line up.
  ui.row(() => {
    question_panel(edit screen)
    ui.label("", width: :fixed(1))
  })

  ui.scroll(screen.page_name(), takes_focus: false, () => {
    // These scroll with the page, so that they can't crowd the lesson off a small screen.
    chosen_endings(screen.drill)
    if warning is some(text) { ui.text(text, style: caution) }
    if screen.shows_rules {
      crib.show(screen.drill.stock.grammar)
    } else if screen.drill.outcome is some(outcome) {
      marking(screen.drill, outcome)
      workbench(edit screen)
    } else if screen.drill.answered == 0 {
      ui.column(padding: (2, 1), () => welcome())
    }
  })

  weaknesses(screen.drill)
  keys(edit screen)
}

// A scroll keeps its position under its name, so each page has its own and starts at its top.
fn DrillScreen.page_name(self) -> Text {
  if @shows_rules { "rules" } else { "lesson {@drill.answered}" }
}

fn question_panel(edit screen: DrillScreen) {
  ui.panel("Say it in one word", width: :fill, height: :fit, padding: (1, 0), () => {
    question = screen.drill.question
    ui.styled_text([
      run(question.noun.word, strong),
      run(" ({question.noun.meaning})  →  ", muted),
      run(question.meaning(), strong),
    ])
    ui.row(() => {
      ui.label("> ", style: muted)
      if screen.drill.outcome is some(outcome) {
        ui.label(outcome.answer, style: if outcome.verdict is :right { good } else { bad })
      } else if word_input.show_answer(edit screen.editor) {
        screen.drill.submit(screen.editor.text())
        screen.editor = Editor.new([])
        screen.steps_shown = 1
        screen.shows_rules = false
      }
    })
  })
}

fn chosen_endings(drill: Drill) {
  choice = drill.practice.choice
  names = choice.names_in(drill.stock.grammar)
  if names.is_empty() { return }
  ui.text("Only: {names.join(", ")}", style: muted)
  if not choice.has(drill.question.ending) {
    ui.text("This one has another ending, to practice what you missed.", style: caution)
  }
}

fn welcome() {
  ui.styled_text([
    run("Finnish adds an "),
    run("ending", style_of(:ending)),
    run(" where English says “in” or “from”. Its "),
    run("vowels", style_of(:vowels)),
    run(" match the word's, and the word's "),
    run("consonants", style_of(:consonants)),
    run(" may change. Type the whole word, or press ? to see the rules."),
  ])
}

fn marking(drill: Drill, outcome: Outcome) {
  word = lesson.right_word(drill)
  ui.column(padding: (2, 1), () => match outcome.verdict {
    :right => {
      ui.styled_text([run("Right! ", good)] + word)
      checks(drill, outcome)
    }
    :slipped(_) => {
      ui.styled_text([run("Not quite. ", bad), run("It's ")] + word)
      checks(drill, outcome)
    }
    :unexplained => {
      ui.styled_text([
        run("Not quite. ", bad),
        run("No rule explains that, so here's the difference."),
      ])
      show_difference(outcome.answer, word.map(each => each.text).join(""))
    }
  })
}

fn show_difference(answer: Str, word: Str) {
  label = "You typed  "
  ui.with_size(height: :fit, (columns, _) => {
    for (typed, expected) in difference.rows(answer, word, columns - label.size) {
      ui.styled_text([run(label, muted)] + typed, wraps: false)
      ui.styled_text([run("It's".pad_end(label.size), muted)] + expected, wraps: false)
    }
  })
}

// The columns that the longest heading of a check takes, which is "✗ consonants".
const check_width = 12

fn checks(drill: Drill, outcome: Outcome) {
  slips = outcome.verdict.slips()
  ui.with_size(height: :fit, (columns, _) => {
    for finding in lesson.findings(drill) {
      mark = if finding.fault is none { run("✓ ", good) } else { run("✗ ", bad) }
      heading = [mark, run(finding.check.name, style_of(finding.check))]
      prose.headed(heading, check_width, columns, room => {
        fault = finding.fault else return
        sentence =
          feedback.describe(drill.stock.grammar, drill.question, slips, finding.check, fault)
        prose.show(sentence, room)
      })
    }
  })
}

fn workbench(edit screen: DrillScreen) {
  steps = lesson.steps(screen.drill)
  if screen.steps_shown < steps.size and ui.every("build", step_time) { screen.steps_shown += 1 }

  word_width = steps.map(step => tui.row_width(step.word)).max() else 0
  ui.panel("How it's built", height: :fit, padding: (1, 0), () => {
    ui.with_size(height: :fit, (columns, _) => {
      for index, step in steps {
        if index < screen.steps_shown {
          show_step(step, word_width, columns)
        } else {
          ui.label(step.title, style: muted)
        }
      }
    })
  })
}

// A step's word may have spaces in it, so it's set further from its note than a heading would be.
const step_gap = prose.heading_gap + 1

// The steps' words start in the same column as the ✗ sentences above them.
const title_width = check_width + prose.heading_gap - step_gap

fn show_step(step: Step, word_width: Size, columns: Size) {
  parts = [Part.fixed(title_width), :fixed(word_width), :text]
  prose.side_by_side(parts, step_gap, columns, ([title_room, word_room, note_room]) => {
    ui.label(step.title, width: :fixed(title_room))
    is_stacked = word_room == columns
    ui.styled_text(step.word, wraps: is_stacked, width: :fixed(word_room))
    prose.show(step.note, note_room, muted)
  })
}

fn weaknesses(drill: Drill) {
  var runs: List<Run> = [run("Practicing", muted)]
  for weakness in drill.practice.weaknesses {
    runs.push(run("  {rule_title(weakness.rule)} "))
    for step in 0..answers_to_clear {
      runs.push(if step < weakness.right_answers { run("●", good) } else { run("○", muted) })
    }
  }

  if not drill.practice.weaknesses.is_empty() { ui.styled_text(runs, wraps: false) }
}

fn keys(edit screen: DrillScreen) {
  is_answered = screen.drill.outcome is not none
  if is_answered and ui.is_pressed(:enter) { screen.drill.advance() }
  if ui.is_pressed(:escape) {
    if screen.shows_rules { screen.shows_rules = false } else { ui.quit() }
  }

  // The answer's input would otherwise take these keys.
  ui.intercept_keys(event => {
    match event {
      :key(:char('?'), :plain) => screen.shows_rules = not screen.shows_rules
      :key(:up, :plain) => ui.scroll_by(screen.page_name(), -1)
      :key(:down, :plain) => ui.scroll_by(screen.page_name(), 1)
      else => return false
    }

    true
  })

  first = if is_answered { "Enter next" } else { "Enter check · {word_input.dots_help}" }
  ui.text(
    "{first} · ? rules · Tab edit stock · Esc {if screen.shows_rules { "close" } else { "quit" }}",
    style: muted,
  )
}
