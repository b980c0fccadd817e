// Retells how the right answer was built, a step at a time.
import extra/tui { Run }
import ./inflection { Built, Question, inflect }
import ./palette { muted, paint, paint_letters, paint_stem, run, spelled, style_of }
import ./rulebook
import ./stock { Ending, Grammar, Shape, echo_letter }
import ./titles { label, shape_reason }

// `word` is the word as it stands after this step.
pub data Step { title: Text, word: List<Run>, note: Text }

pub fn steps(grammar: Grammar, question: Question) -> List<Step> {
  claim result.first() is some(first) and spelled(first.word) == question.noun.word
  claim result.last() is some(last) and spelled(last.word) == inflect(grammar, question).spelling()

  // The shape that's explained is the first that fits the stem.
  claim if inflect(grammar, question) is :built(built)
      and grammar.has_shape_lines(question.ending) {
    rulebook.is_first_fit(grammar, built.shape, question.ending, question.noun.stem)
      and result.has(shape_step(built.shape, question.noun.stem))
  }

  Question { noun, ending } = question
  var all: List<Step> = [
    Step { title: "noun", word: [run(noun.word, style_of(:stem))], note: noun.meaning },
  ]
  form = inflect(grammar, question)
  :built(built) = form
    else return all + [
      Step {
        title: "exception",
        word: paint(form),
        note: "listed for the {ending.name}, so no rule applies",
      },
    ]

  if built.base != noun.word {
    all.push(Step {
      title: "stem",
      word: [run(built.base, style_of(:stem))],
      note: "endings go on this stem",
    })
  }

  // This comes before the consonants, since it's the unchanged stem that decides.
  if grammar.has_shape_lines(ending) { all.push(shape_step(built.shape, noun.stem)) }

  all + [
    Step {
      title: if built.stem is :listed(_) { "exception" } else { "consonants" },
      word: paint_stem(built.stem),
      note: consonant_note(built, ending),
    },
    Step {
      title: "ending",
      word: paint_stem(built.stem) + [run(" + ", muted)] + paint_letters(built.shape),
      note: "the {ending.name}: {ending.meaning.replace("_", "…")}",
    },
    Step { title: "vowels", word: paint(form), note: vowel_note(grammar, built) },
  ]
}

fn shape_step(shape: Shape, stem: Str) -> Step {
  Step {
    title: "shape",
    word: [run(stem, style_of(:stem))],
    note: "takes {label(shape)}, because {shape_reason(shape, stem)}",
  }
}

fn consonant_note(built: Built, ending: Ending) -> Text {
  if built.stem is :listed(_) { return "a listed weak stem overrides the changes" }
  change = built.change else return "nothing here changes"
  if change.weak == change.strong { return "{change.strong} never changes" }
  if ending.grade is :strong {
    return "{change.strong} stays strong before {label(built.shape)}"
  }

  if change.weak.is_empty() {
    return "{change.strong} drops out before {label(built.shape)}"
  }

  "{change.strong} weakens to {change.weak} before {label(built.shape)}"
}

fn vowel_note(grammar: Grammar, built: Built) -> Text {
  side = built.harmony.side
  choices = built.shape.letters.chars
    .filter_map(letter => grammar.vowels.pair_for(letter))
    .map(pair => "{pair.letter} is {pair.on(side)}")

  reason: Text = match built.harmony.decided_by {
    :listing => "the noun is listed as taking front vowels"
    :vowel(vowel) => "{vowel} is a {side.name} vowel"
    :neutral_vowels => "the vowels are all neutral"
  }

  var notes = List<Text>()
  if not choices.is_empty() { notes.push("{reason}, so {choices.join(" and ")}") }
  if built.shape.letters.chars.has(echo_letter) {
    notes.push("{echo_letter} repeats the last vowel")
  }

  if notes.is_empty() { notes.push("{label(built.shape)} has no vowel to match") }
  note = notes.join(", and ")
  if choices.is_empty() and built.harmony.decided_by is :listing {
    "{reason}, but {note}"
  } else {
    note
  }
}
