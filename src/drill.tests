import random
import ./made_up { all_questions, made_up_stock, pick }
import ./model
import ./rules { Rule }

type Turn = right | slip | nonsense | blank | edit_stock
type Turns = List<Turn> where it.size <= 30

// A rule to practice, and how many right answers it still needs.
type Owed = List<(Rule, Int)>

// Says which of the rules the question exercises, so that a better question compares as greater.
fn coverage(stock: Stock, question: Question, owed: Owed) -> List<Bool> {
  exercised = model.exercised_rules(stock.grammar, question)
  owed.map(((rule, _)) => exercised.has(rule))
}

fn expect_best_question(drill: Drill, previous: Str, owed: Owed) {
  all = all_questions(drill.stock)
  others = all.filter(question => question.noun.word != previous)
  allowed = if others.is_empty() { all } else { others }
  expect allowed.has(drill.question)
  expect coverage(drill.stock, drill.question, owed)
    == allowed.map(question => coverage(drill.stock, question, owed)).max()
}

// Gives an answer of this kind, and works out by the model what's left to practice.
fn answer(edit drill: Drill, turn: Turn, edit owed: Owed, edit rng: random.Rng) {
  grammar = drill.stock.grammar
  question = drill.question
  mistakes = model.mistaken_words(grammar, question)
  if turn is :right {
    drill.submit(model.right_word(grammar, question))
    expect drill.outcome?.verdict == :right
    exercised = model.exercised_rules(grammar, question)
    owed = owed.map(((rule, left)) => (rule, if exercised.has(rule) { left - 1 } else { left }))
    owed.retain(((_, left)) => left > 0)
  } else if turn is :slip and not mistakes.is_empty() {
    drill.submit(pick(edit rng, mistakes))
    some(:slipped(slips)) = drill.outcome?.verdict else panic("the slip wasn't explained")
    missed = model.broken_rules(grammar, question, slips)
    owed = missed.map(rule => (rule, 2)) + owed.filter(((rule, _)) => not missed.has(rule))
  } else {
    drill.submit("xyz")
    expect drill.outcome?.verdict == :unexplained
  }
}

test "a sitting agrees with a plain model, on any stock" (seed: Int, turns: Turns) {
  var drill = Drill.new(Frozen.of(made_up_stock(seed)), seed), rng = random.new(seed)
  var owed: Owed = []
  for turn in turns {
    previous = drill.question.noun.word
    if turn is :blank {
      drill.submit(" ")
      expect drill.outcome is none
      continue
    } else if turn is :edit_stock {
      drill.restock(Frozen.of(made_up_stock(rng.below(1000))))
    } else {
      answer(edit drill, turn, edit owed, edit rng)
      drill.advance()
    }

    practicable = all_questions(drill.stock)
      .flat_map(question => model.exercised_rules(drill.stock.grammar, question))
    owed.retain(((rule, _)) => practicable.has(rule))
    expect drill.practice.weaknesses.map(weakness => (weakness.rule, 2 - weakness.right_answers))
      == owed
    expect_best_question(drill, previous, owed)
  }

  expect drill.right == turns.count(turn => turn is :right)
  expect drill.answered == turns.count(turn => turn is :right | :slip | :nonsense)
}
