import random
import ./made_up { all_questions, ending_names, made_up_stock, pick }
import ./model
import ./rules { Rule }
import ./samples { sample }
import ./screens { drill_of }

type Turn = right | slip | nonsense | blank | edit_stock
type Turns = List<Turn> where it.size <= 30

// A rule to practice, and how many right answers it still needs.
type Owed = List<(Rule, Int)>

// Says which of the rules the question exercises, so that a better question compares as greater.
fn coverage(stock: Stock, question: Question, owed: Owed) -> List<Bool> {
  exercised = model.exercised_rules(stock.grammar, question)
  owed.map(((rule, _)) => exercised.has(rule))
}

fn expect_best_question(drill: Drill, previous: Str, owed: Owed, names: [Text]) {
  all = all_questions(drill.stock)
  others = all.filter(question => question.noun.word != previous)
  chosen = all.filter(question => names.has(question.ending.name))
  allowed = if not others.is_empty() { others } else if chosen.is_empty() { all } else { chosen }
  expect allowed.has(drill.question)
  covered = coverage(drill.stock, drill.question, owed)
  expect covered == allowed.map(question => coverage(drill.stock, question, owed)).max()

  // Another ending is only asked if every chosen one would be worse practice.
  if not chosen.has(drill.question) {
    for rival in chosen {
      if allowed.has(rival) { expect coverage(drill.stock, rival, owed) < covered }
    }
  }
}

// Gives an answer of this kind, and works out by the model what's left to practice.
fn answer(edit drill: Drill, turn: Turn, edit owed: Owed, edit rng: random.Rng) {
  grammar = drill.stock.grammar
  question = drill.question
  mistakes = model.mistaken_words(grammar, question)
  if turn is :right {
    drill.submit(model.right_word(grammar, question))
    expect drill.outcome?.verdict == :right
    exercised = model.exercised_rules(grammar, question)
    owed = owed.map(((rule, left)) => (rule, if exercised.has(rule) { left - 1 } else { left }))
    owed.retain(((_, left)) => left > 0)
  } else if turn is :slip and not mistakes.is_empty() {
    drill.submit(pick(edit rng, mistakes))
    some(:slipped(slips)) = drill.outcome?.verdict else panic("the slip wasn't explained")
    missed = model.broken_rules(grammar, question, slips)
    owed = missed.map(rule => (rule, 2)) + owed.filter(((rule, _)) => not missed.has(rule))
  } else {
    drill.submit("xyz")
    expect drill.outcome?.verdict == :unexplained
  }
}

// `names` are the chosen endings, which a stock may lose and regain as it's edited.
fn expect_sitting_agrees(seed: Int, turns: Turns, names: List<Text>) {
  var drill = Drill.new(Frozen.of(made_up_stock(seed)), seed, Choice { names })
  var rng = random.new(seed), owed: Owed = []
  expect_best_question(drill, "", owed, names)
  for turn in turns {
    previous = drill.question.noun.word
    if turn is :blank {
      drill.submit(" ")
      expect drill.outcome is none
      continue
    } else if turn is :edit_stock {
      drill.restock(Frozen.of(made_up_stock(rng.below(1000))))
    } else {
      answer(edit drill, turn, edit owed, edit rng)
      drill.advance()
    }

    practicable = all_questions(drill.stock)
      .flat_map(question => model.exercised_rules(drill.stock.grammar, question))
    owed.retain(((rule, _)) => practicable.has(rule))
    expect drill.practice.weaknesses.map(weakness => (weakness.rule, 2 - weakness.right_answers))
      == owed
    expect_best_question(drill, previous, owed, names)
  }

  expect drill.right == turns.count(turn => turn is :right)
  expect drill.answered == turns.count(turn => turn is :right | :slip | :nonsense)
}

test "a sitting agrees with a plain model, on any stock" (seed: Int, turns: Turns) {
  expect_sitting_agrees(seed, turns, [])
}

test "a sitting with chosen endings agrees with a plain model" (seed: Int, turns: Turns) {
  var rng = random.new(seed +% 1)
  names = List.filled_by(1 + rng.below(3), _ => Text(pick(edit rng, ending_names)))
  expect_sitting_agrees(seed, turns, names)
}

fn drill_choosing(names: List<Text>, seed: Int) -> Drill {
  Drill.new(Frozen.of(sample), seed, Choice { names })
}

// Returns the questions that were asked.
fn answer_right(edit drill: Drill, count: Size) -> List<Question> {
  var asked = List<Question>()
  for _ in 0..count {
    asked.push(drill.question)
    drill.submit(model.right_word(drill.stock.grammar, drill.question))
    drill.advance()
  }

  asked
}

fn miss(edit drill: Drill, word: Str, typed: Str) {
  while drill.question.noun.word != word { drill.advance() }
  drill.submit(typed)
  drill.advance()
}

test "one chosen ending is asked every time, and no noun comes twice running" {
  var drill = drill_choosing(["partitive"], each(1, 2, 3))
  asked = answer_right(edit drill, 30)
  expect drill.right == 30 and asked.all(question => question.meaning().starts_with("some of the "))
  for at in 1..asked.size { expect asked[at].noun.word != asked[at - 1].noun.word }
}

test "two chosen endings both come up, and no other does" {
  var drill = drill_choosing(["illative", "inessive", "illative"], each(1, 2, 3))
  names = answer_right(edit drill, 100).map(question => question.ending.name)
  expect drill.right == 100 and Set.of(names).keys().sorted() == ["illative", "inessive"]
}

test "a missed rule is practiced on a chosen ending, if one exercises it" {
  var drill = drill_choosing(["adessive"], each(1, 2, 3))
  miss(edit drill, "silta", "siltalla")
  expect ["on the field", "on the gold"].has(drill.question.meaning())
}

test "a missed rule that no chosen ending exercises brings another, until it's cleared" {
  var drill = drill_choosing(["genitive"], each(1, 2, 3))
  miss(edit drill, "katu", "kadullä")
  expect drill.practice.rules() == [:ending("genitive"), :harmony(:back)]
  expect answer_right(edit drill, 6).map(question => question.ending.name == "genitive")
    == [true, true, false, false, true, true]
  expect drill.practice.weaknesses.is_empty()
}

test "two misses that only another ending covers at once bring that ending" {
  var drill = drill_choosing(["partitive"], each(1, 2, 3))
  miss(edit drill, "saari", "saareä")
  expect drill.practice.rules() == [:exception, :harmony(:back)]
  expect drill.question.noun.weak_stem is not none and drill.question.ending.grade is :weak
}

test "a stock of one noun keeps to the chosen ending, whatever is missed" {
  var drill = drill_of(["katu"], "genitive", keeps_endings: true).drill
  miss(edit drill, "katu", "kadullä")
  expect answer_right(edit drill, 6).all(question => question.ending.name == "genitive")
}
