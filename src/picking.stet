// Narrows a stock's questions down to those that would be best to ask next.
import ./choice { Choice }
import ./inflection { Question }
import ./priorities { exercises_an_extra_rule, is_from_stock, puts_latest_first }
import ./rules { Rule, exercises }
import ./stock { Grammar, Stock }

pub fn questions(stock: Stock) -> List<Question> {
  claim every noun in stock.nouns {
    every ending in stock.grammar.endings { is_among(Question { noun, ending }, result) }
  }

  claim every question in result { is_from_stock(question, stock) }

  stock.nouns.flat_map(noun => stock.grammar.endings.map(ending => Question { noun, ending }))
}

// Narrows the questions by one wish after another, and passes over a wish that would leave none.
// The chosen endings come last, because a missed rule has to be followed up on another noun if the
// stock has any question for it. With no other noun, they come first.
pub fn best_questions(
  grammar: Grammar,
  all: [Question],
  previous: Str,
  rules: [Rule],
  choice: Choice,
) -> List<Question> {
  claim every question in result { is_among(question, all) }
  claim every question in result {
    every rival in all {
      if rival.noun.word != previous {
        question.noun.word != previous and puts_latest_first(grammar, question, rival, rules)
      }
    }
  }

  claim every question in result {
    every rival in all {
      if choice.has(rival.ending) and not choice.has(question.ending) {
        question.noun.word != previous
          and (rival.noun.word == previous
            or exercises_an_extra_rule(grammar, question, rival, rules))
      }
    }
  }

  var pool = all.filter(question => question.noun.word != previous)
  if pool.is_empty() { pool = prefer_chosen(copy all, choice) }
  prefer_chosen(prefer_practice(grammar, pool, rules), choice)
}

fn prefer_chosen(take pool: List<Question>, choice: Choice) -> List<Question> {
  claim every question in result { is_among(question, old pool) }
  claim if any rival in old pool { choice.has(rival.ending) } {
    every question in result { choice.has(question.ending) }
  }

  if pool.any(question => choice.has(question.ending)) {
    pool.retain(question => choice.has(question.ending))
  }

  pool
}

fn prefer_practice(grammar: Grammar, take pool: List<Question>, rules: [Rule]) -> List<Question> {
  claim is_best_practice(grammar, result, old pool, rules)

  for at, rule in rules {
    // What's left is the best for the rules so far.
    invariant is_best_practice(grammar, pool, old pool, rules[..at])

    spec so_far = pool
    pool = prefer_exercising(grammar, pool, rule)
    proof next_rule_breaks_ties(grammar, old pool, so_far, pool, rules, at)
  }

  pool
}

fn prefer_exercising(grammar: Grammar, take pool: List<Question>, rule: Rule) -> List<Question> {
  claim is_best_practice(grammar, result, old pool, [rule])

  narrowed = pool.filter(question => exercises(grammar, question, rule))
  if narrowed.is_empty() { pool } else { narrowed }
}

// Nothing in the pool is better practice than `best`, and only what's worse has been left out.
spec fn is_best_practice(
  grammar: Grammar,
  best: [Question],
  pool: [Question],
  rules: [Rule],
) -> Bool {
  every question in best {
    is_among(question, pool) and every rival in pool {
      puts_latest_first(grammar, question, rival, rules)
        and (is_among(rival, best) or exercises_an_extra_rule(grammar, question, rival, rules))
    }
  }
}

// Of the best for the rules before this one, those that are best for it are the best for them all.
proof fn next_rule_breaks_ties(
  grammar: Grammar,
  pool: [Question],
  tied: [Question],
  best: [Question],
  rules: [Rule],
  at: Size,
) {
  require at < rules.size
  require is_best_practice(grammar, tied, pool, rules[..at])
  require is_best_practice(grammar, best, tied, [rules[at]])
  claim is_best_practice(grammar, best, pool, rules[..at + 1])

  prove every question in best {
    every rival in pool {
      exercises_an_extra_rule(grammar, question, rival, rules[..at + 1])
        == (exercises_an_extra_rule(grammar, question, rival, rules[..at])
          or exercises_an_extra_rule(grammar, question, rival, [rules[at]]))
    }
  }
}

// Unlike `has`, this tells apart two nouns whose exceptions are listed in different orders.
pub spec fn is_among(question: Question, all: [Question]) -> Bool {
  any each in all { identical(each, question) }
}
