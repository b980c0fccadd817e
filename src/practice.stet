// Remembers which rules were missed, and picks the next question to exercise them.
import random
import ./choice { Choice }
import ./diagnosis { Verdict }
import ./inflection { Question }
import ./rules { Rule, exercises }
import ./stock { Grammar, Stock }

// How many right answers it takes to clear a missed rule.
pub const answers_to_clear = 2

pub data Weakness { rule: Rule, right_answers: Size = 0 }

pub type Practice {
  // The latest miss comes first.
  pub readonly weaknesses: List<Weakness> = [],
  pub readonly choice: Choice,
  times_asked: Map<Text, Int> = Map(),
  rng: random.Rng,
}
  claim every method { @choice == old @choice }

pub fn Practice.new(seed: Int, take choice: Choice = Choice {}) -> Practice {
  Practice { choice, rng: random.new(seed) }
}

// Says whether these rules are at the front of the list to practice.
pub spec fn Practice.starts_with(self, latest: [Rule]) -> Bool {
  latest.size <= @weaknesses.size and every at, rule in latest { @weaknesses[at].rule == rule }
}

pub fn Practice.record(edit self, grammar: Grammar, question: Question, verdict: Verdict) {
  claim if verdict is :slipped(slips) { @starts_with(rules.missed(grammar, question, slips)) }

  match verdict {
    :right => {
      for edit weakness in @weaknesses {
        if exercises(grammar, question, weakness.rule) { weakness.right_answers += 1 }
      }

      @weaknesses.retain(weakness => weakness.right_answers < answers_to_clear)
    }
    :slipped(slips) => {
      missed = rules.missed(grammar, question, slips)
      @weaknesses = missed.map(rule => Weakness { rule })
        + @weaknesses.filter(weakness => not missed.has(weakness.rule))
    }
    :unexplained => {}
  }
}

// `previous` is the noun that was just asked.
pub fn Practice.next_question(edit self, stock: Stock, previous: Str) -> Question {
  claim is_in(stock, result)
  claim if any noun in stock.nouns { noun.word != previous } { result.noun.word != previous }
  claim every noun in stock.nouns {
    every ending in stock.grammar.endings {
      if noun.word != previous {
        is_as_good(stock.grammar, result, Question { noun, ending }, old @weaknesses)
      }
    }
  }

  claim keeps_to(@choice, stock, result, previous, old @weaknesses)

  all = questions(stock)
  pool = best_questions(stock.grammar, all, @weaknesses, previous, @choice)

  // After an edit, the stock may have no way to practice a rule, and so no way to clear it.
  @weaknesses.retain(
    weakness => all.any(question => exercises(stock.grammar, question, weakness.rule))
  )

  question = @least_asked(pool)
  @times_asked.increment(question.noun.word)
  question
}

fn Practice.least_asked(edit self, pool: [Question]) -> Question {
  claim any question in pool { identical(question, result) }

  fewest = pool.map(question => @count_for(question)).min()
  freshest = pool.filter(question => @count_for(question) == fewest)
  @rng.choice(freshest) else panic("a stock has at least one question")
}

fn Practice.count_for(self, question: Question) -> Int {
  @times_asked.get(question.noun.word) else 0
}

fn questions(stock: Stock) -> List<Question> {
  claim every noun in stock.nouns {
    every ending in stock.grammar.endings { holds(result, Question { noun, ending }) }
  }

  claim every question in result { is_in(stock, question) }

  stock.nouns.flat_map(noun => stock.grammar.endings.map(ending => Question { noun, ending }))
}

// Narrows the questions by one wish after another, and passes over a wish that would leave none.
// The chosen endings come last, because a missed rule has to be followed up on another noun if the
// stock has any question for it. With no other noun, they come first.
fn best_questions(
  grammar: Grammar,
  all: [Question],
  weaknesses: [Weakness],
  previous: Str,
  choice: Choice,
) -> List<Question> {
  claim every question in result { holds(all, question) }
  claim if has_other_noun(all, previous) {
    every question in result { question.noun.word != previous }
  }

  claim every question in result {
    every rival in all {
      if rival.noun.word != previous { is_as_good(grammar, question, rival, weaknesses) }
    }
  }

  claim every question in result {
    every rival in all {
      if choice.has(rival.ending) and not choice.has(question.ending) {
        has_other_noun(all, previous)
          and (rival.noun.word == previous
            or not keeps_up(grammar, question, rival, weaknesses, weaknesses.size))
      }
    }
  }

  var pool = all.filter(question => question.noun.word != previous)
  if pool.is_empty() { pool = prefer_chosen(copy all, choice) }
  for at, weakness in weaknesses {
    invariant every question in pool { holds(all, question) }
    invariant if has_other_noun(all, previous) {
      every question in pool { question.noun.word != previous }
    }

    invariant if not has_other_noun(all, previous) and all.any(rival => choice.has(rival.ending)) {
      every question in pool { choice.has(question.ending) }
    }

    invariant every question in pool {
      every rival in all {
        if rival.noun.word != previous {
          every i in 0..at { is_as_good_at(grammar, question, rival, weaknesses, i) }
        }
      }
    }

    invariant every question in pool {
      every rival in all {
        if rival.noun.word != previous and keeps_up(grammar, question, rival, weaknesses, at) {
          holds(pool, rival)
        }
      }
    }

    narrowed = pool.filter(question => exercises(grammar, question, weakness.rule))
    prove every question in narrowed {
      holds(pool, question) and exercises(grammar, question, weakness.rule)
    }

    prove every rival in all {
      if holds(pool, rival) and exercises(grammar, rival, weakness.rule) { holds(narrowed, rival) }
    }

    prove every question in pool {
      every rival in all {
        if keeps_up(grammar, question, rival, weaknesses, at + 1) {
          keeps_up(grammar, question, rival, weaknesses, at)
            and (exercises(grammar, rival, weakness.rule)
              or not exercises(grammar, question, weakness.rule))
        }
      }
    }

    if not narrowed.is_empty() { pool = narrowed }
  }

  prefer_chosen(pool, choice)
}

fn prefer_chosen(take pool: List<Question>, choice: Choice) -> List<Question> {
  claim every question in result { holds(old pool, question) }
  claim if any rival in old pool { choice.has(rival.ending) } {
    every question in result { choice.has(question.ending) }
  }

  if pool.any(question => choice.has(question.ending)) {
    pool.retain(question => choice.has(question.ending))
  }

  pool
}

// Unlike `has`, this tells apart two nouns whose exceptions are listed in different orders.
spec fn holds(all: [Question], question: Question) -> Bool {
  any each in all { identical(each, question) }
}

spec fn has_other_noun(all: [Question], previous: Str) -> Bool {
  any question in all { question.noun.word != previous }
}

pub spec fn is_in(stock: Stock, question: Question) -> Bool {
  stock.grammar.endings.has(question.ending)
    and any noun in stock.nouns { identical(noun, question.noun) }
}

// An ending that wasn't chosen is only asked on another noun, and only if each chosen question with
// another noun would leave out some rule to practice that this one exercises.
pub spec fn keeps_to(
  choice: Choice,
  stock: Stock,
  question: Question,
  previous: Str,
  weaknesses: [Weakness],
) -> Bool {
  every noun in stock.nouns {
    every ending in stock.grammar.endings {
      if choice.names.has(ending.name) and not choice.names.has(question.ending.name) {
        rival = Question { noun, ending }
        question.noun.word != previous
          and (noun.word == previous
            or not keeps_up(stock.grammar, question, rival, weaknesses, weaknesses.size))
      }
    }
  }
}

// A question may only leave out a rule that its rival exercises for the sake of an earlier one.
pub spec fn is_as_good(
  grammar: Grammar,
  question: Question,
  rival: Question,
  weaknesses: [Weakness],
) -> Bool {
  opaque
  every at in 0..weaknesses.size { is_as_good_at(grammar, question, rival, weaknesses, at) }
}

pub spec fn is_as_good_at(
  grammar: Grammar,
  question: Question,
  rival: Question,
  weaknesses: [Weakness],
  at: Int,
) -> Bool {
  weakness = weaknesses.get(at) else return true
  exercises(grammar, question, weakness.rule)
    or not exercises(grammar, rival, weakness.rule)
    or not keeps_up(grammar, question, rival, weaknesses, at)
}

// Says whether the rival exercises each of the first `count` rules that the question does.
pub spec fn keeps_up(
  grammar: Grammar,
  question: Question,
  rival: Question,
  weaknesses: [Weakness],
  count: Int,
) -> Bool {
  every at, weakness in weaknesses {
    if at < count and exercises(grammar, question, weakness.rule) {
      exercises(grammar, rival, weakness.rule)
    }
  }
}
