// Remembers which rules were missed, and picks the next question to exercise them.
import random
import ./diagnosis { Verdict }
import ./inflection { Question }
import ./rules { Rule, exercises }
import ./stock { Grammar, Stock }

// How many right answers it takes to clear a missed rule.
pub const answers_to_clear = 2

pub data Weakness { rule: Rule, right_answers: Size = 0 }

pub type Practice {
  // The latest miss comes first.
  pub readonly weaknesses: List<Weakness> = [],
  times_asked: Map<Text, Int> = Map(),
  rng: random.Rng,
}

pub fn Practice.new(seed: Int) -> Practice { Practice { rng: random.new(seed) } }

pub fn Practice.record(edit self, grammar: Grammar, question: Question, verdict: Verdict) {
  match verdict {
    :right => {
      for edit weakness in @weaknesses {
        if exercises(grammar, question, weakness.rule) { weakness.right_answers += 1 }
      }

      @weaknesses.retain(weakness => weakness.right_answers < answers_to_clear)
    }
    :slipped(slips) => {
      missed = rules.missed(grammar, question, slips)
      @weaknesses = missed.map(rule => Weakness { rule })
        + @weaknesses.filter(weakness => not missed.has(weakness.rule))
    }
    :unexplained => {}
  }
}

// `previous` is the noun that was just asked.
pub fn Practice.next_question(edit self, stock: Stock, previous: Str) -> Question {
  claim if has_other_noun(questions(stock), previous) { result.noun.word != previous }
  claim if (old @weaknesses).first() is some(latest)
      and can_practice(stock.grammar, questions(stock), latest.rule, previous) {
    exercises(stock.grammar, result, latest.rule)
  }

  all = questions(stock)

  // After an edit, the stock may have no way to practice a rule, and so no way to clear it.
  @weaknesses.retain(
    weakness => all.any(question => exercises(stock.grammar, question, weakness.rule))
  )

  pool = best_questions(stock.grammar, all, @weaknesses, previous)
  question = @least_asked(pool)
  @times_asked.increment(question.noun.word)
  question
}

fn Practice.least_asked(edit self, pool: [Question]) -> Question {
  claim any question in pool { identical(question, result) }

  fewest = pool.map(question => @count_for(question)).min()
  freshest = pool.filter(question => @count_for(question) == fewest)
  @rng.choice(freshest) else panic("a stock has at least one question")
}

fn Practice.count_for(self, question: Question) -> Int {
  @times_asked.get(question.noun.word) else 0
}

fn questions(stock: Stock) -> List<Question> {
  claim every noun in stock.nouns {
    every ending in stock.grammar.endings { result.has(Question { noun, ending }) }
  }

  stock.nouns.flat_map(noun => stock.grammar.endings.map(ending => Question { noun, ending }))
}

// Narrows the questions by one wish after another, and passes over a wish that would leave none.
fn best_questions(
  grammar: Grammar,
  all: [Question],
  weaknesses: [Weakness],
  previous: Str,
) -> List<Question> {
  claim if has_other_noun(all, previous) {
    every question in result { question.noun.word != previous }
  }

  claim if weaknesses.first() is some(latest)
      and can_practice(grammar, all, latest.rule, previous) {
    every question in result { exercises(grammar, question, latest.rule) }
  }

  var pool = all.filter(question => question.noun.word != previous)
  if pool.is_empty() { pool = copy all }
  spec others = pool
  for at, weakness in weaknesses {
    invariant if at == 0 {
      identical(pool, others)
    } else if can_practice(grammar, all, weaknesses[0].rule, previous) {
      every question in pool { exercises(grammar, question, weaknesses[0].rule) }
    }

    narrowed = pool.filter(question => exercises(grammar, question, weakness.rule))
    if not narrowed.is_empty() { pool = narrowed }
  }

  pool
}

spec fn has_other_noun(all: [Question], previous: Str) -> Bool {
  any question in all { question.noun.word != previous }
}

spec fn can_practice(grammar: Grammar, all: [Question], rule: Rule, previous: Str) -> Bool {
  any question in all {
    question.noun.word != previous and exercises(grammar, question, rule)
  }
}
