// Remembers which rules were missed, and picks the next question to exercise them.
import random
import ./choice { Choice }
import ./diagnosis { Verdict }
import ./inflection { Question }
import ./picking { best_questions, is_among, questions }
import ./priorities { follows_up, is_from_stock, leaves_choice_only_to_practice }
import ./rules { Rule, exercises }
import ./stock { Grammar, Stock }

// How many right answers it takes to clear a missed rule.
pub const answers_to_clear = 2

pub data Weakness { rule: Rule, right_answers: Size = 0 }

pub type Practice {
  // The latest miss comes first.
  pub readonly weaknesses: List<Weakness> = [],
  pub readonly choice: Choice,
  times_asked: Map<Text, Int> = Map(),
  rng: random.Rng,
}
  claim every method { @choice == old @choice }

pub fn Practice.new(seed: Int, take choice: Choice = Choice {}) -> Practice {
  Practice { choice, rng: random.new(seed) }
}

pub fn Practice.rules(self) -> List<Rule> { @weaknesses.map(weakness => weakness.rule) }

// Says whether these rules are at the front of the list to practice.
pub spec fn Practice.starts_with(self, latest: [Rule]) -> Bool {
  latest.size <= @weaknesses.size and every at, rule in latest { @weaknesses[at].rule == rule }
}

pub fn Practice.record(edit self, grammar: Grammar, question: Question, verdict: Verdict) {
  claim if verdict is :slipped(slips) { @starts_with(rules.missed(grammar, question, slips)) }

  match verdict {
    :right => {
      for edit weakness in @weaknesses {
        if exercises(grammar, question, weakness.rule) { weakness.right_answers += 1 }
      }

      @weaknesses.retain(weakness => weakness.right_answers < answers_to_clear)
    }
    :slipped(slips) => {
      missed = rules.missed(grammar, question, slips)
      @weaknesses = missed.map(rule => Weakness { rule })
        + @weaknesses.filter(weakness => not missed.has(weakness.rule))
    }
    :unexplained => {}
  }
}

// `previous` is the noun that was just asked.
pub fn Practice.next_question(edit self, stock: Stock, previous: Str) -> Question {
  claim is_from_stock(result, stock)
  claim follows_up(stock, result, previous, (old self).rules())
  claim leaves_choice_only_to_practice(stock, result, previous, (old self).rules(), @choice)

  all = questions(stock)
  pool = best_questions(stock.grammar, all, previous, @rules(), @choice)

  // After an edit, the stock may have no way to practice a rule, and so no way to clear it.
  @weaknesses.retain(
    weakness => all.any(question => exercises(stock.grammar, question, weakness.rule))
  )

  question = @least_asked(pool)
  @times_asked.increment(question.noun.word)
  question
}

fn Practice.least_asked(edit self, pool: [Question]) -> Question {
  claim is_among(result, pool)

  fewest = pool.map(question => @count_for(question)).min()
  freshest = pool.filter(question => @count_for(question) == fewest)
  @rng.choice(freshest) else panic("a stock has at least one question")
}

fn Practice.count_for(self, question: Question) -> Int {
  @times_asked.get(question.noun.word) else 0
}
