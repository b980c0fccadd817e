// One sitting of the drill: the question, how it was answered, and the score.
import ./choice { Choice }
import ./diagnosis { Verdict, diagnose, normalize }
import ./inflection { Question, inflect }
import ./practice { Practice, Weakness, is_as_good, is_in, keeps_to }
import ./rules { Rule, exercises, missed }
import ./stock { Grammar, Stock }

pub data Outcome { answer: Text, verdict: Verdict }

pub type Drill {
  pub readonly stock: Frozen<Stock>,
  pub readonly practice: Practice,
  pub readonly question: Question,
  // This is none until the question has been answered.
  pub readonly outcome: Outcome? = none,
  pub readonly answered: Size = 0,
  pub readonly right: Size = 0,
}
  claim is_in(@stock, @question)
  // An answer is only ever kept beside the question and the stock that it was marked against.
  claim if @outcome is some(outcome) {
    outcome.verdict == diagnose(@stock.grammar, @question, outcome.answer)
  }
  claim if @outcome is some(outcome) {
    (outcome.verdict is :right) == (outcome.answer == inflect(@stock.grammar, @question).spelling())
  }
  claim if @outcome?.verdict is some(:slipped(slips)) {
    @practice.starts_with(missed(@stock.grammar, @question, slips))
  }
  // No edit makes the drill forget an ending that was chosen.
  claim every method { @practice.choice == old @practice.choice }

pub fn Drill.new(take stock: Frozen<Stock>, seed: Int, take choice: Choice = Choice {}) -> Drill {
  // Answers are marked against the whole stock, whatever was chosen.
  claim identical(result.stock, old stock) and result.practice.choice == old choice
  claim result.asks_chosen()

  var practice = Practice.new(seed, choice)
  question = practice.next_question(stock, "")
  Drill { stock, practice, question }
}

// A blank answer is ignored, so that a second Enter doesn't throw a question away.
pub fn Drill.submit(edit self, typed: Str) {
  claim identical(@stock, old @stock) and identical(@question, old @question)
  claim if old @outcome is none and not normalize(typed).is_empty() {
    @outcome?.answer == normalize(typed)
  } else {
    identical(self, old self)
  }

  answer = normalize(typed)
  if answer.is_empty() or @outcome is not none { return }

  verdict = diagnose(@stock.grammar, @question, answer)
  @practice.record(@stock.grammar, @question, verdict)
  @answered += 1
  if verdict is :right { @right += 1 }
  @outcome = Outcome { answer, verdict }
}

pub fn Drill.advance(edit self) {
  claim identical(@stock, old @stock) and @outcome is none
  claim @is_best_after(old @question, old @practice.weaknesses)
  claim if (old @outcome)?.verdict is some(:slipped(slips)) {
    @follows_up(old @question, missed(@stock.grammar, old @question, slips))
  }

  claim @keeps_to_choice_after(old @question, old @practice.weaknesses)
  claim if (old @practice.weaknesses).is_empty() { @asks_chosen() }

  proof latest_go_first(@stock.grammar, @practice.weaknesses, @just_missed())
  @question = @practice.next_question(@stock, @question.noun.word)
  @outcome = none
}

// The current question may not exist in the new stock, so another is picked.
pub fn Drill.restock(edit self, take stock: Frozen<Stock>) {
  claim identical(@stock, old stock) and @outcome is none
  claim @is_best_after(old @question, old @practice.weaknesses)
  claim if (old @outcome)?.verdict is some(:slipped(slips)) {
    @follows_up(old @question, missed((old @stock).grammar, old @question, slips))
  }

  claim @keeps_to_choice_after(old @question, old @practice.weaknesses)
  claim if (old @practice.weaknesses).is_empty() { @asks_chosen() }

  proof latest_go_first(stock.grammar, @practice.weaknesses, @just_missed())
  @question = @practice.next_question(stock, @question.noun.word)
  @stock = stock
  @outcome = none
}

// Says that the question has a chosen ending, if the stock has one.
pub spec fn Drill.asks_chosen(self) -> Bool {
  names = @practice.choice.names
  every ending in @stock.grammar.endings {
    if names.has(ending.name) { names.has(@question.ending.name) }
  }
}

pub spec fn Drill.keeps_to_choice_after(self, previous: Question, weaknesses: [Weakness]) -> Bool {
  keeps_to(@practice.choice, @stock, @question, previous.noun.word, weaknesses)
}

// Says that the question has another noun if the stock does, and that no question with another noun
// would be better practice for this list, however the last one was answered.
pub spec fn Drill.is_best_after(self, previous: Question, weaknesses: [Weakness]) -> Bool {
  grammar = @stock.grammar
  every noun in @stock.nouns {
    every ending in grammar.endings {
      if noun.word != previous.noun.word {
        @question.noun.word != previous.noun.word
          and is_as_good(grammar, @question, Question { noun, ending }, weaknesses)
      }
    }
  }
}

// Says the same of the rules that were just missed, without relying on the list to hold them.
pub spec fn Drill.follows_up(self, previous: Question, rules: [Rule]) -> Bool {
  grammar = @stock.grammar
  every noun in @stock.nouns {
    every ending in grammar.endings {
      if noun.word != previous.noun.word {
        @question.noun.word != previous.noun.word
          and covers_as_much(grammar, @question, Question { noun, ending }, rules)
      }
    }
  }
}

// A rule that the rival exercises is left out only for an earlier one that the rival doesn't. So if
// the rival exercises the first rule, or all of them, then so does the question that's asked.
pub spec fn covers_as_much(
  grammar: Grammar,
  asked: Question,
  rival: Question,
  rules: [Rule],
) -> Bool {
  opaque
  every at, rule in rules {
    if exercises(grammar, rival, rule) and not exercises(grammar, asked, rule) {
      any earlier in 0..at {
        exercises(grammar, asked, rules[earlier]) and not exercises(grammar, rival, rules[earlier])
      }
    }
  }
}

spec fn Drill.just_missed(self) -> [Rule] {
  some(:slipped(slips)) = @outcome?.verdict else return []
  missed(@stock.grammar, @question, slips)
}

// What's best for the whole list to practice is best for the rules at its front.
proof fn latest_go_first(grammar: Grammar, weaknesses: [Weakness], latest: [Rule]) {
  require latest.size <= weaknesses.size
    and every at, rule in latest { weaknesses[at].rule == rule }
  claim every asked: Question {
    every rival: Question {
      if is_as_good(grammar, asked, rival, weaknesses) {
        covers_as_much(grammar, asked, rival, latest)
      }
    }
  }
}
