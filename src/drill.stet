// One sitting of the drill: the question, how it was answered, and the score.
import ./choice { Choice }
import ./diagnosis { Verdict, diagnose, normalize }
import ./inflection { Question, inflect }
import ./practice { Practice }
import ./priorities {
  follows_up, front_of_list_goes_first, is_from_stock, leaves_choice_only_to_practice,
}
import ./rules { Rule, missed }
import ./stock { Stock }

pub data Outcome { answer: Text, verdict: Verdict }

pub type Drill {
  pub readonly stock: Frozen<Stock>,
  pub readonly practice: Practice,
  pub readonly question: Question,
  // This is none until the question has been answered.
  pub readonly outcome: Outcome? = none,
  pub readonly answered: Size = 0,
  pub readonly right: Size = 0,
}
  claim is_from_stock(@question, @stock)
  // An answer is only ever kept beside the question and the stock that it was marked against.
  claim if @outcome is some(outcome) {
    outcome.verdict == diagnose(@stock.grammar, @question, outcome.answer)
  }
  claim if @outcome is some(outcome) {
    (outcome.verdict is :right) == (outcome.answer == inflect(@stock.grammar, @question).spelling())
  }
  claim if @outcome?.verdict is some(:slipped(slips)) {
    @practice.starts_with(missed(@stock.grammar, @question, slips))
  }
  // No edit makes the drill forget an ending that was chosen.
  claim every method { @practice.choice == old @practice.choice }

pub fn Drill.new(take stock: Frozen<Stock>, seed: Int, take choice: Choice = Choice {}) -> Drill {
  // Answers are marked against the whole stock, whatever was chosen.
  claim identical(result.stock, old stock) and result.practice.choice == old choice
  claim result.asks_chosen()

  var practice = Practice.new(seed, choice)
  question = practice.next_question(stock, "")
  Drill { stock, practice, question }
}

// A blank answer is ignored, so that a second Enter doesn't throw a question away.
pub fn Drill.submit(edit self, typed: Str) {
  claim identical(@stock, old @stock) and identical(@question, old @question)
  claim if old @outcome is none and not normalize(typed).is_empty() {
    @outcome?.answer == normalize(typed)
  } else {
    identical(self, old self)
  }

  answer = normalize(typed)
  if answer.is_empty() or @outcome is not none { return }

  verdict = diagnose(@stock.grammar, @question, answer)
  @practice.record(@stock.grammar, @question, verdict)
  @answered += 1
  if verdict is :right { @right += 1 }
  @outcome = Outcome { answer, verdict }
}

pub fn Drill.advance(edit self) {
  claim identical(@stock, old @stock) and @outcome is none
  claim @is_best_after(old self)

  proof front_of_list_goes_first(@stock.grammar, @practice.rules(), @just_missed())
  @question = @practice.next_question(@stock, @question.noun.word)
  @outcome = none
}

// The current question may not exist in the new stock, so another is picked.
pub fn Drill.restock(edit self, take stock: Frozen<Stock>) {
  claim identical(@stock, old stock) and @outcome is none
  claim @is_best_after(old self)

  proof front_of_list_goes_first(stock.grammar, @practice.rules(), @just_missed())
  @question = @practice.next_question(stock, @question.noun.word)
  @stock = stock
  @outcome = none
}

// Says that the question is the best to follow the drill as it was, however that was answered. The
// rules that were just missed are promised apart, so as not to rely on the list holding them.
pub spec fn Drill.is_best_after(self, earlier: Drill) -> Bool {
  previous = earlier.question.noun.word

  // This doesn't call `Practice.rules`, or it would share a mistake there with the code.
  listed = earlier.practice.weaknesses.map(weakness => weakness.rule)
  follows_up(@stock, @question, previous, listed)
    and follows_up(@stock, @question, previous, earlier.just_missed())
    and leaves_choice_only_to_practice(@stock, @question, previous, listed, @practice.choice)
    and if listed.is_empty() { @asks_chosen() }
}

// Says that the question has a chosen ending, if the stock has one.
pub spec fn Drill.asks_chosen(self) -> Bool {
  names = @practice.choice.names
  every ending in @stock.grammar.endings {
    if names.has(ending.name) { names.has(@question.ending.name) }
  }
}

spec fn Drill.just_missed(self) -> [Rule] {
  some(:slipped(slips)) = @outcome?.verdict else return []
  missed(@stock.grammar, @question, slips)
}
