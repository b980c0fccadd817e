// One sitting of the drill: the question, how it was answered, and the score.
import ./diagnosis { Verdict, diagnose, normalize }
import ./inflection { Question }
import ./practice { Practice }
import ./stock { Stock }

pub data Outcome { answer: Text, verdict: Verdict }

pub type Drill {
  pub readonly stock: Frozen<Stock>,
  pub readonly practice: Practice,
  pub readonly question: Question,
  // This is none until the question has been answered.
  pub readonly outcome: Outcome? = none,
  pub readonly answered: Size = 0,
  pub readonly right: Size = 0,
}

pub fn Drill.new(take stock: Frozen<Stock>, seed: Int) -> Drill {
  var practice = Practice.new(seed)
  question = practice.next_question(stock, "")
  Drill { stock, practice, question }
}

// A blank answer is ignored, so that a second Enter doesn't throw a question away.
pub fn Drill.submit(edit self, typed: Str) {
  answer = normalize(typed)
  if answer.is_empty() or @outcome is not none { return }

  verdict = diagnose(@stock.grammar, @question, answer)
  @practice.record(@stock.grammar, @question, verdict)
  @answered += 1
  if verdict is :right { @right += 1 }
  @outcome = Outcome { answer, verdict }
}

pub fn Drill.advance(edit self) {
  @question = @practice.next_question(@stock, @question.noun.word)
  @outcome = none
}

// The current question may not exist in the new stock, so another is picked.
pub fn Drill.restock(edit self, take stock: Frozen<Stock>) {
  @stock = stock
  @advance()
}
