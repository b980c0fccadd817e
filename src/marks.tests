import ./diagnosis { diagnose }
import ./made_up { all_questions, made_up_stock }
import ./model

test "the checks that are listed agree with a plain model, on any stock" (seed: Int) {
  stock = made_up_stock(seed)
  grammar = stock.grammar
  for question in all_questions(stock) {
    for answer in model.mistaken_words(grammar, question) + [model.right_word(grammar, question)] {
      slips = diagnose(grammar, question, answer).slips()
      marks = findings(grammar, question, slips)
        .map(line => "{if line.fault is none { "✓" } else { "✗" }} {line.check.name}")
      expect marks == model.marks(grammar, question, slips)
    }
  }
}
