// Decides which checks get a ✓ or a ✗, and the rule and the advice behind each ✗.
import ./advice { Advice, advice_for }
import ./inflection { Question, all_matter, attempt, ending_used, has_exception, inflect, matters }
import ./rules { Rule }
import ./slips { Check, Slips }
import ./stock { Grammar }

// `fault` is none if the check passed.
pub data Finding { check: Check, fault: Fault? }

// The rule that the answer broke, and what the right word needs.
pub data Fault { rule: Rule, advice: Advice? }

// A check is left out if the answer gave it nothing to judge, as when no consonant could change.
pub fn findings(grammar: Grammar, question: Question, slips: Slips) -> List<Finding> {
  // A check is marked ✗ only for a slip, and no slip that mattered is hidden or marked ✓.
  claim every line in result {
    if line.fault is not none { slips.has(line.check) }
  }

  claim if all_matter(grammar, question, slips) {
    every check: Check {
      if slips.has(check) {
        any line in result { line.check == check }
      }
    }
      and every line in result {
        if line.fault is none { not slips.has(line.check) }
      }
  }

  // Nobody is praised for an exception that neither the question nor their own ending has.
  claim every line in result {
    if line.check is :exception and line.fault is none { meets_exception(question, slips) }
  }

  // The shape is only judged for someone who used the asked ending.
  claim every line in result {
    if line.check is :shape { slips.ending is none }
  }

  // Each ✗ names the rule that its slip breaks, and gives the advice for the right word.
  claim every line in result {
    if line.fault is some(fault) {
      fault.rule == rules.broken_rule(grammar, question, slips, line.check)
        and fault.advice == advice_for(grammar, question, line.check)
    }
  }

  Check.all.filter_map(check => finding_for(grammar, question, slips, check))
}

spec fn meets_exception(question: Question, slips: Slips) -> Bool {
  has_exception(question)
    or has_exception(Question { ..question, ending: ending_used(question, slips) })
}

fn finding_for(grammar: Grammar, question: Question, slips: Slips, check: Check) -> Finding? {
  claim if result is some(line) { line.check == check }
  claim result?.fault?.rule == rules.broken_rule(grammar, question, slips, check)
  claim if result?.fault is some(fault) {
    slips.has(check) and fault.advice == advice_for(grammar, question, check)
  }

  claim if matters(grammar, question, slips, check) { result?.fault is not none }
  claim if check is :exception and result is some(line) and line.fault is none {
    meets_exception(question, slips)
  }

  if rules.broken_rule(grammar, question, slips, check) is some(rule) {
    return Finding { check, fault: Fault { rule, advice: advice_for(grammar, question, check) } }
  }

  if was_at_stake(grammar, question, slips, check) { Finding { check, fault: none } } else { none }
}

fn was_at_stake(grammar: Grammar, question: Question, slips: Slips, check: Check) -> Bool {
  if inflect(grammar, question) is :listed(_) { return check is :exception and slips.count() == 0 }
  :built(built) = attempt(grammar, question, slips) else return false
  match check {
    :exception => built.stem is :listed(_)
      and (ending_used(question, slips).grade is :weak or slips.ending is some(:on_asked_stem(_)))
    :stem => built.base != question.noun.word and built.stem is not :listed(_)
    :ending => true
    :shape => slips.ending is none and grammar.has_shape_lines(question.ending)
    :consonants => built.stem is :graded(_, _, _) and slips.overlooks is none
    :vowels => built.suffix.any(each => each.is_matched)
  }
}
