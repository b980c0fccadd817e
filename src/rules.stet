// Names the rule that a slip breaks, and says which questions give practice in it.
import ./inflection { Question, attempt, ending_used, fitting_changes, inflect }
import ./slips { Check, Slips }
import ./stock { Change, Grammar, Side }

pub type Rule =
  | exception
  | stem
  | ending(name: Text)
  | change(Change)
  | stays_strong
  | harmony(Side)
  | echo

pub fn missed(grammar: Grammar, question: Question, slips: Slips) -> List<Rule> {
  Check.all.filter_map(check => broken_rule(grammar, question, slips, check))
}

// Returns none if there's no slip in this check, or no rule that it could have broken.
pub fn broken_rule(grammar: Grammar, question: Question, slips: Slips, check: Check) -> Rule? {
  if not slips.has(check) { return none }
  match check {
    :exception => :exception
    :stem => :stem
    :ending => :ending(question.ending.name)
    :consonants => consonant_rule(grammar, question, slips)
    :vowels => vowel_rule(grammar, question, slips)
  }
}

fn consonant_rule(grammar: Grammar, question: Question, slips: Slips) -> Rule? {
  if slips.consonants == :unneeded { return :stays_strong }
  if question.noun.weak_stem is not none and not slips.overlooks_exception { return :exception }
  :built(built) = attempt(grammar, question, slips) else return none
  :change(try built.change)
}

fn vowel_rule(grammar: Grammar, question: Question, slips: Slips) -> Rule? {
  :built(built) = attempt(grammar, question, slips) else return none
  has_pair = grammar.vowels.has_pair_in(ending_used(question, slips))
  if has_pair { :harmony(built.harmony.side) } else { :echo }
}

// A question exercises a rule if breaking just that rule would give a wrong answer.
pub fn exercises(grammar: Grammar, question: Question, rule: Rule) -> Bool {
  ways_to_break(grammar, question, rule).any(slips => {
    missed(grammar, question, slips).has(rule)
      and attempt(grammar, question, slips).word() != inflect(grammar, question).word()
  })
}

fn ways_to_break(grammar: Grammar, question: Question, rule: Rule) -> List<Slips> {
  match rule {
    :exception => [Slips { overlooks_exception: true }, Slips { consonants: :skipped }]
    :stem => [Slips { skips_stem: true }]
    :ending(_) => [Slips { ending: :left_off }]
    :change(_) => fitting_changes(grammar, question.noun.stem)
        .map(change => Slips { consonants: :other(change) })
      + [Slips { consonants: :skipped }]
    :stays_strong => [Slips { consonants: :unneeded }]
    :harmony(_) | :echo => [Slips { swaps_vowels: true }]
  }
}
