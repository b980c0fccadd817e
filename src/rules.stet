// Names the rule that a slip breaks, and says which questions give practice in it.
import ./inflection {
  Form, Question, attempt, ending_used, fitting_changes, has_exception, inflect, matters,
}
import ./rulebook
import ./shapes { shape_for }
import ./slips { Check, Slips }
import ./stock { Change, Grammar, Shape, Side, echo_letter }

pub type Rule =
  | exception
  | stem
  | ending(name: Text)
  | shape(Shape)
  | change(Change)
  | stays_strong
  | harmony(Side)
  | echo

pub fn missed(grammar: Grammar, question: Question, slips: Slips) -> List<Rule> {
  claim every rule: Rule {
    result.has(rule) == any check: Check { broken_rule(grammar, question, slips, check) == rule }
  }

  Check.all.filter_map(check => broken_rule(grammar, question, slips, check))
}

// Returns none if there's no slip in this check, or no rule that it could have broken. A slip that
// made a difference always has one.
pub fn broken_rule(grammar: Grammar, question: Question, slips: Slips, check: Check) -> Rule? {
  claim if not slips.has(check) { result is none }
  claim if matters(grammar, question, slips, check) { result is not none }
  claim if question.noun.is_front { result != :harmony(:back) }
  claim if attempt(grammar, question, slips) returns answer
      and matters(grammar, question, slips, check) {
    result is some(rule) and is_broken(grammar, question, slips, answer, check, rule)
  }

  if not slips.has(check) { return none }
  match check {
    :exception => :exception
    :stem => :stem
    :ending => :ending(question.ending.name)
    :shape => :shape(shape_for(grammar, question.ending, question.noun.stem))
    :consonants => consonant_rule(grammar, question, slips)
    :vowels => vowel_rule(grammar, question, slips)
  }
}

// Says whether this check's slip breaks this rule, on the stem and the ending that were typed.
// `answer` is what the slips build.
pub spec fn is_broken(
  grammar: Grammar,
  question: Question,
  slips: Slips,
  answer: Form,
  check: Check,
  rule: Rule,
) -> Bool {
  noun = question.noun
  typed = ending_used(question, slips)
  base = if slips.skips_stem { noun.word } else { noun.stem }
  match (check, rule) {
    (:exception, :exception) => has_exception(Question { noun, ending: typed })
    (:stem, :stem) => noun.word != noun.stem
    (:ending, :ending(name)) => name == question.ending.name
    (:shape, :shape(shape)) =>
      typed == question.ending and rulebook.is_first_fit(grammar, shape, typed, noun.stem)
    (:consonants, :exception) => typed.grade is :weak and noun.weak_stem is not none
    (:consonants, :change(change)) => typed.grade is :weak
      and (noun.weak_stem is none or slips.overlooks == :exceptions)
      and rulebook.is_longest_fit(grammar, change, base)
    (:consonants, :stays_strong) => typed.grade is :strong
    (:vowels, :harmony(side)) => answer is :built(built)
      and grammar.vowels.has_pair_in(built.shape)
      and side == built.harmony.side
    (:vowels, :echo) => answer is :built(built) and built.shape.letters.char_list().has(echo_letter)
    else => false
  }
}

fn consonant_rule(grammar: Grammar, question: Question, slips: Slips) -> Rule? {
  if slips.consonants == :unneeded { return :stays_strong }
  if slips.consonants is some(:other(_)) and ending_used(question, slips).grade is :strong {
    return :stays_strong
  }

  if question.noun.weak_stem is not none and slips.overlooks != :exceptions { return :exception }
  :built(built) = attempt(grammar, question, slips) else return none
  :change(try built.change)
}

fn vowel_rule(grammar: Grammar, question: Question, slips: Slips) -> Rule? {
  :built(built) = attempt(grammar, question, slips) else return none
  if grammar.vowels.has_pair_in(built.shape) { :harmony(built.harmony.side) } else { :echo }
}

// A question exercises a rule if breaking just that rule would give a wrong answer. A shape is
// exercised by any word that takes it, even one that its other shapes would spell the same.
pub fn exercises(grammar: Grammar, question: Question, rule: Rule) -> Bool {
  claim if rule is :shape(shape) {
    result == takes(grammar, question, shape)
  } else {
    result == any slips: Slips {
      is_one_slip(grammar, question, slips)
        and missed(grammar, question, slips).has(rule)
        and attempt(grammar, question, slips).word() != inflect(grammar, question).word()
    }
  }

  if rule is :shape(shape) {
    Question { noun, ending } = question
    return shape.ending == ending.name
      and grammar.has_shape_lines(ending)
      and not noun.listed_forms.has(ending.name)
      and shape_for(grammar, ending, noun.stem) == shape
  }

  ways_to_break(grammar, question, rule).any(slips => {
    missed(grammar, question, slips).has(rule)
      and attempt(grammar, question, slips).word() != inflect(grammar, question).word()
  })
}

// A listed word takes no shape, and nor does a word whose ending has none to choose from.
pub spec fn takes(grammar: Grammar, question: Question, shape: Shape) -> Bool {
  Question { noun, ending } = question
  not noun.listed_forms.has(ending.name)
    and rulebook.is_first_fit(grammar, shape, ending, noun.stem)
    and any line in grammar.shapes { line.ending == ending.name }
}

// A wrong ending has to be one of the stock's. A wrong change has to fit, before a weak ending, and
// not be overridden. So a strong ending is only practiced where the weak stem would be wrong.
spec fn is_one_slip(grammar: Grammar, question: Question, slips: Slips) -> Bool {
  noun = question.noun
  slips.count() == 1
    and slips.shape is none
    and if slips.other_ending() is some(ending) { grammar.endings.has(ending) }
    and if slips.consonants is some(:other(change)) {
      rulebook.fits(grammar, change, noun.stem)
        and question.ending.grade is :weak
        and noun.weak_stem is none
    }
}

fn ways_to_break(grammar: Grammar, question: Question, rule: Rule) -> List<Slips> {
  claim every slips in result { is_one_slip(grammar, question, slips) }
  claim every slips: Slips {
    if is_one_slip(grammar, question, slips) and missed(grammar, question, slips).has(rule) {
      result.has(slips)
    }
  }

  // Only a slip in the consonants breaks a change, and only if no listed weak stem overrides it.
  prove every slips: Slips {
    if is_one_slip(grammar, question, slips)
        and missed(grammar, question, slips).has(rule)
        and rule is :change(_) {
      slips == Slips { consonants: slips.consonants }
        and slips.consonants is some(:skipped | :other(_))
        and question.noun.weak_stem is none
    }
  }

  match rule {
    :exception => [
      Slips { overlooks: :exceptions },
      Slips { overlooks: :listed_word },
      Slips { consonants: :skipped },
    ]
    :stem => [Slips { skips_stem: true }]
    :ending(name) if name != question.ending.name => []
    // Leaving it off isn't enough, since a listed word may be the bare stem.
    :ending(_) => [Slips { ending: :left_off }]
      + grammar.endings.map(ending => Slips { ending: :other(ending) })
      + grammar.endings.map(ending => Slips { ending: :on_asked_stem(ending) })
    :shape(_) => []
    :change(_) if question.noun.weak_stem is not none => []
    :change(_) if question.ending.grade is :strong => [Slips { consonants: :skipped }]
    :change(_) => fitting_changes(grammar, question.noun.stem)
        .map(change => Slips { consonants: :other(change) })
      + [Slips { consonants: :skipped }]
    :stays_strong => [Slips { consonants: :unneeded }]
    :harmony(_) | :echo => [Slips { swaps_vowels: true }]
  }
}
