// Words the sentence that follows a ✗.
import ./advice { Advice }
import ./inflection { Question, attempt, ending_used, shape_used }
import ./marks { Fault }
import ./rules { Rule }
import ./slips { Check, Slips }
import ./stock { Grammar, Side }
import ./titles { change_title, label, shape_reason }

// Restates the broken rule if the right word needs it. Otherwise that would mislead, so this says
// what was wrong and what's needed separately.
pub fn describe(
  grammar: Grammar,
  question: Question,
  slips: Slips,
  check: Check,
  fault: Fault,
) -> Text {
  word = question.noun.word
  typed = shape_used(grammar, question, slips)
  parts = "{if slips.skips_stem { word } else { question.noun.stem }} + {typed.letters}"
  mistake = describe_mistake(grammar, question, slips, check, fault.rule)
  advice = fault.advice else return "{mistake}, which is wrong for {parts}."
  match (fault.rule, advice) {
    (:exception, :listed_word(_) | :listed_stem(_)) if check is :exception =>
      "{mistake}, but {word} is a listed exception."
    (:exception, :listed_stem(_)) => "{mistake}, but {word} has a listed weak stem."
    (:stem, :stem(stem)) => "{mistake}, but endings go on its stem, {stem}-."
    (:ending(_), :ending(shape)) if slips.ending == :left_off => "You left off {label(shape)}."
    (:shape(_), :shape(shape)) =>
      "{mistake}. This needs {label(shape)}, because {shape_reason(shape, question.noun.stem)}."
    (:change(broken), :change(due)) if broken == due => if slips.consonants is some(:other(_)) {
      "{mistake}, but the longer rule wins: {change_title(due)}."
    } else {
      "{mistake}, but a weak ending needs {change_title(due)}."
    }
    (:stays_strong, :no_change) => "{mistake}, but {label(typed)} leaves it strong."
    (:harmony(broken), :side(side)) if broken == side =>
      "{mistake}, but this word takes {side.name} ones."
    (:echo, :echo) => "{mistake}."
    (:stem | :ending(_), _) | (_, :listed_word(_)) =>
      "{mistake}. This needs {advice_title(advice)}."
    else => "{mistake}, which is wrong for {parts}. This needs {advice_title(advice)}."
  }
}

fn describe_mistake(
  grammar: Grammar,
  question: Question,
  slips: Slips,
  check: Check,
  rule: Rule,
) -> Text {
  noun = question.noun
  ending = ending_used(question, slips)
  typed = shape_used(grammar, question, slips)
  match rule {
    :exception if check is :consonants => "You kept the consonants"
    :exception => "You followed the general rules"
    :stem => "You built on {noun.word}"
    :ending(_) if slips.ending == :left_off => "You left off the ending"
    :ending(_) => {
      // A listed word overrides every shape, so there's no telling which to name.
      is_shapeless =
        grammar.has_shape_lines(ending) and attempt(grammar, question, slips) is :listed(_)
      used = if is_shapeless { "the {ending.name}" } else { label(typed) }
      "You used {used}, “{Question { noun, ending }.meaning()}”"
    }
    :shape(_) => "You used {label(typed)}"
    :change(_) if slips.consonants is some(:other(made)) => "You used {change_title(made)}"
    :change(broken) => "You kept {broken.strong}"
    :stays_strong => "You weakened the stem"
    :harmony(side) => "You used {other_side(side).name} vowels"
    :echo => "You changed the vowel that {label(typed)} should repeat"
  }
}

fn advice_title(advice: Advice) -> Text {
  match advice {
    :listed_word(word) => "the listed word, {word}"
    :listed_stem(stem) => "the listed weak stem, {stem}-"
    :stem(stem) => "its stem, {stem}-"
    :ending(shape) | :shape(shape) => label(shape)
    :change(change) if change.weak != change.strong => change_title(change)
    :change(_) | :no_change => "no consonant change"
    :side(side) => "{side.name} vowels"
    :echo => "the last vowel repeated"
  }
}

fn other_side(side: Side) -> Side {
  if side is :back { :front } else { :back }
}
