// Puts a verdict into words: what each check found, or else how the two words differ.
import diff
import unicode
import extra/tui { Run, Style }
import ./advice { Advice, advice_for }
import ./inflection {
  Question, all_matter, attempt, ending_used, has_exception, inflect, matters, shape_used,
}
import ./palette { bad, good, run }
import ./rules { Rule }
import ./slips { Check, Slips }
import ./stock { Change, Condition, Grammar, Shape, Side }

// `fault` is none if the check passed.
pub data Finding { check: Check, fault: Fault? }

// The rule that the answer broke, and what the right word needs.
pub data Fault { rule: Rule, advice: Advice? }

// A check is left out if the answer gave it nothing to judge, as when no consonant could change.
pub fn findings(grammar: Grammar, question: Question, slips: Slips) -> List<Finding> {
  // A check is marked ✗ only for a slip, and no slip that mattered is hidden or marked ✓.
  claim every line in result {
    if line.fault is not none { slips.has(line.check) }
  }

  claim if all_matter(grammar, question, slips) {
    every check: Check {
      if slips.has(check) {
        any line in result { line.check == check }
      }
    }
      and every line in result {
        if line.fault is none { not slips.has(line.check) }
      }
  }

  // Nobody is praised for an exception that neither the question nor their own ending has.
  claim every line in result {
    if line.check is :exception and line.fault is none { meets_exception(question, slips) }
  }

  // The shape is only judged for someone who used the asked ending.
  claim every line in result {
    if line.check is :shape { slips.ending is none }
  }

  // Each ✗ names the rule that its slip breaks, and gives the advice for the right word.
  claim every line in result {
    if line.fault is some(fault) {
      fault.rule == rules.broken_rule(grammar, question, slips, line.check)
        and fault.advice == advice_for(grammar, question, line.check)
    }
  }

  Check.all.filter_map(check => finding_for(grammar, question, slips, check))
}

spec fn meets_exception(question: Question, slips: Slips) -> Bool {
  has_exception(question)
    or has_exception(Question { ..question, ending: ending_used(question, slips) })
}

fn finding_for(grammar: Grammar, question: Question, slips: Slips, check: Check) -> Finding? {
  claim if result is some(line) { line.check == check }
  claim result?.fault?.rule == rules.broken_rule(grammar, question, slips, check)
  claim if result?.fault is some(fault) {
    slips.has(check) and fault.advice == advice_for(grammar, question, check)
  }

  claim if matters(grammar, question, slips, check) { result?.fault is not none }
  claim if check is :exception and result is some(line) and line.fault is none {
    meets_exception(question, slips)
  }

  if rules.broken_rule(grammar, question, slips, check) is some(rule) {
    return Finding { check, fault: Fault { rule, advice: advice_for(grammar, question, check) } }
  }

  if was_at_stake(grammar, question, slips, check) { Finding { check, fault: none } } else { none }
}

fn was_at_stake(grammar: Grammar, question: Question, slips: Slips, check: Check) -> Bool {
  if inflect(grammar, question) is :listed(_) { return check is :exception and slips.count() == 0 }
  :built(built) = attempt(grammar, question, slips) else return false
  match check {
    :exception => built.stem is :listed(_)
      and (ending_used(question, slips).grade is :weak or slips.ending is some(:on_asked_stem(_)))
    :stem => built.base != question.noun.word and built.stem is not :listed(_)
    :ending => true
    :shape => slips.ending is none and grammar.has_shape_lines(question.ending)
    :consonants => built.stem is :graded(_, _, _) and slips.overlooks is none
    :vowels => built.suffix.any(each => each.is_matched)
  }
}

// Restates the broken rule if the right word needs it. Otherwise that would mislead, so this says
// what was wrong and what's needed separately.
pub fn describe(
  grammar: Grammar,
  question: Question,
  slips: Slips,
  check: Check,
  fault: Fault,
) -> Text {
  word = question.noun.word
  typed = shape_used(grammar, question, slips)
  parts = "{if slips.skips_stem { word } else { question.noun.stem }} + {typed.letters}"
  mistake = describe_mistake(grammar, question, slips, check, fault.rule)
  advice = fault.advice else return "{mistake}, which is wrong for {parts}."
  match (fault.rule, advice) {
    (:exception, :listed_word(_) | :listed_stem(_)) if check is :exception =>
      "{mistake}, but {word} is a listed exception."
    (:exception, :listed_stem(_)) => "{mistake}, but {word} has a listed weak stem."
    (:stem, :stem(stem)) => "{mistake}, but endings go on its stem, {stem}-."
    (:ending(_), :ending(shape)) if slips.ending == :left_off => "You left off {label(shape)}."
    (:shape(_), :shape(shape)) =>
      "{mistake}. This needs {label(shape)}, because {shape_reason(shape, question.noun.stem)}."
    (:change(broken), :change(due)) if broken == due => if slips.consonants is some(:other(_)) {
      "{mistake}, but the longer rule wins: {change_title(due)}."
    } else {
      "{mistake}, but a weak ending needs {change_title(due)}."
    }
    (:stays_strong, :no_change) => "{mistake}, but {label(typed)} leaves it strong."
    (:harmony(broken), :side(side)) if broken == side =>
      "{mistake}, but this word takes {side.name} ones."
    (:echo, :echo) => "{mistake}."
    (:stem | :ending(_), _) | (_, :listed_word(_)) =>
      "{mistake}. This needs {advice_title(advice)}."
    else => "{mistake}, which is wrong for {parts}. This needs {advice_title(advice)}."
  }
}

fn describe_mistake(
  grammar: Grammar,
  question: Question,
  slips: Slips,
  check: Check,
  rule: Rule,
) -> Text {
  noun = question.noun
  ending = ending_used(question, slips)
  typed = shape_used(grammar, question, slips)
  match rule {
    :exception if check is :consonants => "You kept the consonants"
    :exception => "You followed the general rules"
    :stem => "You built on {noun.word}"
    :ending(_) if slips.ending == :left_off => "You left off the ending"
    :ending(_) => {
      // A listed word overrides every shape, so there's no telling which to name.
      is_shapeless =
        grammar.has_shape_lines(ending) and attempt(grammar, question, slips) is :listed(_)
      used = if is_shapeless { "the {ending.name}" } else { label(typed) }
      "You used {used}, “{Question { noun, ending }.meaning()}”"
    }
    :shape(_) => "You used {label(typed)}"
    :change(_) if slips.consonants is some(:other(made)) => "You used {change_title(made)}"
    :change(broken) => "You kept {broken.strong}"
    :stays_strong => "You weakened the stem"
    :harmony(side) => "You used {other_side(side).name} vowels"
    :echo => "You changed the vowel that {label(typed)} should repeat"
  }
}

fn advice_title(advice: Advice) -> Text {
  match advice {
    :listed_word(word) => "the listed word, {word}"
    :listed_stem(stem) => "the listed weak stem, {stem}-"
    :stem(stem) => "its stem, {stem}-"
    :ending(shape) | :shape(shape) => label(shape)
    :change(change) if change.weak != change.strong => change_title(change)
    :change(_) | :no_change => "no consonant change"
    :side(side) => "{side.name} vowels"
    :echo => "the last vowel repeated"
  }
}

fn other_side(side: Side) -> Side {
  if side is :back { :front } else { :back }
}

pub fn label(shape: Shape) -> Text { "-{shape.letters}" }

// Says why this stem takes this shape.
pub fn shape_reason(shape: Shape, stem: Str) -> Text {
  condition_in_words(match shape.condition {
    :ends(groups) => :ends(groups.filter(group => stem.ends_with(group)))
    else => shape.condition
  })
}

pub fn condition_in_words(condition: Condition) -> Text {
  match condition {
    :one_syllable => "the stem has one syllable"
    :long_vowel => "the stem ends in a long vowel"
    :two_vowels => "the stem ends in two vowels"
    :ends(groups) => "the stem ends in {groups.join(" or ")}"
    :otherwise => "no other shape fits the stem"
  }
}

// The list of rules to practice has one row, so this is as short as the stock's own line.
fn condition_title(condition: Condition) -> Text {
  match condition {
    :one_syllable => "one syllable"
    :long_vowel => "long vowel"
    :two_vowels => "two vowels"
    :ends(groups) => "ends {groups.join(" ")}"
    :otherwise => "otherwise"
  }
}

pub fn change_title(change: Change) -> Text {
  if change.weak == change.strong { return "{change.strong} stays" }
  "{change.strong} → {if change.weak.is_empty() { "nothing" } else { change.weak }}"
}

pub fn rule_title(rule: Rule) -> Text {
  match rule {
    :exception => "exceptions"
    :stem => "stems"
    :ending(name) => "the {name}"
    :shape(shape) => "{shape.ending} {label(shape)} ({condition_title(shape.condition)})"
    :change(change) => change_title(change)
    :stays_strong => "strong endings"
    :harmony(side) => "{side.name} vowels"
    :echo => "repeated vowels"
  }
}

// Returns the two words lined up, with a gap in each where only the other has a letter.
pub fn difference(typed: Str, expected: Str) -> (List<Run>, List<Run>) {
  typed_letters = unicode.graphemes(typed).map(letter => Text(letter))
  expected_letters = unicode.graphemes(expected).map(letter => Text(letter))
  var top = List<Run>(), bottom = List<Run>()
  for change in diff.items(typed_letters, expected_letters) {
    match change {
      :removed(at) => top.push(run(typed_letters[at], Style { ..bad, reverse: true }))
      :added(at) => bottom.push(run(expected_letters[at], Style { ..good, reverse: true }))
      :same(at, _) => {
        while top.size < bottom.size { top.push(run(" ")) }
        while bottom.size < top.size { bottom.push(run(" ")) }
        top.push(run(typed_letters[at]))
        bottom.push(run(typed_letters[at]))
      }
    }
  }

  (top, bottom)
}

// Returns the difference in pairs of rows that fit in `columns`, with both words cut at the same
// place.
pub fn difference_rows(typed: Str, expected: Str, columns: Int) -> List<(List<Run>, List<Run>)> {
  // A pasted tab is shown as a space, since its width would depend on where it falls.
  (top, bottom) = difference(typed.replace("\t", " "), expected)
  var pairs = List<(List<Run>, List<Run>)>(), used = 0
  for at in 0..max(top.size, bottom.size) {
    above = top.get(at) else run("")
    below = bottom.get(at) else run("")
    width = max(tui.display_width(above.text), tui.display_width(below.text))
    if pairs.is_empty() or used + width > columns {
      pairs.push(([], []))
      used = 0
    }

    edit pair = pairs[pairs.size - 1]
    pair.0 += padded(above, width)
    pair.1 += padded(below, width)
    used += width
  }

  pairs
}

// Some letters take two columns, and the other word has to keep up.
fn padded(letter: Run, width: Size) -> List<Run> {
  [letter, run(" ".repeat(width - tui.display_width(letter.text)))]
}
