// Puts a verdict into words: what each check found, or else how the two words differ.
import diff
import extra/tui { Run, Style }
import ./inflection { Question, attempt, ending_used, inflect }
import ./palette { bad, good, run }
import ./rules { Rule }
import ./slips { Check, Slips }
import ./stock { Change, Ending, Grammar, Side }

// `fault` is none if the check passed.
pub data Finding { check: Check, fault: Text? }

// A check is left out if the answer gave it nothing to judge, as when no consonant could change.
pub fn findings(grammar: Grammar, question: Question, slips: Slips) -> List<Finding> {
  var found = List<Finding>()
  for check in Check.all {
    if rules.broken_rule(grammar, question, slips, check) is some(rule) {
      found.push(Finding { check, fault: describe_slip(question, slips, check, rule) })
    } else if was_at_stake(grammar, question, slips, check) {
      found.push(Finding { check, fault: none })
    }
  }

  found
}

fn was_at_stake(grammar: Grammar, question: Question, slips: Slips, check: Check) -> Bool {
  if inflect(grammar, question) is :listed(_) { return check is :exception and slips.count() == 0 }
  :built(built) = attempt(grammar, question, slips) else return false
  match check {
    :exception => built.stem is :listed(_)
    :stem => built.base != question.noun.word and built.stem is not :listed(_)
    :ending => true
    :consonants => built.stem is :graded(_, _, _) and not slips.overlooks_exception
    :vowels => built.suffix.any(each => each.is_matched)
  }
}

fn describe_slip(question: Question, slips: Slips, check: Check, rule: Rule) -> Text {
  noun = question.noun
  used = ending_used(question, slips)
  match rule {
    :exception if check is :consonants =>
      "You kept the consonants, but {noun.word} has a listed weak stem."
    :exception => "You followed the general rules, but {noun.word} is a listed exception."
    :stem => "You built on {noun.word}, but endings go on its stem, {noun.stem}-."
    :ending(_) if slips.ending == :left_off => "You left off {label(question.ending)}."
    :ending(_) => "You used {label(used)}, “{Question { noun, ending: used }.meaning()}”. This needs {label(question.ending)}."
    :change(due) if slips.consonants is some(:other(made)) =>
      "You used {change_title(made)}, but the longer rule wins: {change_title(due)}."
    :change(due) => "You kept {due.strong}, but a weak ending needs {change_title(due)}."
    :stays_strong => "You weakened the stem, but {label(used)} leaves it strong."
    :harmony(side) =>
      "You used {other_side(side).name} vowels, but this word takes {side.name} ones."
    :echo => "You changed the vowel that {label(used)} should repeat."
  }
}

fn other_side(side: Side) -> Side {
  if side is :back { :front } else { :back }
}

pub fn label(ending: Ending) -> Text { "-{ending.letters}" }

pub fn change_title(change: Change) -> Text {
  if change.weak == change.strong { return "{change.strong} stays" }
  "{change.strong} → {if change.weak.is_empty() { "nothing" } else { change.weak }}"
}

pub fn rule_title(rule: Rule) -> Text {
  match rule {
    :exception => "exceptions"
    :stem => "stems"
    :ending(name) => "the {name}"
    :change(change) => change_title(change)
    :stays_strong => "strong endings"
    :harmony(side) => "{side.name} vowels"
    :echo => "repeated vowels"
  }
}

// Returns the two words lined up, with a gap in each where only the other has a letter.
pub fn difference(typed: Str, expected: Str) -> (List<Run>, List<Run>) {
  typed_letters = typed.char_list()
  expected_letters = expected.char_list()
  var top = List<Run>(), bottom = List<Run>()
  for change in diff.items(typed_letters, expected_letters) {
    match change {
      :removed(at) => top.push(run("{typed_letters[at]}", Style { ..bad, reverse: true }))
      :added(at) => bottom.push(run("{expected_letters[at]}", Style { ..good, reverse: true }))
      :same(at, _) => {
        while top.size < bottom.size { top.push(run(" ")) }
        while bottom.size < top.size { bottom.push(run(" ")) }
        top.push(run("{typed_letters[at]}"))
        bottom.push(run("{typed_letters[at]}"))
      }
    }
  }

  (top, bottom)
}
