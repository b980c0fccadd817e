// What a shape, a change or a rule is called, wherever it's shown.
import ./rules { Rule }
import ./stock { Change, Condition, Shape }

pub fn label(shape: Shape) -> Text { "-{shape.letters}" }

// Says why this stem takes this shape.
pub fn shape_reason(shape: Shape, stem: Str) -> Text {
  condition_in_words(match shape.condition {
    :ends(groups) => :ends(groups.filter(group => stem.ends_with(group)))
    else => shape.condition
  })
}

pub fn condition_in_words(condition: Condition) -> Text {
  match condition {
    :one_syllable => "the stem has one syllable"
    :long_vowel => "the stem ends in a long vowel"
    :two_vowels => "the stem ends in two vowels"
    :ends(groups) => "the stem ends in {groups.join(" or ")}"
    :otherwise => "no other shape fits the stem"
  }
}

// The list of rules to practice has one row, so this is as short as the stock's own line.
fn condition_title(condition: Condition) -> Text {
  match condition {
    :one_syllable => "one syllable"
    :long_vowel => "long vowel"
    :two_vowels => "two vowels"
    :ends(groups) => "ends {groups.join(" ")}"
    :otherwise => "otherwise"
  }
}

pub fn change_title(change: Change) -> Text {
  if change.weak == change.strong { return "{change.strong} stays" }
  "{change.strong} → {if change.weak.is_empty() { "nothing" } else { change.weak }}"
}

pub fn rule_title(rule: Rule) -> Text {
  match rule {
    :exception => "exceptions"
    :stem => "stems"
    :ending(name) => "the {name}"
    :shape(shape) => "{shape.ending} {label(shape)} ({condition_title(shape.condition)})"
    :change(change) => change_title(change)
    :stays_strong => "strong endings"
    :harmony(side) => "{side.name} vowels"
    :echo => "repeated vowels"
  }
}
