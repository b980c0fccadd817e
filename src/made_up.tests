// Stocks that a learner might write. They have few letters, so that their rules overlap, and they
// don't have to be Finnish: a stem can be unlike its noun, and a change can bring in a vowel.
import random { Rng }
import ./inflection { Question }
import ./stock { Change, Condition, Ending, Grade, Grammar, Noun, Shape, Stock, VowelPair, Vowels }

const pairs = [
  VowelPair { letter: 'A', back: 'a', front: 'ä' },
  VowelPair { letter: 'O', back: 'o', front: 'ö' },
]

const clusters = ["t", "tt", "nt", "ntt", "st", "k", "nk", "ik", "ak", "s"]
const weak_clusters = ["", "d", "t", "nn", "j", "ö", "'"]
pub const ending_names = ["first", "second", "third", "fourth"]
const ending_letters = ["ssA", "Vn", "n", "lle", "nA", "en", "hVn", "V", "A", "VllA", "ssAkO"]
const stem_ends = ["e", "i", "a", "ä", "ie", "ai", "te", "ki"]

pub fn made_up_stock(seed: Int) -> Stock {
  var rng = random.new(seed)
  grammar = made_up_grammar(edit rng)
  var nouns = List<Noun>()
  for _ in 0..=rng.below(5) {
    noun = made_up_noun(edit rng, grammar)
    if nouns.all(other => other.word != noun.word) { nouns.push(noun) }
  }

  Stock { grammar, nouns }
}

pub fn all_questions(stock: Stock) -> List<Question> {
  stock.nouns.flat_map(noun => stock.grammar.endings.map(ending => Question { noun, ending }))
}

// Returns the stock as its learner would type it.
pub fn written(stock: Stock) -> Text {
  Grammar { vowels, changes, endings, shapes } = stock.grammar
  var text = ""
  for shape in shapes {
    condition: Text = match shape.condition {
      :ends(groups) => "ends {groups.join(" ")}"
      else => "{shape.condition}".replace(":", "").replace("_", " ")
    }

    text.add("shape {shape.ending} | {shape.letters} | {condition}\n")
  }

  for pair in vowels.pairs {
    text.add("vowels {pair.letter} | {pair.back} | {pair.front}\n")
  }

  for vowel in vowels.neutral { text.add("neutral {vowel}\n") }
  for change in changes {
    text.add("change {change.strong} | {if change.weak == "" { "-" } else { change.weak }}\n")
  }

  for each in endings {
    text.add("ending {each.name} | {each.letters} | {each.grade.name} | {each.meaning}\n")
  }

  for noun in stock.nouns {
    text.add("noun {noun.word} | {noun.meaning}")
    if noun.stem != noun.word { text.add(" | stem {noun.stem}") }
    if noun.is_front { text.add(" | front") }
    if noun.weak_stem is some(stem) { text.add(" | weak {stem}") }
    for name, word in noun.listed_forms { text.add(" | {name} {word}") }
    text.add("\n")
  }

  text
}

pub fn pick<T: Copy>(edit rng: Rng, choices: [T]) -> T {
  rng.choice(choices) else panic("there's nothing to pick from")
}

fn made_up_grammar(edit rng: Rng) -> Grammar {
  var grammar = Grammar {
    vowels: Vowels { pairs: copy pairs[..pick(edit rng, [0, 1, 1, 2, 2, 2])], neutral: ['e', 'i'] },
  }

  for strong in clusters {
    if rng.below(3) == 0 { continue }
    weak = if rng.below(6) == 0 { strong } else { pick(edit rng, weak_clusters) }
    grammar.changes.push(Change { strong, weak })
  }

  rng.shuffle(edit grammar.changes)
  unpaired = pairs[grammar.vowels.pairs.size..]
  usable =
    ending_letters.filter(letters => unpaired.all(pair => not letters.chars.has(pair.letter)))
  for name in ending_names[..1 + rng.below(ending_names.size)] {
    grammar.endings.push(Ending {
      name,
      letters: pick(edit rng, usable),
      grade: pick(edit rng, [Grade.weak, :weak, :strong]),
      meaning: "{name} _",
    })
  }

  for _ in 0..rng.below(5) {
    grammar.shapes.push(Shape {
      ending: pick(edit rng, grammar.endings).name,
      letters: pick(edit rng, usable),
      condition: made_up_condition(edit rng),
    })
  }

  grammar
}

fn made_up_condition(edit rng: Rng) -> Condition {
  if rng.below(3) != 0 {
    return pick(edit rng, [Condition.one_syllable, :long_vowel, :two_vowels])
  }

  :ends(List.filled_by(1 + rng.below(3), _ => Text(pick(edit rng, stem_ends))))
}

fn made_up_noun(edit rng: Rng, grammar: Grammar) -> Noun {
  stem = made_up_stem(edit rng, grammar.vowels)
  word: Text = match rng.below(6) {
    0 => made_up_stem(edit rng, grammar.vowels)
    1 => "{stem}s"
    2 => "{stem.trim_suffix("e")}i"
    else => stem
  }

  var noun = Noun { word, meaning: "thing", stem, is_front: rng.below(4) == 0 }
  if rng.below(3) == 0 {
    noun.weak_stem = if rng.below(3) == 0 { stem } else { made_up_stem(edit rng, grammar.vowels) }
  }

  for ending in grammar.endings {
    if rng.below(5) != 0 { continue }
    noun.listed_forms[ending.name] = stem + pick(edit rng, ["", "n", "en", "ssa", "seen"])
  }

  noun
}

fn made_up_stem(edit rng: Rng, vowels: Vowels) -> Text {
  letters =
    vowels.neutral + vowels.pairs.map(pair => pair.back) + vowels.pairs.map(pair => pair.front)
  start = if rng.below(5) == 0 { "" } else { "l{pick(edit rng, letters)}" }
  stem = "{start}{pick(edit rng, clusters)}"
  vowel = pick(edit rng, letters)
  match rng.below(8) {
    0 => "{stem}{vowel}{vowel}"
    1 => "{stem}{vowel}{pick(edit rng, letters)}"
    else => "{stem}{vowel}"
  }
}
