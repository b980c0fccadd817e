// A slow, plain version of the rules, written from the words of README.md and NOTES.md. It uses the
// program's records but none of its functions, so that a mistake there isn't repeated here.
import ./inflection { Question }
import ./rules { Rule }
import ./slips { ConsonantSlip, EndingSlip, Overlooked, Slips }
import ./stock { Change, Condition, Ending, Grammar, Noun, Shape, Side, Vowels }

pub fn right_word(grammar: Grammar, question: Question) -> Text {
  Question { noun, ending } = question
  if noun.listed_forms.get(ending.name) is some(word) { return word }
  letters = right_shape(grammar, noun, ending).letters
  with_ending(grammar.vowels, noun, stem_before(grammar, noun, ending), letters)
}

// Returns the ending's shape lines, and then its own letters.
pub fn shapes_of(grammar: Grammar, ending: Ending) -> List<Shape> {
  grammar.shapes.filter(shape => shape.ending == ending.name)
    + [Shape { ending: ending.name, letters: ending.letters, condition: :otherwise }]
}

pub fn right_shape(grammar: Grammar, noun: Noun, ending: Ending) -> Shape {
  shapes_of(grammar, ending).filter(shape => holds(grammar.vowels, shape.condition, noun.stem))[0]
}

fn holds(vowels: Vowels, condition: Condition, stem: Str) -> Bool {
  letters = stem.char_list()

  // With its consonants blanked out, each run of vowels is a word.
  runs = text_of(letters.map(letter => if is_vowel(vowels, letter) { letter } else { ' ' }))
  last = last_vowel(vowels, stem)
  match condition {
    :one_syllable => runs.words().count() == 1
    :long_vowel => stem.ends_with(last + last)
    :two_vowels => runs.split(' ').last()?.char_count() is some(count) and count >= 2
    :ends(groups) => groups.any(group => text_of(letters.last_items(group.char_count())) == group)
    :otherwise => true
  }
}

pub fn stem_before(grammar: Grammar, noun: Noun, ending: Ending) -> Text {
  if ending.grade is :strong { return noun.stem }
  noun.weak_stem else weakened(grammar, noun.stem)
}

// Returns the stem with the consonants that the question calls for.
pub fn asked_stem(grammar: Grammar, question: Question) -> Text {
  stem_before(grammar, question.noun, as_listed(grammar, question))
}

// Returns the asked ending, with the other grade if its listed word starts with only that stem.
fn as_listed(grammar: Grammar, question: Question) -> Ending {
  Question { noun, ending } = question
  word = noun.listed_forms.get(ending.name) else return ending
  for grade in [ending.grade, :weak, :strong] {
    regraded = Ending { ..ending, grade }
    if word.starts_with(stem_before(grammar, noun, regraded)) { return regraded }
  }

  ending
}

// The longest change that fits just before the stem's last vowel is made.
pub fn weakened(grammar: Grammar, stem: Str) -> Text {
  longest = changes_for(grammar, stem).first() else return stem
  changed(stem, longest)
}

// Returns the changes that fit, from the longest to the shortest.
pub fn changes_for(grammar: Grammar, stem: Str) -> List<Change> {
  letters = stem.char_list()
  last = letters.size - 1
  if not is_vowel(grammar.vowels, letters[last]) { return [] }
  var found = List<Change>()
  for start in 0..last {
    found += grammar.changes.filter(change => change.strong == text_of(letters[start..last]))
  }

  found
}

pub fn changed(stem: Str, change: Change) -> Text {
  letters = stem.char_list()
  last = letters.size - 1
  text_of(letters[..last - change.strong.char_count()]) + change.weak + text_of(letters[last..])
}

pub fn with_ending(vowels: Vowels, noun: Noun, stem: Str, letters: Str) -> Text {
  with_vowels(vowels, stem, letters, side_of(vowels, noun, stem), last_vowel(vowels, stem))
}

pub fn with_vowels(vowels: Vowels, stem: Str, letters: Str, side: Side, repeated: Str) -> Text {
  var ending = letters.replace("V", repeated)
  for pair in vowels.pairs {
    ending = ending.replace("{pair.letter}", "{if side is :back { pair.back } else { pair.front }}")
  }

  "{stem}{ending}"
}

// Unless the noun is listed as front, the stem's last back or front vowel decides. With only
// neutral vowels, it's front.
pub fn side_of(vowels: Vowels, noun: Noun, stem: Str) -> Side {
  if noun.is_front { return :front }
  for letter in stem.char_list().reversed() {
    for pair in vowels.pairs {
      if letter == pair.back { return :back }
      if letter == pair.front { return :front }
    }
  }

  :front
}

pub fn last_vowel(vowels: Vowels, stem: Str) -> Text {
  text_of(stem.char_list().filter(letter => is_vowel(vowels, letter)).last_items(1))
}

fn is_vowel(vowels: Vowels, letter: Char) -> Bool {
  vowels.neutral.has(letter) or vowels.pairs.any(pair => [pair.back, pair.front].has(letter))
}

fn text_of(letters: [Char]) -> Text { letters.map(letter => "{letter}").join("") }

// Returns what a learner types who makes these slips.
pub fn mistaken_word(grammar: Grammar, question: Question, slips: Slips) -> Text {
  letters = if slips.ending == :left_off {
    ""
  } else {
    typed_shape(grammar, question, slips).letters
  }

  with_slips(grammar, question, slips, letters)
}

// `letters` are those of the shape that was typed.
fn with_slips(grammar: Grammar, question: Question, slips: Slips, letters: Str) -> Text {
  // Each of these slips is the right way to answer some other question.
  var noun = copy question.noun, ending = copy question.ending
  if slips.overlooks is not none { noun.listed_forms = Map() }
  if slips.skips_stem { noun.stem = noun.word }
  if slips.ending is some(:other(other)) { ending = other }
  if slips.ending is some(:left_off) { ending.name = "" }

  // The typed ending stands in for the asked one, whose consonants stay as they are.
  if slips.ending is some(:on_asked_stem(other)) {
    ending = Ending { ..other, grade: as_listed(grammar, question).grade }
    vowel_slip = Slips { swaps_vowels: slips.swaps_vowels }
    return with_slips(grammar, Question { noun, ending }, vowel_slip, letters)
  }

  // A listed weak stem is only an exception before a weak ending.
  if ending.grade is :weak and slips.overlooks == :exceptions { noun.weak_stem = none }
  if ending.grade is :strong and slips.consonants is some(:other(_)) { noun.weak_stem = none }
  if slips.consonants is some(:skipped) { ending.grade = :strong }
  if slips.consonants is some(:unneeded | :other(_)) { ending.grade = :weak }
  if slips.consonants is some(:other(change))
      and noun.weak_stem is none
      and changes_for(grammar, noun.stem).has(change) {
    noun.weak_stem = changed(noun.stem, change)
  }

  if noun.listed_forms.get(ending.name) is some(word) { return word }
  vowels = grammar.vowels
  stem = stem_before(grammar, noun, ending)
  if not slips.swaps_vowels { return with_ending(vowels, noun, stem, letters) }
  side: Side = if side_of(vowels, noun, stem) is :back { :front } else { :back }
  with_vowels(vowels, stem, letters, side, swapped(vowels, last_vowel(vowels, stem)))
}

fn swapped(vowels: Vowels, vowel: Str) -> Text {
  for pair in vowels.pairs {
    if vowel == "{pair.back}" { return "{pair.front}" }
    if vowel == "{pair.front}" { return "{pair.back}" }
  }

  vowel
}

// Returns every combination of the known slips, including none at all.
pub fn known_slips(grammar: Grammar, question: Question) -> List<Slips> {
  var endings: List<EndingSlip?> = [none, :left_off]
  for ending in grammar.endings {
    if ending.name != question.ending.name { endings += [:other(ending), :on_asked_stem(ending)] }
  }

  var changes: List<ConsonantSlip?> = [none, :skipped, :unneeded]
  for base in [question.noun.word, question.noun.stem] {
    for change in changes_for(grammar, base) { changes.push_unique(:other(change)) }
  }

  overlooked: List<Overlooked?> = [none, :exceptions, :listed_word]
  var all = List<Slips>()
  for (ending, shape) in endings.flat_map(ending => with_shapes(grammar, question, ending)) {
    for consonants in changes {
      if ending is some(:on_asked_stem(_)) and consonants is not none { continue }
      for overlooks in overlooked {
        for bits in 0..4 {
          all.push(Slips {
            overlooks,
            skips_stem: (bits & 1) != 0,
            ending,
            shape,
            consonants,
            swaps_vowels: (bits & 2) != 0,
          })
        }
      }
    }
  }

  all
}

// Pairs the slip with no wrong shape, and with each that the typed ending has.
fn with_shapes(
  grammar: Grammar,
  question: Question,
  slip: EndingSlip?,
) -> List<(EndingSlip?, Shape?)> {
  var pairs: List<(EndingSlip?, Shape?)> = [(slip, none)]
  if slip == :left_off { return pairs }
  ending = typed_ending(question, Slips { ending: slip })
  right = right_shape(grammar, question.noun, ending)
  for shape in shapes_of(grammar, ending) {
    if shape.letters != right.letters { pairs.push((slip, shape)) }
  }

  pairs
}

// Returns each wrong answer that the known slips can give.
pub fn mistaken_words(grammar: Grammar, question: Question) -> List<Text> {
  words = known_slips(grammar, question).map(slips => mistaken_word(grammar, question, slips))
  Set.of(words).keys().filter(word => word != right_word(grammar, question))
}

// Returns the slips that may be blamed for an answer, which are none if no slips give it. The
// fewest slips win. On a tie the exception comes first, and then the stem, ending, shape,
// consonants and vowels.
pub fn explanations(grammar: Grammar, question: Question, answer: Str) -> List<Slips> {
  matching = known_slips(grammar, question)
    .filter(slips => mistaken_word(grammar, question, slips) == answer)
  best = matching.map(slips => rank(slips)).min()
  simplest = matching.filter(slips => rank(slips) == best)

  // Of two other endings, one in its right shape comes first.
  in_right_shape = simplest.filter(slips => slips.shape is none)
  if in_right_shape.is_empty() { simplest } else { in_right_shape }
}

fn rank(slips: Slips) -> (Int, Text) {
  var made = ""
  if slips.overlooks is not none { made.add("1") }
  if slips.skips_stem { made.add("2") }
  if slips.ending is not none { made.add("3") }
  if has_wrong_shape(slips) { made.add("4") }
  if slips.consonants is not none { made.add("5") }
  if slips.swaps_vowels { made.add("6") }
  (made.size, made)
}

// Another ending is one slip, in any of its shapes.
fn has_wrong_shape(slips: Slips) -> Bool { slips.ending is none and slips.shape is not none }

fn typed_ending(question: Question, slips: Slips) -> Ending {
  if slips.ending is some(:other(ending) | :on_asked_stem(ending)) { return ending }
  question.ending
}

fn typed_shape(grammar: Grammar, question: Question, slips: Slips) -> Shape {
  slips.shape else right_shape(grammar, question.noun, typed_ending(question, slips))
}

// Returns the rules that these slips break, in the order that they're checked.
pub fn broken_rules(grammar: Grammar, question: Question, slips: Slips) -> List<Rule> {
  noun = question.noun
  base = if slips.skips_stem { noun.word } else { noun.stem }
  typed = typed_ending(question, slips)
  var broken = List<Rule>()
  if slips.overlooks is not none { broken.push(:exception) }
  if slips.skips_stem { broken.push(:stem) }
  if slips.ending is not none { broken.push(:ending(question.ending.name)) }
  if has_wrong_shape(slips) {
    broken.push(:shape(right_shape(grammar, noun, question.ending)))
  }

  if slips.consonants is not none and typed.grade is :strong {
    broken.push(:stays_strong)
  } else if slips.consonants is not none {
    has_weak_stem = noun.weak_stem is not none and slips.overlooks != :exceptions
    broken.push(if has_weak_stem { :exception } else { :change(changes_for(grammar, base)[0]) })
  }

  if slips.swaps_vowels {
    // The vowels are judged against the stem and the shape that were typed.
    stem = if slips.ending is some(:on_asked_stem(_)) {
      stem_before(grammar, Noun { ..noun, stem: base }, as_listed(grammar, question))
    } else {
      mistaken_word(grammar, Question { noun, ending: typed }, Slips { ..slips, ending: :left_off })
    }

    letters = typed_shape(grammar, question, slips).letters
    has_pair = grammar.vowels.pairs.any(pair => letters.contains("{pair.letter}"))
    broken.push(if has_pair { :harmony(side_of(grammar.vowels, noun, stem)) } else { :echo })
  }

  broken
}

// A question exercises a rule if one slip can break that rule and give a wrong answer. A strong
// ending only counts if the noun's weak stem would be wrong before it. A word that isn't listed
// also exercises the shape that it takes.
pub fn exercised_rules(grammar: Grammar, question: Question) -> List<Rule> {
  Question { noun, ending } = question
  right = right_word(grammar, question)
  var rules = known_slips(grammar, question)
    .filter(slips => rank(slips).0 == 1 and mistaken_word(grammar, question, slips) != right)
    .filter(slips => question.ending.grade is :weak or slips.consonants is not some(:other(_)))
    .flat_map(slips => broken_rules(grammar, question, slips))
  if shapes_of(grammar, ending).size > 1 and not noun.listed_forms.has(ending.name) {
    rules.push(:shape(right_shape(grammar, noun, ending)))
  }

  rules
}

// Returns the start of each ✓ and ✗ line. A check is left out if it had nothing to judge.
pub fn marks(grammar: Grammar, question: Question, slips: Slips) -> List<Text> {
  noun = question.noun
  typed = typed_ending(question, slips)
  has_ending = slips.ending != :left_off
  is_listed = noun.listed_forms.has(question.ending.name)
  is_by_rule =
    not is_listed and (slips.overlooks is not none or not noun.listed_forms.has(typed.name))
  is_on_asked_stem = slips.ending is some(:on_asked_stem(_))
  grade = if is_on_asked_stem { question.ending.grade } else { typed.grade }
  is_on_weak_stem = noun.weak_stem is not none
    and if grade is :weak {
      is_on_asked_stem or (slips.consonants != :skipped and slips.overlooks != :exceptions)
    } else {
      slips.consonants == :unneeded
    }

  can_change = changes_for(grammar, if slips.skips_stem { noun.word } else { noun.stem }) != []
  letters = typed_shape(grammar, question, slips).letters
  has_capital = letters != letters.lower_ascii()
  if is_listed and slips == Slips {} { return ["✓ exception"] }

  checks = [
    ("exception", slips.overlooks is not none, is_on_weak_stem and grade is :weak),
    ("stem", slips.skips_stem, noun.stem != noun.word and not is_on_weak_stem),
    ("ending", slips.ending is not none, true),
    ("shape", has_wrong_shape(slips), slips.ending is none and shapes_of(grammar, typed).size > 1),
    (
      "consonants",
      slips.consonants is not none,
      can_change and not is_on_weak_stem and slips.overlooks is none,
    ),
    ("vowels", slips.swaps_vowels, has_ending and has_capital),
  ]
  checks.filter_map(((name, has_slipped, is_judged)) => {
    if has_slipped { "✗ {name}" } else if is_by_rule and is_judged { "✓ {name}" } else { none }
  })
}
