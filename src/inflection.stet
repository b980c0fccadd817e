// Builds a word from a noun and an ending, and keeps each step so that it can be shown.
import ./rulebook
import ./shapes { shape_for }
import ./slips { Check, Slips }
import ./stock { Change, Ending, Grade, Grammar, Noun, Shape, Side, Vowels, echo_letter }

pub data Question { noun: Noun, ending: Ending }

// The meaning that the learner is asked for, such as "in the house".
pub fn Question.meaning(self) -> Text { @ending.meaning.replace("_", @noun.meaning) }

pub type Form = listed(Text) | built(Built)

pub data Built {
  // The stem before any consonant change, and the change that fits it, made or not.
  base: Text,
  change: Change?,
  stem: Stem,
  shape: Shape,
  harmony: Harmony,
  suffix: List<SuffixLetter>,
}

// A stem is split around the consonants that a change applies to.
pub type Stem = plain(Text) | graded(before: Text, consonants: Text, after: Text) | listed(Text)

pub data Harmony { side: Side, decided_by: Decider }

pub type Decider = listing | vowel(Char) | neutral_vowels

// `is_matched` says that the letter was chosen to suit the stem.
pub data SuffixLetter { letter: Char, is_matched: Bool }

pub spec fn Stem.spelling(self) -> [u8] {
  match self {
    :plain(text) | :listed(text) => text.bytes
    :graded(before, consonants, after) => before.bytes + consonants.bytes + after.bytes
  }
}

// The word that's marked and the word that's painted are each proved to be this.
pub spec fn Form.spelling(self) -> [u8] {
  match self {
    :listed(word) => word.bytes
    :built(built) => built.stem.spelling() + rulebook.encoded(built.suffix.map(each => each.letter))
  }
}

pub fn Stem.text(self) -> Text {
  claim result == @spelling()

  match self {
    :plain(text) | :listed(text) => text
    :graded(before, consonants, after) => "{before}{consonants}{after}"
  }
}

pub fn Built.word(self) -> Text {
  claim result == @stem.spelling() + rulebook.encoded(@suffix.map(each => each.letter))

  var word = @stem.text()
  for each in @suffix { word.push_char(each.letter) }
  word
}

pub fn Form.word(self) -> Text {
  claim result == @spelling()

  match self {
    :listed(word) => word
    :built(built) => built.word()
  }
}

pub spec fn has_exception(question: Question) -> Bool {
  question.noun.listed_forms.has(question.ending.name)
    or (question.ending.grade is :weak and question.noun.weak_stem is not none)
}

// Returns the right answer.
pub fn inflect(grammar: Grammar, question: Question) -> Form {
  // A listed exception overrides the general rules, whatever those are.
  claim if question.noun.listed_forms.get(question.ending.name) is some(listed) {
    result.word() == listed
  } else if question.ending.grade is :weak and question.noun.weak_stem is some(listed) {
    result is :built(built)
      and result.word()
        == rulebook.with_ending(grammar.vowels, question.noun, listed, built.shape.letters)
      and built.stem.text() == listed
  }

  // Any other word is the ending on the stem, whose consonants change only before a weak ending.
  claim if not has_exception(question) {
    result is :built(built)
      and result.word() == rulebook.with_ending(
        grammar.vowels,
        question.noun,
        built.stem.text(),
        built.shape.letters,
      )
      and if question.ending.grade is :strong
          or rulebook.nothing_fits(grammar, question.noun.stem) {
            built.stem.text() == question.noun.stem
          } else {
            built.change is some(change)
              and rulebook.is_longest_fit(grammar, change, question.noun.stem)
              and built.stem.text() == rulebook.changed(question.noun.stem, change)
          }
  }

  // A noun that's listed as front takes front vowels in every form that isn't itself listed.
  claim if question.noun.is_front and result is :built(built) {
    result.word()
      == rulebook.with_vowels(grammar.vowels, built.stem.text(), built.shape.letters, :front)
  }

  // The noun's stem decides the shape, whatever happens to its consonants.
  claim if result is :built(built) {
    rulebook.is_first_fit(grammar, built.shape, question.ending, question.noun.stem)
  }

  // The steps that are kept are the ones that made the word.
  claim (result is :listed(_)) == question.noun.listed_forms.has(question.ending.name)
  claim if result is :built(built) {
    (built.stem is :listed(_)) == has_exception(question)
      and (built.change is none) == rulebook.nothing_fits(grammar, question.noun.stem)
      and built.harmony.side == rulebook.side_for(grammar.vowels, question.noun, built.stem.text())
  }

  attempt(grammar, question, Slips {})
}

// Returns what a learner would build by making these slips and no others.
pub fn attempt(grammar: Grammar, question: Question, slips: Slips) -> Form {
  noun = question.noun
  ending = ending_used(question, slips)
  if listed_word_used(noun, ending, slips) is some(word) { return :listed(word) }

  base = if slips.skips_stem { noun.word } else { noun.stem }
  change = change_for(grammar, base)

  // The asked stem has the consonants that the question calls for, whatever else went wrong.
  stem = if slips.ending is some(:on_asked_stem(_)) {
    right_stem(noun, base, change, asked_grade(grammar, question))
  } else {
    stem_used(grammar, noun, base, change, ending.grade, slips)
  }

  shape = shape_used(grammar, question, slips)
  harmony = harmony_of(grammar.vowels, noun, stem.text())
  suffix = suffix_used(grammar.vowels, stem, shape, harmony.side, slips)
  :built(Built { base, change, stem, shape, harmony, suffix })
}

fn listed_word_used(noun: Noun, ending: Ending, slips: Slips) -> Text? {
  if slips.overlooks is not none or slips.ending == :left_off { return none }
  noun.listed_forms.get(ending.name)
}

// Returns the stem that the rules put before an ending of this grade. `change` is the longest that
// fits `base`.
fn right_stem(noun: Noun, base: Str, change: Change?, grade: Grade) -> Stem {
  if grade is :weak and noun.weak_stem is some(listed) { return :listed(listed) }
  graded_stem(base, change, grade)
}

// Returns the stem that a learner with these slips puts there.
fn stem_used(
  grammar: Grammar,
  noun: Noun,
  base: Str,
  change: Change?,
  grade: Grade,
  slips: Slips,
) -> Stem {
  match (grade, slips.consonants) {
    (:strong, none) | (_, some(:skipped)) => graded_stem(base, change, :strong)
    // A listed weak stem is no exception to a strong ending, so there it can't be overlooked.
    (:strong, some(:unneeded)) => right_stem(noun, base, change, :weak)
    (:weak, _) if slips.overlooks != :exceptions and noun.weak_stem is some(listed) =>
      :listed(listed)
    (_, some(:other(wrong))) if fitting_changes(grammar, base).has(wrong) =>
      graded_stem(base, wrong, :weak)
    else => graded_stem(base, change, :weak)
  }
}

fn suffix_used(
  vowels: Vowels,
  stem: Stem,
  shape: Shape,
  side: Side,
  slips: Slips,
) -> List<SuffixLetter> {
  if slips.ending == :left_off { return [] }
  var suffix = spell(vowels, shape.letters, stem.text(), side)
  if slips.swaps_vowels {
    for edit each in suffix {
      if each.is_matched { each.letter = vowels.opposite(each.letter) }
    }
  }

  suffix
}

// A listed word overrides its ending's grade, if it starts with only one of the noun's two stems.
fn asked_grade(grammar: Grammar, question: Question) -> Grade {
  Question { noun, ending } = question
  listed = noun.listed_forms.get(ending.name) else return ending.grade
  weak_stem = right_stem(noun, noun.stem, change_for(grammar, noun.stem), :weak).text()
  match (listed.starts_with(noun.stem), listed.starts_with(weak_stem)) {
    (true, false) => :strong
    (false, true) => :weak
    else => ending.grade
  }
}

// Says whether there's a slip in this check, without which the word would be spelled differently.
pub spec fn matters(grammar: Grammar, question: Question, slips: Slips, check: Check) -> Bool {
  slips.has(check)
    and attempt(grammar, question, slips.without(check)).word()
      != attempt(grammar, question, slips).word()
}

pub spec fn all_matter(grammar: Grammar, question: Question, slips: Slips) -> Bool {
  every check: Check {
    if slips.has(check) { matters(grammar, question, slips, check) }
  }
}

// An answer with no ending is judged against the one that was asked for.
pub fn ending_used(question: Question, slips: Slips) -> Ending {
  slips.other_ending() else question.ending
}

// The stem decides the shape, even for a learner who builds on the word.
pub fn shape_used(grammar: Grammar, question: Question, slips: Slips) -> Shape {
  slips.shape else shape_for(grammar, ending_used(question, slips), question.noun.stem)
}

// Returns the changes whose strong consonants come just before the stem's last vowel.
pub fn fitting_changes(grammar: Grammar, stem: Str) -> List<Change> {
  claim every change: Change { result.has(change) == rulebook.fits(grammar, change, stem) }

  last = stem.char_list().last() else return []
  if not grammar.vowels.has(last) { return [] }
  grammar.changes.filter(change => stem.ends_with("{change.strong}{last}"))
}

pub fn change_for(grammar: Grammar, stem: Str) -> Change? {
  claim if result is some(change) {
    rulebook.is_longest_fit(grammar, change, stem)
  } else {
    rulebook.nothing_fits(grammar, stem)
  }

  fitting_changes(grammar, stem).max_by(change => change.strong.size)
}

// Splits `base` around the consonants of a change that fits it, and makes the change if the grade
// is weak.
fn graded_stem(base: Str, fitting: Change?, grade: Grade) -> Stem {
  claim result.text()
    == if grade is :weak and fitting is some(change) {
      rulebook.changed(base, change)
    } else {
      base.bytes
    }

  change = fitting else return :plain(base)
  last = base.char_list().last() else panic("a change only fits a stem that ends in a vowel")
  before = base.strip_suffix("{change.strong}{last}") else panic("the change fits this stem")
  :graded(before, if grade is :weak { change.weak } else { change.strong }, "{last}")
}

// The last vowel that takes a side decides, so a compound word follows its last part. If that part
// has only neutral vowels, the letters can't show it, and the noun has to be listed as front.
fn harmony_of(vowels: Vowels, noun: Noun, stem: Str) -> Harmony {
  claim result.side == rulebook.side_for(vowels, noun, stem)

  if noun.is_front { return Harmony { side: :front, decided_by: :listing } }

  var harmony = Harmony { side: :front, decided_by: :neutral_vowels }
  for letter in stem.chars {
    if vowels.side_of(letter) is some(side) {
      harmony = Harmony { side, decided_by: :vowel(letter) }
    }
  }

  harmony
}

fn spell(vowels: Vowels, letters: Str, stem: Str, side: Side) -> List<SuffixLetter> {
  claim result.map(each => each.letter) == rulebook.filled_in(vowels, stem, letters, side)

  claim if result.any(each => each.is_matched) {
    any letter in letters.char_list() {
      letter == echo_letter or vowels.pair_for(letter) is not none
    }
  }

  var suffix = List<SuffixLetter>()
  for letter in letters.chars {
    if letter == echo_letter {
      if stem.char_list().last_where(each => vowels.has(each)) is some(last) {
        suffix.push(SuffixLetter { letter: last, is_matched: true })
      }
    } else if vowels.pair_for(letter) is some(pair) {
      suffix.push(SuffixLetter { letter: pair.on(side), is_matched: true })
    } else {
      suffix.push(SuffixLetter { letter, is_matched: false })
    }
  }

  suffix
}
