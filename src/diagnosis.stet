// Marks an answer. A wrong one is explained by building the word again with every combination of
// slips, and seeing which of those come out exactly as it was typed.
import unicode
import ./inflection {
  Question, all_matter, attempt, ending_used, fitting_changes, inflect, matters,
}
import ./rulebook
import ./shapes { is_wrong_shape, wrong_shapes }
import ./slips { Check, ConsonantSlip, EndingSlip, Overlooked, Slips }
import ./stock { Grammar, Noun, Shape }

pub type Verdict = right | slipped(Slips) | unexplained

// Returns the slips that are blamed, which are none unless a wrong answer was explained.
pub fn Verdict.slips(self) -> Slips {
  if self is :slipped(blamed) { blamed } else { Slips {} }
}

// Leaves out the characters that show nothing, which text that's pasted may have.
pub fn visible(typed: Str) -> Text {
  Text.from_chars(typed.char_list().filter(letter => not unicode.is_default_ignorable(letter)))
}

// Capitals, spaces around the word and how a keyboard encodes ä aren't part of an answer either.
pub fn normalize(typed: Str) -> Text { unicode.nfc(unicode.lower(unicode.trim(visible(typed)))) }

// Two answers that show the same characters are the same answer.
pub proof fn only_what_shows_counts(one: Str, other: Str) {
  require one.char_list().filter(letter => not unicode.is_default_ignorable(letter))
    == other.char_list().filter(letter => not unicode.is_default_ignorable(letter))
  claim normalize(one) == normalize(other)
}

pub fn diagnose(grammar: Grammar, question: Question, answer: Str) -> Verdict {
  claim (result is :right) == (answer == inflect(grammar, question).word())

  // What's blamed reproduces the answer letter for letter.
  claim if result is :slipped(blamed) {
    blamed.count() > 0 and attempt(grammar, question, blamed).word() == answer
  }

  // Nobody is blamed for an ending, a shape or a change that was made up to suit their answer.
  claim if result is :slipped(blamed) { is_possible(grammar, question, blamed) }

  // A shape is only blamed if the answer has another of the asked ending's shapes.
  claim if result is :slipped(blamed) and blamed.has(:shape) {
    builds_wrong_shape(grammar, question, blamed)
  }

  // Nobody is blamed for a slip that their answer can be explained without.
  claim if result is :slipped(blamed) { all_matter(grammar, question, blamed) }

  // With another ending, nobody is blamed for consonants that are right for what they were asked.
  claim if result is :slipped(blamed) and blamed.other_ending() is not none {
    not blames_asked_consonants(grammar, question, blamed)
  }

  // Nobody is blamed for giving front vowels to a noun that's listed as taking them.
  claim if question.noun.is_front and result is :slipped(blamed) and blamed.has(:vowels) {
    lacks_front_vowels(grammar, question, blamed)
  }

  // It gives up only if no slips would do.
  claim if result is :unexplained {
    every slips: Slips {
      if is_possible(grammar, question, slips) {
        attempt(grammar, question, slips).word() != answer
      }
    }
  }

  if answer == inflect(grammar, question).word() { return :right }

  matching = possible_slips(grammar, question)
    .filter(slips => attempt(grammar, question, slips).word() == answer)
  simplest = matching.min_by(slips => (slips.count(), tie_break(slips))) else return :unexplained
  prove every check: Check {
    if simplest.has(check) {
      is_possible(grammar, question, simplest.without(check))
        and simplest.without(check).count() < simplest.count()
    }
  }

  prove every slips: Slips {
    if is_possible(grammar, question, slips) and slips.count() < simplest.count() {
      attempt(grammar, question, slips).word() != answer
    }
  }

  proof asked_stem_is_simpler(grammar, question, simplest)

  // Every slip in the simplest matters, so one in the shape or the vowels shows in the word.
  proof wrong_shape_is_built(grammar, question, simplest)
  proof swap_loses_front_vowels(grammar, question, simplest)
  :slipped(simplest)
}

// Says whether these slips put another of the asked ending's shapes on a stem. It's spelled just as
// the rules say, unless the vowels slipped too.
spec fn builds_wrong_shape(grammar: Grammar, question: Question, slips: Slips) -> Bool {
  opaque
  attempt(grammar, question, slips) is :built(typed)
    and is_wrong_shape(grammar, typed.shape, question.ending, question.noun.stem)
    and if not slips.swaps_vowels {
      typed.word() == rulebook.with_ending(
        grammar.vowels,
        question.noun,
        typed.stem.text(),
        typed.shape.letters,
      )
    }
}

// A listed word is the same in every shape, so a shape that made a difference was built.
proof fn wrong_shape_is_built(grammar: Grammar, question: Question, slips: Slips) {
  require is_possible(grammar, question, slips)
  claim if matters(grammar, question, slips, :shape) {
    builds_wrong_shape(grammar, question, slips)
  }
}

// Says whether these slips build a word that isn't its stem and its shape with front vowels.
spec fn lacks_front_vowels(grammar: Grammar, question: Question, slips: Slips) -> Bool {
  opaque
  attempt(grammar, question, slips) is :built(typed)
    and typed.word()
      != rulebook.with_vowels(grammar.vowels, typed.stem.text(), typed.shape.letters, :front)
}

// Without the swap, the same stem and shape would have had front vowels.
proof fn swap_loses_front_vowels(grammar: Grammar, question: Question, slips: Slips) {
  claim if question.noun.is_front and matters(grammar, question, slips, :vowels) {
    lacks_front_vowels(grammar, question, slips)
  }
}

// Says whether there's a slip in consonants that are just what the asked ending would have, on the
// stem or on the word, whichever the answer was built on.
spec fn blames_asked_consonants(grammar: Grammar, question: Question, slips: Slips) -> Bool {
  opaque
  slips.has(:consonants)
    and attempt(grammar, question, slips) is :built(typed)
    and attempt(grammar, question, Slips { skips_stem: slips.skips_stem }) is :built(asked)
    and typed.stem.text() == asked.stem.text()
}

// Such slips are never the simplest, since fewer spell the same word.
proof fn asked_stem_is_simpler(grammar: Grammar, question: Question, slips: Slips) {
  require is_possible(grammar, question, slips)
  claim if slips.other_ending() is some(ending)
      and blames_asked_consonants(grammar, question, slips) {
    fewer = Slips { ..slips, ending: :on_asked_stem(ending), consonants: none }
    is_possible(grammar, question, fewer)
      and fewer.count() < slips.count()
      and attempt(grammar, question, fewer).word() == attempt(grammar, question, slips).word()
  }
}

// Of two explanations that are as simple, the one that blames an earlier check sorts first.
fn tie_break(slips: Slips) -> List<Bool> { Check.all.map(check => not slips.has(check)) }

// Any slips are possible, so long as a wrong ending is another of the stock's, a wrong shape is
// another of the ending that was used, and a wrong change fits the word or its stem.
spec fn is_possible(grammar: Grammar, question: Question, slips: Slips) -> Bool {
  is_ending_slip(grammar, question, slips.ending)
    and is_shape_slip(grammar, question, slips.ending, slips.shape)
    and is_consonant_slip(grammar, question.noun, slips.consonants)
}

spec fn is_ending_slip(grammar: Grammar, question: Question, slip: EndingSlip?) -> Bool {
  some(:other(ending) | :on_asked_stem(ending)) = slip else return true
  grammar.endings.has(ending) and ending != question.ending
}

spec fn is_shape_slip(
  grammar: Grammar,
  question: Question,
  ending: EndingSlip?,
  slip: Shape?,
) -> Bool {
  shape = slip else return true
  ending != :left_off
    and is_wrong_shape(grammar, shape, ending_used(question, Slips { ending }), question.noun.stem)
}

spec fn is_consonant_slip(grammar: Grammar, noun: Noun, slip: ConsonantSlip?) -> Bool {
  some(:other(change)) = slip else return true
  rulebook.fits(grammar, change, noun.word) or rulebook.fits(grammar, change, noun.stem)
}

fn possible_slips(grammar: Grammar, question: Question) -> List<Slips> {
  claim every slips: Slips { result.has(slips) == is_possible(grammar, question, slips) }

  combinations(suffix_slips(grammar, question), consonant_slips(grammar, question.noun))
}

// What can be wrong with the ending that was typed, apart from its vowels.
type SuffixSlip = (EndingSlip?, Shape?)

fn combinations(suffixes: [SuffixSlip], changes: [ConsonantSlip?]) -> List<Slips> {
  claim every slips: Slips {
    result.has(slips)
      == (suffixes.has((slips.ending, slips.shape)) and changes.has(slips.consonants))
  }

  var all = List<Slips>()
  for (ending, shape) in suffixes {
    spec earlier = all
    for column, consonants in changes {
      invariant every slips: Slips {
        all.has(slips)
          == (earlier.has(slips)
            or (slips.ending == ending
              and slips.shape == shape
              and changes[..column].has(slips.consonants)))
      }

      all += with_other_slips(ending, shape, consonants)
    }
  }

  all
}

fn with_other_slips(ending: EndingSlip?, shape: Shape?, consonants: ConsonantSlip?) -> List<Slips> {
  claim every slips: Slips {
    result.has(slips)
      == (slips.ending == ending and slips.shape == shape and slips.consonants == consonants)
  }

  var all = List<Slips>()

  // On a tie the earlier choice is blamed, and so a weak stem that was overlooked too is one slip.
  choices: List<Overlooked?> = [:exceptions, :listed_word, none]
  for overlooks in choices {
    for skips_stem in [true, false] {
      for swaps_vowels in [true, false] {
        all.push(Slips { overlooks, skips_stem, ending, shape, consonants, swaps_vowels })
      }
    }
  }

  all
}

fn suffix_slips(grammar: Grammar, question: Question) -> List<SuffixSlip> {
  claim every slip: SuffixSlip {
    result.has(slip)
      == (is_ending_slip(grammar, question, slip.0)
        and is_shape_slip(grammar, question, slip.0, slip.1))
  }

  // On a tie the earlier is blamed, so an ending in its right shape comes before one in a wrong
  // one.
  endings = ending_slips(grammar, question)
  in_right_shape: List<SuffixSlip> = endings.map(ending => (ending, none))
  in_right_shape + endings.flat_map(ending => in_wrong_shapes(grammar, question, ending))
}

fn in_wrong_shapes(grammar: Grammar, question: Question, ending: EndingSlip?) -> List<SuffixSlip> {
  claim every slip: SuffixSlip {
    result.has(slip)
      == (slip.0 == ending
        and slip.1 is not none
        and is_shape_slip(grammar, question, ending, slip.1))
  }

  if ending == :left_off { return [] }
  used = ending_used(question, Slips { ending })
  wrong_shapes(grammar, used, question.noun.stem).map(shape => (ending, shape))
}

fn ending_slips(grammar: Grammar, question: Question) -> List<EndingSlip?> {
  claim every slip: EndingSlip? { result.has(slip) == is_ending_slip(grammar, question, slip) }

  var found: List<EndingSlip?> = [:left_off], on_asked_stem = List<EndingSlip?>()
  for ending in grammar.endings {
    if ending == question.ending { continue }
    found.push(:other(ending))
    on_asked_stem.push(:on_asked_stem(ending))
  }

  // On a tie the earlier is blamed, so a real form of the noun is taken for that form.
  found + on_asked_stem + [none]
}

fn consonant_slips(grammar: Grammar, noun: Noun) -> List<ConsonantSlip?> {
  claim every slip: ConsonantSlip? { result.has(slip) == is_consonant_slip(grammar, noun, slip) }

  fitting = fitting_changes(grammar, noun.stem) + fitting_changes(grammar, noun.word)
  var found: List<ConsonantSlip?> = [:skipped, :unneeded]
  for at, change in fitting {
    invariant every slip: ConsonantSlip? {
      found.has(slip) == match slip {
        some(:other(other)) => fitting[..at].has(other)
        some(_) => true
        none => false
      }
    }

    found.push_unique(:other(change))
  }

  found + [none]
}
