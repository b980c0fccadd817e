// The general rules, as README.md words them. Claims are stated in these terms, and the program
// never runs them.
import ./stock { Change, Condition, Ending, Grammar, Noun, Shape, Side, Vowels, echo_letter }

pub spec fn with_ending(vowels: Vowels, noun: Noun, stem: Str, letters: Str) -> [u8] {
  with_vowels(vowels, stem, letters, side_for(vowels, noun, stem))
}

pub spec fn with_vowels(vowels: Vowels, stem: Str, letters: Str, side: Side) -> [u8] {
  stem.bytes + encoded(filled_in(vowels, stem, letters, side))
}

// A noun that's listed as front is front. For any other, the stem's last back or front vowel
// decides, and with only neutral vowels, it's front.
pub spec fn side_for(vowels: Vowels, noun: Noun, stem: Str) -> Side {
  if noun.is_front { return :front }
  stem.char_list().filter_map(letter => vowels.side_of(letter)).last() else :front
}

// Returns an ending's letters, with a vowel in place of each capital.
pub spec fn filled_in(vowels: Vowels, stem: Str, letters: Str, side: Side) -> [Char] {
  letters.char_list().filter_map(letter => letter_for(vowels, stem, letter, side))
}

pub spec fn letter_for(vowels: Vowels, stem: Str, letter: Char, side: Side) -> Char? {
  if letter == echo_letter { return stem.char_list().last_where(each => vowels.has(each)) }
  pair = vowels.pair_for(letter) else return letter
  if side is :back { pair.back } else { pair.front }
}

pub spec fn has_vowel_to_match(vowels: Vowels, shape: Shape) -> Bool {
  any letter in shape.letters.char_list() {
    letter == echo_letter or vowels.pair_for(letter) is not none
  }
}

pub spec fn encoded(letters: [Char]) -> [u8] { letters.flat_map(letter => "{letter}".bytes) }

// A change fits if its strong consonants come just before the vowel that the stem ends in.
pub spec fn fits(grammar: Grammar, change: Change, stem: Str) -> Bool {
  last = stem.char_list().last() else return false
  grammar.changes.has(change)
    and grammar.vowels.has(last)
    and stem.ends_with("{change.strong}{last}")
}

pub spec fn is_longest_fit(grammar: Grammar, change: Change, stem: Str) -> Bool {
  fits(grammar, change, stem) and every other in grammar.changes {
    if fits(grammar, other, stem) { other.strong.size <= change.strong.size }
  }
}

pub spec fn nothing_fits(grammar: Grammar, stem: Str) -> Bool {
  every change in grammar.changes { not fits(grammar, change, stem) }
}

pub spec fn changed(stem: Str, change: Change) -> [u8] {
  last = stem.char_list().last() else return stem.bytes
  tail = "{change.strong}{last}"
  if not stem.ends_with(tail) { return stem.bytes }
  stem.bytes[..stem.size - tail.size] + "{change.weak}{last}".bytes
}

// The ending's first shape line that fits wins, and if none does, its own letters are the shape.
pub spec fn is_first_fit(grammar: Grammar, shape: Shape, ending: Ending, stem: Str) -> Bool {
  at = grammar.shapes.find_where(line => line_fits(grammar.vowels, line, ending, stem))
    else return is_own_shape(shape, ending)
  shape == grammar.shapes[at]
}

pub spec fn is_shape_of(grammar: Grammar, shape: Shape, ending: Ending) -> Bool {
  is_own_shape(shape, ending) or (grammar.shapes.has(shape) and shape.ending == ending.name)
}

pub spec fn is_own_shape(shape: Shape, ending: Ending) -> Bool {
  shape.ending == ending.name and shape.letters == ending.letters and shape.condition is :otherwise
}

pub spec fn line_fits(vowels: Vowels, line: Shape, ending: Ending, stem: Str) -> Bool {
  line.ending == ending.name and meets(vowels, stem, line.condition)
}

pub spec fn meets(vowels: Vowels, stem: Str, condition: Condition) -> Bool {
  letters = stem.char_list()
  last = letters.size - 1
  ends_in_two_vowels = last >= 1 and vowels.has(letters[last - 1]) and vowels.has(letters[last])
  match condition {
    :one_syllable => vowels_stand_together(vowels, letters)
    :long_vowel => ends_in_two_vowels and letters[last - 1] == letters[last]
    :two_vowels => ends_in_two_vowels
    :ends(groups) => any group in groups { stem.ends_with(group) }
    :otherwise => true
  }
}

// Whatever is between two vowels is a vowel too.
pub spec fn vowels_stand_together(vowels: Vowels, letters: [Char]) -> Bool {
  every from in 0..letters.size {
    every to in from..letters.size {
      if vowels.has(letters[from]) and vowels.has(letters[to]) {
        every at in from..to { vowels.has(letters[at]) }
      }
    }
  }
}
