// Chooses which of an ending's shapes a stem takes.
import ./rulebook
import ./stock { Condition, Ending, Grammar, Shape, Vowels }

// `stem` is the noun's stem, before any consonant change or listed weak stem.
pub fn shape_for(grammar: Grammar, ending: Ending, stem: Str) -> Shape {
  claim rulebook.is_first_fit(grammar, result, ending, stem)

  grammar.shapes.first_where(
    line => line.ending == ending.name and meets(grammar.vowels, stem, line.condition)
  ) else ending.own_shape()
}

// Returns the ending's shapes whose letters aren't the ones that this stem takes.
pub fn wrong_shapes(grammar: Grammar, ending: Ending, stem: Str) -> List<Shape> {
  claim every shape: Shape {
    result.has(shape) == is_wrong_shape(grammar, shape, ending, stem)
  }

  right = shape_for(grammar, ending, stem)
  grammar.shapes_of(ending).filter(shape => shape.letters != right.letters)
}

pub spec fn is_wrong_shape(grammar: Grammar, shape: Shape, ending: Ending, stem: Str) -> Bool {
  rulebook.is_shape_of(grammar, shape, ending)
    and shape.letters != shape_for(grammar, ending, stem).letters
}

fn meets(vowels: Vowels, stem: Str, condition: Condition) -> Bool {
  claim result == rulebook.meets(vowels, stem, condition)

  match condition {
    :one_syllable => is_one_syllable(vowels, stem.char_list())
    :long_vowel => stem.char_list() is [.., first, second] and vowels.has(first) and first == second
    :two_vowels =>
      stem.char_list() is [.., first, second] and vowels.has(first) and vowels.has(second)
    :ends(groups) => groups.any(group => stem.ends_with(group))
    :otherwise => true
  }
}

fn is_one_syllable(vowels: Vowels, letters: [Char]) -> Bool {
  claim result == rulebook.vowels_stand_together(vowels, letters)

  first = letters.find_where(letter => vowels.has(letter)) else return true
  last = letters.find_last_where(letter => vowels.has(letter)) else panic("there's a vowel")
  letters[first..last].all(letter => vowels.has(letter))
}
