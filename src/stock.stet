// The nouns and rules that words are built from.

// In an ending, this letter repeats the stem's last vowel.
pub const echo_letter = 'V'

pub type Side = back | front

// In an ending, `letter` stands for whichever of the two vowels matches the word.
pub data VowelPair { letter: Char, back: Char, front: Char }

pub data Vowels { pairs: List<VowelPair> = [], neutral: List<Char> = [] }

// Consonants that weaken just before a stem's last vowel.
pub data Change { strong: Text, weak: Text }

// Whether an ending goes on the stem with its consonants changed, or as they are.
pub type Grade = weak | strong

// `meaning` has an underscore where the noun goes, as in "in the _".
pub data Ending { name: Text, letters: Text, grade: Grade, meaning: Text }

// What a stem has to be like to take a shape. `otherwise` is for an ending's own letters.
pub type Condition = one_syllable | long_vowel | two_vowels | ends(List<Text>) | otherwise

// One way to spell the ending that's named `ending`.
pub data Shape { ending: Text, letters: Text, condition: Condition }

pub data Noun {
  word: Text,
  meaning: Text,
  stem: Text,
  // It takes front vowels whatever its letters, as a compound such as sanomalehti does.
  is_front: Bool = false,
  // An exception to the consonant changes: the stem to use before every weak ending.
  weak_stem: Text? = none,
  // Exceptions to every rule: whole words, by the name of their ending.
  listed_forms: Map<Text, Text> = Map(),
}

pub data Grammar {
  vowels: Vowels = Vowels {},
  changes: List<Change> = [],
  endings: List<Ending> = [],
  // The shape lines of every ending, in the order that they're tried.
  shapes: List<Shape> = [],
}

pub data Stock { grammar: Grammar, nouns: List<Noun> }
  where nouns.size > 0 and grammar.endings.size > 0

pub fn Ending.own_shape(self) -> Shape {
  Shape { ending: @name, letters: @letters, condition: :otherwise }
}

// Returns the ending's shapes in the order that they're tried, so its own letters come last.
pub fn Grammar.shapes_of(self, ending: Ending) -> List<Shape> {
  @shapes.filter(shape => shape.ending == ending.name) + [ending.own_shape()]
}

pub fn Grammar.has_shape_lines(self, ending: Ending) -> Bool {
  @shapes.any(shape => shape.ending == ending.name)
}

pub fn VowelPair.on(self, side: Side) -> Char {
  if side is :back { @back } else { @front }
}

// Returns none for a neutral vowel or a consonant.
pub fn Vowels.side_of(self, letter: Char) -> Side? {
  if @pairs.any(pair => pair.back == letter) { return :back }
  if @pairs.any(pair => pair.front == letter) { return :front }
  none
}

pub fn Vowels.has(self, letter: Char) -> Bool {
  @neutral.has(letter) or @side_of(letter) is not none
}

pub fn Vowels.pair_for(self, capital: Char) -> VowelPair? {
  @pairs.first_where(pair => pair.letter == capital)
}

pub fn Vowels.has_pair_in(self, shape: Shape) -> Bool {
  shape.letters.chars.any(letter => @pair_for(letter) is not none)
}

// Returns the other vowel of a pair. A neutral vowel is its own opposite.
pub fn Vowels.opposite(self, vowel: Char) -> Char {
  for pair in @pairs {
    if vowel == pair.back { return pair.front }
    if vowel == pair.front { return pair.back }
  }

  vowel
}
