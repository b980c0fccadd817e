// The ways in which a learner can skip or misapply the rules.
import ./stock { Change, Ending, Shape }

// The parts of an answer that are checked separately.
pub type Check = exception | stem | ending | shape | consonants | vowels

// A learner may overlook a noun's listed word, and still know its listed weak stem.
pub type Overlooked = exceptions | listed_word

// `other` uses another ending as its own rules say. `on_asked_stem` puts it on the consonants that
// the asked ending calls for, so those can't be wrong.
pub type EndingSlip = left_off | other(Ending) | on_asked_stem(Ending)

// `unneeded` uses the weak stem before a strong ending. `other` makes a change that fits but isn't
// due, because a longer one should beat it or the ending is strong.
pub type ConsonantSlip = skipped | unneeded | other(Change)

// The default has no slips, and so gives the right answer.
pub data Slips {
  overlooks: Overlooked? = none,
  skips_stem: Bool = false,
  ending: EndingSlip? = none,
  // A shape that the stem doesn't take. If it's another ending's, it's part of that one slip.
  shape: Shape? = none,
  consonants: ConsonantSlip? = none,
  swaps_vowels: Bool = false,
}

pub fn Slips.has(self, check: Check) -> Bool {
  match check {
    :exception => @overlooks is not none
    :stem => @skips_stem
    :ending => @ending is not none
    :shape => @shape is not none and @ending is none
    :consonants => @consonants is not none
    :vowels => @swaps_vowels
  }
}

// Returns the ending that was used in place of the asked one.
pub fn Slips.other_ending(self) -> Ending? {
  some(:other(ending) | :on_asked_stem(ending)) = @ending else return none
  ending
}

pub fn Slips.count(self) -> Int { Check.all.count(check => @has(check)) }

pub spec fn Slips.without(self, check: Check) -> Slips {
  match check {
    :exception => Slips { ..self, overlooks: none }
    :stem => Slips { ..self, skips_stem: false }
    :ending => if @ending is none { self } else { Slips { ..self, ending: none, shape: none } }
    :shape => if @ending is none { Slips { ..self, shape: none } } else { self }
    :consonants => Slips { ..self, consonants: none }
    :vowels => Slips { ..self, swaps_vowels: false }
  }
}
