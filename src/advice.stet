// Says what the right word needs. That isn't always the rule that a slip broke, since an exception
// may override it, or the learner may have broken it on a wrong stem or before a wrong ending.
import ./inflection { Question, has_exception, inflect }
import ./rulebook { changed, has_vowel_to_match, with_ending, with_vowels }
import ./slips { Check }
import ./stock { Change, Grammar, Shape, Side, Vowels, echo_letter }

pub type Advice =
  | listed_word(Text)
  | listed_stem(Text)
  | stem(Text)
  | ending(Shape)
  | shape(Shape)
  | change(Change)
  | no_change
  | side(Side)
  | echo

// Returns none if the right word has no exception, or no vowel to match.
pub fn advice_for(grammar: Grammar, question: Question, check: Check) -> Advice? {
  // A listed word overrides every rule, so it's the only advice.
  claim if question.noun.listed_forms.get(question.ending.name) is some(listed) {
    result == :listed_word(listed)
  }

  claim if inflect(grammar, question) returns form
      and form.word() returns word
      and form is :built(right)
      and right.stem.text() returns stem
      and result is some(advice) {
    leads_to(word, stem, right.shape, grammar.vowels, question, advice)
  }

  claim if question.noun.is_front { result != :side(:back) }

  claim if result is none {
    (check is :exception and not has_exception(question))
      or (check is :vowels
        and inflect(grammar, question) is :built(right)
        and not has_vowel_to_match(grammar.vowels, right.shape))
  }

  Question { noun, ending } = question
  form = inflect(grammar, question)
  :built(built) = form else return :listed_word(form.word())
  match check {
    :exception | :stem | :consonants if built.stem is :listed(stem) => :listed_stem(stem)
    :exception => none
    :stem => :stem(noun.stem)
    :ending => :ending(built.shape)
    :shape => :shape(built.shape)
    :consonants if ending.grade is :weak and built.change is some(change) => :change(change)
    :consonants => :no_change
    :vowels if grammar.vowels.has_pair_in(built.shape) => :side(built.harmony.side)
    :vowels if built.shape.letters.chars.has(echo_letter) => :echo
    :vowels => none
  }
}

// Says whether a learner who follows this advice, and gets the rest right, types `word`. Its stem,
// after any consonant change, is `stem`, and its ending has `shape`.
spec fn leads_to(
  word: Str,
  stem: Str,
  shape: Shape,
  vowels: Vowels,
  question: Question,
  advice: Advice,
) -> Bool {
  noun = question.noun
  match advice {
    :listed_word(listed) => word == listed
    :listed_stem(listed) => word == with_ending(vowels, noun, listed, shape.letters)
    :stem(base) => base == noun.stem and not has_exception(question)
    :ending(advised) | :shape(advised) =>
      advised == shape and word == with_ending(vowels, noun, stem, advised.letters)
    :change(change) =>
      stem == changed(noun.stem, change) and word == with_ending(vowels, noun, stem, shape.letters)
    :no_change => word == with_ending(vowels, noun, noun.stem, shape.letters)
    :side(side) => word == with_vowels(vowels, stem, shape.letters, side)
    :echo => shape.letters.char_list().has(echo_letter)
  }
}
