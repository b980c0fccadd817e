// Says what the right word needs. That isn't always the rule that a slip broke, since an exception
// may override it, or the learner may have broken it on a wrong stem or before a wrong ending.
import ./inflection { Question, inflect }
import ./slips { Check }
import ./stock { Change, Ending, Grammar, Side, echo_letter }

pub type Advice =
  | listed_word(Text)
  | listed_stem(Text)
  | stem(Text)
  | ending(Ending)
  | change(Change)
  | no_change
  | side(Side)
  | echo

// Returns none if the right word has no exception, or no vowel to match.
pub fn advice_for(grammar: Grammar, question: Question, check: Check) -> Advice? {
  Question { noun, ending } = question
  form = inflect(grammar, question)
  :built(built) = form else return :listed_word(form.word())
  match check {
    :exception | :stem | :consonants if built.stem is :listed(stem) => :listed_stem(stem)
    :exception => none
    :stem => :stem(noun.stem)
    :ending => :ending(ending)
    :consonants if ending.grade is :weak and built.change is some(change) => :change(change)
    :consonants => :no_change
    :vowels if grammar.vowels.has_pair_in(ending) => :side(built.harmony.side)
    :vowels if ending.letters.chars.has(echo_letter) => :echo
    :vowels => none
  }
}
