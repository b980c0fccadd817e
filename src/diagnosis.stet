// Marks an answer. A wrong one is explained by building the word again with every combination of
// slips, and seeing which of those come out exactly as it was typed.
import unicode
import ./inflection { Question, attempt, change_for, fitting_changes, inflect }
import ./slips { ConsonantSlip, EndingSlip, Slips }
import ./stock { Grammar }

pub type Verdict = right | slipped(Slips) | unexplained

// Capitals, spaces around the word and how a keyboard encodes ä aren't part of an answer.
pub fn normalize(typed: Str) -> Text { unicode.nfc(unicode.lower(unicode.trim(typed))) }

pub fn diagnose(grammar: Grammar, question: Question, answer: Str) -> Verdict {
  if answer == inflect(grammar, question).word() { return :right }

  matching = possible_slips(grammar, question)
    .filter(slips => attempt(grammar, question, slips).word() == answer)
  simplest = matching.min_by(slips => slips.count()) else return :unexplained
  :slipped(simplest)
}

// Each slip comes before its absence, so the order of these loops is the order that breaks ties.
fn possible_slips(grammar: Grammar, question: Question) -> List<Slips> {
  endings = ending_slips(grammar, question)
  changes = consonant_slips(grammar, question)
  var all = List<Slips>()
  for overlooks_exception in [true, false] {
    for ending in endings {
      for skips_stem in [true, false] {
        for consonants in changes {
          for swaps_vowels in [true, false] {
            all.push(Slips { overlooks_exception, skips_stem, ending, consonants, swaps_vowels })
          }
        }
      }
    }
  }

  all
}

fn ending_slips(grammar: Grammar, question: Question) -> List<EndingSlip?> {
  var found: List<EndingSlip?> = [:left_off]
  for ending in grammar.endings {
    if ending != question.ending { found.push(:other(ending)) }
  }

  found + [none]
}

fn consonant_slips(grammar: Grammar, question: Question) -> List<ConsonantSlip?> {
  due = change_for(grammar, question.noun.stem)
  var found: List<ConsonantSlip?> = [:skipped, :unneeded]
  for change in fitting_changes(grammar, question.noun.stem) {
    if change != due { found.push(:other(change)) }
  }

  found + [none]
}
