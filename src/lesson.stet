// What the learner is shown once they've answered. It all comes from the drill that marked the
// answer, so that it can't be about some other question or stock.
import extra/tui { Run }
import ./drill { Drill }
import ./inflection { attempt, inflect }
import ./marks { Finding }
import ./palette { paint, spelled }
import ./slips { Check }
import ./walkthrough { Step }

pub fn right_word(drill: Drill) -> List<Run> {
  claim if drill.outcome is some(outcome) {
    (outcome.verdict is :right) == (outcome.answer == spelled(result))
  }

  claim spelled(result) == inflect(drill.stock.grammar, drill.question).spelling()

  paint(inflect(drill.stock.grammar, drill.question))
}

pub fn steps(drill: Drill) -> List<Step> {
  // The word that's built is the one that the answer was marked against.
  claim result.last() is some(last) and spelled(last.word) == spelled(right_word(drill))

  walkthrough.steps(drill.stock.grammar, drill.question)
}

// Returns the ✓ and ✗ lines.
pub fn findings(drill: Drill) -> List<Finding> {
  claim match drill.outcome?.verdict {
    some(:right) => every line in result { line.fault is none }
    some(:unexplained) | none => result.is_empty()
    // The checks that are marked ✗, and no others, reproduce the answer letter for letter.
    some(:slipped(slips)) => drill.outcome?.answer
        == attempt(drill.stock.grammar, drill.question, slips).word()
      and every line in result { (line.fault is not none) == slips.has(line.check) }
      and every check: Check {
        if slips.has(check) {
          any line in result { line.check == check }
        }
      }
  }

  verdict = drill.outcome?.verdict else return []
  if verdict is :unexplained { return [] }
  marks.findings(drill.stock.grammar, drill.question, verdict.slips())
}
