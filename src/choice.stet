// The endings that the learner chose to drill.
import ./stock { Ending, Grammar }

// The names are kept apart from the stock, so that an ending that's deleted and put back counts
// again. There are none if the learner didn't choose.
pub data Choice { names: List<Text> = [] }

pub fn Choice.has(self, ending: Ending) -> Bool { @names.has(ending.name) }

// Returns the chosen endings that the stock has now, in its order.
pub fn Choice.names_in(self, grammar: Grammar) -> List<Text> {
  grammar.endings.filter(ending => @has(ending)).map(ending => ending.name)
}
