// The endings that the learner chose to drill.
import ./stock { Ending }

// The names are kept apart from the stock, so that an ending that's deleted and put back counts
// again. There are none if the learner didn't choose.
pub data Choice { names: List<Text> = [] }

pub fn Choice.has(self, ending: Ending) -> Bool { @names.has(ending.name) }
