// The endings that the learner chose to drill.
import unicode
import ./stock { Ending, Grammar }

// The names are kept apart from the stock, so that an ending that's deleted and put back counts
// again. There are none if the learner didn't choose.
pub data Choice { names: List<Text> = [] }

pub fn Choice.has(self, ending: Ending) -> Bool { @names.has(ending.name) }

// Returns the chosen endings that the stock has now, in its order.
pub fn Choice.names_in(self, grammar: Grammar) -> List<Text> {
  grammar.endings.filter(ending => @has(ending)).map(ending => ending.name)
}

pub data Invalid { message: Text }

// Each list has one or more of the stock's ending names, with commas between them.
pub fn parse(lists: [Text], grammar: Grammar) -> Choice {
  claim if succeeds {
    every name in result.names {
      any ending in grammar.endings { ending.name == name }
    }
  }

  claim if lists.is_empty() { succeeds and result.names.is_empty() }

  // A stock's names have been normalized in the same way.
  names = lists.flat_map(list => list.split(',').map(name => unicode.nfc(name)))
  known = grammar.endings.map(ending => ending.name)
  if names.first_where(name => not known.has(name)) is some(name) {
    problem: Text = if name == "" { "a name is empty" } else { "\"{name}\" isn't an ending" }
    fail Invalid { message: "{problem}. The stock's endings are {known.join(", ")}" }
  }

  Choice { names }
}
