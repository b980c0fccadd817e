// What's promised of the next question. Claims are stated in these terms, and the program never
// runs them. `previous` is the noun that was just asked, and `rules` have the latest miss first.
import ./choice { Choice }
import ./inflection { Question }
import ./rules { Rule, exercises }
import ./stock { Grammar, Stock }

pub spec fn is_from_stock(question: Question, stock: Stock) -> Bool {
  stock.grammar.endings.has(question.ending)
    and any noun in stock.nouns { identical(noun, question.noun) }
}

// The question has another noun if the stock does, and no question with another noun would be
// better practice for these rules.
pub spec fn follows_up(stock: Stock, asked: Question, previous: Str, rules: [Rule]) -> Bool {
  every noun in stock.nouns {
    every ending in stock.grammar.endings {
      if noun.word != previous {
        asked.noun.word != previous
          and puts_latest_first(stock.grammar, asked, Question { noun, ending }, rules)
      }
    }
  }
}

// A rule that the rival exercises is left out only for an earlier one on the list, which the rival
// doesn't. So if the rival exercises the first rule, or all of them, then so does `asked`.
pub spec fn puts_latest_first(
  grammar: Grammar,
  asked: Question,
  rival: Question,
  rules: [Rule],
) -> Bool {
  opaque
  every at, rule in rules {
    if exercises(grammar, rival, rule) and not exercises(grammar, asked, rule) {
      exercises_an_extra_rule(grammar, asked, rival, rules[..at])
    }
  }
}

// `asked` exercises one of these rules that the rival doesn't.
pub spec fn exercises_an_extra_rule(
  grammar: Grammar,
  asked: Question,
  rival: Question,
  rules: [Rule],
) -> Bool {
  any rule in rules {
    exercises(grammar, asked, rule) and not exercises(grammar, rival, rule)
  }
}

// An ending that wasn't chosen is only asked on another noun, and only if each chosen question with
// another noun would leave out some rule that this one exercises.
pub spec fn leaves_choice_only_to_practice(
  stock: Stock,
  asked: Question,
  previous: Str,
  rules: [Rule],
  choice: Choice,
) -> Bool {
  every noun in stock.nouns {
    every ending in stock.grammar.endings {
      if choice.names.has(ending.name) and not choice.names.has(asked.ending.name) {
        asked.noun.word != previous
          and (noun.word == previous
            or exercises_an_extra_rule(stock.grammar, asked, Question { noun, ending }, rules))
      }
    }
  }
}

// What's best for the whole list to practice is best for the rules at its front.
pub proof fn front_of_list_goes_first(grammar: Grammar, rules: [Rule], front: [Rule]) {
  require front.size <= rules.size and every at, rule in front { rules[at] == rule }
  claim every asked: Question {
    every rival: Question {
      if puts_latest_first(grammar, asked, rival, rules) {
        puts_latest_first(grammar, asked, rival, front)
      }
    }
  }
}
