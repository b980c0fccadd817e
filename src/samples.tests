// Helpers for tests that use the built-in stock.
import ./inflection { Question }
import ./stock { Stock }
import ./stock_text

pub const sample: Stock = stock_text.parse(stock_text.built_in()) catch _ { panic("it loads") }

const older_bytes: [u8] = embed "../test/older_stock.txt"

// The built-in stock as it was before shapes, which is what a learner may have saved.
pub const older_text: Text = older_bytes.utf8() else panic("it's UTF-8")
pub const older: Stock = stock_text.parse(older_text) catch _ { panic("it loads") }

// Returns the built-in stock with these lines added.
pub fn sample_with(lines: Str) -> Stock { stock_text.parse(stock_text.built_in() + lines) }

pub const newspaper = "noun sanomalehti | newspaper | stem sanomalehte | front"

pub fn ask(word: Str, ending_name: Str, from: Stock = sample) -> Question {
  Question {
    noun: from.nouns.first_where(noun => noun.word == word) else panic("no noun {word}"),
    ending: from.grammar.endings.first_where(ending => ending.name == ending_name)
      else panic("no ending {ending_name}"),
  }
}
