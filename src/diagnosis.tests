import random
import ./made_up { all_questions, made_up_stock, pick }
import ./model
import ./rules
import ./samples { ask, older, sample }
import ./stock { Change, Ending, Stock }

fn verdict(word: Str, ending_name: Str, typed: Str, from: Stock = sample) -> Verdict {
  diagnose(from.grammar, ask(word, ending_name, from), normalize(typed))
}

fn ending_of(name: Str) -> EndingSlip { :other(ask("talo", name).ending) }

test "the right word is right, however it's typed" {
  expect verdict("pöytä", "inessive", each("pöydässä", " PÖYDÄSSÄ ", "po\u{308}ydässa\u{308}"))
    == :right
}

test "any character that shows nothing is ignored, at any place in an answer" {
  letters = " PO\u{308}ydässä ".char_list()
  for code in 0..0x110000 {
    hidden = Char.of(u32(code)) else continue
    if not unicode.is_default_ignorable(hidden) { continue }
    for at in 0..=letters.size {
      expect normalize(Text.from_chars(letters[..at] + [hidden] + letters[at..])) == "pöydässä"
    }
  }
}

test "one slip is named" {
  t_to_d = Change { strong: "t", weak: "d" }
  (word, ending, typed, slips) = each(
    ("pöytä", "inessive", "pöydässa", Slips { swaps_vowels: true }),
    ("peili", "adessive", "peililla", Slips { swaps_vowels: true }),
    ("kylä", "illative", "kyläan", Slips { swaps_vowels: true }),
    ("pöytä", "inessive", "pöytässä", Slips { consonants: :skipped }),
    ("katu", "illative", "kaduun", Slips { consonants: :unneeded }),
    ("ranta", "adessive", "randalla", Slips { consonants: :other(t_to_d) }),
    ("posti", "inessive", "posdissa", Slips { consonants: :other(t_to_d) }),
    ("katu", "inessive", "kadulla", Slips { ending: ending_of("adessive") }),
    ("katu", "inessive", "katuun", Slips { ending: ending_of("illative") }),
    ("maa", "inessive", "maahan", Slips { ending: ending_of("illative") }),
    ("maa", "illative", "maa", Slips { ending: :left_off }),
    ("käsi", "inessive", "käsissä", Slips { skips_stem: true }),
    ("auto", "inessive", "audossa", Slips { overlooks: :exceptions }),
    ("käsi", "partitive", "käteä", Slips { overlooks: :exceptions }),
    ("maa", "illative", "maahän", Slips { swaps_vowels: true }),
    ("tie", "partitive", "tieta", Slips { swaps_vowels: true }),
    ("katu", "partitive", "kadua", Slips { consonants: :unneeded }),
    ("huone", "illative", "huoneseen", Slips { skips_stem: true }),
    ("huone", "illative", "huoneen", Slips { ending: ending_of("genitive") }),
    ("aika", "inessive", "aikassa", Slips { consonants: :skipped }),
    ("aika", "inessive", "ajassä", Slips { swaps_vowels: true }),
  )
  expect verdict(word, ending, typed) == :slipped(slips)
}

test "the ending, vowels and consonants are each checked by themselves" {
  expect verdict("pöytä", "inessive", "pöytässa")
    == :slipped(Slips { consonants: :skipped, swaps_vowels: true })
  expect verdict("pöytä", "inessive", "pöytälla")
    == :slipped(Slips { ending: ending_of("adessive"), consonants: :skipped, swaps_vowels: true })
}

test "an answer that's one letter away from a slip blames nothing" {
  expect verdict("pöytä", "inessive", each("poydassa", "pöytäsä", "pöydässää", "böydässa", ""))
    == :unexplained
  expect verdict("maa", "illative", "maahin") == :unexplained
  expect verdict("maa", "illative", "maahän", older) == :unexplained
}

test "of two slips that spell the same word, the exception is blamed before the ending" {
  // With no exception, tie + Vn is also what this ending gives.
  expect verdict("tie", "illative", "tieen", older) == :slipped(Slips { overlooks: :exceptions })
  var grammar = older.grammar
  grammar.endings.push(Ending { name: "made-up", letters: "en", grade: :weak, meaning: "_" })
  expect diagnose(grammar, ask("tie", "illative", older), "tieen")
    == :slipped(Slips { overlooks: :exceptions })
}

test "of two slips that spell the same word, the ending is blamed before the shape" {
  var grammar = sample.grammar
  grammar.shapes.push(Shape { ending: "inessive", letters: "llA", condition: :long_vowel })
  expect diagnose(grammar, ask("talo", "inessive"), "talolla")
    == :slipped(Slips { ending: ending_of("adessive") })
}

test "of two slips that spell the same word, the shape is blamed before the vowels" {
  var grammar = sample.grammar
  shape = Shape { ending: "inessive", letters: "ssä", condition: :long_vowel }
  grammar.shapes.push(shape)
  expect diagnose(grammar, ask("talo", "inessive"), "talossä") == :slipped(Slips { shape })
}

test "any slips are explained by no more than were made" (noun: u8, ending: u8, seed: Int) {
  question = Question {
    noun: sample.nouns[noun % sample.nouns.size],
    ending: sample.grammar.endings[ending % sample.grammar.endings.size],
  }

  var rng = random.new(seed)
  made = pick(edit rng, possible_slips(sample.grammar, question))
  typed = attempt(sample.grammar, question, made).word()
  match diagnose(sample.grammar, question, typed) {
    :right => expect typed == inflect(sample.grammar, question).word()
    :slipped(blamed) => expect attempt(sample.grammar, question, blamed).word() == typed
      and 1 <= blamed.count() <= made.count()
    :unexplained => expect false
  }

  // Otherwise a check could be marked as passed, though it's part of the explanation.
  if diagnose(sample.grammar, question, typed) is :slipped(blamed) {
    expect rules.missed(sample.grammar, question, blamed).size == blamed.count()
  }
}

fn expect_blame_as_modeled(grammar: Grammar, question: Question, edit rng: random.Rng) {
  right = model.right_word(grammar, question)
  expect diagnose(grammar, question, right) == :right

  // A word with a letter added or dropped is sometimes another mistake, and usually none.
  mistakes = model.mistaken_words(grammar, question)
  near = pick(edit rng, mistakes + [right])
  for answer in mistakes + ["{near}n", near.first_bytes(near.size - 1)] {
    explanations = model.explanations(grammar, question, answer)
    match diagnose(grammar, question, answer) {
      :right => expect answer == right
      :slipped(blamed) => {
        expect explanations.has(blamed)
        missed = rules.missed(grammar, question, blamed)
        expect missed == model.broken_rules(grammar, question, blamed)
        expect missed.all(rule => missed.count(other => other == rule) == 1)
      }
      :unexplained => expect explanations == []
    }
  }
}

test "the slips and rules that are blamed agree with a plain model, on any stock" (seed: Int) {
  set_time_limit(120s)
  stock = made_up_stock(seed)
  var rng = random.new(seed)
  for question in all_questions(stock) {
    expect_blame_as_modeled(stock.grammar, question, edit rng)
  }
}

// Returns each stem that a learner might put an ending on, whether or not the rules call for it.
fn stems_of(grammar: Grammar, noun: Noun) -> List<Text> {
  var stems = List<Text>()
  for base in [noun.word, noun.stem] {
    stems.push(base)
    stems += model.changes_for(grammar, base).map(change => model.changed(base, change))
  }

  if noun.weak_stem is some(listed) { stems.push(listed) }
  Set.of(stems).keys()
}

// This puts words together without listing slips, so it can't share a gap in the program's list.
test "any of a noun's stems with any shape of any ending is explained, on any stock" (seed: Int) {
  stock = made_up_stock(seed)
  grammar = stock.grammar
  all_letters =
    grammar.endings.map(ending => ending.letters) + grammar.shapes.map(shape => shape.letters)
  for question in all_questions(stock) {
    for stem in stems_of(grammar, question.noun) {
      for letters in all_letters + [""] {
        answer = model.with_ending(grammar.vowels, question.noun, stem, letters)
        expect diagnose(grammar, question, answer) != :unexplained
      }
    }
  }
}

// This too builds its answers from their parts. Another single slip may spell the same word, and
// only an exception or the stem comes before the ending.
test "the right word's stem with any shape of another ending is one slip, on any stock" (
  seed: Int,
) {
  stock = made_up_stock(seed)
  grammar = stock.grammar
  for question in all_questions(stock) {
    stem = model.asked_stem(grammar, question)
    others = grammar.endings.filter(ending => ending != question.ending)
    for shape in others.flat_map(ending => model.shapes_of(grammar, ending)) {
      answer = model.with_ending(grammar.vowels, question.noun, stem, shape.letters)
      if answer == model.right_word(grammar, question) { continue }
      blamed = diagnose(grammar, question, answer).slips()
      if question.noun.listed_forms.has(shape.ending) {
        // The word that's listed for that ending was overlooked as well.
        expect 1 <= blamed.count() <= 2 and not (blamed.has(:ending) and blamed.has(:consonants))
      } else {
        expect blamed.count() == 1 and not blamed.has(:consonants) and not blamed.has(:vowels)
      }
    }
  }
}
