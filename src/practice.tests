import ./diagnosis { diagnose }
import ./samples { ask, sample }
import ./stock { Change }
import ./stock_text

fn Practice.answer(edit self, word: Str, ending_name: Str, typed: Str) {
  question = ask(word, ending_name)
  @record(sample.grammar, question, diagnose(sample.grammar, question, typed))
}

test "a missed change brings other nouns that have it, before weak endings" (seed: Int) {
  var practice = Practice.new(seed)
  practice.answer("silta", "adessive", "siltalla")
  first = practice.next_question(sample, "silta")
  expect ["pelto", "kulta"].has(first.noun.word) and first.ending.grade == :weak
}

test "a missed shape brings another noun that takes it by the same line" (seed: Int) {
  (word, typed, others) = each(
    ("maa", "maaan", "puu tie yö"),
    ("maa", "maaseen", "puu tie yö"),
    ("kesäyö", "kesäyöön", "kotityö"),
  )
  var practice = Practice.new(seed)
  practice.answer(word, "illative", typed)
  next = practice.next_question(sample, word)
  expect others.words().has(next.noun.word) and next.ending.name == "illative"
}

test "two rules that were missed together are practiced together" (seed: Int) {
  var practice = Practice.new(seed)
  practice.answer("kukka", "inessive", "kukkassä")
  next = practice.next_question(sample, "kukka")
  expect ["laukku", "kirkko"].has(next.noun.word)
  expect ["inessive", "elative", "adessive", "ablative"].has(next.ending.name)
}

test "the latest miss comes first, and the one before it waits" {
  var practice = Practice.new(1)
  practice.answer("silta", "adessive", "siltalla")
  practice.answer("kampa", "adessive", "kampalla")
  expect ["rumpu", "lampi"].has(practice.next_question(sample, "kampa").noun.word)
  practice.answer("rumpu", "genitive", "rummun")
  practice.answer("lampi", "genitive", "lammen")
  expect ["silta", "pelto", "kulta"].has(practice.next_question(sample, "lampi").noun.word)
}

test "a rule is cleared by two right answers that use it, and a new miss starts it again" {
  var practice = Practice.new(1)
  practice.answer("silta", "adessive", "siltalla")
  practice.answer("pelto", "adessive", "pellolla")
  practice.answer("kulta", "adessive", "kultalla")
  practice.answer("pelto", "adessive", "pellolla")
  practice.answer("talo", "adessive", "talolla")
  practice.answer("silta", "illative", "siltaan")
  practice.answer("silta", "adessive", "no idea")
  expect practice.weaknesses
    == [Weakness { rule: :change(Change { strong: "lt", weak: "ll" }), right_answers: 1 }]
  practice.answer("kulta", "adessive", "kullalla")
  expect practice.rules() == []
}

test "with nothing missed, every noun comes up before any is repeated" {
  var practice = Practice.new(each(1, 2)), seen = Set<Text>(), previous = ""
  for _ in sample.nouns {
    previous = practice.next_question(sample, previous).noun.word
    seen.add(previous)
  }

  expect seen.size == sample.nouns.size
}

test "a stock of one noun repeats it, and drops a rule that it can't exercise" {
  single = stock_text.parse("neutral e\nending genitive | n | weak | of _\nnoun nalle | teddy")
  var practice = Practice.new(1)
  practice.answer("silta", "adessive", "siltalla")
  expect practice.next_question(single, "nalle").noun.word == "nalle"
  expect practice.rules() == []
}
