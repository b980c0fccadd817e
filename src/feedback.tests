import ./diagnosis { diagnose }
import ./inflection { inflect }
import ./made_up { all_questions, made_up_stock }
import ./marks { Finding, findings }
import ./model
import ./samples { ask, newspaper, older, sample, sample_with }
import ./stock { Change, Noun, Stock }
import ./stock_text

// Returns none for a ✓.
fn sentence(grammar: Grammar, question: Question, slips: Slips, finding: Finding) -> Text? {
  describe(grammar, question, slips, finding.check, try finding.fault)
}

fn report(word: Str, ending_name: Str, typed: Str, from: Stock = sample) -> Text {
  question = ask(word, ending_name, from)
  slips = match diagnose(from.grammar, question, typed) {
    :right => Slips {}
    :slipped(made) => made
    :unexplained => return "unexplained"
  }

  findings(from.grammar, question, slips)
    .map(
      finding => sentence(from.grammar, question, slips, finding) else "{finding.check.name} ok."
    )
    .join(" ")
}

test "a right answer passes the checks that were at stake" {
  expect report("katu", "inessive", "kadussa") == "ending ok. consonants ok. vowels ok."
  expect report("talo", "allative", "talolle") == "ending ok."
  expect report("ovi", "genitive", "oven") == "stem ok. ending ok."
  expect report("aika", "genitive", "ajan") == "exception ok. ending ok."
  expect report("maa", "illative", "maahan", older) == "exception ok."
  expect report("käsi", "partitive", "kättä") == "exception ok."
}

test "each slip is described, beside the checks that passed" {
  (word, ending, typed, expected) = each(
    (
      "katu",
      "inessive",
      "katussa",
      "ending ok. You kept t, but a weak ending needs t → d. vowels ok.",
    ),
    ("jalka", "genitive", "jalkan", "ending ok. You kept k, but a weak ending needs k → nothing."),
    (
      "posti",
      "genitive",
      "posdin",
      "ending ok. You used t → d, but the longer rule wins: st stays.",
    ),
    (
      "katu",
      "essive",
      "kaduna",
      "ending ok. You weakened the stem, but -nA leaves it strong. vowels ok.",
    ),
    (
      "kylä",
      "elative",
      "kylästa",
      "ending ok. You used back vowels, but this word takes front ones.",
    ),
    (
      "kylä",
      "illative",
      "kyläan",
      "ending ok. shape ok. You changed the vowel that -Vn should repeat.",
    ),
    ("talo", "inessive", "talolla", "You used -llA, “on the house”. This needs -ssA. vowels ok."),
    ("talo", "inessive", "talo", "You left off -ssA."),
    ("ovi", "genitive", "ovin", "You built on ovi, but endings go on its stem, ove-. ending ok."),
    (
      "aika",
      "genitive",
      "aikan",
      "ending ok. You kept the consonants, but aika has a listed weak stem.",
    ),
    (
      "auto",
      "genitive",
      "audon",
      "You followed the general rules, but auto is a listed exception. ending ok.",
    ),
    (
      "käsi",
      "partitive",
      "käteä",
      "You followed the general rules, but käsi is a listed exception.",
    ),
  )
  expect report(word, ending, typed) == expected
}

test "a noun that's listed as front is marked for its vowels, and not as an exception" {
  back = "You used back vowels, but this word takes front ones."
  (typed, expected) = each(
    ("sanomalehdessä", "consonants ok. vowels ok."),
    ("sanomalehdessa", "consonants ok. {back}"),
    ("sanomalehtessa", "You kept t, but a weak ending needs t → d. {back}"),
  )
  expect report("sanomalehti", "inessive", typed, sample_with(newspaper))
    == "stem ok. ending ok. {expected}"
}

test "front doesn't change the vowel that V repeats" {
  edited = stock_text.parse(stock_text.built_in().replace("| house", "| house | front"))
  expect inflect(edited.grammar, ask("talo", "inessive", edited)).word() == "talossä"
  expect inflect(edited.grammar, ask("talo", "illative", edited)).word() == "taloon"
  expect report("talo", "illative", "taloön", edited)
    == "ending ok. shape ok. You changed the vowel that -Vn should repeat."
}

test "a listed word overrides front, and is overlooked with front vowels" {
  edited =
    sample_with("noun juomavesi | drinking water | front | stem juomavete | partitive juomavettä")
  expect inflect(edited.grammar, ask("juomavesi", "inessive", edited)).word() == "juomavedessä"
  expect report("juomavesi", "partitive", "juomavettä", edited) == "exception ok."
  expect report("juomavesi", "partitive", "juomaveteä", edited)
    == "You followed the general rules, but juomavesi is a listed exception."
}

test "a listed word overrides the general rules in the advice too" {
  needs = "This needs the listed word, huoneeseen."
  expect report("huone", "illative", "huoneen", older) == "You used -n, “of the room”. {needs}"
  expect report("huone", "illative", "huonee", older) == "You left off the ending. {needs}"
  expect report("huone", "illative", "huone", older)
    == "You built on huone. {needs} You left off the ending. {needs}"
  expect report("yö", "illative", "yöön", older)
    == "You followed the general rules, but yö is a listed exception."
}

test "a wrong shape is told from the right one, with the reason" {
  (word, ending, typed, used, needed) = each(
    ("maa", "illative", "maaan", "-Vn", "-hVn, because the stem has one syllable"),
    ("talo", "illative", "talohon", "-hVn", "-Vn, because no other shape fits the stem"),
    ("keittiö", "partitive", "keittiöä", "-A", "-tA, because the stem ends in two vowels"),
    ("kesäyö", "illative", "kesäyöön", "-Vn", "-hVn, because the stem ends in yö"),
  )
  expect report(word, ending, typed)
    == "ending ok. You used {used}. This needs {needed}. vowels ok."
}

test "the vowels are judged against the shape that was typed" {
  needs = "This needs -hVn, because the stem has one syllable."
  expect report("maa", "illative", "maahan") == "ending ok. shape ok. vowels ok."
  expect report("maa", "illative", "maaseen") == "ending ok. You used -seen. {needs}"
  expect report("maa", "illative", "maaän")
    == "ending ok. You used -Vn. {needs} You changed the vowel that -Vn should repeat."
  expect report("tie", "partitive", "tieta")
    == "ending ok. shape ok. You used back vowels, but this word takes front ones."
}

test "the stem decides the shape, even if the answer was built on the word" {
  wrong_stem = "You built on huone, but endings go on its stem, huonee-. ending ok."
  wrong_shape = "You used -hVn. This needs -seen, because the stem ends in a long vowel. vowels ok."
  expect report("huone", "illative", "huoneseen") == "{wrong_stem} shape ok."
  expect report("huone", "illative", "huoneehen") == "stem ok. ending ok. {wrong_shape}"
  expect report("huone", "illative", "huonehen") == "{wrong_stem} {wrong_shape}"
}

test "a shape is blamed together with other slips" {
  expect report("pöytä", "partitive", "pöydätä")
    == "ending ok. You used -tA. This needs -A, because no other shape fits the stem. "
      + "You weakened the stem, but -tA leaves it strong. vowels ok."
  expect report("käsi", "partitive", "kätetä")
    == "You followed the general rules, but käsi is a listed exception. "
      + "You used -tA. This needs the listed word, kättä."
}

test "a sentence names the shape in question" {
  expect report("huone", "illative", "huoneen")
    == "stem ok. You used -n, “of the room”. This needs -seen."
  expect report("maa", "illative", "maa") == "You left off -hVn."
  expect report("tie", "inessive", "tiehen")
    == "You used -hVn, “into the road”. This needs -ssA. vowels ok."
  expect report("tie", "inessive", "tieen")
    == "You used -Vn, “into the road”. This needs -ssA. vowels ok."
}

test "another ending's listed word isn't said to have a shape" {
  expect report("huone", "genitive", "huonetta")
    == "You used the partitive, “some of the room”. This needs -n."
  expect report("maa", "genitive", "maahan", older)
    == "You used -Vn, “into the land”. This needs -n."
}

test "of two endings that spell the answer, the one in its right shape is named" {
  edited = sample_with("shape inessive | n | long vowel")
  expect report("talo", "allative", "talon", edited)
    == "You used -n, “of the house”. This needs -lle."
}

test "a listed weak stem overrides the stem and the changes in the advice too" {
  expect report("jälki", "genitive", "jälkin")
    == "You built on jälki. This needs the listed weak stem, jälje-. ending ok. "
      + "You kept the consonants, but jälki has a listed weak stem."

  edited = sample_with("noun britti | Briton | weak britti")
  expect report("britti", "genitive", "britdin", edited)
    == "You followed the general rules, but britti is a listed exception. ending ok. "
      + "You used t → d, which is wrong for britti + n. This needs the listed weak stem, britti-."
}

test "the consonants that were asked for pass before another ending" {
  expect report("katu", "illative", "katun")
    == "You used -n, “of the street”. This needs -Vn. consonants ok."
  expect report("katu", "genitive", "kaduna")
    == "You used -nA, “as the street”. This needs -n. consonants ok. vowels ok."
  expect report("aika", "inessive", "ajana")
    == "exception ok. You used -nA, “as the time”. This needs -ssA. vowels ok."
}

test "a rule that was broken before a wrong ending isn't advised for the right one" {
  expect report("pöytä", "illative", "pöytässa")
    == "You used -ssA, “in the table”. This needs -Vn. consonants ok. "
      + "You used back vowels, which is wrong for pöytä + ssA. This needs the last vowel repeated."
  expect report("talo", "allative", "talollä")
    == "You used -llA, “on the house”. This needs -lle. "
      + "You used front vowels, which is wrong for talo + llA."
}

test "a rule that was broken on a wrong stem isn't advised for the right one" {
  edited = sample_with("noun sentti | cent | stem sapa")
  wrong_stem = "You built on sentti, but endings go on its stem, sapa-. ending ok."
  expect report("sentti", "genitive", "senttin", edited)
    == "{wrong_stem} You kept tt, which is wrong for sentti + n. This needs p → v."
  expect report("sentti", "essive", "senttina", edited)
    == "{wrong_stem} consonants ok. "
      + "You used back vowels, which is wrong for sentti + nA. This needs back vowels."
}

test "a listed weak stem is neither missed nor passed before a strong ending" {
  (word, typed) = each(("auto", "audona"), ("aika", "aiana"), ("aika", "ajana"))
  expect report(word, "essive", typed)
    == "ending ok. You weakened the stem, but -nA leaves it strong. vowels ok."
}

test "an answer with no ending is judged against the one that was asked for" {
  expect report("katu", "essive", "kadu")
    == "You left off -nA. You weakened the stem, but -nA leaves it strong."
}

// Returns the word that comes of taking a ✗ line at its word, and getting the rest right.
fn follow(line: Str, grammar: Grammar, question: Question) -> Text {
  Question { noun, ending } = question
  vowels = grammar.vowels
  stem = model.stem_before(grammar, noun, ending)
  right_letters = model.right_shape(grammar, noun, ending).letters
  on_weak_stem = model.with_ending(vowels, noun, noun.weak_stem else "no such stem", right_letters)
  repeated = model.last_vowel(vowels, stem)
  (advice, _reason) = line.cut_text(", because ")
  match advice.trim_suffix(".").words().list().reversed() {
    [word, "word,", "listed", ..] => word
    ["exception", "listed", ..] => noun.listed_forms.get(ending.name) else on_weak_stem
    ["stem", "weak", "listed", ..] => on_weak_stem
    [listed, "stem,", "weak", ..] =>
      model.with_ending(vowels, noun, listed.trim_suffix("-"), right_letters)
    [base, "stem,", "its", ..] => model.right_word(grammar, Question {
      noun: Noun {
        word: noun.word,
        meaning: "",
        stem: base.trim_suffix("-"),
        is_front: noun.is_front,
      },
      ending,
    })
    [letters, "needs" | "off", ..] =>
      model.with_ending(vowels, noun, stem, letters.trim_prefix("-"))
    [weak, "→", strong, ..] => {
      change = Change { strong, weak: if weak == "nothing" { "" } else { weak } }
      if not model.changes_for(grammar, noun.stem).has(change) { return "no such change" }
      model.with_ending(vowels, noun, model.changed(noun.stem, change), right_letters)
    }
    ["stays" | "strong", ..] | ["change", "consonant", "no", ..] =>
      model.with_ending(vowels, noun, noun.stem, right_letters)
    ["ones" | "vowels", "back", ..] =>
      model.with_vowels(vowels, stem, right_letters, :back, repeated)
    ["ones" | "vowels", "front", ..] =>
      model.with_vowels(vowels, stem, right_letters, :front, repeated)
    ["repeat" | "repeated", ..] => model.with_ending(vowels, noun, stem, right_letters)
    // This only says what was wrong with the ending that was typed.
    [_, "+", _, "for", "wrong", ..] => model.right_word(grammar, question)
    else => "no such advice"
  }
}

fn expect_sound_advice(grammar: Grammar, question: Question) {
  right = model.right_word(grammar, question)
  for slips in model.known_slips(grammar, question) {
    for finding in findings(grammar, question, slips) {
      line = sentence(grammar, question, slips, finding) else continue
      expect (line, follow(line, grammar, question)) == (line, right)
    }
  }
}

test "the advice on every ✗ line leads to the right word, on the built-in stock" {
  set_time_limit(120s)
  ending = sample.grammar.endings[each(0..sample.grammar.endings.size)]
  for noun in sample.nouns {
    expect_sound_advice(sample.grammar, Question { noun, ending })
  }
}

test "the advice on every ✗ line leads to the right word, on any stock" (seed: Int) {
  stock = made_up_stock(seed)
  for question in all_questions(stock) { expect_sound_advice(stock.grammar, question) }
}
