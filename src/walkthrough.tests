import ./made_up { all_questions, made_up_stock }
import ./model
import ./samples { ask, newspaper, sample, sample_with }

fn plain(runs: [Run]) -> Text { runs.map(each => each.text).join("") }

fn told(word: Str, ending_name: Str) -> List<Text> {
  steps(sample.grammar, ask(word, ending_name))
    .map(step => "{step.title}: {plain(step.word)}, {step.note}")
}

test "a word is built in order" {
  expect told("käsi", "inessive") == [
    "noun: käsi, hand",
    "stem: käte, endings go on this stem",
    "consonants: käde, t weakens to d before -ssA",
    "ending: käde + ssA, the inessive: in the …",
    "vowels: kädessä, ä is a front vowel, so A is ä",
  ]
}

test "each step says why it did what it did" {
  expect told("talo", "allative")[1] == "consonants: talo, nothing here changes"
  expect told("posti", "allative")[1] == "consonants: posti, st never changes"
  expect told("katu", "essive")[1] == "consonants: katu, t stays strong before -nA"
  expect told("jalka", "genitive")[1] == "consonants: jala, k drops out before -n"
  expect told("aika", "genitive")[1] == "exception: aja, a listed weak stem overrides the changes"
  expect told("talo", "allative")[3] == "vowels: talolle, -lle has no vowel to match"
  expect told("talo", "illative")[4] == "vowels: taloon, V repeats the last vowel"
  expect told("peili", "essive")[3] == "vowels: peilinä, the vowels are all neutral, so A is ä"
  expect told("käsi", "partitive")[1..]
    == ["exception: kättä, listed for the partitive, so no rule applies"]
}

test "the step for the vowels says that a noun is listed as front" {
  (ending, rest) = each(
    ("inessive", "so A is ä"),
    ("illative", "but V repeats the last vowel"),
    ("allative", "but -lle has no vowel to match"),
  )
  edited = sample_with(newspaper)
  expect steps(edited.grammar, ask("sanomalehti", ending, edited)).last()?.note
    == "the noun is listed as taking front vowels, {rest}"
}

test "an ending that has shape lines gets a step for the shape, and no other does" {
  expect told("maa", "illative") == [
    "noun: maa, land",
    "shape: maa, takes -hVn, because the stem has one syllable",
    "consonants: maa, nothing here changes",
    "ending: maa + hVn, the illative: into the …",
    "vowels: maahan, V repeats the last vowel",
  ]
  expect told("huone", "illative")[2]
    == "shape: huonee, takes -seen, because the stem ends in a long vowel"
  expect told("huone", "illative")[5] == "vowels: huoneeseen, -seen has no vowel to match"
  expect told("kotityö", "illative")[1] == "shape: kotityö, takes -hVn, because the stem ends in yö"
  expect told("tie", "partitive")[1] == "shape: tie, takes -tA, because the stem ends in two vowels"
  expect told("katu", "partitive")[1]
    == "shape: katu, takes -A, because no other shape fits the stem"
}

test "each part of the finished word has its own color" {
  word = steps(sample.grammar, ask("katu", "essive"))[3].word
  expect word.map(each => (each.text, each.style.color))
    == [("ka", :usual), ("t", :magenta), ("u", :usual), ("n", :cyan), ("a", :yellow)]
}

fn reason_for(shape: Shape, stem: Str) -> Text {
  match shape.condition {
    :one_syllable => "the stem has one syllable"
    :long_vowel => "the stem ends in a long vowel"
    :two_vowels => "the stem ends in two vowels"
    :ends(groups) => "the stem ends in " + groups.filter(each => stem.ends_with(each)).join(" or ")
    :otherwise => "no other shape fits the stem"
  }
}

fn expect_steps_as_modeled(grammar: Grammar, question: Question) {
  Question { noun, ending } = question
  var expected: List<Text> = [noun.word]
  if not noun.listed_forms.has(ending.name) {
    if noun.stem != noun.word { expected.push(noun.stem) }
    stem = model.stem_before(grammar, noun, ending)
    shape = model.right_shape(grammar, noun, ending)
    if model.shapes_of(grammar, ending).size > 1 {
      expected.push(noun.stem)
      note = steps(grammar, question).first_where(step => step.title == "shape")?.note
      expect note == "takes -{shape.letters}, because {reason_for(shape, noun.stem)}"
    }

    reason = steps(grammar, question).last()?.note else panic("there are no steps")
    expect reason.contains("listed as taking front vowels") == noun.is_front
    if noun.is_front {
      expect not reason.contains("back") and not reason.contains("neutral")
    }

    expected += [stem, "{stem} + {shape.letters}"]
  }

  expected.push(model.right_word(grammar, question))
  expect steps(grammar, question).map(step => plain(step.word)) == expected
}

test "each step shows the word as a plain model has it, on the built-in stock" {
  for question in all_questions(sample) { expect_steps_as_modeled(sample.grammar, question) }
}

test "each step shows the word as a plain model has it, on any stock" (seed: Int) {
  stock = made_up_stock(seed)
  for question in all_questions(stock) { expect_steps_as_modeled(stock.grammar, question) }
}
