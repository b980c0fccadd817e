import ./samples { sample }

// Returns the letters of the shape that this stem takes, among lines with these conditions. Each
// line's letters are its position.
fn chosen(conditions: [Condition], stem: Str) -> Text {
  var grammar = Grammar { vowels: sample.grammar.vowels }
  for at, condition in conditions {
    grammar.shapes.push(Shape { ending: "other", letters: "wrong", condition })
    grammar.shapes.push(Shape { ending: "asked", letters: "{at}", condition })
  }

  ending = Ending { name: "asked", letters: "own", grade: :weak, meaning: "_" }
  shape_for(grammar, ending, stem).letters
}

fn stems_that_fit(condition: Condition) -> Text {
  "e te yö maa strää tie aika vapaa radio kesäyö vaa'a tiistai ala-a".words()
    .filter(stem => chosen([condition], stem) != "own")
    .join(" ")
}

test "each condition picks out its stems" {
  expect stems_that_fit(:one_syllable) == "e te yö maa strää tie"
  expect stems_that_fit(:long_vowel) == "maa strää vapaa"
  expect stems_that_fit(:two_vowels) == "yö maa strää tie vapaa radio kesäyö tiistai"
  expect stems_that_fit(:ends(["ai", "yö", "ttie"])) == "yö kesäyö tiistai"
}

test "the ending's first line that fits wins, and its own letters come last" {
  expect chosen([:one_syllable, :long_vowel], "maa") == "0"
  expect chosen([:long_vowel, :one_syllable], "maa") == "0"
  expect chosen([:one_syllable, :long_vowel], "vapaa") == "1"
  expect chosen([:one_syllable, :long_vowel], "talo") == "own"
}
