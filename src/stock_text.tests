import ./made_up { made_up_stock, written }

const tiny = """
  vowels A | a | ä
  neutral e
  change k | -
  ending inessive | ssA | weak | in the _
  noun kala | fish
  """

// Returns why the tiny stock is refused once this line is added to it.
fn refusal_of(line: Str) -> Text {
  _ = parse("{tiny}\n{line}") catch e { return e.message() }
  "accepted"
}

test "the built-in stock loads" {
  loaded = parse(built_in())
  expect loaded.grammar.endings.size == 10 and loaded.nouns.size == 80
}

test "each kind of line is read, in any order" {
  loaded = parse("noun mäki | hill | stem mäke | weak mäje | inessive mäes\n{tiny}")
  expect loaded.grammar == Grammar {
    vowels: Vowels { pairs: [VowelPair { letter: 'A', back: 'a', front: 'ä' }], neutral: ['e'] },
    changes: [Change { strong: "k", weak: "" }],
    endings: [Ending { name: "inessive", letters: "ssA", grade: :weak, meaning: "in the _" }],
  }

  expect loaded.nouns == [
    Noun {
      word: "mäki",
      meaning: "hill",
      stem: "mäke",
      weak_stem: "mäje",
      listed_forms: Map.of_pairs([("inessive", "mäes")]),
    },
    Noun { word: "kala", meaning: "fish", stem: "kala" },
  ]
}

test "shape lines keep their order, wherever they stand" {
  above = "shape inessive | hVn | ends  ai yö\nshape inessive | tA | two vowels"
  below = "shape inessive | seen | long vowel\nshape inessive | hVn | one\tsyllable"
  expect parse("{above}\n{tiny}\n{below}").grammar.shapes == [
    Shape { ending: "inessive", letters: "hVn", condition: :ends(["ai", "yö"]) },
    Shape { ending: "inessive", letters: "tA", condition: :two_vowels },
    Shape { ending: "inessive", letters: "seen", condition: :long_vowel },
    Shape { ending: "inessive", letters: "hVn", condition: :one_syllable },
  ]
}

test "an ending that's named front can still have a listed word" {
  (fields, is_front) =
    each(("front mäes", false), ("front mäes | front", true), ("front | front mäes", true))
  noun = parse("noun mäke | hill | {fields}\nending front | n | weak | by _\n{tiny}").nouns[0]
  expect noun.is_front == is_front and noun.listed_forms.get("front") == "mäes"
}

test "it doesn't matter how an editor saves the text" {
  saved = "\u{feff}" + tiny.replace("\n", "\r\n").replace("ä", "a\u{308}").replace(" | ", "\t|")
  expect parse(saved) == parse(tiny)
}

test "a bad line is refused with its number and the reason" {
  (line, reason) = each(
    ("verb olla | be", "a line starts with vowels, neutral, change, ending, shape, noun or #"),
    ("change kk", "write it like this: change kk | k"),
    ("change kk |", "write it like this: change kk | k"),
    ("change k | v", "k is listed twice"),
    ("neutral a", "a is listed twice"),
    ("neutral ii", "ii isn't one letter"),
    ("neutral I", "I isn't a lower-case letter"),
    ("vowels A | o | ö", "A is listed twice"),
    ("vowels O | o | o", "o is listed twice"),
    ("vowels V | o | ö", "name the pair with a capital other than V"),
    ("ending inessive | n | weak | of _", "inessive is listed twice"),
    ("ending other | n | weak | in the _", "in the _ is listed twice"),
    ("ending weak | n | weak | of _", "an ending can't be named weak"),
    (
      "ending question | kO | strong | _?",
      "\"O\" isn't a lower-case letter, V or a pair of vowels",
    ),
    ("ending genitive | n | soft | of _", "an ending is weak or strong"),
    ("ending genitive | n | weak | of", "the meaning needs a _ where the noun goes"),
    ("shape inessive | hVn", "write it like this: shape illative | hVn | one syllable"),
    (
      "shape inessive | hVn | long vowel | two vowels",
      "write it like this: shape illative | hVn | one syllable",
    ),
    ("shape dative | lle | two vowels", "dative isn't the name of an ending"),
    ("shape inessive | hVn | short", "short isn't one syllable, long vowel, two vowels or ends"),
    (
      "shape inessive | hVn | otherwise",
      "otherwise isn't one syllable, long vowel, two vowels or ends",
    ),
    ("shape inessive | hVn | ends", "ends needs some letters after it, as in ends ai ie"),
    ("shape inessive | hVn | ends ai Ie", "\"Ie\" isn't a group of lower-case letters"),
    ("shape inessive | hVn | ends -ai", "\"-ai\" isn't a group of lower-case letters"),
    ("shape inessive | hXn | long vowel", "\"X\" isn't a lower-case letter, V or a pair of vowels"),
    ("noun kala | fish", "kala is listed twice"),
    ("noun Kana | hen", "\"Kana\" isn't one word in lower-case letters"),
    ("noun kirves | axe", "kirves needs a stem that ends in a vowel"),
    ("noun aika | time | weak aj", "aj needs a stem that ends in a vowel"),
    ("noun aika | time | weak aja | weak aia", "weak is listed twice"),
    ("noun maa | land | illative maahan", "illative isn't stem, weak or the name of an ending"),
    ("noun maa | land | maahan", "write it like this: noun käsi | hand | stem käte"),
    ("noun maantie | highway | front | front", "front is listed twice"),
    ("noun maantie | highway | back", "write it like this: noun käsi | hand | stem käte"),
  )
  expect refusal_of(line) == "line 6: {reason}"
}

test "a stock with nothing to ask is refused" {
  text = each("", tiny.replace("noun", "# noun"), tiny.replace("ending", "# ending"))
  expect parse(text) fails Invalid { line_number: none, .. }
}

test "any line is either read or refused" (keyword: Keyword, fields: List<Text>) {
  outcome = refusal_of("{keyword.name} {fields.join("|")}")
  expect outcome == "accepted" or outcome.starts_with("line ")
}

test "a stock is read as it was written" (seed: Int) {
  stock = made_up_stock(seed)
  expect parse(written(stock)) == stock
}
