import ./diagnosis { diagnose }
import ./samples { ask, sample }

fn report(word: Str, ending_name: Str, typed: Str) -> Text {
  question = ask(word, ending_name)
  slips = match diagnose(sample.grammar, question, typed) {
    :right => Slips {}
    :slipped(made) => made
    :unexplained => return "unexplained"
  }

  findings(sample.grammar, question, slips)
    .map(finding => finding.fault else "{finding.check.name} ok.")
    .join(" ")
}

// Puts brackets around each letter that's highlighted.
fn marked(runs: [Run]) -> Text {
  runs.map(each => if each.style.reverse { "[{each.text}]" } else { each.text }).join("")
}

test "a right answer passes the checks that were at stake" {
  expect report("katu", "inessive", "kadussa") == "ending ok. consonants ok. vowels ok."
  expect report("talo", "allative", "talolle") == "ending ok."
  expect report("ovi", "genitive", "oven") == "stem ok. ending ok."
  expect report("aika", "genitive", "ajan") == "exception ok. ending ok."
  expect report("maa", "illative", "maahan") == "exception ok."
}

test "each slip is described, beside the checks that passed" {
  (word, ending, typed, expected) = each(
    (
      "katu",
      "inessive",
      "katussa",
      "ending ok. You kept t, but a weak ending needs t → d. vowels ok.",
    ),
    ("jalka", "genitive", "jalkan", "ending ok. You kept k, but a weak ending needs k → nothing."),
    (
      "posti",
      "genitive",
      "posdin",
      "ending ok. You used t → d, but the longer rule wins: st stays.",
    ),
    (
      "katu",
      "essive",
      "kaduna",
      "ending ok. You weakened the stem, but -nA leaves it strong. vowels ok.",
    ),
    (
      "kylä",
      "elative",
      "kylästa",
      "ending ok. You used back vowels, but this word takes front ones.",
    ),
    ("kylä", "illative", "kyläan", "ending ok. You changed the vowel that -Vn should repeat."),
    ("talo", "inessive", "talolla", "You used -llA, “on the house”. This needs -ssA. vowels ok."),
    ("talo", "inessive", "talo", "You left off -ssA."),
    ("ovi", "genitive", "ovin", "You built on ovi, but endings go on its stem, ove-. ending ok."),
    (
      "aika",
      "genitive",
      "aikan",
      "ending ok. You kept the consonants, but aika has a listed weak stem.",
    ),
    (
      "auto",
      "genitive",
      "audon",
      "You followed the general rules, but auto is a listed exception. ending ok.",
    ),
    ("yö", "illative", "yöön", "You followed the general rules, but yö is a listed exception."),
  )
  expect report(word, ending, typed) == expected
}

test "a difference lines up the letters that match" {
  (top, bottom) = difference("poydäsä", "pöydässä")
  expect marked(top) == "p[o]ydäs ä" and marked(bottom) == "p[ö]ydäs[s]ä"
}

test "a difference keeps every letter of both words" (typed: Text, expected: Text) {
  (top, bottom) = difference(typed, expected)
  expect top.map(each => each.text).join("").replace(" ", "") == typed.replace(" ", "")
  expect bottom.map(each => each.text).join("").replace(" ", "") == expected.replace(" ", "")
}
