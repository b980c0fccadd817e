import ./made_up { all_questions, made_up_stock }
import ./model
import ./samples { ask, older, sample, sample_with }
import ./stock_text

fn form_of(word: Str, ending_name: Str) -> Text {
  inflect(sample.grammar, ask(word, ending_name)).word()
}

fn all_forms(word: Str) -> Text {
  sample.grammar.endings.map(ending => form_of(word, ending.name)).join(" ")
}

// These are written out from the language, and not from the rules: "in" and "into" for each noun
// of the built-in stock, in its order.
const real_finnish = """
  talossa taloon, koulussa kouluun, kylässä kylään, metsässä metsään, kirjassa kirjaan,
  laivassa laivaan, junassa junaan, hyllyssä hyllyyn, tuolissa tuoliin, seinässä seinään,
  peilissä peiliin, keittiössä keittiöön, kukassa kukkaan, laukussa laukkuun, mökissä mökkiin,
  kirkossa kirkkoon, kaupassa kauppaan, kupissa kuppiin, kepissä keppiin, kaapissa kaappiin,
  matossa mattoon, hatussa hattuun, teltassa telttaan, kentässä kenttään, kengässä kenkään,
  kaupungissa kaupunkiin, sängyssä sänkyyn, kammassa kampaan, rummussa rumpuun, sillassa siltaan,
  pellossa peltoon, kullassa kultaan, rannassa rantaan, linnussa lintuun, hännässä häntään,
  parrassa partaan, virrassa virtaan, jalassa jalkaan, reiässä reikään, leivässä leipään,
  tuvassa tupaan, kylvyssä kylpyyn, kadussa katuun, pöydässä pöytään, kodissa kotiin,
  kahvipöydässä kahvipöytään, taskussa taskuun, laskussa laskuun, tiskissä tiskiin,
  postissa postiin, puistossa puistoon, kirjastossa kirjastoon, matkassa matkaan, mutkassa mutkaan,
  maassa maahan, puussa puuhun, tiessä tiehen, yössä yöhön, kesäyössä kesäyöhön,
  kotityössä kotityöhön, järvessä järveen, ovessa oveen, lammessa lampeen, mäessä mäkeen,
  joessa jokeen, lehdessä lehteen, putkessa putkeen, autossa autoon, mukissa mukiin, ajassa aikaan,
  pojassa poikaan, puvussa pukuun, jäljessä jälkeen, saaressa saareen, hevosessa hevoseen,
  varressa varteen, kädessä käteen, vedessä veteen, huoneessa huoneeseen, veneessä veneeseen
  """

// So are these: "some of" for each noun.
const real_partitives = """
  taloa koulua kylää metsää kirjaa laivaa junaa hyllyä tuolia seinää peiliä keittiötä kukkaa laukkua
  mökkiä kirkkoa kauppaa kuppia keppiä kaappia mattoa hattua telttaa kenttää kenkää kaupunkia sänkyä
  kampaa rumpua siltaa peltoa kultaa rantaa lintua häntää partaa virtaa jalkaa reikää leipää tupaa
  kylpyä katua pöytää kotia kahvipöytää taskua laskua tiskiä postia puistoa kirjastoa matkaa mutkaa
  maata puuta tietä yötä kesäyötä kotityötä järveä ovea lampea mäkeä jokea lehteä putkea autoa mukia
  aikaa poikaa pukua jälkeä saarta hevosta vartta kättä vettä huonetta venettä
  """

test "every built-in noun comes out as real Finnish" {
  built =
    sample.nouns.map(noun => "{form_of(noun.word, "inessive")} {form_of(noun.word, "illative")}")
  expect built.join(", ") == real_finnish.replace("\n", " ")
  expect sample.nouns.map(noun => form_of(noun.word, "partitive")).join(" ")
    == real_partitives.replace("\n", " ")
}

test "the built-in stock lists seven partitives, and no illative" {
  expect sample.nouns.flat_map(noun => noun.listed_forms.values()).join(" ")
    == "saarta hevosta vartta kättä vettä huonetta venettä"
}

test "every form of the older stock is spelled as it was" {
  for question in all_questions(older) {
    expect form_of(question.noun.word, question.ending.name)
      == inflect(older.grammar, question).word()
  }
}

test "the order of the shape lines decides, and a listed word overrides them all" {
  line = "shape illative | hVn | one syllable\n"
  moved = stock_text.built_in().replace(line, "") + line
  listed = moved.replace("noun maa | land", "noun maa | land | illative maahan")
  (text, word, expected) =
    each((moved, "maa", "maaseen"), (moved, "tie", "tiehen"), (listed, "maa", "maahan"))
  edited = stock_text.parse(text)
  expect inflect(edited.grammar, ask(word, "illative", edited)).word() == expected
}

test "every built-in ending comes out as real Finnish" {
  expect all_forms("katu")
    == "kadussa kadusta katuun kadulla kadulta kadulle kadun katuna kaduksi katua"
  expect all_forms("käsi")
    == "kädessä kädestä käteen kädellä kädeltä kädelle käden kätenä kädeksi kättä"
  expect all_forms("aika") == "ajassa ajasta aikaan ajalla ajalta ajalle ajan aikana ajaksi aikaa"
}

test "a listed word beats a listed weak stem, which beats a change" {
  edited = sample_with("noun pata | pot | weak paja | elative padast")
  expect inflect(edited.grammar, ask("pata", "elative", edited)) == :listed("padast")
  expect inflect(edited.grammar, ask("pata", "inessive", edited)).word() == "pajassa"
}

test "a noun takes front vowels whatever its letters, only if front follows its meaning" {
  (word, fields, ending, expected) = each(
    ("maantie", "highway | front", "adessive", "maantiellä"),
    ("maantie", "highway | front", "illative", "maantiehen"),
    ("maantie", "highway", "adessive", "maantiella"),
    ("rintama", "front", "inessive", "rintamassa"),
  )
  edited = sample_with("noun {word} | {fields}")
  expect inflect(edited.grammar, ask(word, ending, edited)).word() == expected
}

test "the longest change wins wherever it's listed" {
  backward = Grammar { ..sample.grammar, changes: sample.grammar.changes.reversed() }
  expect inflect(backward, ask("ranta", "adessive")).word() == "rannalla"
}

test "an ending can have several matching vowels" {
  edited = sample_with("ending asking | ssAkO | weak | in the _?")
  expect inflect(edited.grammar, ask("katu", "asking", edited)).word() == "kadussako"
  expect inflect(edited.grammar, ask("kylä", "asking", edited)).word() == "kylässäkö"
}

test "a shape is as weak as its ending, and goes by the stem before any change" {
  edited = sample_with("""
    shape genitive | den | two vowels
    shape genitive | nA | ends tu ika
    """)
  (word, expected) = each(
    ("maa", "maaden"),
    ("huone", "huoneeden"),
    ("mäki", "mäen"),
    ("reikä", "reiän"),
    ("katu", "kaduna"),
    ("aika", "ajana"),
  )
  expect inflect(edited.grammar, ask(word, "genitive", edited)).word() == expected
}

expect ask("katu", "adessive").meaning() == "on the street"

fn expect_as_modeled(grammar: Grammar, question: Question) {
  expect inflect(grammar, question).word() == model.right_word(grammar, question)
  for slips in model.known_slips(grammar, question) {
    expect attempt(grammar, question, slips).word() == model.mistaken_word(grammar, question, slips)
  }
}

test "the right word and every slip agree with a plain model, on the built-in stock" {
  set_time_limit(120s)
  ending = sample.grammar.endings[each(0..sample.grammar.endings.size)]
  for noun in sample.nouns { expect_as_modeled(sample.grammar, Question { noun, ending }) }
}

test "the right word and every slip agree with a plain model, on any stock" (seed: Int) {
  stock = made_up_stock(seed)
  for question in all_questions(stock) { expect_as_modeled(stock.grammar, question) }
}
