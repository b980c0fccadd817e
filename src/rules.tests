import ./diagnosis { diagnose }
import ./made_up { all_questions, made_up_stock }
import ./model
import ./samples { ask, newspaper, older, sample, sample_with }
import ./stock { Condition, Stock }

fn change(strong: Str, weak: Str) -> Rule { :change(Change { strong, weak }) }

fn shape(ending: Str, letters: Str, condition: Condition) -> Rule {
  :shape(Shape { ending, letters, condition })
}

fn blamed(word: Str, ending_name: Str, typed: Str, from: Stock = sample) -> List<Rule> {
  question = ask(word, ending_name, from)
  :slipped(slips) = diagnose(from.grammar, question, typed) else return []
  missed(from.grammar, question, slips)
}

fn nouns_for(rule: Rule, ending_name: Str, from: Stock = sample) -> Text {
  from.nouns
    .filter(noun => exercises(from.grammar, ask(noun.word, ending_name, from), rule))
    .map(noun => noun.word)
    .join(" ")
}

test "each slip is put down to the rule that should have been followed" {
  expect blamed("pöytä", "inessive", "pöytässa") == [change("t", "d"), :harmony(:front)]
  expect blamed("katu", "inessive", "kadullä") == [:ending("inessive"), :harmony(:back)]
  expect blamed("ranta", "inessive", "randassa") == [change("nt", "nn")]
  expect blamed("posti", "inessive", "posdissa") == [change("st", "st")]
  expect blamed("katu", "essive", "kaduna") == [:stays_strong]
  expect blamed("kylä", "illative", "kyläan") == [:echo]
  expect blamed("käsi", "inessive", "käsissä") == [:stem]
  expect blamed("aika", "inessive", each("aikassa", "aiassa")) == [:exception]
}

test "a missed shape is the line that should have won, or the ending's own letters" {
  expect blamed("maa", "illative", each("maaan", "maaseen"))
    == [shape("illative", "hVn", :one_syllable)]
  expect blamed("kesäyö", "illative", "kesäyöön")
    == [shape("illative", "hVn", :ends(["ai", "ie", "uo", "yö"]))]
  expect blamed("talo", "illative", "talohon") == [shape("illative", "Vn", :otherwise)]
}

test "a shape is exercised by the nouns that take it" {
  expect nouns_for(shape("illative", "hVn", :one_syllable), "illative") == "maa puu tie yö"
  expect nouns_for(shape("illative", "seen", :long_vowel), "illative") == "huone vene"
  expect nouns_for(shape("partitive", "tA", :two_vowels), "partitive")
    == "keittiö maa puu tie yö kesäyö kotityö"
  expect nouns_for(shape("partitive", "tA", :two_vowels), "illative") == ""
  expect nouns_for(shape("illative", "Vn", :otherwise), "illative", older) == ""
}

test "another ending on the consonants that were asked for is a slip of the ending alone" {
  expect blamed("katu", "illative", each("katun", "kadun")) == [:ending("illative")]
  expect blamed("katu", "inessive", "kaduna") == [:ending("inessive")]
  expect blamed("aika", "illative", "aikan") == [:ending("illative")]
  expect blamed("aika", "inessive", "ajana") == [:ending("inessive")]
}

test "with another ending on the right consonants, the vowels and the stem are still judged" {
  expect blamed("pöytä", "illative", "pöytässa") == [:ending("illative"), :harmony(:front)]
  expect blamed("lehti", "illative", "lehtin") == [:stem, :ending("illative")]
}

test "consonants are blamed if they suit neither ending, or the ending is left off" {
  expect blamed("katu", "inessive", each("katulla", "katu"))
    == [:ending("inessive"), change("t", "d")]
  expect blamed("katu", "illative", "kaduna") == [:ending("illative"), :stays_strong]
  expect blamed("aika", "inessive", "aiana") == [:ending("inessive"), :stays_strong]
}

test "a listed word overrides which consonants were asked for" {
  edited = sample_with("noun pata | pot | inessive patassa | essive padana")
  expect blamed("pata", "inessive", "patalla", edited) == [:ending("inessive")]
  expect blamed("pata", "essive", "padaan", edited) == [:ending("essive")]
  expect blamed("pata", "inessive", "padaan", edited) == [:ending("inessive"), :stays_strong]
}

test "another ending is one slip in any of its shapes" {
  expect blamed("tie", "inessive", each("tiehen", "tieen", "tieseen")) == [:ending("inessive")]
  expect blamed("katu", "inessive", each("katuta", "kaduta")) == [:ending("inessive")]
  expect blamed("käsi", "inessive", "kätetä") == [:exception, :ending("inessive")]
}

test "another ending's listed word can be overlooked too" {
  expect blamed("tie", "inessive", "tieen", older) == [:exception, :ending("inessive")]
  expect blamed("käsi", "inessive", "käteä") == [:exception, :ending("inessive")]
}

test "a shorter change before a strong ending is explained" {
  expect blamed("ranta", "essive", "randana") == [:stays_strong]
}

test "a shorter change is explained when it's made on the word in place of its stem" {
  edited = sample_with("noun hanke | project | stem hankkee")
  expect blamed("hanke", "genitive", "hanen", edited) == [:stem, change("nk", "ng")]
}

test "a listed word can be overlooked by someone who knows the listed weak stem" {
  edited = sample_with("noun pata | pot | weak paja | elative padast")
  expect blamed("pata", "elative", each("padasta", "pajasta"), edited) == [:exception]
}

test "a change is exercised only where it's really made" {
  expect nouns_for(change("t", "d"), "inessive") == "katu pöytä koti kahvipöytä lehti käsi vesi"
  expect nouns_for(change("k", ""), "genitive") == "jalka reikä mäki joki"
  expect nouns_for(change("st", "st"), "genitive") == "posti puisto kirjasto"
  expect nouns_for(change("t", "d"), "illative") == ""
}

test "the other rules are exercised only where they matter" {
  expect nouns_for(:exception, "inessive") == "auto muki aika poika puku jälki"
  expect nouns_for(:exception, "illative", older) == "maa puu tie yö huone vene"
  expect nouns_for(:exception, "illative") == ""
  expect nouns_for(:exception, "partitive") == "saari hevonen varsi käsi vesi huone vene"
  expect nouns_for(:harmony(each(Side.all)), "allative") == ""
  expect nouns_for(each(Rule.stays_strong, Rule.echo, Rule.ending("elative")), "inessive") == ""
  expect not exercises(sample.grammar, ask(each("talo", "auto", "posti"), "essive"), :stays_strong)
  expect not exercises(sample.grammar, ask("talo", "essive"), each(Rule.stem, Rule.harmony(:front)))
}

test "a noun that's listed as front gives practice in front vowels" {
  edited = sample_with(newspaper)
  expect blamed("sanomalehti", "inessive", "sanomalehdessa", edited) == [:harmony(:front)]
  question = ask("sanomalehti", "inessive", edited)
  rules = [Rule.harmony(:front), :harmony(:back), :exception]
  expect rules.filter(rule => exercises(edited.grammar, question, rule)) == [:harmony(:front)]
}

test "a listed word that's just the stem exercises its ending" {
  edited = sample_with("noun koto | home | essive koto")
  expect exercises(edited.grammar, ask("koto", "essive", edited), :ending("essive"))
}

test "the built-in stock has three nouns for every change" {
  rule = Rule.change(sample.grammar.changes[each(0..sample.grammar.changes.size)])
  expect nouns_for(rule, "inessive").words().count() >= 3
}

test "a question exercises just the rules that it can be failed on, on any stock" (seed: Int) {
  stock = made_up_stock(seed)
  grammar = stock.grammar
  all_rules = [Rule.exception, :stem, :stays_strong, :harmony(:back), :harmony(:front), :echo]
    + grammar.endings.map(ending => Rule.ending(ending.name))
    + grammar.changes.map(each => Rule.change(each))
    + grammar.endings
      .flat_map(ending => model.shapes_of(grammar, ending))
      .map(each => Rule.shape(each))
  for question in all_questions(stock) {
    exercised = model.exercised_rules(grammar, question)
    expect all_rules.filter(rule => exercises(grammar, question, rule))
      == all_rules.filter(rule => exercised.has(rule))
  }
}
