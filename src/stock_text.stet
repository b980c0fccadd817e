// Reads a stock from the text that people edit. README.md explains the format.
import unicode
import ./stock {
  Change, Condition, Ending, Grade, Grammar, Noun, Shape, Stock, VowelPair, Vowels, echo_letter,
}

const built_in_bytes: [u8] = embed "stock.txt"

pub fn built_in() -> Text { built_in_bytes.utf8() else panic("stock.txt is UTF-8") }

// `line_number` is none if the stock as a whole is at fault.
pub data Invalid { line_number: Int?, reason: Text }

pub fn Invalid.message(self) -> Text {
  if @line_number is some(number) { "line {number}: {@reason}" } else { @reason }
}

type InvalidLine { reason: Text }

// Each kind of line can refer to the kinds above it here, wherever they are in the text.
table Keyword | example: Str {
  vowels      | "vowels A | a | ä"
  neutral     | "neutral e"
  change      | "change kk | k"
  ending      | "ending inessive | ssA | weak | in the _"
  shape       | "shape illative | hVn | one syllable"
  noun        | "noun käsi | hand | stem käte"
}

type Entry { line_number: Int, keyword: Keyword, fields: List<Text> }

pub fn decode(saved: [u8]) -> Text {
  claim if succeeds { result.bytes == saved }

  saved.utf8() else fail Invalid {
    line_number: saved.split('\n').list().find_where(line => line.utf8() is none).map(at => at + 1),
    reason: "it isn't UTF-8 text",
  }
}

pub fn parse(text: Str) -> Stock {
  var grammar = Grammar {}, nouns = Map<Text, Noun>()
  for entry in entries(text).sorted_by(entry => Int(entry.keyword)) {
    add_entry(entry, edit grammar, edit nouns) catch e {
      fail Invalid { line_number: entry.line_number, reason: e.reason }
    }
  }

  if nouns.is_empty() or grammar.endings.is_empty() {
    fail Invalid { line_number: none, reason: "a stock needs at least one noun and one ending" }
  }

  Stock { grammar, nouns: nouns.values() }
}

// Returns the noun that this line lists, spelled as `parse` has it.
pub fn noun_on(line: Str) -> Text? {
  [entry] = (entries(line) catch _ { return none }) else return none
  if entry.keyword is :noun { entry.fields.first() } else { none }
}

// Says whether `start`, the first part of a line, stops in a comment or in the meaning of a noun or
// an ending.
pub fn stops_in_english(start: Str) -> Bool {
  if is_comment(start) { return true }
  [entry] = (entries(start) catch _ { return false }) else return false
  (entry.keyword, entry.fields) is (:noun, [_, _]) | (:ending, [_, _, _, _])
}

fn is_comment(line: Str) -> Bool { unicode.trim(line).starts_with("#") }

fn entries(text: Str) -> List<Entry> {
  var found = List<Entry>()
  for index, raw_line in unicode.nfc(text.trim_prefix("\u{feff}")).lines() {
    line = unicode.trim(raw_line)
    if line.is_empty() or is_comment(line) { continue }

    line_number = index + 1
    (first_word, rest) = unicode.split_prefix_where(line, c => not c.is_space())
    keyword = Keyword.from_name(first_word) else fail Invalid {
      line_number,
      reason: "a line starts with vowels, neutral, change, ending, shape, noun or #",
    }

    found.push(Entry {
      line_number,
      keyword,
      fields: rest.split('|').map(field => Text(unicode.trim(field))),
    })
  }

  found
}

fn add_entry(entry: Entry, edit grammar: Grammar, edit nouns: Map<Text, Noun>) {
  if entry.fields.any(field => field.is_empty()) { fail misshapen(entry.keyword) }
  match (entry.keyword, entry.fields) {
    (:vowels, [capital, back, front]) => add_pair(edit grammar.vowels, capital, back, front)
    (:neutral, [vowel]) => grammar.vowels.neutral.push(new_vowel(grammar.vowels, vowel))
    (:change, [strong, weak]) => add_change(edit grammar, strong, weak)
    (:ending, [name, letters, grade, meaning]) =>
      add_ending(edit grammar, name, letters, grade, meaning)
    (:shape, [ending, letters, condition]) => add_shape(edit grammar, ending, letters, condition)
    (:noun, [word, meaning, ..]) => {
      if nouns.has(word) { fail repeated(word) }
      nouns[word] = read_noun(grammar, word, meaning, entry.fields[2..])
    }
    else => fail misshapen(entry.keyword)
  }
}

fn misshapen(keyword: Keyword) -> InvalidLine {
  InvalidLine { reason: "write it like this: {keyword.example}" }
}

fn repeated(what: Str) -> InvalidLine { InvalidLine { reason: "{what} is listed twice" } }

// Answers are compared in lower case, so a word with a capital could never be matched.
fn checked_word(word: Str) -> Text {
  if word.is_empty() or not word.chars.all(c => unicode.is_lower(c) or c is '-' | '\'') {
    fail InvalidLine { reason: "\"{word}\" isn't one word in lower-case letters" }
  }

  word
}

fn new_vowel(vowels: Vowels, field: Str) -> Char {
  [vowel] = field.char_list() else fail InvalidLine { reason: "{field} isn't one letter" }
  if not unicode.is_lower(vowel) {
    fail InvalidLine { reason: "{field} isn't a lower-case letter" }
  }

  if vowels.has(vowel) { fail repeated(field) }
  vowel
}

fn add_pair(edit vowels: Vowels, capital: Str, back: Str, front: Str) {
  [letter] = capital.char_list() else fail misshapen(:vowels)
  if not unicode.is_upper(letter) or letter == echo_letter {
    fail InvalidLine { reason: "name the pair with a capital other than {echo_letter}" }
  }

  if vowels.pair_for(letter) is not none { fail repeated(capital) }
  if back == front { fail repeated(back) }
  vowels.pairs.push(VowelPair {
    letter,
    back: new_vowel(vowels, back),
    front: new_vowel(vowels, front),
  })
}

fn add_change(edit grammar: Grammar, strong: Str, weak: Str) {
  if grammar.changes.any(change => change.strong == strong) { fail repeated(strong) }
  grammar.changes.push(Change {
    strong: checked_word(strong),
    weak: if weak == "-" { "" } else { checked_word(weak) },
  })
}

fn add_ending(edit grammar: Grammar, name: Str, letters: Str, grade_name: Str, meaning: Str) {
  if name == "stem" or name == "weak" {
    fail InvalidLine { reason: "an ending can't be named {name}" }
  }

  if grammar.endings.any(ending => ending.name == name) { fail repeated(name) }
  check_letters(grammar.vowels, letters)
  grade = Grade.from_name(grade_name)
    else fail InvalidLine { reason: "an ending is weak or strong" }
  if not meaning.has('_') {
    fail InvalidLine { reason: "the meaning needs a _ where the noun goes" }
  }

  // The meaning is all that the learner is told, so it has to say which ending is wanted.
  if grammar.endings.any(ending => ending.meaning == meaning) { fail repeated(meaning) }
  grammar.endings.push(Ending { name: checked_word(name), letters, grade, meaning })
}

fn check_letters(vowels: Vowels, letters: Str) {
  for letter in letters.chars {
    if not unicode.is_lower(letter) and letter != echo_letter and vowels.pair_for(letter) is none {
      fail InvalidLine {
        reason: "\"{letter}\" isn't a lower-case letter, {echo_letter} or a pair of vowels",
      }
    }
  }
}

fn add_shape(edit grammar: Grammar, ending: Str, letters: Str, condition: Str) {
  if not grammar.endings.any(each => each.name == ending) {
    fail InvalidLine { reason: "{ending} isn't the name of an ending" }
  }

  check_letters(grammar.vowels, letters)
  grammar.shapes.push(Shape { ending, letters, condition: read_condition(condition) })
}

fn read_condition(field: Str) -> Condition {
  words = unicode.words(field)
  match words {
    ["one", "syllable"] => :one_syllable
    ["long", "vowel"] => :long_vowel
    ["two", "vowels"] => :two_vowels
    ["ends"] => fail InvalidLine { reason: "ends needs some letters after it, as in ends ai ie" }
    ["ends", ..] => :ends(words[1..].map(group => checked_group(group)))
    else => fail InvalidLine {
      reason: "{field} isn't one syllable, long vowel, two vowels or ends",
    }
  }
}

fn checked_group(group: Str) -> Text {
  if group.chars.all(letter => unicode.is_lower(letter)) { return group }
  fail InvalidLine { reason: "\"{group}\" isn't a group of lower-case letters" }
}

fn read_noun(grammar: Grammar, word: Str, meaning: Str, extras: [Text]) -> Noun {
  var noun = Noun { word: checked_word(word), meaning, stem: word }, seen = Set<(Text, Int)>()
  for extra in extras {
    words = unicode.words(extra)
    [label, ..] = words else fail misshapen(:noun)

    // An ending may be named front, so a field is known by its label and its number of words.
    if not seen.add((Text(label), words.size)) { fail repeated(label) }
    match words {
      ["front"] => noun.is_front = true
      ["stem", form] => noun.stem = checked_word(form)
      ["weak", form] => noun.weak_stem = checked_stem(grammar.vowels, form)
      [_, form] if grammar.endings.any(ending => ending.name == label) =>
        noun.listed_forms[label] = checked_word(form)
      [_, _] => fail InvalidLine { reason: "{label} isn't stem, weak or the name of an ending" }
      else => fail misshapen(:noun)
    }
  }

  Noun { ..noun, stem: checked_stem(grammar.vowels, noun.stem) }
}

fn checked_stem(vowels: Vowels, stem: Str) -> Text {
  word = checked_word(stem)
  if word.char_list().last() is some(letter) and vowels.has(letter) { return word }
  fail InvalidLine { reason: "{stem} needs a stem that ends in a vowel" }
}
