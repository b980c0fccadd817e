// Each part of a word has one color, wherever it's shown.
import unicode
import extra/tui { Run, Style }
import ./inflection { Form, Stem, SuffixLetter }
import ./rulebook
import ./slips { Check }
import ./stock { Shape }

pub const muted = Style { dim: true }
pub const strong = Style { bold: true }
pub const good = Style { color: :green, bold: true }
pub const bad = Style { color: :red, bold: true }
pub const caution = Style { color: :yellow }

pub table style_of(check: Check) -> Style {
  :exception  => Style { color: :numbered(208), bold: true }
  :stem       => strong
  :ending     => Style { color: :cyan, bold: true }
  :shape      => Style { color: :cyan, bold: true }
  :consonants => Style { color: :magenta, bold: true }
  :vowels     => Style { color: :yellow, bold: true }
}

pub fn run(text: Str, style: Style = Style {}) -> Run { Run { text, style } }

// Returns the letters that these runs put on the screen.
pub spec fn spelled(runs: [Run]) -> [u8] { runs.flat_map(each => each.text.bytes) }

pub fn paint_stem(stem: Stem) -> List<Run> {
  claim spelled(result) == stem.spelling()

  match stem {
    :plain(text) => [run(text, style_of(:stem))]
    :listed(text) => [run(text, style_of(:exception))]
    :graded(before, consonants, after) => [
      run(before, style_of(:stem)),
      run(consonants, style_of(:consonants)),
      run(after, style_of(:stem)),
    ]
  }
}

pub fn paint(form: Form) -> List<Run> {
  claim spelled(result) == form.spelling()

  match form {
    :listed(word) => [run(word, style_of(:exception))]
    :built(built) => paint_stem(built.stem) + paint_suffix(built.suffix)
  }
}

fn paint_suffix(suffix: [SuffixLetter]) -> List<Run> {
  claim spelled(result) == rulebook.encoded(suffix.map(each => each.letter))

  var runs = List<Run>()
  for each in suffix {
    runs.push(run("{each.letter}", style_of(if each.is_matched { :vowels } else { :ending })))
  }

  runs
}

// Capitals stand for vowels that haven't been chosen yet.
pub fn paint_letters(shape: Shape) -> List<Run> {
  shape.letters.chars.map(
    letter => run("{letter}", style_of(if unicode.is_upper(letter) { :vowels } else { :ending }))
  )
}
