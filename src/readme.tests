// Runs the example at the top of README.md, so that it stays as it's shown.
import system { FakeDisk }
import ./screens { open_app, press, unframed }

const readme_bytes: [u8] = embed "../README.md"

with Fs, Disk, FileInfo, FileControl = FakeDisk.new()

fn between(start: Str, end: Str) -> Text {
  readme = readme_bytes.utf8() else panic("it's UTF-8")
  (_, some(rest)) = readme.cut_text(start) else panic("README.md has no {start}")
  rest.cut_text(end).0
}

test "the example in README.md runs as shown" {
  var app = open_app(between("<<'EOF'\n", "EOF\n"), only: [between("tmp/main --only ", " ")])
  _ = press(edit app, "{between("the wrong answer `", "`")}\r")
  app.drill_screen.steps_shown = 5
  example = between("```text\n", "```").lines().filter(row => row != "").map(row => Text(row))
  shown = press(edit app, "").lines().map(row => unframed(row))
  expect not example.is_empty() and shown.filter(row => example.has(row)) == example
}
