// Puts brackets around each letter that's highlighted.
fn marked(runs: [Run]) -> Text {
  runs.map(each => if each.style.reverse { "[{each.text}]" } else { each.text }).join("")
}

test "a difference lines up the letters that match" {
  (top, bottom) = lined_up("poydäsä", "pöydässä")
  expect marked(top) == "p[o]ydäs ä" and marked(bottom) == "p[ö]ydäs[s]ä"
}

test "a difference keeps every letter of both words" (typed: Text, expected: Text) {
  (top, bottom) = lined_up(typed, expected)
  expect top.map(each => each.text).join("").replace(" ", "") == typed.replace(" ", "")
  expect bottom.map(each => each.text).join("").replace(" ", "") == expected.replace(" ", "")
}
