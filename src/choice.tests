import ./samples { sample }
import ./stock_text

fn chosen(lists: [Text]) -> List<Text> { parse(lists, sample.grammar).names_in(sample.grammar) }

expect chosen([]) == []
expect chosen(["partitive"]) == ["partitive"]
expect chosen(["illative,inessive,illative"]) == ["inessive", "illative"]
expect chosen(["essive", "elative,essive"]) == ["elative", "essive"]

test "a name has to be spelled just as the stock has it" {
  list =
    each("Essive", "essiv", "essive elative", "essive, elative", ",", ",essive", "essive,,essive")
  expect chosen([list]) fails Invalid { .. }
}

test "a name with dots is found, however they're encoded" {
  (in_stock, typed) = (each("ä", "a\u{308}"), each("ä", "a\u{308}"))
  text = "neutral e\nending sis{in_stock}olento | ssa | weak | in _\nnoun nalle | teddy"
  grammar = stock_text.parse(text).grammar
  expect parse(["sis{typed}olento"], grammar).names_in(grammar) == ["sisäolento"]
}
