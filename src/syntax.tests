test "indented lines belong to the entry above, whatever the spacing and line endings" {
  var mistakes = List<Mistake>()
  text = "\u{feff}recipe  white\u{a0}sauce \r\n\n # A comment\n\tuse 1 #10-can  milk\r\ngroup K-5"
  found = entries("book", text, edit mistakes)
  expect mistakes.is_empty()
  expect found.map(entry => "{entry.head.keyword}|{entry.head.rest}|{entry.body.size}")
    == ["recipe|white sauce|1", "group|K-5|0"]
  expect found[0].body[0]
    == Line { place: Place { file: "book", line: 4 }, keyword: "use", rest: "1 #10-can milk" }
}

test "an indented line needs an entry" {
  var mistakes = List<Mistake>()
  expect entries("book", "\n  use 1 g salt", edit mistakes).is_empty()
  expect mistakes.map(mistake => "{mistake.place}") == ["book:2"]
}

test "an odd line break can't hide an ingredient in a step or a comment" {
  var mistakes = List<Mistake>()
  text = "dish a\n  {each("#", "step")} Stir{each("\r", "\u{2028}", "\u{85}")}  use 1 g peanut"
  _ = entries("book", text, edit mistakes)
  expect mistakes.map(mistake => mistake.place.line) == [2]
}

test "a number takes a second word if that's a proper fraction, and isn't the last" {
  expect leading_number("1 1/2 bay leaf") == (Fraction(3, 2), "bay leaf")
  expect leading_number("1 3/2 cup") == (Fraction(1), "3/2 cup")
  expect leading_number("2 00 flour") == (Fraction(2), "00 flour")
  expect leading_number("1 1/2") == (Fraction(1), "1/2")
  expect leading_number(each("", "2", "some salt")) is none
}

test "reads a quantity, and leaves the name" {
  expect leading_quantity("1 1/2 cup 2% milk")
    == (Quantity { number: Fraction(3, 2), unit: "cup", text: "1 1/2 cup" }, "2% milk")
  expect quantity("0.25 kg") == Quantity { number: Fraction(1, 4), unit: "kg", text: "0.25 kg" }
}

test "refuses a quantity that's incomplete or ambiguous" {
  text = each("", "2", "kg", "2kg", "0 g", "1 000 g", "1,5 g", "1.5 1/2 g", "1 3/2 g", "2 lb 4 oz")
  expect quantity(text) is none
}

test "reads a percentage" {
  expect percentage(each("87.5%", "87.5 %")) == Fraction(7, 8)
  expect percentage(each("85", "0%", "%", "-5%")) is none
}

test "a percentage may be a whole number and a fraction" {
  expect percentage(each("66 2/3%", "66 2/3 %")) == Fraction(2, 3)
  expect percentage(each("66 3/2%", "66.5 1/2%", "66 2%", "66 2/3 g%")) is none
}

test "a unit with a slash in it isn't taken for a fraction" {
  expect leading_quantity("2 c/s tomato")
    == (Quantity { number: Fraction(2), unit: "c/s", text: "2 c/s" }, "tomato")
}

table Shape        | written: Str {
  head             | "recipe soup"
  indented         | "  use 1 g salt"
  tabbed           | "\tstep Stir."
  comment          | "# recipe soup"
  bare_comment     | "#"
  indented_comment | "  # use 1 g salt"
  blank            | ""
  spaces           | " \t"
}

test "an indented line is in the entry that's last at the margin, or else is listed" (
  shapes: List<Shape>,
) {
  // Each pair has the numbers of an entry's first line and of a line in it.
  var owned = List<(Int, Int)>(), listed = List<(Int, Bool)>()
  for at, shape in shapes {
    if shape is not :indented | :tabbed { continue }
    match shapes[..at].find_last_where(above => above is :head | :comment | :bare_comment) {
      some(above) if shapes[above] is :head => owned.push((above + 1, at + 1))
      margin => listed.push((at + 1, margin is not none))
    }
  }

  var mistakes = List<Mistake>()
  found = entries("book", shapes.map(shape => shape.written).join("\n"), edit mistakes)
  expect found.flat_map(entry => entry.body.map(line => (entry.head.place.line, line.place.line)))
    == owned
  expect mistakes.map(mistake => (mistake.place.line, mistake.message.contains("a comment")))
    == listed
}
