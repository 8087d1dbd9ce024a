// For the tests of other modules too.
pub fn book_of(text: Str) -> Book { read_book([Source { file: "book", text }]) }

fn mistakes_in(text: Str) -> List<Text> {
  _ = book_of(text) catch e { return e.mistakes.map(m => "{m.place.line}: {m.message}") }
  []
}

test "reads an ingredient, with declarations from a later file" {
  pantry = """
    ingredient Pesto
      allergens MILK, tree  nuts
      trim-yield 80%
      measure 2 cup = 0.6 kg
    """
  declarations = "allergen milk, Tree nuts\nunit cup = 250 ml\ngroup K-5, 6-8"
  book = read_book([Source { file: "a", text: pantry }, Source { file: "b", text: declarations }])
  expect book.groups.values() == ["K-5", "6-8"]
  expect book.items["pesto"] == Item {
    name: "Pesto",
    place: syntax.Place { file: "a", line: 1 },
    measures: Map.of_pairs([("ml", :grams(Fraction(6, 5)))]),
    kind: :ingredient(Ingredient { allergens: ["milk", "Tree nuts"], trim_yield: Fraction(4, 5) }),
  }
}

test "an ingredient's allergens can't be left out, misspelled or overwritten" {
  expect mistakes_in("ingredient tofu")
    == ["1: \"tofu\" needs an `allergens` line, if only to say none"]
  expect mistakes_in("allergen soy\ningredient tofu\n  allergens soya")
    == ["3: \"soya\" isn't declared by an `allergen` line"]
  expect mistakes_in("allergen soy\ningredient tofu\n  allergens soy\n  allergens none")
    == ["4: \"tofu\" already has its `allergens` line"]
  expect mistakes_in(
    "allergen soy\ningredient tofu\n  allergens {each("", "none, soy", "soy,")}"
  ).size == 1
  expect mistakes_in("ingredient tofu\n  allergens none\ningredient TOFU\n  allergens none")
    == [`3: "TOFU" is already defined at book:1`]
}

test "refuses a bad line in an ingredient" {
  line = each(
    "trim-yield 101%",
    "trim-yield 0%",
    "trim-yield 0.9",
    "measure 1 cup",
    "measure 1 kg = 900 g",
    "measure 1 can = 3 l",
    "measure 1 can = batch",
    "measure 1 ml = 1 g",
    "use 1 g salt",
  )
  found = mistakes_in("ingredient leek\n  allergens none\n  measure 1 l = 400 g\n  {line}")
  expect found.size == 1 and found[0].starts_with("4: ")
}

test "refuses a bad line at the margin" {
  line = each(
    "group",
    "group K-5, k-5",
    "allergen None",
    "allergen egg; milk",
    "unit cup",
    "unit fl oz = 30 ml",
    "unit cup = 240 g",
    "ingredient",
    "allergens milk",
  )
  expect mistakes_in(line).size == 1
  expect mistakes_in("group K-5\n  allergens none").size == 1
}

test "lists all of the mistakes, in the order of their lines" {
  found = mistakes_in("ingredient leek\n  trim-yield lots\nunit cup")
  expect found.map(mistake => Text(mistake[..1])) == ["1", "2", "3"]
}
