import ./reader

const pantry = """
  group small, large
  allergen milk
  unit cup = 250 ml
  ingredient onion
    allergens none
    trim-yield 80%
    measure 1 each = 100 g
  ingredient cream
    allergens milk
    measure 1 cup = 240 g
  ingredient rice
    allergens none

  """

fn records_of(recipes: Str) -> List<Record>? {
  Kitchen(reader.book_of(pantry + recipes)).records("lunch", "lunch")
}

fn weights(recipes: Str) -> List<Text> {
  records = records_of(recipes) else panic("the dish was refused")
  records.map(record => {
    purchases = record.purchases.map(purchase => "{purchase.name} {purchase.grams.to_fixed(1)}")
    "{record.group} {record.grams.to_fixed(1)}: {purchases.join(", ")}"
  })
}

test "each age group gets its share, with the heaviest ingredient first" {
  expect weights("""
    dish lunch
      use 1 kg cream
      use 3 kg rice
      serve large = 200 g
      serve small = 100 g
    """)
    == ["small 100.0: rice 75.0, cream 25.0", "large 200.0: rice 150.0, cream 50.0"]
}

test "what's trimmed off is bought, but doesn't go into the pot" {
  line = each("use 800 g onion", "use-untrimmed 1 kg onion", "use-untrimmed 10 each onion")
  expect weights("dish lunch\n {line}\n use 200 g rice\n serve small = 100 g")
    == ["small 100.0: onion 100.0, rice 20.0"]
}

test "cooking can add weight or take it away" {
  (cooked, rice) = each(("250%", "40.0"), ("80%", "125.0"), ("4 kg", "25.0"))
  expect weights("dish lunch\n use 1 kg rice\n cooking-yield {cooked}\n serve small = 100 g")
    == ["small 100.0: rice {rice}"]
}

test "yields multiply through the levels, and an ingredient's routes add up" {
  // The dish makes 1,600 g from half of the filling, which takes a quarter of the sauce.
  expect weights("""
    dish lunch
      use 1 kg filling
      use 1 kg onion
      cooking-yield 80%
      serve small = 160 g
    recipe filling
      use 250 g sauce
      use 750 g rice
      cooking-yield 200%
    recipe sauce
      use 5 cup cream
      use 800 g onion
      cooking-yield 50%
    """)
    == ["small 160.0: onion 137.5, rice 37.5, cream 15.0"]
}

test "a recipe's measure can be a share of its finished batch" {
  expect weights("""
    dish lunch
      use 2 cup sauce
      use 750 g rice
      measure 10 slice = batch
      serve small = 1/2 slice
    recipe sauce
      use 2 kg cream
      cooking-yield 50%
      measure 2 l = batch
    """)
    == ["small 50.0: rice 37.5, cream 25.0"]
}

test "an ingredient and its allergen stay, however little there is" {
  some([record]) = records_of("dish lunch\n use 1 mg cream\n use 900 kg rice\n serve small = 1 g")
    else panic("there's one serving")
  expect record.allergens == Set.of<Text>(["milk"])
  expect record.purchases[1] == Purchase { name: "cream", grams: Fraction(1, 900_000_001) }
}

test "a dish isn't served by volume on the strength of its ingredients' measures" {
  expect records_of("dish lunch\n use 1 cup cream\n serve small = 9 g\n serve large = 1 cup")
    is none
}

test "a recipe that's reached by 2^60 routes is expanded once" {
  var recipes = "dish lunch\n use 1 g r0\n serve small = 10 g\nrecipe r60\n use 1 g rice\n"
  for level in 0..60 {
    recipes += "recipe r{level}\n use 1 g r{level + 1}\n use 2 g r{level + 1}\n"
  }

  expect weights(recipes) == ["small 10.0: rice 10.0"]
}

test "what's discarded needs no measure, has no row and isn't in a yield" {
  (line, cooked) = (each("10 l cream", "3 sprig onion", "2 kg rice"), each("2.5 kg", "250%"))
  expect weights("""
    dish lunch
      use-discarded {line}
      use 1 kg rice
      cooking-yield {cooked}
      serve small = 100 g
    """)
    == ["small 100.0: rice 40.0"]
}

test "an ingredient that's discarded at one level has just its weight from another" {
  expect weights("""
    dish lunch
      use 600 g stock
      use 400 g onion
      use-discarded 1 kg rice
      serve small = 100 g
    recipe stock
      use-discarded 5 each onion
      use 1 kg rice
    """)
    == ["small 100.0: rice 60.0, onion 50.0"]
}

test "what's discarded leaves its allergens, at any depth" {
  some([record]) = records_of("""
    dish lunch
      use 1 kg poached
      serve small = 9 g
    recipe poached
      use 1 kg rice
      use-discarded 1 l cream
    """)
    else panic("there's one serving")
  expect record.allergens == Set.of<Text>(["milk"])
  expect record.purchases == [Purchase { name: "rice", grams: Fraction(9) }]
}
