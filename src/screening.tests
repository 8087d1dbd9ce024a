import ./reader

const pantry = """
  allergen milk, wheat, fish
  ingredient butter
    allergens milk
  ingredient flour
    allergens wheat
    measure 1 l = 530 g
  ingredient anchovy
    allergens fish
  ingredient water
    allergens none

  """

fn screened(recipes: Str) -> Screening { screen(reader.book_of(pantry + recipes)) }

fn Screening.refused(self) -> List<Text> { @book.items.keys().filter(key => not @passed.has(key)) }

test "allergens come up through every level, from just what's used" {
  screening = screened("""
    recipe pie
      use 1 kg filling
      use 1 l flour
    recipe filling
      use 1 kg sauce
    recipe sauce
      use 1 mg butter
      use 1 kg water
    """)
  expect screening.passed["pie"].allergens == Set.of<Text>(["milk", "wheat"])
  expect screening.passed["filling"].allergens == Set.of<Text>(["milk"])
  expect screening.passed["water"].allergens.is_empty()
}

test "a recipe that contains itself is refused, with all that use it and nothing else" {
  screening = screened("""
    recipe loaf
      use 1 kg dough
    recipe dough
      use 1 kg starter
      use 1 kg paste
    recipe starter
      use 1 g Starter
    recipe paste
      use 1 kg flour
    recipe stock
      use 1 kg gravy
    recipe gravy
      use 1 kg stock
      use 1 kg paste
    """)
  expect screening.refused() == ["loaf", "dough", "starter", "stock", "gravy"]
  expect screening.cycles.map(cycle => cycle.sorted().join(" ")) == ["starter", "gravy stock"]
}

test "using a recipe by two routes isn't a cycle" {
  screening = screened("""
    recipe pie
      use 1 kg roux
      use 1 kg sauce
    recipe sauce
      use 1 kg roux
    recipe roux
      use 1 kg flour
    """)
  expect screening.refused().is_empty() and screening.cycles.is_empty()
}

test "a line that can't be weighed refuses its recipe, and those above it" {
  (line, fault) = each(
    ("use 1 l water", UseFault.no_measure),
    ("use 1 cup flour", UseFault.no_measure),
    ("use 1 l paste", UseFault.no_measure),
    ("use 1 g pepper", UseFault.unknown_name),
    ("use-untrimmed 1 g paste", UseFault.untrimmed_recipe),
    ("use-discarded 1 l pepper", UseFault.unknown_name),
    ("use-discarded 1 g paste", UseFault.discarded_recipe),
    ("use-discarded 1 l paste", UseFault.discarded_recipe),
  )
  screening = screened(
    "recipe pie\n use 1 g sauce\nrecipe sauce\n {line}\n use 1 g water\nrecipe paste\n use 1 l flour"
  )
  expect screening.refused() == ["pie", "sauce"]
  expect use_fault(screening.book, screening.book.uses_of("sauce")[0]) == fault
}
