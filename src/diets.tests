import ./fraction { Fraction }
import ./reader

const recipes = """
  ingredient potato
    allergens none
    trim-yield 80%
  ingredient cheese
    allergens none
  ingredient butter
    allergens none
  ingredient oil
    allergens none
  recipe bake
    use-untrimmed 2.5 kg potato; sliced
    step Layer the potato with cheese.
    use 1 kg cheese; grated
    use 1 kg sauce
    cooking-yield 3.2 kg
  recipe sauce
    use 1 kg butter; melted
  recipe gravy
    use 1 kg butter
    use 1 kg oil
  diet light

  """

fn bake_with(changes: Str) -> Book {
  book = reader.book_of(recipes + changes)
  changed_book(Kitchen(book), book.diets["light"], ["bake"])
}

fn lines_of(book: Book, key: Str) -> List<Text> {
  book.uses_of(key).map(use => "{use.helping.text} {use.name}")
}

fn recipe_of(book: Book, key: Str) -> Recipe {
  :recipe(recipe) = book.items[key].kind else panic("it's a recipe")
  recipe
}

test "a swapped line keeps its amount, its trimming and its preparation" {
  book = bake_with("  swap potato = Oil")
  expect lines_of(book, "bake") == ["2.5 kg Oil", "1 kg cheese", "1 kg sauce"]
  expect book.uses_of("bake")[0].handling is :untrimmed
  expect recipe_of(book, "bake").steps.map(step => step.text)
    == ["Oil: sliced", "Layer the potato with cheese.", "cheese: grated"]
}

test "an omitted line takes its preparation with it, and no other step" {
  book = bake_with("  omit cheese")
  expect lines_of(book, "bake") == ["2.5 kg potato", "1 kg sauce"]
  expect recipe_of(book, "bake").steps.map(step => step.text)
    == ["potato: sliced", "Layer the potato with cheese."]
}

test "a line is changed once, and a replacement's own lines are changed too" {
  book = bake_with("  swap sauce = gravy\n  swap cheese = butter\n  swap butter = oil\n  omit oil")
  expect lines_of(book, "bake") == ["2.5 kg potato", "1 kg butter", "1 kg gravy"]
  expect lines_of(book, "gravy") == ["1 kg oil"]
  expect book.items.keys() == ["bake", "potato", "butter", "gravy", "oil"]
}

test "a yield from the scales keeps the share that it had as written" {
  book = bake_with(each("  omit cheese", "  swap potato = oil", "  omit oil"))
  expect recipe_of(book, "bake").cooking_yield == :share(Fraction(4, 5))
}

test "a recipe with nothing left to use doesn't pass, and nor does one that uses it" {
  book = bake_with("  omit butter")
  expect book.items.keys() == ["bake", "potato", "cheese", "sauce"]
  expect screening.screen(book).passed.keys() == ["potato", "cheese"]
}
