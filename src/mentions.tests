import ./reader

const pantry = """
  allergen milk, Tree nuts, peanuts, egg, sesame
  ingredient butter
    allergens milk
  ingredient peanut butter
    allergens peanuts
  ingredient egg
    allergens milk
  ingredient crème fraîche (30%)
    allergens milk
  ingredient #1 pesto
    allergens tree nuts
  ingredient oat milk
    allergens none
  recipe custard
    use 1 kg egg

  """

fn named_by(line: Str) -> List<Text> {
  book = reader.book_of("{pantry}recipe soup\n  use 1 g salt\n  {line}")
  Mentions(Names(book), book).of("soup").map(mention => mention.allergen)
}

test "a name is found whatever its case and spacing, even if no ingredient has that allergen" {
  expect named_by("step Add tree \t NUTS") == ["Tree nuts"]
  expect named_by("step Sesame") == ["sesame"]
  expect named_by("step Fold in CRE\u{300}ME\u{a0}FRAÎCHE (30%).") == ["milk"]
}

test "a name isn't found if a letter or a digit touches it" {
  text = each("peanut", "buttermilk", "milk2", "2milk", "émilk", "milke\u{301}", "milk٣", "(30%)")
  expect named_by("step Add {text}.").is_empty()
  expect named_by("step Add crème fraîche (30%)x.").is_empty()
  expect named_by("step Add {each("milk-free", "(milk)", "“milk”", "buttermilk/milk")}.")
    == ["milk"]
}

test "a name may start with a mark" {
  expect named_by("step {each("", "Add ", "(")}#1 pesto") == ["Tree nuts"]
  expect named_by("step Add#1 pesto").is_empty()
}

test "each allergen of each name is found once, even where names overlap" {
  expect named_by("step Add peanut butter.") == ["milk", "peanuts"]
  expect named_by("step Add egg, egg and milk.") == ["egg", "milk"]
}

test "a recipe's name isn't looked for" { expect named_by("step Serve with custard.").is_empty() }

test "just what follows a use line's semicolon is searched" {
  expect named_by("use 1 l oat milk; chilled").is_empty()
  expect named_by("use-untrimmed 1 l oat milk; chilled;sesame: toasted") == ["sesame"]
}
