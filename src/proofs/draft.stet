// What a draft has, it still has after more is added or its order is changed.
part of draft

proof fn keeps_written(
  earlier: Draft,
  later: Draft,
  original: Book,
  book: Book,
  dish: Text,
  name: Text,
) {
  require later.has_all(earlier), earlier.has_written(original, book, dish, name)
  claim later.has_written(original, book, dish, name)
}

pub proof fn keeps_dish(earlier: Draft, later: Draft, original: Book, dish: Text) {
  require later.has_all(earlier), earlier.has_dish(original, dish)
  claim later.has_dish(original, dish)

  if rules.can_serve(original, dish) {
    keeps_written(earlier, later, original, original, dish, original.items[dish].name)
  }
}

pub proof fn keeps_variant(
  earlier: Draft,
  later: Draft,
  original: Book,
  diet: Diet,
  variant: Variant,
) {
  require later.has_all(earlier), earlier.has_variant(original, diet, variant)
  claim later.has_variant(original, diet, variant)

  prove every changed: Book {
    if earlier.has_written(original, changed, variant.dish, variant.name) {
      later.has_written(original, changed, variant.dish, variant.name)
    }
  }
}
