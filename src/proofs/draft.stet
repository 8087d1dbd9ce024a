// What a draft has, it still has after more is added or its order is changed.
part of draft

proof fn keeps_written(
  earlier: Draft,
  later: Draft,
  pantry: Book,
  book: Book,
  dish: Text,
  name: Text,
) {
  require later.has_all(earlier), earlier.has_written(pantry, book, dish, name)
  claim later.has_written(pantry, book, dish, name)
}

pub proof fn keeps_dish(earlier: Draft, later: Draft, book: Book, dish: Text) {
  require later.has_all(earlier), earlier.has_dish(book, dish)
  claim later.has_dish(book, dish)

  if rules.can_serve(book, dish) {
    keeps_written(earlier, later, book, book, dish, book.items[dish].name)
  }
}

pub proof fn keeps_variant(earlier: Draft, later: Draft, book: Book, diet: Diet, variant: Variant) {
  require later.has_all(earlier), earlier.has_variant(book, diet, variant)
  claim later.has_variant(book, diet, variant)

  prove every changed: Book {
    if earlier.has_written(book, changed, variant.dish, variant.name) {
      later.has_written(book, changed, variant.dish, variant.name)
    }
  }
}
