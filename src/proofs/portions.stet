// The lemmas that show a Kitchen's weights to be those in weights.stet.
part of portions

spec fn into_pot_of(book: Book, uses: [Use]) -> Ratio {
  total(uses.map(use => weights.prepared(book, use, batch_grams(book, use.key))))
}

// An item has fewer levels in it than the book has items.
proof fn rank_is_small(screened: Screening, key: Text) {
  require screened.passed.has(key)
  claim screened.passed[key].rank < screened.book.items.size

  pigeonhole(screened.passed.keys(), other => other, screened.book.items.keys())
}

proof fn batch_ignores_spare_levels(screened: Screening, key: Text, a: Int, b: Int) {
  require screened.passed.has(key), a > screened.passed[key].rank, b > screened.passed[key].rank
  claim batch_within(screened.book, key, a) == batch_within(screened.book, key, b)
  decreases a

  book = screened.book
  uses = book.uses_of(key)
  prove every use in uses {
    batch_within(book, use.key, a - 1) == batch_within(book, use.key, b - 1)
  } by {
    batch_ignores_spare_levels(screened, use.key, a - 1, b - 1)
  }

  prove uses.map(use => weights.prepared(book, use, batch_within(book, use.key, a - 1)))
    == uses.map(use => weights.prepared(book, use, batch_within(book, use.key, b - 1)))
}

proof fn batch_is_cooked(screened: Screening, key: Text) {
  require screened.passed.has(key)
  claim if screened.book.items[key].kind is :recipe(recipe) {
    batch_grams(screened.book, key)
      == weights.cooked(recipe, into_pot_of(screened.book, recipe.uses))
  }

  rank_is_small(screened, key)
  batch_ignores_spare_levels(screened, key, screened.book.items.size, screened.book.items.size + 1)
}
