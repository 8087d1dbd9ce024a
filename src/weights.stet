// What a recipe's weights should be, said about the book alone and by plain recursion. Only claims
// use this module, and it mustn't call the code that they judge. A book with a cycle in it has no
// bottom, so the recursions stop after as many levels as there are items.
import ./book { Book, Item, Recipe, Use }
import ./ratio { Ratio, total }
import ./units { Amount }

// What an amount of an item weighs, given the weight of a batch of it.
pub spec fn grams_of(item: Item, amount: Amount, batch: Ratio) -> Ratio {
  match amount {
    :grams(grams) => grams.value()
    :measured(size, base) => match item.measures.get(base) {
      some(:grams(one)) => one.value().times(size.value())
      some(:batches(one)) => one.value().times(size.value()).times(batch)
      none => Ratio.zero()
    }
  }
}

// The lines that count toward any weight.
pub spec fn weighed(uses: [Use]) -> [Use] { uses.filter(use => use.handling is not :discarded) }

// What a line puts in the pot, which is after trimming.
pub spec fn prepared(book: Book, use: Use, batch: Ratio) -> Ratio {
  item = book.items.get(use.key) else return Ratio.zero()
  grams = grams_of(item, use.helping.amount, batch)
  if item.kind is :ingredient(bought) and use.handling is :untrimmed {
    grams.times(bought.trim_yield.value())
  } else {
    grams
  }
}

// What a line takes of its item, which is before trimming.
pub spec fn taken(book: Book, use: Use) -> Ratio {
  item = book.items.get(use.key) else return Ratio.zero()
  grams = grams_of(item, use.helping.amount, batch_grams(book, use.key))
  if item.kind is :ingredient(bought) and use.handling is :prepared {
    grams.over(bought.trim_yield.value())
  } else {
    grams
  }
}

// What a finished batch of a recipe weighs.
pub spec fn batch_grams(book: Book, key: Text) -> Ratio {
  opaque

  batch_within(book, key, book.items.size)
}

pub spec fn batch_within(book: Book, key: Text, levels: Int) -> Ratio {
  decreases max(levels, 0)

  if levels <= 0 { return Ratio.zero() }
  some(:recipe(recipe)) = book.items.get(key)?.kind else return Ratio.zero()
  cooked(
    recipe,
    total(
      weighed(recipe.uses).map(use => prepared(book, use, batch_within(book, use.key, levels - 1)))
    ),
  )
}

pub spec fn cooked(recipe: Recipe, into_pot: Ratio) -> Ratio {
  match recipe.cooking_yield {
    :share(share) => share.value().times(into_pot)
    :grams(grams) => grams.value()
  }
}

pub spec fn into_pot_of(book: Book, uses: [Use]) -> Ratio {
  total(weighed(uses).map(use => prepared(book, use, batch_grams(book, use.key))))
}

// What a recipe finishes at, as a share of all that goes into it after trimming.
pub spec fn yield_share(book: Book, recipe: Recipe) -> Ratio {
  opaque

  match recipe.cooking_yield {
    :share(share) => share.value()
    :grams(grams) => grams.value().over(into_pot_of(book, recipe.uses))
  }
}

// How much of an ingredient is purchased for one gram of an item, by all routes together.
pub spec fn per_gram(book: Book, key: Text, ingredient: Text) -> Ratio {
  opaque

  per_gram_within(book, key, ingredient, book.items.size)
}

pub spec fn per_gram_within(book: Book, key: Text, ingredient: Text, levels: Int) -> Ratio {
  decreases max(levels, 0)

  if levels <= 0 { return Ratio.zero() }
  some(:recipe(recipe)) = book.items.get(key)?.kind
    else return if key == ingredient { Ratio.one() } else { Ratio.zero() }
  total(
    weighed(recipe.uses).map(
      use => taken(book, use)
        .over(batch_grams(book, key))
        .times(per_gram_within(book, use.key, ingredient, levels - 1))
    )
  )
}
