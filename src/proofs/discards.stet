// Shows that `use-discarded` lines have no say in a dish's weights. It compares two books, and
// ignores places, since a line that's added moves those below it.
import ../book { Book, Item, Use }
import ../portions { Record }
import ../ratio { Ratio }
import ../rules
import ../weights { batch_within, per_gram_within, prepared, taken, weighed }

spec fn are_same_lines(a: [Use], b: [Use]) -> Bool {
  a.size == b.size and every at, use in a {
    use.key == b[at].key
      and use.handling == b[at].handling
      and use.helping.amount == b[at].helping.amount
  }
}

spec fn is_same_item(a: Item, b: Item) -> Bool {
  a.name == b.name and identical(a.measures, b.measures) and match a.kind {
    :ingredient(bought) => b.kind is :ingredient(other) and bought.trim_yield == other.trim_yield
    :recipe(recipe) => b.kind is :recipe(other)
      and recipe.cooking_yield == other.cooking_yield
      and are_same_lines(weighed(recipe.uses), weighed(other.uses))
  }
}

// Whether the books have the same items, apart from what their recipes discard.
spec fn differ_in_discards(a: Book, b: Book) -> Bool {
  a.items.size == b.items.size and every key: Text {
    a.items.has(key) == b.items.has(key)
      and (not a.items.has(key) or is_same_item(a.items[key], b.items[key]))
  }
}

// If both books give a record for the same serving, the two agree on every weight.
pub proof fn changes_no_weight(
  a: Book,
  b: Book,
  dish: Text,
  group: Text,
  was: Record,
  now: Record,
) {
  require differ_in_discards(a, b)
  require rules.serving(a, dish, group)?.amount == rules.serving(b, dish, group)?.amount
  require rules.is_record(a, dish, was.dish, group, was)
  require rules.is_record(b, dish, now.dish, group, now)
  claim was.grams.value() == now.grams.value()
  claim every before in was.purchases {
    every after in now.purchases {
      if before.name == after.name { before.grams.value() == after.grams.value() }
    }
  }

  same_batch(a, b, dish, a.items.size)
  prove weights.batch_grams(a, dish) == weights.batch_grams(b, dish)
  prove was.grams.value() == now.grams.value()
  prove every food: Text {
    weights.per_gram(a, dish, food) == weights.per_gram(b, dish, food)
  } by {
    same_per_gram(a, b, dish, food, a.items.size)
  }

  prove rules.lists_ingredients(a, dish, was.grams.value(), was.purchases)
  prove rules.lists_ingredients(b, dish, was.grams.value(), now.purchases)
}

proof fn same_line(a: Book, b: Book, mine: Use, theirs: Use, batch: Ratio) {
  require differ_in_discards(a, b), mine.key == theirs.key, mine.handling == theirs.handling
  require mine.helping.amount == theirs.helping.amount
  claim prepared(a, mine, batch) == prepared(b, theirs, batch)
  claim if weights.batch_grams(a, mine.key) == weights.batch_grams(b, mine.key) {
    taken(a, mine) == taken(b, theirs)
  }
}

proof fn same_batch(a: Book, b: Book, key: Text, levels: Int) {
  require differ_in_discards(a, b)
  claim batch_within(a, key, levels) == batch_within(b, key, levels)
  decreases max(levels, 0)

  if levels > 0 {
    (mine, theirs) = (weighed(a.uses_of(key)), weighed(b.uses_of(key)))
    prove are_same_lines(mine, theirs)
    prove every at, use in mine {
      prepared(a, use, batch_within(a, use.key, levels - 1))
        == prepared(b, theirs[at], batch_within(b, theirs[at].key, levels - 1))
    } by {
      same_batch(a, b, use.key, levels - 1)
      same_line(a, b, use, theirs[at], batch_within(a, use.key, levels - 1))
    }

    prove mine.map(use => prepared(a, use, batch_within(a, use.key, levels - 1)))
      == theirs.map(use => prepared(b, use, batch_within(b, use.key, levels - 1)))
  }
}

proof fn same_per_gram(a: Book, b: Book, key: Text, food: Text, levels: Int) {
  require differ_in_discards(a, b)
  claim per_gram_within(a, key, food, levels) == per_gram_within(b, key, food, levels)
  decreases max(levels, 0)

  if levels > 0 {
    (mine, theirs) = (weighed(a.uses_of(key)), weighed(b.uses_of(key)))
    prove are_same_lines(mine, theirs)
    same_batch(a, b, key, a.items.size)
    prove weights.batch_grams(a, key) == weights.batch_grams(b, key)
    prove every at, use in mine {
      taken(a, use) == taken(b, theirs[at])
        and per_gram_within(a, use.key, food, levels - 1)
          == per_gram_within(b, theirs[at].key, food, levels - 1)
    } by {
      same_line(a, b, use, theirs[at], Ratio.zero())
      same_per_gram(a, b, use.key, food, levels - 1)
    }
  }
}
