// The lemmas that show a Kitchen's weights to be those in weights.stet.
part of portions

// An item has fewer levels in it than the book has items.
proof fn rank_is_small(screened: Screening, key: Text) {
  require screened.passed.has(key)
  claim screened.passed[key].rank < screened.book.items.size

  pigeonhole(screened.passed.keys(), other => other, screened.book.items.keys())
}

proof fn batch_ignores_spare_levels(screened: Screening, key: Text, a: Int, b: Int) {
  require screened.passed.has(key), a > screened.passed[key].rank, b > screened.passed[key].rank
  claim batch_within(screened.book, key, a) == batch_within(screened.book, key, b)
  decreases a

  book = screened.book
  uses = weighed(book.uses_of(key))
  prove every use in uses {
    batch_within(book, use.key, a - 1) == batch_within(book, use.key, b - 1)
  } by {
    batch_ignores_spare_levels(screened, use.key, a - 1, b - 1)
  }

  prove uses.map(use => weights.prepared(book, use, batch_within(book, use.key, a - 1)))
    == uses.map(use => weights.prepared(book, use, batch_within(book, use.key, b - 1)))
}

proof fn batch_is_cooked(screened: Screening, key: Text) {
  require screened.passed.has(key)
  claim if screened.book.items[key].kind is :recipe(recipe) {
    batch_grams(screened.book, key)
      == weights.cooked(recipe, into_pot_of(screened.book, recipe.uses))
  }

  rank_is_small(screened, key)
  batch_ignores_spare_levels(screened, key, screened.book.items.size, screened.book.items.size + 1)
}

// What each of a recipe's lines adds to its `per_gram` of an ingredient.
spec fn by_line(book: Book, key: Text, food: Text) -> [Ratio] {
  weighed(book.uses_of(key)).map(
    use => weights.taken(book, use)
      .over(batch_grams(book, key))
      .times(per_gram(book, use.key, food))
  )
}

proof fn per_gram_ignores_spare_levels(screened: Screening, key: Text, food: Text, a: Int, b: Int) {
  require screened.passed.has(key), a > screened.passed[key].rank, b > screened.passed[key].rank
  claim per_gram_within(screened.book, key, food, a) == per_gram_within(screened.book, key, food, b)
  decreases a

  book = screened.book
  prove every use in book.uses_of(key) {
    per_gram_within(book, use.key, food, a - 1) == per_gram_within(book, use.key, food, b - 1)
  } by {
    per_gram_ignores_spare_levels(screened, use.key, food, a - 1, b - 1)
  }
}

proof fn per_gram_adds_up(screened: Screening, key: Text, food: Text) {
  require screened.passed.has(key)
  claim per_gram(screened.book, key, food) == match screened.book.items[key].kind {
    :recipe(_) => total(by_line(screened.book, key, food))
    :ingredient(_) => if key == food { Ratio.one() } else { Ratio.zero() }
  }

  rank_is_small(screened, key)
  per_gram_ignores_spare_levels(
    screened,
    key,
    food,
    screened.book.items.size,
    screened.book.items.size + 1,
  )
}

// How much of a food is in what's needed of each of these items. Expanding a recipe keeps the
// total.
spec fn owed(book: Book, keys: [Text], needed: Needs, food: Text) -> [Ratio] {
  keys.map(key => amount_of(needed.get(key)).times(per_gram(book, key, food)))
}

// Whether the only change is that this much more of one item is needed.
spec fn needs_more(before: Needs, after: Needs, key: Text, more: Ratio) -> Bool {
  amount_of(after.get(key)) == amount_of(before.get(key)).plus(more) and every other: Text {
    other == key or amount_of(after.get(other)) == amount_of(before.get(other))
  }
}

proof fn owes_more(
  book: Book,
  keys: [Text],
  before: Needs,
  after: Needs,
  key: Text,
  more: Ratio,
  food: Text,
) {
  require rules.has_no_repeats(keys), keys.has(key), needs_more(before, after, key, more)
  claim total(owed(book, keys, after, food))
    == total(owed(book, keys, before, food)).plus(more.times(per_gram(book, key, food)))

  (had, each) = (amount_of(before.get(key)), per_gram(book, key, food))
  ratio.distributes(each, had, more)
  ratio.products_regroup(each, had, each)
  ratio.products_regroup(each, more, each)
  ratio.products_regroup(each, had.plus(more), each)
  if keys.find(key) is some(at) {
    ratio.total_grows(
      owed(book, keys, before, food),
      owed(book, keys, after, food),
      at,
      more.times(each),
    )
  }
}

// If just one item can have any of the food in it, that's all that's owed.
proof fn owes_one(book: Book, keys: [Text], needed: Needs, key: Text, food: Text) {
  require rules.has_no_repeats(keys), keys.has(key)
  require every other in keys {
    other == key or not needed.has(other) or per_gram(book, other, food) == Ratio.zero()
  }

  claim total(owed(book, keys, needed, food))
    == amount_of(needed.get(key)).times(per_gram(book, key, food))

  if keys.find(key) is some(at) { ratio.total_of_one(owed(book, keys, needed, food), at) }
}

// A line's share of a batch is the same share of what's in it.
proof fn line_scales(
  rest: Ratio,
  grams: Ratio,
  done: Ratio,
  part: Ratio,
  batch: Ratio,
  each: Ratio,
) {
  claim rest.plus(grams.times(done)).plus(part.times(grams.over(batch)).times(each))
    == rest.plus(grams.times(done.plus(part.over(batch).times(each))))

  inverse = Ratio.of(batch.bottom, batch.top)
  ratio.products_regroup(part, grams, inverse)
  ratio.products_regroup(grams, part, inverse)
  ratio.products_regroup(grams, part.over(batch), each)
  ratio.distributes(grams, done, part.over(batch).times(each))
  ratio.sums_regroup(rest, grams.times(done), grams.times(part.over(batch).times(each)))
}

// Whether these are items that passed, each once, along with all that they use.
spec fn are_closed(screened: Screening, keys: [Text]) -> Bool {
  rules.has_no_repeats(keys) and every key in keys {
    screened.passed.has(key) and every use in screened.book.uses_of(key) { keys.has(use.key) }
  }
}

proof fn contents_are_closed(screened: Screening, dish: Text, contents: [Text]) {
  require screened.passed.has(dish), rules.has_no_repeats(contents)
  require every key in contents { rules.holds(screened.book, dish, key) }
  require every key, _ in screened.book.items {
    not rules.holds(screened.book, dish, key) or contents.has(key)
  }

  claim are_closed(screened, contents), contents.has(dish)

  rules.holds_its_parts(screened.book, dish)
  prove every key in contents { screened.passed.has(key) } by {
    screening.holds_passed(screened, dish, key)
  }

  prove every key in contents {
    every use in screened.book.uses_of(key) { contents.has(use.key) }
  } by {
    rules.holds_its_parts(screened.book, key)
    rules.holds_through(screened.book, dish, key, use.key)
  }
}

spec fn is_below(screened: Screening, inner: Text, outer: Text) -> Bool {
  screened.passed.get(inner) is some(low)
    and screened.passed.get(outer) is some(high)
    and low.rank < high.rank
}

spec fn is_weighed_into(screened: Screening, inner: Text, outer: Text) -> Bool {
  is_below(screened, inner, outer) and rules.has_weighed_line_for(screened.book, outer, inner)
}

spec fn owe_the_same(book: Book, keys: [Text], a: Needs, b: Needs) -> Bool {
  every food: Text {
    total(owed(book, keys, a, food)) == total(owed(book, keys, b, food))
  }
}

// These grams of a recipe are being expanded, and `rest` is what else was needed at the start.
spec data Opening { keys: List<Text>, recipe: Text, grams: Ratio, rest: Needs }
  where recipe.size <= Size.max_items()

spec fn owed_after(book: Book, start: Opening, lines: Int, food: Text) -> Ratio {
  done = by_line(book, start.recipe, food).first_items(max(lines, 0))
  total(owed(book, start.keys, start.rest, food)).plus(start.grams.times(total(done)))
}

// Whether `needed` has this many of the recipe's lines added to it.
spec fn has_opened(book: Book, start: Opening, lines: Int, needed: Needs) -> Bool {
  opaque

  every food: Text {
    total(owed(book, start.keys, needed, food)) == owed_after(book, start, lines, food)
  }
}

proof fn opens_no_lines(book: Book, start: Opening) {
  claim has_opened(book, start, 0, start.rest)

  prove every food: Text {
    total(owed(book, start.keys, start.rest, food)) == owed_after(book, start, 0, food)
  } by {
    ratio.zero_and_one(start.grams)
    ratio.zero_and_one(total(owed(book, start.keys, start.rest, food)))
  }
}

proof fn opens_a_line(book: Book, start: Opening, at: Int, before: Needs, after: Needs) {
  require 0 <= at < weighed(book.uses_of(start.recipe)).size, has_opened(book, start, at, before)

  spec use = weighed(book.uses_of(start.recipe))[at]
  spec batch = batch_grams(book, start.recipe)
  spec more = weights.taken(book, use).times(start.grams.over(batch))

  require rules.has_no_repeats(start.keys),
    start.keys.has(use.key),
    needs_more(before, after, use.key, more)

  claim has_opened(book, start, at + 1, after)

  prove every food: Text {
    total(owed(book, start.keys, after, food)) == owed_after(book, start, at + 1, food)
  } by {
    owes_more(book, start.keys, before, after, use.key, more, food)
    line_scales(
      total(owed(book, start.keys, start.rest, food)),
      start.grams,
      total(by_line(book, start.recipe, food)[..at]),
      weights.taken(book, use),
      batch,
      per_gram(book, use.key, food),
    )
  }
}

proof fn opens_every_line(screened: Screening, start: Opening, before: Needs, after: Needs) {
  spec book = screened.book

  require are_closed(screened, start.keys),
    start.keys.has(start.recipe),
    book.items[start.recipe].kind is :recipe(_)
  require needs_more(start.rest, before, start.recipe, start.grams)
  require has_opened(book, start, weighed(book.uses_of(start.recipe)).size, after)

  claim owe_the_same(book, start.keys, after, before)

  prove every food: Text {
    total(owed(book, start.keys, before, food))
      == owed_after(book, start, weighed(book.uses_of(start.recipe)).size, food)
  } by {
    owes_more(book, start.keys, start.rest, before, start.recipe, start.grams, food)
    per_gram_adds_up(screened, start.recipe, food)
  }
}

// Once no recipe is needed any more, what's needed of an ingredient is all that's owed of it.
proof fn leaves_the_purchases(
  screened: Screening,
  keys: [Text],
  dish: Text,
  start: Needs,
  end: Needs,
) {
  spec book = screened.book

  require are_closed(screened, keys), keys.has(dish), owe_the_same(book, keys, end, start)
  require amount_of(start.get(dish)) == Ratio.one(), every key, _ in start { key == dish }
  require every key in keys { book.items[key].kind is :ingredient(_) or not end.has(key) }

  claim every food in keys {
    book.items[food].kind is :recipe(_) or amount_of(end.get(food)) == per_gram(book, dish, food)
  } by {
    owes_one(book, keys, start, dish, food)
    owes_one(book, keys, end, food, food)
    per_gram_adds_up(screened, food, food)
    ratio.zero_and_one(per_gram(book, dish, food))
    ratio.zero_and_one(amount_of(end.get(food)))
  }
}

// In order of falling rank, each recipe in a dish comes after one that weighs some of it.
proof fn users_come_first(screened: Screening, dish: Text, keys: [Text], order: [Text]) {
  spec book = screened.book

  require every key: Text { order.has(key) == keys.has(key) }
  require every key in keys {
    screened.passed.has(key)
      and (key == dish or any outer in keys { rules.has_line_for(book, outer, key) })
  }

  require every later in 0..order.size {
    every earlier in 0..=later { not is_below(screened, order[earlier], order[later]) }
  }

  claim every later, inner in order {
    inner == dish
      or book.items[inner].kind is :ingredient(_)
      or any earlier in 0..later { rules.has_weighed_line_for(book, order[earlier], inner) }
  } by {
    if keys.first_where(outer => rules.has_line_for(book, outer, inner)) is some(outer) {
      prove order.has(outer), is_below(screened, inner, outer)
      prove book.items[inner].kind is :ingredient(_)
        or rules.has_weighed_line_for(book, outer, inner)
    }
  }
}

// A purchase for each ingredient's key is a right list, since different keys have different names.
proof fn lists_each_once(book: Book, dish: Text, keys: [Text], purchases: [Purchase]) {
  require rules.has_no_repeats(keys), purchases.size == keys.size
  require every key, _ in book.items { not rules.is_served_in(book, dish, key) or keys.has(key) }

  require every at, key in keys {
    rules.is_served_in(book, dish, key)
      and purchases[at].name == book.items[key].name
      and purchases[at].grams.value() == per_gram(book, dish, key)
  }

  claim rules.lists_ingredients(book, dish, Ratio.one(), purchases)
}

proof fn any_order_lists_them(book: Book, dish: Text, before: [Purchase], after: [Purchase]) {
  require rules.lists_ingredients(book, dish, Ratio.one(), before), is_permutation(before, after)
  claim rules.lists_ingredients(book, dish, Ratio.one(), after)

  // Both lists have the same purchases, and reordering can't make two names the same.
  proof {
    prove every purchase in after { before.has(purchase) }
    prove every purchase in before { after.has(purchase) }
    prove before.all_distinct(purchase => purchase.name)
    prove after.all_distinct(purchase => purchase.name)
  }
}
