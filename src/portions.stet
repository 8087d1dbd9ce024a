// Works out how much of each purchased ingredient is in each serving of a dish.
part proofs/portions

import ./book { Book, Recipe, Use }
import ./fraction { Fraction }
import ./ratio { Ratio, total }
import ./rules
import ./screening { Screening }
import ./units { Amount }
import ./weights { batch_grams, batch_within, into_pot_of, per_gram, per_gram_within, weighed }

// One age group's serving of a dish. Its purchases have the heaviest first.
pub data Record {
  dish: Text,
  group: Text,
  grams: Fraction,
  allergens: Set<Text>,
  purchases: List<Purchase>,
}

// The weight is before trimming and cooking.
pub data Purchase { name: Text, grams: Fraction }

// What a recipe makes, and what it takes for each line that's weighed. That's a purchased weight
// for an ingredient, and a finished weight for another recipe.
data Batch { finished_grams: Fraction, yield_share: Fraction, parts: List<(Text, Fraction)> }

// There's a batch for each recipe that passed.
pub type Kitchen { pub readonly screening: Screening, batches: Map<Text, Batch> }
  claim are_weighed(@screening.book, @batches)
  claim every key, _ in @screening.passed {
    @batches.has(key) == (@screening.book.items[key].kind is :recipe(_))
  }

spec fn are_weighed(book: Book, batches: Map<Text, Batch>) -> Bool {
  every key, batch in batches {
    batch.finished_grams.value() == batch_grams(book, key)
      and are_taken(book, weighed(book.uses_of(key)), batch.parts)
      and book.items.get(key)?.kind is some(:recipe(recipe))
      and batch.yield_share.value() == weights.yield_share(book, recipe)
  }
}

spec fn has_batch(book: Book, batches: Map<Text, Batch>, key: Text) -> Bool {
  book.items.get(key) is some(item) and (item.kind is :ingredient(_) or batches.has(key))
}

spec fn are_taken(book: Book, uses: [Use], parts: [(Text, Fraction)]) -> Bool {
  parts.size == uses.size and every at, use in uses {
    parts[at].0 == use.key and parts[at].1.value() == weights.taken(book, use)
  }
}

pub fn Kitchen.new(take book: Book) -> Kitchen {
  claim identical(result.screening.book, old book)

  screened = screening.screen(book)
  var batches = Map<Text, Batch>()
  for at, key in screened.passed.keys() {
    invariant are_weighed(screened.book, batches)
    invariant every done, pass in screened.passed {
      batches.has(done) == (pass.rank < at and screened.book.items[done].kind is :recipe(_))
    }

    proof batch_is_cooked(screened, key)
    if screened.book.items[key].kind is :recipe(recipe) {
      batches[key] = weigh_batch(screened.book, batches, recipe)
    }
  }

  Kitchen { screening: screened, batches }
}

fn weigh_batch(book: Book, batches: Map<Text, Batch>, recipe: Recipe) -> Batch {
  proved require are_weighed(book, batches), any use in recipe.uses { use.is_weighed() }
  proved require every use in recipe.uses {
    rules.is_usable(book, use) and has_batch(book, batches, use.key)
  }

  claim result.finished_grams.value() == weights.cooked(recipe, into_pot_of(book, recipe.uses))
  claim result.yield_share.value() == weights.yield_share(book, recipe)
  claim are_taken(book, weighed(recipe.uses), result.parts)

  var parts = List<(Text, Fraction)>(), into_pot: Fraction? = none
  for at, use in recipe.uses {
    invariant are_taken(book, weighed(recipe.uses[..at]), parts)
    invariant into_pot is not none or every done in recipe.uses[..at] { not done.is_weighed() }
    invariant amount_of(into_pot) == into_pot_of(book, recipe.uses[..at])

    if not use.is_weighed() { continue }

    item = book.items[use.key]
    grams = grams_of(book, batches, use.key, use.helping.amount)
      else panic("screening found a measure for each line")
    (taken, prepared) = match item.kind {
      :recipe(_) => (grams, grams)
      :ingredient(bought) if use.handling is :untrimmed => (grams, grams.times(bought.trim_yield))
      :ingredient(bought) => (grams.over(bought.trim_yield), grams)
    }

    parts.push((use.key, taken))
    into_pot = added(into_pot, prepared)
  }

  raw_grams = into_pot else panic("a recipe uses something")
  (finished_grams, yield_share) = match recipe.cooking_yield {
    :share(share) => (share.times(raw_grams), share)
    :grams(grams) => (grams, grams.over(raw_grams))
  }

  Batch { finished_grams, yield_share, parts }
}

// Returns what a recipe finishes at, as a share of all that goes into it after trimming.
pub fn Kitchen.yield_share(self, key: Text) -> Fraction {
  proved require @screening.passed.has(key), @screening.book.items[key].kind is :recipe(_)
  claim if @screening.book.items[key].kind is :recipe(recipe) {
    result.value() == weights.yield_share(@screening.book, recipe)
  }

  @batches[key].yield_share
}

spec fn amount_of(so_far: Fraction?) -> Ratio {
  if so_far is some(sum) { sum.value() } else { Ratio.zero() }
}

fn added(so_far: Fraction?, more: Fraction) -> Fraction {
  claim result.value() == amount_of(so_far).plus(more.value())

  proof ratio.zero_and_one(more.value())
  if so_far is some(sum) { sum.plus(more) } else { more }
}

fn grams_of(book: Book, batches: Map<Text, Batch>, key: Text, amount: Amount) -> Fraction? {
  proved require has_batch(book, batches, key), are_weighed(book, batches)
  claim (result is not none) == rules.can_weigh(book.items[key], amount)
  claim if result is some(grams) {
    grams.value() == weights.grams_of(book.items[key], amount, batch_grams(book, key))
  }

  match try units.weigh(amount, book.items[key].measures) {
    :grams(grams) => grams
    :batches(share) => share.times(batches[key].finished_grams)
  }
}

// How many grams are needed of each item, by its key.
type Needs = Map<Text, Fraction>

// Replaces what's needed of a recipe with what that takes of each thing that it uses.
fn Kitchen.open_up(self, recipe: Text, edit needed: Needs, keys: ProofOnly<List<Text>>) {
  spec book = @screening.book
  proved require are_closed(@screening, keys),
    keys.has(recipe),
    @batches.has(recipe),
    needed.has(recipe)
  claim every key, _ in old needed { key == recipe or needed.has(key) }
  claim every use in weighed(book.uses_of(recipe)) { needed.has(use.key) }
  claim owe_the_same(book, keys, needed, old needed)
  claim every key, _ in needed {
    (key != recipe and (old needed).has(key)) or is_weighed_into(@screening, key, recipe)
  }

  batch = @batches[recipe]
  grams = needed.swap_remove(recipe) else panic("whatever uses an item has a higher rank")
  share = grams.over(batch.finished_grams)
  spec start = Opening { keys, recipe, grams: grams.value(), rest: needed }
  proof opens_no_lines(book, start)
  proof ratio.zero_and_one(grams.value())
  for at, (part, part_grams) in batch.parts {
    invariant has_opened(book, start, at, needed)
    invariant every key, _ in start.rest { needed.has(key) }
    invariant every use in weighed(book.uses_of(recipe))[..at] { needed.has(use.key) }
    invariant every key, _ in needed {
      start.rest.has(key) or is_weighed_into(@screening, key, recipe)
    }

    // Without this step, the last invariant takes a long search.
    prove book.uses_of(recipe).has(weighed(book.uses_of(recipe))[at])
    spec before = needed
    needed[part] = added(needed.get(part), part_grams.times(share))
    proof opens_a_line(book, start, at, before, needed)
  }

  proof opens_every_line(@screening, start, old needed, needed)
}

// Returns what's purchased of each ingredient for one gram of the finished dish.
fn Kitchen.expand(self, dish: Text, contents: [Text]) -> Needs {
  spec book = @screening.book
  proved require are_closed(@screening, contents), contents.has(dish), @batches.has(dish)
  proved require every inner in contents {
    inner == dish or any outer in contents { rules.has_line_for(book, outer, inner) }
  }

  claim every food in contents {
    book.items[food].kind is :recipe(_)
      or result.has(food) == any outer in contents { rules.has_weighed_line_for(book, outer, food) }
  }

  claim every food in contents {
    book.items[food].kind is :recipe(_) or amount_of(result.get(food)) == per_gram(book, dish, food)
  }

  // A recipe comes after all that use it, so it's expanded just once, however many routes it has.
  order = contents.sorted_by(key => -@screening.passed[key].rank)
  var needed = Map.of_pairs([(dish, Fraction(1))])
  spec start = needed
  prove rules.has_no_repeats(order)
  prove every key: Text { order.has(key) == contents.has(key) }
  prove every later in 0..order.size {
    every earlier in 0..=later { not is_below(@screening, order[earlier], order[later]) }
  }

  proof users_come_first(@screening, dish, contents, order)
  for at, key in order {
    invariant owe_the_same(book, contents, needed, start)
    invariant every later, inner in order {
      if inner == dish
          or any earlier in 0..at { rules.has_weighed_line_for(book, order[earlier], inner) } {
        needed.has(inner) or (later < at and @batches.has(inner))
      }
    }

    invariant every inner, _ in needed {
      inner == dish or any outer in contents { rules.has_weighed_line_for(book, outer, inner) }
    }

    invariant every done in order[..at] { not (@batches.has(done) and needed.has(done)) }

    prove every done in order[..=at] { not is_below(@screening, done, key) }
    if @batches.has(key) { @open_up(key, edit needed, proof_only(contents)) }
  }

  proof leaves_the_purchases(@screening, contents, dish, start, needed)
  needed
}

// Returns what's purchased for one gram of the finished dish, with the heaviest first.
fn Kitchen.purchases_per_gram(self, dish: Text) -> List<Purchase> {
  proved require @screening.passed.has(dish), @batches.has(dish)
  claim rules.lists_ingredients(@screening.book, dish, Ratio.one(), result)

  book = @screening.book
  contents = book.contents(dish)
  prove every key in contents { book.items.has(key) }
  proof contents_are_closed(@screening, dish, contents)
  needed = @expand(dish, contents)

  // Nothing is needed of an ingredient that's only discarded.
  ingredients = contents.filter(key => book.items[key].kind is :ingredient(_) and needed.has(key))
  prove every key in ingredients { book.items.has(key) and needed.has(key) }

  var purchases =
    ingredients.map(key => Purchase { name: book.items[key].name, grams: needed[key] })
  proof lists_each_once(book, dish, ingredients, purchases)
  spec unsorted = purchases
  purchases.sort_by(purchase => purchase.name[..])
  purchases.sort_with((a, b) => a.grams.is_above(b.grams))
  proof any_order_lists_them(book, dish, unsorted, purchases)
  purchases
}

// Returns a record with this name for each of the dish's servings, or none if the dish is refused.
pub fn Kitchen.records(self, dish: Text, name: Text) -> List<Record>? {
  proved require rules.is_dish(@screening.book, dish)
  claim if result is some(records) {
    @screening.passed.get(dish) is some(pass)
      and every record in records { record.allergens == pass.allergens }
  }

  claim (result is not none) == rules.can_serve(@screening.book, dish)
  claim if result is some(records) {
    rules.are_records(@screening.book, dish, name, records)
      and rules.is_written(@screening.book, dish, name, records)
  }

  proof screening.passes_if_sound(@screening, dish)
  book = @screening.book
  pass = try @screening.passed.get(dish)
  prove every allergen: Text {
    pass.allergens.has(allergen) == rules.has_allergen(book, dish, allergen)
  } by {
    screening.has_just_its_allergens(@screening, dish, allergen)
  }

  in_a_gram = @purchases_per_gram(dish)
  var records = List<Record>()
  for group_key, group in book.groups {
    invariant rules.are_records(book, dish, name, records)
    invariant every record in records { record.allergens == pass.allergens }
    invariant every done, _ in book.groups {
      if not _rest.has(done) and rules.serving(book, dish, done) is some(size) {
        rules.can_weigh(book.items[dish], size.amount)
          and any record in records { rules.is_record(book, dish, name, done, record) }
      }
    }

    serving = book.servings_of(dish).get(group_key) else continue
    grams = try grams_of(book, @batches, dish, serving.amount)
    purchases = in_a_gram.map(one => Purchase { name: one.name, grams: one.grams.times(grams) })
    prove rules.lists_ingredients(book, dish, grams.value(), purchases)
    record = Record { dish: name, group, grams, allergens: pass.allergens, purchases }
    prove rules.is_record(book, dish, name, group_key, record)
    records.push(record)
  }

  records
}
