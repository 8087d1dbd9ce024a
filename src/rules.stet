// What SPEC.md and NOTES.md ask, said about the book alone. Only claims use this module, and it
// mustn't call the code that they judge.
import ./book { Book, Helping, Item, Use }
import ./portions { Purchase, Record }
import ./ratio { Ratio }
import ./units { Amount }
import ./weights

// Whether `inner` is exactly this many levels down in `outer`.
pub spec fn contains(book: Book, outer: Text, inner: Text, levels: Int) -> Bool {
  decreases max(levels, 0)

  if levels <= 0 { return outer == inner }
  any use in book.uses_of(outer) { contains(book, use.key, inner, levels - 1) }
}

pub spec data Depth { levels: Int } where levels >= 0

// Whether `inner` is `outer`, or is in it at any depth.
pub spec fn holds(book: Book, outer: Text, inner: Text) -> Bool {
  any depth: Depth { contains(book, outer, inner, depth.levels) }
}

// Whether these are the keys of `outer` and all that's in it, and of nothing else.
pub spec fn are_contents(book: Book, outer: Text, keys: [Text]) -> Bool {
  every inner: Text {
    keys.has(inner) == (book.items.has(inner) and holds(book, outer, inner))
  }
}

pub spec fn has_line_for(book: Book, outer: Text, inner: Text) -> Bool {
  any use in book.uses_of(outer) { use.key == inner }
}

pub spec fn has_weighed_line_for(book: Book, outer: Text, inner: Text) -> Bool {
  any use in book.uses_of(outer) { use.key == inner and use.handling is not :discarded }
}

pub spec fn contains_itself(book: Book, recipe: Text) -> Bool {
  any use in book.uses_of(recipe) { holds(book, use.key, recipe) }
}

// A volume or a count needs a measure of that very item.
pub spec fn can_weigh(item: Item, amount: Amount) -> Bool {
  amount is not :measured(_, base) or item.measures.has(base)
}

pub spec fn is_usable(book: Book, use: Use) -> Bool {
  book.items.get(use.key) is some(item)
    and (use.handling is :discarded or can_weigh(item, use.helping.amount))
    and (item.kind is :ingredient(_) or use.handling is :prepared)
}

// Whether there's no cycle, no faulty line and no empty recipe anywhere in an item.
pub spec fn is_sound(book: Book, outer: Text) -> Bool {
  opaque

  claim if result { book.items.has(outer) }

  book.items.has(outer) and every inner, item in book.items {
    if holds(book, outer, inner) {
      not contains_itself(book, inner)
        and not item.is_empty_recipe()
        and every use in book.uses_of(inner) { is_usable(book, use) }
    }
  }
}

// An ingredient counts even if it's discarded.
pub spec fn has_allergen(book: Book, dish: Text, allergen: Text) -> Bool {
  opaque

  any key, item in book.items {
    holds(book, dish, key) and item.kind is :ingredient(bought) and bought.allergens.has(allergen)
  }
}

pub spec fn is_dish(book: Book, key: Text) -> Bool {
  book.items.get(key) is some(item)
    and item.kind is :recipe(recipe)
    and not recipe.servings.is_empty()
}

pub spec fn serving(book: Book, dish: Text, group: Text) -> Helping? {
  :recipe(recipe) = (try book.items.get(dish)).kind else return none
  recipe.servings.get(group)
}

// A dish is refused unless this is true of it.
pub spec fn can_serve(book: Book, dish: Text) -> Bool {
  is_sound(book, dish) and every group, _ in book.groups {
    if serving(book, dish, group) is some(size) { can_weigh(book.items[dish], size.amount) }
  }
}

pub spec fn has_no_repeats(keys: [Text]) -> Bool {
  every later in 0..keys.size {
    every earlier in 0..later { keys[earlier] != keys[later] }
  }
}

// Whether it's an ingredient that some line in the dish, at any depth, doesn't discard.
pub spec fn is_served_in(book: Book, dish: Text, key: Text) -> Bool {
  opaque

  claim if result {
    book.items.get(key) is some(item) and item.kind is :ingredient(_) and holds(book, dish, key)
  } by {
    prove every outer, _ in book.items {
      if holds(book, dish, outer) and has_weighed_line_for(book, outer, key) {
        holds(book, dish, key)
      }
    } by {
      holds_its_parts(book, outer)
      holds_through(book, dish, outer, key)
    }
  }

  book.items.get(key) is some(item) and item.kind is :ingredient(_) and any outer, _ in book.items {
    holds(book, dish, outer) and has_weighed_line_for(book, outer, key)
  }
}

// Whether there's one purchase for each ingredient that's served in the dish and no other, and each
// is what it takes to make this many grams.
pub spec fn lists_ingredients(book: Book, dish: Text, grams: Ratio, purchases: [Purchase]) -> Bool {
  opaque

  (every purchase in purchases {
    any key, item in book.items {
      is_served_in(book, dish, key)
        and purchase.name == item.name
        and purchase.grams.value() == weights.per_gram(book, dish, key).times(grams)
    }
  })
    and (every key, item in book.items {
      if is_served_in(book, dish, key) {
        any purchase in purchases { purchase.name == item.name }
      }
    })
    and every later in 0..purchases.size {
      every earlier in 0..later { purchases[earlier].name != purchases[later].name }
    }
}

// Whether this is the record of that dish, under that name, for that age group.
pub spec fn is_record(book: Book, dish: Text, name: Text, group: Text, record: Record) -> Bool {
  opaque

  book.items.has(dish)
    and serving(book, dish, group) is some(size)
    and record.grams.value()
      == weights.grams_of(book.items[dish], size.amount, weights.batch_grams(book, dish))
    and record.dish == name
    and book.groups.get(group) == record.group
    and lists_ingredients(book, dish, record.grams.value(), record.purchases)
    and every allergen: Text {
      record.allergens.has(allergen) == has_allergen(book, dish, allergen)
    }
}

// Whether each of these is a record of the dish.
pub spec fn are_records(book: Book, dish: Text, name: Text, records: [Record]) -> Bool {
  every record in records {
    any group, _ in book.groups { is_record(book, dish, name, group, record) }
  }
}

// Whether the dish has no fault in it, and this is one of its records.
pub spec fn is_dish_record(book: Book, dish: Text, record: Record) -> Bool {
  can_serve(book, dish)
    and any group, _ in book.groups { is_record(book, dish, book.items[dish].name, group, record) }
}

// Whether each of the dish's servings has its record among these.
pub spec fn is_written(book: Book, dish: Text, name: Text, records: [Record]) -> Bool {
  every group, _ in book.groups {
    if serving(book, dish, group) is not none {
      any record in records { is_record(book, dish, name, group, record) }
    }
  }
}

pub proof fn holds_at(book: Book, outer: Text, inner: Text, levels: Int) {
  require levels >= 0, contains(book, outer, inner, levels)
  claim holds(book, outer, inner)
}

proof fn depths_add(book: Book, a: Text, b: Text, c: Text, upper: Int, lower: Int) {
  require upper >= 0, lower >= 0, contains(book, a, b, upper), contains(book, b, c, lower)
  claim contains(book, a, c, upper + lower)

  if upper > 0
      and book.uses_of(a).first_where(use => contains(book, use.key, b, upper - 1)) is some(use) {
    depths_add(book, use.key, b, c, upper - 1, lower)
  }
}

pub proof fn holds_through(book: Book, a: Text, b: Text, c: Text) {
  require holds(book, a, b), holds(book, b, c)
  claim holds(book, a, c)

  prove every upper: Depth {
    every lower: Depth {
      if contains(book, a, b, upper.levels) and contains(book, b, c, lower.levels) {
        holds(book, a, c)
      }
    }
  } by {
    depths_add(book, a, b, c, upper.levels, lower.levels)
  }
}

pub proof fn holds_its_parts(book: Book, key: Text) {
  claim holds(book, key, key)
  claim every use in book.uses_of(key) { holds(book, key, use.key) } by {
    holds_at(book, key, use.key, 1)
  }
}

// A search that has followed every line of all that it found has missed nothing.
pub proof fn stays_inside(book: Book, found: [Text], start: Text, inner: Text) {
  require every outer in found {
    every use in book.uses_of(outer) { found.has(use.key) }
  }

  require found.has(start), holds(book, start, inner)
  claim found.has(inner)

  prove every depth: Depth {
    if contains(book, start, inner, depth.levels) { found.has(inner) }
  } by {
    stays_inside_at(book, found, start, inner, depth.levels)
  }
}

proof fn stays_inside_at(book: Book, found: [Text], start: Text, inner: Text, levels: Int) {
  require every outer in found {
    every use in book.uses_of(outer) { found.has(use.key) }
  }

  require found.has(start), levels >= 0, contains(book, start, inner, levels)
  claim found.has(inner)

  if levels > 0
      and book.uses_of(start).first_where(use => contains(book, use.key, inner, levels - 1))
        is some(use) {
    stays_inside_at(book, found, use.key, inner, levels - 1)
  }
}

// A search that only follows lines finds nothing that isn't in its start.
pub proof fn was_led_to(book: Book, found: [Text], start: Text, at: Int) {
  require every later, inner in found {
    inner == start or any earlier in 0..later {
      any use in book.uses_of(found[earlier]) { use.key == inner }
    }
  }

  require 0 <= at < found.size
  claim holds(book, start, found[at])
  decreases at

  prove every earlier in 0..at {
    every use in book.uses_of(found[earlier]) { holds(book, start, use.key) }
  } by {
    was_led_to(book, found, start, earlier)
    holds_its_parts(book, found[earlier])
    holds_through(book, start, found[earlier], use.key)
  }
}
