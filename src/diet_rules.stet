// What a diet does to a book, said about the book alone. Only claims use this module, and it
// mustn't call the code that they judge.
import ./book { Book, Change, Diet, Item, Step, Use }
import ./portions { Record }
import ./rules { can_serve, holds, is_sound }
import ./weights

pub spec fn omits(diet: Diet, key: Text) -> Bool {
  diet.changes.get(key) is some(change) and change.replacement is none
}

// Whether the diet neither omits this, nor swaps it for something else.
pub spec fn allows(diet: Diet, key: Text) -> Bool {
  change = diet.changes.get(key) else return true
  change.replacement is some(other) and other.key == key
}

pub spec fn after_swap(diet: Diet, use: Use) -> Use {
  other = diet.changes.get(use.key)?.replacement else return use
  Use { key: other.key, name: other.name, helping: use.helping, handling: use.handling }
}

// The lines that an item has under the diet.
pub spec fn uses_after(original: Book, diet: Diet, key: Text) -> [Use] {
  opaque

  original.uses_of(key).filter(use => not omits(diet, use.key)).map(use => after_swap(diet, use))
}

// A step is gone only with its line, and is reworded only if that line is swapped.
pub spec fn keeps_steps(diet: Diet, before: [Step], after: [Step]) -> Bool {
  every step in before {
    if step.preparation is some(preparation) and diet.changes.has(preparation.of) {
      omits(diet, preparation.of) or any kept in after {
        kept.place == step.place and kept.key == step.key and kept.text.ends_with(preparation.how)
      }
    } else {
      after.has(step)
    }
  }
}

// Whether `after` is what the diet makes of the item with this key.
pub spec fn is_changed_item(original: Book, diet: Diet, key: Text, after: Item) -> Bool {
  before = original.items.get(key) else return false
  :recipe(was) = before.kind else return identical(after, before)
  after.kind is :recipe(recipe)
    and after.name == before.name
    and identical(after.measures, before.measures)
    and identical(recipe.servings, was.servings)
    and recipe.uses[..] == uses_after(original, diet, key)
    and keeps_steps(diet, was.steps, recipe.steps)
    and (not is_sound(original, key)
      or (recipe.cooking_yield is :share(share)
        and share.value() == weights.yield_share(original, was)))
}

pub spec fn is_kept(original: Book, changed: Book, key: Text) -> Bool {
  changed.items.has(key) or not original.items.has(key)
}

// Whether each item in `changed` is the book's under the diet, and so is all that it uses.
pub spec fn is_changed_book(original: Book, diet: Diet, changed: Book) -> Bool {
  opaque

  identical(changed.groups, original.groups) and every key, item in changed.items {
    is_changed_item(original, diet, key, item)
      and every use in changed.uses_of(key) { is_kept(original, changed, use.key) }
  }
}

pub spec fn is_known(original: Book, key: Text, change: Change) -> Bool {
  original.items.has(key)
    and (change.replacement is not some(other) or original.items.has(other.key))
}

pub spec fn has_known_names(original: Book, diet: Diet) -> Bool {
  every key, change in diet.changes { is_known(original, key, change) }
}

// A variant is refused unless this is true of it.
pub spec fn can_offer(original: Book, diet: Diet, changed: Book, dish: Text) -> Bool {
  opaque

  has_known_names(original, diet)
    and allows(diet, dish)
    and can_serve(original, dish)
    and can_serve(changed, dish)
    and (every key, _ in changed.items { not holds(changed, dish, key) or is_sound(original, key) })
    and every allergen in diet.without { not rules.has_allergen(changed, dish, allergen) }
}

// Whether the diet allows a variant of the dish, and this is one of its records.
pub spec fn is_variant_record(original: Book, diet: Diet, dish: Text, record: Record) -> Bool {
  opaque

  any changed: Book {
    is_changed_book(original, diet, changed)
      and can_offer(original, diet, changed, dish)
      and any group, _ in original.groups {
        rules.is_record(changed, dish, record.dish, group, record)
      }
  }
}

// Whether the record lists no allergen that the diet is without, and buys nothing that has one.
// This doesn't depend on how the diet's changes are made.
pub spec fn is_safe(original: Book, diet: Diet, record: Record) -> Bool {
  opaque

  every allergen in diet.without {
    not record.allergens.has(allergen) and every purchase in record.purchases {
      any _, item in original.items {
        item.name == purchase.name
          and item.kind is :ingredient(bought)
          and not bought.allergens.has(allergen)
      }
    }
  }
}

// Whether this is a record of a plain dish, or of a variant that's offered.
pub spec fn is_called_for(original: Book, record: Record) -> Bool {
  opaque

  (any dish, item in original.items {
    record.dish == item.name and rules.is_dish_record(original, dish, record)
  })
    or any _, variant in original.variants {
      record.dish == variant.name
        and is_variant_record(original, original.diets[variant.diet], variant.dish, record)
    }
}
