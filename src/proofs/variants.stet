// From what's known of a diet's book to the rules about the book that the kitchen wrote.
part of variants

pub proof fn is_safe_and_allowed(original: Book, diet: Diet, dish: Text, record: Record) {
  require diet_rules.is_variant_record(original, diet, dish, record)
  claim diet_rules.is_safe(original, diet, record), diet_rules.allows(diet, dish)

  prove every changed: Book {
    every group: Text {
      if is_changed_book(original, diet, changed)
          and can_offer(original, diet, changed, dish)
          and rules.is_record(changed, dish, record.dish, group, record) {
        diet_rules.is_safe(original, diet, record)
      }
    }
  } by {
    buys_nothing_forbidden(original, diet, changed, dish, group, record)
  }
}

proof fn buys_nothing_forbidden(
  original: Book,
  diet: Diet,
  changed: Book,
  dish: Text,
  group: Text,
  record: Record,
) {
  require is_changed_book(original, diet, changed), can_offer(original, diet, changed, dish)
  require rules.is_record(changed, dish, record.dish, group, record)
  claim diet_rules.is_safe(original, diet, record)

  prove every key, item in changed.items {
    if item.kind is :ingredient(_) {
      original.items.has(key) and identical(original.items[key], item)
    }
  }

  prove every allergen in diet.without { not rules.has_allergen(changed, dish, allergen) }
  prove rules.lists_ingredients(changed, dish, record.grams.value(), record.purchases)
}
