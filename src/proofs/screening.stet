// From what a Screening knows of each item's own lines to the rules about whole dishes.
part of screening

// Whatever is in a dish that passed has passed too, and its allergens are among the dish's.
proof fn contents_passed(screening: Screening, dish: Text, inner: Text, levels: Int) {
  require screening.passed.has(dish), levels >= 0, contains(screening.book, dish, inner, levels)
  claim screening.passed.has(inner)
  claim screening.passed[inner].rank + levels <= screening.passed[dish].rank
  claim every allergen in screening.passed[inner].allergens {
    screening.passed[dish].allergens.has(allergen)
  }

  if levels > 0 {
    uses = screening.book.uses_of(dish)
    if uses.first_where(use => contains(screening.book, use.key, inner, levels - 1)) is some(use) {
      contents_passed(screening, use.key, inner, levels - 1)
    }
  }
}

// No allergen is missed, however deep its ingredient is.
pub proof fn misses_no_allergen(screening: Screening, dish: Text, inner: Text, levels: Int) {
  require screening.passed.has(dish), levels >= 0, contains(screening.book, dish, inner, levels)
  claim if screening.book.items.get(inner) is some(item) and item.kind is :ingredient(bought) {
    every allergen in bought.allergens { screening.passed[dish].allergens.has(allergen) }
  }

  contents_passed(screening, dish, inner, levels)
}

pub proof fn holds_passed(screening: Screening, dish: Text, inner: Text) {
  require screening.passed.has(dish), holds(screening.book, dish, inner)
  claim screening.passed.has(inner), screening.passed[inner].rank <= screening.passed[dish].rank

  prove every depth: Depth {
    if contains(screening.book, dish, inner, depth.levels) {
      screening.passed.has(inner) and screening.passed[inner].rank <= screening.passed[dish].rank
    }
  } by {
    contents_passed(screening, dish, inner, depth.levels)
  }
}

// Whatever didn't pass uses something else that didn't. The book is finite, so following those
// ends at a faulty line or comes round. `unseen` has at least the items that aren't above `key`.
proof fn finds_a_fault(screening: Screening, dish: Text, key: Text, unseen: [Text]) {
  require screening.book.items.has(key),
    not screening.passed.has(key),
    holds(screening.book, dish, key)
  require every other, _ in screening.book.items {
    unseen.has(other)
      or any use in screening.book.uses_of(other) { holds(screening.book, use.key, key) }
  }

  claim not is_sound(screening.book, dish)
  decreases unseen.size

  book = screening.book
  if unseen.find(key) is some(at)
      and book.uses_of(key)
          .first_where(use => is_usable(book, use) and not screening.passed.has(use.key))
        is some(next) {
    rules.holds_its_parts(book, key)
    rules.holds_through(book, dish, key, next.key)

    // Whatever is above this item is above the next one too.
    prove every outer: Text {
      if holds(book, outer, key) { holds(book, outer, next.key) }
    }

    finds_a_fault(screening, dish, next.key, unseen.without(at))
  }
}

// An item passes just if there's no fault in it, whatever is wrong with the rest of the book.
pub proof fn passes_if_sound(screening: Screening, dish: Text) {
  claim screening.passed.has(dish) == is_sound(screening.book, dish)

  book = screening.book
  if screening.passed.has(dish) {
    prove every inner, _ in book.items {
      if holds(book, dish, inner) { screening.passed.has(inner) }
    } by {
      holds_passed(screening, dish, inner)
    }

    prove every inner, _ in screening.passed {
      every use in book.uses_of(inner) { not holds(book, use.key, inner) }
    }
  } else if book.items.has(dish) {
    finds_a_fault(screening, dish, dish, book.items.entry_list().map(entry => entry.key))
  }
}

proof fn finds_the_carrier(screening: Screening, dish: Text, key: Text, allergen: Text) {
  require screening.passed.has(key), screening.passed[key].allergens.has(allergen)
  require holds(screening.book, dish, key)
  claim rules.has_allergen(screening.book, dish, allergen)
  decreases screening.passed[key].rank

  passed = screening.passed
  if screening.book.uses_of(key)
        .first_where(use => passed.has(use.key) and passed[use.key].allergens.has(allergen))
      is some(use) {
    rules.holds_its_parts(screening.book, key)
    rules.holds_through(screening.book, dish, key, use.key)
    finds_the_carrier(screening, dish, use.key, allergen)
  }
}

pub proof fn has_just_its_allergens(screening: Screening, dish: Text, allergen: Text) {
  require screening.passed.has(dish)
  claim screening.passed[dish].allergens.has(allergen)
    == rules.has_allergen(screening.book, dish, allergen)

  if screening.passed[dish].allergens.has(allergen) {
    rules.holds_its_parts(screening.book, dish)
    finds_the_carrier(screening, dish, dish, allergen)
  } else {
    prove every inner, _ in screening.book.items {
      every depth: Depth {
        if contains(screening.book, dish, inner, depth.levels) {
          not screening.book.own_allergens(inner).has(allergen)
        }
      }
    } by {
      misses_no_allergen(screening, dish, inner, depth.levels)
    }
  }
}
