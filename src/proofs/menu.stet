// From what a finished draft has to what `flatten` claims.
part of menu

spec fn has_its_yields(draft: Draft, book: Book) -> Bool {
  every key in draft.in_written_dishes { reported.has_yield_of(book, key, draft.notes) }
}

proof fn has_every_dish(earlier: Draft, draft: Draft, book: Book) {
  require draft.has_all(earlier), has_its_yields(draft, book)
  require every dish, _ in book.items {
    if rules.is_dish(book, dish) { earlier.has_dish(book, dish) }
  }

  claim every dish, item in book.items {
    if rules.can_serve(book, dish) { rules.is_written(book, dish, item.name, draft.records) }
  }

  claim every dish, item in book.items {
    not rules.is_dish(book, dish)
      or if rules.can_serve(book, dish) {
        reported.has_lost_steps(book, dish, item.name, draft.notes)
          and reported.has_unlisted_allergens(book, book, dish, item.name, draft.notes)
          and reported.has_unlikely_yields(book, dish, draft.notes)
      } else {
        reported.has_refusal(book, dish, draft.notes)
      }
  }

  prove every dish, _ in book.items {
    if rules.is_dish(book, dish) { draft.has_dish(book, dish) }
  } by {
    drafts.keeps_dish(earlier, draft, book, dish)
  }
}

proof fn has_every_variant(earlier: Draft, draft: Draft, book: Book) {
  require draft.has_all(earlier), has_its_yields(draft, book)
  require every _, variant in book.variants {
    earlier.has_variant(book, book.diets[variant.diet], variant)
  }

  claim every _, variant in book.variants {
    reported.has_variant(book, book.diets[variant.diet], variant, draft.records, draft.notes)
  } by {
    drafts.keeps_variant(earlier, draft, book, book.diets[variant.diet], variant)
    has_this_variant(draft, book, book.diets[variant.diet], variant)
  }
}

proof fn has_this_variant(draft: Draft, book: Book, diet: Diet, variant: Variant) {
  require draft.has_variant(book, diet, variant), has_its_yields(draft, book)
  claim reported.has_variant(book, diet, variant, draft.records, draft.notes)
}

proof fn names_tell_records_apart(book: Book, records: [Record]) {
  require every record in records { diet_rules.is_called_for(book, record) }
  claim every record in records {
    every dish, item in book.items {
      if record.dish == item.name { rules.is_dish_record(book, dish, record) }
    }
  }

  claim every record in records {
    every _, variant in book.variants {
      if record.dish == variant.name {
        diet_rules.is_safe(book, book.diets[variant.diet], record)
          and diet_rules.allows(book.diets[variant.diet], variant.dish)
      }
    }
  } by {
    variants.is_safe_and_allowed(book, book.diets[variant.diet], variant.dish, record)
  }
}
