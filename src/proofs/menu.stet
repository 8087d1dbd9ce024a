// From what a finished draft has to what `flatten` claims.
part of menu

spec fn has_its_yields(draft: Draft, original: Book) -> Bool {
  every key in draft.in_written_dishes { reported.has_yield_of(original, key, draft.notes) }
}

proof fn has_every_dish(earlier: Draft, draft: Draft, original: Book) {
  require draft.has_all(earlier), has_its_yields(draft, original)
  require every dish, _ in original.items {
    if rules.is_dish(original, dish) { earlier.has_dish(original, dish) }
  }

  claim every dish, item in original.items {
    if rules.can_serve(original, dish) {
      rules.is_written(original, dish, item.name, draft.records)
    }
  }

  claim every dish, item in original.items {
    not rules.is_dish(original, dish)
      or if rules.can_serve(original, dish) {
        reported.has_lost_steps(original, dish, item.name, draft.notes)
          and reported.has_unlisted_allergens(original, original, dish, item.name, draft.notes)
          and reported.has_unlikely_yields(original, dish, draft.notes)
      } else {
        reported.has_refusal(original, dish, draft.notes)
      }
  }

  prove every dish, _ in original.items {
    if rules.is_dish(original, dish) { draft.has_dish(original, dish) }
  } by {
    drafts.keeps_dish(earlier, draft, original, dish)
  }
}

proof fn has_every_variant(earlier: Draft, draft: Draft, original: Book) {
  require draft.has_all(earlier), has_its_yields(draft, original)
  require every _, variant in original.variants {
    earlier.has_variant(original, original.diets[variant.diet], variant)
  }

  claim every _, variant in original.variants {
    reported.has_variant(
      original,
      original.diets[variant.diet],
      variant,
      draft.records,
      draft.notes,
    )
  } by {
    drafts.keeps_variant(earlier, draft, original, original.diets[variant.diet], variant)
    has_this_variant(draft, original, original.diets[variant.diet], variant)
  }
}

proof fn has_this_variant(draft: Draft, original: Book, diet: Diet, variant: Variant) {
  require draft.has_variant(original, diet, variant), has_its_yields(draft, original)
  claim reported.has_variant(original, diet, variant, draft.records, draft.notes)
}

proof fn names_tell_records_apart(original: Book, records: [Record]) {
  require every record in records { diet_rules.is_called_for(original, record) }
  claim every record in records {
    every dish, item in original.items {
      if record.dish == item.name { rules.is_dish_record(original, dish, record) }
    }
  }

  claim every record in records {
    every _, variant in original.variants {
      if record.dish == variant.name {
        diet_rules.is_safe(original, original.diets[variant.diet], record)
          and diet_rules.allows(original.diets[variant.diet], variant.dish)
      }
    }
  } by {
    variants.is_safe_and_allowed(original, original.diets[variant.diet], variant.dish, record)
  }
}
