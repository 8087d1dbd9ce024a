// Writes or refuses the variants of one diet.
part proofs/variants

import ./book { Book, Diet, Variant }
import ./diet_rules { can_offer, is_changed_book, is_kept }
import ./diets
import ./draft as drafts { Draft }
import ./mentions { Mentions, Names }
import ./portions { Kitchen, Record }
import ./report { Faults }
import ./reported
import ./rules
import ./screening

pub spec fn is_offered(book: Book, diet: Diet, variant: Variant) -> Bool {
  (any _, other in book.variants { other == variant })
    and book.diets.get(variant.diet) is some(same)
    and identical(same, diet)
}

// `faults` and `names` are those of the original book.
pub fn add(
  edit draft: Draft,
  original_kitchen: Kitchen,
  faults: Faults,
  names: Names,
  diet: Diet,
  offered: [Variant],
  places: Size,
) {
  spec original = original_kitchen.screening.book
  proved require names.cover(original), draft.is_right(original, places)
  proved require every variant in offered { is_offered(original, diet, variant) }
  claim draft.has_all(old draft), draft.is_right(original, places)
  claim reported.has_unknown_names(original, diet, draft.notes)
  claim every variant in offered { draft.has_variant(original, diet, variant) }

  unknown = report.unknown_names(original_kitchen.screening.book, diet)
  dishes = offered.map(variant => variant.dish)
  changed_kitchen = Kitchen(diets.changed_book(original_kitchen, diet, dishes))
  changes = faults.of_changes(changed_kitchen.screening, diet)
  draft.report(unknown + changes.notes())

  mentions = Mentions(names, changed_kitchen.screening.book)
  for at, variant in offered {
    invariant draft.has_all(old draft), draft.is_right(original, places)
    invariant reported.has_unknown_names(original, diet, draft.notes)
    invariant every done in offered[..at] { draft.has_variant(original, diet, done) }

    spec before = draft
    if unknown.is_empty()
        and records_of(original_kitchen, changed_kitchen, diet, variant) is some(records) {
      draft.write(
        changed_kitchen.screening,
        mentions,
        variant.dish,
        variant.name,
        records,
        places,
        proof_only(original),
      )
    } else {
      draft.report(
        faults.variant_refusal(
          original_kitchen.screening.book,
          changed_kitchen.screening.book,
          changes,
          variant,
          not unknown.is_empty(),
        )
      )
    }

    prove draft.has_variant(original, diet, variant)
    prove every done in offered[..at] { draft.has_variant(original, diet, done) } by {
      drafts.keeps_variant(before, draft, original, diet, done)
    }
  }
}

// Returns none if the variant is refused.
fn records_of(
  original_kitchen: Kitchen,
  changed_kitchen: Kitchen,
  diet: Diet,
  variant: Variant,
) -> List<Record>? {
  spec original = original_kitchen.screening.book
  spec changed = changed_kitchen.screening.book
  proved require is_offered(original, diet, variant), diet_rules.has_known_names(original, diet)
  proved require is_changed_book(original, diet, changed)
  claim (result is not none) == can_offer(original, diet, changed, variant.dish)
  claim if result is some(records) {
    rules.is_dish(changed, variant.dish)
      and changed_kitchen.screening.passed.has(variant.dish)
      and rules.is_written(changed, variant.dish, variant.name, records)
      and every record in records { diet_rules.is_called_for(original, record) }
  }

  if diet.rules_out(variant.dish) { return none }

  proof screening.passes_if_sound(changed_kitchen.screening, variant.dish)
  pass = try changed_kitchen.screening.passed.get(variant.dish)
  prove every allergen: Text {
    pass.allergens.has(allergen) == rules.has_allergen(changed, variant.dish, allergen)
  } by {
    screening.has_just_its_allergens(changed_kitchen.screening, variant.dish, allergen)
  }

  if pass.allergens.has_any(diet.without) { return none }

  // These include the dish and each replacement, whose faults count even if they're changed away.
  contents = changed_kitchen.screening.book.contents(variant.dish)
  prove every key: Text {
    original_kitchen.screening.passed.has(key) == rules.is_sound(original, key)
  } by {
    screening.passes_if_sound(original_kitchen.screening, key)
  }

  proof has_the_same_servings(original, diet, changed, variant.dish)
  if not contents.all(key => original_kitchen.screening.passed.has(key)) { return none }
  changed_kitchen.records(variant.dish, variant.name)
}
