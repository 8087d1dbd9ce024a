// Writes or refuses the variants of one diet.
part proofs/variants

import ./book { Book, Diet, Variant }
import ./diet_rules { can_offer, is_changed_book, is_kept }
import ./diets
import ./draft as drafts { Draft }
import ./mentions { Mentions, Names }
import ./portions { Kitchen, Record }
import ./report { Faults }
import ./reported
import ./rules
import ./screening

pub spec fn is_offered(book: Book, diet: Diet, variant: Variant) -> Bool {
  (any _, other in book.variants { other == variant })
    and book.diets.get(variant.diet) is some(same)
    and identical(same, diet)
}

// `plain` and `faults` are about the book as it's written.
pub fn add(
  edit draft: Draft,
  plain: Kitchen,
  faults: Faults,
  names: Names,
  diet: Diet,
  offered: [Variant],
  places: Size,
) {
  spec pantry = plain.screening.book
  proved require names.cover(pantry), draft.is_right(pantry, places)
  proved require every variant in offered { is_offered(pantry, diet, variant) }
  claim draft.has_all(old draft), draft.is_right(pantry, places)
  claim reported.has_unknown_names(pantry, diet, draft.notes)
  claim every variant in offered { draft.has_variant(pantry, diet, variant) }

  book = plain.screening.book
  unknown = report.unknown_names(book, diet)
  dishes = offered.map(variant => variant.dish)
  kitchen = Kitchen(diets.changed_book(plain, diet, dishes))
  changes = faults.of_changes(book, diet, dishes)
  draft.report(unknown + changes.notes())

  mentions = Mentions(names, kitchen.screening.book)
  for at, variant in offered {
    invariant draft.has_all(old draft), draft.is_right(book, places)
    invariant reported.has_unknown_names(book, diet, draft.notes)
    invariant every done in offered[..at] { draft.has_variant(book, diet, done) }

    spec before = draft
    if unknown.is_empty() and records_of(plain, kitchen, diet, variant) is some(records) {
      draft.write(
        kitchen.screening,
        mentions,
        variant.dish,
        variant.name,
        records,
        places,
        proof_only(book),
      )
    } else {
      draft.report(faults.variant_refusal(book, changes, variant, not unknown.is_empty()))
    }

    prove draft.has_variant(book, diet, variant)
    prove every done in offered[..at] { draft.has_variant(book, diet, done) } by {
      drafts.keeps_variant(before, draft, book, diet, done)
    }
  }
}

// Returns none if the variant is refused.
fn records_of(plain: Kitchen, changed: Kitchen, diet: Diet, variant: Variant) -> List<Record>? {
  spec book = plain.screening.book
  spec after = changed.screening.book
  proved require is_offered(book, diet, variant), diet_rules.has_known_names(book, diet)
  proved require is_changed_book(book, diet, after)
  claim (result is not none) == can_offer(book, diet, after, variant.dish)
  claim if result is some(records) {
    rules.is_dish(after, variant.dish)
      and changed.screening.passed.has(variant.dish)
      and rules.is_written(after, variant.dish, variant.name, records)
      and every record in records { diet_rules.is_called_for(book, record) }
  }

  if diet.rules_out(variant.dish) { return none }

  proof screening.passes_if_sound(changed.screening, variant.dish)
  pass = try changed.screening.passed.get(variant.dish)
  prove every allergen: Text {
    pass.allergens.has(allergen) == rules.has_allergen(after, variant.dish, allergen)
  } by {
    screening.has_just_its_allergens(changed.screening, variant.dish, allergen)
  }

  if pass.allergens.has_any(diet.without) { return none }

  // These include the dish and each replacement, whose faults count even if they're changed away.
  contents = changed.screening.book.contents(variant.dish)
  prove every key: Text { plain.screening.passed.has(key) == rules.is_sound(book, key) } by {
    screening.passes_if_sound(plain.screening, key)
  }

  proof has_the_same_servings(book, diet, after, variant.dish)
  if not contents.all(key => plain.screening.passed.has(key)) { return none }
  changed.records(variant.dish, variant.name)
}
