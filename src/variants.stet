// Writes or refuses the variants of one diet.
part proofs/variants

import ./book { Book, Diet, Variant }
import ./diet_rules { can_offer, is_changed_book }
import ./diets
import ./draft as drafts { Draft }
import ./mentions { Mentions, Names }
import ./portions { Kitchen, Record }
import ./refusals { Comparison }
import ./report { Faults }
import ./reported
import ./rules

pub spec fn is_offered(original: Book, diet: Diet, variant: Variant) -> Bool {
  (any _, other in original.variants { other == variant })
    and original.diets.get(variant.diet) is some(same)
    and identical(same, diet)
}

// `faults` and `names` are those of the original book.
pub fn add(
  edit draft: Draft,
  original_kitchen: Kitchen,
  faults: Faults,
  names: Names,
  diet: Diet,
  offered: [Variant],
  places: Size,
) {
  spec original = original_kitchen.screening.book
  proved require names.cover(original), draft.is_right(original, places)
  proved require every variant in offered { is_offered(original, diet, variant) }
  claim draft.has_all(old draft), draft.is_right(original, places)
  claim reported.has_unknown_names(original, diet, draft.notes)
  claim every variant in offered { draft.has_variant(original, diet, variant) }

  dishes = offered.map(variant => variant.dish)
  changed_kitchen = Kitchen(diets.changed_book(original_kitchen, diet, dishes))
  compared = Comparison(diet, original_kitchen.screening, changed_kitchen.screening)
  changes = faults.of_changes(changed_kitchen.screening, diet)
  draft.report(report.unknown_names(compared) + changes.notes())

  mentions = Mentions(names, changed_kitchen.screening.book)
  for at, variant in offered {
    invariant draft.has_all(old draft), draft.is_right(original, places)
    invariant reported.has_unknown_names(original, diet, draft.notes)
    invariant every done in offered[..at] { draft.has_variant(original, diet, done) }

    spec before = draft
    if compared.refusal(variant.dish) is some(refusal) {
      draft.report(faults.variant_refusal(changes, compared, variant, refusal))
    } else {
      records = records_of(changed_kitchen, variant, proof_only(original), proof_only(diet))
      draft.write(
        changed_kitchen.screening,
        mentions,
        variant.dish,
        variant.name,
        records,
        places,
        proof_only(original),
      )
    }

    prove draft.has_variant(original, diet, variant)
    prove every done in offered[..at] { draft.has_variant(original, diet, done) } by {
      drafts.keeps_variant(before, draft, original, diet, done)
    }
  }
}

fn records_of(
  kitchen: Kitchen,
  variant: Variant,
  original: ProofOnly<Book>,
  diet: ProofOnly<Diet>,
) -> List<Record> {
  spec changed = kitchen.screening.book
  proved require is_offered(original, diet, variant), is_changed_book(original, diet, changed)
  proved require can_offer(original, diet, changed, variant.dish)
  claim rules.is_dish(changed, variant.dish), kitchen.screening.passed.has(variant.dish)
  claim rules.is_written(changed, variant.dish, variant.name, result)
  claim every record in result { diet_rules.is_called_for(original, record) }

  kitchen.records(variant.dish, variant.name) else panic("there's no reason to refuse it")
}
