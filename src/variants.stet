// Writes or refuses the variants of one diet.
import ./book { Diet, Variant }
import ./diets
import ./draft { Draft }
import ./mentions { Mentions, Names }
import ./portions { Kitchen, Record }
import ./report { Faults }

// `plain` and `faults` are about the book as it's written.
pub fn add(
  edit draft: Draft,
  plain: Kitchen,
  faults: Faults,
  names: Names,
  diet: Diet,
  offered: [Variant],
  places: Size,
) {
  book = plain.screening.book
  unknown = report.unknown_names(book, diet)
  dishes = offered.map(variant => variant.dish)
  kitchen = Kitchen(diets.changed_book(plain, diet, dishes))
  changes = faults.of_changes(book, kitchen.screening, diet, dishes)
  draft.notes.append(unknown + changes.notes())

  mentions = Mentions(names, kitchen.screening.book)
  for variant in offered {
    if unknown.is_empty() and records_of(plain, kitchen, diet, variant) is some(records) {
      draft.write(kitchen.screening, mentions, variant.dish, variant.name, records, places)
    } else {
      draft.notes.append(faults.variant_refusal(book, changes, variant, not unknown.is_empty()))
    }
  }
}

// Returns none if the variant is refused.
fn records_of(plain: Kitchen, changed: Kitchen, diet: Diet, variant: Variant) -> List<Record>? {
  pass = try changed.screening.passed.get(variant.dish)
  if pass.allergens.has_any(diet.without) { return none }

  // These include the dish and each replacement, whose faults count even if they're changed away.
  contents = changed.screening.book.contents(variant.dish)
  if not contents.all(key => plain.screening.passed.has(key)) { return none }
  changed.records(variant.dish, variant.name)
}
