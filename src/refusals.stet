// Decides whether a variant is refused, by finding every reason to refuse it.
part proofs/refusals

import ./book { Book, Diet, Use }
import ./diet_rules { can_offer, is_changed_book }
import ./rules
import ./screening { Screening }
import ./syntax { Place }
import ./units

// `contents` has the keys of all that's in the variant, nearest first.
pub data Refusal { reasons: List<Reason>, contents: List<Text> }

// diet_report.stet says what each reason blames, and which note it gets.
pub type Reason =
  | fault_as_written               // The dish has one, or a replacement that it takes does.
  | fault_once_changed             // This may be one that it had as written, too.
  | unweighable_serving            // One of the dish's own servings has no measure.
  | forbidden_allergen(Forbidden)  // There's one of these for each line and allergen.
  | ruled_out                      // The diet swaps or omits the dish itself.
  | unknown_name                   // The diet names something that isn't in the book.

// An allergen that the diet is without, and the line that brings it in. `recipe` is a key.
pub data Forbidden { allergen: Text, ingredient: Text, recipe: Text, place: Place }

// A diet, with the screenings of the original book and of what the diet makes of it.
pub type Comparison {
  pub readonly diet: read Diet,
  pub readonly original: read Screening,
  pub readonly changed: read Screening,
  pub readonly unknown_names: List<UnknownName>,
}
  claim is_changed_book(@original.book, @diet, @changed.book)
  claim @unknown_names.is_empty() == diet_rules.has_known_names(@original.book, @diet)
  claim every key, change in @diet.changes {
    diet_rules.is_known(@original.book, key, change)
      or any unknown in @unknown_names { unknown.place == change.place }
  }

pub data UnknownName { name: Text, place: Place }

pub fn Comparison.new(diet: Diet, original: Screening, changed: Screening) -> Comparison {
  proved require is_changed_book(original.book, diet, changed.book)
  claim identical(result.diet, diet),
    identical(result.original, original),
    identical(result.changed, changed)

  var unknown_names = List<UnknownName>()
  for key, change in diet.changes {
    place = change.place
    if not original.book.items.has(key) {
      unknown_names.push(UnknownName { name: change.name, place })
    }

    if change.replacement is some(other)
        and other.key != key
        and not original.book.items.has(other.key) {
      unknown_names.push(UnknownName { name: other.name, place })
    }
  }

  Comparison { diet, original, changed, unknown_names }
}

// Returns none if the dish's variant is to be written.
pub fn Comparison.refusal(self, dish: Text) -> Refusal? {
  spec original = @original.book
  spec changed = @changed.book
  proved require rules.is_dish(original, dish), changed.items.has(dish)
  claim (result is none) == can_offer(original, @diet, changed, dish)

  proof has_the_same_servings(original, @diet, changed, dish)
  proof screening.passes_if_sound(@changed, dish)
  prove every key: Text { @original.passed.has(key) == rules.is_sound(original, key) } by {
    screening.passes_if_sound(@original, key)
  }

  contents = @changed.book.contents(dish)
  var reasons = List<Reason>()
  if not contents.all(key => @original.passed.has(key)) { reasons.push(:fault_as_written) }
  if not @changed.passed.has(dish) { reasons.push(:fault_once_changed) }
  if not can_weigh_servings(@original.book, dish) { reasons.push(:unweighable_serving) }
  reasons.append(@forbidden_allergens(dish, contents))
  if @diet.rules_out(dish) { reasons.push(:ruled_out) }
  if not @unknown_names.is_empty() { reasons.push(:unknown_name) }
  if reasons.is_empty() { none } else { Refusal { reasons, contents } }
}

// Whether each of these but the dish is on a line of another.
spec fn are_used(book: Book, dish: Text, contents: [Text]) -> Bool {
  every inner in contents {
    inner == dish or any outer in contents { rules.has_line_for(book, outer, inner) }
  }
}

fn can_weigh_servings(book: Book, dish: Text) -> Bool {
  proved require rules.is_dish(book, dish)
  claim rules.can_serve(book, dish) == (result and rules.is_sound(book, dish))

  book.groups.all((group, _) => {
    serving = book.servings_of(dish).get(group) else return true
    units.weigh(serving.amount, book.items[dish].measures) is not none
  })
}

fn Comparison.forbidden_allergens(self, dish: Text, contents: [Text]) -> List<Reason> {
  spec changed = @changed.book
  proved require rules.is_dish(changed, dish)
  proved require rules.are_contents(changed, dish, contents), are_used(changed, dish, contents)
  claim result.is_empty()
    == every allergen in @diet.without { not rules.has_allergen(changed, dish, allergen) }

  // Most variants have none, which screening can tell without a search.
  if @changed.passed.get(dish) is some(pass) and not pass.allergens.has_any(@diet.without) {
    prove every allergen in @diet.without { not rules.has_allergen(changed, dish, allergen) } by {
      screening.has_just_its_allergens(@changed, dish, allergen)
    }

    return []
  }

  proof allergens_are_on_lines(changed, @diet, dish, contents)
  var found = List<Reason>()
  for at, recipe in contents {
    invariant found.is_empty()
      == every done in contents[..at] { are_free(changed, @diet, changed.uses_of(done)) }

    found.append(forbidden_in(@changed.book, @diet, recipe))
  }

  found
}

// Whether no ingredient on these lines has an allergen that the diet is without.
spec fn are_free(changed: Book, diet: Diet, uses: [Use]) -> Bool {
  every use in uses {
    every allergen in diet.without { not changed.own_allergens(use.key).has(allergen) }
  }
}

fn forbidden_in(changed: Book, diet: Diet, recipe: Text) -> List<Reason> {
  claim result.is_empty() == are_free(changed, diet, changed.uses_of(recipe))

  var found = List<Reason>()
  for use in changed.uses_of(recipe) {
    own = changed.own_allergens(use.key)
    for allergen in diet.without {
      if not own.has(allergen) { continue }
      (ingredient, place) = (changed.items[use.key].name, use.helping.place)
      found.push(:forbidden_allergen(Forbidden { allergen, ingredient, recipe, place }))
    }
  }

  found
}
