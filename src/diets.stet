// Makes a diet's changes, in a book of their own, and leaves the original alone. Both the records
// and the notes of its variants come from that book.
import graph
import ./book { Book, Diet, Item, Recipe, Step, Use }
import ./diet_rules { is_changed_book, is_changed_item, is_kept, uses_after }
import ./portions { Kitchen }
import ./screening

// Returns none if the line is omitted.
fn changed_use(diet: Diet, use: Use) -> Use? {
  change = diet.changes.get(use.key) else return use
  replacement = try change.replacement
  Use { ..use, key: replacement.key, name: replacement.name }
}

// The text after a `;` goes with its line, and so does the step of discarding it.
fn changed_step(diet: Diet, step: Step) -> Step? {
  preparation = step.preparation else return step
  change = diet.changes.get(preparation.of) else return step
  Step { ..step, text: preparation.text((try change.replacement).name) }
}

fn changed_uses(original: Book, diet: Diet, key: Text) -> List<Use> {
  claim result[..] == uses_after(original, diet, key)

  original.uses_of(key).filter_map(use => changed_use(diet, use))
}

// Returns these dishes and all that's in them once they're changed, nearest first. It leaves out
// unknown names.
fn changed_contents(original: Book, diet: Diet, dishes: [Text]) -> List<Text> {
  claim every key in result { original.items.has(key) }
  claim every dish in dishes { result.has(dish) == original.items.has(dish) }
  claim every key in result {
    every use in uses_after(original, diet, key) {
      result.has(use.key) == original.items.has(use.key)
    }
  }

  found = graph
    .reachable(dishes, key => changed_uses(original, diet, key).map(use => use.key))
    .into_list()
  prove every key in found {
    every use in changed_uses(original, diet, key) { found.has(use.key) }
  }

  prove every key in found {
    every use in uses_after(original, diet, key) { found.has(use.key) }
  }

  found.filter(key => original.items.has(key))
}

fn changed_item(kitchen: Kitchen, diet: Diet, key: Text) -> Item {
  proved require kitchen.screening.book.items.has(key)
  claim is_changed_item(kitchen.screening.book, diet, key, result), result.has_fitting_measures()

  proof screening.passes_if_sound(kitchen.screening, key)
  original = kitchen.screening.book
  item = original.items[key]
  :recipe(recipe) = item.kind else return item
  uses = changed_uses(original, diet, key)
  steps = recipe.steps.filter_map(step => changed_step(diet, step))
  var after = Recipe { ..recipe, uses, steps }

  // A recipe with a fault as written has no share, and any variant that has it is refused.
  if kitchen.screening.passed.has(key) { after.cooking_yield = :share(kitchen.yield_share(key)) }
  Item { ..item, kind: :recipe(after) }
}

// It has just what these dishes need, so a diet costs nothing for the rest of the book.
pub fn changed_book(kitchen: Kitchen, diet: Diet, dishes: [Text]) -> Book {
  claim is_changed_book(kitchen.screening.book, diet, result)
  claim every dish in dishes { is_kept(kitchen.screening.book, result, dish) }

  original = kitchen.screening.book
  var changed = Book()
  changed.groups = original.groups
  contents = changed_contents(original, diet, dishes)
  for at, key in contents {
    invariant changed.variants.is_empty(), identical(changed.groups, original.groups)
    invariant every done, item in changed.items {
      contents.has(done) and is_changed_item(original, diet, done, item)
    }

    invariant every done in contents[..at] { is_kept(original, changed, done) }

    changed.add(changed_item(kitchen, diet, key))
  }

  changed
}
