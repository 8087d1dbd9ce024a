// Makes a diet's changes, in a book of their own. The book that the kitchen wrote is left alone.
import graph
import ./book { Book, Diet, Item, Recipe, Step, Use }
import ./portions { Kitchen }

// Returns none if the line is omitted.
fn changed_use(diet: Diet, use: Use) -> Use? {
  change = diet.changes.get(use.key) else return use
  replacement = try change.replacement
  Use { ..use, key: replacement.key, name: replacement.name }
}

// The text after a `;` goes with its line.
fn changed_step(diet: Diet, step: Step) -> Step? {
  preparation = step.preparation else return step
  change = diet.changes.get(preparation.of) else return step
  Step.preparing((try change.replacement).name, preparation.how, step.place)
}

pub fn changed_uses(book: Book, diet: Diet, key: Str) -> List<Use> {
  book.uses_of(key).filter_map(use => changed_use(diet, use))
}

// Returns these dishes and all that's in them once they're changed, nearest first. It leaves out
// unknown names.
pub fn changed_contents(book: Book, diet: Diet, dishes: [Text]) -> List<Text> {
  graph
    .reachable(dishes, key => changed_uses(book, diet, key).map(use => use.key))
    .into_list()
    .filter(key => book.items.has(key))
}

// Returns none for a recipe that's left with nothing to use.
fn changed_item(kitchen: Kitchen, diet: Diet, key: Text) -> Item? {
  proved require kitchen.screening.book.items.has(key)

  item = kitchen.screening.book.items[key]
  :recipe(recipe) = item.kind else return item
  uses = changed_uses(kitchen.screening.book, diet, key)
  if uses.is_empty() { return none }

  steps = recipe.steps.filter_map(step => changed_step(diet, step))
  var changed = Recipe { ..recipe, uses, steps }

  // A recipe with a fault as written has no share, and any variant that has it is refused.
  if kitchen.screening.passed.has(key) { changed.cooking_yield = :share(kitchen.yield_share(key)) }
  Item { ..item, kind: :recipe(changed) }
}

// It has just what these dishes need, so a diet costs nothing for the rest of the book.
pub fn changed_book(kitchen: Kitchen, diet: Diet, dishes: [Text]) -> Book {
  book = kitchen.screening.book
  var changed = Book()
  changed.groups = book.groups
  for key in changed_contents(book, diet, dishes) {
    if changed_item(kitchen, diet, key) is some(item) { changed.add(item) }
  }

  changed
}
