// Decides which recipes can be flattened, and finds their allergens. No weight is looked at here,
// so an allergen can't be lost to rounding.
part proofs/screening

import graph
import ./book { Book, Use }
import ./rules { Depth, contains, holds, is_sound, is_usable }
import ./units

pub type UseFault = unknown_name | no_measure | untrimmed_recipe | discarded_recipe

pub fn use_fault(book: Book, use: Use) -> UseFault? {
  claim (result is none) == is_usable(book, use)

  item = book.items.get(use.key) else return :unknown_name
  if not use.is_weighed() {
    return if item.kind is :recipe(_) { :discarded_recipe } else { none }
  }

  if units.weigh(use.helping.amount, item.measures) is none { return :no_measure }
  if use.handling is :untrimmed and item.kind is :recipe(_) { return :untrimmed_recipe }
  none
}

// An item has a higher `rank` than everything in it.
pub data Pass { rank: Size, allergens: Set<Text> }

pub type Screening {
  pub readonly book: Book,
  pub readonly passed: Map<Text, Pass>,
  pub readonly cycles: List<List<Text>>,  // Each lists recipes that all contain one another.
}
  claim every key, pass in @passed { is_earned(@book, @passed, key, pass) }
  claim are_in_order(@passed)
  // Nothing is held back once all that it uses has passed.
  claim every key, _ in @book.items { not is_ready(@book, @passed, key) }

spec fn is_earned(book: Book, passed: Map<Text, Pass>, key: Text, pass: Pass) -> Bool {
  book.items.has(key)
    and not book.items[key].is_empty_recipe()
    and pass.rank < passed.size
    and is_union(pass.allergens, book.own_allergens(key), book.uses_of(key), passed)
    and every use in book.uses_of(key) {
      is_usable(book, use) and passed.has(use.key) and passed[use.key].rank < pass.rank
    }
}

spec fn are_in_order(passed: Map<Text, Pass>) -> Bool {
  every at, entry in passed.entry_list() { entry.value.rank == at }
}

spec fn is_ready(book: Book, passed: Map<Text, Pass>, key: Text) -> Bool {
  book.items.has(key)
    and not book.items[key].is_empty_recipe()
    and not passed.has(key)
    and every use in book.uses_of(key) { is_usable(book, use) and passed.has(use.key) }
}

// Whether `allergens` has just an item's own, and those of the things that it uses.
spec fn is_union(allergens: Set<Text>, own: [Text], uses: [Use], passed: Map<Text, Pass>) -> Bool {
  every allergen: Text {
    allergens.has(allergen)
      == (own.has(allergen) or any use in uses {
        passed.has(use.key) and passed[use.key].allergens.has(allergen)
      })
  }
}

pub fn screen(take book: Book) -> Screening {
  claim identical(result.book, old book)

  // An item passes only after all that it uses has, so one that contains itself never does.
  var passed = Map<Text, Pass>(), cycles = List<List<Text>>()
  for group in parts_first(book) {
    // This is what a Screening claims, so far.
    invariant are_in_order(passed), every key, pass in passed { is_earned(book, passed, key, pass) }

    if group is [key] and not book.uses_of(key).any(use => use.key == key) {
      if can_pass(book, passed, key) { admit(book, edit passed, key) }
    } else {
      cycles.push(group)
    }
  }

  // The library's order isn't proved. If it's right, this looks through the book once and finds
  // nothing, but with it no sound dish depends on that.
  keys = book.items.keys()
  while keys.first_where(key => can_pass(book, passed, key)) is some(missed) {
    invariant are_in_order(passed), every key, pass in passed { is_earned(book, passed, key, pass) }

    admit(book, edit passed, missed)
  }

  Screening { book, passed, cycles }
}

// Groups the items that contain one another. Each group comes after the groups that it uses.
fn parts_first(book: Book) -> List<List<Text>> {
  var edges = List<(Text, Text)>()
  for key, _ in book.items {
    for use in book.uses_of(key) {
      if book.items.has(use.key) { edges.push((key, use.key)) }
    }
  }

  graph.strongly_connected_components(book.items.keys(), edges)
}

fn can_pass(book: Book, passed: Map<Text, Pass>, key: Text) -> Bool {
  claim result == is_ready(book, passed, key)

  not passed.has(key)
    and book.items.get(key) is some(item)
    and not item.has_nothing_to_use()
    and book.uses_of(key).all(use => use_fault(book, use) is none and passed.has(use.key))
}

fn admit(book: Book, edit passed: Map<Text, Pass>, ready: Text) {
  proved require is_ready(book, passed, ready)
  proved require are_in_order(passed),
    every key, pass in passed { is_earned(book, passed, key, pass) }
  claim are_in_order(passed), every key, pass in passed { is_earned(book, passed, key, pass) }

  passed[ready] = Pass { rank: passed.size, allergens: gather_allergens(book, passed, ready) }
}

fn gather_allergens(book: Book, passed: Map<Text, Pass>, key: Str) -> Set<Text> {
  claim is_union(result, book.own_allergens(key), book.uses_of(key), passed)

  var allergens = Set.of(book.own_allergens(key))
  uses = book.uses_of(key)
  for at, use in uses {
    invariant is_union(allergens, book.own_allergens(key), uses[..at], passed)

    allergens.add_all(passed[use.key].allergens)
  }

  allergens
}
