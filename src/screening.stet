// Decides which recipes can be flattened, and finds their allergens. No weight is looked at here,
// so an allergen can't be lost to rounding.
import graph
import ./book { Book, Use }
import ./units

pub type UseFault = unknown_name | no_measure | untrimmed_recipe

pub fn use_fault(book: Book, use: Use) -> UseFault? {
  item = book.items.get(use.key) else return :unknown_name
  if units.weigh(use.helping.amount, item.measures) is none { return :no_measure }
  if use.is_untrimmed and item.kind is :recipe(_) { return :untrimmed_recipe }
  none
}

// An item has a higher `rank` than everything in it.
pub data Pass { rank: Size, allergens: Set<Text> }

pub type Screening {
  pub readonly book: Book,
  pub readonly passed: Map<Text, Pass>,   // In order of rank.
  pub readonly cycles: List<List<Text>>,  // Each lists recipes that all contain one another.
}
  claim every key, pass in @passed { is_earned(@book, @passed, key, pass) }

spec fn is_earned(book: Book, passed: Map<Text, Pass>, key: Text, pass: Pass) -> Bool {
  is_union(pass.allergens, book.own_allergens(key), book.uses_of(key), passed)
    and every use in book.uses_of(key) {
      use_fault(book, use) is none and passed.has(use.key) and passed[use.key].rank < pass.rank
    }
}

// Whether `allergens` has just an item's own, and those of the things that it uses.
spec fn is_union(allergens: Set<Text>, own: [Text], uses: [Use], passed: Map<Text, Pass>) -> Bool {
  every allergen: Text {
    allergens.has(allergen)
      == (own.has(allergen) or any use in uses {
        passed.has(use.key) and passed[use.key].allergens.has(allergen)
      })
  }
}

pub fn screen(take book: Book) -> Screening {
  claim identical(result.book, old book)

  // An item passes only after all that it uses has, so one that contains itself never does.
  var passed = Map<Text, Pass>(), cycles = List<List<Text>>()
  for group in parts_first(book) {
    invariant every key, pass in passed {
      pass.rank < passed.size and is_earned(book, passed, key, pass)
    }

    key = group.first() else panic("a group has a member")
    if group.size > 1 or book.uses_of(key).any(use => use.key == key) {
      cycles.push(group)
    } else if not passed.has(key) and can_pass(book, passed, key) {
      passed[key] = Pass { rank: passed.size, allergens: gather_allergens(book, passed, key) }
    }
  }

  Screening { book, passed, cycles }
}

// Groups the items that contain one another. Each group comes after the groups that it uses.
fn parts_first(book: Book) -> List<List<Text>> {
  var edges = List<(Text, Text)>()
  for key, _ in book.items {
    for use in book.uses_of(key) {
      if book.items.has(use.key) { edges.push((key, use.key)) }
    }
  }

  graph.strongly_connected_components(book.items.keys(), edges)
}

fn can_pass(book: Book, passed: Map<Text, Pass>, key: Str) -> Bool {
  book.uses_of(key).all(use => use_fault(book, use) is none and passed.has(use.key))
}

fn gather_allergens(book: Book, passed: Map<Text, Pass>, key: Str) -> Set<Text> {
  claim is_union(result, book.own_allergens(key), book.uses_of(key), passed)

  var allergens = Set.of(book.own_allergens(key))
  uses = book.uses_of(key)
  for at, use in uses {
    invariant is_union(allergens, book.own_allergens(key), uses[..at], passed)

    allergens.add_all(passed[use.key].allergens)
  }

  allergens
}

// Whether `inner` is exactly this many levels down in `outer`.
spec fn contains(book: Book, outer: Text, inner: Text, levels: Int) -> Bool {
  decreases max(levels, 0)

  if levels <= 0 { return outer == inner }
  any use in book.uses_of(outer) { contains(book, use.key, inner, levels - 1) }
}

// Whether an ingredient with the allergen is at most this many levels down.
spec fn carries(book: Book, key: Text, allergen: Text, levels: Int) -> Bool {
  decreases max(levels, 0)

  book.own_allergens(key).has(allergen)
    or (levels > 0
      and any use in book.uses_of(key) { carries(book, use.key, allergen, levels - 1) })
}

// Whatever is in a dish that passed has passed too, and its allergens are among the dish's.
proof fn contents_passed(screening: Screening, dish: Text, inner: Text, levels: Int) {
  require screening.passed.has(dish), levels >= 0, contains(screening.book, dish, inner, levels)
  claim screening.passed.has(inner)
  claim screening.passed[inner].rank + levels <= screening.passed[dish].rank
  claim every allergen in screening.passed[inner].allergens {
    screening.passed[dish].allergens.has(allergen)
  }

  if levels > 0 {
    uses = screening.book.uses_of(dish)
    if uses.first_where(use => contains(screening.book, use.key, inner, levels - 1)) is some(use) {
      contents_passed(screening, use.key, inner, levels - 1)
    }
  }
}

// No allergen is missed, however deep its ingredient is.
pub proof fn misses_no_allergen(screening: Screening, dish: Text, inner: Text, levels: Int) {
  require screening.passed.has(dish), levels >= 0, contains(screening.book, dish, inner, levels)
  claim if screening.book.items.get(inner) is some(item) and item.kind is :ingredient(bought) {
    every allergen in bought.allergens { screening.passed[dish].allergens.has(allergen) }
  }

  contents_passed(screening, dish, inner, levels)
}

// No allergen is listed without an ingredient that has it.
pub proof fn invents_no_allergen(screening: Screening, dish: Text, allergen: Text, levels: Int) {
  require screening.passed.has(dish), screening.passed[dish].allergens.has(allergen)
  require levels >= screening.passed[dish].rank
  claim carries(screening.book, dish, allergen, levels)
  decreases levels

  uses = screening.book.uses_of(dish)
  passed = screening.passed
  if uses.first_where(use => passed.has(use.key) and passed[use.key].allergens.has(allergen))
      is some(use) {
    invents_no_allergen(screening, use.key, allergen, levels - 1)
  }
}

// A recipe that contains itself doesn't pass, and nor does any dish that uses it.
pub proof fn refuses_cycles(
  screening: Screening,
  dish: Text,
  recipe: Text,
  levels: Int,
  cycle_size: Int,
) {
  require levels >= 0, contains(screening.book, dish, recipe, levels)
  require cycle_size >= 1, contains(screening.book, recipe, recipe, cycle_size)
  claim not screening.passed.has(dish)

  if screening.passed.has(dish) {
    contents_passed(screening, dish, recipe, levels)
    contents_passed(screening, recipe, recipe, cycle_size)
  }
}

// At every level of a dish that passed, each name is known, and each volume has its item's measure.
pub proof fn needs_measures(screening: Screening, dish: Text, recipe: Text, levels: Int) {
  require screening.passed.has(dish), levels >= 0, contains(screening.book, dish, recipe, levels)
  claim every use in screening.book.uses_of(recipe) {
    screening.book.items.get(use.key) is some(item)
      and (use.helping.amount is not :measured(_, base) or item.measures.has(base))
  }

  contents_passed(screening, dish, recipe, levels)
}
