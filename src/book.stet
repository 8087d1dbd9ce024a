// What the kitchen wrote, once it's been read.
import graph
import unicode
import ./fraction { Fraction }
import ./rules { holds }
import ./syntax { Place }
import ./units { Amount, Measures }

// The form of a name that it's looked up by.
pub fn key_of(name: Str) -> Text { unicode.name_key(name) }

// Wherever a Book is named `original`, it's the one that the kitchen wrote, and `changed` is what a
// diet makes of that. One that's just named `book` may be either.
//
// Its fields are all by key, and in the order that they were written.
pub type Book {
  pub groups: Map<Text, Text>,
  pub allergens: Map<Text, Text>,
  pub readonly items: Map<Text, Item>,
  pub readonly diets: Map<Text, Diet>,
  pub readonly variants: Map<Text, Variant>,
}
  claim every key, item in @items {
    if key_of(item.name) returns expected { key == expected }
  }
  claim every _, item in @items { item.has_fitting_measures() }
  // No two items have the same name, so a name in a record can only mean one.
  claim every key, item in @items {
    every other_key, other in @items { key == other_key or item.name != other.name }
  }
  // Nor does a variant share its name with an item or another variant.
  claim every key, variant in @variants {
    (every _, item in @items { variant.name != item.name })
      and every other_key, other in @variants { key == other_key or variant.name != other.name }
  }
  claim every key, variant in @variants {
    if key_of(variant.name) returns expected { key == expected }
  }
  claim every _, variant in @variants {
    @items.has(variant.dish) and @items[variant.dish].is_dish() and @diets.has(variant.diet)
  }

pub fn Book.new() -> Book {
  Book { groups: Map(), allergens: Map(), items: Map(), diets: Map(), variants: Map() }
}

pub fn Book.add(edit self, take item: Item) {
  proved require item.has_fitting_measures()
  require @variants.is_empty()

  key = key_of(item.name)
  @items[key] = item
}

pub fn Book.add_diet(edit self, take diet: Diet) {
  key = key_of(diet.name)
  @diets[key] = diet
}

pub fn Book.add_variant(edit self, take variant: Variant) {
  require @items.has(variant.dish), @items[variant.dish].is_dish(), @diets.has(variant.diet)
  require not @items.has(key_of(variant.name))

  key = key_of(variant.name)
  @variants[key] = variant
}

pub data Item { name: Text, place: Place, measures: Measures, kind: Kind }
pub type Kind = ingredient(Ingredient) | recipe(Recipe)

pub fn Item.is_dish(self) -> Bool { @kind is :recipe(recipe) and not recipe.servings.is_empty() }

// Only a recipe has a batch to be measured by.
pub spec fn Item.has_fitting_measures(self) -> Bool {
  @kind is :recipe(_) or every _, weight in @measures { weight is :grams(_) }
}

// The reader rejects such a recipe, so only a changed book can have one.
pub spec fn Item.is_empty_recipe(self) -> Bool {
  @kind is :recipe(recipe) and every use in recipe.uses { use.handling is :discarded }
}

pub fn Item.has_nothing_to_use(self) -> Bool {
  claim result == @is_empty_recipe()

  @kind is :recipe(recipe) and not recipe.uses.any(use => use.is_weighed())
}

// Something that's purchased. `trim_yield` is the share of it that's left after trimming.
pub data Ingredient { allergens: List<Text>, trim_yield: Fraction }

// A dish is a recipe that has servings. They're by the key of their age group.
pub data Recipe {
  uses: List<Use> = [],
  steps: List<Step> = [],
  cooking_yield: Yield = :share(Fraction(1)),
  yield_place: Place,  // The `cooking-yield` line, or the entry's first if it has none.
  servings: Map<Text, Helping> = Map(),
}

// An amount of something, with its place and its wording for reports.
pub data Helping { amount: Amount, text: Text, place: Place }

// A line of a recipe. The book may have no item with this key.
pub data Use { key: Text, name: Text, helping: Helping, handling: Handling }

// A line's amount is of the food as it goes in the pot, or as it's purchased, or else of something
// that's drained or strained off. That's never weighed, but it leaves its allergens behind.
pub type Handling = prepared | untrimmed | discarded

pub fn Use.is_weighed(self) -> Bool { @handling is not :discarded }

// `text` is for reports, and `key` is searched for allergens. It has any words of the step that are
// the kitchen's own, in the form of a name's key, and leaves out the name on a `use` line.
pub data Step { text: Text, key: Text? = none, place: Place, preparation: Preparation? = none }

// What follows the `;` on a `use` line, or else that it's discarded, and the key of what that line
// is written to use.
pub data Preparation { of: Text, how: Text }

pub fn Preparation.text(self, name: Str) -> Text { "{name}: {@how}" }

// What a finished batch weighs: a share of all that goes into it, or a weight from the scales.
pub type Yield = share(Fraction) | grams(Fraction)

// `changes` is by the key of what's swapped or omitted.
pub data Diet { name: Text, without: Set<Text> = Set(), changes: Map<Text, Change> = Map() }

// Whether it omits this, or swaps it for something else.
pub fn Diet.rules_out(self, key: Text) -> Bool {
  @changes.get(key) is some(change) and change.replacement?.key != key
}

// A `swap` line, or an `omit` line if it has no replacement. The book may have no such items.
pub data Change { name: Text, replacement: Replacement?, place: Place }
pub data Replacement { key: Text, name: Text }

// What an `offer` line asks for. `dish` and `diet` are keys.
pub data Variant { name: Text, dish: Text, diet: Text, place: Place }

// Returns nothing for an ingredient, or for a name that isn't in the book.
pub fn Book.uses_of(self, key: Str) -> [Use] {
  // Screening and its claims both see a recipe through this, so it mustn't skip a line.
  claim if @items.get(key) is some(item) and item.kind is :recipe(recipe) {
    identical(result, recipe.uses[..])
  } else {
    result.is_empty()
  }

  if @items.get(key) is some(item) and item.kind is :recipe(recipe) { recipe.uses } else { [] }
}

// Returns nothing for a recipe, which has allergens only through what it uses.
pub fn Book.own_allergens(self, key: Str) -> [Text] {
  claim if @items.get(key) is some(item) and item.kind is :ingredient(bought) {
    result == bought.allergens[..]
  } else {
    result.is_empty()
  }

  if @items.get(key) is some(item) and item.kind is :ingredient(bought) {
    bought.allergens
  } else {
    []
  }
}

pub fn Book.dishes(self) -> List<Text> {
  claim every key: Text { result.has(key) == rules.is_dish(self, key) }

  @items.filter_map((key, item) => if item.is_dish() { key } else { none })
}

// Returns `key` and all that's in it at any depth, nearest first. It leaves out unknown names.
pub fn Book.contents(self, key: Text) -> List<Text> {
  claim every inner: Text {
    result.has(inner) == (@items.has(inner) and holds(self, key, inner))
  }

  claim rules.has_no_repeats(result)
  claim every inner in result {
    inner == key or any outer in result { rules.has_line_for(self, outer, inner) }
  }

  found = graph.reachable([key], outer => @uses_of(outer).map(use => use.key)).into_list()
  prove every outer in found {
    every use in @uses_of(outer) { found.has(use.key) }
  }

  prove every at, inner in found {
    inner == key or any earlier in 0..at {
      any use in @uses_of(found[earlier]) { use.key == inner }
    }
  }

  prove every inner: Text {
    if holds(self, key, inner) { found.has(inner) }
  } by {
    rules.stays_inside(self, found, key, inner)
  }

  prove every at in 0..found.size { holds(self, key, found[at]) } by {
    rules.was_led_to(self, found, key, at)
  }

  found.filter(inner => @items.has(inner))
}

// Returns a dish's servings, by the key of their age group.
pub fn Book.servings_of(self, dish: Str) -> read Map<Text, Helping> {
  proved require rules.is_dish(self, dish)

  :recipe(recipe) = @items[dish].kind else panic("a dish is a recipe")
  recipe.servings
}
