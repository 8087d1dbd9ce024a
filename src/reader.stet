// Reads a recipe book. README.md describes the format.
import ./book {
  Book, Change, Diet, Handling, Helping, Ingredient, Item, Kind, Preparation, Recipe, Replacement,
  Step, Use, Variant, Yield, key_of,
}
import ./fraction { Fraction }
import ./syntax { Entry, Line, Mistake, Place }
import ./units { Amount, Measures, Units, Weight }

pub data Source { file: Text, text: Text }

// A line that can't be read might have named an allergen or an ingredient, so one is enough to
// reject the whole book.
pub data Unreadable { mistakes: List<Mistake> }

pub fn read_book(sources: [Source]) -> Book {
  claim if succeeds { has_no_empty_recipe(result) }

  var reader = Reader {}, entries = List<Entry>()
  for source in sources {
    entries.append(syntax.entries(source.file, source.text, edit reader.mistakes))
  }

  // Declarations and names are read first, so that they can be anywhere in any of the files.
  for entry in entries {
    match kind_of(entry.head.keyword) {
      :declaration => reader.declare(entry)
      :item(_) => reader.item_keys.add(key_of(entry.head.rest))
      :diet | :unknown => {}
    }
  }

  for entry in entries {
    reader.add_entry(entry) catch e { reader.mistakes.push(e) }
  }

  // Offers are read last, when every diet and every item's name is known.
  for entry in entries {
    for line in entry.body {
      if is_offer(entry, line) {
        reader.add_variant(entry.head.rest, line) catch e { reader.mistakes.push(e) }
      }
    }
  }

  if not reader.mistakes.is_empty() {
    reader.mistakes.sort_by(mistake => (mistake.place.file[..], mistake.place.line))
    fail Unreadable { mistakes: reader.mistakes }
  }

  reader.book
}

type Reader {
  book: Book = Book(),
  units: Units = Units(),
  item_keys: Set<Text> = Set(),      // Of every item, even one that's yet to be read.
  places: Map<Text, Place> = Map(),  // Where each item or variant is defined, even with a mistake.
  diet_places: Map<Text, Place> = Map(),
  mistakes: List<Mistake> = [],
}
  claim has_no_empty_recipe(@book)

spec fn has_no_empty_recipe(book: Book) -> Bool {
  every _, item in book.items { not item.is_empty_recipe() }
}

type EntryKind = declaration | item(ItemKind) | diet | unknown
type ItemKind = ingredient | recipe | dish

table kind_of(keyword: Str) -> EntryKind {
  "group" or "allergen" or "unit" => :declaration
  "ingredient"                    => :item(:ingredient)
  "recipe"                        => :item(:recipe)
  "dish"                          => :item(:dish)
  "diet"                          => :diet
  else                            => :unknown
}

fn Reader.add_entry(edit self, entry: Entry) {
  match kind_of(entry.head.keyword) {
    :declaration => {}  // It's been read already.
    :item(kind) => @add_item(entry, kind)
    :diet => @add_diet(entry)
    :unknown => fail entry.head.mistake(
      "expected group, allergen, unit, ingredient, recipe, dish or diet, or else an indented line"
    )
  }
}

fn is_offer(entry: Entry, line: Line) -> Bool {
  entry.head.keyword == "dish" and line.keyword == "offer"
}

fn Reader.declare(edit self, entry: Entry) {
  line = entry.head
  match line.keyword {
    "group" => declare_names(edit @book.groups, line, edit @mistakes)
    "allergen" => declare_names(edit @book.allergens, line, edit @mistakes)
    else => @define_unit(line) catch e { @mistakes.push(e) }
  }

  for indented in entry.body { @mistakes.push(indented.stray()) }
}

fn listed_names(line: Line) -> List<Text> { line.rest.split(',').map(name => Text(name.trim())) }

// The good names are declared even beside a bad one, or each line that used them would be blamed.
fn declare_names(edit declared: Map<Text, Text>, line: Line, edit mistakes: List<Mistake>) {
  for name in listed_names(line) {
    declare_name(edit declared, name, line) catch e { mistakes.push(e) }
  }
}

fn declare_name(edit declared: Map<Text, Text>, name: Str, line: Line) {
  key = key_of(name)
  if key.is_empty() {
    fail line.mistake("expected names, with commas between them")
  }

  // A record writes its allergens as "none", or with semicolons between them.
  if key == "none" or key.has(';') { fail line.mistake("\"{name}\" can't be used as a name") }
  if declared.has(key) { fail line.mistake("\"{name}\" is already declared") }
  declared[key] = name
}

fn Reader.amount(self, text: Str) -> Amount? {
  quantity = try syntax.quantity(text)
  @units.amount(quantity.number, quantity.unit)
}

fn Reader.define_unit(edit self, line: Line) {
  expected = line.mistake("expected a line such as `unit cup = 240 ml`")
  (unit, size) = syntax.sides(line.rest) else fail expected
  if not syntax.is_unit(unit) { fail expected }
  meaning = @amount(size) else fail expected
  @units.define(unit, meaning) catch e { fail line.mistake(e.message) }
}

fn Reader.add_item(edit self, entry: Entry, kind: ItemKind) {
  head = entry.head
  @mistakes.append(repeated_lines(entry, ["allergens", "trim-yield", "cooking-yield"]))
  item = @read_item(entry, kind)

  // The name is checked after the lines, so that a bad one doesn't hide their mistakes.
  check_has_name(head)

  // A `use` line would read "flour; almond" as plain flour, which has other allergens.
  if item.name.has(';') { fail head.mistake("a name can't have a semicolon in it") }

  if shape_fault(entry, kind) is some(fault) {
    @mistakes.push(head.mistake("\"{item.name}\" {fault}"))
  }

  define_name(edit @places, item.name, head)
  if @mistakes.is_empty() { @book.add(item) }
}

// Reads what it can of the entry's lines, and lists the mistakes in the others.
fn Reader.read_item(edit self, entry: Entry, kind: ItemKind) -> Item {
  claim result.has_fitting_measures()
  claim if @mistakes.is_empty() and result.is_empty_recipe() {
    kind is not :ingredient and not has_weighed_use(entry.body)
  }

  var item = blank_item(entry.head, kind)
  for at, line in entry.body {
    invariant (item.kind is :ingredient(_)) == (kind is :ingredient), item.has_fitting_measures()
    invariant if @mistakes.is_empty() and has_weighed_use(entry.body[..at]) {
      not item.is_empty_recipe()
    }

    if is_offer(entry, line) { continue }
    @read_line(edit item, line) catch e { @mistakes.push(e) }
  }

  item
}

fn blank_item(head: Line, kind: ItemKind) -> Item {
  blank: Kind = match kind {
    :ingredient => :ingredient(Ingredient { allergens: [], trim_yield: Fraction(1) })
    :recipe | :dish => :recipe(Recipe { yield_place: head.place })
  }

  Item { name: head.rest, place: head.place, measures: Map(), kind: blank }
}

// Returns a mistake for each line that repeats one of these keywords.
fn repeated_lines(entry: Entry, keywords: [Str]) -> List<Mistake> {
  var mistakes = List<Mistake>(), seen = Set<Text>()
  for line in entry.body {
    if keywords.has(line.keyword) and not seen.add(line.keyword) {
      mistakes.push(line.mistake("\"{entry.head.rest}\" already has its `{line.keyword}` line"))
    }
  }

  mistakes
}

fn check_has_name(head: Line) {
  if head.rest.is_empty() { fail head.mistake("this {head.keyword} needs a name") }
}

fn define_name(edit places: Map<Text, Place>, name: Str, line: Line) {
  key = key_of(name)
  if places.get(key) is some(first) {
    fail line.mistake("\"{name}\" is already defined at {first}")
  }

  places[key] = line.place
}

// Says which line the entry lacks, or shouldn't have.
fn shape_fault(entry: Entry, kind: ItemKind) -> Text? {
  lines = entry.body
  match kind {
    :ingredient if not has_line(lines, "allergens") =>
      "needs an `allergens` line, if only to say none"
    :recipe | :dish if not has_weighed_use(lines) => "needs a `use` line"
    :recipe if has_line(lines, "serve") => "has a `serve` line, so it has to be a dish"
    :dish if not has_line(lines, "serve") => "needs a `serve` line"
    else => none
  }
}

fn has_line(lines: [Line], keyword: Str) -> Bool { lines.any(line => line.keyword == keyword) }

fn has_weighed_use(lines: [Line]) -> Bool {
  lines.any(line => line.keyword is "use" | "use-untrimmed")
}

fn Reader.read_line(self, edit item: Item, line: Line) {
  if line.keyword == "measure" { return @read_measure(edit item, line) }
  match edit item.kind {
    :ingredient(ingredient) => @read_ingredient_line(edit ingredient, line)
    :recipe(recipe) => @read_recipe_line(edit recipe, line)
  }
}

fn Reader.read_measure(self, edit item: Item, line: Line) {
  expected = line.mistake("expected a volume or a count and its weight, as in `1 cup = 160 g`")
  (left, right) = syntax.sides(line.rest) else fail expected
  some(:measured(size, base)) = @amount(left) else fail expected
  weight: Weight = match @amount(right) {
    some(:grams(grams)) => :grams(grams)
    none if right == "batch" and item.kind is :recipe(_) => :batches(Fraction(1))
    else => fail expected
  }

  // Two could disagree, and there would be no telling which was meant.
  if item.measures.has(base) {
    fail line.mistake("\"{item.name}\" already has a measure that converts {left}")
  }

  item.measures[base] = weight.times(Fraction(1).over(size))
}

fn Reader.read_ingredient_line(self, edit ingredient: Ingredient, line: Line) {
  match line.keyword {
    "allergens" => ingredient.allergens = @read_allergens(line)
    "trim-yield" => {
      expected = line.mistake("expected the share that's left after trimming, up to 100%")
      ingredient.trim_yield = syntax.percentage(line.rest) else fail expected
      if ingredient.trim_yield.is_above(Fraction(1)) { fail expected }
    }
    else => fail line.mistake("expected allergens, trim-yield or measure in an ingredient")
  }
}

fn Reader.read_allergens(self, line: Line) -> List<Text> {
  if key_of(line.rest) == "none" { [] } else { @declared_allergens(line) }
}

fn Reader.declared_allergens(self, line: Line) -> List<Text> {
  listed_names(line).map(name => {
    @book.allergens.get(key_of(name))
      else fail line.mistake("\"{name}\" isn't declared by an `allergen` line")
  })
}

fn Reader.read_recipe_line(self, edit recipe: Recipe, line: Line) {
  match line.keyword {
    "use" => @add_use(edit recipe, line, :prepared)
    "use-untrimmed" => @add_use(edit recipe, line, :untrimmed)
    "use-discarded" => @add_use(edit recipe, line, :discarded)
    "step" => {
      if line.rest.is_empty() { fail line.mistake("this step is empty") }
      recipe.steps.push(Step { text: line.rest, key: key_of(line.rest), place: line.place })
    }
    "cooking-yield" => {
      recipe.cooking_yield = @read_yield(line)
      recipe.yield_place = line.place
    }
    "serve" => @read_serving(edit recipe, line)
    "offer" => fail line.mistake("only a dish can offer a diet")
    else => fail line.mistake(
      "expected use, use-untrimmed, use-discarded, step, cooking-yield, measure, serve or offer"
    )
  }
}

fn Reader.helping(self, quantity: syntax.Quantity, line: Line) -> Helping {
  amount = @units.amount(quantity.number, quantity.unit)
  Helping { amount, text: quantity.text, place: line.place }
}

fn Reader.add_use(self, edit recipe: Recipe, line: Line, handling: Handling) {
  (what, after) = line.rest.cut(';')
  use = @read_use(what.trim(), line, handling)

  // A record has no more room for "diced" or "discarded" than for a step.
  if after is some(how) and not how.is_blank() { recipe.steps.push(preparing_step(use, how)) }
  if handling is :discarded { recipe.steps.push(line_step(use, "discarded")) }
  recipe.uses.push(use)
}

// Reads the part of a line that's before any `;`.
fn Reader.read_use(self, text: Str, line: Line, handling: Handling) -> Use {
  if handling is :discarded { @check_has_unit(text, line) }

  expected = line.mistake("expected an amount above zero, a unit and a name, as in `2 kg onion`")
  (quantity, name) = syntax.leading_quantity(text) else fail expected
  if name.is_empty() { fail expected }
  Use { key: key_of(name), name, helping: @helping(quantity, line), handling }
}

// On a line that's weighed, "5 peanut oil" needs a measure of oil by the "peanut". Nothing like
// that would show the slip on one that's discarded.
fn Reader.check_has_unit(self, text: Str, line: Line) {
  if syntax.leading_number(text) is some((_, words)) and @item_keys.has(key_of(words)) {
    fail line.mistake("expected a unit before \"{words}\"")
  }
}

// Makes a step that a diet swaps or omits along with this line.
fn line_step(use: Use, how: Str) -> Step {
  preparation = Preparation { of: use.key, how }
  Step { text: preparation.text(use.name), place: use.helping.place, preparation }
}

// The words after a `;` are the kitchen's own, so they're searched for allergens.
fn preparing_step(use: Use, how: Str) -> Step {
  Step { ..line_step(use, how.trim()), key: key_of(how) }
}

fn Reader.read_yield(self, line: Line) -> Yield {
  if syntax.percentage(line.rest) is some(share) { return :share(share) }
  if @amount(line.rest) is some(:grams(grams)) { return :grams(grams) }
  fail line.mistake("expected a percentage or a weight; for a volume, write `measure 3 l = batch`")
}

fn Reader.read_serving(self, edit recipe: Recipe, line: Line) {
  expected = line.mistake("expected an age group and an amount, as in `serve K-5 = 150 g`")
  (group, size) = syntax.sides(line.rest) else fail expected
  quantity = syntax.quantity(size) else fail expected

  key = key_of(group)
  if not @book.groups.has(key) {
    fail line.mistake("\"{group}\" isn't declared by a `group` line")
  }

  if recipe.servings.has(key) { fail line.mistake("\"{group}\" already has a serving") }
  recipe.servings[key] = @helping(quantity, line)
}

// A diet is added even with a mistake in it, or each line that offered it would be blamed.
fn Reader.add_diet(edit self, entry: Entry) {
  head = entry.head
  @mistakes.append(repeated_lines(entry, ["without"]))
  var diet = Diet { name: head.rest }
  for line in entry.body {
    @read_diet_line(edit diet, line) catch e { @mistakes.push(e) }
  }

  check_has_name(head)
  if entry.body.is_empty() {
    @mistakes.push(head.mistake("\"{diet.name}\" needs a `without`, `swap` or `omit` line"))
  }

  define_name(edit @diet_places, diet.name, head)
  @book.add_diet(diet)
}

fn Reader.read_diet_line(self, edit diet: Diet, line: Line) {
  match line.keyword {
    "without" => diet.without = Set.of(@declared_allergens(line))
    "swap" => {
      expected = line.mistake("expected two names, as in `swap butter = margarine`")
      (name, other) = syntax.sides(line.rest) else fail expected
      if name.is_empty() or other.is_empty() { fail expected }
      add_change(edit diet, name, Replacement { key: key_of(other), name: other }, line)
    }
    "omit" => {
      if line.rest.is_empty() { fail line.mistake("expected a name, as in `omit cheese`") }
      add_change(edit diet, line.rest, none, line)
    }
    else => fail line.mistake("expected without, swap or omit in a diet")
  }
}

fn add_change(edit diet: Diet, name: Str, take replacement: Replacement?, line: Line) {
  key = key_of(name)
  if diet.changes.get(key) is some(first) {
    fail line.mistake("\"{name}\" is already changed at {first.place}")
  }

  diet.changes[key] = Change { name, replacement, place: line.place }
}

// A diet that's offered twice would give two variants the same name.
fn Reader.add_variant(edit self, dish: Str, line: Line) {
  diet = key_of(line.rest)
  if not @book.diets.has(diet) {
    fail line.mistake("\"{line.rest}\" isn't declared by a `diet` line")
  }

  name = "{dish} ({@book.diets[diet].name})"
  define_name(edit @places, name, line)
  if @mistakes.is_empty() {
    // allow(slow-guard): it reads just this one name
    @book.add_variant(Variant { name, dish: key_of(dish), diet, place: line.place })
  }
}
