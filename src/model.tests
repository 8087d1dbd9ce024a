// Compares the CSV and the report with a slow, plain model of the spec, on generated books. The
// model follows every route down from a dish by recursion, and calls none of the code.
import big { Nat }
import ./export
import ./menu { Menu }
import ./reader { Source }

// Few names, so that recipes often share parts and contain one another. None are in sorted order.
type Food = roe | cream | pasta | leek
type Dish = stew | bake | roux | jus
type Group = teens | infants | juniors
type Allergen = wheat | egg | milk
type Diet = plain | halal

type Base = gram | milliliter | piece | tin

table Unit | base: Base  | top: u64    | bottom: u64 {
  g        | :gram       | 1           | 1
  mg       | :gram       | 1           | 1000
  kg       | :gram       | 1000        | 1
  oz       | :gram       | 28349523125 | 1_000_000_000
  lb       | :gram       | 45359237    | 100_000
  ml       | :milliliter | 1           | 1
  l        | :milliliter | 1000        | 1
  cup      | :milliliter | 240         | 1
  tbsp     | :milliliter | 15          | 1
  piece    | :piece      | 1           | 1
  dozen    | :piece      | 12          | 1
  tin      | :tin        | 1           | 1
}

const declarations = """
  group teens, infants, juniors
  allergen wheat, egg, milk
  unit cup = 240 ml
  unit tbsp = 1/16 cup
  unit dozen = 12 piece

  """

type Number = Int where 1 <= it <= 400
type Percent = Int where 1 <= it <= 100
type CookingPercent = Int where 1 <= it <= 1200
type Places = Int where 0 <= it <= 3
type Notation = whole | tenths | thirds | and_a_half
data Quantity { number: Number, notation: Notation = :whole, unit: Unit }

// An ingredient has no batch, so its `is_batch` is ignored.
data Measure { of: Quantity, grams: Number, is_batch: Bool }
data Purchased { allergens: List<Allergen>, trim: Percent?, measures: List<Measure> }

type Part = food(Food) | dish(Dish) | unknown

// A step is made of names, each with something on either side that may make it another word.
table Edge | written: Str | joins: Bool {
  space    | ""           | false
  hyphen   | "-"          | false
  mark     | ";"          | false
  quote    | "’"          | false
  letter   | "s"          | true
  accented | "é"          | true
  digit    | "2"          | true
}

type Named = allergen(Allergen) | part(Part)
data Word { before: Edge, named: Named, is_capitals: Bool, after: Edge }
type Words = List<Word>

table Verb  | keyword: Str {
  prepared  | "use"
  untrimmed | "use-untrimmed"
  discarded | "use-discarded"
}

data Use { quantity: Quantity, part: Part, verb: Verb = :prepared, how: Words? = none }
data Line { owner: Dish, use: Use }
type Cooking = raw | percent(CookingPercent) | ounces(Number)

// Every recipe has some of its base, so that none is empty. It's a dish if it has a serving.
data Details {
  base: Food,
  step: Words?,
  cooking: Cooking,
  measures: List<Measure>,
  servings: [Quantity?; 3],
  offers: List<Diet> = [],
}

// It's an `omit` line if there's nothing to swap to.
data Change { from: Part, to: Part? }
data DietLines { without: List<Allergen> = [], changes: List<Change> = [] }

pub data Model {
  foods: [Purchased; 4],
  details: [Details; 4],
  lines: List<Line>,
  places: Places,
  diets: [DietLines; 2] = [DietLines {}, DietLines {}],
}

// ## Exact numbers
data Exact { top: Nat, bottom: Nat }

fn exact(top: Int, bottom: Int = 1) -> Exact {
  Exact { top: Nat.from_u64(u64(top)), bottom: Nat.from_u64(u64(bottom)) }
}

fn divided(a: Nat, b: Nat) -> Nat { (a.div_rem(b) else panic("it isn't zero")).quotient }

fn lowest(top: Nat, bottom: Nat) -> Exact {
  common = top.gcd(bottom)
  Exact { top: divided(top, common), bottom: divided(bottom, common) }
}

fn Exact.plus(self, b: Exact) -> Exact {
  lowest(@top.mul(b.bottom).add(b.top.mul(@bottom)), @bottom.mul(b.bottom))
}

fn Exact.times(self, b: Exact) -> Exact { lowest(@top.mul(b.top), @bottom.mul(b.bottom)) }
fn Exact.over(self, b: Exact) -> Exact { lowest(@top.mul(b.bottom), @bottom.mul(b.top)) }
fn Exact.versus(self, b: Exact) -> Int { @top.mul(b.bottom).compare(b.top.mul(@bottom)) }

fn Exact.shown(self, places: Int) -> Text {
  var scaled = self
  for _ in 0..places { scaled = scaled.times(exact(10)) }
  rounded = scaled.plus(exact(1, 2))
  var digits = divided(rounded.top, rounded.bottom).decimal()
  while digits.size <= places { digits.insert(0, "0") }
  if places > 0 { digits.insert(digits.size - places, ".") }
  digits
}

fn Exact.shows_as_zero(self, places: Int) -> Bool { @shown(places).to_float() == 0.0 }

// With one more place, it would have three significant digits.
fn Exact.two_digits(self) -> Text {
  var places = 0
  while @shown(places + 1).replace(".", "").to_int() is some(figures) and figures < 100 {
    places += 1
  }

  @shown(places)
}

// ## The book
fn Quantity.written(self) -> Text {
  match @notation {
    :whole => "{@number} {@unit}"
    :tenths => "{@number / 10}.{@number % 10} {@unit}"
    :thirds => "{@number}/3 {@unit}"
    :and_a_half => "{@number} 1/2 {@unit}"
  }
}

// In its unit's base.
fn Quantity.size(self) -> Exact {
  number = match @notation {
    :whole => exact(@number)
    :tenths => exact(@number, 10)
    :thirds => exact(@number, 3)
    :and_a_half => exact(2 * @number + 1, 2)
  }

  number.times(exact(Int(@unit.top), Int(@unit.bottom)))
}

// A use line spells a name in another case than its entry does.
fn Use.name(self) -> Text { name_of(@part) }

fn name_of(part: Part) -> Text {
  match part {
    :food(food) => food.name.upper_ascii()
    :dish(dish) => dish.name.upper_ascii()
    :unknown => "moon dust"
  }
}

fn Word.written(self) -> Text {
  name = match @named {
    :allergen(allergen) => Text(allergen.name)
    :part(part) => name_of(part)
  }

  cased = if @is_capitals { name.upper_ascii() } else { name.lower_ascii() }
  "{@before.written}{cased}{@after.written}"
}

fn sentence(words: Words) -> Text { "Stir" + words.map(word => " {word.written()}").join("") }

// A diet can change each thing just once.
fn Model.changes(self, diet: Diet) -> List<Change> {
  @diets[Int(diet)].changes.group_by(change => change.from).map((_, same) => same[0])
}

// Each comes with its line's number. Here and below, a diet asks for the recipes as it changes
// them.
fn Model.use_lines(self, dish: Dish, diet: Diet? = none) -> List<(Int, Use)> {
  base = Use { quantity: Quantity { number: 50, unit: :g }, part: :food(@details[Int(dish)].base) }
  changes = if diet is some(chosen) { @changes(chosen) } else { [] }
  var found = List<(Int, Use)>()
  for at, use in @lines.filter(line => line.owner == dish).map(line => line.use) + [base] {
    part = if changes.first_where(c => c.from == use.part) is some(c) {
      c.to
    } else {
      some(use.part)
    }

    found.push((at + 2, Use { ..use, part: part else continue }))
  }

  found
}

fn Model.uses(self, dish: Dish, diet: Diet? = none) -> List<Use> {
  @use_lines(dish, diet).map(((_, use)) => use)
}

// The lines that go into a recipe.
fn Model.kept_uses(self, dish: Dish, diet: Diet?) -> List<Use> {
  @uses(dish, diet).filter(use => use.verb is not :discarded)
}

fn Model.is_declared(self, diet: Diet) -> Bool { @diets[Int(diet)] != DietLines {} }

fn Model.offers(self, dish: Dish) -> List<Diet> {
  if @servings(dish).is_empty() { return [] }
  Set.of(@details[Int(dish)].offers).keys().filter(diet => @is_declared(diet))
}

fn title(dish: Dish, diet: Diet?) -> Text {
  if diet is some(chosen) { "{dish} ({chosen})" } else { "{dish}" }
}

// A diet's file has its name, its changes and then what it's without.
fn Model.diet_text(self, diet: Diet) -> Text {
  if not @is_declared(diet) { return "" }
  var text = "diet {diet}\n"
  for change in @changes(diet) {
    from = name_of(change.from)
    text += if change.to is some(to) { " swap {from} = {name_of(to)}\n" } else { " omit {from}\n" }
  }

  without = @diets[Int(diet)].without.map(allergen => allergen.name.upper_ascii())
  if without.is_empty() { text } else { text + " without {without.join(", ")}\n" }
}

// A book can have just one measure of each kind for an item, and none of a weight.
fn Model.measure(self, part: Part, base: Base) -> Measure? {
  if base == :gram { return none }
  match part {
    :food(food) => Measure {
      ..try @foods[Int(food)].measures.first_where(measure => measure.of.unit.base == base),
      is_batch: false,
    }
    :dish(dish) => @details[Int(dish)].measures.first_where(measure => measure.of.unit.base == base)
    :unknown => none
  }
}

fn Model.measure_lines(self, part: Part) -> Text {
  Base.all
    .filter_map(base => @measure(part, base))
    .map(measure => {
      " measure {measure.of.written()} = {if measure.is_batch { "batch" } else { "{measure.grams} g" }}\n"
    })
    .join("")
}

fn Model.servings(self, dish: Dish) -> List<(Group, Quantity)> {
  Group.all.filter_map(group => (group, try @details[Int(dish)].servings[Int(group)]))
}

pub fn Model.has_dish(self) -> Bool { Dish.all.any(dish => not @servings(dish).is_empty()) }

// A recipe's file has its name, its uses, its servings backward, its step and then the rest, with
// its offers last.
fn Model.recipe_text(self, dish: Dish) -> Text {
  details = @details[Int(dish)]
  var text = "{if @servings(dish).is_empty() { "recipe" } else { "dish" }} {dish}\n"
  for use in @uses(dish) {
    text += " {use.verb.keyword} {use.quantity.written()} {use.name()}"
    text += if use.how is some(words) { "; {sentence(words)}\n" } else { "\n" }
  }

  for (group, size) in @servings(dish).reversed() { text += " serve {group} = {size.written()}\n" }
  if details.step is some(words) { text += " step {sentence(words)}\n" }
  if details.cooking is :percent(n) { text += " cooking-yield {n}%\n" }
  if details.cooking is :ounces(n) { text += " cooking-yield {n} oz\n" }
  text
    + @measure_lines(:dish(dish))
    + @offers(dish).map(diet => " offer {diet.name.upper_ascii()}\n").join("")
}

pub fn Model.sources(self) -> List<Source> {
  var text = Text(declarations)
  for food in Food.all {
    bought = @foods[Int(food)]
    listed = bought.allergens.map(allergen => allergen.name).join(", ")
    text += "ingredient {food}\n allergens {if listed.is_empty() { "none" } else { listed }}\n"
    if bought.trim is some(percent) { text += " trim-yield {percent}%\n" }
    text += @measure_lines(:food(food))
  }

  Dish.all.map(dish => Source { file: dish.name, text: @recipe_text(dish) })
    + [Source { file: "pantry", text }]
    + Diet.all.map(diet => Source { file: diet.name, text: @diet_text(diet) })
}

// ## Faults
fn Model.can_weigh(self, quantity: Quantity, part: Part) -> Bool {
  quantity.unit.base == :gram or @measure(part, quantity.unit.base) is not none
}

// The dish and the recipes in it, nearest first.
fn Model.recipes_in(self, dish: Dish, diet: Diet? = none) -> List<Dish> {
  var found: List<Dish> = [dish], at = 0
  while at < found.size {
    for use in @uses(found[at], diet) {
      if use.part is :dish(inner) { found.push_unique(inner) }
    }

    at += 1
  }

  found
}

fn no_measure(name: Str, quantity: Quantity) -> Text {
  "missing conversion: \"{name}\" has no measure to weigh {quantity.written()} by"
}

fn Model.use_faults(self, dish: Dish, diet: Diet? = none) -> List<Text> {
  var notes = List<Text>()
  for (line, use) in @use_lines(dish, diet) {
    (place, name) = ("{dish}:{line}", use.name())
    if use.part is :dish(inner) and @recipes_in(inner, diet).has(dish) {
      notes.push("{place}: cycle: \"{dish}\" contains itself, by using \"{name}\"")
    }

    if use.part is :unknown {
      notes.push("{place}: unknown name: there's no ingredient or recipe \"{name}\"")
    } else if use.verb is :discarded {
      if use.part is :dish(_) {
        notes.push("{place}: not discarded: \"{name}\" is a recipe, so write `use`")
      }
    } else if not @can_weigh(use.quantity, use.part) {
      notes.push("{place}: {no_measure(name, use.quantity)}")
    } else if use.verb is :untrimmed and use.part is :dish(_) {
      notes.push("{place}: not trimmed: \"{name}\" is a recipe, so write `use`")
    }
  }

  notes
}

// Returns nothing if the dish is to be written.
fn Model.refusal(self, dish: Dish) -> List<Text> {
  var notes = List<Text>()
  for at, (_, size) in @servings(dish).reversed() {
    if not @can_weigh(size, :dish(dish)) {
      notes.push("{dish}:{@uses(dish).size + at + 2}: {no_measure(dish.name, size)}")
    }
  }

  culprits = @recipes_in(dish)
    .filter(inner => not @use_faults(inner).is_empty() or (inner == dish and not notes.is_empty()))
    .map(inner => if inner == dish { "its own lines" } else { "\"{inner}\"" })
  if culprits.is_empty() { return [] }
  notes + ["{dish}:1: refused: \"{dish}\", for what's wrong in {culprits.join(", ")}"]
}

fn Model.unknown_names(self, diet: Diet) -> List<Text> {
  var notes = List<Text>()
  for at, change in @changes(diet) {
    if change.from is :unknown or change.to is some(:unknown) {
      notes.push("{diet}:{at + 2}: unknown name: there's no ingredient or recipe \"moon dust\"")
    }
  }

  notes
}

// The faults that a recipe has with the diet's changes, and not as it's written.
fn Model.new_faults(self, recipe: Dish, diet: Diet) -> List<Text> {
  var notes = @use_faults(recipe, diet)
    .filter(note => not @use_faults(recipe).has(note) and not note.contains("moon dust"))
  if @kept_uses(recipe, diet).is_empty() {
    notes.push("{recipe}:1: nothing to use: \"{recipe}\" has every `use` line omitted")
  }

  notes.map(note => "{note} (diet \"{diet}\")")
}

// The allergens that one recipe's own lines bring to a variant, against its diet.
fn Model.forbidden(self, dish: Dish, recipe: Dish, diet: Diet) -> List<Text> {
  var notes = List<Text>()
  for (line, use) in @use_lines(recipe, diet) {
    :food(food) = use.part else continue
    for allergen in Allergen.all {
      if @diets[Int(diet)].without.has(allergen) and @foods[Int(food)].allergens.has(allergen) {
        message = "\"{title(dish, diet)}\" has {allergen} from \"{food}\""
        notes.push("{recipe}:{line}: forbidden allergen: {message}")
      }
    }
  }

  notes
}

// Returns nothing if the variant is to be written. The recipes to blame are sorted.
fn Model.variant_refusal(self, dish: Dish, diet: Diet) -> List<Text> {
  recipes = @recipes_in(dish, diet)
  written = recipes.flat_map(recipe => @uses(recipe))
  taken = @changes(diet).filter_map(change => {
    some(:dish(to)) = change.to else return none
    if written.any(use => use.part == change.from) { to } else { none }
  })

  as_written = ([dish] + taken).flat_map(recipe => @recipes_in(recipe))
  var culprits = Dish.all
    .filter(recipe => {
      (as_written.has(recipe) and not @use_faults(recipe).is_empty())
        or (recipe == dish
          and @servings(dish).any(((_, size)) => not @can_weigh(size, :dish(dish))))
        or (recipes.has(recipe)
          and not (@new_faults(recipe, diet) + @forbidden(dish, recipe, diet)).is_empty())
    })
    .map(recipe => if recipe == dish { "its own lines" } else { "\"{recipe}\"" })
  is_ruled_out = @changes(diet).any(c => c.from == :dish(dish) and c.to != some(c.from))
  if is_ruled_out or not @unknown_names(diet).is_empty() { culprits.push("diet \"{diet}\"") }
  if culprits.is_empty() { return [] }

  offer = " offer {diet.name.upper_ascii()}"
  at = @recipe_text(dish).lines().find_where(line => line == offer) else panic("it's offered")
  message = "\"{title(dish, diet)}\", for what's wrong in {culprits.sorted().join(", ")}"
  var notes = recipes.flat_map(recipe => @forbidden(dish, recipe, diet))
  if is_ruled_out {
    notes.push("{dish}:{at + 1}: ruled out: diet \"{diet}\" swaps or omits \"{dish}\" itself")
  }

  notes + ["{dish}:{at + 1}: refused: {message}"]
}

// The dishes and variants that are to be written, in order.
fn Model.written(self) -> List<(Dish, Diet?)> {
  var found = List<(Dish, Diet?)>()
  for dish in Dish.all.filter(dish => not @servings(dish).is_empty()) {
    if @refusal(dish).is_empty() { found.push((dish, none)) }
    for diet in @offers(dish) {
      if @variant_refusal(dish, diet).is_empty() { found.push((dish, diet)) }
    }
  }

  found
}

// ## Weights
fn Model.grams(self, quantity: Quantity, part: Part, diet: Diet?) -> Exact {
  if quantity.unit.base == :gram { return quantity.size() }
  measure = @measure(part, quantity.unit.base) else panic("the dish is sound")
  weight = if measure.is_batch and part is :dish(dish) {
    @batch(dish, diet)
  } else {
    exact(measure.grams)
  }

  quantity.size().over(measure.of.size()).times(weight)
}

fn Model.kept(self, food: Food) -> Exact { exact(@foods[Int(food)].trim else 100, 100) }

// What a line puts in the pot.
fn Model.prepared(self, use: Use, diet: Diet?) -> Exact {
  grams = @grams(use.quantity, use.part, diet)
  if use.verb is :untrimmed and use.part is :food(food) { grams.times(@kept(food)) } else { grams }
}

fn Model.raw(self, dish: Dish, diet: Diet? = none) -> Exact {
  var raw = exact(0)
  for use in @kept_uses(dish, diet) { raw = raw.plus(@prepared(use, diet)) }
  raw
}

fn Model.batch(self, dish: Dish, diet: Diet? = none) -> Exact {
  raw = @raw(dish, diet)
  match @details[Int(dish)].cooking {
    :raw => raw
    :percent(percent) => raw.times(exact(percent, 100))
    :ounces(_) if diet is not none => raw.times(@batch(dish).over(@raw(dish)))
    :ounces(number) => Quantity { number, unit: :oz }.size()
  }
}

// Adds what's bought for some grams of a finished recipe.
fn Model.buy(self, dish: Dish, diet: Diet?, grams: Exact, edit bought: Map<Food, Exact>) {
  share = grams.over(@batch(dish, diet))
  for use in @kept_uses(dish, diet) {
    used = @prepared(use, diet).times(share)
    match use.part {
      :food(food) => bought[food] = used.over(@kept(food)).plus(bought.get(food) else exact(0))
      :dish(inner) => @buy(inner, diet, used, edit bought)
      :unknown => panic("the dish is sound")
    }
  }
}

// ## What the command should write
// The notes are sorted, since the spec gives the report no order.
pub data Outcome { csv: Text, records: Int = 0, notes: List<Text>, has_faults: Bool }

// Every line counts, even one that's discarded.
fn Model.has_allergen(self, dish: Dish, diet: Diet?, allergen: Allergen) -> Bool {
  @recipes_in(dish, diet)
    .flat_map(inner => @uses(inner, diet))
    .any(use => use.part is :food(food) and @foods[Int(food)].allergens.has(allergen))
}

fn Model.write_serving(
  self,
  dish: Dish,
  diet: Diet?,
  group: Group,
  size: Quantity,
  edit outcome: Outcome,
) {
  outcome.records += 1
  serving = @grams(size, :dish(dish), diet)
  var bought = Map<Food, Exact>()
  @buy(dish, diet, serving, edit bought)
  var foods = bought.keys()
  foods.sort_with((a, b) => (bought[b].versus(bought[a]), a.name) < (0, b.name))
  allergens = [Allergen.egg, :milk, :wheat]
    .filter(allergen => @has_allergen(dish, diet, allergen))
    .map(allergen => allergen.name)

  listed = if allergens.is_empty() { "none" } else { allergens.join(";") }
  tiny = "{dish}:1: too small to display: \"{title(dish, diet)}\" for {group}"
  if serving.shows_as_zero(@places) { outcome.notes.push("{tiny} weighs {serving.two_digits()} g") }
  for food in foods {
    grams = bought[food]
    outcome.csv += "{title(dish, diet)},{group},{serving.shown(@places)},{listed},{food},{grams.shown(@places)}\n"
    if grams.shows_as_zero(@places) {
      outcome.notes.push("{tiny} has {grams.two_digits()} g of \"{food}\"")
    }
  }
}

data Step { place: Text, prefix: Text, words: Words }

fn Model.steps(self, dish: Dish, diet: Diet?) -> List<Step> {
  var steps = List<Step>()
  for (line, use) in @use_lines(dish, diet) {
    if use.how is some(words) {
      steps.push(Step { place: "{dish}:{line}", prefix: "{use.name()}: ", words })
    }
  }

  if @details[Int(dish)].step is some(words) {
    line = @uses(dish).size + @servings(dish).size + 2
    steps.push(Step { place: "{dish}:{line}", prefix: "", words })
  }

  steps
}

fn Model.lost_steps(self, dish: Dish, diet: Diet?) -> List<Text> {
  var notes = List<Text>()
  name = title(dish, diet)
  for inner in @recipes_in(dish, diet) {
    owner = if inner == dish { "\"{name}\"" } else { "\"{name}\", in \"{inner}\"" }
    for step in @steps(inner, diet) {
      notes.push("{step.place}: lost step: {owner}: {step.prefix}{sentence(step.words)}")
    }

    for (line, use) in @use_lines(inner, diet) {
      if use.verb is :discarded {
        notes.push("{inner}:{line}: lost step: {owner}: {use.name()}: discarded")
      }
    }
  }

  notes
}

// A recipe's name stands for no allergen.
fn Model.stands_for(self, word: Word, allergen: Allergen) -> Bool {
  if word.before.joins or word.after.joins { return false }
  word.named == :allergen(allergen)
    or (word.named is :part(:food(food)) and @foods[Int(food)].allergens.has(allergen))
}

fn Model.unlisted_allergens(self, dish: Dish, diet: Diet?) -> List<Text> {
  unlisted = Allergen.all.filter(allergen => not @has_allergen(dish, diet, allergen))
  @recipes_in(dish, diet).flat_map(inner => @steps(inner, diet)).flat_map(step => {
    unlisted
      .filter(allergen => step.words.any(word => @stands_for(word, allergen)))
      .map(
        allergen => "{step.place}: unlisted allergen: \"{title(dish, diet)}\" may have {allergen}"
      )
  })
}

fn Model.unlikely_yield(self, recipe: Dish) -> Text? {
  percent = @batch(recipe).over(@raw(recipe)).times(exact(100))
  is_low = percent.versus(exact(10)) < 0
  if not is_low and percent.versus(exact(1000)) <= 0 { return none }

  lines = @recipe_text(recipe).lines().map(line => Text(line))
  at = lines.find_where(line => line.starts_with(" cooking-yield")) else panic("it isn't 100%")
  limit = if is_low { "under 10%" } else { "over 1000%" }
  "{recipe}:{at + 1}: unlikely yield: \"{recipe}\" finishes at {limit} of what goes into it"
}

fn Model.faults(self) -> List<Text> {
  var notes = Dish.all.flat_map(dish => @use_faults(dish))
  for dish in Dish.all.filter(dish => not @servings(dish).is_empty()) {
    notes.append(@refusal(dish) + @offers(dish).flat_map(diet => @variant_refusal(dish, diet)))
  }

  for diet in Diet.all {
    notes.append(@unknown_names(diet))
    for recipe in Dish.all {
      if Dish.all.any(dish => @offers(dish).has(diet) and @recipes_in(dish, diet).has(recipe)) {
        notes.append(@new_faults(recipe, diet))
      }
    }
  }

  notes
}

pub fn Model.outcome(self) -> Outcome {
  faults = @faults()
  written = @written()
  in_written = Set.of(written.flat_map(((dish, diet)) => @recipes_in(dish, diet)))
  var outcome = Outcome {
    csv: "dish,age_group,serving_g,allergens,ingredient,purchased_g\n",
    notes: faults + in_written.filter_map(recipe => @unlikely_yield(recipe)),
    has_faults: not faults.is_empty(),
  }

  for (dish, diet) in written {
    outcome.notes.append(@lost_steps(dish, diet) + @unlisted_allergens(dish, diet))
    for group in Group.all {
      if @details[Int(dish)].servings[Int(group)] is some(size) {
        @write_serving(dish, diet, group, size, edit outcome)
      } else {
        name = title(dish, diet)
        outcome.notes.push("{dish}:1: not served: \"{name}\" has no serving for {group}")
      }
    }
  }

  outcome.notes.sort()
  outcome
}

// Sorts the notes, and what each refused variant blames, since the spec gives neither an order.
pub fn in_model_order(notes: [Text]) -> List<Text> {
  notes
    .map(note => {
      blames = ")\", for what's wrong in "
      (start, some(culprits)) = note.cut_text(blames) else return note
      "{start}{blames}{culprits.split_text(", ").list().sorted().join(", ")}"
    })
    .sorted()
}

// ## The tests
// Runs the real code.
fn flattened(sources: [Source], places: Size = 1) -> Menu {
  menu.flatten(reader.read_book(sources), places)
}

fn check(model: Model) {
  flat = flattened(model.sources(), model.places)
  expected = model.outcome()
  expect export.to_csv(flat.records, model.places) == expected.csv
  expect in_model_order(flat.notes.map(note => "{note}")) == expected.notes
  expect flat.has_faults() == expected.has_faults
}

fn Model.offer_every_diet(edit self) {
  for edit details in @details { details.offers.extend(Diet.all) }
}

// Most generated books have a fault somewhere, so this turns one into a deep, sound book.
pub fn Model.mended(self) -> Model {
  var sound = self
  spares = [Unit.cup, :dozen, :tin].map(unit => Measure {
    of: Quantity { number: 7, unit },
    grams: 90,
    is_batch: unit != :tin,
  })

  for edit food in sound.foods { food.measures.extend(spares) }
  for edit details in sound.details { details.measures.extend(spares) }
  sound.lines.retain(line => match line.use.part {
    :food(_) => true
    :dish(inner) => Int(inner) > Int(line.owner) and line.use.verb is :prepared
    :unknown => false
  })

  for at in 1..Dish.all.size {
    use = Use { quantity: Quantity { number: 3, unit: :lb }, part: :dish(Dish.all[at]) }
    sound.lines.push(Line { owner: Dish.all[at - 1], use })
  }

  // Each dish offers each diet that it can.
  for edit diet in sound.diets {
    diet.changes.retain(change => change.from is not :unknown and change.to is not some(:unknown))
    diet.without.truncate(1)
  }

  sound.offer_every_diet()
  written = sound.written()
  for dish in Dish.all {
    sound.details[Int(dish)].offers.retain(diet => written.has((dish, diet)))
  }

  sound
}

test "any book matches the model" (model: Model) { check(model) }

test "a sound book matches the model" (model: Model) {
  sound = model.mended()
  expect not sound.outcome().has_faults
  check(sound)
}

test "a sound book with one more line matches the model" (model: Model, line: Line) {
  var book = model.mended()
  book.lines.push(line)
  check(book)
}

test "a sound book with any offers matches the model" (model: Model) {
  var book = model.mended()
  book.offer_every_diet()
  check(book)
}

// This and the next test don't use the model's idea of what a diet does.
test "no variant has an ingredient with an allergen that its diet is without" (model: Model) {
  var book = each(model, model.mended())
  book.offer_every_diet()
  for record in flattened(book.sources()).records {
    diet = Diet.all.first_where(diet => record.dish.ends_with("({diet})")) else continue
    for allergen in book.diets[Int(diet)].without {
      expect not record.allergens.has(allergen.name)
      for purchase in record.purchases {
        food = Food.from_name(purchase.name) else panic("only food is purchased")
        expect not book.foods[Int(food)].allergens.has(allergen)
      }
    }
  }
}

test "diets and offers never change a plain dish's records" (model: Model) {
  var book = Model { ..each(model, model.mended()), diets: model.diets }
  book.offer_every_diet()
  with_diets = flattened(book.sources()).records
  book.diets = [DietLines {}, DietLines {}]
  expect with_diets.filter(record => not record.dish.has('(')) == flattened(book.sources()).records
}

// Gives each item's name a second word. Each line shouts its names and spaces them out, or doesn't.
fn Model.respelled(self, shouts: [Bool]) -> List<Source> {
  names = Food.all.map(food => Text(food.name)) + Dish.all.map(dish => Text(dish.name))
  var sources = @sources(), count = 0
  for edit source in sources {
    var lines = source.text.lower_ascii().lines().map(line => Text(line))
    for edit line in lines {
      for name in names {
        spelled = if shouts[count % shouts.size] {
          "{name.upper_ascii()} \t MIX"
        } else {
          "{name} mix"
        }

        line = line.replace(name, spelled)
      }

      count += 1
    }

    source.text = lines.join("\n")
  }

  sources
}

fn lower_case_notes(sources: [Source]) -> List<Text> {
  flattened(sources).notes.map(note => "{note}".lower_ascii())
}

test "a name's capitals and spacing change nothing in the report but its spelling" (
  model: Model,
  swapped_for_itself: List<Part>,
  shouts: [Bool; 23],
) {
  var book = each(model, model.mended())
  book.diets[0].changes.extend(swapped_for_itself.map(part => Change { from: part, to: part }))
  book.offer_every_diet()
  expect lower_case_notes(book.respelled(shouts)) == lower_case_notes(book.respelled([false]))
}

// This doesn't use the model's idea of what discarding does.
test "a discarded line changes no weight, and takes away no allergen" (model: Model, line: Line) {
  var book = each(model, model.mended())
  book.offer_every_diet()
  before = flattened(book.sources()).records
  at = each(0, book.lines.size)
  book.lines.insert(at, Line { ..line, use: Use { ..line.use, verb: :discarded } })
  after = flattened(book.sources()).records
  for record in after {
    was = before.first_where(was => was.dish == record.dish and was.group == record.group)
      else panic("a line mends no fault")
    expect record.grams == was.grams and record.purchases == was.purchases
    expect record.allergens.has_all(was.allergens)
  }

  // Only a variant can be refused for discarding an ingredient.
  if line.use.part is :food(_) {
    expect after.count(record => not record.dish.has('('))
      == before.count(record => not record.dish.has('('))
  }
}

// This doesn't use the model's weights, which could share a misreading of the spec with the code.
test "a kitchen buys what it serves, and more if there's trimming or loss" (
  model: Model,
  has_waste: Bool,
) {
  var book = model.mended()
  for edit food in book.foods {
    food.trim = if has_waste { min(food.trim else 99, 99) } else { none }
  }

  for edit details in book.details {
    details.cooking = if has_waste and details.cooking is :percent(n) {
      :percent(min(n, 100))
    } else {
      :raw
    }
  }

  for record in flattened(book.sources()).records {
    var bought = record.purchases[0].grams
    for purchase in record.purchases[1..] { bought = bought.plus(purchase.grams) }
    expect if has_waste { bought.is_above(record.grams) } else { bought == record.grams }
  }
}

// Generated books seldom have two cycles, or a recipe that lies between them.
test "each way for three recipes to use one another matches the model" {
  details = Details {
    base: :leek,
    step: some([]),
    cooking: :raw,
    measures: [],
    servings: [Quantity { number: 90, unit: :g }, none, none],
  }

  food = Purchased { allergens: [], trim: none, measures: [] }
  for arrows in 0..512 {
    var lines = List<Line>()
    for at in 0..9 {
      use = Use { quantity: Quantity { number: 1, unit: :g }, part: :dish(Dish.all[at % 3]) }
      if ((arrows >> at) & 1) == 1 { lines.push(Line { owner: Dish.all[at / 3], use }) }
    }

    check(Model { foods: [food; 4], details: [details; 4], lines, places: 1 })
  }
}
