// Compares the CSV and the report with a slow, plain model of the spec, on generated books. The
// model follows every route down from a dish by recursion, in floats, and calls none of the code.
import ./export
import ./menu
import ./reader

// Few names, so that recipes often share parts and contain one another.
table Food | allergens: Str | trim_percent: Int | grams_per_cup: Int? {
  cream    | "milk"         | 100               | 238
  leek     | "none"         | 44                | 89
  pasta    | "egg, wheat"   | 100               | none
  roe      | "egg"          | 95                | 224
}

type Dish = a | b | c | d
type Number = Int where 1 <= it <= 400
type Unit = mg | g | kg | lb | cup
type Part = food(Food) | untrimmed(Food) | dish(Dish)
type Cooking = raw | percent(Number) | grams(Number)
type Measure = grams_per_cup(Number) | cups_per_batch(Number)

data Line { owner: Dish, number: Number, unit: Unit, part: Part }

// Every dish has some of its base, so that none is empty.
data Details { base: Food, cooking: Cooking, measure: Measure?, serving: Number, in_cups: Bool }
data Model { details: [Details; 4], lines: List<Line> }

fn Model.lines_of(self, dish: Dish) -> List<Line> {
  base = Line { owner: dish, number: 50, unit: :g, part: :food(@details[Int(dish)].base) }
  var lines = @lines.filter(line => line.owner == dish)
  lines.push(base)
  lines
}

fn Model.text(self) -> Text {
  var text = "group K\nallergen egg, milk, wheat\nunit cup = 240 ml\n"
  for food in Food.all {
    text += "ingredient {food}\n allergens {food.allergens}\n trim-yield {food.trim_percent}%\n"
    if food.grams_per_cup is some(grams) { text += " measure 1 cup = {grams} g\n" }
  }

  for dish in Dish.all {
    details = @details[Int(dish)]
    text += "dish {dish}\n step Stir.\n"
    text += " serve K = {details.serving} {if details.in_cups { "cup" } else { "g" }}\n"
    if details.cooking is :percent(n) { text += " cooking-yield {n}%\n" }
    if details.cooking is :grams(n) { text += " cooking-yield {n} g\n" }
    if details.measure is some(:grams_per_cup(n)) { text += " measure 1 cup = {n} g\n" }
    if details.measure is some(:cups_per_batch(n)) { text += " measure {n} cup = batch\n" }
    for line in @lines_of(dish) {
      text += match line.part {
        :food(food) => " use {line.number} {line.unit} {food}\n"
        :untrimmed(food) => " use-untrimmed {line.number} {line.unit} {food}\n"
        :dish(inner) => " use {line.number} {line.unit} {inner}\n"
      }
    }
  }

  text
}

fn Model.is_sound(self, dish: Dish, above: List<Dish>) -> Bool {
  if above.has(dish) { return false }
  @lines_of(dish).all(line => match line.part {
    :food(food) | :untrimmed(food) => line.unit != :cup or food.grams_per_cup is not none
    :dish(inner) => (line.unit != :cup or @details[Int(inner)].measure is not none)
      and @is_sound(inner, above + [dish])
  })
}

fn Model.cup_of(self, part: Part) -> F64 {
  match part {
    :food(food) | :untrimmed(food) => F64(food.grams_per_cup else panic("it's sound"))
    :dish(dish) => match (@details[Int(dish)].measure else panic("it's sound")) {
      :grams_per_cup(grams) => F64(grams)
      :cups_per_batch(cups) => @batch(dish) / F64(cups)
    }
  }
}

fn Model.grams(self, line: Line) -> F64 {
  unit = match line.unit {
    :mg => 0.001
    :g => 1.0
    :kg => 1000.0
    :lb => 453.59237
    :cup => @cup_of(line.part)
  }

  F64(line.number) * unit
}

fn Model.batch(self, dish: Dish) -> F64 {
  var raw = 0.0
  for line in @lines_of(dish) {
    kept = if line.part is :untrimmed(food) { F64(food.trim_percent) / 100.0 } else { 1.0 }
    raw += @grams(line) * kept
  }

  match @details[Int(dish)].cooking {
    :raw => raw
    :percent(percent) => raw * F64(percent) / 100.0
    :grams(grams) => F64(grams)
  }
}

// What some grams of a dish come to.
data Tally { bought: Map<Food, F64> = Map(), recipes: Set<Dish> = Set() }

fn Model.tally(self, dish: Dish, grams: F64, edit tally: Tally) {
  tally.recipes.add(dish)
  for line in @lines_of(dish) {
    used = @grams(line) * grams / @batch(dish)
    match line.part {
      :food(food) => tally.bought.get_or_insert(food, 0.0) += used * 100.0 / F64(food.trim_percent)
      :untrimmed(food) => tally.bought.get_or_insert(food, 0.0) += used
      :dish(inner) => @tally(inner, used, edit tally)
    }
  }
}

// Half of the last place is lost to rounding, and a little more to the model's floats.
fn shows(cell: Str, grams: F64) -> Bool {
  ((cell.to_float() else panic("a weight is a number")) - grams).abs() <= 0.05 + grams * 1e-12
}

fn check(model: Model) {
  flat = menu.flatten(reader.read_book([reader.Source { file: "book", text: model.text() }]), 1)
  table = export.to_csv(flat.records, 1).lines().map(row => row.split(',').map(cell => Text(cell)))
  for dish in Dish.all {
    details = model.details[Int(dish)]
    rows = table[1..].filter(row => row[0] == dish.name)
    notes = flat.notes.filter(note => note.message.starts_with("\"{dish}\""))
    is_refused = not model.is_sound(dish, []) or (details.in_cups and details.measure is none)
    expect notes.any(note => note.topic is :refused) == is_refused
    if is_refused {
      expect rows.is_empty() and flat.has_faults()
      continue
    }

    serving = F64(details.serving) * (if details.in_cups { model.cup_of(:dish(dish)) } else { 1.0 })
    var tally = Tally {}
    model.tally(dish, serving, edit tally)
    allergens = ["egg", "milk", "wheat"].filter(
      allergen => tally.bought.any((food, _) => food.allergens.contains(allergen))
    )
    expect rows.size == tally.bought.size
    for food, grams in tally.bought {
      row = rows.first_where(row => row[4] == food.name) else panic("{food} has no row")
      expect shows(row[2], serving) and shows(row[5], grams)
      expect row[3] == (if allergens.is_empty() { "none" } else { allergens.join(";") })
      expect (row[5] == "0.0")
        == notes.any(note => note.topic is :too_small and note.message.ends_with("\"{food}\""))
    }

    expect notes.count(note => note.topic is :lost_step) == tally.recipes.size
  }
}

test "any book matches the model" (model: Model) { check(model) }

// Most generated books have a fault somewhere, so this turns them into deep, sound ones.
test "a sound book matches the model" (model: Model) {
  var sound = model
  for edit details in sound.details { details.measure = details.measure else :cups_per_batch(7) }
  sound.lines.retain(line => match line.part {
    :food(food) | :untrimmed(food) => line.unit != :cup or food.grams_per_cup is not none
    :dish(inner) => Int(inner) > Int(line.owner)
  })

  for at in 1..Dish.all.size {
    sound.lines.push(Line {
      owner: Dish.all[at - 1],
      number: 3,
      unit: :lb,
      part: :dish(Dish.all[at]),
    })
  }

  expect Dish.all.all(dish => sound.is_sound(dish, []))
  check(sound)
}

const example: Str = embed "../examples/pie.txt"
const pantry: Str = embed "../examples/pantry.txt"

// A panic fails this test.
test "a damaged book is either rejected or flattened" (at: u16, cut: u8, insert: Text) {
  var bytes = concat([pantry, example])
  start = Int(at) * 31 % bytes.size
  bytes = concat([bytes[..start], insert, bytes[min(start + cut % 40, bytes.size)..]])
  book = reader.read_book([reader.Source { file: "book", text: bytes.utf8_lossy() }]) catch e {
    expect not e.mistakes.is_empty()
    return
  }

  flat = menu.flatten(book, 1)
  expect flat.records.all(record => not record.purchases.is_empty())
}
