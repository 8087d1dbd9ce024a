// Tells the kitchen what the records leave out, what looks like a slip, and why any dish is
// refused.
part diet_report

import graph
import ./book { Book, Diet, Helping, Use, Variant, key_of }
import ./fraction { Fraction }
import ./mentions { Mention, Mentions }
import ./portions { Kitchen, Record }
import ./refusals { Comparison, Reason, Refusal }
import ./reported
import ./rules
import ./screening { Screening }
import ./syntax { Place }
import ./units

// A loss is something that a dish's records have no room for, and a warning is a likely slip in the
// book. Both are about dishes that were written. A fault means that something was refused.
pub type Severity = loss | warning | fault

pub table Topic      | label: Str             | severity: Severity {
  lost_step          | "lost step"            | :loss
  too_small          | "too small to display" | :loss
  not_served         | "not served"           | :loss
  unlisted_allergen  | "unlisted allergen"    | :warning
  unlikely_yield     | "unlikely yield"       | :warning
  missing_conversion | "missing conversion"   | :fault
  unknown_name       | "unknown name"         | :fault
  not_trimmed        | "not trimmed"          | :fault
  not_discarded      | "not discarded"        | :fault
  cycle              | "cycle"                | :fault
  nothing_to_use     | "nothing to use"       | :fault
  forbidden_allergen | "forbidden allergen"   | :fault
  ruled_out          | "ruled out"            | :fault
  refused            | "refused"              | :fault
}

pub data Note { place: Place, topic: Topic, message: Text }

pub Note is Shown {
  fn text(self) -> Text { "{@place}: {@topic.label}: {@message}" }
}

// Returns what's lost from a dish that was written as these records.
pub fn losses(
  book: Book,
  dish: Text,
  name: Text,
  contents: [Text],
  records: [Record],
  places: Size,
) -> List<Note> {
  proved require rules.is_dish(book, dish), rules.are_contents(book, dish, contents)
  claim reported.has_lost_steps(book, dish, name, result)
  claim every record in records { reported.has_tiny_amounts(record, places, result) }

  place = book.items[dish].place
  lost_steps(book, dish, name, contents)
    + records.flat_map(record => tiny_amounts(place, record, places))
    + unserved(book, dish, name)
}

fn lost_steps(book: Book, dish: Text, name: Text, contents: [Text]) -> List<Note> {
  proved require rules.is_dish(book, dish), rules.are_contents(book, dish, contents)
  claim reported.has_lost_steps(book, dish, name, result)

  var notes = List<Note>()
  for at, key in contents {
    invariant every done in contents[..at] { reported.has_steps_of(book, name, done, notes) }

    item = book.items[key]
    :recipe(recipe) = item.kind else continue
    owner = if key == dish { "\"{name}\"" } else { "\"{name}\", in \"{item.name}\"" }
    notes.append(recipe.steps.map(step => Note {
      place: step.place,
      topic: :lost_step,
      message: "{owner}: {step.text}",
    }))
  }

  notes
}

fn tiny_amounts(place: Place, record: Record, places: Size) -> List<Note> {
  claim reported.has_tiny_amounts(record, places, result)

  serving = "\"{record.dish}\" for {record.group}"
  var notes = List<Note>()
  if record.grams.rounds_to_zero(places) {
    message = "{serving} weighs {record.grams.to_significant()} g"
    notes.push(Note { place, topic: :too_small, message })
  }

  for at, purchase in record.purchases {
    invariant reported.has_if_tiny(record.grams, places, "{serving} weighs ", " g", notes)
    invariant every done in record.purchases[..at] {
      reported.has_if_tiny(done.grams, places, "{serving} has ", " g of \"{done.name}\"", notes)
    }

    if purchase.grams.rounds_to_zero(places) {
      message = "{serving} has {purchase.grams.to_significant()} g of \"{purchase.name}\""
      notes.push(Note { place, topic: :too_small, message })
    }
  }

  notes
}

fn unserved(book: Book, dish: Text, name: Text) -> List<Note> {
  proved require rules.is_dish(book, dish)

  place = book.items[dish].place
  book.groups.filter_map((key, group) => {
    if book.servings_of(dish).has(key) { return none }
    Note { place, topic: :not_served, message: "\"{name}\" has no serving for {group}" }
  })
}

// Warns of each allergen that a step in the dish names, and that the dish doesn't list.
pub fn unlisted_allergens(
  screened: Screening,
  mentions: Mentions,
  dish: Text,
  name: Text,
  contents: [Text],
) -> List<Note> {
  proved require screened.passed.has(dish), rules.are_contents(screened.book, dish, contents)
  claim every original: Book {
    if mentions.cover(original, screened.book) {
      reported.has_unlisted_allergens(original, screened.book, dish, name, result)
    }
  }

  listed = screened.passed[dish].allergens
  prove every allergen in listed { rules.has_allergen(screened.book, dish, allergen) } by {
    screening.has_just_its_allergens(screened, dish, allergen)
  }

  var notes = List<Note>()
  for at, key in contents {
    invariant every done in contents[..at] { are_warned_of(name, listed, mentions.of(done), notes) }

    for index, mention in mentions.of(key) {
      invariant every done in contents[..at] {
        are_warned_of(name, listed, mentions.of(done), notes)
      }

      invariant are_warned_of(name, listed, mentions.of(key)[..index], notes)

      if not listed.has(mention.allergen) {
        message = "\"{name}\" may have {mention.allergen}"
        notes.push(Note { place: mention.place, topic: :unlisted_allergen, message })
      }
    }
  }

  notes
}

spec fn are_warned_of(name: Text, listed: Set<Text>, found: [Mention], notes: [Note]) -> Bool {
  every mention in found {
    listed.has(mention.allergen)
      or reported.has_warning(name, mention.allergen, mention.place, notes)
  }
}

// Warns of each of these items that's a recipe whose cooking yield looks like a slip.
pub fn unlikely_yields(kitchen: Kitchen, keys: Set<Text>) -> List<Note> {
  proved require every key in keys { kitchen.screening.passed.has(key) }
  claim every key in keys { reported.has_yield_of(kitchen.screening.book, key, result) }

  keys.filter_map(key => unlikely_yield(kitchen, key))
}

fn unlikely_yield(kitchen: Kitchen, key: Text) -> Note? {
  proved require kitchen.screening.passed.has(key)
  claim (result is not none) == reported.has_unlikely_yield(kitchen.screening.book, key)
  claim if result is some(note) { reported.has_yield_of(kitchen.screening.book, key, [note]) }

  item = kitchen.screening.book.items[key]
  :recipe(recipe) = item.kind else return none
  share = kitchen.yield_share(key)
  is_low = Fraction(1, 10).is_above(share)
  if not is_low and not share.is_above(Fraction(10)) { return none }

  limit = if is_low { "under 10%" } else { "over 1000%" }
  message = "\"{item.name}\" finishes at {limit} of what goes into it"
  Note { place: recipe.yield_place, topic: :unlikely_yield, message }
}

// The faults in each recipe's own `use` lines, whether or not a dish uses it.
pub type Faults { by_recipe: Map<Text, List<Note>> }

pub spec fn Faults.cover(self, book: Book) -> Bool {
  every key, _ in book.items {
    are_listed(book, book.uses_of(key), notes_of(@by_recipe, key))
  }
}

spec fn notes_of(by_recipe: Map<Text, List<Note>>, key: Text) -> [Note] {
  if by_recipe.get(key) is some(notes) { notes } else { [] }
}

spec fn are_listed(book: Book, uses: [Use], notes: [Note]) -> Bool {
  every use in uses { reported.has_fault_of(book, use, notes) }
}

pub fn Faults.new(screened: Screening) -> Faults {
  claim result.cover(screened.book)

  cycle_of = number_cycles(screened.cycles)
  var by_recipe = Map<Text, List<Note>>()
  for key, _ in screened.book.items {
    invariant every done, _ in screened.book.items {
      _rest.has(done)
        or are_listed(screened.book, screened.book.uses_of(done), notes_of(by_recipe, done))
    }

    notes = recipe_faults(screened.book, key, cycle_of)
    if not notes.is_empty() { by_recipe[key] = notes }
  }

  Faults { by_recipe }
}

fn number_cycles(cycles: [List<Text>]) -> Map<Text, Int> {
  var cycle_of = Map<Text, Int>()
  for number, cycle in cycles {
    for key in cycle { cycle_of[key] = number }
  }

  cycle_of
}

fn recipe_faults(book: Book, key: Text, cycle_of: Map<Text, Int>) -> List<Note> {
  proved require book.items.has(key)
  claim are_listed(book, book.uses_of(key), result)

  item = book.items[key]
  uses = book.uses_of(key)
  var notes = List<Note>()
  for at, use in uses {
    invariant are_listed(book, uses[..at], notes)

    if cycle_of.has(key) and cycle_of.get(key) == cycle_of.get(use.key) {
      message = "\"{item.name}\" contains itself, by using \"{use.name}\""
      notes.push(Note { place: use.helping.place, topic: :cycle, message })
    }

    if use_note(book, use) is some(note) { notes.push(note) }
  }

  if item.has_nothing_to_use() {
    message = "\"{item.name}\" has every `use` line omitted"
    notes.push(Note { place: item.place, topic: :nothing_to_use, message })
  }

  notes
}

fn use_note(book: Book, use: Use) -> Note? {
  place = use.helping.place
  match try screening.use_fault(book, use) {
    :no_measure => missing_conversion(use.name, use.helping)
    :unknown_name => unknown_name(use.name, place)
    :untrimmed_recipe => not_an_ingredient(:not_trimmed, use.name, place)
    :discarded_recipe => not_an_ingredient(:not_discarded, use.name, place)
  }
}

fn not_an_ingredient(topic: Topic, name: Str, place: Place) -> Note {
  Note { place, topic, message: "\"{name}\" is a recipe, so write `use`" }
}

fn unknown_name(name: Str, place: Place) -> Note {
  Note { place, topic: :unknown_name, message: "there's no ingredient or recipe \"{name}\"" }
}

fn missing_conversion(name: Str, helping: Helping) -> Note {
  message = "\"{name}\" has no measure to weigh {helping.text} by"
  Note { place: helping.place, topic: :missing_conversion, message }
}

pub fn Faults.notes(self) -> List<Note> {
  claim every book: Book {
    if @cover(book) { reported.has_faulty_lines(book, result) }
  }

  @by_recipe.values().flat_map(notes => notes)
}

// Returns the notes for a refused dish. A serving's fault is its own, and doesn't affect another
// dish that uses this one.
pub fn Faults.refusal(self, book: Book, dish: Text) -> List<Note> {
  proved require rules.is_dish(book, dish)
  claim reported.has_refusal(book, dish, result)

  item = book.items[dish]
  var notes = serving_faults(book, dish)
  culprits = book.contents(dish)
    .filter(key => @by_recipe.has(key) or (key == dish and not notes.is_empty()))
    .map(key => culprit(book, dish, key))
  notes.push(refused(item.name, item.place, culprits))
  notes
}

fn serving_faults(book: Book, dish: Text) -> List<Note> {
  proved require rules.is_dish(book, dish)

  item = book.items[dish]
  book.servings_of(dish).filter_map((_, serving) => {
    if units.weigh(serving.amount, item.measures) is not none { return none }
    missing_conversion(item.name, serving)
  })
}

fn culprit(book: Book, dish: Text, key: Text) -> Text {
  if key == dish { "its own lines" } else { "\"{book.items[key].name}\"" }
}

fn refused(name: Str, place: Place, culprits: [Text]) -> Note {
  if culprits.is_empty() { nothing_to_blame() }
  Note { place, topic: :refused, message: "\"{name}\", for what's wrong in {culprits.join(", ")}" }
}

// It isn't proved that each refusal leads to a reported fault. A cycle is reported only if the
// graph library finds it, for one.
fn nothing_to_blame() -> never { panic("a dish is only refused for a fault") }
