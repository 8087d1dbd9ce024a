// Reads a recipe book. README.md describes the format.
import ./book { Book, Ingredient, Item, Kind, key_of }
import ./fraction { Fraction }
import ./syntax { Entry, Line, Mistake }
import ./units { Amount, Measures, Units, Weight }

pub data Source { file: Text, text: Text }

// A line that can't be read might have named an allergen or an ingredient, so one is enough to
// reject the whole book.
pub data Unreadable { mistakes: List<Mistake> }

pub fn read_book(sources: [Source]) -> Book {
  var reader = Reader {}, entries = List<Entry>()
  for source in sources {
    entries.append(syntax.entries(source.file, source.text, edit reader.mistakes))
  }

  // Declarations are read first, so that they can be anywhere in any of the files.
  for entry in entries {
    if is_declaration(entry) {
      reader.declare(entry) catch e { reader.mistakes.push(e) }
    }
  }

  for entry in entries {
    if not is_declaration(entry) {
      reader.add_item(entry) catch e { reader.mistakes.push(e) }
    }
  }

  if not reader.mistakes.is_empty() {
    reader.mistakes.sort_by(mistake => (mistake.place.file[..], mistake.place.line))
    fail Unreadable { mistakes: reader.mistakes }
  }

  reader.book
}

type Reader {
  book: Book = Book { groups: Map(), items: Map() },
  units: Units = Units(),
  allergens: Map<Text, Text> = Map(),  // The declared spelling of each, by its key.
  mistakes: List<Mistake> = [],
}

fn is_declaration(entry: Entry) -> Bool { entry.head.keyword is "group" | "allergen" | "unit" }

fn Reader.declare(edit self, entry: Entry) {
  line = entry.head
  match line.keyword {
    "group" => declare_names(edit @book.groups, line)
    "allergen" => declare_names(edit @allergens, line)
    else => @define_unit(line)
  }

  if entry.body.first() is some(indented) {
    fail indented.mistake("an indented line has to be under an ingredient, recipe or dish")
  }
}

fn listed_names(line: Line) -> List<Text> { line.rest.split(',').map(name => Text(name.trim())) }

fn declare_names(edit declared: Map<Text, Text>, line: Line) {
  for name in listed_names(line) {
    key = key_of(name)
    if key.is_empty() {
      fail line.mistake("expected names, with commas between them")
    }

    // A record writes its allergens as "none", or with semicolons between them.
    if key == "none" or key.has(';') { fail line.mistake("\"{name}\" can't be used as a name") }
    if declared.has(key) { fail line.mistake("\"{name}\" is already declared") }
    declared[key] = name
  }
}

fn Reader.amount(self, text: Str) -> Amount? {
  quantity = try syntax.quantity(text)
  @units.amount(quantity.number, quantity.unit)
}

fn Reader.define_unit(edit self, line: Line) {
  expected = line.mistake("expected a line such as `unit cup = 240 ml`")
  (unit, size) = syntax.sides(line.rest) else fail expected
  if not syntax.is_unit(unit) { fail expected }
  meaning = @amount(size) else fail expected
  @units.define(unit, meaning) catch e { fail line.mistake(e.message) }
}

fn Reader.add_item(edit self, entry: Entry) {
  head = entry.head
  var item = Item { name: head.rest, place: head.place, measures: Map(), kind: new_kind(head) }
  if item.name.is_empty() { fail head.mistake("this {head.keyword} needs a name") }

  var keywords = Set<Text>()
  for line in entry.body {
    if not keywords.add(line.keyword) and line.keyword is "allergens" | "trim-yield" {
      @mistakes.push(line.mistake("\"{item.name}\" already has its `{line.keyword}` line"))
    }

    @read_line(edit item, line) catch e { @mistakes.push(e) }
  }

  if not keywords.has("allergens") {
    @mistakes.push(head.mistake("\"{item.name}\" needs an `allergens` line, if only to say none"))
  }

  key = key_of(item.name)
  if @book.items.get(key) is some(first) {
    fail head.mistake("\"{item.name}\" is already defined at {first.place}")
  }

  @book.items[key] = item
}

fn new_kind(head: Line) -> Kind {
  match head.keyword {
    "ingredient" => :ingredient(Ingredient { allergens: [], trim_yield: Fraction(1) })
    else => fail head.mistake(
      "expected group, allergen, unit, ingredient, recipe or dish, or else an indented line"
    )
  }
}

fn Reader.read_line(self, edit item: Item, line: Line) {
  if line.keyword == "measure" { return @read_measure(edit item, line) }
  match edit item.kind {
    :ingredient(ingredient) => @read_ingredient_line(edit ingredient, line)
  }
}

fn Reader.read_measure(self, edit item: Item, line: Line) {
  expected = line.mistake("expected a volume or a count and its weight, as in `1 cup = 160 g`")
  (left, right) = syntax.sides(line.rest) else fail expected
  some(:measured(size, base)) = @amount(left) else fail expected
  some(:grams(grams)) = @amount(right) else fail expected
  weight = Weight.grams(grams)

  // Two could disagree, and there would be no telling which was meant.
  if item.measures.has(base) {
    fail line.mistake("\"{item.name}\" already has a measure that converts {left}")
  }

  item.measures[base] = weight.times(Fraction(1).over(size))
}

fn Reader.read_ingredient_line(self, edit ingredient: Ingredient, line: Line) {
  match line.keyword {
    "allergens" => ingredient.allergens = @read_allergens(line)
    "trim-yield" => {
      expected = line.mistake("expected the share that's left after trimming, up to 100%")
      ingredient.trim_yield = syntax.percentage(line.rest) else fail expected
      if ingredient.trim_yield.is_above(Fraction(1)) { fail expected }
    }
    else => fail line.mistake("expected allergens, trim-yield or measure in an ingredient")
  }
}

fn Reader.read_allergens(self, line: Line) -> List<Text> {
  if key_of(line.rest) == "none" { return [] }
  listed_names(line).map(name => {
    @allergens.get(key_of(name))
      else fail line.mistake("\"{name}\" isn't declared by an `allergen` line")
  })
}
