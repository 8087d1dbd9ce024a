// For the tests of other modules too.
pub fn book_of(text: Str) -> Book { read_book([Source { file: "book", text }]) }

fn mistakes_in(text: Str) -> List<Text> {
  _ = book_of(text) catch e { return e.mistakes.map(m => "{m.place.line}: {m.message}") }
  []
}

test "reads an ingredient, with declarations from a later file" {
  pantry = """
    ingredient Pesto
      allergens MILK, tree  nuts
      trim-yield 80%
      measure 2 cup = 0.6 kg
    """
  declarations = "allergen milk, Tree nuts\nunit cup = 250 ml\ngroup K-5, 6-8"
  book = read_book([Source { file: "a", text: pantry }, Source { file: "b", text: declarations }])
  expect book.groups.values() == ["K-5", "6-8"]
  expect book.items["pesto"] == Item {
    name: "Pesto",
    place: syntax.Place { file: "a", line: 1 },
    measures: Map.of_pairs([("ml", :grams(Fraction(6, 5)))]),
    kind: :ingredient(Ingredient { allergens: ["milk", "Tree nuts"], trim_yield: Fraction(4, 5) }),
  }
}

test "an ingredient's allergens can't be left out, misspelled or overwritten" {
  expect mistakes_in("ingredient tofu")
    == ["1: \"tofu\" needs an `allergens` line, if only to say none"]
  expect mistakes_in("allergen soy\ningredient tofu\n  allergens soya")
    == ["3: \"soya\" isn't declared by an `allergen` line"]
  expect mistakes_in("allergen soy\ningredient tofu\n  allergens soy\n  allergens none")
    == ["4: \"tofu\" already has its `allergens` line"]
  expect mistakes_in(
    "allergen soy\ningredient tofu\n  allergens {each("", "none, soy", "soy,")}"
  ).size == 1
  expect mistakes_in("ingredient tofu\n  allergens none\ningredient TOFU\n  allergens none")
    == [`3: "TOFU" is already defined at book:1`]
}

test "refuses a bad line in an ingredient" {
  line = each(
    "trim-yield 101%",
    "trim-yield 0%",
    "trim-yield 0.9",
    "measure 1 cup",
    "measure 1 kg = 900 g",
    "measure 1 can = 3 l",
    "measure 1 can = batch",
    "measure 1 ml = 1 g",
    "use 1 g salt",
  )
  found = mistakes_in("ingredient leek\n  allergens none\n  measure 1 l = 400 g\n  {line}")
  expect found.size == 1 and found[0].starts_with("4: ")
}

test "refuses a bad line at the margin" {
  line = each(
    "group",
    "group K-5, k-5",
    "allergen None",
    "allergen egg; milk",
    "unit cup",
    "unit fl oz = 30 ml",
    "unit cup = 240 g",
    "ingredient",
    "allergens milk",
  )
  expect mistakes_in(line).size == 1
  expect mistakes_in("group K-5\n  allergens none").size == 1
}

test "lists all of the mistakes, in the order of their lines" {
  found = mistakes_in("ingredient leek\n  trim-yield lots\nunit cup")
  expect found.map(mistake => Text(mistake[..1])) == ["1", "2", "3"]
}

test "reads a dish" {
  book = book_of("""
    group K-5
    dish Soup
      use-untrimmed 2 kg Leeks, baby; sliced
      use 1 1/2 l stock
      step Simmer; don't boil.
      cooking-yield 3 kg
      measure 20 ladle = batch
      serve k-5 = 1 ladle
    """)
  :recipe(soup) = book.items["soup"].kind else panic("a dish is a recipe")
  expect soup.uses.map(use => "{use.key}|{use.helping.text}|{use.handling}")
    == ["leeks, baby|2 kg|untrimmed", "stock|1 1/2 l|prepared"]
  expect soup.uses[1].helping.amount == :measured(Fraction(1500), "ml")
  expect soup.steps.map(step => step.text) == ["Leeks, baby: sliced", "Simmer; don't boil."]
  expect soup.cooking_yield == :grams(Fraction(3000))
  expect soup.servings["k-5"].amount == :measured(Fraction(1), "ladle")
  expect book.items["soup"].measures["ladle"] == :batches(Fraction(1, 20))
}

test "refuses a bad line in a dish" {
  line = each(
    "use salt",
    "use 0 g salt",
    "use 2 kg",
    "use 2 kg; diced",
    "uses 1 g salt",
    "use-discarded water",
    "use-discarded 0 l water",
    "step",
    "cooking-yield 0%",
    "cooking-yield 3 l",
    "serve 9-12",
    "serve K-5 = 2 g",
    "serve adults = 2 g",
    "allergens none",
  )
  found = mistakes_in("group K-5, 9-12\ndish soup\n  use 1 g leek\n  serve K-5 = 1 g\n  {line}")
  expect found.size == 1 and found[0].starts_with("5: ")
}

test "a recipe has something in it and one yield, and just a dish is served" {
  expect mistakes_in("recipe air\n  step Wait.") == ["1: \"air\" needs a `use` line"]
  expect mistakes_in("dish soup\n  use 1 g leek") == ["1: \"soup\" needs a `serve` line"]
  expect mistakes_in("group K\nrecipe soup\n  use 1 g leek\n  serve K = 1 g")
    == ["2: \"soup\" has a `serve` line, so it has to be a dish"]
  expect mistakes_in("recipe soup\n  use 1 g leek\n  cooking-yield 90%\n  cooking-yield 80%")
    == ["4: \"soup\" already has its `cooking-yield` line"]
}

test "a name can't look like another name and its preparation" {
  expect mistakes_in("ingredient flour; almond\n  allergens none")
    == ["1: a name can't have a semicolon in it"]
}

test "a name is defined just once, even if its first entry has a mistake in it" {
  expect mistakes_in("recipe air\n  step Wait.\nrecipe Air\n  use 1 g leek")
    == ["1: \"air\" needs a `use` line", `3: "Air" is already defined at book:1`]
}

test "a name that's declared again doesn't take the rest of its line with it" {
  expect mistakes_in("""
    allergen milk
    allergen milk, celery
    ingredient stock
      allergens celery
    """)
    == [`2: "milk" is already declared`]
}

test "a mistake in an entry's first line doesn't hide those below it" {
  (first, rest) = each(
    ("ingredient leek; baby", "allergens mlik\n  trim-yield 200%"),
    ("recipe", "use salt\n  step"),
    ("unit cup", "allergens none\n  trim-yield 90%"),
  )
  expect mistakes_in("{first}\n  {rest}").map(mistake => Text(mistake[..1])) == ["1", "2", "3"]
}

type Whole = u64 where 1 <= it <= 99
type Hundredths = u64 where 1 <= it <= 99

test "a number means the same in each notation, wherever it's written" (
  whole: Whole,
  part: Hundredths,
) {
  top = whole * 100 + part
  (written, number) = each(
    ("{whole}", Fraction(whole)),
    ("{whole}.{Int(part).zero_pad(2)}", Fraction(top, 100)),
    ("{top}/100", Fraction(top, 100)),
    ("{whole} {part}/100", Fraction(top, 100)),
  )
  book = book_of("""
    group K
    unit scoop = {written} ml
    ingredient leek
      allergens none
      trim-yield {written}%
      measure {written} ml = 1 g
      measure 1 each = {written} g
    recipe stock
      use-untrimmed 1 scoop leek
      cooking-yield {written} g
    dish soup
      use {written} g stock
      cooking-yield {written}%
      serve K = {written} g
    """)
  :ingredient(leek) = book.items["leek"].kind else panic("it's an ingredient")
  :recipe(stock) = book.items["stock"].kind else panic("it's a recipe")
  :recipe(soup) = book.items["soup"].kind else panic("a dish is a recipe")
  share = number.over(Fraction(100))
  expect leek.trim_yield == share and soup.cooking_yield == :share(share)
  expect book.items["leek"].measures.values() == [:grams(Fraction(1).over(number)), :grams(number)]
  expect stock.uses[0].helping.amount == :measured(number, "ml")
  expect stock.cooking_yield == :grams(number)
  expect soup.uses[0].helping.amount == :grams(number)
  expect soup.servings["k"].amount == :grams(number)
}

fn amount_used_by(line: Str) -> Text? {
  book = book_of("recipe soup\n  {line}") catch _ { return none }
  book.uses_of("soup")[0].helping.text
}

test "a word is a unit on every kind of line, or else on none" {
  mark = Char(u8(each(33..127)))
  unit = each("{mark}", "a{mark}", "{mark}x", "a{mark}x")
  amount = "{each("2", "2.5", "1/2", "2 1/2")} {unit}"
  book = "group K\ndish soup\n  use 1 g leek"
  are_read = [
    "unit {unit} = 5 ladle",
    "unit scoop = {amount}",
    "{book}\n  serve K = {amount}",
    "{book}\n  serve K = 1 g\n  measure {amount} = batch",
  ].map(text => mistakes_in(text).is_empty())

  is_used = amount_used_by("use {amount} leek") == amount
  is_built_in = unit is "g" | "l" | "L"
  expect is_built_in or are_read.all(is_read => is_read == is_used)
  if mark is 'a'..='z' | '#' | '-' | '.' | '/' { expect is_used }
}

// Few words, so that one name is often the end of another.
table Word | written: Str | can_be_unit: Bool {
  oil      | "oil"        | true
  liter    | "l"          | true
  fine     | "00"         | false
}

type Name = List<Word> where 1 <= it.size <= 3

table Named  | lines: Str {
  ingredient | " allergens none"
  recipe     | " use 1 g leek"
  dish       | " use 1 g leek\n serve K = 1 g"
  diet       | " omit leek"
}

test "no word of an item's name is ever taken for a discarded line's unit" (
  entries: Map<Name, Named>,
  other: Name,
  is_shouted: Bool,
  is_first: Bool,
) {
  var rest = "group K\n"
  for name, kind in entries {
    rest += "{kind} {name.map(word => word.written).join(" ")}\n{kind.lines}\n"
  }

  name = each(entries.keys() + [other])
  words = name.map(word => if is_shouted { word.written.upper_ascii() } else { Text(word.written) })
  verb = each("use-discarded", "use", "use-untrimmed")
  (number, ending) = each(("5", ""), ("2.5", "; hot"), ("1/2", " ;"), ("1 1/2", ""))
  line = "{verb} {number} {words.join(if is_shouted { " \t" } else { " " })}{ending}"
  var sources: List<Source> = [
    Source { file: "rest", text: rest },
    Source { file: "pot", text: "recipe pot\n {line}\n use 1 g leek" },
  ]
  if is_first { sources.reverse() }

  found = Text(read_book(sources).uses_of("pot")[0].name) catch e {
    e.mistakes.map(mistake => "{mistake.place}: {mistake.message}").join("\n")
  }

  if verb == "use-discarded" and entries.get(name) is some(:ingredient | :recipe | :dish) {
    expect found == "pot:2: expected a unit before \"{words.join(" ")}\""
  } else if name[0].can_be_unit and name.size > 1 {
    expect found == words[1..].join(" ")
  } else {
    expect found == "pot:2: expected an amount above zero, a unit and a name, as in `2 kg onion`"
  }
}

// ## Diets
const leek_soup = "group K\nallergen milk, egg\ndish Leek  soup\n  use 1 g leek\n  serve K = 1 g\n"

test "reads diets and offers, in either order" {
  book = book_of(
    leek_soup + """
        offer NO dairy
        offer leek soup
      diet leek soup
        omit Leek, baby
      diet No  Dairy
        swap White  sauce = Gravy
        without MILK, egg
      """
  )
  expect book.variants.map((_, variant) => "{variant.name}|{variant.dish}|{variant.place}")
    == ["Leek soup (No Dairy)|leek soup|book:6", "Leek soup (leek soup)|leek soup|book:7"]
  expect book.diets["leek soup"].changes["leek, baby"].replacement is none

  diet = book.diets["no dairy"]
  expect diet.without == Set.of<Text>(["milk", "egg"])
  expect diet.changes["white sauce"].replacement == Replacement { key: "gravy", name: "Gravy" }
}

test "refuses a bad line in a diet, and doesn't blame the line that offers it" {
  line = each(
    "without",
    "without none",
    "without soy",
    "without milk,",
    "without milk egg",
    "swap milk",
    "swap milk =",
    "swap = water",
    "swap LEEK = onion",
    "omit",
    "omit ham",
    "offer light",
    "use 1 g salt",
  )
  found =
    mistakes_in("{leek_soup}  offer light\ndiet light\n  omit leek\n  swap ham = tofu\n  {line}")
  expect found.size == 1 and found[0].starts_with("10: ")
}

test "a diet has a name of its own, something in it and at most one `without`" {
  expect mistakes_in("diet\n  omit ham") == ["1: this diet needs a name"]
  expect mistakes_in("diet light") == ["1: \"light\" needs a `without`, `swap` or `omit` line"]
  expect mistakes_in("diet light\n  omit ham\ndiet LIGHT\n  omit ham")
    == [`3: "LIGHT" is already defined at book:1`]
  expect mistakes_in("{leek_soup}diet light\n  without milk\n  without egg")
    == ["8: \"light\" already has its `without` line"]
}

test "just a dish offers a diet, which is declared, and only once" {
  light = "\ndiet light\n  omit ham"
  expect mistakes_in("{leek_soup}  offer lite{light}")
    == ["6: \"lite\" isn't declared by a `diet` line"]
  expect mistakes_in("{leek_soup}  offer light\n  offer Light{light}")
    == [`7: "Leek soup (light)" is already defined at book:6`]
  expect mistakes_in("recipe stock\n  use 1 g leek\n  offer light{light}")
    == ["3: only a dish can offer a diet"]

  before = each("", "ingredient leek\n  allergens none\n  ", "group K\n  ")
  expect mistakes_in("{before}offer light{light}").size == 1
}

test "a variant can't have the name of an item, or of another variant" {
  offers = "{leek_soup}  offer a) (b\ndiet a) (b\n  omit ham\ndiet b\n  omit ham\n"
  expect mistakes_in("{offers}ingredient leek soup (A) (B)\n  allergens none")
    == [`6: "Leek soup (a) (b)" is already defined at book:11`]
  expect mistakes_in("{offers}dish leek soup (a)\n  use 1 g leek\n  serve K = 1 g\n  offer b")
    == [`14: "leek soup (a) (b)" is already defined at book:6`]
}
