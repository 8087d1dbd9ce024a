import ./reader

// The recipes come first, so that their line numbers start at 1.
fn menu_of(recipes: Str, places: Size = 1) -> Menu {
  pantry = "group K\ningredient rice\n allergens none\ningredient salt\n allergens none"
  flatten(reader.book_of("{recipes}\n{pantry}"), places)
}

fn Menu.lines(self) -> List<Text> { @notes.map(note => "{note}") }

test "a dish loses each step of each recipe in it once" {
  menu = menu_of("""
    dish Bowl
      use 1 kg base
      use 1 kg base; chilled
      serve K = 100 g
    recipe Base
      use 1 kg rice
      step Boil.
    recipe Unused
      use 1 kg rice
      step Fry.
    """)
  expect menu.lines()
    == [`book:3: lost step: "Bowl": base: chilled`, `book:7: lost step: "Bowl", in "Base": Boil.`]
  expect not menu.has_faults()
}

test "an amount is too small just when it's displayed as zero" {
  recipes = "dish Bowl\n use 999 g rice\n use 1 g salt\n serve K = "
  expect menu_of(recipes + "50 g").notes.is_empty()
  expect menu_of(recipes + "49 g", places: 2).notes.is_empty()
  expect menu_of(recipes + "49 g").lines()
    == [`book:1: too small to display: "Bowl" for K has 0.049 g of "salt"`]
  expect menu_of(recipes + "20 mg").lines()[0]
    == `book:1: too small to display: "Bowl" for K weighs 0.020 g`
}

test "says when an age group has no serving" {
  menu = menu_of("dish Bowl\n use 1 kg rice\n serve K = 90 g\ngroup staff")
  expect menu.lines() == [`book:1: not served: "Bowl" has no serving for staff`]
  expect menu.records.size == 1 and not menu.has_faults()
}

test "reports all faults at once, and writes the dishes that they don't touch" {
  menu = menu_of("""
    dish Stew
      use 1 kg stock
      use 1 g pepper
      serve K = 1 ladle
    recipe Stock
      use 1 kg gravy
    recipe Gravy
      use 1 kg stock
      use 2 tsp salt
    dish Bowl
      use 1 kg rice
      serve K = 90 g
    """)
  expect menu.lines() == [
    `book:3: unknown name: there's no ingredient or recipe "pepper"`,
    `book:6: cycle: "Stock" contains itself, by using "gravy"`,
    `book:8: cycle: "Gravy" contains itself, by using "stock"`,
    `book:9: missing conversion: "salt" has no measure to weigh 2 tsp by`,
    `book:4: missing conversion: "Stew" has no measure to weigh 1 ladle by`,
    `book:1: refused: "Stew", for what's wrong in its own lines, "Stock", "Gravy"`,
  ]
  expect menu.records.map(record => record.dish) == ["Bowl"]
  expect menu.summary() == "wrote 1 record, and refused 1 dish"
}

test "a serving that can't be weighed refuses only its own dish" {
  menu = menu_of("dish A\n use 1 g B\n serve K = 9 g\ndish B\n use 1 g rice\n serve K = 1 l")
  expect menu.records.map(record => record.dish) == ["A"]
  expect menu.notes.map(note => note.topic) == [:missing_conversion, :refused]
}

test "a fault counts even if no dish uses its recipe" {
  menu = menu_of("recipe A\n use-untrimmed 1 g B\nrecipe B\n use 1 g rice")
  expect menu.lines() == ["book:2: not trimmed: \"B\" is a recipe, so write `use`"]
  expect menu.has_faults()
}

// ## Diets
fn Menu.dishes(self) -> List<Text> { @records.map(record => record.dish) }

test "each dish's variants follow it, in the order of its offers" {
  menu = menu_of("""
    diet a
      omit salt
    diet b
      swap rice = salt
    dish Z
      use 1 kg rice
      offer b
      serve K = 90 g
      offer a
    dish Y
      use 1 kg Z
      serve K = 90 g
      offer a
      offer b
    """)
  expect menu.dishes() == ["Z", "Z (b)", "Z (a)", "Y", "Y (a)", "Y (b)"]
  expect menu.notes.is_empty()
}

test "a variant loses things under its own name, and a yield still gets one note" {
  menu = menu_of("""
    dish Bowl
      use 1 kg side; warm
      use 1 mg salt; fine
      cooking-yield 9 g
      serve K = 90 g
      offer light
    dish Side
      use 1 kg rice; rinsed
      serve K = 90 g
      offer light
    recipe Crisps
      use 1 kg rice
      cooking-yield 5%
    diet light
      swap salt = CRISPS
    group staff
    """)
  expect menu.lines().filter(line => line.contains("Bowl (light)") or line.contains("yield")) == [
    `book:2: lost step: "Bowl (light)": side: warm`,
    `book:3: lost step: "Bowl (light)": CRISPS: fine`,
    `book:8: lost step: "Bowl (light)", in "Side": rice: rinsed`,
    `book:1: not served: "Bowl (light)" has no serving for staff`,
    `book:4: unlikely yield: "Bowl" finishes at under 10% of what goes into it`,
    `book:13: unlikely yield: "Crisps" finishes at under 10% of what goes into it`,
  ]
}

test "a diet's unknown name is a fault, even if no dish offers it" {
  line = each("omit salz", "swap salz = rice", "swap rice = salz", "swap salz = salz")
  menu = menu_of("diet light\n {line}\ndish Bowl\n use 1 kg rice\n serve K = 90 g")
  expect menu.lines() == [`book:2: unknown name: there's no ingredient or recipe "salz"`]
  expect menu.dishes() == ["Bowl"] and menu.has_faults()
}

test "a fault as written refuses a variant even if it's changed away, and holds back no other" {
  menu = menu_of("""
    recipe Brine
      use 1 kg oil
      use 1 tsp salt
    dish Pickle
      use 1 kg brine
      serve K = 90 g
      offer plain
    dish Bowl
      use 1 kg rice
      serve K = 90 g
      offer pickled
      offer plain
    dish Lick
      use 1 kg salt
      use 1 kg bowl
      serve K = 9 g
      offer briny
    diet plain
      omit salt
    diet pickled
      swap rice = brine
      omit salt
    diet briny
      omit salt
      swap bowl = rice
      swap rice = brine
    ingredient oil
      allergens none
    """)
  expect menu.dishes() == ["Bowl", "Bowl (plain)", "Lick", "Lick (briny)"]
  expect menu.lines() == [
    `book:3: missing conversion: "salt" has no measure to weigh 1 tsp by`,
    `book:4: refused: "Pickle", for what's wrong in "Brine"`,
    `book:7: refused: "Pickle (plain)", for what's wrong in "Brine"`,
    `book:11: refused: "Bowl (pickled)", for what's wrong in "Brine"`,
  ]
}

test "each line with a forbidden allergen is reported once for each variant and allergen" {
  menu = menu_of("""
    recipe Glaze
      use 1 kg salt
      use 1 g custard
    dish Bun
      use 1 kg glaze
      use 1 kg glaze
      serve K = 90 g
      offer vegan
    dish Tart
      use 1 kg bun
      use 1 cup glaze
      serve K = 90 g
      offer vegan
    diet vegan
      without milk, egg, milk
      swap salt = WHEY
    allergen egg, milk, soy
    ingredient Custard
      allergens egg, soy, milk, egg
    ingredient Whey
      allergens milk
    """)
  expect menu.lines()[2..] == [
    `book:2: forbidden allergen: "Bun (vegan)" has milk from "Whey"`,
    `book:3: forbidden allergen: "Bun (vegan)" has milk from "Custard"`,
    `book:3: forbidden allergen: "Bun (vegan)" has egg from "Custard"`,
    `book:8: refused: "Bun (vegan)", for what's wrong in "Glaze"`,
    `book:2: forbidden allergen: "Tart (vegan)" has milk from "Whey"`,
    `book:3: forbidden allergen: "Tart (vegan)" has milk from "Custard"`,
    `book:3: forbidden allergen: "Tart (vegan)" has egg from "Custard"`,
    `book:13: refused: "Tart (vegan)", for what's wrong in its own lines, "Glaze"`,
  ]
}

test "a fault that the changes give is reported once for the diet, and only in a variant" {
  menu = menu_of("""
    recipe Base
      use-untrimmed 1 kg rice
    recipe Unoffered
      use-untrimmed 1 kg rice
    recipe Mash
      use 1 kg salt
    dish A
      use 1 kg base
      serve K = 90 g
      offer soft
    dish B
      use 1 kg base
      serve K = 90 g
      offer soft
    diet soft
      swap rice = mash
    """)
  expect menu.lines() == [
    "book:2: not trimmed: \"mash\" is a recipe, so write `use` (diet \"soft\")",
    `book:10: refused: "A (soft)", for what's wrong in "Base"`,
    `book:14: refused: "B (soft)", for what's wrong in "Base"`,
  ]
}

test "a dish can be emptied, or swapped into itself, but a variant can't be named" {
  (line, fault) = each(
    ("omit rice", `book:1: nothing to use: "A" has every `),
    ("swap rice = a", `book:2: cycle: "A" contains itself, by using "a" (diet "odd")`),
    ("swap rice = A (odd)", `book:6: unknown name: there's no ingredient or recipe "A (odd)"`),
  )
  menu = menu_of("dish A\n use 1 kg rice\n serve K = 90 g\n offer odd\ndiet odd\n {line}")
  expect menu.dishes() == ["A"] and menu.lines().size == 2
  expect menu.lines()[0].starts_with(fault)
  expect menu.lines()[1].starts_with(`book:4: refused: "A (odd)"`)
}

test "a variant that's ruled out gets its other reasons too, and blames its diet once" {
  menu = menu_of("""
    dish Flan
      use 1 kg egg
      serve K = 90 g
      offer VEGAN
    diet Vegan
      without egg
      swap FLAN = jelly
    allergen egg
    ingredient egg
      allergens egg
    """)
  expect menu.dishes() == ["Flan"]
  expect menu.lines() == [
    `book:7: unknown name: there's no ingredient or recipe "jelly"`,
    `book:2: forbidden allergen: "Flan (Vegan)" has egg from "egg"`,
    `book:4: ruled out: diet "Vegan" swaps or omits "Flan" itself`,
    `book:4: refused: "Flan (Vegan)", for what's wrong in its own lines, diet "Vegan"`,
  ]
}

// ## What's discarded
test "a variant is refused for a forbidden allergen that's only discarded" {
  menu = menu_of("""
    recipe Stock
      use 1 kg rice
      use-discarded 2 each bones
    dish Soup
      use 1 kg stock
      serve K = 90 g
      offer strict
      offer boneless
    diet strict
      without fish
    diet boneless
      without fish
      omit bones
    allergen fish
    ingredient bones
      allergens fish
    """)
  expect menu.records.map(record => (record.dish, record.allergens.size))
    == [("Soup", 1), ("Soup (boneless)", 0)]
  expect menu.lines().last_items(2) == [
    `book:3: forbidden allergen: "Soup (strict)" has fish from "bones"`,
    `book:7: refused: "Soup (strict)", for what's wrong in "Stock"`,
  ]
}

test "a diet can't leave only what's discarded, or have a recipe discarded" {
  (line, fault) = each(
    ("omit rice", "book:1: nothing to use: \"A\" has every `use` line omitted"),
    ("swap salt = B", "book:3: not discarded: \"B\" is a recipe, so write `use`"),
  )
  menu = menu_of("""
    dish A
      use 1 kg rice
      use-discarded 1 cup salt
      serve K = 90 g
      offer odd
    recipe B
      use 1 kg rice
    diet odd
      {line}
    """)
  expect menu.dishes() == ["A"]
  expect menu.lines().last_items(2)
    == ["{fault} (diet \"odd\")", `book:5: refused: "A (odd)", for what's wrong in its own lines`]
}

test "a discarded line's own words are searched for allergens, but not the word in its note" {
  menu = menu_of("""
    dish Bowl
      use 1 kg rice
      use-discarded 1 kg salt; mixed with egg
      serve K = 90 g
    allergen egg, discarded
    """)
  expect menu.lines() == [
    `book:3: lost step: "Bowl": salt: mixed with egg`,
    `book:3: lost step: "Bowl": salt: discarded`,
    `book:3: unlisted allergen: "Bowl" may have egg`,
  ]
}

test "a cycle is reported even if it runs through a recipe that has nothing to use" {
  (to, cycle, blamed) = each(
    ("B", `book:7: cycle: "B" contains itself, by using "B"`, `"B"`),
    ("A", `book:2: cycle: "A" contains itself, by using "B"`, `its own lines, "B"`),
  )
  menu = menu_of("""
    dish A
      use 1 kg B
      serve K = 90 g
      offer odd
    recipe B
      use 1 kg rice
      use-discarded 1 g salt
    diet odd
      omit rice
      swap salt = {to}
    """)
  expect menu.lines().has("{cycle} (diet \"odd\")")
  expect menu.lines().last() == "book:4: refused: \"A (odd)\", for what's wrong in {blamed}"
}
