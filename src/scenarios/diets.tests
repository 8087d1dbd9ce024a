// Which of a diet's variants the command writes, and what it says of the others.
import server/scenarios { CommandResult, run_command }
import /src/main { header, with_book }

test "a variant follows its dish, with swaps at every depth and warnings of its own"
    with scenarios {
  book = """
    group K-5, 6-8
    allergen milk, wheat, soy
    unit cup = 250 ml
    ingredient butter
      allergens milk
    ingredient margarine
      allergens soy
    ingredient milk
      allergens milk
      measure 1 l = 1030 g
    ingredient rice drink
      allergens none
      measure 1 cup = 250 g
    ingredient flour
      allergens wheat
    ingredient chicken
      allergens none
      trim-yield 80%
    recipe white sauce
      use 170 g butter
      use 2 l milk
      use 270 g flour
      cooking-yield 80%
    recipe filling
      use 3 kg chicken
      use 1 kg white sauce
    dish Pie
      use 4 kg filling
      use 800 g flour
      use 200 g butter
      step Brush with butter.
      serve K-5 = 100 g
      serve 6-8 = 200 g
      offer MILK-FREE
    diet milk-free
      without milk
      swap butter = margarine
      swap milk = rice drink
    """
  with_book(book, () => {
    expect run_command("book.txt") == CommandResult {
      exit_code: 0,
      stdout: header + """
        Pie,K-5,100.0,milk;wheat,chicken,75.0
        Pie,K-5,100.0,milk;wheat,milk,20.6
        Pie,K-5,100.0,milk;wheat,flour,18.7
        Pie,K-5,100.0,milk;wheat,butter,5.7
        Pie,6-8,200.0,milk;wheat,chicken,150.0
        Pie,6-8,200.0,milk;wheat,milk,41.2
        Pie,6-8,200.0,milk;wheat,flour,37.4
        Pie,6-8,200.0,milk;wheat,butter,11.4
        Pie (milk-free),K-5,100.0,soy;wheat,chicken,75.0
        Pie (milk-free),K-5,100.0,soy;wheat,rice drink,20.5
        Pie (milk-free),K-5,100.0,soy;wheat,flour,18.8
        Pie (milk-free),K-5,100.0,soy;wheat,margarine,5.7
        Pie (milk-free),6-8,200.0,soy;wheat,chicken,150.0
        Pie (milk-free),6-8,200.0,soy;wheat,rice drink,41.0
        Pie (milk-free),6-8,200.0,soy;wheat,flour,37.5
        Pie (milk-free),6-8,200.0,soy;wheat,margarine,11.5

        """,
      stderr: """
        book.txt:31: lost step: "Pie": Brush with butter.
        book.txt:31: lost step: "Pie (milk-free)": Brush with butter.
        book.txt:31: unlisted allergen: "Pie (milk-free)" may have milk
        portions: wrote 4 records, and refused 0 dishes, with 1 warning

        """,
    }
  })
}

test "a variant keeps the share from the scales, and is sliced from its own batch" with scenarios {
  book = """
    group K-5, 6-8
    allergen milk
    ingredient potato
      allergens none
    ingredient cheese
      allergens milk
    diet milk-free
      without milk
      omit cheese
    dish Bake
      use 3 kg potato
      use 1 kg cheese; tossed in milk
      cooking-yield 3.2 kg
      measure 20 slice = batch
      serve K-5 = 1 slice
      serve 6-8 = 200 g
      offer milk-free
    """
  with_book(book, () => {
    expect run_command("book.txt") == CommandResult {
      exit_code: 0,
      stdout: header + """
        Bake,K-5,160.0,milk,potato,150.0
        Bake,K-5,160.0,milk,cheese,50.0
        Bake,6-8,200.0,milk,potato,187.5
        Bake,6-8,200.0,milk,cheese,62.5
        Bake (milk-free),K-5,120.0,none,potato,150.0
        Bake (milk-free),6-8,200.0,none,potato,250.0

        """,
      stderr: """
        book.txt:12: lost step: "Bake": cheese: tossed in milk
        portions: wrote 4 records, and refused 0 dishes

        """,
    }
  })
}

test "swaps don't chain, and an offer does nothing inside another dish" with scenarios {
  book = """
    group K-5
    allergen milk, soy
    ingredient pork
      allergens none
    ingredient turkey
      allergens none
      trim-yield 80%
    ingredient tofu
      allergens soy
    ingredient beans
      allergens none
    ingredient butter
      allergens milk
    ingredient oil
      allergens none
    recipe bean mix
      use 900 g beans
      use 100 g butter
    diet no pork
      swap pork = turkey
      swap turkey = tofu
    diet vegan
      without milk
      swap pork = bean mix
      swap turkey = bean mix
      swap butter = oil
    dish Hash
      use 1 kg pork
      use 3 kg turkey
      serve K-5 = 100 g
      offer vegan
      offer no pork
    dish Wrap
      use 1 kg Hash
      serve K-5 = 40 g
    """
  with_book(book, () => {
    expect run_command("book.txt") == CommandResult {
      exit_code: 0,
      stdout: header + """
        Hash,K-5,100.0,none,turkey,93.8
        Hash,K-5,100.0,none,pork,25.0
        Hash (vegan),K-5,100.0,none,beans,90.0
        Hash (vegan),K-5,100.0,none,oil,10.0
        Hash (no pork),K-5,100.0,soy,tofu,75.0
        Hash (no pork),K-5,100.0,soy,turkey,31.3
        Wrap,K-5,40.0,none,turkey,37.5
        Wrap,K-5,40.0,none,pork,10.0

        """,
      stderr: """
        portions: wrote 4 records, and refused 0 dishes

        """,
    }
  })
}

test "a variant with an item's name rejects the book" with scenarios {
  book = """
    group K-5
    allergen milk
    ingredient rice
      allergens none
    diet milk-free
      without milk
    dish Pilaf
      use 1 kg rice
      serve K-5 = 100 g
      offer milk-free
    dish pilaf (Milk-Free)
      use 1 kg rice
      serve K-5 = 90 g
    """
  with_book(book, () => {
    expect run_command("book.txt") == CommandResult {
      exit_code: 2,
      stdout: "",
      stderr: """
        book.txt:10: mistake: "Pilaf (milk-free)" is already defined at book.txt:11
        portions: nothing was written, since the book has 1 mistake

        """,
    }
  })
}

test "a variant with a trace of a forbidden allergen is refused, and holds back nothing"
    with scenarios {
  book = """
    group K-5
    allergen milk
    ingredient beans
      allergens none
    ingredient salt
      allergens none
    ingredient whey
      allergens milk
    recipe seasoning
      use 99 g salt
      use 1 g whey
    dish Stew
      use 10 kg beans
      use 10 g seasoning
      serve K-5 = 100 g
      offer milk-free
    dish Plain beans
      use 1 kg beans
      serve K-5 = 80 g
      offer milk-free
    diet milk-free
      without milk
    """
  with_book(book, () => {
    expect run_command("book.txt") == CommandResult {
      exit_code: 1,
      stdout: header + """
        Stew,K-5,100.0,milk,beans,99.9
        Stew,K-5,100.0,milk,salt,0.1
        Stew,K-5,100.0,milk,whey,0.0
        Plain beans,K-5,80.0,none,beans,80.0
        Plain beans (milk-free),K-5,80.0,none,beans,80.0

        """,
      stderr: """
        book.txt:12: too small to display: "Stew" for K-5 has 0.0010 g of "whey"
        book.txt:11: forbidden allergen: "Stew (milk-free)" has milk from "whey"
        book.txt:16: refused: "Stew (milk-free)", for what's wrong in "seasoning"
        portions: wrote 3 records, and refused 1 dish

        """,
    }
  })
}

test "a replacement is weighed only by its own measure" with scenarios {
  book = """
    group K-5
    allergen milk, soy
    ingredient oats
      allergens none
    ingredient milk
      allergens milk
      measure 1 l = 1030 g
    ingredient soy drink
      allergens soy
    ingredient water
      allergens none
      measure 1 l = 1 kg
    diet soy
      without milk
      swap milk = soy drink
    diet plain
      without milk, soy
      swap milk = water
    dish Porridge
      use 1 l milk
      use 170 g oats
      serve K-5 = 120 g
      offer soy
      offer plain
    """
  with_book(book, () => {
    expect run_command("book.txt") == CommandResult {
      exit_code: 1,
      stdout: header + """
        Porridge,K-5,120.0,milk,milk,103.0
        Porridge,K-5,120.0,milk,oats,17.0
        Porridge (plain),K-5,120.0,none,water,102.6
        Porridge (plain),K-5,120.0,none,oats,17.4

        """,
      stderr: """
        book.txt:20: missing conversion: "soy drink" has no measure to weigh 1 l by (diet "soy")
        book.txt:23: refused: "Porridge (soy)", for what's wrong in its own lines
        portions: wrote 2 records, and refused 1 dish

        """,
    }
  })
}

test "a replacement that uses what it replaces is a cycle" with scenarios {
  book = """
    group K-5
    allergen milk
    ingredient rice
      allergens none
    ingredient water
      allergens none
    ingredient cream
      allergens milk
    recipe thin cream
      use 1 kg cream
      use 1 kg water
    diet light
      swap cream = thin cream
    dish Pudding
      use 300 g rice
      use 700 g cream
      serve K-5 = 100 g
      offer light
    """
  with_book(book, () => {
    expect run_command("book.txt") == CommandResult {
      exit_code: 1,
      stdout: header + """
        Pudding,K-5,100.0,milk,cream,70.0
        Pudding,K-5,100.0,milk,rice,30.0

        """,
      stderr: """
        book.txt:10: cycle: "thin cream" contains itself, by using "thin cream" (diet "light")
        book.txt:18: refused: "Pudding (light)", for what's wrong in "thin cream"
        portions: wrote 1 record, and refused 1 dish

        """,
    }
  })
}

test "a variant is refused for an emptied recipe, or for a misspelling in its diet" with scenarios {
  book = """
    group K-5
    allergen milk, wheat
    ingredient noodles
      allergens wheat
    ingredient cheese
      allergens milk
    recipe topping
      use 1 kg cheese
    diet no cheese
      omit cheese
    diet no topping
      without milk
      omit topping
    diet misspelled
      omit chese
    dish Pasta
      use 900 g noodles
      use 100 g topping
      serve K-5 = 100 g
      offer no cheese
      offer no topping
      offer misspelled
    """
  with_book(book, () => {
    expect run_command("book.txt") == CommandResult {
      exit_code: 1,
      stdout: header + """
        Pasta,K-5,100.0,milk;wheat,noodles,90.0
        Pasta,K-5,100.0,milk;wheat,cheese,10.0
        Pasta (no topping),K-5,100.0,wheat,noodles,100.0

        """,
      stderr: """
        book.txt:7: nothing to use: "topping" has every `use` line omitted (diet "no cheese")
        book.txt:20: refused: "Pasta (no cheese)", for what's wrong in "topping"
        book.txt:15: unknown name: there's no ingredient or recipe "chese"
        book.txt:22: refused: "Pasta (misspelled)", for what's wrong in diet "misspelled"
        portions: wrote 2 records, and refused 2 dishes

        """,
    }
  })
}

test "a variant is refused if its diet swaps or omits the dish itself" with scenarios {
  book = """
    group K-5
    ingredient beef
      allergens none
    ingredient beans
      allergens none
    diet vegetarian
      swap Beef stew = Bean stew
    diet light
      omit BEEF STEW
    dish Beef stew
      use 1 kg beef
      serve K-5 = 100 g
      offer vegetarian
      offer light
      offer same
    recipe Bean stew
      use 1 kg beans
    ingredient rice
      allergens none
    dish Bowl
      use 3 kg Beef stew
      use 1 kg rice
      serve K-5 = 200 g
      offer vegetarian
      offer light
    diet same
      swap Beef stew = beef  stew
    """
  with_book(book, () => {
    expect run_command("book.txt") == CommandResult {
      exit_code: 1,
      stdout: header + """
        Beef stew,K-5,100.0,none,beef,100.0
        Beef stew (same),K-5,100.0,none,beef,100.0
        Bowl,K-5,200.0,none,beef,150.0
        Bowl,K-5,200.0,none,rice,50.0
        Bowl (vegetarian),K-5,200.0,none,beans,150.0
        Bowl (vegetarian),K-5,200.0,none,rice,50.0
        Bowl (light),K-5,200.0,none,rice,200.0

        """,
      stderr: """
        book.txt:13: ruled out: diet "vegetarian" swaps or omits "Beef stew" itself
        book.txt:13: refused: "Beef stew (vegetarian)", for what's wrong in diet "vegetarian"
        book.txt:14: ruled out: diet "light" swaps or omits "Beef stew" itself
        book.txt:14: refused: "Beef stew (light)", for what's wrong in diet "light"
        portions: wrote 5 records, and refused 2 dishes

        """,
    }
  })
}

test "swapping a thing for itself in other capitals doesn't repeat its fault" with scenarios {
  book = """
    group K-5
    ingredient oil
      allergens none
    diet same
      swap oil = Oil
    dish Dip
      use 1 l oil
      serve K-5 = 10 g
      offer same
    """
  with_book(book, () => {
    expect run_command("book.txt") == CommandResult {
      exit_code: 1,
      stdout: header,
      stderr: """
        book.txt:7: missing conversion: "oil" has no measure to weigh 1 l by
        book.txt:6: refused: "Dip", for what's wrong in its own lines
        book.txt:9: refused: "Dip (same)", for what's wrong in its own lines
        portions: wrote 0 records, and refused 2 dishes

        """,
    }
  })
}

test "a dish that's refused for a serving can still be used, or be a replacement" with scenarios {
  book = """
    group K-5, 6-8
    ingredient beans
      allergens none
    ingredient beef
      allergens none
    dish Chili
      use 1 kg beans
      cooking-yield 200%
      serve K-5 = 100 g
      serve 6-8 = 1 ladle
    dish Dip
      use 1 kg Chili
      serve K-5 = 30 g
      serve 6-8 = 40 g
    dish Taco
      use 1 kg beef
      serve K-5 = 60 g
      serve 6-8 = 80 g
      offer vegetarian
    diet vegetarian
      swap beef = Chili
    """
  with_book(book, () => {
    expect run_command("book.txt") == CommandResult {
      exit_code: 1,
      stdout: header + """
        Dip,K-5,30.0,none,beans,15.0
        Dip,6-8,40.0,none,beans,20.0
        Taco,K-5,60.0,none,beef,60.0
        Taco,6-8,80.0,none,beef,80.0
        Taco (vegetarian),K-5,60.0,none,beans,30.0
        Taco (vegetarian),6-8,80.0,none,beans,40.0

        """,
      stderr: """
        book.txt:10: missing conversion: "Chili" has no measure to weigh 1 ladle by
        book.txt:6: refused: "Chili", for what's wrong in its own lines
        portions: wrote 6 records, and refused 1 dish

        """,
    }
  })
}

test "all of a variant's reasons are reported at once" with scenarios {
  book = """
    group K-5
    allergen egg
    ingredient yolk
      allergens egg
    diet vegan
      without egg
      swap Flan = jelly
    dish Flan
      use 1 kg yolk
      serve K-5 = 90 g
      offer vegan
    """
  with_book(book, () => {
    expect run_command("book.txt") == CommandResult {
      exit_code: 1,
      stdout: header + """
        Flan,K-5,90.0,egg,yolk,90.0

        """,
      stderr: """
        book.txt:7: unknown name: there's no ingredient or recipe "jelly"
        book.txt:9: forbidden allergen: "Flan (vegan)" has egg from "yolk"
        book.txt:11: ruled out: diet "vegan" swaps or omits "Flan" itself
        book.txt:11: refused: "Flan (vegan)", for what's wrong in its own lines, diet "vegan"
        portions: wrote 1 record, and refused 1 dish

        """,
    }
  })
}
