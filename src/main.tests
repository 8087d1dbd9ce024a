// These tests run the real main on a simulated machine.
import file_details
import sim
import unix { FakeStderr }
import server/scenarios {
  CommandResult, check_all_or_nothing, main_host, read_file, read_file_bytes, run_command,
  write_file,
}
import ./model { Model, in_model_order }
import ./syntax { Place }

const pantry: Str = embed "../examples/pantry.txt"
const pie: Str = embed "../examples/pie.txt"

const header = "dish,age_group,serving_g,allergens,ingredient,purchased_g\n"
const old_records = "{header}Old,K-5,1.0,none,rice,1.0\n"
const onions = "dish Onions, \"melted\"\n use 1 kg onion\n serve K-5 = 44 g\n serve 6-8 = 50 g\n"

// Runs the scene on a machine that has just these files, each a name and its text.
fn with_files(files: [(Str, Str)], scene: fn()) {
  scenarios.run(main, autostart: false, files: files.map(x => (x.0, x.1.bytes)), scene)
}

fn with_book(book: Str, scene: fn()) { with_files([("book.txt", book)], scene) }

test "flattens a sauce inside a filling inside a pie, and again without milk" with scenarios {
  with_files([("pantry", pantry), ("recipes", pie)], () => {
    result = run_command("pantry recipes")
    expect result.exit_code == 0
    expect result.stderr == """
      recipes:20: lost step: "Chicken pie": Bake at 200 °C for 40 minutes.
      recipes:12: lost step: "Chicken pie", in "filling": onion: diced
      recipes:6: lost step: "Chicken pie", in "white sauce": Whisk the milk into the roux, and simmer.
      recipes:16: too small to display: "Chicken pie" for K-5 has 0.025 g of "Worcestershire sauce"
      recipes:16: too small to display: "Chicken pie" for 6-8 has 0.036 g of "Worcestershire sauce"
      recipes:20: lost step: "Chicken pie (milk-free)": Bake at 200 °C for 40 minutes.
      recipes:12: lost step: "Chicken pie (milk-free)", in "filling": onion: diced
      recipes:6: lost step: "Chicken pie (milk-free)", in "white sauce": Whisk the milk into the roux, and simmer.
      recipes:16: too small to display: "Chicken pie (milk-free)" for K-5 has 0.025 g of "Worcestershire sauce"
      recipes:16: too small to display: "Chicken pie (milk-free)" for 6-8 has 0.036 g of "Worcestershire sauce"
      recipes:6: unlisted allergen: "Chicken pie (milk-free)" may have milk
      portions: wrote 4 records, and refused 0 dishes, with 1 warning

      """
    expect result.stdout == header + """
      Chicken pie,K-5,139.4,fish;milk;wheat,chicken thigh,117.0
      Chicken pie,K-5,139.4,fish;milk;wheat,milk,36.1
      Chicken pie,K-5,139.4,fish;milk;wheat,flour,30.0
      Chicken pie,K-5,139.4,fish;milk;wheat,onion,17.5
      Chicken pie,K-5,139.4,fish;milk;wheat,butter,14.8
      Chicken pie,K-5,139.4,fish;milk;wheat,Worcestershire sauce,0.0
      Chicken pie,6-8,200.0,fish;milk;wheat,chicken thigh,167.8
      Chicken pie,6-8,200.0,fish;milk;wheat,milk,51.9
      Chicken pie,6-8,200.0,fish;milk;wheat,flour,43.0
      Chicken pie,6-8,200.0,fish;milk;wheat,onion,25.2
      Chicken pie,6-8,200.0,fish;milk;wheat,butter,21.2
      Chicken pie,6-8,200.0,fish;milk;wheat,Worcestershire sauce,0.0
      Chicken pie (milk-free),K-5,139.4,fish;soy;wheat,chicken thigh,117.2
      Chicken pie (milk-free),K-5,139.4,fish;soy;wheat,rice drink,35.9
      Chicken pie (milk-free),K-5,139.4,fish;soy;wheat,flour,30.0
      Chicken pie (milk-free),K-5,139.4,fish;soy;wheat,onion,17.6
      Chicken pie (milk-free),K-5,139.4,fish;soy;wheat,margarine,14.8
      Chicken pie (milk-free),K-5,139.4,fish;soy;wheat,Worcestershire sauce,0.0
      Chicken pie (milk-free),6-8,200.0,fish;soy;wheat,chicken thigh,168.2
      Chicken pie (milk-free),6-8,200.0,fish;soy;wheat,rice drink,51.5
      Chicken pie (milk-free),6-8,200.0,fish;soy;wheat,flour,43.0
      Chicken pie (milk-free),6-8,200.0,fish;soy;wheat,onion,25.2
      Chicken pie (milk-free),6-8,200.0,fish;soy;wheat,margarine,21.2
      Chicken pie (milk-free),6-8,200.0,fish;soy;wheat,Worcestershire sauce,0.0

      """
  })
}

test "a measure and an ounce weigh what README.md says" with scenarios {
  (line, in_pot, bought) = each(
    ("use 10 each onion", "1500.0", "onion,1704.5"),
    ("use-untrimmed 10 each onion", "1320.0", "onion,1500.0"),
    ("use 8 oz milk", "226.8", "milk,226.8"),
  )
  recipes = "dish Pot\n {line}\n measure 1 pot = batch\n serve K-5 = 1 pot"
  with_files([("pantry", pantry), ("recipes", recipes)], () => {
    rows = run_command("pantry recipes").stdout
    expect rows.starts_with("{header}Pot,K-5,{in_pot},") and rows.ends_with(",{bought}\n")
  })
}

test "saves to a file, with the places that were asked for" with scenarios {
  with_files([("pantry", pantry), ("recipes", onions), ("old.csv", old_records)], () => {
    result = run_command("recipes pantry -o old.csv --places 3")
    expect result.exit_code == 0 and result.stdout == ""
    expect read_file("old.csv")
      == header
        + `"Onions, ""melted""",K-5,44.000,none,onion,50.000`
        + "\n"
        + `"Onions, ""melted""",6-8,50.000,none,onion,56.818`
        + "\n"
  })
}

test "a refused dish has no rows, and the exit code says so" with scenarios {
  recipes = """
    dish Mash
      use 1 cup butter
      serve K-5 = 1 g
    dish Drink
      use 1 l milk
      measure 1 l = batch
      serve K-5 = 1 cup
      serve 6-8 = 1 cup
    """
  with_files([("pantry", pantry), ("recipes", recipes)], () => {
    expect run_command("pantry recipes") == CommandResult {
      exit_code: 1,
      stdout: header + "Drink,K-5,247.2,milk,milk,247.2\nDrink,6-8,247.2,milk,milk,247.2\n",
      stderr: """
        recipes:2: missing conversion: "butter" has no measure to weigh 1 cup by
        recipes:1: refused: "Mash", for what's wrong in its own lines
        portions: wrote 2 records, and refused 1 dish

        """,
    }
  })
}

test "a mistake in the book leaves the old records alone" with scenarios {
  recipes = onions + " usee 1 g flour"
  with_files([("pantry", pantry), ("recipes", recipes), ("old.csv", old_records)], () => {
    expect run_command("pantry recipes -o old.csv") == CommandResult {
      exit_code: 2,
      stderr: """
        recipes:5: mistake: expected use, use-untrimmed, use-discarded, step, cooking-yield, measure, serve or offer
        portions: nothing was written, since the book has 1 mistake

        """,
    }

    expect read_file("old.csv") == old_records
  })
}

test "the records never replace the book" with scenarios {
  with_files([("pantry", pantry), ("recipes", onions)], () => {
    expect run_command("pantry recipes -o ./recipes")
      == CommandResult { exit_code: 2, stderr: "portions: --out is one of the book's files\n" }
    expect read_file("recipes") == onions
  })
}

test "says when a file can't be read or written" with scenarios {
  with_files([("pantry", pantry), ("recipes", onions)], () => {
    expect run_command("pantry x")
      == CommandResult { exit_code: 2, stderr: "portions: \"x\": no such file or folder\n" }
    expect run_command("").exit_code == 2
    expect run_command("pantry recipes -o missing/out.csv").exit_code == 3
  })
}

test "a file's name can't put a control character in the report" with Stderr = FakeStderr.new() {
  note = Note { place: Place { file: "a\u{1b}\nb", line: 1 }, topic: :lost_step, message: "Boil." }
  expect write_report([note])
  expect Stderr.bytes.utf8() == "a\u{fffd}\u{fffd}b:1: lost step: Boil.\n"
}

test "whatever fails, the saved records are the old ones or the new ones" with scenarios {
  with_files(
    [("pantry", pantry), ("recipes", onions), ("old.csv", old_records)],
    () => check_all_or_nothing("pantry recipes -o old.csv"),
  )
}

test "the command's output and exit code match the model's" (book: Model) with scenarios {
  model = each(book, book.mended())
  sources = model.sources()
  files = sources.map(source => (source.file[..], source.text.bytes))
  scenarios.run(main, autostart: false, files: files, () => {
    names = sources.map(source => source.file).join(" ")
    result = run_command("{names} --places {model.places}")
    if not model.has_dish() {
      expect result == no_dish
      return
    }

    expected = model.outcome()
    expect result.stdout == expected.csv
    expect result.exit_code == if expected.has_faults { 1 } else { 0 }

    report = result.stderr.lines().map(line => Text(line))
    expect in_model_order(report[..report.size - 1]) == expected.notes
    written = expected.records.with_noun("record", "records")
    refused = expected.notes.count(note => note.contains(": refused: ")).with_noun("dish", "dishes")
    warnings = expected.notes.count(
      note => note.contains(": unlisted allergen: ") or note.contains(": unlikely yield: ")
    )
    ending = if warnings == 0 { "" } else { ", with {warnings.with_noun("warning", "warnings")}" }
    expect report.last() == "portions: wrote {written}, and refused {refused}{ending}"
  })
}

// ## Slips in the book
const small_pantry = """
  group K-5
  allergen milk, peanuts, egg, tree nuts
  ingredient rice
    allergens none
  ingredient butter
    allergens milk
  ingredient satay paste
    allergens peanuts
  ingredient onion
    allergens none
    trim-yield 80%

  """

test "a recipe whose first line is commented out doesn't join the one above" with scenarios {
  book = """
    dish Plain rice
      use 1 kg rice
      serve K-5 = 100 g

    # recipe satay sauce
      use 1 kg satay paste
    """
  with_files([("pantry.txt", small_pantry), ("book.txt", book)], () => {
    expect run_command("pantry.txt book.txt") == CommandResult {
      exit_code: 2,
      stderr: """
        book.txt:6: mistake: this line follows a comment at the margin, which ends an entry; a comment inside an entry has to be indented
        portions: nothing was written, since the book has 1 mistake

        """,
    }
  })
}

test "indented comments and blank lines end nothing" with scenarios {
  book = """
    dish Plain rice
      use 1 kg rice
      # use 50 g butter

      step Steam it with the eggplant, and no buttermilk.
      serve K-5 = 100 g
    # recipe satay sauce
    #   use 1 kg satay paste
      # Not this term.
    dish Buttered rice
      use 900 g rice
      use 100 g butter; melted
      step Stir in the butter, and no more milk.
      serve K-5 = 100 g
    """
  with_files([("pantry.txt", small_pantry), ("book.txt", book)], () => {
    result = run_command("pantry.txt book.txt")
    expect result.exit_code == 0
    expect result.stderr.ends_with("wrote 2 records, and refused 0 dishes\n")
    expect result.stdout == header + """
      Plain rice,K-5,100.0,none,rice,100.0
      Buttered rice,K-5,100.0,milk,rice,90.0
      Buttered rice,K-5,100.0,milk,butter,10.0

      """
  })
}

test "warns of an allergen that's named only in a step, or after a semicolon" with scenarios {
  book = """
    dish Pilaf
      use 1 kg rice
      use 1 kg onion; fried in butter
      step Top with peanuts.
      serve K-5 = 100 g
    """
  with_files([("pantry.txt", small_pantry), ("book.txt", book)], () => {
    expect run_command("pantry.txt book.txt") == CommandResult {
      exit_code: 0,
      stdout: header + "Pilaf,K-5,100.0,none,onion,62.5\nPilaf,K-5,100.0,none,rice,50.0\n",
      stderr: """
        book.txt:3: lost step: "Pilaf": onion: fried in butter
        book.txt:4: lost step: "Pilaf": Top with peanuts.
        book.txt:3: unlisted allergen: "Pilaf" may have milk
        book.txt:4: unlisted allergen: "Pilaf" may have peanuts
        portions: wrote 1 record, and refused 0 dishes, with 2 warnings

        """,
    }
  })
}

test "warns once for each written dish, line and allergen that it doesn't list" with scenarios {
  book = """
    recipe base
      use 1 kg rice
      step Add BUTTER or milk, Satay  Paste and tree nuts.
    dish Pilaf
      use 1 kg base
      serve K-5 = 100 g
    dish Buttered pilaf
      use 3 kg base
      use 1 kg butter
      serve K-5 = 100 g
    dish Onion pilaf
      use 1 kg base
      use 2 each onion
      serve K-5 = 100 g
    """
  with_files([("pantry.txt", small_pantry), ("book.txt", book)], () => {
    result = run_command("pantry.txt book.txt")
    expect result.exit_code == 1
    expect result.stdout == header + """
      Pilaf,K-5,100.0,none,rice,100.0
      Buttered pilaf,K-5,100.0,milk,rice,75.0
      Buttered pilaf,K-5,100.0,milk,butter,25.0

      """
    expect result.stderr.lines().filter(line => line.contains("unlisted allergen")) == [
      `book.txt:3: unlisted allergen: "Pilaf" may have milk`,
      `book.txt:3: unlisted allergen: "Pilaf" may have peanuts`,
      `book.txt:3: unlisted allergen: "Pilaf" may have tree nuts`,
      `book.txt:3: unlisted allergen: "Buttered pilaf" may have peanuts`,
      `book.txt:3: unlisted allergen: "Buttered pilaf" may have tree nuts`,
    ]
    expect result.stderr.ends_with("wrote 2 records, and refused 1 dish, with 5 warnings\n")
  })
}

test "warns once of an unlikely yield, however many dishes use its recipe" with scenarios {
  book = """
    recipe ghee
      use 10 kg butter
      cooking-yield 9.5 g
    dish Ghee cup
      use 1 kg ghee
      serve K-5 = 95 g
    dish Ghee rice
      use 10 g ghee
      use 940 g rice
      serve K-5 = 95 g
    """
  with_files([("pantry.txt", small_pantry), ("book.txt", book)], () => {
    expect run_command("pantry.txt book.txt") == CommandResult {
      exit_code: 0,
      stdout: header + """
        Ghee cup,K-5,95.0,milk,butter,100000.0
        Ghee rice,K-5,95.0,milk,butter,1052.6
        Ghee rice,K-5,95.0,milk,rice,94.0

        """,
      stderr: """
        book.txt:3: unlikely yield: "ghee" finishes at under 10% of what goes into it
        portions: wrote 2 records, and refused 0 dishes, with 1 warning

        """,
    }
  })
}

test "a yield of just 10% or 1000% passes, and so does one that no dish uses" with scenarios {
  book = """
    recipe unused
      use 1 kg rice
      cooking-yield 1%
    dish Onion crisps
      use-untrimmed 1 kg onion
      cooking-yield 80 g
      serve K-5 = 8 g
    dish Congee
      use 1 kg rice
      cooking-yield 1000%
      serve K-5 = 200 g
    dish Thin congee
      use 1 kg rice
      cooking-yield 10.01 kg
      serve K-5 = 200 g
    """
  with_files([("pantry.txt", small_pantry), ("book.txt", book)], () => {
    expect run_command("pantry.txt book.txt") == CommandResult {
      exit_code: 0,
      stdout: header + """
        Onion crisps,K-5,8.0,none,onion,100.0
        Congee,K-5,200.0,none,rice,20.0
        Thin congee,K-5,200.0,none,rice,20.0

        """,
      stderr: """
        book.txt:14: unlikely yield: "Thin congee" finishes at over 1000% of what goes into it
        portions: wrote 3 records, and refused 0 dishes, with 1 warning

        """,
    }
  })
}

const no_dish = CommandResult {
  exit_code: 2,
  stderr: "portions: nothing was written, since the book has no dish\n",
}

test "an empty book leaves the old records alone" with scenarios {
  with_files([("pantry.txt", small_pantry), ("book.txt", ""), ("old.csv", old_records)], () => {
    expect run_command("pantry.txt book.txt") == no_dish
    expect run_command("book.txt -o old.csv") == no_dish
    expect read_file("old.csv") == old_records
  })
}

test "wherever a book is cut off, it gives some records or leaves the old ones" with scenarios {
  lines = "{pantry}{pie}".lines().map(line => Text(line))
  kept = lines[..each(0..=lines.size)]
  book = kept.join("\n")
  with_files([("book.txt", book), ("old.csv", old_records)], () => {
    result = run_command("book.txt -o old.csv")
    saved = read_file("old.csv") else panic("the file is never removed")
    if kept.any(line => line.contains("serve K-5")) {
      expect result.exit_code == 0 and saved.starts_with("{header}Chicken pie,K-5,")
    } else {
      expect result.exit_code == 2 and saved == old_records
    }
  })
}

test "a book whose one dish can't be read isn't said to have none" with scenarios {
  book = "dsh Rice\n  use 1 kg rice\n  serve K-5 = 100 g"
  with_files([("pantry.txt", small_pantry), ("book.txt", book)], () => {
    expect run_command("pantry.txt book.txt").stderr.ends_with("since the book has 1 mistake\n")
  })
}

test "recipes alone aren't a dish, whether or not they have faults" with scenarios {
  book = "recipe stock\n  use 1 kg {each("rice", "stock")}"
  with_files([("pantry.txt", small_pantry), ("book.txt", book)], () => {
    expect run_command("pantry.txt book.txt") == no_dish
  })
}

test "a tiny amount that rounds up to the next place still has two digits" with scenarios {
  book = "dish Side\n  use 99.99004 g rice\n  use 9.96 mg butter\n  serve K-5 = 100 g\n"
  with_files([("pantry.txt", small_pantry), ("book.txt", book)], () => {
    expect run_command("pantry.txt book.txt") == CommandResult {
      exit_code: 0,
      stdout: header + "Side,K-5,100.0,milk,rice,100.0\nSide,K-5,100.0,milk,butter,0.0\n",
      stderr: """
        book.txt:1: too small to display: "Side" for K-5 has 0.010 g of "butter"
        portions: wrote 1 record, and refused 0 dishes

        """,
    }
  })
}

// ## Diets
test "a variant follows its dish, with swaps at every depth and warnings of its own"
    with scenarios {
  book = """
    group K-5, 6-8
    allergen milk, wheat, soy
    unit cup = 250 ml
    ingredient butter
      allergens milk
    ingredient margarine
      allergens soy
    ingredient milk
      allergens milk
      measure 1 l = 1030 g
    ingredient rice drink
      allergens none
      measure 1 cup = 250 g
    ingredient flour
      allergens wheat
    ingredient chicken
      allergens none
      trim-yield 80%
    recipe white sauce
      use 170 g butter
      use 2 l milk
      use 270 g flour
      cooking-yield 80%
    recipe filling
      use 3 kg chicken
      use 1 kg white sauce
    dish Pie
      use 4 kg filling
      use 800 g flour
      use 200 g butter
      step Brush with butter.
      serve K-5 = 100 g
      serve 6-8 = 200 g
      offer MILK-FREE
    diet milk-free
      without milk
      swap butter = margarine
      swap milk = rice drink
    """
  with_book(book, () => {
    expect run_command("book.txt") == CommandResult {
      exit_code: 0,
      stdout: header + """
        Pie,K-5,100.0,milk;wheat,chicken,75.0
        Pie,K-5,100.0,milk;wheat,milk,20.6
        Pie,K-5,100.0,milk;wheat,flour,18.7
        Pie,K-5,100.0,milk;wheat,butter,5.7
        Pie,6-8,200.0,milk;wheat,chicken,150.0
        Pie,6-8,200.0,milk;wheat,milk,41.2
        Pie,6-8,200.0,milk;wheat,flour,37.4
        Pie,6-8,200.0,milk;wheat,butter,11.4
        Pie (milk-free),K-5,100.0,soy;wheat,chicken,75.0
        Pie (milk-free),K-5,100.0,soy;wheat,rice drink,20.5
        Pie (milk-free),K-5,100.0,soy;wheat,flour,18.8
        Pie (milk-free),K-5,100.0,soy;wheat,margarine,5.7
        Pie (milk-free),6-8,200.0,soy;wheat,chicken,150.0
        Pie (milk-free),6-8,200.0,soy;wheat,rice drink,41.0
        Pie (milk-free),6-8,200.0,soy;wheat,flour,37.5
        Pie (milk-free),6-8,200.0,soy;wheat,margarine,11.5

        """,
      stderr: """
        book.txt:31: lost step: "Pie": Brush with butter.
        book.txt:31: lost step: "Pie (milk-free)": Brush with butter.
        book.txt:31: unlisted allergen: "Pie (milk-free)" may have milk
        portions: wrote 4 records, and refused 0 dishes, with 1 warning

        """,
    }
  })
}

test "a variant keeps the share from the scales, and is sliced from its own batch" with scenarios {
  book = """
    group K-5, 6-8
    allergen milk
    ingredient potato
      allergens none
    ingredient cheese
      allergens milk
    diet milk-free
      without milk
      omit cheese
    dish Bake
      use 3 kg potato
      use 1 kg cheese; tossed in milk
      cooking-yield 3.2 kg
      measure 20 slice = batch
      serve K-5 = 1 slice
      serve 6-8 = 200 g
      offer milk-free
    """
  with_book(book, () => {
    expect run_command("book.txt") == CommandResult {
      exit_code: 0,
      stdout: header + """
        Bake,K-5,160.0,milk,potato,150.0
        Bake,K-5,160.0,milk,cheese,50.0
        Bake,6-8,200.0,milk,potato,187.5
        Bake,6-8,200.0,milk,cheese,62.5
        Bake (milk-free),K-5,120.0,none,potato,150.0
        Bake (milk-free),6-8,200.0,none,potato,250.0

        """,
      stderr: """
        book.txt:12: lost step: "Bake": cheese: tossed in milk
        portions: wrote 4 records, and refused 0 dishes

        """,
    }
  })
}

test "swaps don't chain, and an offer does nothing inside another dish" with scenarios {
  book = """
    group K-5
    allergen milk, soy
    ingredient pork
      allergens none
    ingredient turkey
      allergens none
      trim-yield 80%
    ingredient tofu
      allergens soy
    ingredient beans
      allergens none
    ingredient butter
      allergens milk
    ingredient oil
      allergens none
    recipe bean mix
      use 900 g beans
      use 100 g butter
    diet no pork
      swap pork = turkey
      swap turkey = tofu
    diet vegan
      without milk
      swap pork = bean mix
      swap turkey = bean mix
      swap butter = oil
    dish Hash
      use 1 kg pork
      use 3 kg turkey
      serve K-5 = 100 g
      offer vegan
      offer no pork
    dish Wrap
      use 1 kg Hash
      serve K-5 = 40 g
    """
  with_book(book, () => {
    expect run_command("book.txt") == CommandResult {
      exit_code: 0,
      stdout: header + """
        Hash,K-5,100.0,none,turkey,93.8
        Hash,K-5,100.0,none,pork,25.0
        Hash (vegan),K-5,100.0,none,beans,90.0
        Hash (vegan),K-5,100.0,none,oil,10.0
        Hash (no pork),K-5,100.0,soy,tofu,75.0
        Hash (no pork),K-5,100.0,soy,turkey,31.3
        Wrap,K-5,40.0,none,turkey,37.5
        Wrap,K-5,40.0,none,pork,10.0

        """,
      stderr: """
        portions: wrote 4 records, and refused 0 dishes

        """,
    }
  })
}

test "a variant with an item's name rejects the book" with scenarios {
  book = """
    group K-5
    allergen milk
    ingredient rice
      allergens none
    diet milk-free
      without milk
    dish Pilaf
      use 1 kg rice
      serve K-5 = 100 g
      offer milk-free
    dish pilaf (Milk-Free)
      use 1 kg rice
      serve K-5 = 90 g
    """
  with_book(book, () => {
    expect run_command("book.txt") == CommandResult {
      exit_code: 2,
      stdout: "",
      stderr: """
        book.txt:10: mistake: "Pilaf (milk-free)" is already defined at book.txt:11
        portions: nothing was written, since the book has 1 mistake

        """,
    }
  })
}

test "a variant with a trace of a forbidden allergen is refused, and holds back nothing"
    with scenarios {
  book = """
    group K-5
    allergen milk
    ingredient beans
      allergens none
    ingredient salt
      allergens none
    ingredient whey
      allergens milk
    recipe seasoning
      use 99 g salt
      use 1 g whey
    dish Stew
      use 10 kg beans
      use 10 g seasoning
      serve K-5 = 100 g
      offer milk-free
    dish Plain beans
      use 1 kg beans
      serve K-5 = 80 g
      offer milk-free
    diet milk-free
      without milk
    """
  with_book(book, () => {
    expect run_command("book.txt") == CommandResult {
      exit_code: 1,
      stdout: header + """
        Stew,K-5,100.0,milk,beans,99.9
        Stew,K-5,100.0,milk,salt,0.1
        Stew,K-5,100.0,milk,whey,0.0
        Plain beans,K-5,80.0,none,beans,80.0
        Plain beans (milk-free),K-5,80.0,none,beans,80.0

        """,
      stderr: """
        book.txt:12: too small to display: "Stew" for K-5 has 0.0010 g of "whey"
        book.txt:11: forbidden allergen: "Stew (milk-free)" has milk from "whey"
        book.txt:16: refused: "Stew (milk-free)", for what's wrong in "seasoning"
        portions: wrote 3 records, and refused 1 dish

        """,
    }
  })
}

test "a replacement is weighed only by its own measure" with scenarios {
  book = """
    group K-5
    allergen milk, soy
    ingredient oats
      allergens none
    ingredient milk
      allergens milk
      measure 1 l = 1030 g
    ingredient soy drink
      allergens soy
    ingredient water
      allergens none
      measure 1 l = 1 kg
    diet soy
      without milk
      swap milk = soy drink
    diet plain
      without milk, soy
      swap milk = water
    dish Porridge
      use 1 l milk
      use 170 g oats
      serve K-5 = 120 g
      offer soy
      offer plain
    """
  with_book(book, () => {
    expect run_command("book.txt") == CommandResult {
      exit_code: 1,
      stdout: header + """
        Porridge,K-5,120.0,milk,milk,103.0
        Porridge,K-5,120.0,milk,oats,17.0
        Porridge (plain),K-5,120.0,none,water,102.6
        Porridge (plain),K-5,120.0,none,oats,17.4

        """,
      stderr: """
        book.txt:20: missing conversion: "soy drink" has no measure to weigh 1 l by (diet "soy")
        book.txt:23: refused: "Porridge (soy)", for what's wrong in its own lines
        portions: wrote 2 records, and refused 1 dish

        """,
    }
  })
}

test "a replacement that uses what it replaces is a cycle" with scenarios {
  book = """
    group K-5
    allergen milk
    ingredient rice
      allergens none
    ingredient water
      allergens none
    ingredient cream
      allergens milk
    recipe thin cream
      use 1 kg cream
      use 1 kg water
    diet light
      swap cream = thin cream
    dish Pudding
      use 300 g rice
      use 700 g cream
      serve K-5 = 100 g
      offer light
    """
  with_book(book, () => {
    expect run_command("book.txt") == CommandResult {
      exit_code: 1,
      stdout: header + """
        Pudding,K-5,100.0,milk,cream,70.0
        Pudding,K-5,100.0,milk,rice,30.0

        """,
      stderr: """
        book.txt:10: cycle: "thin cream" contains itself, by using "thin cream" (diet "light")
        book.txt:18: refused: "Pudding (light)", for what's wrong in "thin cream"
        portions: wrote 1 record, and refused 1 dish

        """,
    }
  })
}

test "a variant is refused for an emptied recipe, or for a misspelling in its diet" with scenarios {
  book = """
    group K-5
    allergen milk, wheat
    ingredient noodles
      allergens wheat
    ingredient cheese
      allergens milk
    recipe topping
      use 1 kg cheese
    diet no cheese
      omit cheese
    diet no topping
      without milk
      omit topping
    diet misspelled
      omit chese
    dish Pasta
      use 900 g noodles
      use 100 g topping
      serve K-5 = 100 g
      offer no cheese
      offer no topping
      offer misspelled
    """
  with_book(book, () => {
    expect run_command("book.txt") == CommandResult {
      exit_code: 1,
      stdout: header + """
        Pasta,K-5,100.0,milk;wheat,noodles,90.0
        Pasta,K-5,100.0,milk;wheat,cheese,10.0
        Pasta (no topping),K-5,100.0,wheat,noodles,100.0

        """,
      stderr: """
        book.txt:7: nothing to use: "topping" has every `use` line omitted (diet "no cheese")
        book.txt:20: refused: "Pasta (no cheese)", for what's wrong in "topping"
        book.txt:15: unknown name: there's no ingredient or recipe "chese"
        book.txt:22: refused: "Pasta (misspelled)", for what's wrong in diet "misspelled"
        portions: wrote 2 records, and refused 2 dishes

        """,
    }
  })
}

test "a variant is refused if its diet swaps or omits the dish itself" with scenarios {
  book = """
    group K-5
    ingredient beef
      allergens none
    ingredient beans
      allergens none
    diet vegetarian
      swap Beef stew = Bean stew
    diet light
      omit BEEF STEW
    dish Beef stew
      use 1 kg beef
      serve K-5 = 100 g
      offer vegetarian
      offer light
      offer same
    recipe Bean stew
      use 1 kg beans
    ingredient rice
      allergens none
    dish Bowl
      use 3 kg Beef stew
      use 1 kg rice
      serve K-5 = 200 g
      offer vegetarian
      offer light
    diet same
      swap Beef stew = beef  stew
    """
  with_book(book, () => {
    expect run_command("book.txt") == CommandResult {
      exit_code: 1,
      stdout: header + """
        Beef stew,K-5,100.0,none,beef,100.0
        Beef stew (same),K-5,100.0,none,beef,100.0
        Bowl,K-5,200.0,none,beef,150.0
        Bowl,K-5,200.0,none,rice,50.0
        Bowl (vegetarian),K-5,200.0,none,beans,150.0
        Bowl (vegetarian),K-5,200.0,none,rice,50.0
        Bowl (light),K-5,200.0,none,rice,200.0

        """,
      stderr: """
        book.txt:13: ruled out: diet "vegetarian" swaps or omits "Beef stew" itself
        book.txt:13: refused: "Beef stew (vegetarian)", for what's wrong in diet "vegetarian"
        book.txt:14: ruled out: diet "light" swaps or omits "Beef stew" itself
        book.txt:14: refused: "Beef stew (light)", for what's wrong in diet "light"
        portions: wrote 5 records, and refused 2 dishes

        """,
    }
  })
}

test "swapping a thing for itself in other capitals doesn't repeat its fault" with scenarios {
  book = """
    group K-5
    ingredient oil
      allergens none
    diet same
      swap oil = Oil
    dish Dip
      use 1 l oil
      serve K-5 = 10 g
      offer same
    """
  with_book(book, () => {
    expect run_command("book.txt") == CommandResult {
      exit_code: 1,
      stdout: header,
      stderr: """
        book.txt:7: missing conversion: "oil" has no measure to weigh 1 l by
        book.txt:6: refused: "Dip", for what's wrong in its own lines
        book.txt:9: refused: "Dip (same)", for what's wrong in its own lines
        portions: wrote 0 records, and refused 2 dishes

        """,
    }
  })
}

// ## What's discarded
test "a recipe that only discards things is a mistake" with scenarios {
  book = """
    group K-5
    ingredient rice
      allergens none
    ingredient water
      allergens none
    recipe rinse
      use-discarded 2 l water
    dish Boiled rice
      use 1 kg rice
      serve K-5 = 100 g
    """
  with_book(book, () => {
    expect run_command("book.txt") == CommandResult {
      exit_code: 2,
      stderr: """
        book.txt:6: mistake: "rinse" needs a `use` line
        portions: nothing was written, since the book has 1 mistake

        """,
    }
  })
}

test "drained water has no row, and is a lost step" with scenarios {
  book = """
    group K-5
    allergen wheat
    ingredient pasta
      allergens wheat
    ingredient water
      allergens none
    dish Boiled pasta
      use 1 kg pasta
      use-discarded 10 l water; boiling
      cooking-yield 2.3 kg
      serve K-5 = 100 g
    """
  with_book(book, () => {
    expect run_command("book.txt") == CommandResult {
      exit_code: 0,
      stdout: header + "Boiled pasta,K-5,100.0,wheat,pasta,43.5\n",
      stderr: """
        book.txt:9: lost step: "Boiled pasta": water: boiling
        book.txt:9: lost step: "Boiled pasta": water: discarded
        portions: wrote 1 record, and refused 0 dishes

        """,
    }
  })
}

test "a batch that's measured by the scoop leaves out what's drained" with scenarios {
  book = """
    group K-5, 6-8
    allergen milk
    ingredient potato
      allergens none
      trim-yield 80%
    ingredient butter
      allergens milk
    ingredient water
      allergens none
    dish Mash
      use-discarded 5 kg water; salted
      use 2 kg potato
      use 200 g butter
      cooking-yield 90%
      measure 20 scoop = batch
      serve K-5 = 1 scoop
      serve 6-8 = 1 1/2 scoop
    """
  with_book(book, () => {
    expect run_command("book.txt") == CommandResult {
      exit_code: 0,
      stdout: header + """
        Mash,K-5,99.0,milk,potato,125.0
        Mash,K-5,99.0,milk,butter,10.0
        Mash,6-8,148.5,milk,potato,187.5
        Mash,6-8,148.5,milk,butter,15.0

        """,
      stderr: """
        book.txt:11: lost step: "Mash": water: salted
        book.txt:11: lost step: "Mash": water: discarded
        portions: wrote 2 records, and refused 0 dishes

        """,
    }
  })
}

test "what's strained from a stock adds nothing to a soup" with scenarios {
  book = """
    group K-5
    ingredient water
      allergens none
      measure 1 l = 1 kg
    ingredient chicken bones
      allergens none
    ingredient onion
      allergens none
      trim-yield 88%
    ingredient bay leaf
      allergens none
    ingredient rice
      allergens none
    recipe stock
      use 4 l water
      use-discarded 2 kg chicken bones
      use-discarded 500 g onion
      use-discarded 3 each bay leaf
      cooking-yield 75%
    dish Soup
      use 1.5 kg stock
      use 440 g onion
      use 60 g rice
      serve K-5 = 200 g
    """
  with_book(book, () => {
    expect run_command("book.txt") == CommandResult {
      exit_code: 0,
      stdout: header + """
        Soup,K-5,200.0,none,water,200.0
        Soup,K-5,200.0,none,onion,50.0
        Soup,K-5,200.0,none,rice,6.0

        """,
      stderr: """
        book.txt:16: lost step: "Soup", in "stock": chicken bones: discarded
        book.txt:17: lost step: "Soup", in "stock": onion: discarded
        book.txt:18: lost step: "Soup", in "stock": bay leaf: discarded
        portions: wrote 1 record, and refused 0 dishes

        """,
    }
  })
}

test "what's discarded is never too small, and makes no yield unlikely" with scenarios {
  book = """
    group K-5
    ingredient lentils
      allergens none
    ingredient water
      allergens none
    ingredient bay leaf
      allergens none
    dish Stewed lentils
      use 400 g lentils
      use-discarded 40 kg water
      use-discarded 200 mg bay leaf
      cooking-yield 1 kg
      serve K-5 = 50 g
    """
  with_book(book, () => {
    expect run_command("book.txt") == CommandResult {
      exit_code: 0,
      stdout: header + "Stewed lentils,K-5,50.0,none,lentils,20.0\n",
      stderr: """
        book.txt:10: lost step: "Stewed lentils": water: discarded
        book.txt:11: lost step: "Stewed lentils": bay leaf: discarded
        portions: wrote 1 record, and refused 0 dishes

        """,
    }
  })
}

test "discarding an unknown name or a recipe is a fault" with scenarios {
  book = """
    group K-5
    ingredient rice
      allergens none
    ingredient water
      allergens none
    recipe brine
      use 1 kg water
    dish Pilaf
      use 1 kg rice
      use-discarded 2 l watr
      serve K-5 = 100 g
    dish Salty rice
      use 1 kg rice
      use-discarded 500 g brine
      serve K-5 = 100 g
    dish Boiled rice
      use-untrimmed 1 kg rice
      use-discarded 2 l water
      cooking-yield 250%
      serve K-5 = 100 g
    """
  with_book(book, () => {
    expect run_command("book.txt") == CommandResult {
      exit_code: 1,
      stdout: header + "Boiled rice,K-5,100.0,none,rice,40.0\n",
      stderr: """
        book.txt:18: lost step: "Boiled rice": water: discarded
        book.txt:10: unknown name: there's no ingredient or recipe "watr"
        book.txt:14: not discarded: "brine" is a recipe, so write `use`
        book.txt:8: refused: "Pilaf", for what's wrong in its own lines
        book.txt:12: refused: "Salty rice", for what's wrong in its own lines
        portions: wrote 1 record, and refused 2 dishes

        """,
    }
  })
}

test "a diet swaps or omits a discarded line, with its lost step" with scenarios {
  book = """
    group K-5
    ingredient beans
      allergens none
    ingredient ham
      allergens none
    ingredient ham bone
      allergens none
    ingredient onion
      allergens none
    ingredient leek
      allergens none
      trim-yield 50%
    dish Baked beans
      use 1 kg beans
      use 250 g ham
      use 250 g onion
      use-discarded 1 each ham bone
      use-discarded 2 each onion
      cooking-yield 3 kg
      serve K-5 = 150 g
      offer plain
    diet plain
      omit ham
      omit ham bone
      swap onion = leek
    """
  with_book(book, () => {
    expect run_command("book.txt") == CommandResult {
      exit_code: 0,
      stdout: header + """
        Baked beans,K-5,150.0,none,beans,50.0
        Baked beans,K-5,150.0,none,ham,12.5
        Baked beans,K-5,150.0,none,onion,12.5
        Baked beans (plain),K-5,150.0,none,beans,60.0
        Baked beans (plain),K-5,150.0,none,leek,30.0

        """,
      stderr: """
        book.txt:17: lost step: "Baked beans": ham bone: discarded
        book.txt:18: lost step: "Baked beans": onion: discarded
        book.txt:18: lost step: "Baked beans (plain)": leek: discarded
        portions: wrote 2 records, and refused 0 dishes

        """,
    }
  })
}

test "a recipe that's left with only discarded lines has nothing to use" with scenarios {
  book = """
    group K-5
    ingredient sausage
      allergens none
    ingredient water
      allergens none
    ingredient potato
      allergens none
    recipe boiled sausage
      use 1 kg sausage
      use-discarded 3 l water
      cooking-yield 90%
    dish Hash
      use 900 g boiled sausage
      use 900 g potato
      serve K-5 = 180 g
      offer meat-free
    diet meat-free
      omit sausage
    """
  with_book(book, () => {
    expect run_command("book.txt") == CommandResult {
      exit_code: 1,
      stdout: header + """
        Hash,K-5,180.0,none,sausage,100.0
        Hash,K-5,180.0,none,potato,90.0

        """,
      stderr: """
        book.txt:10: lost step: "Hash", in "boiled sausage": water: discarded
        book.txt:8: nothing to use: "boiled sausage" has every `use` line omitted (diet "meat-free")
        book.txt:16: refused: "Hash (meat-free)", for what's wrong in "boiled sausage"
        portions: wrote 1 record, and refused 1 dish

        """,
    }
  })
}

fn fries(amount: Str) -> Text {
  """
    group K-5
    allergen peanuts
    ingredient potato
      allergens none
    ingredient oil
      allergens none
    ingredient peanut oil
      allergens peanuts
    diet peanut-free
      without peanuts
    dish Fries
      use 1 kg potato
      use-discarded {amount} peanut oil; for frying
      serve K-5 = 100 g
      offer peanut-free

    """
}

test "a discarded line that has lost its unit is a mistake" with scenarios {
  with_book(fries("5"), () => {
    expect run_command("book.txt") == CommandResult {
      exit_code: 2,
      stderr: """
        book.txt:13: mistake: expected a unit before "peanut oil"
        portions: nothing was written, since the book has 1 mistake

        """,
    }
  })
}

test "a lost unit is found by the names in a later file too" with scenarios {
  book = """
    dish Soup
      use 1 kg stock
      use-discarded 1 1/2 FISH   Stock
      use-discarded 2 bay leaf
      use-discarded 2 each bay leaf
      serve K-5 = 100 g
    """
  later = """
    group K-5
    allergen fish
    ingredient stock
      allergens none
    ingredient cod
      allergens fish
    ingredient bay leaf
      allergens none
    recipe fish stock
      use 1 kg cod
    """
  with_files([("book.txt", book), ("later.txt", later)], () => {
    expect run_command("book.txt later.txt") == CommandResult {
      exit_code: 2,
      stderr: """
        book.txt:3: mistake: expected a unit before "FISH Stock"
        book.txt:4: mistake: expected a unit before "bay leaf"
        portions: nothing was written, since the book has 2 mistakes

        """,
    }
  })
}

test "any unit will do on a discarded line, and a `use` line needs a measure" with scenarios {
  crisps = "dish Crisps\n  use 1 kg potato\n  use 5 peanut oil\n  serve K-5 = 30 g\n"
  with_book(fries("5 jug") + crisps, () => {
    result = run_command("book.txt")
    expect result.exit_code == 1
    expect result.stdout == header + "Fries,K-5,100.0,peanuts,potato,100.0\n"
    expect result.stderr.ends_with("wrote 1 record, and refused 2 dishes\n")
  })
}

// ## What --out may replace
const bowl = """
  group K-5
  ingredient rice
    allergens none
  dish Bowl
    use 1 kg rice
    serve K-5 = 100 g

  """

const bowl_records = "{header}Bowl,K-5,100.0,none,rice,100.0\n"

const not_records = CommandResult {
  exit_code: 2,
  stderr: "portions: --out would replace a file that isn't records\n",
}

test "the records don't replace recipes that weren't given as the book" with scenarios {
  slices = "dish Apple slices\n  use 1 kg apple\n  serve K-5 = 60 g\n"
  with_book("ingredient apple\n  allergens none\n  trim-yield 80%\n{bowl}", () => {
    write_file("apple.txt", slices)
    expect run_command("-o apple.txt book.txt") == not_records
    expect read_file("apple.txt") == slices
    expect run_command("apple.txt book.txt") == CommandResult {
      exit_code: 0,
      stdout: "{header}Apple slices,K-5,60.0,none,apple,75.0\nBowl,K-5,100.0,none,rice,100.0\n",
      stderr: "portions: wrote 2 records, and refused 0 dishes\n",
    }
  })
}

fn is_empty_or_records(contents: [u8]) -> Bool {
  text = contents.utf8_lossy().replace("\r\n", "\n")
  text.is_empty() or "{text.trim_prefix("\u{feff}")}\n".starts_with(header)
}

// Makes the changes to files on the machine that runs the command.
fn on_disk(change: fn() fails io.Error) {
  main_host().run_function(() => change() catch e { panic("{e}") })
}

// The step would give a note, if the report were written before a refusal.
fn check_saving_over(contents: [u8]) {
  with_book("{bowl}  step Boil.", () => {
    write_file("out", contents)
    on_disk(() => file_details.make_symlink("out", "link"))
    result = run_command("book.txt -o {each("out", "link")}")
    if is_empty_or_records(contents) {
      expect result.exit_code == 0 and read_file("out") == bowl_records
    } else {
      expect result == not_records and read_file_bytes("out") == copy contents
    }
  })
}

test "a file is replaced just if it's empty or its first line is the header" with scenarios {
  start = each("", "\u{feff}", "\u{feff}\u{feff}", "\n")
  line = each("", header.trim(), header[..header.size - 2])
  ending = each("", "\n", "\r\n", "\r", "\rOld", ",cost\n", "\r\nOld,K-5,1.0,none,rice,1.0\r\n")
  check_saving_over("{start}{line}{ending}")
}

test "the same goes for records with any part changed" (at: u8, cut: u8, insert: List<u8>)
    with scenarios {
  records = bowl_records.bytes
  start = Int(at) % records.size
  check_saving_over(concat([records[..start], insert, records[min(start + cut, records.size)..]]))
}

test "a file that can't be read is replaced only if it's empty" with scenarios {
  contents = each("", header, bowl)
  with_book(bowl, () => {
    write_file("out", contents)
    on_disk(() => file_details.chmod("out", 0o200))
    result = run_command("book.txt -o out")
    if contents.is_empty() {
      expect result.exit_code == 0 and read_file("out") == bowl_records
    } else {
      expect result == not_records and read_file("out") == contents
    }
  })
}

test "a new file is made, and a folder is still a failure to write" with scenarios {
  with_book(bowl, () => {
    on_disk(() => io.make_folders("folder"))
    expect run_command("book.txt -o folder").exit_code == 3
    expect run_command("book.txt -o folder/new").exit_code == 0
    expect read_file("folder/new") == bowl_records
  })
}
