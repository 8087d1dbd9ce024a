// These tests run the real main on a simulated machine. So do those in scenarios/, which has a file
// for each feature, and shares the helpers here.
import server/scenarios { CommandResult, run_command }
import ./model { Model, in_model_order }

pub const pantry: Str = embed "../examples/pantry.txt"
pub const pie: Str = embed "../examples/pie.txt"

pub const small_pantry = """
  group K-5
  allergen milk, peanuts, egg, tree nuts
  ingredient rice
    allergens none
  ingredient butter
    allergens milk
  ingredient satay paste
    allergens peanuts
  ingredient onion
    allergens none
    trim-yield 80%

  """

pub const header = "dish,age_group,serving_g,allergens,ingredient,purchased_g\n"

pub const onions =
  "dish Onions, \"melted\"\n use 1 kg onion\n serve K-5 = 44 g\n serve 6-8 = 50 g\n"

pub const no_dish = CommandResult {
  exit_code: 2,
  stderr: "portions: nothing was written, since the book has no dish\n",
}

// Runs the scene on a machine that has just these files, each a name and its text.
pub fn with_files(files: [(Str, Str)], scene: fn()) {
  scenarios.run(main, autostart: false, files: files.map(x => (x.0, x.1.bytes)), scene)
}

pub fn with_book(book: Str, scene: fn()) { with_files([("book.txt", book)], scene) }

const readme: Str = embed "../README.md"
const pilaf: Str = embed "../examples/pilaf.txt"

// Whether this is the whole of one of README.md's indented blocks.
fn is_in_readme(text: Str) -> Bool {
  block = text.lines().map(line => if line.is_empty() { "" } else { "    {line}" }).join("\n")
  readme.contains("\n\n{block}\n\n")
}

test "the first book in README.md runs as it's shown" with scenarios {
  with_files([("examples/pilaf.txt", pilaf)], () => {
    result = run_command("examples/pilaf.txt")
    expect result.exit_code == 0
    expect is_in_readme(pilaf) and is_in_readme(result.stdout) and is_in_readme(result.stderr)
  })
}

test "flattens a sauce inside a filling inside a pie, and again without milk" with scenarios {
  with_files([("pantry", pantry), ("recipes", pie)], () => {
    result = run_command("pantry recipes")
    expect result.exit_code == 0
    expect result.stderr == """
      recipes:20: lost step: "Chicken pie": Bake at 200 °C for 40 minutes.
      recipes:12: lost step: "Chicken pie", in "filling": onion: diced
      recipes:6: lost step: "Chicken pie", in "white sauce": Whisk the milk into the roux, and simmer.
      recipes:16: too small to display: "Chicken pie" for K-5 has 0.025 g of "Worcestershire sauce"
      recipes:16: too small to display: "Chicken pie" for 6-8 has 0.036 g of "Worcestershire sauce"
      recipes:20: lost step: "Chicken pie (milk-free)": Bake at 200 °C for 40 minutes.
      recipes:12: lost step: "Chicken pie (milk-free)", in "filling": onion: diced
      recipes:6: lost step: "Chicken pie (milk-free)", in "white sauce": Whisk the milk into the roux, and simmer.
      recipes:16: too small to display: "Chicken pie (milk-free)" for K-5 has 0.025 g of "Worcestershire sauce"
      recipes:16: too small to display: "Chicken pie (milk-free)" for 6-8 has 0.036 g of "Worcestershire sauce"
      recipes:6: unlisted allergen: "Chicken pie (milk-free)" may have milk
      portions: wrote 4 records, and refused 0 dishes, with 1 warning

      """
    expect result.stdout == header + """
      Chicken pie,K-5,139.4,fish;milk;wheat,chicken thigh,117.0
      Chicken pie,K-5,139.4,fish;milk;wheat,milk,36.1
      Chicken pie,K-5,139.4,fish;milk;wheat,flour,30.0
      Chicken pie,K-5,139.4,fish;milk;wheat,onion,17.5
      Chicken pie,K-5,139.4,fish;milk;wheat,butter,14.8
      Chicken pie,K-5,139.4,fish;milk;wheat,Worcestershire sauce,0.0
      Chicken pie,6-8,200.0,fish;milk;wheat,chicken thigh,167.8
      Chicken pie,6-8,200.0,fish;milk;wheat,milk,51.9
      Chicken pie,6-8,200.0,fish;milk;wheat,flour,43.0
      Chicken pie,6-8,200.0,fish;milk;wheat,onion,25.2
      Chicken pie,6-8,200.0,fish;milk;wheat,butter,21.2
      Chicken pie,6-8,200.0,fish;milk;wheat,Worcestershire sauce,0.0
      Chicken pie (milk-free),K-5,139.4,fish;soy;wheat,chicken thigh,117.2
      Chicken pie (milk-free),K-5,139.4,fish;soy;wheat,rice drink,35.9
      Chicken pie (milk-free),K-5,139.4,fish;soy;wheat,flour,30.0
      Chicken pie (milk-free),K-5,139.4,fish;soy;wheat,onion,17.6
      Chicken pie (milk-free),K-5,139.4,fish;soy;wheat,margarine,14.8
      Chicken pie (milk-free),K-5,139.4,fish;soy;wheat,Worcestershire sauce,0.0
      Chicken pie (milk-free),6-8,200.0,fish;soy;wheat,chicken thigh,168.2
      Chicken pie (milk-free),6-8,200.0,fish;soy;wheat,rice drink,51.5
      Chicken pie (milk-free),6-8,200.0,fish;soy;wheat,flour,43.0
      Chicken pie (milk-free),6-8,200.0,fish;soy;wheat,onion,25.2
      Chicken pie (milk-free),6-8,200.0,fish;soy;wheat,margarine,21.2
      Chicken pie (milk-free),6-8,200.0,fish;soy;wheat,Worcestershire sauce,0.0

      """
  })
}

test "a measure and an ounce weigh what README.md says" with scenarios {
  (line, in_pot, bought) = each(
    ("use 10 each onion", "1500.0", "onion,1704.5"),
    ("use-untrimmed 10 each onion", "1320.0", "onion,1500.0"),
    ("use 8 oz milk", "226.8", "milk,226.8"),
  )
  recipes = "dish Pot\n {line}\n measure 1 pot = batch\n serve K-5 = 1 pot"
  with_files([("pantry", pantry), ("recipes", recipes)], () => {
    rows = run_command("pantry recipes").stdout
    expect rows.starts_with("{header}Pot,K-5,{in_pot},") and rows.ends_with(",{bought}\n")
  })
}

test "a refused dish has no rows, and the exit code says so" with scenarios {
  recipes = """
    dish Mash
      use 1 cup butter
      serve K-5 = 1 g
    dish Drink
      use 1 l milk
      measure 1 l = batch
      serve K-5 = 1 cup
      serve 6-8 = 1 cup
    """
  with_files([("pantry", pantry), ("recipes", recipes)], () => {
    expect run_command("pantry recipes") == CommandResult {
      exit_code: 1,
      stdout: header + "Drink,K-5,247.2,milk,milk,247.2\nDrink,6-8,247.2,milk,milk,247.2\n",
      stderr: """
        recipes:2: missing conversion: "butter" has no measure to weigh 1 cup by
        recipes:1: refused: "Mash", for what's wrong in its own lines
        portions: wrote 2 records, and refused 1 dish

        """,
    }
  })
}

test "a name with a comma or a quote is quoted, and pounds and ounces are exact" with scenarios {
  book = """
    group K-5
    allergen wheat, milk
    ingredient pasta
      allergens wheat
    ingredient cheese, grated
      allergens milk
    dish Mac "n" cheese, baked
      use 1 lb pasta
      use 4 oz cheese, grated
      serve K-5 = 5 oz
    """
  with_book(book, () => {
    expect run_command("book.txt --places 3") == CommandResult {
      exit_code: 0,
      stdout: header + """
        "Mac ""n"" cheese, baked",K-5,141.748,milk;wheat,pasta,113.398
        "Mac ""n"" cheese, baked",K-5,141.748,milk;wheat,"cheese, grated",28.350

        """,
      stderr: """
        portions: wrote 1 record, and refused 0 dishes

        """,
    }
  })
}

test "units keep their case, and a plural is another unit" with scenarios {
  book = """
    group K-5
    unit cup = 240 ml
    unit T = 1/16 cup
    unit t = 1/3 T
    ingredient rice
      allergens none
    ingredient oil
      allergens none
      measure 1 cup = 216 g
    ingredient salt
      allergens none
      measure 1 t = 6 g
    dish Pilaf
      use 955 g rice
      use 2 T oil
      use 1 T salt
      serve K-5 = 100 g
    dish Dressing
      use 2 cups oil
      serve K-5 = 10 g
    """
  with_book(book, () => {
    expect run_command("book.txt") == CommandResult {
      exit_code: 1,
      stdout: header + """
        Pilaf,K-5,100.0,none,rice,95.5
        Pilaf,K-5,100.0,none,oil,2.7
        Pilaf,K-5,100.0,none,salt,1.8

        """,
      stderr: """
        book.txt:19: missing conversion: "oil" has no measure to weigh 2 cups by
        book.txt:18: refused: "Dressing", for what's wrong in its own lines
        portions: wrote 1 record, and refused 1 dish

        """,
    }
  })
}

test "a cycle refuses the dish that uses it, and no other" with scenarios {
  book = """
    group K-5
    ingredient rice
      allergens none
    recipe stock
      use 1 kg gravy
    recipe gravy
      use 1 kg stock
    dish Stew
      use 1 kg gravy
      use 1 kg rice
      serve K-5 = 100 g
    dish Bowl
      use 1 kg rice
      serve K-5 = 90 g
    """
  with_book(book, () => {
    expect run_command("book.txt") == CommandResult {
      exit_code: 1,
      stdout: header + """
        Bowl,K-5,90.0,none,rice,90.0

        """,
      stderr: """
        book.txt:5: cycle: "stock" contains itself, by using "gravy"
        book.txt:7: cycle: "gravy" contains itself, by using "stock"
        book.txt:8: refused: "Stew", for what's wrong in "gravy", "stock"
        portions: wrote 1 record, and refused 1 dish

        """,
    }
  })
}

test "age groups are in the book's order, equal weights go by name, and a half rounds up"
    with scenarios {
  book = """
    group K-5, 6-8, staff
    ingredient peas
      allergens none
    ingredient corn
      allergens none
    dish Side
      use 1 kg peas
      use 1 kg corn
      serve 6-8 = 45 g
      serve K-5 = 25 g
    """
  with_book(book, () => {
    expect run_command("book.txt --places 0") == CommandResult {
      exit_code: 0,
      stdout: header + """
        Side,K-5,25,none,corn,13
        Side,K-5,25,none,peas,13
        Side,6-8,45,none,corn,23
        Side,6-8,45,none,peas,23

        """,
      stderr: """
        book.txt:6: not served: "Side" has no serving for staff
        portions: wrote 2 records, and refused 0 dishes

        """,
    }
  })
}

test "says when a file can't be read or written" with scenarios {
  with_files([("pantry", pantry), ("recipes", onions)], () => {
    expect run_command("pantry x")
      == CommandResult { exit_code: 2, stderr: "portions: \"x\": no such file or folder\n" }
    expect run_command("").exit_code == 2
    expect run_command("pantry recipes -o missing/out.csv").exit_code == 3
  })
}

test "the command's output and exit code match the model's" (book: Model) with scenarios {
  model = each(book, book.mended())
  sources = model.sources()
  files = sources.map(source => (source.file[..], source.text.bytes))
  scenarios.run(main, autostart: false, files: files, () => {
    names = sources.map(source => source.file).join(" ")
    result = run_command("{names} --places {model.places}")
    if not model.has_dish() {
      expect result == no_dish
      return
    }

    expected = model.outcome()
    expect result.stdout == expected.csv
    expect result.exit_code == if expected.has_faults { 1 } else { 0 }

    report = result.stderr.lines().map(line => Text(line))
    expect in_model_order(report[..report.size - 1]) == expected.notes
    written = expected.records.with_noun("record", "records")
    refused = expected.notes.count(note => note.contains(": refused: ")).with_noun("dish", "dishes")
    warnings = expected.notes.count(
      note => note.contains(": unlisted allergen: ") or note.contains(": unlikely yield: ")
    )
    ending = if warnings == 0 { "" } else { ", with {warnings.with_noun("warning", "warnings")}" }
    expect report.last() == "portions: wrote {written}, and refused {refused}{ending}"
  })
}
