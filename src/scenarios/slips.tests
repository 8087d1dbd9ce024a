// What the command makes of slips in a book.
import server/scenarios { CommandResult, run_command }
import /src/main { header, no_dish, small_pantry, with_files }

test "a recipe whose first line is commented out doesn't join the one above" with scenarios {
  book = """
    dish Plain rice
      use 1 kg rice
      serve K-5 = 100 g

    # recipe satay sauce
      use 1 kg satay paste
    """
  with_files([("pantry.txt", small_pantry), ("book.txt", book)], () => {
    expect run_command("pantry.txt book.txt") == CommandResult {
      exit_code: 2,
      stderr: """
        book.txt:6: mistake: this line follows a comment at the margin, which ends an entry; a comment inside an entry has to be indented
        portions: nothing was written, since the book has 1 mistake

        """,
    }
  })
}

test "indented comments and blank lines end nothing" with scenarios {
  book = """
    dish Plain rice
      use 1 kg rice
      # use 50 g butter

      step Steam it with the eggplant, and no buttermilk.
      serve K-5 = 100 g
    # recipe satay sauce
    #   use 1 kg satay paste
      # Not this term.
    dish Buttered rice
      use 900 g rice
      use 100 g butter; melted
      step Stir in the butter, and no more milk.
      serve K-5 = 100 g
    """
  with_files([("pantry.txt", small_pantry), ("book.txt", book)], () => {
    result = run_command("pantry.txt book.txt")
    expect result.exit_code == 0
    expect result.stderr.ends_with("wrote 2 records, and refused 0 dishes\n")
    expect result.stdout == header + """
      Plain rice,K-5,100.0,none,rice,100.0
      Buttered rice,K-5,100.0,milk,rice,90.0
      Buttered rice,K-5,100.0,milk,butter,10.0

      """
  })
}

test "warns of an allergen that's named only in a step, or after a semicolon" with scenarios {
  book = """
    dish Pilaf
      use 1 kg rice
      use 1 kg onion; fried in butter
      step Top with peanuts.
      serve K-5 = 100 g
    """
  with_files([("pantry.txt", small_pantry), ("book.txt", book)], () => {
    expect run_command("pantry.txt book.txt") == CommandResult {
      exit_code: 0,
      stdout: header + "Pilaf,K-5,100.0,none,onion,62.5\nPilaf,K-5,100.0,none,rice,50.0\n",
      stderr: """
        book.txt:3: lost step: "Pilaf": onion: fried in butter
        book.txt:4: lost step: "Pilaf": Top with peanuts.
        book.txt:3: unlisted allergen: "Pilaf" may have milk
        book.txt:4: unlisted allergen: "Pilaf" may have peanuts
        portions: wrote 1 record, and refused 0 dishes, with 2 warnings

        """,
    }
  })
}

test "warns once for each written dish, line and allergen that it doesn't list" with scenarios {
  book = """
    recipe base
      use 1 kg rice
      step Add BUTTER or milk, Satay  Paste and tree nuts.
    dish Pilaf
      use 1 kg base
      serve K-5 = 100 g
    dish Buttered pilaf
      use 3 kg base
      use 1 kg butter
      serve K-5 = 100 g
    dish Onion pilaf
      use 1 kg base
      use 2 each onion
      serve K-5 = 100 g
    """
  with_files([("pantry.txt", small_pantry), ("book.txt", book)], () => {
    result = run_command("pantry.txt book.txt")
    expect result.exit_code == 1
    expect result.stdout == header + """
      Pilaf,K-5,100.0,none,rice,100.0
      Buttered pilaf,K-5,100.0,milk,rice,75.0
      Buttered pilaf,K-5,100.0,milk,butter,25.0

      """
    expect result.stderr.lines().filter(line => line.contains("unlisted allergen")) == [
      `book.txt:3: unlisted allergen: "Pilaf" may have milk`,
      `book.txt:3: unlisted allergen: "Pilaf" may have peanuts`,
      `book.txt:3: unlisted allergen: "Pilaf" may have tree nuts`,
      `book.txt:3: unlisted allergen: "Buttered pilaf" may have peanuts`,
      `book.txt:3: unlisted allergen: "Buttered pilaf" may have tree nuts`,
    ]
    expect result.stderr.ends_with("wrote 2 records, and refused 1 dish, with 5 warnings\n")
  })
}

test "warns once of an unlikely yield, however many dishes use its recipe" with scenarios {
  book = """
    recipe ghee
      use 10 kg butter
      cooking-yield 9.5 g
    dish Ghee cup
      use 1 kg ghee
      serve K-5 = 95 g
    dish Ghee rice
      use 10 g ghee
      use 940 g rice
      serve K-5 = 95 g
    """
  with_files([("pantry.txt", small_pantry), ("book.txt", book)], () => {
    expect run_command("pantry.txt book.txt") == CommandResult {
      exit_code: 0,
      stdout: header + """
        Ghee cup,K-5,95.0,milk,butter,100000.0
        Ghee rice,K-5,95.0,milk,butter,1052.6
        Ghee rice,K-5,95.0,milk,rice,94.0

        """,
      stderr: """
        book.txt:3: unlikely yield: "ghee" finishes at under 10% of what goes into it
        portions: wrote 2 records, and refused 0 dishes, with 1 warning

        """,
    }
  })
}

test "a yield of just 10% or 1000% passes, and so does one that no dish uses" with scenarios {
  book = """
    recipe unused
      use 1 kg rice
      cooking-yield 1%
    dish Onion crisps
      use-untrimmed 1 kg onion
      cooking-yield 80 g
      serve K-5 = 8 g
    dish Congee
      use 1 kg rice
      cooking-yield 1000%
      serve K-5 = 200 g
    dish Thin congee
      use 1 kg rice
      cooking-yield 10.01 kg
      serve K-5 = 200 g
    """
  with_files([("pantry.txt", small_pantry), ("book.txt", book)], () => {
    expect run_command("pantry.txt book.txt") == CommandResult {
      exit_code: 0,
      stdout: header + """
        Onion crisps,K-5,8.0,none,onion,100.0
        Congee,K-5,200.0,none,rice,20.0
        Thin congee,K-5,200.0,none,rice,20.0

        """,
      stderr: """
        book.txt:14: unlikely yield: "Thin congee" finishes at over 1000% of what goes into it
        portions: wrote 3 records, and refused 0 dishes, with 1 warning

        """,
    }
  })
}

test "a book whose one dish can't be read isn't said to have none" with scenarios {
  book = "dsh Rice\n  use 1 kg rice\n  serve K-5 = 100 g"
  with_files([("pantry.txt", small_pantry), ("book.txt", book)], () => {
    expect run_command("pantry.txt book.txt").stderr.ends_with("since the book has 1 mistake\n")
  })
}

test "recipes alone aren't a dish, whether or not they have faults" with scenarios {
  book = "recipe stock\n  use 1 kg {each("rice", "stock")}"
  with_files([("pantry.txt", small_pantry), ("book.txt", book)], () => {
    expect run_command("pantry.txt book.txt") == no_dish
  })
}

test "a tiny amount that rounds up to the next place still has two digits" with scenarios {
  book = "dish Side\n  use 99.99004 g rice\n  use 9.96 mg butter\n  serve K-5 = 100 g\n"
  with_files([("pantry.txt", small_pantry), ("book.txt", book)], () => {
    expect run_command("pantry.txt book.txt") == CommandResult {
      exit_code: 0,
      stdout: header + "Side,K-5,100.0,milk,rice,100.0\nSide,K-5,100.0,milk,butter,0.0\n",
      stderr: """
        book.txt:1: too small to display: "Side" for K-5 has 0.010 g of "butter"
        portions: wrote 1 record, and refused 0 dishes

        """,
    }
  })
}
