// What the command makes of `use-discarded` lines.
import server/scenarios { CommandResult, run_command }
import /src/main { header, with_book, with_files }

test "a recipe that only discards things is a mistake" with scenarios {
  book = """
    group K-5
    ingredient rice
      allergens none
    ingredient water
      allergens none
    recipe rinse
      use-discarded 2 l water
    dish Boiled rice
      use 1 kg rice
      serve K-5 = 100 g
    """
  with_book(book, () => {
    expect run_command("book.txt") == CommandResult {
      exit_code: 2,
      stderr: """
        book.txt:6: mistake: "rinse" needs a `use` line
        portions: nothing was written, since the book has 1 mistake

        """,
    }
  })
}

test "drained water has no row, and is a lost step" with scenarios {
  book = """
    group K-5
    allergen wheat
    ingredient pasta
      allergens wheat
    ingredient water
      allergens none
    dish Boiled pasta
      use 1 kg pasta
      use-discarded 10 l water; boiling
      cooking-yield 2.3 kg
      serve K-5 = 100 g
    """
  with_book(book, () => {
    expect run_command("book.txt") == CommandResult {
      exit_code: 0,
      stdout: header + "Boiled pasta,K-5,100.0,wheat,pasta,43.5\n",
      stderr: """
        book.txt:9: lost step: "Boiled pasta": water: boiling
        book.txt:9: lost step: "Boiled pasta": water: discarded
        portions: wrote 1 record, and refused 0 dishes

        """,
    }
  })
}

test "a batch that's measured by the scoop leaves out what's drained" with scenarios {
  book = """
    group K-5, 6-8
    allergen milk
    ingredient potato
      allergens none
      trim-yield 80%
    ingredient butter
      allergens milk
    ingredient water
      allergens none
    dish Mash
      use-discarded 5 kg water; salted
      use 2 kg potato
      use 200 g butter
      cooking-yield 90%
      measure 20 scoop = batch
      serve K-5 = 1 scoop
      serve 6-8 = 1 1/2 scoop
    """
  with_book(book, () => {
    expect run_command("book.txt") == CommandResult {
      exit_code: 0,
      stdout: header + """
        Mash,K-5,99.0,milk,potato,125.0
        Mash,K-5,99.0,milk,butter,10.0
        Mash,6-8,148.5,milk,potato,187.5
        Mash,6-8,148.5,milk,butter,15.0

        """,
      stderr: """
        book.txt:11: lost step: "Mash": water: salted
        book.txt:11: lost step: "Mash": water: discarded
        portions: wrote 2 records, and refused 0 dishes

        """,
    }
  })
}

test "what's strained from a stock adds nothing to a soup" with scenarios {
  book = """
    group K-5
    ingredient water
      allergens none
      measure 1 l = 1 kg
    ingredient chicken bones
      allergens none
    ingredient onion
      allergens none
      trim-yield 88%
    ingredient bay leaf
      allergens none
    ingredient rice
      allergens none
    recipe stock
      use 4 l water
      use-discarded 2 kg chicken bones
      use-discarded 500 g onion
      use-discarded 3 each bay leaf
      cooking-yield 75%
    dish Soup
      use 1.5 kg stock
      use 440 g onion
      use 60 g rice
      serve K-5 = 200 g
    """
  with_book(book, () => {
    expect run_command("book.txt") == CommandResult {
      exit_code: 0,
      stdout: header + """
        Soup,K-5,200.0,none,water,200.0
        Soup,K-5,200.0,none,onion,50.0
        Soup,K-5,200.0,none,rice,6.0

        """,
      stderr: """
        book.txt:16: lost step: "Soup", in "stock": chicken bones: discarded
        book.txt:17: lost step: "Soup", in "stock": onion: discarded
        book.txt:18: lost step: "Soup", in "stock": bay leaf: discarded
        portions: wrote 1 record, and refused 0 dishes

        """,
    }
  })
}

test "what's discarded is never too small, and makes no yield unlikely" with scenarios {
  book = """
    group K-5
    ingredient lentils
      allergens none
    ingredient water
      allergens none
    ingredient bay leaf
      allergens none
    dish Stewed lentils
      use 400 g lentils
      use-discarded 40 kg water
      use-discarded 200 mg bay leaf
      cooking-yield 1 kg
      serve K-5 = 50 g
    """
  with_book(book, () => {
    expect run_command("book.txt") == CommandResult {
      exit_code: 0,
      stdout: header + "Stewed lentils,K-5,50.0,none,lentils,20.0\n",
      stderr: """
        book.txt:10: lost step: "Stewed lentils": water: discarded
        book.txt:11: lost step: "Stewed lentils": bay leaf: discarded
        portions: wrote 1 record, and refused 0 dishes

        """,
    }
  })
}

test "discarding an unknown name or a recipe is a fault" with scenarios {
  book = """
    group K-5
    ingredient rice
      allergens none
    ingredient water
      allergens none
    recipe brine
      use 1 kg water
    dish Pilaf
      use 1 kg rice
      use-discarded 2 l watr
      serve K-5 = 100 g
    dish Salty rice
      use 1 kg rice
      use-discarded 500 g brine
      serve K-5 = 100 g
    dish Boiled rice
      use-untrimmed 1 kg rice
      use-discarded 2 l water
      cooking-yield 250%
      serve K-5 = 100 g
    """
  with_book(book, () => {
    expect run_command("book.txt") == CommandResult {
      exit_code: 1,
      stdout: header + "Boiled rice,K-5,100.0,none,rice,40.0\n",
      stderr: """
        book.txt:18: lost step: "Boiled rice": water: discarded
        book.txt:10: unknown name: there's no ingredient or recipe "watr"
        book.txt:14: not discarded: "brine" is a recipe, so write `use`
        book.txt:8: refused: "Pilaf", for what's wrong in its own lines
        book.txt:12: refused: "Salty rice", for what's wrong in its own lines
        portions: wrote 1 record, and refused 2 dishes

        """,
    }
  })
}

test "a diet swaps or omits a discarded line, with its lost step" with scenarios {
  book = """
    group K-5
    ingredient beans
      allergens none
    ingredient ham
      allergens none
    ingredient ham bone
      allergens none
    ingredient onion
      allergens none
    ingredient leek
      allergens none
      trim-yield 50%
    dish Baked beans
      use 1 kg beans
      use 250 g ham
      use 250 g onion
      use-discarded 1 each ham bone
      use-discarded 2 each onion
      cooking-yield 3 kg
      serve K-5 = 150 g
      offer plain
    diet plain
      omit ham
      omit ham bone
      swap onion = leek
    """
  with_book(book, () => {
    expect run_command("book.txt") == CommandResult {
      exit_code: 0,
      stdout: header + """
        Baked beans,K-5,150.0,none,beans,50.0
        Baked beans,K-5,150.0,none,ham,12.5
        Baked beans,K-5,150.0,none,onion,12.5
        Baked beans (plain),K-5,150.0,none,beans,60.0
        Baked beans (plain),K-5,150.0,none,leek,30.0

        """,
      stderr: """
        book.txt:17: lost step: "Baked beans": ham bone: discarded
        book.txt:18: lost step: "Baked beans": onion: discarded
        book.txt:18: lost step: "Baked beans (plain)": leek: discarded
        portions: wrote 2 records, and refused 0 dishes

        """,
    }
  })
}

test "a recipe that's left with only discarded lines has nothing to use" with scenarios {
  book = """
    group K-5
    ingredient sausage
      allergens none
    ingredient water
      allergens none
    ingredient potato
      allergens none
    recipe boiled sausage
      use 1 kg sausage
      use-discarded 3 l water
      cooking-yield 90%
    dish Hash
      use 900 g boiled sausage
      use 900 g potato
      serve K-5 = 180 g
      offer meat-free
    diet meat-free
      omit sausage
    """
  with_book(book, () => {
    expect run_command("book.txt") == CommandResult {
      exit_code: 1,
      stdout: header + """
        Hash,K-5,180.0,none,sausage,100.0
        Hash,K-5,180.0,none,potato,90.0

        """,
      stderr: """
        book.txt:10: lost step: "Hash", in "boiled sausage": water: discarded
        book.txt:8: nothing to use: "boiled sausage" has every `use` line omitted (diet "meat-free")
        book.txt:16: refused: "Hash (meat-free)", for what's wrong in "boiled sausage"
        portions: wrote 1 record, and refused 1 dish

        """,
    }
  })
}

fn fries(amount: Str) -> Text {
  """
    group K-5
    allergen peanuts
    ingredient potato
      allergens none
    ingredient oil
      allergens none
    ingredient peanut oil
      allergens peanuts
    diet peanut-free
      without peanuts
    dish Fries
      use 1 kg potato
      use-discarded {amount} peanut oil; for frying
      serve K-5 = 100 g
      offer peanut-free

    """
}

test "a discarded line that has lost its unit is a mistake" with scenarios {
  with_book(fries("5"), () => {
    expect run_command("book.txt") == CommandResult {
      exit_code: 2,
      stderr: """
        book.txt:13: mistake: expected a unit before "peanut oil"
        portions: nothing was written, since the book has 1 mistake

        """,
    }
  })
}

test "a lost unit is found by the names in a later file too" with scenarios {
  book = """
    dish Soup
      use 1 kg stock
      use-discarded 1 1/2 FISH   Stock
      use-discarded 2 bay leaf
      use-discarded 2 each bay leaf
      serve K-5 = 100 g
    """
  later = """
    group K-5
    allergen fish
    ingredient stock
      allergens none
    ingredient cod
      allergens fish
    ingredient bay leaf
      allergens none
    recipe fish stock
      use 1 kg cod
    """
  with_files([("book.txt", book), ("later.txt", later)], () => {
    expect run_command("book.txt later.txt") == CommandResult {
      exit_code: 2,
      stderr: """
        book.txt:3: mistake: expected a unit before "FISH Stock"
        book.txt:4: mistake: expected a unit before "bay leaf"
        portions: nothing was written, since the book has 2 mistakes

        """,
    }
  })
}

test "any unit will do on a discarded line, and a `use` line needs a measure" with scenarios {
  crisps = "dish Crisps\n  use 1 kg potato\n  use 5 peanut oil\n  serve K-5 = 30 g\n"
  with_book(fries("5 jug") + crisps, () => {
    result = run_command("book.txt")
    expect result.exit_code == 1
    expect result.stdout == header + "Fries,K-5,100.0,peanuts,potato,100.0\n"
    expect result.stderr.ends_with("wrote 1 record, and refused 2 dishes\n")
  })
}

test "a swap on a discarded line can close a cycle in a recipe with nothing to use" with scenarios {
  book = """
    group K-5
    ingredient ham
      allergens none
    ingredient bay leaf
      allergens none
    recipe broth
      use 1 kg ham
      use-discarded 2 each bay leaf
    dish Soup
      use 1 kg broth
      serve K-5 = 100 g
      offer plain
    diet plain
      omit ham
      swap bay leaf = broth
    """
  with_book(book, () => {
    expect run_command("book.txt") == CommandResult {
      exit_code: 1,
      stdout: header + """
        Soup,K-5,100.0,none,ham,100.0

        """,
      stderr: """
        book.txt:8: lost step: "Soup", in "broth": bay leaf: discarded
        book.txt:8: cycle: "broth" contains itself, by using "broth" (diet "plain")
        book.txt:8: not discarded: "broth" is a recipe, so write `use` (diet "plain")
        book.txt:6: nothing to use: "broth" has every `use` line omitted (diet "plain")
        book.txt:12: refused: "Soup (plain)", for what's wrong in "broth"
        portions: wrote 1 record, and refused 1 dish

        """,
    }
  })
}

test "a lost unit is found before a name that starts with a digit" with scenarios {
  book = """
    group K-5
    allergen wheat
    ingredient 00 flour
      allergens wheat
    dish Noodles
      use 1 1/2 kg 00 flour
      use 2 00 flour
      use-discarded 1 1/2 00 flour; for dusting
      use-discarded 1 1/2 cup 00 flour
      serve K-5 = 100 g
    """
  with_book(book, () => {
    expect run_command("book.txt") == CommandResult {
      exit_code: 2,
      stderr: """
        book.txt:7: mistake: expected an amount above zero, a unit and a name, as in `2 kg onion`
        book.txt:8: mistake: expected a unit before "00 flour"
        portions: nothing was written, since the book has 2 mistakes

        """,
    }
  })
}
