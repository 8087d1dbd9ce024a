// What --out saves, and which files it may replace.
import file_details
import io
import server/scenarios {
  CommandResult, check_all_or_nothing, main_host, read_file, read_file_bytes, run_command,
  write_file,
}
import /src/main { header, no_dish, onions, pantry, pie, small_pantry, with_book, with_files }

const old_records = "{header}Old,K-5,1.0,none,rice,1.0\n"

// ## Saving
test "saves to a file, with the places that were asked for" with scenarios {
  with_files([("pantry", pantry), ("recipes", onions), ("old.csv", old_records)], () => {
    result = run_command("recipes pantry -o old.csv --places 3")
    expect result.exit_code == 0 and result.stdout == ""
    expect read_file("old.csv")
      == header
        + `"Onions, ""melted""",K-5,44.000,none,onion,50.000`
        + "\n"
        + `"Onions, ""melted""",6-8,50.000,none,onion,56.818`
        + "\n"
  })
}

test "a mistake in the book leaves the old records alone" with scenarios {
  recipes = onions + " usee 1 g flour"
  with_files([("pantry", pantry), ("recipes", recipes), ("old.csv", old_records)], () => {
    expect run_command("pantry recipes -o old.csv") == CommandResult {
      exit_code: 2,
      stderr: """
        recipes:5: mistake: expected use, use-untrimmed, use-discarded, step, cooking-yield, measure, serve or offer
        portions: nothing was written, since the book has 1 mistake

        """,
    }

    expect read_file("old.csv") == old_records
  })
}

test "whatever fails, the saved records are the old ones or the new ones" with scenarios {
  with_files(
    [("pantry", pantry), ("recipes", onions), ("old.csv", old_records)],
    () => check_all_or_nothing("pantry recipes -o old.csv"),
  )
}

test "an empty book leaves the old records alone" with scenarios {
  with_files([("pantry.txt", small_pantry), ("book.txt", ""), ("old.csv", old_records)], () => {
    expect run_command("pantry.txt book.txt") == no_dish
    expect run_command("book.txt -o old.csv") == no_dish
    expect read_file("old.csv") == old_records
  })
}

test "wherever a book is cut off, it gives some records or leaves the old ones" with scenarios {
  lines = "{pantry}{pie}".lines().map(line => Text(line))
  kept = lines[..each(0..=lines.size)]
  book = kept.join("\n")
  with_files([("book.txt", book), ("old.csv", old_records)], () => {
    result = run_command("book.txt -o old.csv")
    saved = read_file("old.csv") else panic("the file is never removed")
    if kept.any(line => line.contains("serve K-5")) {
      expect result.exit_code == 0 and saved.starts_with("{header}Chicken pie,K-5,")
    } else {
      expect result.exit_code == 2 and saved == old_records
    }
  })
}

// ## What it may replace
test "the records never replace the book" with scenarios {
  with_files([("pantry", pantry), ("recipes", onions)], () => {
    expect run_command("pantry recipes -o ./recipes")
      == CommandResult { exit_code: 2, stderr: "portions: --out is one of the book's files\n" }
    expect read_file("recipes") == onions
  })
}

const bowl = """
  group K-5
  ingredient rice
    allergens none
  dish Bowl
    use 1 kg rice
    serve K-5 = 100 g

  """

const bowl_records = "{header}Bowl,K-5,100.0,none,rice,100.0\n"

const not_records = CommandResult {
  exit_code: 2,
  stderr: "portions: --out would replace a file that isn't records\n",
}

test "the records don't replace recipes that weren't given as the book" with scenarios {
  slices = "dish Apple slices\n  use 1 kg apple\n  serve K-5 = 60 g\n"
  with_book("ingredient apple\n  allergens none\n  trim-yield 80%\n{bowl}", () => {
    write_file("apple.txt", slices)
    expect run_command("-o apple.txt book.txt") == not_records
    expect read_file("apple.txt") == slices
    expect run_command("apple.txt book.txt") == CommandResult {
      exit_code: 0,
      stdout: "{header}Apple slices,K-5,60.0,none,apple,75.0\nBowl,K-5,100.0,none,rice,100.0\n",
      stderr: "portions: wrote 2 records, and refused 0 dishes\n",
    }
  })
}

fn is_empty_or_records(contents: [u8]) -> Bool {
  text = contents.utf8_lossy().replace("\r\n", "\n")
  text.is_empty() or "{text.trim_prefix("\u{feff}")}\n".starts_with(header)
}

// Makes the changes to files on the machine that runs the command.
fn on_disk(change: fn() fails io.Error) {
  main_host().run_function(() => change() catch e { panic("{e}") })
}

// The step would give a note, if the report were written before a refusal.
fn check_saving_over(contents: [u8]) {
  with_book("{bowl}  step Boil.", () => {
    write_file("out", contents)
    on_disk(() => file_details.make_symlink("out", "link"))
    result = run_command("book.txt -o {each("out", "link")}")
    if is_empty_or_records(contents) {
      expect result.exit_code == 0 and read_file("out") == bowl_records
    } else {
      expect result == not_records and read_file_bytes("out") == copy contents
    }
  })
}

test "a file is replaced just if it's empty or its first line is the header" with scenarios {
  start = each("", "\u{feff}", "\u{feff}\u{feff}", "\n")
  line = each("", header.trim(), header[..header.size - 2])
  ending = each("", "\n", "\r\n", "\r", "\rOld", ",cost\n", "\r\nOld,K-5,1.0,none,rice,1.0\r\n")
  check_saving_over("{start}{line}{ending}")
}

test "the same goes for records with any part changed" (at: u8, cut: u8, insert: List<u8>)
    with scenarios {
  records = bowl_records.bytes
  start = Int(at) % records.size
  check_saving_over(concat([records[..start], insert, records[min(start + cut, records.size)..]]))
}

test "a file that can't be read is replaced only if it's empty" with scenarios {
  contents = each("", header, bowl)
  with_book(bowl, () => {
    write_file("out", contents)
    on_disk(() => file_details.chmod("out", 0o200))
    result = run_command("book.txt -o out")
    if contents.is_empty() {
      expect result.exit_code == 0 and read_file("out") == bowl_records
    } else {
      expect result == not_records and read_file("out") == contents
    }
  })
}

test "a new file is made, and a folder is still a failure to write" with scenarios {
  with_book(bowl, () => {
    on_disk(() => io.make_folders("folder"))
    expect run_command("book.txt -o folder").exit_code == 3
    expect run_command("book.txt -o folder/new").exit_code == 0
    expect read_file("folder/new") == bowl_records
  })
}
