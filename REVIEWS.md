# Reviews
Each review describes the program as it was then. Bugs 1 to 3 have since been fixed, and so have two of the points for the owner: a diet that swaps or omits the offered dish itself, and `-o` replacing a recipe file. The owner has decided that the other points stay as they are.

## 2027-01-07, at f7d1983
Two bugs were found. The first can hide an allergen, and the second only repeats a note.

### Bug 1: a `use-discarded` line with no unit can lose an allergen without a warning

    group K-5
    allergen peanuts
    ingredient potato
      allergens none
    ingredient oil
      allergens none
    ingredient peanut oil
      allergens peanuts
    diet peanut-free
      without peanuts
    dish Fries
      use 1 kg potato
      use-discarded 5 peanut oil; for frying
      serve K-5 = 100 g
      offer peanut-free

**The right answer** is a mistake, a refusal or at least a warning at line 13. That line names the book's peanut oil, and has left out the `l`. NOTES.md says that a discarded line's amount has to be readable, and its rules 1 and 10 say that a discarded ingredient's allergens are listed and refuse a variant. The same slip on a `use` or `use-untrimmed` line refuses both dishes, and with `5 l peanut oil` the fries list peanuts and the variant is refused.

**The program** exits with 0, gives no warning, and writes these rows. The only hint is that the lost steps say "oil: for frying" and "oil: discarded".

    Fries,K-5,100.0,none,potato,100.0
    Fries (peanut-free),K-5,100.0,none,potato,100.0

It takes a name that's another ingredient's once its first word is gone. In a book with no plain oil, the line is refused.

### Bug 2 (minor): swapping a thing for itself in other capitals reports its fault again

    group K-5
    ingredient oil
      allergens none
    diet same
      swap oil = Oil
    dish Dip
      use 1 l oil
      serve K-5 = 10 g
      offer same

**The right answer** is one missing conversion at line 7, as `swap oil = oil` gives. NOTES.md says that names ignore case, that swapping a thing for itself changes nothing, and that a fault that a line has as written isn't reported again.

**The program** reports two. The records and the exit code are right.

    book.txt:7: missing conversion: "oil" has no measure to weigh 1 l by
    book.txt:7: missing conversion: "Oil" has no measure to weigh 1 l by (diet "same")

### For the owner to decide
Each of these follows README.md or NOTES.md, but could hurt someone. All were tried, and all exit with 0.
- **A variant is written even if a step names its forbidden allergen.** `step Fry in peanut oil.` gives "Fries (peanut-free)" the allergens `none`. There's a warning in the report, but nothing in the CSV.
- **Some steps get no warning at all.** One is `step Top with satay sauce`, where that's a recipe with peanuts in it. Others are near spellings: "peanut" for "peanuts", "tree-nuts" for "tree nuts", "creme fraiche" for "crème fraîche", and a curly apostrophe for a straight one.
- **A diet needs no `without` line.** If it's forgotten, "Fries (peanut-free)" is written with peanuts listed, and no warning.
- **A file that's cut short can lose an allergen.** README.md speaks of a cut between lines, but one inside a line can pass too. A last line of `allergens milk, egg` that's cut after "milk" gives a dish with no egg, and no warning.
- **A trimming yield is never called unlikely.** `trim-yield 0.88%` for 88% buys 11,363.6 g for a 100 g serving with no warning, though the same slip in a cooking yield gets one.
- **An indented `#` before a recipe's first line** puts its `use` lines in the dish above, with no warning.
- These two were settled before, and still hold: `8 oz` of a liquid is a weight, and a name such as `=1+1` goes into the CSV as it is.

### What was tried, and was right
- The 24 given cases, and 12,000 random books against a separate model in exact fractions. The books had nested dishes, measures, yields, discarded lines, swaps, omissions, cycles and missing conversions. Every CSV and count of refusals matched, with no panic.
- Odd text: byte-order marks, CR LF, lone CRs, UTF-16, no-break and invisible characters, accents typed in two ways, `1,000`, `1 000`, `1 lb 8 oz`, and names with quotes, commas, `#`, `=` or a leading digit. Also `--places` at 0, 255 and 256.
- Files: the same book twice, pipes, the output piped back in, `--out` as a link to the book or to another file, and full or closed outputs.
- Size: test/large.sh passes. A dish of 100,000 lines, one of 1,000 recipes and a 3.5 MB step each take under a second. The slowest book took 16 seconds: 500 dishes of about 490 ingredients each, on six levels of shared recipes with odd amounts.

## 2027-01-07, a second review, at 0a29dfe
This one looked where the first didn't, mostly at the report, at interrupted runs and at slips in typing. It found one minor bug, and no wrong record. The code hasn't changed, so bugs 1 and 2 are still open.

### Bug 3 (minor): the exit code is 0 when the report's last line can't be written

    group K-5
    ingredient rice
      allergens none
    dish Bowl
      use 1 kg rice
      serve K-5 = 100 g

Run it as `tmp/main book.txt 2> /dev/full`.

**The right answer** is exit code 3. README.md and NOTES.md both give that for a report that can't be written, and README.md calls "wrote 1 record, and refused 0 dishes" the report's last line. With `step Boil.` added, the same command does exit with 3.

**The program** writes the records, loses its whole one-line report, and exits with 0. A long report goes the same way if there's room for all but its end. With a limit on the file's size, one stopped at "refused 0 dishes, ", without its "with 5,000 warnings", and the exit code was 0. Only the counts are lost, and never a note.

### For the owner to decide
Each of these follows README.md or NOTES.md, but could hurt someone. All were tried, and all exit with 0 and give no warning.
- **A diet that swaps or omits the offered dish itself changes nothing.** Say that diet `vegetarian` has `swap Beef stew = Bean stew`, and Beef stew offers it. "Beef stew (vegetarian)" is written with 100 g of beef, and the same goes for `omit Beef stew`. A dish that uses the stew does get beans. `without` can't catch this unless beef is declared as an allergen.
- **A variant can have what its diet omits.** With `swap beef = pork` and `omit pork`, the variant has pork, since a line is changed only once.
- **An ingredient's own name isn't searched for allergens.** `ingredient roasted peanuts` with `allergens none` gives "Snack (peanut-free)", whose one row is roasted peanuts.
- **A `#` after the start of a line isn't a comment.** `allergen milk, peanuts  # the district's list` declares an allergen with all that in its name, so `step Top with peanuts.` loses its warning. So does a missing comma, in `allergen milk peanuts`. Both pass only if no ingredient has the allergen, as in a kitchen that buys no peanuts. `dish Bowl # new` goes into the CSV under that whole name.
- **A lost line break turns the next line into a step.** `use 1 kg rice; rinsed  use 1 kg sauce` leaves out the sauce and its peanuts, and "Bowl (peanut-free)" is written. Joining files with `cat` does it too, if one ends in a step with no newline: the next file's first recipe is mixed into that dish. Given as separate files, they're read rightly.
- **A measure or a serving is never called unlikely.** `measure 1 tsp = 6 kg` for salt makes a bowl of rice 86% salt, and `serve K-5 = 150 kg` is written as it is. `11/2 oz`, for `1 1/2 oz`, is 5.5 oz.
- **`-o` replaces a recipe file that isn't also given as a book.** If the output's name is forgotten, as in `tmp/main -o *.txt`, and the other files make a book by themselves, the first file's recipes are overwritten.

### What was tried, and was right
- 20,000 random books of two files, against a new model written from README.md and NOTES.md. It checked every note's place and wording, that none is extra or repeated, the recipes that each refusal blames, that warnings and then faults come last, the last line's counts, the exit code and the CSV. All 13 kinds of note came up, each over 1,000 times.
- 60,000 damaged copies of the example, and the example with each character deleted in turn. The damaged copies gave no panic and no broken CSV.
- Steps that name an allergen with accents, `ß`, a Greek final sigma or `™`, and words that only resemble one. Also a book that isn't UTF-8, a folder as a book, and `-o` as a hard link to the book.
- Runs with `-o`: four at once on one file, 100 that were sent a signal partway, and a limit on the file's size. The file always had the old records or whole new ones. A report piped to `head` still saves the records and exits with 3. Non-blocking pipes, and a reader that stalls for 70 seconds, lose nothing.
- Size: 2,000 dishes with 14 decimal places in every amount, or with ten diets each, or all refused. Also 50,000 offers on one dish, 500 age groups, 300,000 mistakes, and a year of dishes that each use the day before's. None took more than about 4 seconds, or 750 MB.
