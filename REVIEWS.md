# Reviews

## 2027-01-07, at f7d1983
Two bugs were found. The first can hide an allergen, and the second only repeats a note.

### Bug 1: a `use-discarded` line with no unit can lose an allergen without a warning

    group K-5
    allergen peanuts
    ingredient potato
      allergens none
    ingredient oil
      allergens none
    ingredient peanut oil
      allergens peanuts
    diet peanut-free
      without peanuts
    dish Fries
      use 1 kg potato
      use-discarded 5 peanut oil; for frying
      serve K-5 = 100 g
      offer peanut-free

**The right answer** is a mistake, a refusal or at least a warning at line 13. That line names the book's peanut oil, and has left out the `l`. NOTES.md says that a discarded line's amount has to be readable, and its rules 1 and 10 say that a discarded ingredient's allergens are listed and refuse a variant. The same slip on a `use` or `use-untrimmed` line refuses both dishes, and with `5 l peanut oil` the fries list peanuts and the variant is refused.

**The program** exits with 0, gives no warning, and writes these rows. The only hint is that the lost steps say "oil: for frying" and "oil: discarded".

    Fries,K-5,100.0,none,potato,100.0
    Fries (peanut-free),K-5,100.0,none,potato,100.0

It takes a name that's another ingredient's once its first word is gone. In a book with no plain oil, the line is refused.

### Bug 2 (minor): swapping a thing for itself in other capitals reports its fault again

    group K-5
    ingredient oil
      allergens none
    diet same
      swap oil = Oil
    dish Dip
      use 1 l oil
      serve K-5 = 10 g
      offer same

**The right answer** is one missing conversion at line 7, as `swap oil = oil` gives. NOTES.md says that names ignore case, that swapping a thing for itself changes nothing, and that a fault that a line has as written isn't reported again.

**The program** reports two. The records and the exit code are right.

    book.txt:7: missing conversion: "oil" has no measure to weigh 1 l by
    book.txt:7: missing conversion: "Oil" has no measure to weigh 1 l by (diet "same")

### For the owner to decide
Each of these follows README.md or NOTES.md, but could hurt someone. All were tried, and all exit with 0.
- **A variant is written even if a step names its forbidden allergen.** `step Fry in peanut oil.` gives "Fries (peanut-free)" the allergens `none`. There's a warning in the report, but nothing in the CSV.
- **Some steps get no warning at all.** One is `step Top with satay sauce`, where that's a recipe with peanuts in it. Others are near spellings: "peanut" for "peanuts", "tree-nuts" for "tree nuts", "creme fraiche" for "crème fraîche", and a curly apostrophe for a straight one.
- **A diet needs no `without` line.** If it's forgotten, "Fries (peanut-free)" is written with peanuts listed, and no warning.
- **A file that's cut short can lose an allergen.** README.md speaks of a cut between lines, but one inside a line can pass too. A last line of `allergens milk, egg` that's cut after "milk" gives a dish with no egg, and no warning.
- **A trimming yield is never called unlikely.** `trim-yield 0.88%` for 88% buys 11,363.6 g for a 100 g serving with no warning, though the same slip in a cooking yield gets one.
- **An indented `#` before a recipe's first line** puts its `use` lines in the dish above, with no warning.
- These two were settled before, and still hold: `8 oz` of a liquid is a weight, and a name such as `=1+1` goes into the CSV as it is.

### What was tried, and was right
- The 24 given cases, and 12,000 random books against a separate model in exact fractions. The books had nested dishes, measures, yields, discarded lines, swaps, omissions, cycles and missing conversions. Every CSV and count of refusals matched, with no panic.
- Odd text: byte-order marks, CR LF, lone CRs, UTF-16, no-break and invisible characters, accents typed in two ways, `1,000`, `1 000`, `1 lb 8 oz`, and names with quotes, commas, `#`, `=` or a leading digit. Also `--places` at 0, 255 and 256.
- Files: the same book twice, pipes, the output piped back in, `--out` as a link to the book or to another file, and full or closed outputs.
- Size: test/large.sh passes. A dish of 100,000 lines, one of 1,000 recipes and a 3.5 MB step each take under a second. The slowest book took 16 seconds: 500 dishes of about 490 ingredients each, on six levels of shared recipes with odd amounts.
