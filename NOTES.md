# Notes

## Open questions about the spec
None.

## Rules that must always hold
1. A dish lists exactly the allergens of all its ingredients, at any depth, even those that are discarded or whose weight rounds to zero.
2. A volume is never converted to a weight without a measure for that ingredient.
3. A recipe that contains itself is refused, along with every dish that uses it.
4. A portion's weights take in every trimming and cooking yield on the way down, and are rounded only once.
5. Nothing is dropped in silence: every lost step, missing conversion, amount that rounds to zero and refused dish is reported.
6. A fault in one recipe doesn't hold back the dishes that don't use it.
7. No line that follows a comment at the margin ever counts toward the entry above that comment.
8. A written dish whose steps name an allergen that it doesn't list always gets a warning, and still lists exactly its ingredients' allergens.
9. A warning never changes a record or the exit code.
10. A variant is never written with an allergen that its diet is without, however deep or tiny the amount, and even if the ingredient is discarded.
11. Diets and offers that can be read never change a plain dish's records.
12. Adding a `use-discarded` line never changes a weight in a record that's still written.
13. A book with no `use-discarded` line gives the same records as it did before there were such lines, unless rule 14 or 15 holds them back.
14. No variant is written of a dish that its diet omits or swaps for something else.
15. `-o` never destroys a file's contents unless they begin with the records' header.
16. Exit code 0 or 1 means that the records and the report were written whole.

In rules 1 to 9, a variant is a dish whose lines are the changed ones. For rules 3 and 6, it also counts as using its dish and each replacement that it takes, as they're written.

## Other rules
- One line that can't be read rejects the whole book, since it might have named an allergen or an ingredient. Every such line is listed, apart from those under an entry of no known kind, whose meaning depends on it. An earlier output file is left alone.
- If a comment at the margin cuts an entry off from a line that it needs, such as its only `use`, the entry is listed for that too.
- A book with no dish gets just that message, with none about the faults in its recipes. One whose dishes are all refused still replaces the old records with a header, and exits with 1.
- An age group, an allergen or a unit is declared just once, even across files.
- A recipe with an unknown name in it, or with `use-untrimmed` or `use-discarded` of another recipe, is refused like one with a missing conversion.
- A serving that can't be weighed refuses all of that dish's servings, but not other dishes that use it.
- A dish with no serving for a declared age group is written for the others, and reported.
- A `use` line that has no measure and is also `use-untrimmed` of a recipe is reported just for the measure.
- `use-discarded` of a recipe is reported as "not discarded", whatever its unit, and so is a swap that puts a recipe on such a line.
- A `use-discarded` line's amount has to be readable, though it's never weighed. Its unit counts as forgotten even if the entry that its words name has a mistake, but not if they name only a diet or a variant.
- An ingredient's row has just the weight of its `use` and `use-untrimmed` lines, and it has no row if there are none. Only those lines count as what goes into a recipe.
- A recipe with only `use-discarded` lines is a mistake. One that a diet leaves with only those has nothing to use. Any fault in those lines is reported too, even a cycle.
- A `use-discarded` line's lost step comes after the one for its text after `;`, and has the name as the line or its swap spells it. It isn't searched for allergens.
- An amount that's too small to display is reported to two significant digits.
- A refused dish's steps, tiny amounts and warnings aren't reported until it's mended.
- Names are found in a step even where they overlap, so "peanut butter" also matches "butter". The name before a `use` line's `;` isn't searched, and a recipe's name isn't looked for.
- Ingredients, recipes and dishes share one set of names. Names ignore case and how much space is between their words, and can't have a semicolon. No age group or allergen can be called "none".
- Units keep their case, since cooks tell `T` from `t`, and a plural is another unit.
- A unit is one word. It can't start with a digit, or have `;` or `=` in it.
- A unit's size has to come before any unit that's defined by it. Otherwise entries can be in any order, in any of the files.
- An item has at most one measure of each kind, so two can't disagree. A recipe never inherits its ingredients' measures.
- A weight is as purchased, peel and all. A row whose weight rounds to zero stays in the record.
- A missing conversion refuses the whole dish, since all of its other weights could be wrong too.
- Names go into the CSV exactly as they're written, even one that a spreadsheet would run as a formula.
- Dishes and age groups are written in the book's order, ingredients with the heaviest first and then by name, and allergens sorted.
- An ingredient that's reached by several routes has one row, with the total.
- `--out` can't be one of the book's files. That, a mistake or a book with no dish is reported in place of an `--out` that isn't records.
- `--out` is checked before the report, and again just before the save. Only a file with no bytes is empty, whether or not it can be read.
- `/dev/stdout`, `/dev/stderr`, `/dev/fd/1` and `/dev/fd/2` count as devices, wherever the shell has sent them. Any other link is judged by what it leads to.
- If the report can't be written, the records still are, and the exit code is 3, even if all that was lost is the end of its last line. A run that exits with 2 does so even if its message is lost.
- A report counts as written once standard error has taken it. So with `-o out.csv 2> out.csv`, a report that's only its last line goes to the file that the records replaced. One with a note stops the save.
- Each `offer` line gives a dish a variant, in which the diet's swaps and omissions change each line once, at any depth. A yield from the scales keeps the share that it had as written.
- A variant is refused at its `offer` line if it still has an allergen that its diet is without, if its diet omits the dish or swaps it for something else, if its dish is refused, if a replacement that it takes has a fault as written, if its changes give a fault or empty a recipe, or if its diet names something unknown. All of its reasons are reported at once. A replacement's own servings don't matter.
- The refusal of a variant that's ruled out blames its diet. What the dish is swapped for isn't taken, so its faults aren't among the reasons.
- A forbidden allergen is reported at the `use` line, even where a swap put the ingredient there. It names the ingredient as its entry spells it.
- A fault that a diet's changes give is reported once for that diet, however many variants have it, and only if one does. One that a line already has as written isn't reported again. A name's capitals and spacing never change how many notes there are.
- A variant's tiny amounts and missing age groups are reported at its dish's first line. The text after a swapped line's `;` is reported under the replacement's name.
- A variant's steps are searched for the names of all the book's ingredients, including those that it has swapped out.
- In each part of the report, the plain dishes come first, and then each diet's variants.
- A `swap` line is split at its last `=`, so a replacement can't have one in its name. An `omit` or an `offer` line has just one name, commas and all. Swapping a thing for itself changes nothing.
- `without none` is a mistake, since no allergen is called that.
- A variant isn't an item, so a `use`, `swap` or `omit` line that names one has an unknown name.
