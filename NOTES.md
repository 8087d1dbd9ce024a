# Notes

## Open questions about the spec
None.

## Rules that must always hold
1. A dish lists exactly the allergens of all its ingredients, at any depth, even those that are discarded or whose weight rounds to zero.
2. A volume is never converted to a weight without a measure for that ingredient.
3. A recipe that contains itself is refused, along with every dish that uses it.
4. A portion's weights take in every trimming and cooking yield on the way down, and are rounded only once.
5. Nothing is dropped in silence: every lost step, missing conversion, amount that rounds to zero and refused dish is reported.
6. A fault in one recipe doesn't hold back the dishes that don't use it.
7. No line that follows a comment at the margin ever counts toward the entry above that comment.
8. A written dish whose steps name an allergen that it doesn't list always gets a warning, and still lists exactly its ingredients' allergens.
9. A warning never changes a record or the exit code.
10. A variant is never written with an allergen that its diet is without, however deep or tiny the amount, and even if the ingredient is discarded.
11. Diets and offers that can be read never change a plain dish's records.
12. Adding a `use-discarded` line never changes a weight in a record that's still written.
13. No variant is written of a dish that its diet omits or swaps for something else.
14. `-o` never destroys a file's contents unless they begin with the records' header.
15. Exit code 0 or 1 means that the records and the report were written whole.

In rules 1 to 9, a variant is a dish whose lines are the changed ones. For rules 3 and 6, it also counts as using its dish and each replacement that it takes, as they're written.

## Other rules
**Reading a book**
- One line that can't be read rejects the whole book, since it might have named an allergen or an ingredient. Every such line is listed, apart from those under an entry of no known kind, whose meaning depends on it.
- If a comment at the margin cuts an entry off from a line that it needs, such as its only `use`, the entry is listed for that too.
- A unit's size has to come before any unit that's defined by it. Otherwise entries can be in any order, in any of the files.
- An age group, an allergen or a unit is declared just once, even across files.
- Ingredients, recipes and dishes share one set of names. Names ignore case and how much space is between their words, and can't have a semicolon. No age group or allergen can be called "none", so `without none` is a mistake.
- A unit is one word, which can't start with a digit or have `;` or `=` in it. It keeps its case, since cooks tell `T` from `t`, and a plural is another unit.
- An item has at most one measure of each kind, so two can't disagree. A recipe never inherits its ingredients' measures.
- A `use-discarded` line's amount has to be readable, though it's never weighed. Its unit counts as forgotten even if the entry that its words name has a mistake, but not if they name only a diet or a variant.
- A `swap` line is split at its last `=`, so a replacement can't have one in its name. An `omit` or an `offer` line has just one name, commas and all. Swapping a thing for itself changes nothing.
- A variant isn't an item, so a `use`, `swap` or `omit` line that names one has an unknown name.

**What's refused**
- A missing conversion, an unknown name, or `use-untrimmed` or `use-discarded` of a recipe refuses the recipe that it's in, and the whole of each dish that uses it, since all of their other weights could be wrong too. A serving that can't be weighed refuses all of that dish's servings, but not a dish that uses it or a variant that takes it as a replacement.
- A dish with no serving for a declared age group is written for the others, and reported.
- A book whose dishes are all refused still replaces the old records with a header.

**The records**
- Dishes and age groups are written in the book's order, ingredients with the heaviest first and then by name, and allergens sorted.
- An ingredient has one row, with the total of all its routes as purchased, peel and all. The row stays even if its weight rounds to zero.

**The report**
- In each part of the report, the plain dishes come first, and then each diet's variants.
- A refused dish's steps, tiny amounts and warnings aren't reported until it's mended.
- An amount that's too small to display is reported to two significant digits. A variant's tiny amounts and missing age groups are reported at its dish's first line.
- A line's lost steps have the name as the line or its swap spells it. The one for discarding comes after the one for the text after `;`.
- Names are found in a step even where they overlap, so "peanut butter" also matches "butter". A variant's steps are searched even for the ingredients that it has swapped out. The name before a `use` line's `;` isn't searched, and nor is the lost step for discarding.
- `use-untrimmed` of a recipe that lacks the line's measure is reported just for the measure. `use-discarded` of a recipe is reported as "not discarded", whatever its unit, and so is a swap that puts a recipe on such a line.
- All of a refused variant's reasons are reported at once. One that's ruled out blames its diet. What its dish is swapped for isn't taken, so the faults of that aren't among the reasons.
- A forbidden allergen is reported at the `use` line, even where a swap put the ingredient there. It names the ingredient as its entry spells it.
- A fault that a diet's changes give is reported once for that diet, however many variants have it, and only if one does. One that a line already has as written isn't reported again, however its name is spelled.

**When a run stops**
- A book with no dish gets just that message, with none about the faults in its recipes.
- `-o` can't be one of the book's files. That, a mistake or a book with no dish is reported in place of an `-o` that isn't records.
- `-o` is checked before the report, and again just before the save. Only a file with no bytes is empty, whether or not it can be read.
- `/dev/stdout`, `/dev/stderr`, `/dev/fd/1` and `/dev/fd/2` count as devices, wherever the shell has sent them.
- A run that exits with 2 does so even if its message is lost.
- A report counts as written once standard error has taken it. So with `-o out.csv 2> out.csv`, a report that's only its last line goes to the file that the records replaced. One with a note stops the save.
