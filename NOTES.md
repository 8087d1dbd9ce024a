# Notes

## Open questions about the spec
1. **What does the menu system import?** The spec gives no layout. The command writes CSV, with a row for each ingredient of each serving, in grams.
2. **Is a weight taken before or after trimming?** "Purchased ingredients by weight" is read as the weight that's bought, peel and all. If the menu system works out nutrition from it, it would want the trimmed weight instead.
3. **How small is too small to display?** Weights have one decimal place unless the user asks for another number. An ingredient that rounds to zero stays in the record, with a weight of zero.
4. **Is a dish with a missing conversion written in part?** No. It's refused, since all of its other weights could be wrong too.

## Rules that must always hold
1. A dish lists exactly the allergens of all its ingredients, at any depth, even those whose weight rounds to zero.
2. A volume is never converted to a weight without a measure for that ingredient.
3. A recipe that contains itself is refused, along with every dish that uses it.
4. A portion's weights take in every trimming and cooking yield on the way down, and are rounded only once.
5. Nothing is dropped in silence: every lost step, missing conversion, amount that rounds to zero and refused dish is reported.
6. A fault in one recipe doesn't hold back the dishes that don't use it.
