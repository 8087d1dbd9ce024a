// What the kitchen wrote, once it's been read.
import unicode
import ./fraction { Fraction }
import ./syntax { Place }
import ./units { Measures }

// The form of a name that it's looked up by.
pub fn key_of(name: Str) -> Text { unicode.name_key(name) }

// Both are by key, and in the order that they were written.
pub data Book { groups: Map<Text, Text>, items: Map<Text, Item> }

pub data Item { name: Text, place: Place, measures: Measures, kind: Kind }
pub type Kind = ingredient(Ingredient)

// Something that's purchased. `trim_yield` is the share of it that's left after trimming.
pub data Ingredient { allergens: List<Text>, trim_yield: Fraction }
