// Finds the allergens that each recipe's steps name, directly or by an ingredient's name.
import unicode
import ./book { Book, Step }
import ./syntax { Place }

pub data Mention { place: Place, allergen: Text }

// Each step is searched just once, however many dishes it's in.
pub type Mentions { by_recipe: Map<Text, List<Mention>> }

pub fn Mentions.new(book: Book) -> Mentions {
  names = Names(book)
  var by_recipe = Map<Text, List<Mention>>()
  for key, item in book.items {
    :recipe(recipe) = item.kind else continue
    by_recipe[key] = recipe.steps.flat_map(step => names.mentions_in(step))
  }

  Mentions { by_recipe }
}

// Returns those in the item's own steps, with one for each line and allergen.
pub fn Mentions.of(self, key: Str) -> [Mention] {
  if @by_recipe.get(key) is some(found) { found } else { [] }
}

// The allergens that each name stands for, and the sizes of the names that start with each word. So
// most words of a step take one lookup, however many ingredients there are.
type Names {
  allergens: Map<List<Char>, Set<Text>> = Map(),
  sizes: Map<List<Char>, Set<Size>> = Map(),
}

fn Names.new(book: Book) -> Names {
  var names = Names {}
  for key, allergen in book.allergens { names.add(key.char_list(), allergen) }
  for key, _ in book.items {
    for allergen in book.own_allergens(key) { names.add(key.char_list(), allergen) }
  }

  names
}

fn Names.add(edit self, name: List<Char>, allergen: Text) {
  @allergens.get_or_insert(name, Set()).add(allergen)
  @sizes.get_or_insert(first_word(name), Set()).add(name.size)
}

fn Names.mentions_in(self, step: Step) -> List<Mention> {
  @search(step.key.char_list())
    .keys()
    .sorted()
    .map(allergen => Mention { place: step.place, allergen })
}

// Names may overlap, so "peanut butter" is found along with "butter".
fn Names.search(self, text: [Char]) -> Set<Text> {
  var found = Set<Text>()
  for start in 0..text.size {
    if is_letter_or_digit(text.get(start - 1)) { continue }
    sizes = @sizes.get(first_word(text[start..])) else continue
    for size in sizes {
      end = start + size
      if end > text.size or is_letter_or_digit(text.get(end)) { continue }
      if @allergens.get(text[start..end]) is some(allergens) { found.add_all(allergens) }
    }
  }

  found
}

// It's empty if the text starts with a mark or a space.
fn first_word(text: [Char]) -> [Char] {
  text[..text.find_where(c => not is_letter_or_digit(c)) else text.size]
}

fn is_letter_or_digit(neighbor: Char?) -> Bool {
  neighbor is some(c) and (unicode.is_letter(c) or unicode.is_digit(c))
}
