// Finds the allergens that each recipe's steps name, directly or by an ingredient's name.
import unicode
import ./book { Book, Step }
import ./reported { has_letter_or_digit_at, has_name_at }
import ./syntax { Place }

pub data Mention { place: Place, allergen: Text }

// Each step is searched just once, however many dishes it's in.
pub type Mentions { by_recipe: Map<Text, List<Mention>> }

// Whether each of the original's names is found wherever it is in the book's steps.
pub spec fn Mentions.cover(self, original: Book, book: Book) -> Bool {
  every key, item in book.items {
    if item.kind is :recipe(recipe) { are_found(original, recipe.steps, @of(key)) }
  }
}

spec fn are_found(original: Book, steps: [Step], found: [Mention]) -> Bool {
  every step in steps {
    every allergen: Text {
      if reported.names_allergen(original, step, allergen) {
        any mention in found { mention.place == step.place and mention.allergen == allergen }
      }
    }
  }
}

pub fn Mentions.new(names: Names, book: Book) -> Mentions {
  claim every original: Book {
    if names.cover(original) { result.cover(original, book) }
  }

  var by_recipe = Map<Text, List<Mention>>()
  for key, item in book.items {
    invariant every done, earlier in book.items {
      if not _rest.has(done) and earlier.kind is :recipe(recipe) {
        by_recipe.has(done) and every original: Book {
          if names.cover(original) { are_found(original, recipe.steps, by_recipe[done]) }
        }
      }
    }

    :recipe(recipe) = item.kind else continue
    by_recipe[key] = recipe.steps.flat_map(step => names.mentions_in(step))
  }

  Mentions { by_recipe }
}

// Returns those in the item's own steps, with one for each line and allergen.
pub fn Mentions.of(self, key: Str) -> [Mention] {
  if @by_recipe.get(key) is some(found) { found } else { [] }
}

// The allergens that each name stands for, and the sizes of the names that start with each word. So
// most words of a step take one lookup, however many ingredients there are.
pub type Names {
  allergens: Map<List<Char>, Set<Text>> = Map(),
  sizes: Map<List<Char>, Set<Size>> = Map(),
}
  claim every name, _ in @allergens {
    @sizes.get(first_word(name)) is some(sizes) and sizes.has(name.size)
  }

spec fn Names.has(self, name: [Char], allergen: Text) -> Bool {
  @allergens.get(name) is some(allergens) and allergens.has(allergen)
}

pub spec fn Names.cover(self, original: Book) -> Bool {
  every name: Text {
    every allergen: Text {
      if reported.stands_for(original, name, allergen) { @has(name.chars.remaining(), allergen) }
    }
  }
}

pub fn Names.new(original: Book) -> Names {
  claim result.cover(original)

  var names = Names {}
  for key, allergen in original.allergens {
    invariant every done, declared in original.allergens {
      _rest.has(done) or names.has(done.chars.remaining(), declared)
    }

    names.add(key, [allergen])
  }

  for key, _ in original.items {
    invariant every done, declared in original.allergens {
      names.has(done.chars.remaining(), declared)
    }

    invariant every done, _ in original.items {
      _rest.has(done)
        or every own in original.own_allergens(done) { names.has(done.chars.remaining(), own) }
    }

    names.add(key, original.own_allergens(key))
  }

  names
}

fn Names.add(edit self, key: Text, allergens: [Text]) {
  claim every allergen in allergens { @has(key.chars.remaining(), allergen) }
  claim every other, had in old @allergens {
    every allergen in had { @has(other, allergen) }
  }

  if allergens.is_empty() { return }
  name = key.char_list()
  @allergens.get_or_insert(name, Set()).extend(allergens)
  @sizes.get_or_insert(first_word(name), Set()).add(name.size)
}

fn Names.mentions_in(self, step: Step) -> List<Mention> {
  claim every original: Book {
    if @cover(original) { are_found(original, [step], result) }
  }

  key = step.key else return []
  text = key.char_list()
  found = @search(text)
  prove every name: Text {
    every start in 0..text.size {
      every allergen: Text {
        if @has(name.chars.remaining(), allergen)
            and has_name_at(text, start, name.chars.remaining()) {
          found.has(allergen)
        }
      }
    }
  }

  prove every original: Book {
    every allergen: Text {
      if @cover(original) and reported.names_allergen(original, step, allergen) {
        found.has(allergen)
      }
    }
  }

  found.keys().sorted().map(allergen => Mention { place: step.place, allergen })
}

// Whether `found` has the allergens of each name that starts here.
spec fn Names.are_found_at(self, text: [Char], start: Int, found: Set<Text>) -> Bool {
  every name, allergens in @allergens {
    if has_name_at(text, start, name) { found.has_all(allergens) }
  }
}

// Names may overlap, so "peanut butter" is found along with "butter".
fn Names.search(self, text: [Char]) -> Set<Text> {
  claim every start in 0..text.size { @are_found_at(text, start, result) }

  var found = Set<Text>()
  for start in 0..text.size {
    invariant every done in 0..start { @are_found_at(text, done, found) }

    if not is_letter_or_digit(text.get(start - 1)) { @search_at(text, start, edit found) }
  }

  found
}

fn Names.search_at(self, text: [Char], start: Size, edit found: Set<Text>) {
  proved require start < text.size
  claim @are_found_at(text, start, found), found.has_all(old found)

  word = first_word(text[start..])
  prove every name, _ in @allergens {
    if has_name_at(text, start, name) { word == first_word(name) }
  }

  sizes = @sizes.get(word) else return
  for size in sizes {
    invariant found.has_all(old found)
    invariant every name, allergens in @allergens {
      if has_name_at(text, start, name) and not _rest.has(name.size) { found.has_all(allergens) }
    }

    end = start + size
    if end > text.size or is_letter_or_digit(text.get(end)) { continue }
    if @allergens.get(text[start..end]) is some(allergens) { found.add_all(allergens) }
  }
}

// It's empty if the text starts with a mark or a space.
fn first_word(text: [Char]) -> [Char] {
  claim result.size <= text.size, result == text[..result.size]
  claim every at in 0..result.size { has_letter_or_digit_at(text, at) }
  claim not has_letter_or_digit_at(text, result.size)

  text[..text.find_where(c => not is_letter_or_digit(c)) else text.size]
}

fn is_letter_or_digit(neighbor: Char?) -> Bool {
  neighbor is some(c) and (unicode.is_letter(c) or unicode.is_digit(c))
}
