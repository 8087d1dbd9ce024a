// From the reasons that are found to the rule on which variants are refused.
part of refusals

proof fn has_the_same_servings(original: Book, diet: Diet, changed: Book, dish: Text) {
  require is_changed_book(original, diet, changed)
  require rules.is_dish(original, dish), changed.items.has(dish)
  claim rules.is_dish(changed, dish), rules.holds(changed, dish, dish)
  claim if rules.is_sound(original, dish) and rules.is_sound(changed, dish) {
    rules.can_serve(original, dish) == rules.can_serve(changed, dish)
  }

  rules.holds_its_parts(changed, dish)
}

proof fn allergens_are_on_lines(changed: Book, diet: Diet, dish: Text, contents: [Text]) {
  require rules.is_dish(changed, dish)
  require rules.are_contents(changed, dish, contents), are_used(changed, dish, contents)
  claim (every allergen in diet.without { not rules.has_allergen(changed, dish, allergen) })
    == every recipe in contents { are_free(changed, diet, changed.uses_of(recipe)) }

  prove every recipe in contents {
    every use in changed.uses_of(recipe) { rules.holds(changed, dish, use.key) }
  } by {
    rules.holds_its_parts(changed, recipe)
    rules.holds_through(changed, dish, recipe, use.key)
  }
}
