// Tells the kitchen what's wrong with a diet, and why any of its variants is refused.
part of report

// Returns a note for each name in the diet's lines that isn't in the book.
pub fn unknown_names(original: Book, diet: Diet) -> List<Note> {
  claim result.is_empty() == diet_rules.has_known_names(original, diet)
  claim reported.has_unknown_names(original, diet, result)

  var notes = List<Note>()
  for key, change in diet.changes {
    if not original.items.has(key) { notes.push(unknown_name(change.name, change.place)) }
    if change.replacement is some(other)
        and other.key != key
        and not original.items.has(other.key) {
      notes.push(unknown_name(other.name, change.place))
    }
  }

  notes
}

// Returns the faults that a diet's changes give to these dishes and the recipes in them.
pub fn Faults.of_changes(self, original: Book, diet: Diet, dishes: [Text]) -> Faults {
  recipes = diets.changed_contents(original, diet, dishes).filter(key => is_recipe(original, key))
  cycle_of = number_cycles(changed_groups(original, diet, recipes))
  var by_recipe = Map<Text, List<Note>>()
  for key in recipes {
    item = original.items[key]

    // An unknown name is reported where it's written, and so is a fault that the line had already.
    known = Set.of((@by_recipe.get(key) else []).map(note => note.key()))
    uses = diets.changed_uses(original, diet, key)
    var notes = line_faults(original, key, uses, cycle_of)
      .filter(note => note.topic is not :unknown_name and not known.has(note.key()))
    if not uses.any(use => use.is_weighed()) {
      message = "\"{item.name}\" has every `use` line omitted"
      notes.push(Note { place: item.place, topic: :nothing_to_use, message })
    }

    for edit note in notes { note.message += " (diet \"{diet.name}\")" }
    if not notes.is_empty() { by_recipe[key] = notes }
  }

  Faults { by_recipe }
}

// The form of a note that it's compared by, since a swap may spell a line's name in another way.
fn Note.key(self) -> (Place, Topic, Text) { (@place, @topic, key_of(@message)) }

// Groups the recipes that contain one another once they're changed. The diet's own book can't tell,
// since it leaves out a recipe that has only discarded lines, and one of those may close a cycle.
fn changed_groups(original: Book, diet: Diet, recipes: [Text]) -> List<List<Text>> {
  var edges = List<(Text, Text)>()
  for key in recipes {
    for use in diets.changed_uses(original, diet, key) {
      if is_recipe(original, use.key) { edges.push((key, use.key)) }
    }
  }

  graph.strongly_connected_components(recipes, edges)
}

fn is_recipe(original: Book, key: Text) -> Bool {
  original.items.get(key)?.kind is some(:recipe(_))
}

// Returns the notes for a refused variant. `changes` has the faults that its diet's changes give.
pub fn Faults.variant_refusal(
  self,
  original: Book,
  changes: Faults,
  variant: Variant,
  has_unknown_names: Bool,
) -> List<Note> {
  proved require rules.is_dish(original, variant.dish), original.diets.has(variant.diet)
  claim reported.has_note(result, :refused, variant.place)

  diet = original.diets[variant.diet]
  contents = diets.changed_contents(original, diet, [variant.dish])
  var notes = List<Note>(), at_fault = Set<Text>()
  if not serving_faults(original, variant.dish).is_empty() { at_fault.add(variant.dish) }
  for key in contents {
    forbidden = diets.changed_uses(original, diet, key)
      .flat_map(use => forbidden_allergens(original, diet, variant.name, use))
    if changes.by_recipe.has(key) or not forbidden.is_empty() { at_fault.add(key) }
    notes.append(forbidden)
  }

  is_ruled_out = diet.rules_out(variant.dish)
  if is_ruled_out {
    message = "diet \"{diet.name}\" swaps or omits \"{original.items[variant.dish].name}\" itself"
    notes.push(Note { place: variant.place, topic: :ruled_out, message })
  }

  // It counts as using its dish and its replacements as they're written, too.
  used = graph.reachable(contents, key => original.uses_of(key).map(use => use.key)).into_list()
  var culprits = used
    .filter(key => original.items.has(key) and (at_fault.has(key) or @by_recipe.has(key)))
    .map(key => culprit(original, variant.dish, key))
  if has_unknown_names or is_ruled_out { culprits.push("diet \"{diet.name}\"") }
  notes.push(refused(variant.name, variant.place, culprits))
  notes
}

// Returns a note for each allergen of the line's ingredient that the diet is without.
fn forbidden_allergens(original: Book, diet: Diet, name: Str, use: Use) -> List<Note> {
  item = original.items.get(use.key) else return []
  diet.without.filter_map(allergen => {
    if not original.own_allergens(use.key).has(allergen) { return none }
    message = "\"{name}\" has {allergen} from \"{item.name}\""
    Note { place: use.helping.place, topic: :forbidden_allergen, message }
  })
}
