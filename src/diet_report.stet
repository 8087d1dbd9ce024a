// Tells the kitchen what's wrong with a diet, and why any of its variants is refused.
part of report

// Returns a note for each name in the diet's lines that isn't in the book.
pub fn unknown_names(original: Book, diet: Diet) -> List<Note> {
  claim result.is_empty() == diet_rules.has_known_names(original, diet)
  claim reported.has_unknown_names(original, diet, result)

  var notes = List<Note>()
  for key, change in diet.changes {
    if not original.items.has(key) { notes.push(unknown_name(change.name, change.place)) }
    if change.replacement is some(other)
        and other.key != key
        and not original.items.has(other.key) {
      notes.push(unknown_name(other.name, change.place))
    }
  }

  notes
}

// Given the original's faults, returns those that the diet's changes add.
pub fn Faults.of_changes(self, changed: Screening, diet: Diet) -> Faults {
  cycle_of = number_cycles(changed.cycles)
  var by_recipe = Map<Text, List<Note>>()
  for key, _ in changed.book.items {
    var notes = recipe_faults(changed.book, key, cycle_of)
    if notes.is_empty() { continue }

    // An unknown name is reported where it's written, and so is a fault that the line had already.
    known = Set.of((@by_recipe.get(key) else []).map(note => note.key()))
    notes.retain(note => note.topic is not :unknown_name and not known.has(note.key()))
    for edit note in notes { note.message += " (diet \"{diet.name}\")" }
    if not notes.is_empty() { by_recipe[key] = notes }
  }

  Faults { by_recipe }
}

// The form of a note that it's compared by, since a swap may spell a line's name in another way.
fn Note.key(self) -> (Place, Topic, Text) { (@place, @topic, key_of(@message)) }

// Returns the notes for a refused variant. `changes` has the faults that its diet's changes give.
pub fn Faults.variant_refusal(
  self,
  original: Book,
  changed: Book,
  changes: Faults,
  variant: Variant,
  has_unknown_names: Bool,
) -> List<Note> {
  proved require rules.is_dish(original, variant.dish), original.diets.has(variant.diet)
  claim reported.has_note(result, :refused, variant.place)

  diet = original.diets[variant.diet]
  contents = changed.contents(variant.dish)
  var notes = List<Note>(), at_fault = Set<Text>()
  if not serving_faults(original, variant.dish).is_empty() { at_fault.add(variant.dish) }
  for key in contents {
    forbidden =
      changed.uses_of(key).flat_map(use => forbidden_allergens(original, diet, variant.name, use))
    if changes.by_recipe.has(key) or not forbidden.is_empty() { at_fault.add(key) }
    notes.append(forbidden)
  }

  is_ruled_out = diet.rules_out(variant.dish)
  if is_ruled_out {
    message = "diet \"{diet.name}\" swaps or omits \"{original.items[variant.dish].name}\" itself"
    notes.push(Note { place: variant.place, topic: :ruled_out, message })
  }

  // It counts as using its dish and its replacements as they're written, too.
  used = graph.reachable(contents, key => original.uses_of(key).map(use => use.key)).into_list()
  var culprits = used
    .filter(key => original.items.has(key) and (at_fault.has(key) or @by_recipe.has(key)))
    .map(key => culprit(original, variant.dish, key))
  if has_unknown_names or is_ruled_out { culprits.push("diet \"{diet.name}\"") }
  notes.push(refused(variant.name, variant.place, culprits))
  notes
}

// Returns a note for each allergen of the line's ingredient that the diet is without.
fn forbidden_allergens(original: Book, diet: Diet, name: Str, use: Use) -> List<Note> {
  item = original.items.get(use.key) else return []
  diet.without.filter_map(allergen => {
    if not original.own_allergens(use.key).has(allergen) { return none }
    message = "\"{name}\" has {allergen} from \"{item.name}\""
    Note { place: use.helping.place, topic: :forbidden_allergen, message }
  })
}
