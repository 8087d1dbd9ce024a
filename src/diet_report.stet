// Tells the kitchen what's wrong with a diet, and why any of its variants is refused.
part of report

// Returns a note for each name in the diet's lines that isn't in the book.
pub fn unknown_names(compared: Comparison) -> List<Note> {
  claim reported.has_unknown_names(compared.original.book, compared.diet, result)

  compared.unknown_names.map(unknown => unknown_name(unknown.name, unknown.place))
}

// Given the original's faults, returns those that the diet's changes add.
pub fn Faults.of_changes(self, changed: Screening, diet: Diet) -> Faults {
  cycle_of = number_cycles(changed.cycles)
  var by_recipe = Map<Text, List<Note>>()
  for key, _ in changed.book.items {
    var notes = recipe_faults(changed.book, key, cycle_of)
    if notes.is_empty() { continue }

    // An unknown name is reported where it's written, and so is a fault that the line had already.
    known = Set.of((@by_recipe.get(key) else []).map(note => note.key()))
    notes.retain(note => note.topic is not :unknown_name and not known.has(note.key()))
    for edit note in notes { note.message += " (diet \"{diet.name}\")" }
    if not notes.is_empty() { by_recipe[key] = notes }
  }

  Faults { by_recipe }
}

// The form of a note that it's compared by, since a swap may spell a line's name in another way.
fn Note.key(self) -> (Place, Topic, Text) { (@place, @topic, key_of(@message)) }

// Returns the notes for a refused variant. `changes` has the faults that its diet's changes add.
pub fn Faults.variant_refusal(
  self,
  changes: Faults,
  compared: Comparison,
  variant: Variant,
  refusal: Refusal,
) -> List<Note> {
  proved require compared.original.book.items.has(variant.dish)
  claim reported.has_note(result, :refused, variant.place)

  original = compared.original.book
  diet = "diet \"{compared.diet.name}\""
  blamed = @blame(changes, original, variant.dish, refusal)
  var culprits = blamed.recipes.map(key => culprit(original, variant.dish, key))
  if blamed.has_diet { culprits.push(diet) }

  dish = original.items[variant.dish].name
  refusal.reasons.filter_map(reason => reason_note(reason, variant, dish, diet))
    + [refused(variant.name, variant.place, culprits)]
}

// What's at fault in a variant. The recipes are keys, nearest first.
data Blamed { recipes: List<Text>, has_diet: Bool }

fn Faults.blame(self, changes: Faults, original: Book, dish: Text, refusal: Refusal) -> Blamed {
  claim every key in result.recipes { original.items.has(key) }

  // A variant counts as using its dish and its replacements as they're written, too.
  used =
    graph.reachable(refusal.contents, key => original.uses_of(key).map(use => use.key)).into_list()
  var at_fault = Set<Text>(), has_diet = false
  for reason in refusal.reasons {
    match reason {
      :fault_as_written => at_fault.extend(used.filter(key => @by_recipe.has(key)))
      :fault_once_changed =>
        at_fault.extend(refusal.contents.filter(key => changes.by_recipe.has(key)))
      :unweighable_serving => at_fault.add(dish)
      :forbidden_allergen(found) => at_fault.add(found.recipe)
      :ruled_out | :unknown_name => has_diet = true
    }
  }

  Blamed { recipes: used.filter(key => at_fault.has(key) and original.items.has(key)), has_diet }
}

fn reason_note(reason: Reason, variant: Variant, dish: Str, diet: Str) -> Note? {
  match reason {
    :forbidden_allergen(found) => {
      message = "\"{variant.name}\" has {found.allergen} from \"{found.ingredient}\""
      Note { place: found.place, topic: :forbidden_allergen, message }
    }
    :ruled_out => {
      message = "{diet} swaps or omits \"{dish}\" itself"
      Note { place: variant.place, topic: :ruled_out, message }
    }

    // The other reasons have one note, however many variants they refuse.
    :fault_as_written => none     // `Faults.new` gives it, for the book.
    :fault_once_changed => none   // `Faults.of_changes` gives it, for the diet.
    :unweighable_serving => none  // `Faults.refusal` gives it, for the plain dish.
    :unknown_name => none         // `unknown_names` gives it, for the diet.
  }
}
