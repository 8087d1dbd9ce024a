// Flattens a whole book. It uses no ports.
part proofs/menu

import graph
import ./book { Book, Diet, Variant }
import ./diet_rules
import ./draft as drafts { Draft }
import ./fraction
import ./mentions { Mentions, Names }
import ./portions { Kitchen, Record }
import ./report { Faults, Note }
import ./reported
import ./rules
import ./screening
import ./variants

pub data Menu { records: List<Record>, notes: List<Note> }

pub fn flatten(take original: Book, places: Size) -> Menu {
  // Each record is right for the dish or the variant that it names, which has no fault in it.
  claim every record in result.records { diet_rules.is_called_for(old original, record) }

  // One with a plain dish's name is right by rules that never look at a diet or an offer.
  claim every record in result.records {
    every dish, item in (old original).items {
      if record.dish == item.name { rules.is_dish_record(old original, dish, record) }
    }
  }

  // One with a variant's name has no allergen that the diet is without.
  claim every record in result.records {
    every _, variant in (old original).variants {
      if record.dish == variant.name {
        diet_rules.is_safe(old original, (old original).diets[variant.diet], record)
      }
    }
  }

  // No variant is written of a dish that its diet omits, or swaps for something else.
  claim every record in result.records {
    every _, variant in (old original).variants {
      if record.dish == variant.name {
        diet_rules.allows((old original).diets[variant.diet], variant.dish)
      }
    }
  }

  // Every dish that has no fault in it is written, whatever is wrong with the others.
  claim every dish, item in (old original).items {
    if rules.can_serve(old original, dish) {
      rules.is_written(old original, dish, item.name, result.records)
    }
  }

  // Every faulty line and every refused dish is reported.
  claim reported.has_faulty_lines(old original, result.notes)
  claim every dish, _ in (old original).items {
    if rules.is_dish(old original, dish) and not rules.can_serve(old original, dish) {
      reported.has_refusal(old original, dish, result.notes)
    }
  }

  // So is every step that a written dish loses, and every weight that rounds to zero.
  claim every dish, item in (old original).items {
    if rules.is_dish(old original, dish) and rules.can_serve(old original, dish) {
      reported.has_lost_steps(old original, dish, item.name, result.notes)
    }
  }

  claim every record in result.records { reported.has_tiny_amounts(record, places, result.notes) }

  // Every allergen that a written dish's steps name and it doesn't list gets a warning.
  claim every dish, item in (old original).items {
    if rules.is_dish(old original, dish) and rules.can_serve(old original, dish) {
      reported.has_unlisted_allergens(old original, old original, dish, item.name, result.notes)
    }
  }

  // So does every unlikely yield in a written dish.
  claim every dish, _ in (old original).items {
    if rules.is_dish(old original, dish) and rules.can_serve(old original, dish) {
      reported.has_unlikely_yields(old original, dish, result.notes)
    }
  }

  // Each variant is written with the same notes, or else refused, as its diet requires.
  claim every _, variant in (old original).variants {
    reported.has_variant(
      old original,
      (old original).diets[variant.diet],
      variant,
      result.records,
      result.notes,
    )
  }

  claim every _, diet in (old original).diets {
    reported.has_unknown_names(old original, diet, result.notes)
  }

  // It doesn't crash, unless a library's gcd or its search for cycles goes wrong, or a refusal has
  // nothing to blame. The recursion is in the library's long multiplication and division.
  claim never panics except [
    fraction.cancel,
    report.nothing_to_blame,
    graph.NamedGraph.of,
    graph.Graph.strongly_connected_components,
    graph.Graph.checked,
    graph.components_of,
    "deep recursion",
  ]

  kitchen = Kitchen(original)
  faults = Faults(kitchen.screening)
  names = Names(kitchen.screening.book)
  var draft = draft_dishes(kitchen, faults, names, places)
  spec with_dishes = draft
  draft_variants(edit draft, kitchen, faults, names, places)
  prove every key in draft.in_written_dishes { kitchen.screening.passed.has(key) } by {
    screening.passes_if_sound(kitchen.screening, key)
  }

  spec with_variants = draft
  draft.report(report.unlikely_yields(kitchen, draft.in_written_dishes))
  put_in_order(edit draft, kitchen.screening.book, proof_only(places))
  proof has_every_dish(with_dishes, draft, kitchen.screening.book)
  proof has_every_variant(with_variants, draft, kitchen.screening.book)
  proof names_tell_records_apart(kitchen.screening.book, draft.records)
  Menu { records: take draft.records, notes: take draft.notes }
}

fn draft_dishes(kitchen: Kitchen, faults: Faults, names: Names, places: Size) -> Draft {
  spec original = kitchen.screening.book
  proved require faults.cover(original), names.cover(original)
  claim result.is_right(original, places), reported.has_faulty_lines(original, result.notes)
  claim every dish, _ in original.items {
    if rules.is_dish(original, dish) { result.has_dish(original, dish) }
  }

  mentions = Mentions(names, kitchen.screening.book)
  var draft = Draft { notes: faults.notes() }
  spec start = draft
  dishes = kitchen.screening.book.dishes()
  for at, dish in dishes {
    invariant draft.is_right(original, places), draft.has_all(start)
    invariant every done in dishes[..at] { draft.has_dish(original, done) }

    spec before = draft
    name = kitchen.screening.book.items[dish].name
    if kitchen.records(dish, name) is some(records) {
      prove every key, _ in original.items {
        if rules.holds(original, dish, key) { rules.is_sound(original, key) }
      } by {
        screening.holds_passed(kitchen.screening, dish, key)
        screening.passes_if_sound(kitchen.screening, key)
      }

      draft.write(kitchen.screening, mentions, dish, name, records, places, proof_only(original))
    } else {
      draft.report(faults.refusal(kitchen.screening.book, dish))
    }

    prove draft.has_dish(original, dish)
    prove every done in dishes[..at] { draft.has_dish(original, done) } by {
      drafts.keeps_dish(before, draft, original, done)
    }
  }

  draft
}

fn draft_variants(edit draft: Draft, kitchen: Kitchen, faults: Faults, names: Names, places: Size) {
  spec original = kitchen.screening.book
  proved require names.cover(original), draft.is_right(original, places)
  claim draft.has_all(old draft), draft.is_right(original, places)
  claim every _, diet in original.diets { reported.has_unknown_names(original, diet, draft.notes) }
  claim every _, variant in original.variants {
    draft.has_variant(original, original.diets[variant.diet], variant)
  }

  by_diet = kitchen.screening.book.variants.values().group_by(variant => variant.diet)
  for key, diet in kitchen.screening.book.diets {
    invariant draft.has_all(old draft), draft.is_right(original, places)
    invariant every done, earlier in original.diets {
      _rest.has(done) or reported.has_unknown_names(original, earlier, draft.notes)
    }

    invariant every _, variant in original.variants {
      _rest.has(variant.diet) or draft.has_variant(original, original.diets[variant.diet], variant)
    }

    spec before = draft
    offered = by_diet.get(key) else []
    prove every _, variant in original.variants { variant.diet != key or offered.has(variant) }
    variants.add(edit draft, kitchen, faults, names, diet, offered, places)
    prove every _, variant in original.variants {
      if before.has_variant(original, original.diets[variant.diet], variant) {
        draft.has_variant(original, original.diets[variant.diet], variant)
      }
    } by {
      drafts.keeps_variant(before, draft, original, original.diets[variant.diet], variant)
    }
  }
}

// Dishes are in the book's order, and each is followed by its variants. Of the notes, what matters
// most comes last, where it stays on the screen.
fn put_in_order(edit draft: Draft, original: Book, places: ProofOnly<Size>) {
  proved require draft.is_right(original, places)
  claim draft.has_all(old draft), draft.is_right(original, places)
  claim identical(draft.in_written_dishes, old draft.in_written_dishes)

  var ranks = Map<Text, (Int, Int)>()
  for _, item in original.items {
    invariant every key, done in original.items { _rest.has(key) or ranks.has(done.name) }

    ranks[item.name] = (ranks.size, 0)
  }

  for _, variant in original.variants {
    invariant every _, item in original.items { ranks.has(item.name) }
    invariant every key, done in original.variants { _rest.has(key) or ranks.has(done.name) }

    ranks[variant.name] = (ranks[original.items[variant.dish].name].0, ranks.size)
  }

  prove every record in draft.records { ranks.has(record.dish) }
  draft.records.sort_by(record => ranks[record.dish])
  draft.notes.sort_by_int(note => Int(note.topic.severity))
}

pub fn Menu.has_faults(self) -> Bool {
  claim result == any note in @notes {
    note.topic is not :lost_step | :too_small | :not_served | :unlisted_allergen | :unlikely_yield
  }

  @notes.any(note => note.topic.severity is :fault)
}

pub fn Menu.summary(self) -> Text {
  written = @records.size.with_noun("record", "records")
  refused = @notes.count(note => note.topic is :refused).with_noun("dish", "dishes")
  warnings = @notes.count(note => note.topic.severity is :warning)
  ending = if warnings == 0 { "" } else { ", with {warnings.with_noun("warning", "warnings")}" }
  "wrote {written}, and refused {refused}{ending}"
}
