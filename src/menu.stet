// Flattens a whole book. It uses no ports.
part proofs/menu

import graph
import ./book { Book, Diet, Variant }
import ./diet_rules
import ./draft as drafts { Draft }
import ./fraction
import ./mentions { Mentions, Names }
import ./portions { Kitchen, Record }
import ./report { Faults, Note }
import ./reported
import ./rules
import ./screening
import ./variants

pub data Menu { records: List<Record>, notes: List<Note> }

pub fn flatten(take book: Book, places: Size) -> Menu {
  // Each record is right for the dish or the variant that it names, which has no fault in it.
  claim every record in result.records { diet_rules.is_called_for(old book, record) }

  // One with a plain dish's name is right by rules that never look at a diet or an offer.
  claim every record in result.records {
    every dish, item in (old book).items {
      if record.dish == item.name { rules.is_dish_record(old book, dish, record) }
    }
  }

  // One with a variant's name has no allergen that the diet is without.
  claim every record in result.records {
    every _, variant in (old book).variants {
      if record.dish == variant.name {
        diet_rules.is_safe(old book, (old book).diets[variant.diet], record)
      }
    }
  }

  // No variant is written of a dish that its diet omits, or swaps for something else.
  claim every record in result.records {
    every _, variant in (old book).variants {
      if record.dish == variant.name {
        diet_rules.allows((old book).diets[variant.diet], variant.dish)
      }
    }
  }

  // Every dish that has no fault in it is written, whatever is wrong with the others.
  claim every dish, item in (old book).items {
    if rules.can_serve(old book, dish) {
      rules.is_written(old book, dish, item.name, result.records)
    }
  }

  // Every faulty line and every refused dish is reported.
  claim reported.has_faulty_lines(old book, result.notes)
  claim every dish, _ in (old book).items {
    if rules.is_dish(old book, dish) and not rules.can_serve(old book, dish) {
      reported.has_refusal(old book, dish, result.notes)
    }
  }

  // So is every step that a written dish loses, and every weight that rounds to zero.
  claim every dish, item in (old book).items {
    if rules.is_dish(old book, dish) and rules.can_serve(old book, dish) {
      reported.has_lost_steps(old book, dish, item.name, result.notes)
    }
  }

  claim every record in result.records { reported.has_tiny_amounts(record, places, result.notes) }

  // Every allergen that a written dish's steps name and it doesn't list gets a warning.
  claim every dish, item in (old book).items {
    if rules.is_dish(old book, dish) and rules.can_serve(old book, dish) {
      reported.has_unlisted_allergens(old book, old book, dish, item.name, result.notes)
    }
  }

  // So does every unlikely yield in a written dish.
  claim every dish, _ in (old book).items {
    if rules.is_dish(old book, dish) and rules.can_serve(old book, dish) {
      reported.has_unlikely_yields(old book, dish, result.notes)
    }
  }

  // Each variant is written with the same notes, or else refused, as its diet requires.
  claim every _, variant in (old book).variants {
    reported.has_variant(
      old book,
      (old book).diets[variant.diet],
      variant,
      result.records,
      result.notes,
    )
  }

  claim every _, diet in (old book).diets {
    reported.has_unknown_names(old book, diet, result.notes)
  }

  // It doesn't crash, unless a library's gcd or its search for cycles goes wrong. The recursion is
  // in the library's long multiplication and division.
  claim never panics except [
    fraction.cancel,
    report.cycle_was_missed,
    graph.NamedGraph.of,
    graph.Graph.strongly_connected_components,
    graph.Graph.checked,
    graph.components_of,
    "deep recursion",
  ]

  kitchen = Kitchen(book)
  spec written = kitchen.screening.book
  faults = Faults(kitchen.screening)
  names = Names(kitchen.screening.book)
  var draft = draft_dishes(kitchen, faults, names, places)
  spec plain = draft
  draft_variants(edit draft, kitchen, faults, names, places)
  prove every key in draft.in_written_dishes { kitchen.screening.passed.has(key) } by {
    screening.passes_if_sound(kitchen.screening, key)
  }

  spec offered = draft
  draft.report(report.unlikely_yields(kitchen, draft.in_written_dishes))
  put_in_order(edit draft, kitchen.screening.book, proof_only(places))
  proof has_every_dish(plain, draft, written)
  proof has_every_variant(offered, draft, written)
  proof names_tell_records_apart(written, draft.records)
  Menu { records: take draft.records, notes: take draft.notes }
}

fn draft_dishes(kitchen: Kitchen, faults: Faults, names: Names, places: Size) -> Draft {
  spec written = kitchen.screening.book
  proved require faults.cover(written), names.cover(written)
  claim result.is_right(written, places), reported.has_faulty_lines(written, result.notes)
  claim every dish, _ in written.items {
    if rules.is_dish(written, dish) { result.has_dish(written, dish) }
  }

  book = kitchen.screening.book
  mentions = Mentions(names, book)
  var draft = Draft { notes: faults.notes() }
  spec start = draft
  dishes = book.dishes()
  for at, dish in dishes {
    invariant draft.is_right(book, places), draft.has_all(start)
    invariant every done in dishes[..at] { draft.has_dish(book, done) }

    spec before = draft
    name = book.items[dish].name
    if kitchen.records(dish, name) is some(records) {
      prove every key, _ in book.items {
        if rules.holds(book, dish, key) { rules.is_sound(book, key) }
      } by {
        screening.holds_passed(kitchen.screening, dish, key)
        screening.passes_if_sound(kitchen.screening, key)
      }

      draft.write(kitchen.screening, mentions, dish, name, records, places, proof_only(book))
    } else {
      draft.report(faults.refusal(book, dish))
    }

    prove draft.has_dish(book, dish)
    prove every done in dishes[..at] { draft.has_dish(book, done) } by {
      drafts.keeps_dish(before, draft, book, done)
    }
  }

  draft
}

fn draft_variants(edit draft: Draft, kitchen: Kitchen, faults: Faults, names: Names, places: Size) {
  spec written = kitchen.screening.book
  proved require names.cover(written), draft.is_right(written, places)
  claim draft.has_all(old draft), draft.is_right(written, places)
  claim every _, diet in written.diets { reported.has_unknown_names(written, diet, draft.notes) }
  claim every _, variant in written.variants {
    draft.has_variant(written, written.diets[variant.diet], variant)
  }

  book = kitchen.screening.book
  by_diet = book.variants.values().group_by(variant => variant.diet)
  for key, diet in book.diets {
    invariant draft.has_all(old draft), draft.is_right(book, places)
    invariant every done, earlier in book.diets {
      _rest.has(done) or reported.has_unknown_names(book, earlier, draft.notes)
    }

    invariant every _, variant in book.variants {
      _rest.has(variant.diet) or draft.has_variant(book, book.diets[variant.diet], variant)
    }

    spec before = draft
    offered = by_diet.get(key) else []
    prove every _, variant in book.variants { variant.diet != key or offered.has(variant) }
    variants.add(edit draft, kitchen, faults, names, diet, offered, places)
    prove every _, variant in book.variants {
      if before.has_variant(book, book.diets[variant.diet], variant) {
        draft.has_variant(book, book.diets[variant.diet], variant)
      }
    } by {
      drafts.keeps_variant(before, draft, book, book.diets[variant.diet], variant)
    }
  }
}

// Dishes are in the book's order, and each is followed by its variants. Of the notes, what matters
// most comes last, where it stays on the screen.
fn put_in_order(edit draft: Draft, book: Book, places: ProofOnly<Size>) {
  proved require draft.is_right(book, places)
  claim draft.has_all(old draft), draft.is_right(book, places)
  claim identical(draft.in_written_dishes, old draft.in_written_dishes)

  var ranks = Map<Text, (Int, Int)>()
  for _, item in book.items {
    invariant every key, done in book.items { _rest.has(key) or ranks.has(done.name) }

    ranks[item.name] = (ranks.size, 0)
  }

  for _, variant in book.variants {
    invariant every _, item in book.items { ranks.has(item.name) }
    invariant every key, done in book.variants { _rest.has(key) or ranks.has(done.name) }

    ranks[variant.name] = (ranks[book.items[variant.dish].name].0, ranks.size)
  }

  prove every record in draft.records { ranks.has(record.dish) }
  draft.records.sort_by(record => ranks[record.dish])
  draft.notes.sort_by_int(note => Int(note.topic.severity))
}

pub fn Menu.has_faults(self) -> Bool {
  claim result == any note in @notes {
    note.topic is not :lost_step | :too_small | :not_served | :unlisted_allergen | :unlikely_yield
  }

  @notes.any(note => note.topic.severity is :fault)
}

pub fn Menu.summary(self) -> Text {
  written = @records.size.with_noun("record", "records")
  refused = @notes.count(note => note.topic is :refused).with_noun("dish", "dishes")
  warnings = @notes.count(note => note.topic.severity is :warning)
  ending = if warnings == 0 { "" } else { ", with {warnings.with_noun("warning", "warnings")}" }
  "wrote {written}, and refused {refused}{ending}"
}
