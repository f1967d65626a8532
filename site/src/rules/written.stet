// What the sheets say went into what, stated from their rows alone. Only claims read this. It
// shares nothing with cooking.stet, which is proved against it, but the keys of names.
import ./concerns { Concern }
import ./kitchen { Chain, Id }
import ./names { key }
import ./records {
  Batch, Cooked, Discard, Ingredient, Leftover, PastInput, PastItem, Recipe, Records, Use,
}

pub spec fn has_label(ingredients: [Ingredient], name_key: Str) -> Bool {
  any ingredient in ingredients { key(ingredient.name) == name_key }
}

pub spec fn has_recipe(recipes: [Recipe], name_key: Str) -> Bool {
  any recipe in recipes { key(recipe.name) == name_key }
}

pub spec fn has_number(batches: [Batch], name_key: Str) -> Bool {
  any batch in batches { key(batch.number) == name_key }
}

pub spec fn is_cooked(batches: [Batch], name_key: Str) -> Bool {
  any batch in batches { key(batch.recipe) == name_key }
}

pub spec fn is_called_for(recipes: [Recipe], name_key: Str) -> Bool {
  any recipe in recipes {
    any line in recipe.ingredients { key(line) == name_key }
  }
}

pub spec fn is_labeled(ingredients: [Ingredient], name_key: Str, concern: Concern) -> Bool {
  any it in ingredients { key(it.name) == name_key and it.concerns.has(concern) }
}

pub spec fn has_line(recipes: [Recipe], name_key: Str, line: Str) -> Bool {
  any recipe in recipes {
    key(recipe.name) == name_key and recipe.ingredients.has(line)
  }
}

pub spec fn is_batch_of(batches: [Batch], number_key: Str, recipe_key: Str) -> Bool {
  any batch in batches {
    key(batch.number) == number_key and key(batch.recipe) == recipe_key
  }
}

pub spec fn has_distinct_numbers(batches: [Batch]) -> Bool {
  every later in 0..batches.size {
    every earlier in 0..later { key(batches[earlier].number) != key(batches[later].number) }
  }
}

pub spec fn has_leftover_numbered(leftovers: [Leftover], name_key: Str) -> Bool {
  any leftover in leftovers { key(leftover.batch.number) == name_key }
}

pub spec fn has_leftover_of(leftovers: [Leftover], name_key: Str) -> Bool {
  any leftover in leftovers { key(leftover.batch.recipe) == name_key }
}

// A leftover is a batch on record too.
pub spec fn is_on_record(records: Records, name_key: Str) -> Bool {
  is_cooked(records.batches, name_key) or has_leftover_of(records.kept, name_key)
}

// A leftover goes by its number, and by its recipe.
pub spec fn names_leftover(leftovers: [Leftover], name_key: Str, place: Int) -> Bool {
  opaque
  any it in leftovers {
    it.origin.place == place
      and (key(it.batch.number) == name_key or key(it.batch.recipe) == name_key)
  }
}

pub spec fn numbers_leftover(leftovers: [Leftover], number_key: Str, place: Int) -> Bool {
  any it in leftovers {
    it.origin.place == place and key(it.batch.number) == number_key
  }
}

pub spec fn is_made_here(records: Records, name_key: Str) -> Bool {
  has_number(records.batches, name_key)
    or has_leftover_numbered(records.kept, name_key)
    or is_on_record(records, name_key)
    or has_recipe(records.recipes, name_key)
}

// Whether a name in a batch of some recipe may stand for an item.
pub spec fn may_mean(records: Records, name: Str, recipe_key: Str, id: Id) -> Bool {
  opaque
  match id {
    :batch(number) => (number == key(name) and has_number(records.batches, number))
      or is_batch_of(records.batches, number, key(name))
    :recipe(it) =>
      it == key(name) and has_recipe(records.recipes, it) and not is_on_record(records, it)
    :ingredient(it) => it == key(name)
      and (has_label(records.ingredients, it) or it == recipe_key or not is_made_here(records, it))
    :past(place) => names_leftover(records.kept, key(name), place)
    :unread(_) => false
  }
}

pub spec fn line_may_mean(records: Records, line: Str, recipe_key: Str, id: Id) -> Bool {
  if key(line) == recipe_key {
    id == :ingredient(key(line))
  } else {
    may_mean(records, line, recipe_key, id)
  }
}

pub spec fn calls_for(records: Records, recipe: Str, line: Str) -> Bool {
  if has_recipe(records.recipes, key(recipe)) {
    has_line(records.recipes, key(recipe), line)
  } else {
    line == recipe and has_label(records.ingredients, key(recipe))
  }
}

// The row replaces or leaves out that very line.
pub spec fn takes_out(batch: Batch, line: Str) -> Bool {
  (any name in batch.left_out { key(name) == key(line) })
    or any use in batch.used { use.instead_of is some(name) and key(name) == key(line) }
}

// A leftover has this number, and is of some other recipe.
pub spec fn has_leftover_of_another(
  leftovers: [Leftover],
  number_key: Str,
  recipe_key: Str,
) -> Bool {
  any it in leftovers {
    key(it.batch.number) == number_key and key(it.batch.recipe) != recipe_key
  }
}

// Whichever batch this row means by a number, it's of that recipe. It can't mean its own.
pub spec fn is_surely_of(records: Records, batch: Batch, number_key: Str, recipe_key: Str) -> Bool {
  opaque
  is_cooked_now = number_key != key(batch.number) and has_number(records.batches, number_key)
  (is_cooked_now or has_leftover_numbered(records.kept, number_key))
    and (not is_cooked_now or is_batch_of(records.batches, number_key, recipe_key))
    and not has_leftover_of_another(records.kept, number_key, recipe_key)
}

// The entry names the line itself, or says which batch of it was used.
pub spec fn answers_for(records: Records, use: Use, line: Str, batch: Batch) -> Bool {
  key(use.name) == key(line)
    or (use.instead_of is none
      and key(line) != key(batch.recipe)
      and is_surely_of(records, batch, key(use.name), key(line)))
}

pub spec fn is_left_to_recipe(records: Records, batch: Batch, line: Str) -> Bool {
  not takes_out(batch, line)
    and not any use in batch.used { answers_for(records, use, line, batch) }
}

pub spec fn is_a_name(records: Records, name_key: Str) -> Bool {
  opaque
  has_label(records.ingredients, name_key)
    or is_made_here(records, name_key)
    or is_called_for(records.recipes, name_key)
}

// The ways of writing that nothing was left out.
spec fn is_blank_mark(words_key: Str) -> Bool {
  words_key is "none" | "nothing" | "n/a" | "-" | "–" | "—"
}

// No batch went into itself, so its own number means some other batch, which isn't on record
// unless it's a leftover.
pub spec fn is_its_own(records: Records, batch: Batch, name_key: Str) -> Bool {
  name_key == key(batch.number)
    and not has_label(records.ingredients, name_key)
    and not has_leftover_numbered(records.kept, name_key)
}

pub spec fn is_line_of(records: Records, recipe: Str, name_key: Str) -> Bool {
  opaque
  any line: Text { calls_for(records, recipe, line) and key(line) == name_key }
}

// Words in a batch's row that could hide what went in. Only a name can be replaced, and only a line
// of its recipe can be left out.
pub spec fn is_strange(records: Records, batch: Batch, words: Str) -> Bool {
  is_replaced = any use in batch.used { use.instead_of == words }
  is_left_out = batch.left_out.has(words) and not is_blank_mark(key(words))
  (is_replaced and not is_a_name(records, key(words)))
    or (is_left_out and not is_line_of(records, batch.recipe, key(words)))
}

pub spec fn is_used(records: Records, batch: Batch, id: Id) -> Bool {
  opaque
  any use in batch.used { may_mean(records, use.name, key(batch.recipe), id) }
}

pub spec fn is_hidden(records: Records, batch: Batch, id: Id) -> Bool {
  opaque
  :unread(words_key) = id else return false
  is_replaced = any use in batch.used { use.instead_of is some(words) and key(words) == words_key }
  is_left_out = any words in batch.left_out { key(words) == words_key }
  is_put_in = any use in batch.used { key(use.name) == words_key }
  (is_replaced and not is_a_name(records, words_key))
    or (is_left_out
      and not is_blank_mark(words_key)
      and not is_line_of(records, batch.recipe, words_key))
    or (is_put_in and is_its_own(records, batch, words_key))
}

pub spec fn is_planned(records: Records, batch: Batch, id: Id) -> Bool {
  opaque
  any line: Text {
    calls_for(records, batch.recipe, line)
      and is_left_to_recipe(records, batch, line)
      and line_may_mean(records, line, key(batch.recipe), id)
  }
}

// Whether a batch's row and its recipe put an item into it.
pub spec fn puts_in(records: Records, batch: Batch, id: Id) -> Bool {
  is_planned(records, batch, id) or is_used(records, batch, id) or is_hidden(records, batch, id)
}

// With no batch on record, all that a recipe calls for went into it.
pub spec fn is_in_recipe(records: Records, name_key: Str, id: Id) -> Bool {
  any line: Text {
    has_line(records.recipes, name_key, line) and line_may_mean(records, line, name_key, id)
  }
}

// It's an ingredient of a leftover, and its present label still has this concern.
pub spec fn is_still_labeled(records: Records, item: PastItem, concern: Concern) -> Bool {
  opaque
  item.label is some(it) and item.inputs.is_empty() and is_labeled(records.ingredients, it, concern)
}

// Its present label says all that it did, so the present ingredient takes its place.
pub spec fn is_superseded(records: Records, item: PastItem) -> Bool {
  opaque
  item.label is some(it)
    and has_label(records.ingredients, it)
    and item.inputs.is_empty()
    and every concern in item.concerns { is_labeled(records.ingredients, it, concern) }
}

// Where a past ingredient went, so does the present one, if it's on the sheet.
pub spec fn stands_for(records: Records, place: Int, id: Id) -> Bool {
  opaque
  item = records.past.get(place) else return id == :past(place)
  (id == :past(place) and not is_superseded(records, item))
    or (id is :ingredient(it) and item.label == it and has_label(records.ingredients, it))
}

pub spec fn is_among(records: Records, inputs: [PastInput], id: Id) -> Bool {
  any input in inputs { stands_for(records, input.place, id) }
}

pub spec fn discards_before(records: Records, cooked: Cooked) -> Int {
  records.discards.find_where(it => it.cooked.has(cooked)) else records.discards.size
}

pub spec fn is_discarded(discards: [Discard], leftover: Leftover) -> Bool {
  any it in discards {
    it.tag.number == leftover.batch.number and it.tag.origin == leftover.origin
  }
}

// The records as if the first `count` leftovers that were thrown out had never been kept.
pub spec fn after_discards(records: Records, count: Int) -> Records {
  Records {
    ..records,
    kept: records.kept.filter(it => not is_discarded(records.discards[..count], it)),
  }
}

// A row is read with the leftovers that were on hand when it came on record.
pub spec fn for_row(records: Records, batch: Batch) -> Records {
  cooked = Cooked { number: key(batch.number), recipe: key(batch.recipe) }
  after_discards(records, discards_before(records, cooked))
}

// So is a sauce that has no batch on record, from when a row first led to it.
pub spec fn for_sauce(records: Records, name_key: Str) -> Records {
  after_discards(records, discards_before(records, Cooked { recipe: name_key }))
}

// It's the number of a leftover that had been thrown out by `then`, and can mean no other batch.
pub spec fn may_mean_discard(
  kept: [Leftover],
  then: Records,
  batch: Batch,
  number_key: Str,
  id: Id,
) -> Bool {
  opaque
  id is :past(place)
    and numbers_leftover(kept, number_key, place)
    and not has_leftover_numbered(then.kept, number_key)
    and (number_key == key(batch.number) or not has_number(then.batches, number_key))
}

pub spec fn is_named_late(kept: [Leftover], then: Records, batch: Batch, id: Id) -> Bool {
  opaque
  any use in batch.used { may_mean_discard(kept, then, batch, key(use.name), id) }
}

pub spec fn is_in_row(records: Records, batch: Batch, id: Id) -> Bool {
  then = for_row(records, batch)
  puts_in(then, batch, id) or is_named_late(records.kept, then, batch, id)
}

pub spec fn went_into(records: Records, part: Id, whole: Id) -> Bool {
  match whole {
    :batch(number) => any batch in records.batches {
      key(batch.number) == number and is_in_row(records, batch, part)
    }
    :recipe(it) => not is_on_record(for_sauce(records, it), it)
      and is_in_recipe(for_sauce(records, it), it, part)
    :past(place) => records.past.get(place) is some(item) and is_among(records, item.inputs, part)
    :ingredient(_) | :unread(_) => false
  }
}

pub spec fn has_lines(records: Records, recipe: Str) -> Bool {
  any line: Text { calls_for(records, recipe, line) }
}

// An ingredient declares what its labels say. Whatever has no label, no recipe or no batch on
// record has unknown contents. A past item declares what it did at closing, unless the present
// ingredient does that for it.
pub spec fn declares(records: Records, id: Id, concern: Concern) -> Bool {
  match id {
    :ingredient(it) if has_label(records.ingredients, it) =>
      is_labeled(records.ingredients, it, concern)
    :batch(number) => concern == :unknown and not any batch in records.batches {
      key(batch.number) == number and has_lines(records, batch.recipe)
    }
    :past(place) if records.past.get(place) is some(item) and not is_superseded(records, item) =>
      item.concerns.has(concern) and not is_still_labeled(records, item, concern)
    else => concern == :unknown
  }
}

pub spec fn has_links(records: Records, chain: Chain) -> Bool {
  every at in 1..chain.ids.size { went_into(records, chain.ids[at], chain.ids[at - 1]) }
}

// Whether a leftover leads to one was settled at closing.
pub spec fn leads_to_ingredient(records: Records, id: Id) -> Bool {
  any chain: Chain {
    chain.ids[0] == id and has_links(records, chain) and chain.source() is :ingredient(_) | :past(_)
  }
}

// A batch that leads back to no ingredient at all has unknown contents too.
pub spec fn brings(records: Records, id: Id, concern: Concern) -> Bool {
  declares(records, id, concern)
    or (concern == :unknown and id is :batch(_) and not leads_to_ingredient(records, id))
}

// The chain runs from a served batch to something that brings the concern, by links on the sheets.
pub spec fn bears_out(records: Records, chain: Chain, concern: Concern, served: [Id]) -> Bool {
  served.has(chain.ids[0])
    and brings(records, chain.source(), concern)
    and has_links(records, chain)
}

pub spec fn reaches(records: Records, concern: Concern, served: [Id]) -> Bool {
  any chain: Chain { bears_out(records, chain, concern, served) }
}
