// Cooking a dish again, with something else in place of what went into it.
import ./cooking { says_nothing }
import ./names
import ./records { Batch, Records, Use }

// One way to fill a place in the new batch, and what that writes in its row.
pub data Option { label: Text, use: Use? = none, left_out: Text? = none }

// Something that the old batch used or left out, and what the new one could. The first option
// changes nothing.
pub data Slot { title: Text, options: List<Option> }

fn batch_option(batch: Batch, use: Use) -> Option {
  label = if batch.made.is_empty() { batch.number } else { "{batch.number}, made {batch.made}" }
  Option { label, use: Use { ..use, name: batch.number } }
}

fn is_called_for(records: Records, recipe: Str, name: Str) -> Bool {
  records.recipes.any(it => {
    names.are_same(it.name, recipe) and it.ingredients.any(line => names.are_same(line, name))
  })
}

// A line that's put back is written under Used, so that nothing else in the row can take it out.
fn back_to_recipe(records: Records, recipe: Str, name: Str) -> Option {
  if not is_called_for(records, recipe, name) { return Option { label: "As the recipe says" } }
  Option { label: "{name}, as the recipe says", use: Use { name } }
}

fn slot_of(records: Records, recipe: Str, use: Use) -> Slot {
  var slot = Slot { title: use.name, options: [Option { label: use.name, use }] }
  if records.batch(use.name) is some(used) {
    others = records.batches_of(used.recipe).filter(batch => batch != used)
    slot = Slot { title: used.recipe, options: ([used] + others).map(it => batch_option(it, use)) }
  }

  if use.instead_of is some(planned) {
    slot.options.push(back_to_recipe(records, recipe, planned))
  } else if not is_called_for(records, recipe, slot.title) {
    slot.options.push(Option { label: "Leave it out" })
  }

  slot
}

pub fn slots_of(records: Records, batch: Batch) -> List<Slot> {
  left_out = batch.left_out.filter(name => not says_nothing(name)).map(name => Slot {
    title: name,
    options: [
      Option { label: "Left out", left_out: name },
      back_to_recipe(records, batch.recipe, name),
    ],
  })

  batch.used.map(use => slot_of(records, batch.recipe, use)) + left_out
}

// The new batch, given the option that's picked for each slot, by their positions. It has no
// station, since it's served by a swap that can be taken back.
pub fn cooked_again(records: Records, batch: Batch, picks: Map<Int, Int>) -> Batch {
  claim result.recipe == batch.recipe and not is_taken(records, names.key(result.number))

  var used = List<Use>(), left_out = List<Text>()
  for at, slot in slots_of(records, batch) {
    option = slot.options.get(picks.get(at) else 0) else slot.options[0]
    if option.use is some(use) { used.push(use) }
    if option.left_out is some(name) { left_out.push(name) }
  }

  Batch {
    ..batch,
    number: unused_number(records, batch.number),
    made: "to order",
    station: "",
    used,
    left_out,
  }
}

fn mentions(use: Use, key: Str) -> Bool {
  names.key(use.name) == key or (use.instead_of is some(name) and names.key(name) == key)
}

fn is_taken(records: Records, key: Str) -> Bool {
  records.batches.any(batch => names.key(batch.number) == key)
    or records.leftovers.any(leftover => names.key(leftover.batch.number) == key)
    or records.batches.any(batch => batch.used.any(use => mentions(use, key)))
    or records.recipes.any(recipe => recipe.ingredients.any(line => names.key(line) == key))
}

// A row may name a batch that nobody wrote down. A new one with that number would vouch for it.
fn unused_number(records: Records, number: Str) -> Text {
  claim not is_taken(records, names.key(result))

  var count = 2
  loop {
    candidate = "{number}/{count}"
    if not is_taken(records, names.key(candidate)) { return candidate }
    count += 1
  }
}
