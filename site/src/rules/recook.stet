// Cooking a dish again, with something else in place of what went into it.
import ./names
import ./records { Batch, Records, Use }

// One way to fill a place in the new batch. With no `use`, it goes back to the recipe.
pub data Option { label: Text, use: Use? }

// Something that the old batch used, and what the new one could. The first option changes nothing.
pub data Slot { title: Text, options: List<Option> }

fn batch_option(batch: Batch, use: Use) -> Option {
  label = if batch.made.is_empty() { batch.number } else { "{batch.number}, made {batch.made}" }
  Option { label, use: Use { ..use, name: batch.number } }
}

fn is_called_for(records: Records, recipe: Str, name: Str) -> Bool {
  records.recipes.any(it => {
    names.are_same(it.name, recipe) and it.ingredients.any(line => names.are_same(line, name))
  })
}

fn slot_of(records: Records, recipe: Str, use: Use) -> Slot {
  var slot = Slot { title: use.name, options: [Option { label: use.name, use }] }
  if records.batch(use.name) is some(used) {
    others = records.batches_of(used.recipe).filter(batch => batch != used)
    slot = Slot { title: used.recipe, options: ([used] + others).map(it => batch_option(it, use)) }
  }

  if use.instead_of is some(planned) {
    is_line = is_called_for(records, recipe, planned)
    label: Text = if is_line { "{planned}, as the recipe says" } else { "As the recipe says" }
    slot.options.push(Option { label, use: none })
  } else if not is_called_for(records, recipe, slot.title) {
    slot.options.push(Option { label: "Leave it out", use: none })
  }

  slot
}

pub fn slots_of(records: Records, batch: Batch) -> List<Slot> {
  batch.used.map(use => slot_of(records, batch.recipe, use))
}

// The new batch, given the option that's picked for each slot, by their positions. It has no
// station, since it's served by a swap that can be taken back.
pub fn cooked_again(records: Records, batch: Batch, picks: Map<Int, Int>) -> Batch {
  claim result.recipe == batch.recipe and not is_taken(records, names.key(result.number))

  var used = List<Use>()
  for at, slot in slots_of(records, batch) {
    option = slot.options.get(picks.get(at) else 0) else slot.options[0]
    if option.use is some(use) { used.push(use) }
  }

  Batch {
    ..batch,
    number: unused_number(records, batch.number),
    made: "to order",
    station: "",
    used,
  }
}

fn mentions(use: Use, key: Str) -> Bool {
  names.key(use.name) == key or (use.instead_of is some(name) and names.key(name) == key)
}

fn is_taken(records: Records, key: Str) -> Bool {
  records.batches.any(batch => names.key(batch.number) == key)
    or records.batches.any(batch => batch.used.any(use => mentions(use, key)))
    or records.recipes.any(recipe => recipe.ingredients.any(line => names.key(line) == key))
}

// A row may name a batch that nobody wrote down. A new one with that number would vouch for it.
fn unused_number(records: Records, number: Str) -> Text {
  claim not is_taken(records, names.key(result))

  var count = 2
  loop {
    candidate = "{number}/{count}"
    if not is_taken(records, names.key(candidate)) { return candidate }
    count += 1
  }
}
