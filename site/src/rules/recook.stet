// Cooking a dish again, with something else in place of what went into it.
import ./cooking { says_nothing }
import ./names
import ./phrases { listed }
import ./records { Batch, Pan, Records, Use }

// One way to fill a place in the new batch, and what that writes in its row.
pub data Option { label: Text, use: Use? = none, left_out: Text? = none }

// Something that the old batch used or left out, and what the new one could. The first option
// changes nothing, unless the old row gave the number of a leftover that's been thrown out.
pub data Slot { title: Text, options: List<Option>, has_lost_leftover: Bool = false }

pub fn Slot.is_offered(self) -> Bool { @options.size > 1 or @has_lost_leftover }

fn pan_text(pan: Pan) -> Text {
  if pan.batch.made.is_empty() {
    pan.tag().text()
  } else {
    "{pan.tag().text()}, made {pan.batch.made}"
  }
}

// A row can only give a number, so those that share one are one option, which says so.
fn number_options(records: Records, pans: [Pan], use: Use) -> List<Option> {
  numbers = Map.of(pans, pan => (names.key(pan.batch.number), pan.batch.number))
  numbers.values().map(number => Option {
    label: records.pans_numbered(number).map(pan => pan_text(pan)).join(" or "),
    use: Use { ..use, name: number },
  })
}

fn recipes_of(pans: [Pan]) -> List<Text> {
  Map.of(pans, pan => (names.key(pan.batch.recipe), pan.batch.recipe)).values()
}

// The recipes of the batches that have a number, or else of those that had it and were thrown out.
fn recipes_numbered(records: Records, number: Str) -> List<Text> {
  on_hand = records.pans_numbered(number)
  recipes_of(if on_hand.is_empty() { records.thrown_out_numbered(number) } else { on_hand })
}

// A batch's row as a leftover keeps it. Its numbers will mean other batches in a later service, so
// it names their recipes instead.
pub fn row_to_keep(records: Records, batch: Batch) -> Batch {
  used = batch.used.flat_map(use => {
    recipes = recipes_numbered(records, use.name)
    if recipes.is_empty() { [use] } else { recipes.map(name => Use { ..use, name }) }
  })

  Batch { ..batch, used }
}

fn is_called_for(records: Records, recipe: Str, name: Str) -> Bool {
  records.recipes.any(it => {
    names.are_same(it.name, recipe) and it.ingredients.any(line => names.are_same(line, name))
  })
}

// A line that's put back is written under Used, so that nothing else in the row can take it out.
fn back_to_recipe(records: Records, recipe: Str, name: Str) -> Option {
  if not is_called_for(records, recipe, name) { return Option { label: "As the recipe says" } }
  Option { label: "{name}, as the recipe says", use: Use { name } }
}

// The slot for an entry that gives a batch's number. If the kitchen has none of that sauce left,
// the new row just names the sauce.
fn batch_slot(records: Records, use: Use, made_of: [Text]) -> Slot {
  pans = records.pans_numbered(use.name) + made_of.flat_map(it => records.pans_of(it))
  options = if pans.is_empty() {
    made_of.map(name => Option {
      label: "{name}, with no batch on record",
      use: Use { ..use, name },
    })
  } else {
    number_options(records, pans, use)
  }

  Slot {
    title: listed(made_of, last_joint: "or"),
    options,
    has_lost_leftover: not records.thrown_out_numbered(use.name).is_empty(),
  }
}

fn slot_of(records: Records, pan: Pan, use: Use) -> Slot {
  var slot = Slot { title: use.name, options: [Option { label: use.name, use }] }
  var made_of = recipes_numbered(records, use.name)
  if made_of.is_empty() {
    made_of = [use.name]
    if pan.origin is not none {
      slot.options.extend(number_options(records, records.pans_of(use.name), use))
    }
  } else {
    slot = batch_slot(records, use, made_of)
  }

  recipe = pan.batch.recipe
  if use.instead_of is some(planned) {
    slot.options.push(back_to_recipe(records, recipe, planned))
  } else if not made_of.any(name => is_called_for(records, recipe, name)) {
    slot.options.push(Option { label: "Leave it out" })
  }

  slot
}

pub fn slots_of(records: Records, pan: Pan) -> List<Slot> {
  batch = pan.batch
  left_out = batch.left_out.filter(name => not says_nothing(name)).map(name => Slot {
    title: name,
    options: [
      Option { label: "Left out", left_out: name },
      back_to_recipe(records, batch.recipe, name),
    ],
  })

  batch.used.map(use => slot_of(records, pan, use)) + left_out
}

// The new batch, given the option that's picked for each slot, by their positions. It has no
// station, since it's served by a swap that can be taken back.
pub fn cooked_again(records: Records, pan: Pan, picks: Map<Int, Int>) -> Batch {
  claim result.recipe == pan.batch.recipe and not is_taken(records, names.key(result.number))

  var used = List<Use>(), left_out = List<Text>()
  for at, slot in slots_of(records, pan) {
    option = slot.options.get(picks.get(at) else 0) else slot.options[0]
    if option.use is some(use) { used.push(use) }
    if option.left_out is some(name) { left_out.push(name) }
  }

  Batch {
    ..pan.batch,
    number: unused_number(records, pan.batch.number),
    made: "to order",
    station: "",
    used,
    left_out,
  }
}

fn mentions(use: Use, key: Str) -> Bool {
  names.key(use.name) == key or (use.instead_of is some(name) and names.key(name) == key)
}

fn is_taken(records: Records, key: Str) -> Bool {
  records.batches.any(batch => names.key(batch.number) == key)
    or records.kept.any(leftover => names.key(leftover.batch.number) == key)
    or records.discards.any(discard => discard.cooked.any(it => it.number == key))
    or records.batches.any(batch => batch.used.any(use => mentions(use, key)))
    or records.recipes.any(recipe => recipe.ingredients.any(line => names.key(line) == key))
}

// A row may name a batch that nobody wrote down. A new one with that number would vouch for it.
// One with the number of a row that has since been dropped could pass for that row.
fn unused_number(records: Records, number: Str) -> Text {
  claim not is_taken(records, names.key(result))

  var count = 2
  loop {
    candidate = "{number}/{count}"
    if not is_taken(records, names.key(candidate)) { return candidate }
    count += 1
  }
}
