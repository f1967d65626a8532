// Works out what really went into each batch, from its recipe and the kitchen's record. Wherever
// the sheets leave a doubt, every reading of them counts.
import ./concerns { in_order }
import ./kitchen { How, Id, Input, Item, Kitchen }
import ./names
import ./records { Batch, Ingredient, Recipe, Records, Use }
import ./written { has_label, has_number, has_recipe, is_cooked }

part index

pub fn batch_id(number: Str) -> Id { :batch(names.key(number)) }

// Everything that a name could mean in a batch of `recipe`. A name that matches nothing is taken
// for an ingredient whose label is missing. So is the recipe's own name, as in "Tofu: tofu; oil",
// or else the batch would vouch for itself.
fn Index.meanings(self, name: Str, recipe: Str) -> List<Id> {
  key = names.key(name)
  var ids = List<Id>()
  if @recipe_of_batch.has(key) { ids.push(:batch(key)) }
  if @batches_of_recipe.get(key) is some(batches) {
    ids.extend(batches)
  } else if @recipes.has(key) {
    ids.push(:recipe(key))
  }

  is_bought = @ingredients.has(key) or ids.is_empty() or key == names.key(recipe)
  if is_bought { ids.push(:ingredient(key)) }
  ids
}

fn Index.inputs(self, name: Str, recipe: Str, how: How) -> List<Input> {
  @meanings(name, recipe).map(id => {
    is_guess = id is :batch(key) and key != names.key(name)
    Input { id, how: if is_guess and how == :by_recipe { :assumed } else { how } }
  })
}

// A recipe that calls for its own name means the thing that's bought, and not its other batches.
fn Index.line_inputs(self, line: Str, recipe: Str) -> List<Input> {
  if names.are_same(line, recipe) { return [Input { id: :ingredient(names.key(line)) }] }
  @inputs(line, recipe, :by_recipe)
}

// What a recipe calls for. Something that's served as it's bought needs no recipe.
fn Index.lines(self, recipe: Str) -> List<Text> {
  key = names.key(recipe)
  if @recipes.get(key) is some(lines) { return lines }
  if @ingredients.has(key) { [recipe] } else { [] }
}

// Whether this is the very thing that a recipe's line calls for, or a batch of it. Yesterday's tofu
// doesn't stand in for the tofu that's bought, and nor does anything that replaced another line.
fn Index.fills(self, use: Use, line: Str, recipe: Str) -> Bool {
  (used, wanted) = (names.key(use.name), names.key(line))
  if used == wanted { return true }
  use.instead_of is none and wanted != names.key(recipe) and @recipe_of_batch.get(used) == wanted
}

fn is_dropped(batch: Batch, line: Str) -> Bool {
  batch.left_out.any(name => names.are_same(name, line))
    or batch.used.any(use => use.instead_of is some(name) and names.are_same(name, line))
}

fn Index.has_name(self, name: Str) -> Bool {
  key = names.key(name)
  @ingredients.has(key)
    or @recipes.has(key)
    or @called_for.has(key)
    or @recipe_of_batch.has(key)
    or @batches_of_recipe.has(key)
}

// What follows "instead of", and any substitution under Left out, unless a sheet has that name.
// Those words could hide anything that went in, and names have commas, so they can't be split.
fn Index.unread_words(self, batch: Batch) -> List<Text> {
  replaced = batch.used.filter_map(use => use.instead_of)
  misplaced = batch.left_out.filter(words => names.key(words).contains(" instead"))
  (replaced + misplaced).filter(words => not @has_name(words))
}

fn Index.batch_item(self, batch: Batch) -> Item {
  lines = @lines(batch.recipe)
  var item = Item { name: batch.recipe, detail: batch.number }
  if lines.is_empty() { item.concerns.push(:unknown) }

  for line in lines {
    if is_dropped(batch, line) {
      item.dropped.extend(@meanings(line, batch.recipe))
    } else if not batch.used.any(use => @fills(use, line, batch.recipe)) {
      item.inputs.extend(@line_inputs(line, batch.recipe))
    }
  }

  for use in batch.used {
    how: How = match use.instead_of {
      some(planned) => :instead_of(planned)
      none => if lines.any(line => @fills(use, line, batch.recipe)) { :by_recipe } else { :added }
    }

    item.inputs.extend(@inputs(use.name, batch.recipe, how))
  }

  for words in @unread_words(batch) {
    item.inputs.push(Input { id: :unread(names.key(words)), how: :unread })
  }

  item
}

// With no batch on record, nobody can say how a recipe was made. What it calls for still counts.
fn Index.recipe_item(self, name: Str) -> Item {
  inputs = @lines(name).flat_map(line => @line_inputs(line, name))
  Item { name, detail: "No batch on record", concerns: [:unknown], inputs }
}

// The names that the recipes and batches use, and that no sheet explains.
pub fn unmatched_names(records: Records) -> List<Text> { Index(records).unmatched(records) }

fn Index.unmatched(self, records: Records) -> List<Text> {
  mentions = records.recipes.flat_map(recipe => recipe.ingredients.map(name => (name, recipe.name)))
    + records.batches.flat_map(batch => batch.used.map(use => (use.name, batch.recipe)))

  var unmatched = Map<Text, Text>()
  for (name, recipe) in mentions {
    key = names.key(name)
    if not @ingredients.has(key) and @meanings(name, recipe).has(:ingredient(key)) {
      _ = unmatched.get_or_insert(key, name)
    }
  }

  unmatched.values()
}

fn stranger(name: Str) -> Item {
  Item { name, detail: "Not on any sheet", concerns: [:unknown] }
}

pub fn kitchen_of(records: Records) -> Kitchen {
  index = Index(records)
  var items = Map<Id, Item>()
  for key, item in index.ingredients { items[:ingredient(key)] = item }

  for name in index.unmatched(records) { items[:ingredient(names.key(name))] = stranger(name) }

  for recipe in records.recipes {
    key = names.key(recipe.name)
    if not index.batches_of_recipe.has(key) { items[:recipe(key)] = index.recipe_item(recipe.name) }
  }

  for batch in records.batches {
    items[batch_id(batch.number)] = index.batch_item(batch)
    for name in index.unread_words(batch) { items[:unread(names.key(name))] = stranger(name) }
  }

  Kitchen { items }
}
