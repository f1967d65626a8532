// Works out what really went into each batch, from its recipe and the kitchen's record. Wherever
// the sheets leave a doubt, every reading of them counts.
import ./concerns { Concern, in_order }
import ./kitchen { Chain, How, Id, Input, Item, Kitchen }
import ./names
import ./records { Batch, Cooked, Ingredient, PastInput, PastItem, Recipe, Records, Use }
import ./shelf { OnHand, Shelf }
import ./written { has_label, has_number, has_recipe, is_cooked, is_on_record }

part cooking/index
part cooking/leftovers
part cooking/lemmas

fn Reader.is_on_record(self, recipe_key: Str) -> Bool {
  claim result == is_on_record(@then, recipe_key)

  @index.batches_of_recipe.has(recipe_key) or @on_hand.has_recipe(recipe_key)
}

// Everything that a name could mean in a batch of `recipe`. A name that matches nothing is taken
// for an ingredient whose label is missing. So is the recipe's own name, as in "Tofu: tofu; oil",
// or else the batch would vouch for itself.
fn Reader.meanings(self, name: Str, recipe: Str) -> List<Id> {
  claim every id: Id {
    result.has(id) == written.may_mean(@then, name, names.key(recipe), id)
  }

  claim not result.is_empty()

  key = names.key(name)
  var ids = List<Id>()
  if @index.recipe_of_batch.has(key) { ids.push(:batch(key)) }
  if @index.batches_of_recipe.get(key) is some(batches) { ids.extend(batches) }

  prove @index.recipe_of_batch.has(key) == has_number(@then.batches, key)
  prove @index.batches_of_recipe.has(key) == is_cooked(@then.batches, key)
  prove @index.recipes.has(key) == has_recipe(@then.recipes, key)
  prove @index.ingredients.has(key) == has_label(@then.ingredients, key)
  prove every id in ids { id is :batch(_) }
  prove every number: Text {
    ids.has(:batch(number)) == written.may_mean(@then, name, names.key(recipe), :batch(number))
  }

  ids.extend(@on_hand.named(key))
  if @index.recipes.has(key) and not @is_on_record(key) { ids.push(:recipe(key)) }
  prove ids.is_empty() == not written.is_made_here(@then, key)

  is_bought = @index.ingredients.has(key) or ids.is_empty() or key == names.key(recipe)
  if is_bought { ids.push(:ingredient(key)) }
  prove every it: Text {
    ids.has(:batch(it)) == written.may_mean(@then, name, names.key(recipe), :batch(it))
  }

  prove every it: Text {
    ids.has(:recipe(it)) == written.may_mean(@then, name, names.key(recipe), :recipe(it))
  }

  prove every it: Text {
    ids.has(:ingredient(it)) == written.may_mean(@then, name, names.key(recipe), :ingredient(it))
  }

  prove every it: Int {
    ids.has(:past(it)) == written.may_mean(@then, name, names.key(recipe), :past(it))
  }

  prove every it: Text { not ids.has(:unread(it)) }
  ids
}

spec fn has_input(inputs: [Input], id: Id) -> Bool {
  any input in inputs { input.id == id }
}

fn add_inputs(edit inputs: List<Input>, more: [Input]) {
  claim every id: Id {
    has_input(inputs, id) == (has_input(old inputs, id) or has_input(more, id))
  }

  inputs.extend(more)
}

fn Reader.inputs(self, name: Str, recipe: Str, how: How) -> List<Input> {
  claim every id: Id {
    has_input(result, id) == written.may_mean(@then, name, names.key(recipe), id)
  }

  key = names.key(name)
  var numbered = @on_hand.numbered(key)
  if @index.recipe_of_batch.has(key) { numbered.push(:batch(key)) }

  @meanings(name, recipe).map(id => {
    is_guess = id is :batch(_) | :past(_) and not numbered.has(id)
    Input {
      id,
      how: if is_guess and how == :by_recipe { :assumed } else { how },
      is_shared: numbered.size > 1 and numbered.has(id),
    }
  })
}

// A recipe that calls for its own name means the thing that's bought, and not its other batches.
fn Reader.line_inputs(self, line: Str, recipe: Str) -> List<Input> {
  claim every id: Id {
    has_input(result, id) == written.line_may_mean(@then, line, names.key(recipe), id)
  }

  if names.are_same(line, recipe) { return [Input { id: :ingredient(names.key(line)) }] }
  @inputs(line, recipe, :by_recipe)
}

// What a recipe calls for. Something that's served as it's bought needs no recipe.
fn Reader.lines(self, recipe: Str) -> List<Text> {
  claim every line: Text { result.has(line) == written.calls_for(@then, recipe, line) }

  key = names.key(recipe)
  if @index.recipes.get(key) is some(lines) { return lines }
  if @index.ingredients.has(key) { [recipe] } else { [] }
}

// If a row's number may mean a batch of something else, the row may not say which of this it used.
fn Reader.is_surely_of(self, batch: Batch, number: Str, recipe: Str) -> Bool {
  claim if written.has_distinct_numbers(@then.batches) {
    result == written.is_surely_of(@then, batch, number, recipe)
  }

  if @index.recipe_of_batch.get(number) is some(cooked) and number != names.key(batch.number) {
    cooked == recipe and @on_hand.are_all_of(number, recipe)
  } else {
    @on_hand.has_number(number) and @on_hand.are_all_of(number, recipe)
  }
}

// Whether this is the very thing that a recipe's line calls for, or a batch of it. Yesterday's tofu
// doesn't stand in for the tofu that's bought, and nor does anything that replaced another line.
fn Reader.fills(self, use: Use, line: Str, batch: Batch) -> Bool {
  claim if written.has_distinct_numbers(@then.batches) {
    result == written.answers_for(@then, use, line, batch)
  }

  (used, wanted) = (names.key(use.name), names.key(line))
  if used == wanted { return true }
  use.instead_of is none
    and wanted != names.key(batch.recipe)
    and @is_surely_of(batch, used, wanted)
}

fn is_dropped(batch: Batch, line: Str) -> Bool {
  claim result == written.takes_out(batch, line)

  batch.left_out.any(name => names.are_same(name, line))
    or batch.used.any(use => use.instead_of is some(name) and names.are_same(name, line))
}

fn Reader.has_name(self, name: Str) -> Bool {
  claim result == written.is_a_name(@then, names.key(name))

  key = names.key(name)
  @index.ingredients.has(key)
    or @index.recipes.has(key)
    or @index.called_for.has(key)
    or @index.recipe_of_batch.has(key)
    or @on_hand.has_number(key)
    or @is_on_record(key)
}

// The ways of writing that nothing was left out.
pub fn says_nothing(words: Str) -> Bool {
  names.key(words) is "none" | "nothing" | "n/a" | "-" | "–" | "—"
}

fn Reader.has_line(self, recipe: Str, name: Str) -> Bool {
  claim result == written.is_line_of(@then, recipe, names.key(name))

  (key, lines) = (names.key(name), @lines(recipe))
  line = lines.first_where(it => names.key(it) == key) else return false
  prove written.calls_for(@then, recipe, line)
  true
}

// What follows "instead of" unless a sheet has that name, and what's under Left out unless the
// recipe does. Those words could hide anything that went in, and names have commas, so they can't
// be split.
fn Reader.strange_words(self, batch: Batch) -> List<Text> {
  claim every words: Text { result.has(words) == written.is_strange(@then, batch, words) }

  replaced = batch.used.filter_map(use => use.instead_of)
  prove every use in batch.used {
    if use.instead_of is some(words) { replaced.has(words) }
  }

  replaced.filter(words => not @has_name(words))
    + batch.left_out.filter(words => not says_nothing(words) and not @has_line(batch.recipe, words))
}

// A row that names its own batch means another with that number, such as one of yesterday's
// that wasn't kept.
fn Reader.own_numbers(self, batch: Batch) -> List<Text> {
  claim every words: Text {
    result.has(words)
      == (written.is_its_own(@then, batch, names.key(words))
        and any use in batch.used { use.name == words })
  }

  number = names.key(batch.number)
  own = batch.used.map(use => use.name).filter(name => names.key(name) == number)
  if own.is_empty() or @index.ingredients.has(number) or @on_hand.has_number(number) { return [] }
  own
}

fn Reader.unread_words(self, batch: Batch) -> List<Text> {
  @strange_words(batch) + @own_numbers(batch)
}

// What went into a batch because its recipe says so, and its row doesn't say otherwise.
fn Reader.planned_inputs(self, batch: Batch) -> List<Input> {
  claim if written.has_distinct_numbers(@then.batches) {
    every id: Id {
      has_input(result, id) == written.is_planned(@then, batch, id)
    }
  }

  lines = @lines(batch.recipe)
  var inputs = List<Input>()
  for at, line in lines {
    invariant if written.has_distinct_numbers(@then.batches) {
      every id: Id { has_input(inputs, id) == @plans(batch, lines[..at], id) }
    }

    if @is_planned(batch, line) { add_inputs(edit inputs, @line_inputs(line, batch.recipe)) }
  }

  prove every id: Id {
    every line: Text {
      if written.calls_for(@then, batch.recipe, line)
          and written.is_left_to_recipe(@then, batch, line)
          and written.line_may_mean(@then, line, names.key(batch.recipe), id) {
        @plans(batch, lines, id)
      }
    }
  }

  prove every line in lines { written.calls_for(@then, batch.recipe, line) }
  prove every id: Id {
    @plans(batch, lines, id) == written.is_planned(@then, batch, id)
  } by {
    unfold written.is_planned(@then, batch, id) 1
  }

  inputs
}

fn Reader.is_planned(self, batch: Batch, line: Str) -> Bool {
  claim if written.has_distinct_numbers(@then.batches) {
    result == written.is_left_to_recipe(@then, batch, line)
  }

  not is_dropped(batch, line) and not batch.used.any(use => @fills(use, line, batch))
}

spec fn Reader.plans(self, batch: Batch, lines: [Text], id: Id) -> Bool {
  any line in lines {
    written.is_left_to_recipe(@then, batch, line)
      and written.line_may_mean(@then, line, names.key(batch.recipe), id)
  }
}

fn Reader.used_inputs(self, batch: Batch, lines: [Text]) -> List<Input> {
  claim every id: Id { has_input(result, id) == written.is_used(@then, batch, id) }

  batch.used.flat_map(use => @inputs(use.name, batch.recipe, @how_used(use, lines, batch)))
}

fn Reader.how_used(self, use: Use, lines: [Text], batch: Batch) -> How {
  if use.instead_of is some(planned) { return :instead_of(planned) }
  if lines.any(line => @fills(use, line, batch)) { :by_recipe } else { :added }
}

fn Reader.unread_inputs(self, batch: Batch) -> List<Input> {
  claim every id: Id { has_input(result, id) == written.is_hidden(@then, batch, id) }

  unread = @unread_words(batch)
  prove every words in batch.left_out {
    if written.is_strange(@then, batch, words) { unread.has(words) }
  }

  prove every use in batch.used {
    if use.instead_of is some(words) and written.is_strange(@then, batch, words) {
      unread.has(words)
    }
  }

  unread.map(words => Input { id: :unread(names.key(words)), how: :unread })
}

// A row may be written long after its batch is cooked, so it may mean a leftover that had been
// thrown out by then.
fn Reader.late_inputs(self, batch: Batch) -> List<Input> {
  claim every id: Id {
    has_input(result, id) == written.is_named_late(@index.records.kept, @then, batch, id)
  }

  batch.used.flat_map(use => @discard_inputs(names.key(use.name), batch))
}

fn Reader.discard_inputs(self, key: Str, batch: Batch) -> List<Input> {
  claim every id: Id {
    has_input(result, id) == written.may_mean_discard(@index.records.kept, @then, batch, key, id)
  }

  is_another = @index.recipe_of_batch.has(key) and key != names.key(batch.number)
  if is_another or @on_hand.has_number(key) { return [] }
  @index.shelf.numbered(key).map(id => Input { id, how: :assumed })
}

fn Reader.batch_item(self, batch: Batch) -> Item {
  claim if written.has_distinct_numbers(@then.batches) {
    every id: Id {
      has_input(result.inputs, id)
        == (written.puts_in(@then, batch, id)
          or written.is_named_late(@index.records.kept, @then, batch, id))
    }
  }

  claim every concern: Concern {
    result.concerns.has(concern)
      == (concern == :unknown and not written.has_lines(@then, batch.recipe))
  }

  lines = @lines(batch.recipe)
  prove lines.is_empty() or written.calls_for(@then, batch.recipe, lines[0])

  dropped = lines.filter(line => is_dropped(batch, line))
  var inputs = @planned_inputs(batch)
  add_inputs(edit inputs, @used_inputs(batch, lines))
  add_inputs(edit inputs, @unread_inputs(batch))
  add_inputs(edit inputs, @late_inputs(batch))

  Item {
    name: batch.recipe,
    detail: batch.number,
    concerns: if lines.is_empty() { [:unknown] } else { [] },
    inputs,
    dropped: dropped.flat_map(line => @meanings(line, batch.recipe)),
  }
}

// With no batch on record, nobody can say how a recipe was made. What it calls for still counts.
fn Reader.recipe_item(self, name: Str) -> Item {
  proved require has_recipe(@then.recipes, names.key(name))
  proved require not is_on_record(@then, names.key(name))
  proved require @then == written.for_sauce(@index.records, names.key(name))
  claim is_as_written(@index.records, :recipe(names.key(name)), result)

  lines = @lines(name)
  var inputs = List<Input>()
  for at, line in lines {
    invariant every id: Id {
      has_input(inputs, id)
        == any done in lines[..at] { written.line_may_mean(@then, done, names.key(name), id) }
    }

    add_inputs(edit inputs, @line_inputs(line, name))
  }

  prove every id: Id {
    has_input(inputs, id) == written.is_in_recipe(@then, names.key(name), id)
  }

  Item { name, detail: "No batch on record", concerns: [:unknown], inputs }
}

// The names that the recipes and batches use, and that no sheet explains.
pub fn unmatched_names(records: Records) -> List<Text> { Index(records).unmatched() }

fn Index.unmatched(self) -> List<Text> {
  claim have_no_labels(@records, result)

  var unmatched = Map<Text, Text>()
  now = @reader_after(@records.discards.size)
  for recipe in @records.recipes {
    invariant have_no_labels(@records, unmatched.values())

    now.note_unmatched(edit unmatched, recipe.ingredients, recipe.name)
  }

  for batch in @records.batches {
    invariant have_no_labels(@records, unmatched.values())

    @for_row(batch).note_unmatched(edit unmatched, batch.used.map(use => use.name), batch.recipe)
  }

  unmatched.values()
}

spec fn have_no_labels(records: Records, unmatched: [Text]) -> Bool {
  every name in unmatched { not has_label(records.ingredients, names.key(name)) }
}

fn Reader.note_unmatched(self, edit unmatched: Map<Text, Text>, mentions: [Text], recipe: Str) {
  proved require have_no_labels(@index.records, unmatched.values())
  claim have_no_labels(@index.records, unmatched.values())

  for name in mentions {
    key = names.key(name)
    if not @index.ingredients.has(key) and @meanings(name, recipe).has(:ingredient(key)) {
      _ = unmatched.get_or_insert(key, name)
    }
  }
}

fn stranger(name: Str) -> Item {
  Item { name, detail: "Not on any sheet", concerns: [:unknown] }
}

fn Index.ingredient_items(self, unmatched: [Text]) -> Map<Id, Item> {
  proved require have_no_labels(@records, unmatched)
  claim are_as_written(@records, result)
  claim every key, _ in @ingredients { result.has(:ingredient(key)) }

  var items = Map<Id, Item>()
  for key, item in @ingredients {
    invariant are_as_written(@records, items)

    items[:ingredient(key)] = item
  }

  for name in unmatched {
    invariant are_as_written(@records, items)

    items[:ingredient(names.key(name))] = stranger(name)
  }

  items
}

fn Index.add_recipe(self, edit items: Map<Id, Item>, name: Str) {
  proved require are_as_written(@records, items) and has_recipe(@records.recipes, names.key(name))
  claim are_as_written(@records, items) and every id, _ in old items { items.has(id) }
  claim is_on_record(written.for_sauce(@records, names.key(name)), names.key(name))
    or items.has(:recipe(names.key(name)))

  (key, reader) = (names.key(name), @for_sauce(name))
  if not reader.is_on_record(key) { items[:recipe(key)] = reader.recipe_item(name) }
}

fn Index.add_batch(self, edit items: Map<Id, Item>, batch: Batch) {
  proved require @records.batches.has(batch)
  claim if written.has_distinct_numbers(@records.batches) and are_as_written(@records, old items) {
    are_as_written(@records, items)
  }

  claim items.has(:batch(names.key(batch.number))) and every id, _ in old items { items.has(id) }

  reader = @for_row(batch)
  (number, item) = (names.key(batch.number), reader.batch_item(batch))
  proof if written.has_distinct_numbers(@records.batches) {
    speaks_for_its_number(@records, batch, :batch(number))
    prove every id: Id {
      has_input(item.inputs, id) == written.is_in_row(@records, batch, id)
    }

    prove is_as_written(@records, :batch(number), item)
  }

  items[:batch(number)] = item
  prove if written.has_distinct_numbers(@records.batches) and are_as_written(@records, old items) {
    are_as_written(@records, items)
  }

  @add_unread(edit items, reader, batch)
}

fn Reader.unread_item(self, batch: Batch, name: Str) -> Item {
  claim result.inputs.is_empty() and result.concerns == [:unknown]

  if not (batch.left_out.has(name) and @has_name(name)) { return stranger(name) }
  Item { ..stranger(name), detail: "Under Left out, but not in the recipe" }
}

fn Index.add_unread(self, edit items: Map<Id, Item>, reader: Reader, batch: Batch) {
  claim if are_as_written(@records, old items) { are_as_written(@records, items) }
  claim every id, _ in old items { items.has(id) }

  for name in reader.unread_words(batch) {
    invariant if are_as_written(@records, old items) { are_as_written(@records, items) }

    items[:unread(names.key(name))] = reader.unread_item(batch, name)
  }
}

// The map has every link and every concern that the sheets give, and no others.
pub spec fn is_map_of(kitchen: Kitchen, records: Records) -> Bool {
  every id: Id {
    (every part: Id {
      kitchen.went_into(part, id) == written.went_into(records, part, id)
    }) and (every it: Concern { kitchen.brings(id, it) == written.brings(records, id, it) })
  }
}

pub fn kitchen_of(records: Records) -> Kitchen {
  claim if written.has_distinct_numbers(records.batches) { is_map_of(result, records) }

  declared = declared_kitchen(records)
  proof if written.has_distinct_numbers(records.batches) { leads_as_written(declared, records) }
  with_unknown_batches(declared)
}

// Gives unknown contents to each batch that's made of nothing.
fn with_unknown_batches(declared: Kitchen) -> Kitchen {
  claim every id: Id { result.inputs(id) == declared.inputs(id) }
  claim every id: Id {
    every it: Concern {
      result.brings(id, it)
        == (declared.brings(id, it) or (it == :unknown and is_hollow(declared, id)))
    }
  }

  var items = Map<Id, Item>()
  for id, item in declared.items {
    invariant every other: Id {
      items.has(other) == (declared.items.has(other) and not _rest.has(other))
    }

    invariant every other, it in items {
      declared.items.get(other) is some(was) and is_marked(it, was, is_hollow(declared, other))
    }

    items[id] = marked(item, declared.is_made_of_nothing(id))
  }

  Kitchen { items }
}

spec fn is_marked(item: Item, was: Item, is_unknown: Bool) -> Bool {
  item.inputs == was.inputs and every it: Concern {
    item.concerns.has(it) == (was.concerns.has(it) or (it == :unknown and is_unknown))
  }
}

fn marked(item: Item, is_unknown: Bool) -> Item {
  claim is_marked(result, item, is_unknown)

  if is_unknown {
    Item { ..item, concerns: in_order(item.concerns + [:unknown]) }
  } else {
    item
  }
}

fn declared_kitchen(records: Records) -> Kitchen {
  claim if written.has_distinct_numbers(records.batches) { is_as_declared(result, records) }

  index = Index(records)
  kitchen = index.declared_kitchen()
  proof if written.has_distinct_numbers(records.batches) {
    declares_alike(kitchen, index.records, records)
  }

  kitchen
}

fn Index.declared_kitchen(self) -> Kitchen {
  claim if written.has_distinct_numbers(@records.batches) { is_as_declared(result, @records) }

  var items = @ingredient_items(@unmatched())
  for at, recipe in @records.recipes {
    // Each item so far is as the sheets give it, and none has been missed.
    invariant are_as_written(@records, items)
    invariant covers(items, @records, @records.recipes[..at], [])

    @add_recipe(edit items, recipe.name)
  }

  for at, batch in @records.batches {
    invariant if written.has_distinct_numbers(@records.batches) { are_as_written(@records, items) }
    invariant covers(items, @records, @records.recipes, @records.batches[..at])

    @add_batch(edit items, batch)
    prove every done in @records.batches[..at] { items.has(:batch(names.key(done.number))) }
  }

  prove if written.has_distinct_numbers(@records.batches) { are_as_written(@records, items) }
  @add_past(edit items)
  kitchen = Kitchen { items }
  proof if written.has_distinct_numbers(@records.batches) { leaves_nothing_out(kitchen, @records) }
  kitchen
}

// So each claim about what reaches a dish on the map is also about what reaches it on the sheets.
pub proof fn reaches_as_written(kitchen: Kitchen, records: Records, served: [Id]) {
  require is_map_of(kitchen, records)
  claim every concern: Concern {
    kitchen.reaches(concern, served) == written.reaches(records, concern, served)
  }
}
