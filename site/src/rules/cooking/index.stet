// Looking names up in the sheets.
part of cooking

// The sheets, by the keys of their names. Ingredients or recipes that share a name are added
// together. Batches never share a number, since a sheet in which they do is refused, but a leftover
// may have any number.
type Index {
  records: read Records,
  ingredients: Map<Text, Item>,
  recipes: Map<Text, List<Text>>,
  recipe_of_batch: Map<Text, Text>,
  batches_of_recipe: Map<Text, List<Id>>,
  called_for: Set<Text>,
  shelf: Shelf,
}
  claim @shelf.records == @records
  claim holds_labels(@ingredients, @records.ingredients)
  claim holds_lines(@recipes, @records.recipes)
  claim holds_numbers(@recipe_of_batch, @records.batches)
  claim holds_batches(@batches_of_recipe, @records.batches)
  claim every key: Text {
    @called_for.has(key) == written.is_called_for(@records.recipes, key)
  }

// Reads names as they were meant at one time. `then` is the records without the leftovers that had
// been thrown out by that time, and `on_hand` has the rest of them.
type Reader { index: read Index, on_hand: OnHand, then: ProofOnly<Records> }
  claim @then == Records { ..@index.records, kept: @on_hand.all }

spec fn holds_labels(labels: Map<Text, Item>, ingredients: [Ingredient]) -> Bool {
  (every key, item in labels {
    has_label(ingredients, key)
      and item.inputs.is_empty()
      and every concern in item.concerns { written.is_labeled(ingredients, key, concern) }
  })
    and every ingredient in ingredients {
      labels.get(names.key(ingredient.name)) is some(item)
        and every concern in ingredient.concerns { item.concerns.has(concern) }
    }
}

fn labels_of(ingredients: [Ingredient]) -> Map<Text, Item> {
  claim holds_labels(result, ingredients)

  var labels = Map<Text, Item>()
  for at, ingredient in ingredients {
    invariant holds_labels(labels, ingredients[..at])

    blank = Item { name: ingredient.name, detail: ingredient.note }
    edit item = labels.get_or_insert(names.key(ingredient.name), blank)
    item.concerns = in_order(item.concerns + ingredient.concerns)
  }

  labels
}

spec fn holds_lines(book: Map<Text, List<Text>>, recipes: [Recipe]) -> Bool {
  (every key, lines in book {
    has_recipe(recipes, key) and every line in lines { written.has_line(recipes, key, line) }
  })
    and every recipe in recipes {
      book.get(names.key(recipe.name)) is some(lines)
        and every line in recipe.ingredients { lines.has(line) }
    }
}

fn book_of(recipes: [Recipe]) -> Map<Text, List<Text>> {
  claim holds_lines(result, recipes)

  var book = Map<Text, List<Text>>()
  for at, recipe in recipes {
    invariant holds_lines(book, recipes[..at])

    book.get_or_insert(names.key(recipe.name), []).extend(recipe.ingredients)
  }

  book
}

spec fn holds_numbers(recipes: Map<Text, Text>, batches: [Batch]) -> Bool {
  (every batch in batches { recipes.has(names.key(batch.number)) })
    and every number, recipe in recipes { written.is_batch_of(batches, number, recipe) }
}

fn recipes_by_number(batches: [Batch]) -> Map<Text, Text> {
  claim holds_numbers(result, batches)

  var recipes = Map<Text, Text>()
  for batch in batches { recipes[names.key(batch.number)] = names.key(batch.recipe) }

  recipes
}

spec fn holds_batches(groups: Map<Text, List<Id>>, batches: [Batch]) -> Bool {
  (every key, ids in groups {
    is_cooked(batches, key) and not ids.is_empty() and every id in ids {
      id is :batch(number) and written.is_batch_of(batches, number, key)
    }
  })
    and every batch in batches {
      groups.get(names.key(batch.recipe)) is some(ids) and ids.has(:batch(names.key(batch.number)))
    }
}

fn batches_by_recipe(batches: [Batch]) -> Map<Text, List<Id>> {
  claim holds_batches(result, batches)

  var groups = Map<Text, List<Id>>()
  for at, batch in batches {
    invariant holds_batches(groups, batches[..at])

    groups.get_or_insert(names.key(batch.recipe), []).push(:batch(names.key(batch.number)))
  }

  groups
}

fn keys_called_for(recipes: [Recipe]) -> Set<Text> {
  claim every key: Text { result.has(key) == written.is_called_for(recipes, key) }

  var keys = Set<Text>()
  for recipe in recipes {
    for line in recipe.ingredients { keys.add(names.key(line)) }
  }

  keys
}

fn Index.new(records: Records) -> Index {
  claim result.records == records

  Index {
    records,
    ingredients: labels_of(records.ingredients),
    recipes: book_of(records.recipes),
    recipe_of_batch: recipes_by_number(records.batches),
    batches_of_recipe: batches_by_recipe(records.batches),
    called_for: keys_called_for(records.recipes),
    shelf: Shelf(records),
  }
}

fn Index.reader_after(self, thrown_out: Size) -> Reader {
  proved require thrown_out <= @records.discards.size

  Reader {
    index: self,
    on_hand: @shelf.on_hand_after(thrown_out),
    then: proof_only(written.after_discards(@records, thrown_out)),
  }
}

// A row is read with the leftovers that were on hand when it came on record.
fn Index.for_row(self, batch: Batch) -> Reader {
  @reader_after(@records.discards_before_row(batch))
}

// So is a sauce that has no batch on record, from when a row first led to it.
fn Index.for_sauce(self, name: Str) -> Reader {
  @reader_after(@records.discards_before(Cooked { recipe: names.key(name) }))
}
