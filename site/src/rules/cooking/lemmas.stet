// The lemmas by which the map is proved to match the sheets.
part of cooking

spec fn is_as_written(records: Records, id: Id, item: Item) -> Bool {
  (every part: Id {
    has_input(item.inputs, part) == written.went_into(records, part, id)
  }) and (every it: Concern { item.concerns.has(it) == written.declares(records, id, it) })
}

spec fn are_as_written(records: Records, items: Map<Id, Item>) -> Bool {
  every id, item in items { is_as_written(records, id, item) }
}

// No other row has this batch's number, so the sheets say no more of it than its own row does.
proof fn speaks_for_its_number(records: Records, batch: Batch, id: Id) {
  require written.has_distinct_numbers(records.batches) and records.batches.has(batch)
  require id is :batch(number) and number == names.key(batch.number)
  claim every part: Id {
    written.went_into(records, part, id) == written.is_in_row(records, batch, part)
  }

  claim every it: Concern {
    written.declares(records, id, it)
      == (it == :unknown and not written.has_lines(records, batch.recipe))
  }
}

// There's an item for every label, and for each of these recipes and batches.
spec fn covers(
  items: Map<Id, Item>,
  records: Records,
  recipes: [Recipe],
  batches: [Batch],
) -> Bool {
  (every it in records.ingredients { items.has(:ingredient(names.key(it.name))) })
    and (every it in batches { items.has(:batch(names.key(it.number))) })
    and every it in recipes {
      is_on_record(written.for_sauce(records, names.key(it.name)), names.key(it.name))
        or items.has(:recipe(names.key(it.name)))
    }
}

spec fn covers_past(items: Map<Id, Item>, records: Records, past: [PastItem]) -> Bool {
  every place, item in past {
    items.has(:past(place)) or written.is_superseded(records, item)
  }
}

// The map, before each batch that's made of nothing is given unknown contents.
spec fn is_as_declared(kitchen: Kitchen, records: Records) -> Bool {
  every id: Id {
    (every part: Id {
      kitchen.went_into(part, id) == written.went_into(records, part, id)
    }) and (every it: Concern { kitchen.brings(id, it) == written.declares(records, id, it) })
  }
}

// What has no item is on no sheet either, so both say that its contents are unknown.
proof fn leaves_nothing_out(kitchen: Kitchen, records: Records) {
  require are_as_written(records, kitchen.items)
  require covers(kitchen.items, records, records.recipes, records.batches)
  require covers_past(kitchen.items, records, records.past)
  claim is_as_declared(kitchen, records)
}

// The index has the records that it was made from.
proof fn declares_alike(kitchen: Kitchen, one: Records, other: Records) {
  require one == other and is_as_declared(kitchen, one)
  claim is_as_declared(kitchen, other)
}

spec fn is_hollow(kitchen: Kitchen, id: Id) -> Bool {
  id is :batch(_) and not any chain: Chain {
    kitchen.is_real(chain, [id]) and chain.source() is :ingredient(_) | :past(_)
  }
}

// The links are the same, so a batch leads to an ingredient on the map just if it does on the
// sheets.
proof fn leads_as_written(kitchen: Kitchen, records: Records) {
  require is_as_declared(kitchen, records)
  claim every id: Id {
    is_hollow(kitchen, id) == (id is :batch(_) and not written.leads_to_ingredient(records, id))
  }
}
