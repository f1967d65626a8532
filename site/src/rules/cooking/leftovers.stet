// Puts what the leftovers remember on the map. A past ingredient has just what its label has since
// lost, and the present one goes in beside it with the rest. So each concern has one source, and
// following an ingredient leads into the leftovers.
part of cooking

fn Index.is_superseded(self, item: PastItem) -> Bool {
  claim result == written.is_superseded(@records, item)

  label = @ingredients.get(item.label else return false) else return false
  item.inputs.is_empty() and item.concerns.all(concern => label.concerns.has(concern))
}

fn Index.is_still_labeled(self, item: PastItem, concern: Concern) -> Bool {
  claim result == written.is_still_labeled(@records, item, concern)

  label = @ingredients.get(item.label else return false) else return false
  item.inputs.is_empty() and label.concerns.has(concern)
}

fn Index.past_inputs(self, input: PastInput) -> List<Input> {
  claim every id: Id {
    has_input(result, id) == written.stands_for(@records, input.place, id)
  }

  as_it_was = Input { id: :past(input.place), how: input.how, is_shared: input.is_shared }
  item = @records.past.get(input.place) else return [as_it_was]
  key = item.label else return [as_it_was]
  if not @ingredients.has(key) { return [as_it_was] }

  as_it_is = Input { ..as_it_was, id: :ingredient(key) }
  if @is_superseded(item) { [as_it_is] } else { [as_it_was, as_it_is] }
}

// An ingredient's labels from two closings both lead to its present one.
fn without_repeats(inputs: [Input]) -> List<Input> {
  claim every id: Id { has_input(result, id) == has_input(inputs, id) }

  var distinct = List<Input>()
  for input in inputs {
    if not distinct.has(input) { distinct.push(input) }
  }

  distinct
}

fn Index.past_item(self, item: PastItem) -> Item {
  claim every id: Id {
    has_input(result.inputs, id) == written.is_among(@records, item.inputs, id)
  }

  claim every it: Concern {
    result.concerns.has(it)
      == (item.concerns.has(it) and not written.is_still_labeled(@records, item, it))
  }

  var inputs = List<Input>()
  for input in item.inputs { add_inputs(edit inputs, @past_inputs(input)) }

  Item {
    name: item.name,
    detail: item.detail,
    concerns: item.concerns.filter(concern => not @is_still_labeled(item, concern)),
    inputs: without_repeats(inputs),
    was_ingredient: item.label is not none,
    why_nothing: item.why_nothing,
  }
}

fn Index.add_past(self, edit items: Map<Id, Item>) {
  claim if are_as_written(@records, old items) { are_as_written(@records, items) }
  claim covers_past(items, @records, @records.past) and every id, _ in old items { items.has(id) }

  for place, item in @records.past {
    invariant if are_as_written(@records, old items) { are_as_written(@records, items) }
    invariant covers_past(items, @records, @records.past[..place])

    if @is_superseded(item) { continue }
    now = @past_item(item)
    prove @records.past.get(place) == item
    prove every it: Concern {
      now.concerns.has(it) == written.declares(@records, :past(place), it)
    }

    prove is_as_written(@records, :past(place), now)
    items[:past(place)] = now
  }
}
