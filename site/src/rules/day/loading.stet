// Changing the sheets: adding batches, correcting a label and loading new ones.
part of day

// Adds the rows that have new numbers, unless another differs from the batch that has its number.
pub fn Day.add_batches(edit self, rows: [Batch]) {
  spec addition = addition_of(rows, old @records.batches)
  claim @records == Records { ..old @records, batches: @records.batches }
  claim @is_sample == old @is_sample and @decides_as(old self)
  claim if addition.changed.is_empty() {
    @records.batches == old @records.batches + addition.fresh and every dish: Text {
      every it in addition.fresh { not @decision(dish).withdraws(Tag { number: it.number }) }
    }
  } else {
    identical(self, old self)
  }

  claim if written.has_distinct_numbers(old @records.batches)
      and written.has_distinct_numbers(rows) {
    written.has_distinct_numbers(@records.batches)
  }

  sorted = addition_of(rows, @records.batches)
  if not sorted.changed.is_empty() { return }
  @records.batches.extend(sorted.fresh)
  @note_added(sorted.fresh.map(batch => Tag { number: batch.number }))
}

// Sets what an ingredient's label says, and adds the ingredient if it's new.
pub fn Day.relabel(edit self, name: Str, concerns: List<Concern>) {
  claim any it in @records.ingredients { it.name == name or names.are_same(it.name, name) }
  claim every it in @records.ingredients {
    if names.are_same(it.name, name) { it.concerns == concerns }
  }

  claim every it in old @records.ingredients {
    names.are_same(it.name, name) or @records.ingredients.has(it)
  }

  var is_new = true
  for edit ingredient in @records.ingredients {
    if names.are_same(ingredient.name, name) { (ingredient.concerns, is_new) = (concerns, false) }
  }

  if is_new { @records.ingredients.push(Ingredient { name, concerns }) }
}

// Decisions about the old sheet don't carry over to the new one, where yesterday's swap would hide
// today's batch. A change to the ingredients or the recipes leaves them, since it's checked afresh.
pub fn Day.load(edit self, loaded: Loaded) {
  claim @records.batches
    == if loaded.sheet == :batches { loaded.records.batches } else { old @records.batches }
  claim @records.cards
    == if loaded.sheet == :cards { loaded.records.cards } else { old @records.cards }
  claim @records.recipes
    == if loaded.sheet == :recipes { loaded.records.recipes } else { old @records.recipes }
  claim @records.ingredients
    == if loaded.sheet == :ingredients {
      loaded.records.ingredients
    } else {
      old @records.ingredients
    }

  claim @records.kept == old @records.kept and @records.past == old @records.past
  claim @records.discards == old @records.discards
  claim if loaded.sheet == :batches { @decisions.is_empty() } else { @serves_as(old self) }
  claim if old @decisions.is_empty() { @decisions.is_empty() }
  claim if written.has_distinct_numbers(old @records.batches)
      and written.has_distinct_numbers(loaded.records.batches) {
    written.has_distinct_numbers(@records.batches)
  }

  claim if loaded.sheet == :cards {
    every _, it in @decisions {
      it.pin == :by_name and it.wording is none and it.printed is none
    }
  }

  claim @has_printed_nothing_since(old self)

  loaded.put_in(edit @records)
  match loaded.sheet {
    :batches => @decisions.clear()
    :cards => for _, edit it in @decisions {
      (it.pin, it.wording, it.printed) = (:by_name, none, none)
    }
    :recipes | :ingredients => {}
  }
}

// The first real file clears the sample away, so that no made-up label can vouch for real food.
pub fn Day.load_files(edit self, files: [Loaded]) {
  spec are_distinct =
    written.has_distinct_numbers(old @records.batches) and sheets.have_distinct_numbers(files)
  claim if are_distinct { written.has_distinct_numbers(@records.batches) }
  claim @has_printed_nothing_since(old self)
  claim if any file in files { file.sheet == :batches } { @decisions.is_empty() }
  claim if old @is_sample and not files.is_empty() {
    @records.kept.is_empty() and @records.past.is_empty() and @records.discards.is_empty()
  } else {
    @records.kept == old @records.kept
      and @records.past == old @records.past
      and @records.discards == old @records.discards
  }

  claim if (old self).swaps_to_no_discard() { @swaps_to_no_discard() }

  if @is_sample and not files.is_empty() { self = Day {} }
  for loaded in files { @load(loaded) }
}
