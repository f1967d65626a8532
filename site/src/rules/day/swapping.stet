// Changing which batches of a dish are served.
part of day

// With none, the dish goes back to the batches that the kitchen recorded.
pub fn Day.serve(edit self, dish: Str, tag: Tag?) {
  // Another tab may have thrown it out since it was offered.
  if tag is some(wanted) and @records.is_thrown_out(wanted) { return }
  @swap(dish, tag)
}

fn Day.swap(edit self, dish: Str, tag: Tag?) {
  station: Text = @dishes().first_where(it => it.id == dish)?.station else ""
  @decide(dish, it => {
    it.swap_in(tag)
    if tag is not none { it.station = station }
  })
}

pub fn Day.set_pulled(edit self, dish: Str, is_pulled: Bool) {
  @decide(dish, it => it.is_pulled = is_pulled)
}

// Adds a new batch to the kitchen's record, and serves it. What was cooked before stays on record.
pub fn Day.cook_again(edit self, dish: Str, batch: Batch) {
  if @records.batch(batch.number) is not none { panic("a new batch needs a new number") }
  @records.batches.push(batch)
  @swap(dish, Tag { number: batch.number })
}

// Every decision is as it was, though a swap may leave more batches on the line.
pub spec fn Day.decides_as(self, before: Day) -> Bool {
  every dish: Text {
    @decision(dish) == Decision { ..before.decision(dish), added: @decision(dish).added }
      and every it in before.decision(dish).added { @decision(dish).added.has(it) }
  }
}

// No swap that has been made so far withdraws these batches.
fn Day.note_added(edit self, tags: [Tag]) {
  claim @records == old @records and @is_sample == old @is_sample and @decides_as(old self)
  claim every dish: Text {
    every it in tags { not @decision(dish).withdraws(it) }
  }

  for _, edit it in @decisions {
    if it.serving is not none { it.added.extend(tags) }
  }
}

spec fn without_swap(decision: Decision) -> Decision {
  Decision { ..decision, serving: none, serving_origin: none, added: [], station: "" }
}

fn Day.end_swaps_to(edit self, tag: Tag) {
  claim @records == old @records and @is_sample == old @is_sample
  claim every dish: Text {
    was = (old self).decision(dish)
    @decision(dish) == if was.swapped_in() == tag { without_swap(was) } else { was }
  }

  for _, edit it in @decisions {
    if it.swapped_in() == tag { it.swap_in(none) }
  }
}
