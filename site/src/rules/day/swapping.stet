// Changing which batches of a dish are served.
part of day

// With none, the dish goes back to the batches that the kitchen recorded.
pub fn Day.serve(edit self, dish: Dish, tag: Tag?) {
  // Another tab may have thrown it out since it was offered.
  if tag is some(wanted) and @records.is_thrown_out(wanted) { return }
  @decide(dish.id, it => it.swap = tag.map(to => Swap(dish, to)))
}

pub fn Day.set_pulled(edit self, dish: Str, is_pulled: Bool) {
  @decide(dish, it => it.is_pulled = is_pulled)
}

// Adds a new batch to the kitchen's record, and serves it. What was cooked before stays on record.
pub fn Day.cook_again(edit self, dish: Dish, batch: Batch) {
  if @records.batch(batch.number) is not none { panic("a new batch needs a new number") }
  @records.batches.push(batch)
  @decide(dish.id, it => it.swap = Swap(dish, Tag { number: batch.number }))
}

// Every decision is as it was, though a swap may leave more batches on the line.
pub spec fn Day.decides_as(self, before: Day) -> Bool {
  every dish: Text {
    (now, was) = (@decision(dish), before.decision(dish))
    now == Decision { ..was, swap: now.swap } and only_adds_to(now.swap, was.swap)
  }
}

// It's the same swap, or still none, and it withdraws no batch that it didn't.
pub spec fn only_adds_to(now: Swap?, was: Swap?) -> Bool {
  earlier = was else return now is none
  now is some(swap)
    and swap == Swap { ..earlier, added: swap.added }
    and every it in earlier.added { swap.added.has(it) }
}

// No swap that has been made so far withdraws these batches.
fn Day.note_added(edit self, tags: [Tag]) {
  claim @records == old @records and @is_sample == old @is_sample and @decides_as(old self)
  claim every dish: Text {
    every it in tags { not @decision(dish).withdraws(it) }
  }

  for _, edit it in @decisions {
    if edit it.swap is some(swap) { swap.added.extend(tags) }
  }
}

fn Day.end_swaps_to(edit self, tag: Tag) {
  claim @records == old @records and @is_sample == old @is_sample
  claim every dish: Text {
    was = (old self).decision(dish)
    @decision(dish) == if was.swap?.to == tag { Decision { ..was, swap: none } } else { was }
  }

  for _, edit it in @decisions {
    if it.swap?.to == tag { it.swap = none }
  }
}
