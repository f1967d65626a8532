// Keeping leftovers at closing, putting them on the line and throwing them out.
part of day

// Only leftovers have been thrown out, and no dish is swapped to one of those.
pub spec fn Day.swaps_to_no_discard(self) -> Bool {
  every it in @records.discards {
    it.tag.origin is not none and every dish: Text { @decision(dish).swap?.to != it.tag }
  }
}

// Puts a leftover on the line as if it were an added batch. A blank station takes it off.
pub fn Day.set_station(edit self, tag: Tag, station: Str) {
  claim @records == Records { ..old @records, kept: @records.kept }
  claim @is_sample == old @is_sample and @decides_as(old self)
  claim @records.kept.size == old @records.kept.size and every at, was in old @records.kept {
    @records.kept[at]
      == if was.tag() == tag {
        Leftover { ..was, batch: Batch { ..was.batch, station } }
      } else {
        was
      }
  }

  claim station.is_blank() or every dish: Text { not @decision(dish).withdraws(tag) }

  for edit leftover in @records.kept {
    if leftover.tag() == tag { leftover.batch.station = station }
  }

  if not station.is_blank() { @note_added([tag]) }
}

pub spec fn Day.has_leftover(self, tag: Tag) -> Bool {
  not @records.is_thrown_out(tag) and any it in @records.kept { it.tag() == tag }
}

// Whether throwing this out would end the dish's swap.
pub spec fn Day.ends_swap(self, dish: Str, tag: Tag) -> Bool {
  @has_leftover(tag) and @decision(dish).swap?.to == tag
}

// Every decision is as it was, except that no dish is still swapped to this leftover.
pub spec fn Day.only_ends_swaps(self, before: Day, tag: Tag) -> Bool {
  every dish: Text {
    @decision(dish)
      == if before.ends_swap(dish, tag) {
        Decision { ..before.decision(dish), swap: none }
      } else {
        before.decision(dish)
      }
  }
}

// The batches, and the sauces in them that have no batch on record, apart from those that an
// earlier discard has.
fn newly_cooked(records: Records) -> List<Cooked> {
  claim every it in records.batches {
    result.has(it.cooked()) or records.discards_before(it.cooked()) < records.discards.size
  }

  parts = kitchen_of(records).chains(records.batches.map(it => batch_id(it.number))).keys()
  sauces = parts.filter_map(id => if id is :recipe(recipe) { Cooked { recipe } } else { none })
  (records.batches.map(it => it.cooked()) + sauces).filter(
    it => records.discards_before(it) == records.discards.size
  )
}

// What a row puts in depends on the sheets and the leftovers, and not on the list of discards.
proof fn reads_alike(one: Records, other: Records, batch: Batch, id: Id) {
  require other == Records { ..one, discards: other.discards }
  claim written.puts_in(one, batch, id) == written.puts_in(other, batch, id)
  claim every kept: List<Leftover> {
    written.is_named_late(kept, one, batch, id) == written.is_named_late(kept, other, batch, id)
  }
}

// Only a leftover that's on hand can be thrown out.
pub fn Day.throw_out(edit self, tag: Tag) {
  claim @records == Records { ..old @records, discards: @records.discards }
  claim @is_sample == old @is_sample
  claim if (old self).has_leftover(tag) {
    @records.discards.last() is some(it)
      and it.tag == tag
      and @records.discards == old @records.discards + [it]
  } else {
    identical(self, old self)
  }

  claim @only_ends_swaps(old self, tag)

  // It takes nothing out of a batch that's on record, and puts nothing in.
  claim every batch in @records.batches {
    every id: Id {
      written.is_in_row(@records, batch, id) == written.is_in_row(old @records, batch, id)
    }
  }

  if not @records.leftovers_on_hand().any(it => it.tag() == tag) { return }
  @records.discards.push(Discard { tag, cooked: newly_cooked(@records) })
  @end_swaps_to(tag)

  prove every batch in @records.batches {
    written.for_row(@records, batch).kept == written.for_row(old @records, batch).kept
  }

  prove every batch in @records.batches {
    every id: Id {
      written.is_in_row(@records, batch, id) == written.is_in_row(old @records, batch, id)
    }
  } by {
    reads_alike(written.for_row(old @records, batch), written.for_row(@records, batch), batch, id)
  }
}

pub fn Day.close(edit self, service: Str, kept: [Tag]) {
  @records = closed(@records, service, kept)
  @decisions.clear()
}
